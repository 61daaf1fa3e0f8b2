import random
import ./fixtures { Band, gaps_between, pattern, plain_has_flaw, plain_usual_bar, taps_at }

fn mend_of(pulses: Str, samples: [Int], marked_lines: [Int] = []) -> Mended {
  mend(pattern(pulses), taps_at(samples, marked_lines))
}

fn Mended.samples(self) -> List<Int> { @tapped.map(tap => Int(tap.sample)) }

fn without(samples: [Int], at: Size) -> List<Int> { samples[..at] + samples[at + 1..] }

test "a missed tap is added, and has the next line" {
  played = Band { pulses: "2+2+2+3", start: 2 }.tapped()
  at = each(1..39)
  mended = mend_of("2+2+2+3", without(played, at))
  expect mended.samples() == played
  expect mended.changes == [:added(played[at], at)]
  expect mended.tapped[at] == Tap { line: at + 1, sample: played[at], is_added: true }
}

test "a doubled tap is dropped, unless it's marked, and then its twin is" {
  played = Band { pulses: "2+2+2+3" }.tapped()
  doubled = played[..9] + [played[8] + 900] + played[9..]
  expect mend_of("2+2+2+3", doubled).samples() == played
  expect mend_of("2+2+2+3", doubled).changes == [:dropped(Tap { line: 10, sample: doubled[9] })]
  expect mend_of("2+2+2+3", doubled, [10]).samples() == without(doubled, 8)
}

test "a mistimed tap is replaced, and the changes are in order of time" {
  played = Band { pulses: "2+2+3" }.tapped()
  error = each(-7000, 7000)
  dropped = Change.dropped(Tap { line: 11, sample: played[10] + error })
  added = Change.added(played[10], 10)
  mended = mend_of("2+2+3", played[..10] + [played[10] + error] + played[11..])
  expect mended.samples() == played
  expect mended.changes == if error < 0 { [dropped, added] } else { [added, dropped] }
}

test "a dropped tap comes before one that's added at the same time" {
  tapped = taps_at([0, 200, 400])
  expect changes_in(tapped, 0, Move { added: [100, 200, 300], to: 2 })
    == [:added(100, 1), :dropped(tapped[1]), :added(200, 1), :added(300, 1)]
}

test "each full three bars' worth of taps allows one mend" {
  played = Band { pulses: "2+2+2+3" }.tapped()
  once = without(played, 2)
  expect mend_of("2+2+2+3", once[..11]) == Mended { tapped: taps_at(once[..11]) }
  expect mend_of("2+2+2+3", once[..12]).samples() == played[..13]

  twice = without(once, 17)
  expect mend_of("2+2+2+3", twice[..23]) fails Problem(:too_many(2, 1))
  expect mend_of("2+2+2+3", twice[..24]).samples() == played[..26]
}

test "nothing is mended if a start has no flaw, even one that a mark rules out" {
  // This tap is late enough to be off, but not to be a stray.
  var samples = Band { pulses: "2+2+2+3" }.tapped()
  samples[10] += 4400
  samples[11] += 2000
  marked_lines = each([], [2])
  expect mend_of("2+2+2+3", samples, marked_lines)
    == Mended { tapped: taps_at(samples, marked_lines) }
}

test "if the best readings differ, a mark is asked for, and then a line is named" {
  // Either of the two taps around 500 could be the doubled one.
  samples = [0, 100, 200, 300, 400, 490, 510, 600, 700]
  expect mend_of("1+1+1", samples) fails starts.Problem(:tie([1, 2, 3]))
  expect mend_of("1+1+1", samples, [1]) fails Problem(:readings_differ(6))
}

test "an added tap that has no sample of its own is refused" {
  // A pulse is just under a sample, so the tap that was missed at 721 is rounded down to 720.
  expect mend_of("1+255", [0, 1, 240, 241, 480, 481, 720, 960, 961, 1200, 1201]) fails taps.BadTap {
    line: 8,
    problem: :out_of_order,
  }
}

test "slips are mended through a quickening tempo and an unsteady hand" (seed: u64, step: u8) {
  // The tempo rises by a quarter, and the hand is off by up to 10 ms.
  band = Band { pulses: "2+2+2+3", start: step, count: 200, quickening: 8, jitter: 441, seed }
  played = band.tapped()
  slipped = played[..30]
    + played[33..90]
    + [played[89] + 2000]
    + played[90..150]
    + [played[150] - 7000]
    + played[151..]
  mended = mend_of(band.pulses, slipped).samples()
  expect mended.size == played.size
  for at, sample in mended { expect (sample - played[at]).abs() <= 1000 }
}

test "a pause of whole beats is taken for missed taps, unless marks rule that out" {
  played = Band { pulses: "2" }.tapped()
  paused = played[..6] + played[6..].map(sample => sample + 16_000)
  expect mend_of("2+2+2+2", paused).changes == [:added(played[6], 6)]
  expect mend_of("2+2+2+2", paused, [5, 9]).changes.is_empty()
}

// The tests below compare with a slow model, which lists the readings one by one.

data Reading {
  first_step: Int,
  step: Int,      // of the last tap so far
  kept: Int = 0,  // which of the given taps that is
  taps: List<Tap>,
  mends: Int = 0,
  off: Int = 0,
  dropped: Int = 0,
  squares: Int = 0,  // of each miss, times the pattern's pulses
}

fn Reading.rank(self) -> (Int, Int, Int, Int) { (@mends + @off, @off, @dropped, @squares) }

// This reading with one more stretch, if the rules allow that.
fn Reading.longer(
  self,
  lengths: [Int],
  tapped: Taps,
  usual: Int,
  drops: Int,
  adds: Int,
) -> Reading? {
  from = tapped[@kept]
  to = try tapped.get(@kept + 1 + drops)
  step = (@step + adds + 1) % lengths.size
  if (drops == 1 and tapped[@kept + 1].is_marked) or (to.is_marked and step != 0) { return none }

  beats = List.filled_by(adds + 1, at => lengths[(@step + at) % lengths.size])
  miss = (to.sample - from.sample) * lengths.sum() - beats.sum() * usual
  is_off = 4 * miss.abs() > lengths.sorted()[0] * usual
  is_mended = drops + adds > 0
  if is_off and is_mended { return none }

  added = List.filled_by(adds, at => {
    sample = from.sample + (to.sample - from.sample) * beats[..=at].sum() / beats.sum()
    Tap { line: to.line, sample, is_added: true }
  })

  Reading {
    first_step: @first_step,
    step,
    kept: @kept + 1 + drops,
    taps: @taps + added + [to],
    mends: @mends + if is_mended { 1 } else { 0 },
    off: @off + if is_off { 1 } else { 0 },
    dropped: @dropped + drops,
    squares: @squares + miss * miss,
  }
}

// Every reading that has no more than this many mends and off stretches.
fn plain_readings(lengths: [Int], tapped: Taps, max_faults: Int) -> List<Reading> {
  samples = tapped.map(tap => Int(tap.sample))
  var whole = List<Reading>(), begun = List<Reading>()
  for step in 0..if tapped[0].is_marked { 1 } else { lengths.size } {
    begun.push(Reading { first_step: step, step, taps: [tapped[0]] })
  }

  while begun.pop() is some(reading) {
    if reading.kept == tapped.size - 1 {
      whole.push(reading)
      continue
    }

    usual = plain_usual_bar(samples, lengths.size, reading.kept)
    for drops in 0..=1 {
      for adds in 0..=8 {
        longer = reading.longer(lengths, tapped, usual, drops, adds) else continue
        if longer.mends + longer.off <= max_faults { begun.push(longer) }
      }
    }
  }

  whole
}

fn plain_best(lengths: [Int], tapped: Taps) -> List<Reading> {
  for max_faults in 0..tapped.size {
    found = plain_readings(lengths, tapped, max_faults)
    if found.map(reading => reading.rank()).min() is some(least) {
      return found.filter(reading => reading.rank() == least)
    }
  }

  []
}

// Up to 18 taps with a few slips. Times are coarse, so that readings often tie.
fn slipped_taps(lengths: [Int], edit rng: random.Rng) -> Taps {
  count = 3 * lengths.size + rng.below(16 - 3 * lengths.size) + 1
  start = rng.below(lengths.size)
  var samples: List<Int> = [100]
  for at in 0..count {
    samples.push(samples[at] + 20 * lengths[(start + at) % lengths.size])
  }

  for _ in 0..1 + rng.below(2) {
    at = 1 + rng.below(samples.size - 1)
    error = [1, 3, 5, 6, 10, 20][rng.below(6)]
    match rng.below(5) {
      0 => _ = samples.remove(at)
      1 => samples.push(samples[at] + error)
      2 => samples[at] += error
      3 => {
        samples.push(samples[at] - error)
        samples[at] += error
      }
      else => samples = samples[..at] + samples[at..].map(sample => sample + 5 * error)
    }

    samples = Set.of(samples).keys().sorted()
  }

  taps_at(samples, List.filled_by(rng.below(3), _ => 1 + rng.below(samples.size)))
}

fn expect_as_model(bar: Pattern, tapped: Taps) {
  lengths = bar.pulses.map(length => Int(length))
  gaps = gaps_between(tapped)
  allowed = tapped.size / (3 * lengths.size)
  flaws = List.filled_by(lengths.size, start => plain_has_flaw(lengths, gaps, start))
  if allowed == 0 or flaws.has(false) {
    expect mend(bar, tapped) == Mended { tapped }
    return
  }

  best = plain_best(lengths, tapped)
  if best.is_empty() {
    expect mend(bar, tapped) fails readings.MarksDisagree { .. }
  } else if best[0].mends > allowed {
    expect mend(bar, tapped) fails Problem(problem) and problem == :too_many(best[0].mends, allowed)
  } else if best.all(reading => reading.taps == best[0].taps) {
    mended = mend(bar, tapped)
    expect mended.tapped == best[0].taps
    expect mended.changes == plain_changes(tapped, best[0].taps)
  } else if best.any(reading => reading.first_step != best[0].first_step) {
    expect mend(bar, tapped) fails starts.Problem(:tie(lines))
      and not lines.is_empty()
      and lines.all(line => best.any(reading => reading.begins_bar(line, lengths.size)))
  } else {
    var at = 0
    while best.all(reading => reading.taps[at] == best[0].taps[at]) { at += 1 }
    expect mend(bar, tapped) fails Problem(:readings_differ(line))
      and line == best[0].taps[at - 1].line + if best[0].taps[at - 1].is_added { 0 } else { 1 }
  }
}

// Whether this reading keeps the tap on that line, on a first beat.
fn Reading.begins_bar(self, line: Int, steps: Int) -> Bool {
  at = @taps.find_where(tap => tap.line == line and not tap.is_added) else return false
  (@first_step + at) % steps == 0
}

fn plain_changes(tapped: Taps, mended: [Tap]) -> List<Change> {
  dropped = tapped.filter(tap => not mended.has(tap))
  (dropped + mended.filter(tap => tap.is_added)).sorted_by(tap => tap.sample).map(tap => {
    if not tap.is_added { return Change.dropped(tap) }
    before = mended.last_where(kept => not kept.is_added and kept.sample < tap.sample)
      else panic("the first tap is kept")
    Change.added(tap.sample, before.line)
  })
}

test "the mends and the refusals are the model's" (seed: u64) {
  var rng = random.new(seed)
  for pulses in ["2", "1+1", "2+3", "2+2+3", "2+2+2+3", "1+2+1+2"] {
    bar = pattern(pulses)
    expect_as_model(bar, slipped_taps(bar.pulses.map(length => Int(length)), edit rng))
  }
}
