import random
import ./fixtures {
  Dance, gaps_between, grid, on, pattern, plain_stray_flags, samples_apart, section, taps_at,
}
import ./patterns
import ./reports
import ./times

// Six seconds with a beat every 250 ms, where the band really plays a bar of 2+2+2+3 in 900 ms.
fn wrong_map() -> BeatMap {
  BeatMap(1000, 6000, grid([section("1+1+1+1", [(0, 0), (24, 6000)])]))
}

fn request() -> Request {
  tapped = taps_at([900, 1100, 1300, 1500, 1800, 2000, 2200, 2400, 2700, 2900, 3100, 3300, 3600])
  Request { pattern: pattern("2+2+2+3"), tapped, tolerance: 0 }
}

// A new map, and the report of how it was made.
data Reported { map: BeatMap, report: Text }

fn reported(map: BeatMap, asked: Request) -> Reported {
  outcome = refit(map, asked)
  report = reports.describe(map, asked, [], outcome)
  Reported { map: outcome.map, report }
}

test "the report has each move, and each loop that isn't whole bars" {
  var map = wrong_map()
  map.add("entrance", :tied_cue(on(7)))
  map.add("unmoved", :tied_cue(on(0)))
  map.add("renumbered", :tied_cue(on(8)))
  map.add("speech", :fixed_cue(1234))
  map.add("outro", :tied_cue(on(20)))
  map.add("survivor", :tied_loop(on(7), on(11)))
  map.add("circle", :tied_loop(on(4), on(12)))
  map.add("drum", :fixed_loop(1000, 2000))
  map.add("stutter", :fixed_loop(10, 20))
  map.add("mended", :fixed_loop(900, 1800))
  expect reported(map, request()).report == """
    2+2+2+3 fits 13 taps. The first is beat 2.1, and the grid has 4 anchors.

    kind  name        was      now      moved
    cue   entrance    2.4      3.1      +50 ms
    cue   renumbered  3.1      3.2      +0 ms
    cue   outro       6.1      6.3      -100 ms           outside the taps
    loop  survivor    2.4-3.4  3.1-4.1  +50 ms, -50 ms
    loop  circle      2.1-4.1  2.1-4.2  -100 ms, -100 ms

    Loop "circle" (0:00.900-0:02.900) no longer spans whole bars. It was 2 bars.
    Loop "drum" (0:01.000-0:02.000) no longer spans whole bars. It was 1 bar.
    Loop "stutter" (0:00.010-0:00.020) still doesn't span whole bars.

    """
}

test "a resized loop's line takes the place of its warning, and a fixed loop keeps its own" {
  var map = wrong_map()
  map.add("circle", :tied_loop(on(4), on(12)))
  map.add("drum", :fixed_loop(900, 2000))
  map.add("survivor", :tied_loop(on(7), on(11)))
  map.add("blip", :tied_loop(on(12), on(13)))
  map.add("outro", :tied_loop(on(22), on(24)))
  expect reported(map, Request { ..request(), resizes_loops: true }).report == """
    2+2+2+3 fits 13 taps. The first is beat 2.1, and the grid has 4 anchors.

    kind  name      was      now      moved
    loop  circle    2.1-4.1  2.1-4.1  -100 ms, -300 ms
    loop  survivor  2.4-3.4  3.1-4.1  +50 ms, -50 ms
    loop  blip      4.1-4.2  4.2-5.2  -100 ms, +550 ms  outside the taps
    loop  outro     6.3-7.1  7.1-7.4  -100 ms, +0 ms    outside the taps

    Resized loop "circle" (0:00.900-0:02.700) to 2 bars.
    Loop "drum" (0:00.900-0:02.000) still doesn't span whole bars.
    Resized loop "blip" (0:02.900-0:03.800) to 1 bar.
    Loop "outro" (0:05.400-0:06.000) still doesn't span whole bars.

    """
}

test "a move is only outside the taps on a side whose beats were guessed" {
  var map = wrong_map()
  map.add("intro", :tied_cue(on(1)))
  map.add("first", :tied_cue(on(4)))
  map.add("last", :tied_cue(on(14)))
  map.add("outro", :tied_cue(on(20)))
  keeps_before = each(false, true)
  keeps_after = each(false, true)
  rows = reported(map, Request { ..request(), keeps_before, keeps_after }).report
    .lines()
    .filter(line => line.ends_with("outside the taps"))
    .map(line => "{line}")
  expect rows.any(row => row.contains("intro")) == not keeps_before
  expect rows.any(row => row.contains("outro")) == not keeps_after
  expect not rows.any(row => row.contains("first") or row.contains("last"))
}

test "a dance is erased if it is tapped over or left over, even with both keep options" {
  map = BeatMap(1000, 6000, grid([
    section("2+3", [(0, 0), (2, 500)]),
    section("2+2+2+2", [(0, 600)]),
    section("3+2", [(0, 900), (1, 1200)]),
    section("1+1+1", [(0, 3500), (1, 3650)]),
  ]))
  asked = Request { ..request(), keeps_before: true, keeps_after: true }
  expect lines_about(reported(map, asked), "erased")
    == ["Erased the 3+2 dance (0:00.900-0:01.200).", "Erased the 1+1+1 dance (0:03.500-0:03.650)."]

  // Without the beat on 600, the one on 500 is full if the taps begin on 700.
  early = Request { ..asked, tapped: taps_at([700, 800], [1]) }
  expect lines_about(reported(map, early), "erased")
    == ["Erased the 2+2+2+2 dance (0:00.600-0:00.600)."]
}

// The proofs don't cover a call that panics, so this tries the limits of what a file can hold.
test "taps anywhere in the longest track are fitted, however close or far apart" (
  pulses: List<patterns.Pulses>,
  first: Sample,
  slack: [Sample; 3],
  before_end: Bool,
) {
  length = (1 << 48) - 1
  lengths: List<patterns.Pulses> = pulses + [255]
  var offsets: List<Int> = [0]
  for at, extra in slack {
    offsets.push(offsets[at] + lengths[at % lengths.size] + extra / 4)
  }

  room = length - offsets[3]
  origin = if before_end { room - first % (room + 1) } else { first % (room + 1) }
  samples = offsets.map(offset => origin + offset)

  var map = BeatMap(44_100, length, grid([section("1+1+1+1", [(0, 0), (2, length)])]))
  map.add("all", :tied_loop(on(0), on(2)))
  map.add("fixed", :fixed_loop(0, length))
  asked = Request {
    pattern: Pattern { pulses: lengths },
    tapped: taps_at(samples, [1]),
    tolerance: 0,
    allows_strays: true,
    keeps_before: each(false, true),
    keeps_after: each(false, true),
    resizes_loops: each(false, true),
  }

  now = reported(map, asked).map
  expect samples.all(sample => now.grid.beat_on(sample) is not none)
}

test "a second fit to the same taps changes nothing" (start: u8, beats: u8) {
  var map = wrong_map()
  map.add("cue", :tied_cue(on(start % 25)))
  map.add("loop", :tied_loop(on(start % 12), on(start % 12 + 1 + beats % 12)))
  asked = Request { ..request(), resizes_loops: each(false, true) }
  once = reported(map, asked).map
  expect reported(once, asked).map == once
}

type Tempo = Int where 60 <= it <= 400  // the samples in a pulse
type BarCount = Int where 2 <= it <= 3

// One dance of a medley. Those with a lower `turn` are fitted first.
data Number { dance: CommonDance, step: u8, bars: BarCount, pulse: Tempo, turn: u8 }

test "a medley that's fitted a dance at a time, in any order, has just its taps" (
  numbers: [Number; 4],
  first: FirstTap,
) {
  var played = List<(Int, Int, Int)>(), fits = List<(u8, Request)>(), now: Int = first
  for number in numbers {
    bar = pattern(number.dance.pulses)
    var samples = List<Int>(), marked_lines = List<Int>()
    for at in 0..number.bars * bar.pulses.size {
      step = bar.step_of(at + number.step)
      samples.push(now)
      if step == 0 { marked_lines.push(at + 1) }
      played.push((now, step, bar.pulses.size))
      now += bar.pulses[step] * number.pulse
    }

    tapped = taps_at(samples, marked_lines)
    asked = Request { pattern: bar, tapped, tolerance: 0, keeps_before: true, keeps_after: true }
    fits.push((number.turn, asked))
  }

  var map = BeatMap(1000, 60_000, grid([section("1+1+1+1", [(0, 0), (240, 60_000)])]))
  for (_, asked) in fits.sorted_by(((turn, _)) => turn) { map = reported(map, asked).map }
  expect steps_in(plain_beats(map), first, played[played.size - 1].0) == played
}

// The tests below compare with a slow model, which works on a plain list of beats.
data PlainBeat { sample: Int, section: Int, pattern: Pattern, step: Int, steps: Int, pulses: Int }

fn plain_beat(map: BeatMap, index: Int, number: Int, sample: Int) -> PlainBeat {
  bar = map.grid.sections[index].pattern
  steps = bar.pulses.size
  step = number % steps
  PlainBeat { sample, section: index, pattern: bar, step, steps, pulses: bar.pulses[step] }
}

// Walks from each anchor to the next, a pulse at a time.
fn plain_beats(map: BeatMap) -> List<PlainBeat> {
  var beats = List<PlainBeat>()
  for index, part in map.grid.sections {
    lengths = part.pattern.pulses
    steps = lengths.size
    for at, from in part.anchors {
      beats.push(plain_beat(map, index, from.beat, from.sample))
      to = part.anchors.get(at + 1) else continue
      var whole = 0, elapsed = 0
      for beat in from.beat..to.beat { whole += lengths[beat % steps] }
      for beat in from.beat + 1..to.beat {
        elapsed += lengths[(beat - 1) % steps]
        sample = from.sample + (to.sample - from.sample) * elapsed / whole
        beats.push(plain_beat(map, index, beat, sample))
      }
    }
  }

  beats
}

// Whether both ends are on beats, and what's played between them is whole bars that don't limp.
fn is_plainly_whole(beats: [PlainBeat], start: Int, end: Int) -> Bool {
  beats.count(beat => beat.sample == start or beat.sample == end) == 2
    and are_bars(beats.filter(beat => start <= beat.sample < end))
    and not limping_samples(beats).any(sample => start <= sample < end)
}

// Where each dance's last beat is, if it isn't full.
fn limping_samples(beats: [PlainBeat]) -> List<Int> {
  var limping = List<Int>()
  for at, beat in beats {
    next = beats.get(at + 1) else break
    if next.section != beat.section and not ends_full(beats[..=at], next.sample) {
      limping.push(beat.sample)
    }
  }

  limping
}

// Whether the last of these beats is full, if it's its dance's last and lasts until this sample.
fn ends_full(beats: [PlainBeat], until: Int) -> Bool {
  beat = beats.last() else return false
  earlier = beats[..beats.size - 1].filter(other => other.section == beat.section)
  bar = earlier.last_items(beat.steps)
  first = bar.first() else return false
  due = beat.pulses * (beat.sample - first.sample)
  8 * ((until - beat.sample) * bar.sum(other => other.pulses) - due).abs() <= due
}

// Whether these beats can be taken a whole bar at a time. Within one dance, they may start
// anywhere.
fn are_bars(played: [PlainBeat]) -> Bool {
  if played.all(beat => beat.section == played[0].section) {
    return played.size % played[0].steps == 0
  }

  played
    .chunks_by(beat => beat.section)
    .all(dance => { dance[0].step == 0 and dance.size % dance[0].steps == 0 })
}

type Gap = Int where 3 <= it <= 400
type Gaps = List<Gap> where 1 <= it.size <= 10
type FirstTap = Int where 0 <= it <= 2000
type Lengths = List<ShortBeat> where 1 <= it.size <= 4
type ShortBeat = Int where 1 <= it <= 3

data Attempt {
  lengths: Lengths,
  first: FirstTap,
  gaps: Gaps,
  tolerance: u8,
  keeps_before: Bool,
  keeps_after: Bool,
}

fn Attempt.request(self) -> Request {
  samples = samples_apart(@gaps.map(gap => Int(gap)), @first)
  Request {
    pattern: Pattern { pulses: @lengths.map(length => patterns.Pulses(length)) },
    tapped: taps_at(samples, [1]),
    tolerance: @tolerance,
    allows_strays: true,
    keeps_before: @keeps_before,
    keeps_after: @keeps_after,
  }
}

// Fits one request after another, and compares each outcome with the model. `first_steps` has the
// step that each request's first tap is really on.
fn expect_agreement(requests: [Request], first_steps: [Int]) {
  var map = wrong_map()
  for bar in 0..5 {
    map.add("cue {bar}", :tied_cue(on(u8(5 * bar))))
    map.add("loop {bar}", :tied_loop(on(u8(4 * bar)), on(u8(4 * bar + 4))))
    map.add("fixed {bar}", :fixed_loop(1000 * bar, 1000 * bar + 1000))
  }

  for index, asked in requests {
    outcome = reported(map, asked)
    expect_beats(plain_beats(map), plain_beats(outcome.map), asked, first_steps[index])
    expect_tempos(plain_beats(outcome.map), asked, first_steps[index])
    expect_strays(outcome, asked, first_steps[index])
    expect_erasures(plain_beats(map), outcome, asked)
    expect_places(map, outcome)
    expect_rows(map, outcome, asked)

    resized = reported(map, Request { ..asked, resizes_loops: true })
    expect_resizes(map, outcome, resized)
    expect_rows(map, resized, asked)
    map = outcome.map
  }
}

fn expect_beats(was: [PlainBeat], now: [PlainBeat], asked: Request, first_step: Int) {
  for at in 1..now.size { expect now[at - 1].sample < now[at].sample <= 6000 }

  first = asked.tapped[0].sample
  last = asked.tapped[asked.tapped.size - 1].sample
  tapped = now.filter(beat => first <= beat.sample <= last)
  expect tapped.size == asked.tapped.size
  for at, beat in tapped {
    expect (beat.sample - asked.tapped[at].sample).abs() <= asked.tolerance
  }

  // The new beats go through the pattern's steps in turn, beyond the taps too.
  new = now.filter(beat => {
    (beat.sample >= first or not asked.keeps_before)
      and (beat.sample <= last or not asked.keeps_after)
  })

  lead_in = new.count(beat => beat.sample < first)
  steps = asked.pattern.pulses.size
  for at, beat in new {
    expect beat.steps == steps and beat.step == (first_step + at - lead_in).floor_mod(steps)
  }

  if asked.keeps_before {
    is_full = ends_full(was.filter(beat => beat.sample < first), first)
    kept = if is_full { was } else { without_stand_in(was, first, tapped[1].sample - first) }
    var before = kept.filter(beat => beat.sample < first)
    if before.last() is some(next) and not is_in_step(next, tapped[0]) {
      beyond = before.filter(beat => beat.section != next.section)
      if ends_full(beyond, first) { before = beyond }
    }

    expect steps_in(now, 0, first - 1) == steps_in(before, 0, first - 1)
  }

  if asked.keeps_after {
    kept = without_stand_in(was, last, last - tapped[tapped.size - 2].sample)
    var after = kept.filter(beat => beat.sample > last)
    if after.first() is some(next) and not is_in_step(tapped[tapped.size - 1], next) {
      beyond = after.filter(beat => beat.section != next.section)
      if beyond.size > 0 and ends_full(now.filter(beat => beat.sample <= last), beyond[0].sample) {
        after = beyond
      }
    }

    expect steps_in(now, last + 1, 6000) == steps_in(after, last + 1, 6000)
  }
}

// Whether one beat carries on the other's dance. That takes a sample for each pulse between them.
fn is_in_step(earlier: PlainBeat, later: PlainBeat) -> Bool {
  later.pattern == earlier.pattern
    and later.step == (earlier.step + 1) % earlier.steps
    and later.sample - earlier.sample >= earlier.pulses
}

data PlainGap { samples: Int, pulses: Int, is_stray: Bool }

// The total samples and pulses of the beats that count toward the tempo at one end.
fn plain_tempo(edge: [PlainGap]) -> (Int, Int) {
  counted = edge.filter(gap => not gap.is_stray or edge.all(other => other.is_stray))
  (counted.sum(gap => gap.samples), counted.sum(gap => gap.pulses))
}

// Each beat beyond the taps is where the tempo of that end puts it. It's rounded twice, once for
// the anchor at the track's end and once between the anchors, so it's within two samples.
fn expect_tempos(now: [PlainBeat], asked: Request, first_step: Int) {
  taps = asked.tapped.map(tap => Int(tap.sample))
  lengths = asked.pattern.pulses.map(length => Int(length))
  times = gaps_between(asked.tapped)
  strays = plain_stray_flags(lengths, times, first_step)
  gaps = List.filled_by(times.size, at => PlainGap {
    samples: times[at],
    pulses: lengths[(first_step + at) % lengths.size],
    is_stray: strays[at],
  })

  if not asked.keeps_before {
    (samples, pulses) = plain_tempo(gaps.first_items(16))
    var elapsed = 0
    for beat in now.filter(beat => beat.sample < taps[0]).reversed() {
      elapsed += beat.pulses
      expect ((taps[0] - beat.sample) * pulses - elapsed * samples).abs() < 2 * pulses
    }
  }

  if not asked.keeps_after {
    (samples, pulses) = plain_tempo(gaps.last_items(16))
    last = taps[taps.size - 1]
    var elapsed = 0
    for beat in now.filter(beat => beat.sample >= last) {
      expect ((beat.sample - last) * pulses - elapsed * samples).abs() < 2 * pulses
      elapsed += beat.pulses
    }
  }
}

// The report lists the model's strays in order, and no others.
fn expect_strays(outcome: Reported, asked: Request, first_step: Int) {
  taps = asked.tapped.map(tap => tap.sample)
  gaps = gaps_between(asked.tapped)
  var lines = List<Text>()
  for at, is_stray in plain_stray_flags(
    asked.pattern.pulses.map(length => Int(length)),
    gaps,
    first_step,
  ) {
    span = "{times.clock(taps[at], 1000)}-{times.clock(taps[at + 1], 1000)}"
    if is_stray { lines.push("Left a stray at {span}.") }
  }

  expect lines_about(outcome, "stray") == lines
}

// The report lists the old dances that keep no beat in order, and no others.
fn expect_erasures(was: [PlainBeat], outcome: Reported, asked: Request) {
  now = Set.of(plain_beats(outcome.map).map(beat => (beat.sample, "{beat.pattern}")))
  var lines = List<Text>()
  for dance in was.chunks_by(beat => beat.section) {
    name = "{dance[0].pattern}"
    if name == "1+1+1+1" or name == "{asked.pattern}" { continue }
    if dance.any(beat => now.has((beat.sample, name))) { continue }

    span = "{times.clock(dance[0].sample, 1000)}-{times.clock(dance[dance.size - 1].sample, 1000)}"
    lines.push("Erased the {name} dance ({span}).")
  }

  expect lines_about(outcome, "erased") == lines
}

fn without_stand_in(beats: [PlainBeat], tap: Int, beat_length: Int) -> List<PlainBeat> {
  nearest = nearest_sample(beats, tap)
  beats.filter(beat => beat.sample != nearest or 2 * (nearest - tap).abs() >= beat_length)
}

fn steps_in(beats: [PlainBeat], low: Int, high: Int) -> List<(Int, Int, Int)> {
  beats.filter(beat => low <= beat.sample <= high).map(beat => (beat.sample, beat.step, beat.steps))
}

fn nearest_sample(beats: [PlainBeat], sample: Int) -> Int {
  (beats.min_by(beat => (beat.sample - sample).abs()) else panic("a grid has beats")).sample
}

fn place_in(map: BeatMap, name: Name) -> Place {
  map.places.get(name) else panic("a name was lost")
}

fn expect_places(map: BeatMap, outcome: Reported) {
  beats = plain_beats(outcome.map)
  for name, was in map.places {
    from = was.samples(map.grid)
    to = place_in(outcome.map, name).samples(outcome.map.grid)
    nearest = from.map(sample => nearest_sample(beats, sample))
    if was.is_fixed() {
      expect to == from
    } else if was.is_loop() and nearest[0] == nearest[1] {
      expect to.has(nearest[0]) and beats.count(beat => to[0] <= beat.sample < to[1]) == 1
    } else {
      expect to == nearest
    }

    is_broken = was.is_loop() and not is_plainly_whole(beats, to[0], to[1])
    expect outcome.report.contains("Loop \"{name}\"") == is_broken
    if is_broken {
      was_whole = is_plainly_whole(plain_beats(map), from[0], from[1])
      verdict = if was_whole { "no longer spans" } else { "still doesn't span" }
      expect outcome.report.lines()
        .any(line => line.starts_with("Loop \"{name}\"") and line.contains(verdict))
    }
  }
}

// The end that a broken loop is given, if any will do.
fn plain_new_end(beats: [PlainBeat], start: Int, end: Int, old_end: Int) -> Int? {
  first = beats.count(beat => beat.sample < start)
  last = beats.count(beat => beat.sample < end)
  var best: Int? = none
  for at in first + 1..beats.size {
    sample = beats[at].sample
    if (at - last).abs() > beats[first].steps { continue }
    if best is some(other) and (other - old_end).abs() <= (sample - old_end).abs() { continue }
    if is_plainly_whole(beats, start, sample) { best = sample }
  }

  best
}

// Compares a fit that resizes loops with the same fit that doesn't.
fn expect_resizes(map: BeatMap, plain: Reported, resized: Reported) {
  expect resized.map.grid == plain.map.grid and resized.map.places.keys() == map.places.keys()

  beats = plain_beats(plain.map)
  var lines = List<Text>()
  for name, place in plain.map.places {
    to = place.samples(plain.map.grid)
    now = place_in(resized.map, name)
    if place is :tied_loop(_, _)
        and not is_plainly_whole(beats, to[0], to[1])
        and plain_new_end(beats, to[0], to[1], place_in(map, name).samples(map.grid)[1])
          is some(end) {
      expect now is :tied_loop(_, _) and now.samples(resized.map.grid) == [to[0], Sample(end)]
      played = beats.filter(beat => to[0] <= beat.sample < end)
      length = played.count(beat => beat.step == played[0].step).with_noun("bar", "bars")
      span = "{times.clock(to[0], map.rate)}-{times.clock(end, map.rate)}"
      lines.push("Resized loop \"{name}\" ({span}) to {length}.")
    } else {
      expect now == place
      lines += lines_about(plain, "loop \"{name}\"")
    }
  }

  expect lines_about(resized, "loop \"") == lines
}

fn lines_about(outcome: Reported, words: Str) -> List<Text> {
  outcome.report.lines().filter(line => line.lower_ascii().contains(words)).map(line => "{line}")
}

// Whatever moves has a row, which is flagged if either end is now on a beat that was guessed.
fn expect_rows(map: BeatMap, outcome: Reported, asked: Request) {
  low = if asked.keeps_before { 0 } else { asked.tapped[0].sample }
  high = if asked.keeps_after { map.length } else { asked.tapped[asked.tapped.size - 1].sample }
  lines = outcome.report.lines()
  for name, was in map.places {
    to = place_in(outcome.map, name).samples(outcome.map.grid)
    if lines.first_where(line => line.contains("  {name}  ")) is some(row) {
      expect row.ends_with("outside the taps") == (to[0] < low or to[to.size - 1] > high)
    } else {
      expect to == was.samples(map.grid)
    }
  }
}

test "any run of fits agrees with the model" (attempts: [Attempt; 3]) {
  expect_agreement(attempts.map(attempt => attempt.request()), [0, 0, 0])
}

type BeatCount = Int where 1 <= it <= 40

test "so does a long run of taps, with pauses and rushed beats anywhere in it" (
  lengths: Lengths,
  first: FirstTap,
  count: BeatCount,
  seed: u64,
) {
  var rng = random.new(seed), samples: List<Int> = [first]
  for at in 0..count {
    pulse = [4, 7, 9, 10, 10, 10, 10, 11, 12, 14, 30][rng.below(11)]
    samples.push(samples[at] + lengths[at % lengths.size] * pulse)
  }

  // The mark is on the second tap, so that the first is on the bar's last step.
  pulses = lengths[1..] + lengths[..1]
  asked = Request {
    pattern: Pattern { pulses: pulses.map(length => patterns.Pulses(length)) },
    tapped: taps_at(samples, [2]),
    tolerance: 3,
    allows_strays: true,
  }

  expect_agreement([asked], [lengths.size - 1])
}

type CommonDance = Dance where it is :karsilama | :laz | :turk_aksagi | :curcuna
type Pulse = Int where 40 <= it <= 80
type Wobble = Int where 0 <= it <= 2
type Wobbles = List<Wobble> where 8 <= it.size <= 14

// Taps that really follow a dance, so that they need no mark and have no stray.
data Take {
  dance: CommonDance,
  step: u8,
  first: FirstTap,
  pulse: Pulse,
  wobbles: Wobbles,
  is_marked: Bool,
  tolerance: Wobble,
  keeps_before: Bool,
  keeps_after: Bool,
}

fn Take.request(self) -> Request {
  lengths = pattern(@dance.pulses).pulses
  var samples = List<Int>(), marked_lines = List<Int>(), now: Int = @first
  for at, wobble in @wobbles {
    step = (at + @step) % lengths.size
    samples.push(now + wobble)
    if @is_marked and step == 0 { marked_lines.push(at + 1) }
    now += lengths[step] * @pulse
  }

  Request {
    pattern: pattern(@dance.pulses),
    tapped: taps_at(samples, marked_lines),
    tolerance: @tolerance,
    keeps_before: @keeps_before,
    keeps_after: @keeps_after,
  }
}

test "so does a run of real dances, from any step, with or without marks" (takes: [Take; 3]) {
  expect_agreement(takes.map(dance => dance.request()), takes.map(dance => Int(dance.step)))
}
