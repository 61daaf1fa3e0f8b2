import ./fixtures {
  Band, Dance, Lengths, pattern, plain_first_stray, plain_pulses, samples_apart, taps_at,
}
import ./taps { Tap }

fn start_of(pulses: Str, samples: [Int], marked_lines: [Int] = []) -> Size {
  choose(pattern(pulses), taps_at(samples, marked_lines))
}

test "the start is found through a quickening tempo and an unsteady hand" (
  dance: Dance,
  step: u8,
  seed: u64,
) {
  start = Int(step) % pattern(dance.pulses).pulses.size

  // The tempo rises by a half, and the hand is off by up to 15 ms.
  band = Band { pulses: dance.pulses, start, count: 100, quickening: 27, jitter: 660, seed }
  expect start_of(dance.pulses, band.tapped()) == start
}

test "a sudden doubling of the tempo is followed" {
  slow = Band { pulses: "2+2+2+3", start: 1, count: 41 }.tapped()
  fast = slow[1..].map(sample => slow[40] + (sample - slow[0]) / 2)
  expect start_of("2+2+2+3", slow + fast) == 1
}

test "a pattern that repeats within its bar always needs a mark" (seed: u64, jitter: u8) {
  samples = Band { pulses: "2+3", start: 1, jitter, seed }.tapped()
  expect start_of("2+3+2+3", samples) fails :tie([2, 4])
  expect start_of("2+3+2+3", samples, [2]) == 3
  expect start_of("2+3+2+3", samples, [4, 8]) == 1
}

test "equal beats need a mark, unless the bar has only one" {
  samples = Band { pulses: "2" }.tapped()
  expect start_of("2+2+2+2", samples) fails :tie([1, 2, 3, 4])
  expect start_of("2", samples) == 0
}

test "taps that never reach the long beat need a mark" {
  expect start_of("2+2+2+3", [0, 200, 400]) fails :tie([1])
  expect start_of("2+2+2+3", [0, 200]) fails :tie([1, 2])
  expect start_of("2+2+2+3", [0, 200, 400], [1]) == 0
}

test "marking a line that a tie suggests settles it" (dance: Dance, step: u8, seed: u64) {
  doubled = "{dance.pulses}+{dance.pulses}"
  samples = Band { pulses: dance.pulses, start: step, jitter: 200, seed }.tapped()
  expect start_of(doubled, samples) fails :tie(lines) and lines.size == 2 and lines.all(line => {
    (Int(step) + line - 1) % pattern(dance.pulses).pulses.size == 0
      and (start_of(doubled, samples, [line]) + line - 1) % pattern(doubled).pulses.size == 0
  })
}

test "a tie suggests no added tap, but the one a bar later" {
  var tapped = copy taps_at(Band { pulses: "2" }.tapped())[..]
  tapped[1] = Tap { line: 3, sample: tapped[1].sample, is_added: true }
  expect choose(pattern("2+2+2"), tapped) fails :tie([1, 3, 5])
}

test "a near tie is a tie" {
  // These lean toward the long beat coming first, but by less than a hand can tell.
  expect start_of("9+10", [0, 1005, 2000, 3005, 4000]) fails :tie([1, 2])
}

test "a missed tap is blamed where it was missed" {
  missed = each(5..35)
  var samples = Band { pulses: "2+2+2+3" }.tapped()
  _ = samples.remove(missed)
  expect start_of("2+2+2+3", samples, each([], [1])) fails :flawed_tap(line) and line == missed + 1
}

// A steady band's taps have to be refused, whichever one is missed but the first or the last.
fn expect_misses_refused(pulses: Str, start: Size, count: Size) {
  played = Band { pulses, start, count }.tapped()
  for missed in 1..count - 1 {
    expect start_of(pulses, played[..missed] + played[missed + 1..]) fails :flawed_tap(_)
  }
}

test "a missed tap is refused in a run of any length, if five taps are left" {
  // The beats of 3+3+4 are too alike for that.
  for dance in Dance.all.filter(dance => dance != :subtle) {
    for start in 0..pattern(dance.pulses).pulses.size {
      for count in 6..=16 { expect_misses_refused(dance.pulses, start, count) }
    }
  }
}

test "a doubled tap is blamed" {
  var samples = Band { pulses: "2+2+2+3" }.tapped()
  samples.insert(10, samples[9] + 900)
  expect start_of("2+2+2+3", samples) fails :flawed_tap(11)
}

test "taps of another dance are refused, and not called a tie" {
  samples = Band { pulses: each("2", "2+2+3", "2+3") }.tapped()
  expect start_of(each("2+2+2+3", "2+2+3+3"), samples, each([], [1])) fails :flawed_tap(_)
}

test "a mark is refused if the taps or another mark contradict it" {
  samples = Band { pulses: "2+2+2+3" }.tapped()
  expect start_of("2+2+2+3", samples, [2]) fails :wrong_mark(2)
  expect start_of("2+2+2+3", samples, [1, 5, 10]) fails :marks_disagree(1, 10)
}

test "a right mark isn't blamed for a held beat" {
  // Read from the long beat, these taps are uneven in every bar, but never by over a third.
  samples = [0, 450, 750, 1150, 1450, 1750, 2150, 2450, 2750, 3150, 3450, 3750, 4150]
  expect start_of("3+3+4", samples, [1]) fails :flawed_tap(2)
}

test "allowing strays lets a pause through, but settles no tie" {
  steady = Band { pulses: "2+3", start: 1 }.tapped()
  paused = steady[..20] + steady[20..].map(sample => sample + 30_000)
  expect start_of("2+3", paused) fails :flawed_tap(21)
  expect choose(pattern("2+3"), taps_at(paused, each([], [2])), allows_strays: true) == 1
  expect start_of("2+3+2+3", paused, each([], [2])) fails :flawed_tap(21)
  expect choose(pattern("2+3+2+3"), taps_at(paused), allows_strays: true) fails :tie([2, 4])
}

test "an allowed pause doesn't pass for the long beat, and so pick the start" {
  // The taps begin on the long beat. In the first, either it or the pause could be the stray.
  samples = each([0, 300, 500, 900, 1100], [0, 300, 500, 700, 1300, 1600, 1800, 2000])
  expect choose(pattern("2+2+2+3"), taps_at(samples), allows_strays: true) fails :tie(_)
}

test "a beat that's exactly a third longer, or a quarter shorter, isn't a stray" {
  // In floating point, 3 * (4016 / 5) is more than 4 * (3012 / 5).
  expect start_of("5", [0, 3012, 6024, 10_040, 13_052]) == 0
  expect start_of("5", [0, 3012, 6024, 10_041, 13_053]) fails :flawed_tap(4)
  expect start_of("5", [0, 4016, 8032, 11_044, 15_060]) == 0
  expect start_of("5", [0, 4016, 8032, 11_043, 15_059]) fails :flawed_tap(4)
}

test "a beat may be too long by exactly half the shortest, and too short by more" {
  gaps: List<Int> = [600, 200, 400, 400, 600, 200, 400, 400]
  expect start_of("3+1+2+2", samples_apart(gaps + [each(450, 700)])) == 0
  expect start_of("3+1+2+2", samples_apart(gaps + [701])) fails :flawed_tap(10)
}

test "eight taps may have pulses exactly a third apart, and nine may have more" {
  gaps: List<Int> = [300, 350, 350, 350, 350, 350]
  expect start_of("1", samples_apart(gaps + [400])) == 0
  expect start_of("1", samples_apart(gaps + [401])) fails :flawed_tap(8)
  expect start_of("1", samples_apart([401] + gaps)) fails :flawed_tap(3)
  expect start_of("1", samples_apart(gaps + [350, 401])) == 0

  // Allowing strays lets them through too.
  uneven = taps_at(samples_apart(gaps + [401]))
  expect choose(pattern("1"), uneven, allows_strays: true) == 0
}

// The tests below compare with a slow model.

// Each change is in thousandths of the mean of the two pulses.
fn plain_change(from: Int, to: Int) -> Int { 2000 * (to - from).abs() / (to + from) }

fn plain_score(lengths: [Int], gaps: [Int], start: Int, allows_strays: Bool = false) -> Int {
  pulses = plain_pulses(lengths, gaps, start)
  List
    .filled_by(pulses.size - 1, at => {
      (low, high) = (min(pulses[at], pulses[at + 1]), max(pulses[at], pulses[at + 1]))
      is_stray = allows_strays and 3 * high > 4 * low
      (if is_stray { plain_change(3, 4) } else { plain_change(low, high) }).pow(2)
    })
    .sum()
}

test "every start's score is the model's" (lengths: Lengths, gaps: List<u16>, allows_strays: Bool) {
  plain_gaps = [1] + gaps.map(gap => Int(gap) + 1)
  samples = samples_apart(plain_gaps)
  bar = pattern(lengths.map(length => "{length}").join("+"))
  for start in 0..lengths.size {
    expect roughness(bar, taps_at(samples), start, allows_strays)
      == plain_score(lengths.map(length => Int(length)), plain_gaps, start, allows_strays)
  }
}

test "a start has to beat twice its own score, and a slip of 5%" {
  for second_gap in 900..1100 {
    scores = [0, 1].map(start => plain_score([6, 7], [1000, second_gap], start))
    samples = [0, 1000, 1000 + second_gap]
    if max(scores[0], scores[1]) > 2 * min(scores[0], scores[1]) + 2500 {
      expect scores[start_of("6+7", samples)] == min(scores[0], scores[1])
    } else {
      expect start_of("6+7", samples) fails :tie([1, 2])
    }
  }
}

type Percent = Int where 140 <= it <= 2000

// The gaps of a steady band that holds one of its beats for longer.
fn held_gaps(lengths: [Int], start: Int, count: Int, held: Int, percent: Percent) -> List<Int> {
  List.filled_by(count, at => {
    lengths[(start + at) % lengths.size] * if at == held { percent } else { 100 }
  })
}

test "a held beat never gives the wrong start, unless that start needs no stray at all" (
  dance: Dance,
  step: u8,
  percent: Percent,
) {
  lengths = pattern(dance.pulses).pulses.map(length => Int(length))
  start = Int(step) % lengths.size
  for count in 3..=4 * lengths.size {
    for held in 0..count {
      gaps = held_gaps(lengths, start, count, held, percent)
      chosen = choose(
        pattern(dance.pulses),
        taps_at(samples_apart(gaps)),
        allows_strays: true,
      ) catch :tie(_) {
        // However long the pause, four bars are enough to tell.
        expect count < 4 * lengths.size
        continue
      }

      expect chosen == start or plain_first_stray(lengths, gaps, chosen) is none
    }
  }
}
