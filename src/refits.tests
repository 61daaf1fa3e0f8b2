import random
import ./fixtures { grid, on, pattern, section, taps_at }
import ./refit_checks { expect_agreement }
import ./refit_inputs {
  Attempt, BeatCount, FirstTap, Number, ShortLengths, Take, request, wrong_map,
}
import ./refit_model { plain_beats, steps_in }
import ./reports

// The proofs don't cover a call that panics, so this tries the limits of what a file can hold.
test "taps anywhere in the longest track are fitted, however close or far apart" (
  pulses: List<patterns.Pulses>,
  first: Sample,
  slack: [Sample; 3],
  before_end: Bool,
) {
  length = (1 << 48) - 1
  lengths: List<patterns.Pulses> = pulses + [255]
  var offsets: List<Int> = [0]
  for at, extra in slack {
    offsets.push(offsets[at] + lengths[at % lengths.size] + extra / 4)
  }

  room = length - offsets[3]
  origin = if before_end { room - first % (room + 1) } else { first % (room + 1) }
  samples = offsets.map(offset => origin + offset)

  var map = BeatMap(44_100, length, grid([section("1+1+1+1", [(0, 0), (2, length)])]))
  map.add("all", :tied_loop(on(0), on(2)))
  map.add("fixed", :fixed_loop(0, length))
  asked = Request {
    pattern: Pattern { pulses: lengths },
    tapped: taps_at(samples, [1]),
    tolerance: 0,
    allows_strays: true,
    keeps_before: each(false, true),
    keeps_after: each(false, true),
    resizes_loops: each(false, true),
  }

  outcome = refit(map, asked)
  now = outcome.map
  expect samples.all(sample => now.grid.beat_on(sample) is not none)
  expect reports.describe(map, asked, [], outcome).contains(" fits 4 taps.")
}

test "a second fit to the same taps changes nothing" (start: u8, beats: u8) {
  var map = wrong_map()
  map.add("cue", :tied_cue(on(start % 25)))
  map.add("loop", :tied_loop(on(start % 12), on(start % 12 + 1 + beats % 12)))
  asked = Request { ..request(), resizes_loops: each(false, true) }
  once = refit(map, asked).map
  expect refit(once, asked).map == once
}

test "a medley that's fitted a dance at a time, in any order, has just its taps" (
  numbers: [Number; 4],
  first: FirstTap,
) {
  var played = List<(Int, Int, Int)>(), fits = List<(u8, Request)>(), now: Int = first
  for number in numbers {
    bar = pattern(number.dance.pulses)
    var samples = List<Int>(), marked_lines = List<Int>()
    for at in 0..number.bars * bar.pulses.size {
      step = bar.step_of(at + number.step)
      samples.push(now)
      if step == 0 { marked_lines.push(at + 1) }
      played.push((now, step, bar.pulses.size))
      now += bar.pulses[step] * number.pulse
    }

    tapped = taps_at(samples, marked_lines)
    asked = Request { pattern: bar, tapped, tolerance: 0, keeps_before: true, keeps_after: true }
    fits.push((number.turn, asked))
  }

  var map = BeatMap(1000, 60_000, grid([section("1+1+1+1", [(0, 0), (240, 60_000)])]))
  for (_, asked) in fits.sorted_by(((turn, _)) => turn) { map = refit(map, asked).map }
  expect steps_in(plain_beats(map), first, played[played.size - 1].0) == played
}

// The tests below compare with the slow model, and cover the report too.

test "any run of fits agrees with the model" (attempts: [Attempt; 3]) {
  expect_agreement(attempts.map(attempt => attempt.request()), [0, 0, 0])
}

test "so does a long run of taps, with pauses and rushed beats anywhere in it" (
  lengths: ShortLengths,
  first: FirstTap,
  count: BeatCount,
  seed: u64,
) {
  var rng = random.new(seed), samples: List<Int> = [first]
  for at in 0..count {
    pulse = [4, 7, 9, 10, 10, 10, 10, 11, 12, 14, 30][rng.below(11)]
    samples.push(samples[at] + lengths[at % lengths.size] * pulse)
  }

  // The mark is on the second tap, so that the first is on the bar's last step.
  pulses = lengths[1..] + lengths[..1]
  asked = Request {
    pattern: Pattern { pulses: pulses.map(length => patterns.Pulses(length)) },
    tapped: taps_at(samples, [2]),
    tolerance: 3,
    allows_strays: true,
  }

  expect_agreement([asked], [lengths.size - 1])
}

test "so does a run of real dances, from any step, with or without marks" (takes: [Take; 3]) {
  expect_agreement(takes.map(dance => dance.request()), takes.map(dance => Int(dance.step)))
}
