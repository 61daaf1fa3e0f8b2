import random
import ./fixtures { Band, pattern, plain_usual_bar, taps_at }

test "a missed tap doesn't change the usual bar" {
  var samples = Band { pulses: "2+2+2+3" }.tapped()
  _ = samples.remove(each(0..40))
  expect usual_bars(taps_at(samples), 4) == List.filled(39, 72_000)
}

test "of two middle bars, the longer is usual" {
  expect usual_bars(taps_at([0, 10, 30, 60, 100]), 1) == [30, 30, 30, 30, 30]
}

test "the usual bars are the model's" (seed: u64, extra: u8) {
  steps = each(1, 2, 5)
  var rng = random.new(seed), samples: List<Int> = [0]
  for at in 0..steps + Int(extra) { samples.push(samples[at] + 1 + rng.below(20)) }
  expect usual_bars(taps_at(samples), steps)
    == List.filled_by(samples.size, at => plain_usual_bar(samples, steps, at))
}

// Three bars of 2+2+3 with 200 samples to the pulse, and then taps this long after the bar line.
fn stretch_after(later: [Int], way: Way, marked_lines: [Int] = []) -> Stretch? {
  steady = [0, 400, 800, 1400, 1800, 2200, 2800, 3200, 3600, 4200]
  tapped = taps_at(steady + later.map(time => 4200 + time), marked_lines)
  Ruler(pattern("2+2+3"), tapped).stretch(9, 0, way)
}

test "a stretch is off if it misses by over a quarter of the shortest beat" {
  expect stretch_after([each(300, 500)], :as_tapped)
    == Stretch { to: 10, beats: 1, miss: 700, is_off: false }
  expect stretch_after([each(299, 501)], :as_tapped)
    == Stretch { to: 10, beats: 1, miss: 707, is_off: true }
}

test "a mend adds up to eight taps, and may not be off" {
  expect stretch_after([each(700, 900)], :adding)?.beats == 2
  expect stretch_after([4200], :adding)?.beats == 9
  expect stretch_after([each(400, 699, 901, 4600)], :adding) is none
}

test "a mend drops one tap, and may add some too" {
  expect stretch_after([30, 400], :dropping) == Stretch { to: 11, beats: 1, miss: 0, is_off: false }
  expect stretch_after([30, 4200], :dropping)?.beats == 9
  expect stretch_after([30, each(60, 501, 4600)], :dropping) is none
}

test "a marked tap isn't dropped, and nor is the last" {
  expect stretch_after([30, 400], :dropping, [11]) is none
  expect stretch_after([400], :dropping) is none
}

test "added taps share their stretch by pulses, and are rounded down" {
  bar = pattern("2+2+3")
  tapped = taps_at([1000, 1300, 1600, 2050, 2350, 3702, 4152, 4452, 4752])
  stretch = Stretch { to: 5, beats: 4, miss: 0, is_off: false }
  expect Ruler(bar, tapped).added_samples(4, 1, stretch) == [2650, 3101, 3401]
}
