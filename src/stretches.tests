import random
import ./fixtures { Band, plain_usual_bar, taps_at }

test "a missed tap doesn't change the usual bar" {
  var samples = Band { pulses: "2+2+2+3" }.tapped()
  _ = samples.remove(each(0..40))
  expect usual_bars(taps_at(samples), 4) == List.filled(39, 72_000)
}

test "of two middle bars, the longer is usual" {
  expect usual_bars(taps_at([0, 10, 30, 60, 100]), 1) == [30, 30, 30, 30, 30]
}

test "the usual bars are the model's" (seed: u64, extra: u8) {
  steps = each(1, 2, 5)
  var rng = random.new(seed), samples: List<Int> = [0]
  for at in 0..steps + Int(extra) { samples.push(samples[at] + 1 + rng.below(20)) }
  expect usual_bars(taps_at(samples), steps)
    == List.filled_by(samples.size, at => plain_usual_bar(samples, steps, at))
}
