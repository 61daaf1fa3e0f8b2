import big
import ./fixtures { Band, pattern, taps_at }

// The steps that the best readings start on, and how many mends they make.
fn outline(pulses: Str, samples: [Int], marked_lines: [Int] = []) -> (List<Size>, Size) {
  bar = pattern(pulses)
  tapped = taps_at(samples, marked_lines)
  found = best(Ruler(bar, tapped))
  (found.first_steps, found.mends)
}

test "a missed tap takes one mend, and the start is found" {
  start = each(0..4)
  var samples = Band { pulses: "2+2+2+3", start }.tapped()
  _ = samples.remove(each(1..39))
  expect outline("2+2+2+3", samples) == ([start], 1)
}

test "a long pause is left off, and isn't mended" {
  steady = Band { pulses: "2+2+3" }.tapped()
  paused = steady[..20] + steady[20..].map(sample => sample + 500_000)
  expect outline("2+2+3", paused) == ([0], 0)
}

test "equal beats may start on any step that the marks allow" {
  var samples = Band { pulses: "2" }.tapped()
  _ = samples.remove(5)
  expect outline("2+2+2", samples) == ([0, 1, 2], 1)
  expect outline("2+2+2", samples, [8]) == ([1], 1)
}

test "marks that no mend can put whole bars apart are refused" {
  samples = Band { pulses: "2+2+2+3" }.tapped()
  expect outline("2+2+2+3", samples, [1, 5, 6]) fails MarksDisagree { line: 5 }
}

test "two readings that are as good are both kept" {
  // Either of the two taps around 500 could be the doubled one.
  bar = pattern("1")
  tapped = taps_at([0, 100, 200, 300, 400, 490, 510, 600, 700])
  found = best(Ruler(bar, tapped))
  expect found.stretches(3, 0).map(stretch => stretch.to) == [4]
  expect found.stretches(4, 0).map(stretch => stretch.to) == [5, 6]
}

test "squared misses add up exactly, even past what an i128 holds" (parts: List<(u64, u8)>) {
  var cost = Cost {}, sum = big.Integer.from_int(0)
  for (low, high) in parts + [(u64.max_value(), 255)] {
    miss = (i128(high) << 64) + low
    cost = cost.plus(:as_tapped, Stretch { to: 1, beats: 1, miss, is_off: false })
    sum = sum.add(big.Integer.from_i128(miss).pow(2))
  }

  expect 0 <= cost.squares_low < 1 << 48
  expect big.Integer.from_i128(cost.squares_high).shl(48).add_int(cost.squares_low) == sum
}
