import random
import ./fixtures {
  Band, Lengths, pattern, plain_first_stray, plain_has_flaw, plain_stray_flags, samples_apart,
  taps_at,
}

test "a few uneven taps have a flaw, though none of their beats is a stray" {
  uneven = taps_at([0, 300, 650, 1000, 1350, 1700, 2050, 2451])
  expect first_stray(pattern("1"), uneven, 0) is none
  expect first_flaw(pattern("1"), uneven, 0) == Flaw { is_stray: false, tap: 7 }
}

test "a stray is blamed, even if another start holds out longer before it's uneven" {
  tapped = taps_at([0, 200, 455, 655, 1000])
  expect first_flaw(pattern("2+3"), tapped, 0) == Flaw { is_stray: false, tap: 4 }
  expect first_flaw(pattern("2+3"), tapped, 1) == Flaw { is_stray: true, tap: 1 }
  expect line_to_blame(pattern("2+3"), tapped) == 2
}

test "the strays are the model's" (lengths: Lengths, seed: u64) {
  bar = pattern(lengths.map(length => "{length}").join("+"))
  var rng = random.new(seed), gaps = List<Int>()
  for at in 0..16 {
    gaps.push(lengths[at % lengths.size] * [8, 9, 9, 10, 11, 12, 12, 13][rng.below(8)])
    tapped = taps_at(samples_apart(gaps))
    for start in 0..lengths.size {
      expect first_stray(bar, tapped, start)
        == plain_first_stray(lengths.map(length => Int(length)), gaps, start)
      expect List.filled_by(gaps.size, index => is_stray(bar, tapped, start, index))
        == plain_stray_flags(lengths.map(length => Int(length)), gaps, start)
      expect has_flaw(bar, tapped, start)
        == plain_has_flaw(lengths.map(length => Int(length)), gaps, start)
    }
  }
}

test "in any pattern, a beat that swallows the next is a stray" (lengths: Lengths, step: u8) {
  pulses = lengths.map(length => "{length}").join("+")
  start = Int(step) % lengths.size
  played = Band { pulses, start, count: 24 }.tapped()

  // After the missed tap, the taps are on the wrong steps, so this stops there.
  for missed in 4..played.size - 1 {
    tapped = taps_at(played[..missed] + [played[missed + 1]])
    expect is_stray(pattern(pulses), tapped, start, missed - 1)
  }

  // The same goes for the first beat, where it's the taps before the miss that are on wrong steps.
  early = taps_at([played[0]] + played[2..])
  expect is_stray(pattern(pulses), early, start + 1, 0)
}
