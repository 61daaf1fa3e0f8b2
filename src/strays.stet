// Judges whether taps keep to the pattern, when they're read from a given start.
import ./patterns { Pattern, Pulses }
import ./taps { Gap, Taps, gap_after }

// One beat, as it was tapped. Pulses are compared in integers, so that the limits are exact.
data TappedBeat { gap: Gap, pulses: Pulses }

// Whether its pulse is over a third longer than the other's.
fn TappedBeat.is_far_slower(self, other: TappedBeat) -> Bool {
  3 * @gap * other.pulses > 4 * other.gap * @pulses
}

// Whether it's too long by over half of the `shortest` beat, with both taken at the other's pulse.
fn TappedBeat.overruns(self, other: TappedBeat, shortest: Pulses) -> Bool {
  2 * @gap * other.pulses > other.gap * (2 * @pulses + shortest)
}

// The samples from one tap to the next, and the pulses that the pattern gives that beat.
pub spec fn samples_in(tapped: Taps, index: Int) -> Int {
  if 0 <= index < tapped.size - 1 { tapped[index + 1].sample - tapped[index].sample } else { 0 }
}

pub spec fn pulses_in(pattern: Pattern, beat: Int) -> Int {
  if beat >= 0 { pattern.pulses[beat % pattern.pulses.size] } else { 0 }
}

// Whether no beat's pulse is over a third longer than any other's.
pub spec fn is_even(pattern: Pattern, tapped: Taps, start: Size) -> Bool {
  every one in 0..tapped.size - 1 {
    every other in 0..tapped.size - 1 {
      3 * samples_in(tapped, one) * pulses_in(pattern, start + other)
        <= 4 * samples_in(tapped, other) * pulses_in(pattern, start + one)
    }
  }
}

// Whether they're even, and at no beat's pulse is another too long by over half of any in the bar.
spec fn is_steady(pattern: Pattern, tapped: Taps, start: Size) -> Bool {
  is_even(pattern, tapped, start) and every one in 0..tapped.size - 1 {
    every other in 0..tapped.size - 1 {
      every length in pattern.pulses {
        2 * samples_in(tapped, one) * pulses_in(pattern, start + other)
          <= samples_in(tapped, other) * (2 * pulses_in(pattern, start + one) + length)
      }
    }
  }
}

// In a pattern of just 2s and 3s, it's enough that they're even.
pub proof fn twos_and_threes_are_steady(pattern: Pattern, tapped: Taps, start: Size) {
  require every length in pattern.pulses { 2 <= length <= 3 }
  claim is_steady(pattern, tapped, start) == is_even(pattern, tapped, start)
}

fn tapped_beat(pattern: Pattern, tapped: Taps, start: Size, index: Size) -> TappedBeat {
  TappedBeat { gap: gap_after(tapped, index), pulses: pattern.length_of(start + index) }
}

// Whether the beat from this tap to the next is over a third longer, or a quarter shorter, than the
// pulse around it calls for, or too long by over half the pattern's shortest beat. That pulse is a
// median of seven beats, so it follows even a sudden change of tempo.
pub fn is_stray(pattern: Pattern, tapped: Taps, start: Size, index: Size) -> Bool {
  require index < tapped.size - 1
  claim if is_steady(pattern, tapped, start) { not result }

  beat = tapped_beat(pattern, tapped, start, index)
  shortest = pattern.shortest_beat()
  width = min(7, tapped.size - 1)
  from = (index - width / 2).clamp(0, tapped.size - 1 - width)
  var quicker = 0, slower = 0
  for at in from..from + width {
    other = tapped_beat(pattern, tapped, start, at)
    if beat.is_far_slower(other) or beat.overruns(other, shortest) { quicker += 1 }
    if other.is_far_slower(beat) { slower += 1 }
  }

  median_rank = width / 2  // counting from the quickest
  quicker > median_rank or slower >= width - median_rank
}

// The first tap that ends a stray beat.
pub fn first_stray(pattern: Pattern, tapped: Taps, start: Size) -> Size? {
  claim if is_steady(pattern, tapped, start) { result is none }
  claim if result is none {
    every index in 0..tapped.size - 1 { not is_stray(pattern, tapped, start, index) }
  }

  for index in 0..tapped.size - 1 {
    if is_stray(pattern, tapped, start, index) { return index + 1 }
  }

  none
}

// Among this many taps or fewer, one slip can sway the median, and so make no stray.
const few_taps = 8

// If there are only a few taps, the first by which one pulse is over a third longer than another.
pub fn first_uneven(pattern: Pattern, tapped: Taps, start: Size) -> Size? {
  claim (result is none) == (tapped.size > 8 or is_even(pattern, tapped, start))

  if tapped.size > few_taps { return none }
  for index in 0..tapped.size - 1 {
    beat = tapped_beat(pattern, tapped, start, index)
    for at in 0..index {
      earlier = tapped_beat(pattern, tapped, start, at)
      if beat.is_far_slower(earlier) or earlier.is_far_slower(beat) { return index + 1 }
    }
  }

  none
}

// A few uneven taps count as having a stray, even if none of their beats is one.
pub fn has_stray(pattern: Pattern, tapped: Taps, start: Size) -> Bool {
  // Steady taps are never blamed.
  claim if is_steady(pattern, tapped, start) { not result }

  first_stray(pattern, tapped, start) is not none
    or first_uneven(pattern, tapped, start) is not none
}

// Whether every start leaves a stray, whatever the marks say.
pub fn always_strays(pattern: Pattern, tapped: Taps) -> Bool {
  claim result
    == every start in 0..pattern.pulses.size { not is_playable(pattern, tapped, start, false) }

  for start in 0..pattern.pulses.size {
    if not has_stray(pattern, tapped, start) { return false }
  }

  true
}

// Whether the taps have no stray when they're read from this start, or else strays are allowed.
pub spec fn is_playable(pattern: Pattern, tapped: Taps, start: Size, allows_strays: Bool) -> Bool {
  allows_strays or not has_stray(pattern, tapped, start)
}
