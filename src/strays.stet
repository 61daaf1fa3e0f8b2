// Judges whether taps keep to the pattern, when they're read from a given start.
//
// A stray is one beat that's far too long or short. A flaw is a reason to doubt the taps: either
// they have a stray, or they're few and uneven. Flaws decide whether taps are refused or mended,
// but only strays are listed in the report, or left out of a tempo.
import ./patterns { Pattern, Pulses }
import ./taps { Gap, Taps, gap_after }

// One beat, as it was tapped. Pulses are compared in integers, so that the limits are exact.
data TappedBeat { gap: Gap, pulses: Pulses }

// Whether its pulse is over a third longer than the other's.
fn TappedBeat.is_far_slower(self, other: TappedBeat) -> Bool {
  3 * @gap * other.pulses > 4 * other.gap * @pulses
}

// Whether it's too long by over half of the `shortest` beat, with both taken at the other's pulse.
fn TappedBeat.overruns(self, other: TappedBeat, shortest: Pulses) -> Bool {
  2 * @gap * other.pulses > other.gap * (2 * @pulses + shortest)
}

// The samples from one tap to the next, and the pulses that the pattern gives that beat.
pub spec fn samples_in(tapped: Taps, index: Int) -> Int {
  if 0 <= index < tapped.size - 1 { tapped[index + 1].sample - tapped[index].sample } else { 0 }
}

pub spec fn pulses_in(pattern: Pattern, beat: Int) -> Int {
  if beat >= 0 { pattern.pulses[beat % pattern.pulses.size] } else { 0 }
}

// Whether no beat's pulse is over a third longer than any other's.
pub spec fn is_even(pattern: Pattern, tapped: Taps, start: Size) -> Bool {
  every one in 0..tapped.size - 1 {
    every other in 0..tapped.size - 1 {
      3 * samples_in(tapped, one) * pulses_in(pattern, start + other)
        <= 4 * samples_in(tapped, other) * pulses_in(pattern, start + one)
    }
  }
}

// Whether they're even, and at no beat's pulse is another too long by over half of any in the bar.
spec fn is_regular(pattern: Pattern, tapped: Taps, start: Size) -> Bool {
  is_even(pattern, tapped, start) and every one in 0..tapped.size - 1 {
    every other in 0..tapped.size - 1 {
      every length in pattern.pulses {
        2 * samples_in(tapped, one) * pulses_in(pattern, start + other)
          <= samples_in(tapped, other) * (2 * pulses_in(pattern, start + one) + length)
      }
    }
  }
}

// In a pattern of just 2s and 3s, it's enough that they're even.
pub proof fn twos_and_threes_are_regular(pattern: Pattern, tapped: Taps, start: Size) {
  require every length in pattern.pulses { 2 <= length <= 3 }
  claim is_regular(pattern, tapped, start) == is_even(pattern, tapped, start)
}

fn tapped_beat(pattern: Pattern, tapped: Taps, start: Size, index: Size) -> TappedBeat {
  TappedBeat { gap: gap_after(tapped, index), pulses: pattern.length_of(start + index) }
}

// Whether the beat from this tap to the next is over a third longer, or a quarter shorter, than the
// pulse around it calls for, or too long by over half the pattern's shortest beat. That pulse is a
// median of seven beats, so it follows even a sudden change of tempo.
pub fn is_stray(pattern: Pattern, tapped: Taps, start: Size, index: Size) -> Bool {
  require index < tapped.size - 1
  claim if is_regular(pattern, tapped, start) { not result }

  beat = tapped_beat(pattern, tapped, start, index)
  shortest = pattern.shortest_beat()
  width = min(7, tapped.size - 1)
  from = (index - width / 2).clamp(0, tapped.size - 1 - width)

  // A beat that's too long at one pulse is too long at every quicker one. So it's too long at the
  // median just if it is at as many pulses as there are from the quickest up to the median. The
  // same goes for too short, from the slowest down. Counting them saves sorting fractions.
  var too_long = 0, too_short = 0
  for at in from..from + width {
    other = tapped_beat(pattern, tapped, start, at)
    if beat.is_far_slower(other) or beat.overruns(other, shortest) { too_long += 1 }
    if other.is_far_slower(beat) { too_short += 1 }
  }

  median_rank = width / 2  // counting from the quickest, which is 0
  too_long > median_rank or too_short >= width - median_rank
}

// The first tap that ends a stray beat.
fn first_stray(pattern: Pattern, tapped: Taps, start: Size) -> Size? {
  claim if is_regular(pattern, tapped, start) { result is none }
  claim if result is none {
    every index in 0..tapped.size - 1 { not is_stray(pattern, tapped, start, index) }
  }

  for index in 0..tapped.size - 1 {
    if is_stray(pattern, tapped, start, index) { return index + 1 }
  }

  none
}

// Among this many taps or fewer, one slip can sway the median, and so make no stray.
const few_taps = 8

// If there are only a few taps, the first by which one pulse is over a third longer than another.
fn first_uneven(pattern: Pattern, tapped: Taps, start: Size) -> Size? {
  claim (result is none) == (tapped.size > 8 or is_even(pattern, tapped, start))

  if tapped.size > few_taps { return none }
  for index in 0..tapped.size - 1 {
    beat = tapped_beat(pattern, tapped, start, index)
    for at in 0..index {
      earlier = tapped_beat(pattern, tapped, start, at)
      if beat.is_far_slower(earlier) or earlier.is_far_slower(beat) { return index + 1 }
    }
  }

  none
}

// `tap` is the index at which it shows. Flaws are ordered by how much they're to blame: a stray
// more than any uneven taps, and then a later one more than an earlier.
data Flaw { is_stray: Bool, tap: Size }

Flaw is Ordered

fn first_flaw(pattern: Pattern, tapped: Taps, start: Size) -> Flaw? {
  if first_stray(pattern, tapped, start) is some(tap) { return Flaw { is_stray: true, tap } }
  Flaw { is_stray: false, tap: try first_uneven(pattern, tapped, start) }
}

pub fn has_flaw(pattern: Pattern, tapped: Taps, start: Size) -> Bool {
  // Regular taps are never blamed.
  claim if is_regular(pattern, tapped, start) { not result }

  first_flaw(pattern, tapped, start) is not none
}

// Whether the taps have no flaw from this start. Allowing strays lets through either kind.
pub spec fn is_playable(pattern: Pattern, tapped: Taps, start: Size, allows_strays: Bool) -> Bool {
  allows_strays or not has_flaw(pattern, tapped, start)
}

// This goes by the taps alone, whatever the marks say.
pub fn has_flaw_from_every_start(pattern: Pattern, tapped: Taps) -> Bool {
  claim result
    == every start in 0..pattern.pulses.size { not is_playable(pattern, tapped, start, false) }

  for start in 0..pattern.pulses.size {
    if not has_flaw(pattern, tapped, start) { return false }
  }

  true
}

// A missed tap puts all the later ones on the wrong steps. So the one to blame is where the start
// that holds out longest goes wrong, even if another start suits more of the taps.
pub fn line_to_blame(pattern: Pattern, tapped: Taps) -> Size {
  flaws = List.filled_by(pattern.pulses.size, start => first_flaw(pattern, tapped, start))
  worst = flaws.filter_map(flaw => flaw).max() else panic("some start has a flaw")
  tapped[worst.tap].line
}
