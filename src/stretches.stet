// Judges the stretch from one kept tap to the next against the usual pulse there.
import ./patterns { Pattern }
import ./sections { Sample }
import ./taps { Taps }

// The usual pulse at a tap comes from this many bars' worth of taps on each side of it.
const bars_around = 6

// One mend adds no more taps than this.
const max_added = 8

// How long a bar usually lasts at each tap. It's timed over a bar's worth of taps, which takes as
// long from any step, and it's a median, so a slip nearby doesn't change it.
fn usual_bars(tapped: Taps, steps: Size) -> List<Int> {
  require 1 <= steps < tapped.size

  bars = List.filled_by(tapped.size - steps, at => tapped[at + steps].sample - tapped[at].sample)

  // The window holds bars[from..to] in order of length, and slides along so that it's never sorted.
  var usual = List<Int>(), window = List<Int>(), from = 0, to = 0
  for index in 0..tapped.size {
    while to < bars.size and to + steps <= index + bars_around * steps {
      window.insert(window.partition_point(bar => bar <= bars[to]), bars[to])
      to += 1
    }

    while from < index - bars_around * steps {
      _ = window.remove(window.partition_point(bar => bar < bars[from]))
      from += 1
    }

    usual.push(window[window.size / 2])
  }

  usual
}

// The ways to go on from a kept tap. A mend that drops a tap may add some too.
pub type Way = as_tapped | adding | dropping

pub data Stretch {
  to: Size,     // the next kept tap
  beats: Size,  // one more than the taps that it adds
  miss: i128,   // in samples times the pattern's pulses, so that it's exact
  is_off: Bool,
}

// What the stretches between some taps are measured by.
pub type Ruler {
  pub readonly pattern: read Pattern,
  pub readonly tapped: read Taps,
  usual_bars: List<Int>,
  bar_pulses: Int,
  shortest_beat: Int,
}

pub fn Ruler.new(pattern: Pattern, tapped: Taps) -> Ruler {
  require pattern.pulses.size < tapped.size  // so that there's a bar to time

  Ruler {
    pattern,
    tapped,
    usual_bars: usual_bars(tapped, pattern.pulses.size),
    bar_pulses: pattern.pulses.sum(),
    shortest_beat: pattern.shortest_beat(),
  }
}

// Whether the tap at `to` may be the next that's kept: at most one is skipped, and never a marked
// one.
pub spec fn may_follow(tapped: Taps, from: Int, to: Int) -> Bool {
  0 <= from < to < tapped.size
    and (to == from + 1 or (to == from + 2 and not tapped[from + 1].is_marked))
}

// The stretch from a tap that's kept on this step, or none if that way isn't allowed. Each way has
// at most one, since adding a beat changes what's due by more than a mended stretch may miss.
pub fn Ruler.stretch(self, from: Size, step: Size, way: Way) -> Stretch? {
  claim if result is some(found) { may_follow(@tapped, from, found.to) }

  to = if way is :dropping { from + 2 } else { from + 1 }
  if to >= @tapped.size or (way is :dropping and @tapped[from + 1].is_marked) { return none }

  usual_bar = i128(@usual_bars[from])
  var left = i128(@tapped[to].sample - @tapped[from].sample) * @bar_pulses
  for added in 0..=max_added {
    left -= usual_bar * @pattern.length_of(step + added)
    miss = left.abs()
    is_off = 4 * miss > usual_bar * @shortest_beat
    is_allowed = match way {
      :as_tapped => true
      :adding => added > 0 and not is_off
      :dropping => not is_off
    }

    if is_allowed { return Stretch { to, beats: added + 1, miss, is_off } }
    if left < 0 { break }
  }

  none
}

// Where the taps that a stretch adds go. They share it by pulses, and are rounded down.
pub fn Ruler.added_samples(self, from: Size, step: Size, stretch: Stretch) -> List<Sample> {
  first = @tapped[from].sample
  length = @tapped[stretch.to].sample - first
  List.filled_by(stretch.beats - 1, at => {
    first + length * @pulses_in(step, at + 1) / @pulses_in(step, stretch.beats)
  })
}

fn Ruler.pulses_in(self, step: Size, beats: Size) -> Int {
  @pattern.pulse_of(step + beats) - @pattern.pulse_of(step)
}
