// Judges the stretch from one kept tap to the next against the usual pulse there.
import ./taps { Taps }

// The usual pulse at a tap comes from this many bars' worth of taps on each side of it.
const bars_around = 6

// How long a bar usually lasts at each tap. It's timed over a bar's worth of taps, which takes as
// long from any step, and it's a median, so a slip nearby doesn't change it.
pub fn usual_bars(tapped: Taps, steps: Size) -> List<Int> {
  require 1 <= steps < tapped.size

  bars = List.filled_by(tapped.size - steps, at => tapped[at + steps].sample - tapped[at].sample)

  // The window holds bars[from..to] in order of length, and slides along so that it's never sorted.
  var usual = List<Int>(), window = List<Int>(), from = 0, to = 0
  for index in 0..tapped.size {
    while to < bars.size and to + steps <= index + bars_around * steps {
      window.insert(window.partition_point(bar => bar <= bars[to]), bars[to])
      to += 1
    }

    while from < index - bars_around * steps {
      _ = window.remove(window.partition_point(bar => bar < bars[from]))
      from += 1
    }

    usual.push(window[window.size / 2])
  }

  usual
}
