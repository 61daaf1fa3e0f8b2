// Reads tapped beat times. Each line has one, with a * after it if it's known to begin a bar.
import ./sections { Sample }
import ./times { Rate, Time }

// A tap that a mend added has the line of the next tap that was kept, which is blamed for it.
pub data Tap { line: Size, sample: Sample, is_marked: Bool = false, is_added: Bool = false }

// Two taps or more, each later than the one before.
pub type Taps = List<Tap>
  where it.size >= 2 and every i in 1..it.size { it[i - 1].sample < it[i].sample }

pub data BadTap { line: Size, problem: Problem }
pub data TooFew {}

pub table Problem | message: Str {
  not_a_time      | "expected {times.hint}"
  mixed_units     | "sample numbers and clock times are mixed. Write whole seconds as 12s or 12.0"
  past_the_end    | "this tap is past the end of the track"
  out_of_order    | "this tap isn't later than the one before it"
  not_a_tap       | "--first-beat names this line, which has no tap"
}

// `marked_line` is treated as if it had a *.
pub fn read(text: Str, rate: Rate, length: Sample, marked_line: Size?) -> Taps {
  claim if succeeds {
    every tap in result { tap.sample <= length }
  }

  claim if succeeds and marked_line is some(line) {
    any tap in result { tap.line == line and tap.is_marked }
  }

  var taps = List<Tap>(), is_in_samples = false
  for index, whole_line in text.lines() {
    line = index + 1
    entry = whole_line.cut('#').0.trim()
    if entry.is_empty() { continue }

    time = Time.read(entry.trim_suffix("*").trim()) else fail BadTap { line, problem: :not_a_time }

    // In a list of seconds, a bare 12 would be taken for a sample number.
    if taps.is_empty() { is_in_samples = time is :samples(_) }
    if is_in_samples != (time is :samples(_)) { fail BadTap { line, problem: :mixed_units } }

    sample = time.to_sample(rate) else fail BadTap { line, problem: :past_the_end }
    if sample > length { fail BadTap { line, problem: :past_the_end } }
    if taps.last() is some(previous) and sample <= previous.sample {
      fail BadTap { line, problem: :out_of_order }
    }

    taps.push(Tap { line, sample, is_marked: entry.ends_with("*") or line == marked_line })
  }

  if marked_line is some(line) and not taps.any(tap => tap.line == line) {
    fail BadTap { line, problem: :not_a_tap }
  }

  Taps.of(taps) else fail TooFew {}
}

// The time from one tap to the next.
pub type Gap = Int where 1 <= it < 1 << 48

pub fn gap_after(tapped: Taps, index: Size) -> Gap {
  tapped[index + 1].sample - tapped[index].sample
}
