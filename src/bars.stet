// Counts a grid's beats in bars, as a musician does.
import ./grids { Beat, Grid }
import ./patterns { BeatNumber }
import ./sections { Sample, Section }

// A bar and a beat in it, written as 12.3. Both count from 1, and a pickup is in bar 0.
pub data Address { bar: Size, beat: Size } where beat >= 1

pub Address is Shown, FromText {
  misfit = "must be a bar and a beat, as in 12.3"

  fn text(self) -> Text { "{@bar}.{@beat}" }

  fn read(text: Str) -> Address? {
    (before, after) = text.cut('.')
    bar = try Size.of(try before.parse_digits(10))
    beat = try Size.of(try (try after).parse_digits(10))
    if beat == 0 { none } else { Address { bar, beat } }
  }
}

// How many bar lines there are from the section's first beat to this one.
fn bar_within(section: Section, beat: Int) -> Int {
  per_bar = section.pattern.beats_per_bar()
  beat / per_bar - section.first().beat / per_bar
}

fn bar_count(section: Section) -> Int { bar_within(section, section.last().beat) + 1 }

fn begins_bar(section: Section, beat: BeatNumber) -> Bool { section.pattern.step_of(beat) == 0 }

fn ends_bar(section: Section, beat: BeatNumber) -> Bool {
  claim result == (step(section, beat + 1) == 0)

  section.pattern.step_of(beat) == section.pattern.beats_per_bar() - 1
}

// Each section begins a new bar, even if the one before it was cut short.
fn first_bar(grid: Grid, section: Size) -> Int {
  opening = grid.sections[0]
  (if begins_bar(opening, opening.first().beat) { 1 } else { 0 })
    + grid.sections[..section].sum(bar_count)
}

pub fn address_of(grid: Grid, beat: Beat) -> Address {
  require grid.has(beat)

  section = grid.sections[beat.section]
  Address {
    bar: first_bar(grid, beat.section) + bar_within(section, beat.number),
    beat: section.pattern.step_of(beat.number) + 1,
  }
}

pub fn find(grid: Grid, address: Address) -> Beat? {
  claim if result is some(beat) { grid.has(beat) }

  for index, section in grid.sections {
    bar = address.bar - first_bar(grid, index)
    per_bar = section.pattern.beats_per_bar()
    if 0 <= bar < bar_count(section) and address.beat <= per_bar {
      number = (section.first().beat / per_bar + bar) * per_bar + address.beat - 1
      if section.has(number) { return Beat { section: index, number } }
    }
  }

  none
}

// A beat's place in its bar, where the first is 0.
spec fn step(section: Section, beat: Int) -> Int { beat % section.pattern.pulses.size }

// Whether a beat, as its section's last and lasting until the sample `until`, is within an eighth
// of what its pulses would take at the tempo of the bar before it. A section's first beat never is.
pub spec fn is_full(section: Section, last: Int, until: Int) -> Bool {
  opaque

  pattern = section.pattern
  from = max(section.first().beat, last - pattern.pulses.size)

  // Both of these are multiplied by that bar's pulses, so that nothing is rounded.
  due = pattern.pulses[step(section, last)] * (section.position(last) - section.position(from))
  taken =
    (until - section.position(last)) * (pattern.pulses_before(last) - pattern.pulses_before(from))
  from < last and 7 * due <= 8 * taken <= 9 * due
}

// The same, for the program to run. It's kept apart from `is_full`, which checks it.
pub fn would_be_full(section: Section, last: BeatNumber, until: Sample) -> Bool {
  require section.has(last)
  claim result == is_full(section, last, until)

  pattern = section.pattern
  from = max(section.first().beat, last - pattern.beats_per_bar())
  if from == last { return false }

  sample = section.sample_of(last)
  due = i128(sample - section.sample_of(from)) * pattern.length_of(last)
  taken = i128(until - sample) * (pattern.pulse_of(last) - pattern.pulse_of(from))
  7 * due <= 8 * taken <= 9 * due
}

// Whether the beats that a loop plays are whole bars. They run from `start` to the one before
// `end`, which isn't played, and may belong to the next section. Each section's last beat among
// them has to be full. Across sections, every bar that's begun has to be played from its first step
// to its last.
pub spec fn are_whole_bars(grid: Grid, start: Beat, end: Beat) -> Bool {
  grid.has(start)
    and grid.has(end)
    and (every index in start.section..end.section {
      earlier = grid.sections[index]
      is_full(earlier, earlier.last().beat, grid.sections[index + 1].first().sample)
    })
    and grid.previous(end) is some(last)
    and if start.section == last.section {
      (last.number + 1 - start.number) % grid.sections[start.section].pattern.pulses.size == 0
    } else {
      step(grid.sections[start.section], start.number) == 0
        and step(grid.sections[last.section], last.number + 1) == 0
        and every index in start.section..last.section {
          earlier = grid.sections[index]
          later = grid.sections[index + 1]
          step(earlier, earlier.last().beat + 1) == 0 and step(later, later.first().beat) == 0
        }
    }
}

// Whether every pulse from a section's first beat to its last takes this many samples.
spec fn has_fixed_pulse(section: Section, pulse: Int) -> Bool {
  opaque

  first = section.first()
  every beat in first.beat..=section.last().beat {
    section.position(beat) - first.sample
      == (section.pattern.pulses_before(beat) - section.pattern.pulses_before(first.beat)) * pulse
  }
}

// How many bars are played from one beat up to a later one, or none if they aren't whole. Within a
// section, the count may start on any step. Across sections, it has to run from bar line to bar
// line. They aren't whole if a section's last beat is among them, and isn't full.
pub fn whole_bars(grid: Grid, start: Beat, end: Beat) -> Int? {
  require grid.has(start), grid.has(end), start.is_before(end)
  claim (result is not none) == are_whole_bars(grid, start, end)

  // In one section, a loop that passes lasts exactly that many bars' pulses, so nobody is
  // wrong-footed.
  claim if result is some(count)
      and grid.previous(end) is some(last)
      and start.section == last.section {
    pattern = grid.sections[start.section].pattern
    pattern.pulses_before(last.number + 1) - pattern.pulses_before(start.number)
      == count * pattern.pulses.sum()
  }

  // If that section's pulse is steady, the loop comes round on time, to an eighth of its last beat.
  claim every pulse: Sample {
    if result is some(count)
        and grid.previous(end) is some(last)
        and start.section == last.section
        and has_fixed_pulse(grid.sections[start.section], pulse) {
      pattern = grid.sections[start.section].pattern
      late = grid.position(end) - grid.position(start) - count * pattern.pulses.sum() * pulse
      8 * late.abs() <= pattern.length_of(last.number) * pulse
    }
  } by {
    if grid.previous(end) is some(last) { steady_beats_keep_time(grid, start, last, end, pulse) }
  }

  for index in start.section..end.section {
    earlier = grid.sections[index]
    later = grid.sections[index + 1]
    if not would_be_full(earlier, earlier.last().beat, later.first().sample) { return none }
  }

  last = grid.previous(end) else panic("the start is before it")
  opening = grid.sections[start.section]
  if start.section == last.section {
    proof patterns.whole_bars_add_up(opening.pattern, start.number, last.number + 1)
    beats = last.number + 1 - start.number
    per_bar = opening.pattern.beats_per_bar()
    return if beats % per_bar == 0 { beats / per_bar } else { none }
  }

  if not begins_bar(opening, start.number) { return none }
  if not ends_bar(grid.sections[last.section], last.number) { return none }
  for index in start.section..last.section {
    earlier = grid.sections[index]
    later = grid.sections[index + 1]
    if not (ends_bar(earlier, earlier.last().beat) and begins_bar(later, later.first().beat)) {
      return none
    }
  }

  address_of(grid, last).bar + 1 - address_of(grid, start).bar
}

// In a steady section, a loop lasts as long as its pulses do, to an eighth of its last beat.
proof fn steady_beats_keep_time(grid: Grid, start: Beat, last: Beat, end: Beat, pulse: Int) {
  require are_whole_bars(grid, start, end), grid.previous(end) == last
  require start.section == last.section,
    has_fixed_pulse(grid.sections[start.section], pulse),
    pulse >= 0
  claim {
    pattern = grid.sections[start.section].pattern
    pulses = pattern.pulses_before(last.number + 1) - pattern.pulses_before(start.number)
    late = grid.position(end) - grid.position(start) - pulses * pulse
    8 * late.abs() <= pattern.length_of(last.number) * pulse
  }

  if end.section != last.section {
    steady_last_beat(grid.sections[last.section], grid.position(end), pulse)
  }
}

proof fn steady_last_beat(section: Section, until: Int, pulse: Int) {
  require has_fixed_pulse(section, pulse), is_full(section, section.last().beat, until)
  claim {
    last = section.last().beat
    due = section.pattern.length_of(last) * pulse
    7 * due <= 8 * (until - section.position(last)) <= 9 * due
  }

  last = section.last().beat
  from = max(section.first().beat, last - section.pattern.pulses.size)
  patterns.pulses_rise(section.pattern, from, last)
  prove section.position(last) - section.position(from)
    == (section.pattern.pulses_before(last) - section.pattern.pulses_before(from)) * pulse
}
