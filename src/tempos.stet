// Carries a section on at a steady tempo, where there's nothing else to go by.
import ./patterns { Pattern }
import ./sections { Anchor, Sample, Section }
import ./times { Rate }

// So many pulses take so many samples. It's kept as a ratio, so that rounding can't build up.
pub data Tempo { pulses: Int, samples: Int } where 1 <= pulses <= samples

// In pulses per minute.
pub type Speed = Decimal(3)

// Returns none unless the speed is above 0, and leaves each pulse a sample.
pub fn Tempo.of(speed: Speed, rate: Rate) -> Tempo? {
  samples = 60 * 1000 * rate
  if 1 <= speed.units <= samples { Tempo { pulses: speed.units, samples } } else { none }
}

pub fn Tempo.between(pattern: Pattern, from: Anchor, to: Anchor) -> Tempo {
  require sections.has_room(pattern, from, to)

  Tempo {
    pulses: pattern.pulse_of(to.beat) - pattern.pulse_of(from.beat),
    samples: to.sample - from.sample,
  }
}

pub fn Tempo.pulses_per_minute(self, rate: Rate) -> F64 {
  60.0 * F64(rate) * F64(@pulses) / F64(@samples)
}

// Both of these round down.
fn Tempo.pulses_in(self, samples: Sample) -> Int { Int(i128(samples) * @pulses / @samples) }
fn Tempo.samples_for(self, pulses: Int) -> Int { Int(i128(pulses) * @samples / @pulses) }

// Adds all the beats that fit after the section's last, up to the sample `end`.
pub fn extend_forward(section: Section, tempo: Tempo, end: Sample) -> Section {
  require section.last().sample <= end

  // The beats that it had don't move or change step.
  claim section.played().is_prefix_of(result.played())

  pattern = section.pattern
  last = section.last()
  pulse = pattern.pulse_of(last.beat)
  beat = pattern.beat_at(pulse + tempo.pulses_in(end - last.sample))
  if beat == last.beat { return section }

  anchor = Anchor { beat, sample: last.sample + tempo.samples_for(pattern.pulse_of(beat) - pulse) }
  longer =
    Section.of(pattern, section.anchors + [anchor]) else panic("a tempo leaves each pulse a sample")
  proof sections.anchors_keep_beats(longer, section, 0, 0)
  longer
}

// Adds all the beats that fit before the section's first, back to the start of the track.
pub fn extend_backward(section: Section, tempo: Tempo) -> Section {
  // The beats that it had don't move or change step.
  claim {
    added = result.played().size - section.played().size
    added >= 0 and result.played()[added..] == section.played()
  }

  pattern = section.pattern
  room = tempo.pulses_in(section.first().sample)

  // The new beats need numbers, so the old ones are renumbered by whole bars.
  shift = (room / pattern.pulses.sum() + 1) * pattern.beats_per_bar()
  shifted = section.anchors.map(anchor => Anchor { ..anchor, beat: anchor.beat + shift })
  first = shifted[0]
  pulse = pattern.pulse_of(first.beat)
  beat = pattern.beat_at(pulse - room - 1) + 1
  if beat == first.beat { return section }

  anchor = Anchor { beat, sample: first.sample - tempo.samples_for(pulse - pattern.pulse_of(beat)) }
  longer = Section.of(pattern, [anchor] + shifted) else panic("a tempo leaves each pulse a sample")
  proof sections.anchors_keep_beats(longer, section, 1, shift)
  longer
}

// Four equal beats to the bar, from `first` to `end`, as most programs would guess.
pub fn four_beat_section(first: Sample, tempo: Tempo, end: Sample) -> Section {
  require first <= end

  start = Section.of(patterns.four_beats(), [Anchor { beat: 0, sample: first }])
    else panic("one anchor is a section")
  extend_forward(start, tempo, end)
}
