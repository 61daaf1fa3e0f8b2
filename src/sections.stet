// A stretch of music in one bar pattern. Anchors pin some of its beats to samples, and the pulse is
// steady from each anchor to the next. The code always calls it a section. To the user, in the
// report and in README.md, it's a dance.
part proofs/sections

import bytes { Bytes }
import ./patterns { BeatNumber, Pattern }

// A position in the track. 48 bits last for decades at any sample rate in use.
pub type Sample = Int where 0 <= it < 1 << 48

pub data Anchor { beat: BeatNumber, sample: Sample }

// Its beats run from the first anchor to the last.
pub type Section { pub readonly pattern: Pattern, pub readonly anchors: List<Anchor> }
  claim @anchors.size >= 1
  claim every i in 1..@anchors.size { has_room(@pattern, @anchors[i - 1], @anchors[i]) }

pub Section is Bytes

// Whether each pulse between two anchors can have a sample of its own.
pub fn has_room(pattern: Pattern, from: Anchor, to: Anchor) -> Bool {
  from.beat < to.beat
    and pattern.pulse_of(to.beat) - pattern.pulse_of(from.beat) <= to.sample - from.sample
}

// Returns none if there are no anchors, or they're out of order or too close together.
pub fn Section.of(take pattern: Pattern, take anchors: List<Anchor>) -> Section? {
  claim if result is some(section) {
    section.pattern == old pattern and section.anchors == old anchors
  }

  if anchors.is_empty() { return none }
  for i in 1..anchors.size {
    if not has_room(pattern, anchors[i - 1], anchors[i]) { return none }
  }

  Section { pattern, anchors }
}

pub fn Section.first(self) -> Anchor { @anchors[0] }
pub fn Section.last(self) -> Anchor { @anchors[@anchors.size - 1] }
pub fn Section.has(self, beat: Int) -> Bool { @first().beat <= beat <= @last().beat }

// Where a steady pulse from one anchor to another puts a beat, rounded down to a whole sample.
pub fn interpolate(pattern: Pattern, from: Anchor, to: Anchor, beat: BeatNumber) -> Sample {
  require has_room(pattern, from, to), from.beat <= beat <= to.beat
  claim result == steady_sample(pattern, from, to, beat)

  start = pattern.pulse_of(from.beat)
  elapsed = pattern.pulse_of(beat) - start
  whole = pattern.pulse_of(to.beat) - start
  from.sample + Int(i128(to.sample - from.sample) * elapsed / whole)
}

pub spec fn steady_sample(pattern: Pattern, from: Anchor, to: Anchor, beat: Int) -> Int {
  start = pattern.pulses_before(from.beat)
  whole = pattern.pulses_before(to.beat) - start
  if whole <= 0 { return from.sample }
  from.sample + (to.sample - from.sample) * (pattern.pulses_before(beat) - start) / whole
}

pub fn Section.sample_of(self, beat: BeatNumber) -> Sample {
  require @has(beat)
  claim result == @position(beat)

  next = @anchors.partition_point(anchor => anchor.beat < beat)
  if next == 0 { return @first().sample }
  proof position_in_span(self, next, beat)
  interpolate(@pattern, @anchors[next - 1], @anchors[next], beat)
}

// The first beat that's on a sample or after it, or else the last beat.
pub fn Section.first_from(self, sample: Int) -> BeatNumber {
  claim @has(result)
  claim result == @first().beat or @position(result - 1) < sample
  claim result == @last().beat or sample <= @position(result)

  var low = @first().beat, high = @last().beat
  while low < high {
    invariant @first().beat <= low <= high <= @last().beat

    middle = (low + high) / 2
    if @sample_of(middle) < sample { low = middle + 1 } else { high = middle }
  }

  low
}

// The beat that's nearest to a sample. Of two that are as near, it's the earlier.
pub fn Section.nearest(self, sample: Sample) -> BeatNumber {
  claim @has(result)
  claim every beat in @first().beat..=@last().beat {
    (@position(result) - sample).abs() <= (@position(beat) - sample).abs()
  }

  after = @first_from(sample)
  prove every beat in after..=@last().beat { @position(after) <= @position(beat) } by {
    beats_rise(self, after, beat)
  }

  if after == @first().beat { return after }

  before = after - 1
  prove every beat in @first().beat..=before { @position(beat) <= @position(before) } by {
    beats_rise(self, beat, before)
  }

  proof beats_rise(self, before, after)
  if sample - @sample_of(before) <= @sample_of(after) - sample { before } else { after }
}

// What `sample_of` means, by a plain search from the first anchor.
pub spec fn Section.position(self, beat: Int) -> Int { position_from(self, 0, beat) }

spec fn position_from(section: Section, index: Int, beat: Int) -> Int {
  if not (0 <= index < section.anchors.size - 1) { return section.last().sample }
  next = section.anchors[index + 1]
  if beat > next.beat { return position_from(section, index + 1, beat) }
  steady_sample(section.pattern, section.anchors[index], next, beat)
}

// A beat as the dancers hear it, whatever its number and whichever anchors put it there.
pub spec data Played { sample: Int, pattern: Pattern, step: Int }

pub spec fn between(beats: [Played], low: Int, high: Int) -> [Played] {
  beats.filter(beat => low <= beat.sample <= high)
}

pub spec fn earlier_than(beats: [Played], sample: Int) -> [Played] {
  beats.filter(beat => beat.sample < sample)
}

pub spec fn later_than(beats: [Played], sample: Int) -> [Played] {
  beats.filter(beat => beat.sample > sample)
}

// All of its beats, in order.
pub spec fn Section.played(self) -> [Played] {
  opaque

  claim result.size == @last().beat - @first().beat + 1 and result.size >= 1
  claim every i in 0..result.size {
    result[i].sample == @position(@first().beat + i)
      and result[i].pattern == @pattern
      and result[i].step == (@first().beat + i) % @pattern.pulses.size
  }

  anchors_are_hit(self, @anchors.size - 1)
  range_list(@first().beat, @last().beat + 1).map(beat => {
    Played { sample: @position(beat), pattern: @pattern, step: beat % @pattern.pulses.size }
  })
}

// Every anchor is hit exactly.
pub proof fn anchors_are_hit(section: Section, index: Int) {
  require 0 <= index < section.anchors.size
  claim section.has(section.anchors[index].beat)
  claim section.position(section.anchors[index].beat) == section.anchors[index].sample

  if index > 0 {
    position_in_span(section, index, section.anchors[index].beat)
    patterns.pulses_rise(
      section.pattern,
      section.anchors[index - 1].beat,
      section.anchors[index].beat,
    )
  }
}

// A later beat is on a later sample.
pub proof fn beats_rise(section: Section, earlier: Int, later: Int) {
  require section.has(earlier), section.has(later), earlier <= later
  claim section.position(later) - section.position(earlier) >= later - earlier

  if earlier < later {
    beats_rise(section, earlier, later - 1)
    next_beat_is_later(section, section.anchors.size - 1, later)
  }
}

proof fn skips_earlier_spans(section: Section, index: Int, beat: Int) {
  require 0 <= index < section.anchors.size, section.anchors[index].beat < beat
  claim section.position(beat) == position_from(section, index, beat)

  if index > 0 { skips_earlier_spans(section, index - 1, beat) }
}

proof fn position_in_span(section: Section, next: Int, beat: Int) {
  require 1 <= next < section.anchors.size
  require section.anchors[next - 1].beat < beat <= section.anchors[next].beat
  claim section.position(beat)
    == steady_sample(section.pattern, section.anchors[next - 1], section.anchors[next], beat)

  skips_earlier_spans(section, next - 1, beat)
}

proof fn next_beat_is_later(section: Section, next: Int, beat: Int) {
  require 0 <= next < section.anchors.size
  require section.first().beat < beat <= section.anchors[next].beat
  claim section.position(beat - 1) < section.position(beat)

  from = section.anchors[next - 1]
  to = section.anchors[next]
  if beat <= from.beat {
    next_beat_is_later(section, next - 1, beat)
  } else {
    position_in_span(section, next, beat)
    if beat - 1 == from.beat {
      anchors_are_hit(section, next - 1)
    } else {
      position_in_span(section, next, beat - 1)
    }

    patterns.pulses_rise(section.pattern, from.beat, beat - 1)
    patterns.pulses_rise(section.pattern, beat, to.beat)

    // With a sample or more for each pulse, rounding down can't put two beats on one sample.
    prove steady_sample(section.pattern, from, to, beat - 1)
      < steady_sample(section.pattern, from, to, beat)
  }
}
