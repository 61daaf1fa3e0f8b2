// Facts about the beats that a section plays, for the proofs of fitting and splicing.
part of sections

// A section's beats are on rising samples, from the first anchor's to the last's.
pub proof fn played_rise(section: Section) {
  claim section.played()[0].sample == section.first().sample
  claim section.played()[section.played().size - 1].sample == section.last().sample
  claim every later in 0..section.played().size {
    every earlier in 0..later {
      section.played()[earlier].sample < section.played()[later].sample
    }
  } by {
    beats_rise(section, section.first().beat + earlier, section.first().beat + later)
  }

  claim every beat in section.played() {
    section.first().sample <= beat.sample <= section.last().sample
  }

  anchors_are_hit(section, section.anchors.size - 1)
}

// The index of an anchor that ends a span with this beat in it.
pub spec fn Section.span_of(self, beat: Int) -> Int {
  opaque

  claim if @anchors.size >= 2 and @has(beat) {
    1 <= result < @anchors.size and @anchors[result - 1].beat <= beat <= @anchors[result].beat
  }

  max(1, @anchors.find_where(anchor => beat <= anchor.beat) else 0)
}

// The two anchors around a beat are all that decide where it is.
pub proof fn span_decides(section: Section, next: Int, beat: Int) {
  require 1 <= next < section.anchors.size
  require section.anchors[next - 1].beat <= beat <= section.anchors[next].beat
  claim section.position(beat)
    == steady_sample(section.pattern, section.anchors[next - 1], section.anchors[next], beat)

  if beat == section.anchors[next - 1].beat {
    anchors_are_hit(section, next - 1)
  } else {
    position_in_span(section, next, beat)
  }
}

// Whether one section has all of another's anchors in a row, from the index `at`. They may be
// renumbered by whole bars.
pub spec fn Section.has_anchors_of(self, inner: Section, at: Int, shift: Int) -> Bool {
  @pattern == inner.pattern
    and shift % @pattern.pulses.size == 0
    and 0 <= at <= @anchors.size - inner.anchors.size
    and every i in 0..inner.anchors.size {
      @anchors[at + i].beat == inner.anchors[i].beat + shift
        and @anchors[at + i].sample == inner.anchors[i].sample
    }
}

// It then has that section's beats too.
pub proof fn anchors_keep_beats(outer: Section, inner: Section, at: Int, shift: Int) {
  require outer.has_anchors_of(inner, at, shift)
  claim {
    from = inner.first().beat + shift - outer.first().beat
    0 <= from <= outer.played().size - inner.played().size
      and outer.played()[from..from + inner.played().size] == inner.played()
  }

  anchors_are_hit(outer, at)
  anchors_are_hit(outer, at + inner.anchors.size - 1)
  from = inner.first().beat + shift - outer.first().beat
  prove every i in 0..inner.played().size { outer.played()[from + i] == inner.played()[i] } by {
    anchors_keep_beat(outer, inner, at, shift, inner.first().beat + i)
    patterns.bars_keep_steps(inner.pattern, inner.first().beat + i, shift)
  }
}

proof fn anchors_keep_beat(outer: Section, inner: Section, at: Int, shift: Int, beat: Int) {
  require outer.has_anchors_of(inner, at, shift), inner.has(beat)
  claim outer.position(beat + shift) == inner.position(beat)

  if inner.anchors.size == 1 {
    anchors_are_hit(outer, at)
  } else {
    next = inner.span_of(beat)
    span_decides(inner, next, beat)
    span_decides(outer, at + next, beat + shift)
    patterns.bars_keep_pulses(inner.pattern, inner.anchors[next - 1].beat, beat, shift)
    patterns.bars_keep_pulses(
      inner.pattern,
      inner.anchors[next - 1].beat,
      inner.anchors[next].beat,
      shift,
    )
  }
}

// These are about any list of beats.
pub proof fn between_is_slice(beats: [Played], low: Int, high: Int, from: Int, to: Int) {
  require 0 <= from <= to <= beats.size
  require every i in 0..beats.size { (low <= beats[i].sample <= high) == (from <= i < to) }
  claim between(beats, low, high) == beats[from..to]

  filter_none(beats[..from], beat => low <= beat.sample <= high)
  filter_all(beats[from..to], beat => low <= beat.sample <= high)
}

pub proof fn splits_in_three(
  head: [Played],
  middle: [Played],
  tail: [Played],
  low: Int,
  high: Int,
) {
  require low <= high
  require every beat in head { beat.sample < low }
  require every beat in middle { low <= beat.sample <= high }
  require every beat in tail { high < beat.sample }
  claim earlier_than(head + middle + tail, low) == head
  claim between(head + middle + tail, low, high) == middle
  claim later_than(head + middle + tail, high) == tail

  between_is_slice(head + middle + tail, low, high, head.size, head.size + middle.size)
  filter_all(head, beat => beat.sample < low)
  filter_join(head, middle + tail, beat => beat.sample < low)
  filter_none(head + middle, beat => beat.sample > high)
  filter_all(tail, beat => beat.sample > high)
}

pub proof fn filters_combine(
  beats: [Played],
  one: fn(Played) -> Bool,
  other: fn(Played) -> Bool,
  both: fn(Played) -> Bool,
) {
  require every beat in beats { both(beat) == (one(beat) and other(beat)) }
  claim beats.filter(one).filter(other) == beats.filter(both)
}
