// Puts a new section into a grid, so that one dance of a medley can be fitted without the others.
part proofs/medleys

import ./bars
import ./fitting
import ./grids { Grid, played_in }
import ./patterns { BeatNumber }
import ./sections { Anchor, Played, Sample, Section, between, earlier_than, later_than }

spec fn without(beats: [Played], sample: Int) -> [Played] {
  beats.filter(beat => beat.sample != sample)
}

// Whether a dance has a beat on the sample `from` that's full if it lasts until `until`.
spec fn has_full_beat(dances: [Section], from: Int, until: Int) -> Bool {
  any dance in dances {
    any beat in dance.first().beat..=dance.last().beat {
      dance.position(beat) == from and bars.is_full(dance, beat, until)
    }
  }
}

// Whether `now` has the old beats before the new one on `edge`, on the same samples and steps. It
// may lack one that's less than half a beat from `edge` and wouldn't be full, and any that fall
// inside a full beat that lasts until then.
pub spec fn are_kept_before(was: Grid, now: Grid, edge: Int, beat_length: Int) -> Bool {
  kept = earlier_than(now.played(), edge)
  any near: Sample {
    others = without(earlier_than(was.played(), edge), near)
    2 * (near - edge).abs() < beat_length
      and (near == edge or not has_full_beat(was.sections, near, edge))
      and is_cut_before(others, kept, now.sections, edge)
  }
}

spec fn is_cut_before(beats: [Played], kept: [Played], dances: [Section], edge: Int) -> Bool {
  kept == beats
    or (1 <= kept.size <= beats.size
      and kept == beats[..kept.size]
      and has_full_beat(dances, kept[kept.size - 1].sample, edge))
}

// The same for the old beats after it. There, the full beat is the one on `edge`.
pub spec fn are_kept_after(was: Grid, now: Grid, edge: Int, beat_length: Int) -> Bool {
  kept = later_than(now.played(), edge)
  any near: Sample {
    others = without(later_than(was.played(), edge), near)
    2 * (near - edge).abs() < beat_length and is_cut_after(others, kept, now.sections, edge)
  }
}

spec fn is_cut_after(beats: [Played], kept: [Played], dances: [Section], edge: Int) -> Bool {
  kept == beats
    or (1 <= kept.size <= beats.size
      and kept == beats[beats.size - kept.size..]
      and has_full_beat(dances, edge, kept[0].sample))
}

// The old beats that are kept are those before the new section, or after it, or both. They stay on
// exactly the same samples. `section` needs two beats.
pub fn splice(old_grid: Grid, section: Section, keeps_before: Bool, keeps_after: Bool) -> Grid {
  spec new = section.played()
  claim between(result.played(), section.first().sample, section.last().sample) == new
  claim if keeps_before {
    new.size >= 2
      and are_kept_before(old_grid, result, new[0].sample, new[1].sample - new[0].sample)
  } else {
    earlier_than(result.played(), section.first().sample).is_empty()
  }

  claim if keeps_after {
    end = new.size - 1
    new.size >= 2
      and are_kept_after(old_grid, result, new[end].sample, new[end].sample - new[end - 1].sample)
  } else {
    later_than(result.played(), section.last().sample).is_empty()
  }

  first = section.first()
  last = section.last()
  proof sections.played_rise(section)
  var parts = List<Section>()
  spec var near_first: Sample = 0
  if keeps_before {
    taken = stand_in(old_grid, first.sample, section.sample_of(first.beat + 1) - first.sample)
    parts = without_last_leftover(beats_between(old_grid, 0, min(first.sample, taken) - 1), section)
    proof earlier_are_kept(old_grid, first.sample, new[1].sample - new[0].sample, taken)
    spec near_first = taken
  }

  spec head = played_in(parts)
  spec var tail: [Played] = []
  add_joined(edit parts, section)
  spec middle = parts
  spec var near_last: Sample = 0
  if keeps_after {
    taken = stand_in(old_grid, last.sample, last.sample - section.sample_of(last.beat - 1))
    after = beats_between(old_grid, max(last.sample, taken) + 1, old_grid.last_sample())
    kept = without_first_leftover(parts[parts.size - 1], after)
    for index, part in kept {
      invariant played_in(parts) == head + new + played_in(kept[..index])
      invariant keeps_full_beats(middle, parts)

      add_joined(edit parts, part)
    }

    spec tail = played_in(kept)
    spec near_last = taken
    proof later_are_kept(
      old_grid,
      last.sample,
      new[new.size - 1].sample - new[new.size - 2].sample,
      taken,
    )
  }

  prove if keeps_before {
    is_cut_before(
      without(earlier_than(old_grid.played(), first.sample), near_first),
      head,
      parts,
      first.sample,
    )
  }

  prove if keeps_after {
    is_cut_after(
      without(later_than(old_grid.played(), last.sample), near_last),
      tail,
      parts,
      last.sample,
    )
  }

  proof sections.splits_in_three(head, new, tail, first.sample, last.sample)
  Grid.of(parts) else panic("the kept beats are outside the new section")
}

// Whether a spliced grid still has any beats of an old dance, which isn't in the new pattern. What
// a splice takes out is all in one run, so they'd include the dance's first beat or its last.
pub fn keeps_some_of(grid: Grid, dance: Section) -> Bool {
  claim if result {
    any was in dance.played() {
      any now in grid.played() { now.sample == was.sample and now.pattern == was.pattern }
    }
  }

  proof sections.played_rise(dance)
  grid.sections.any(part => {
    (has_beat_on(part, dance.first().sample) or has_beat_on(part, dance.last().sample))
      and part.pattern == dance.pattern
  })
}

fn has_beat_on(section: Section, sample: Sample) -> Bool {
  claim if result {
    any beat in section.played() { beat.sample == sample }
  }

  if sample < section.first().sample or sample > section.last().sample { return false }
  beat = section.first_from(sample)
  section.sample_of(beat) == sample
}

// The old dances before a new one, less the last if it's left over.
fn without_last_leftover(take before: List<Section>, new: Section) -> List<Section> {
  claim is_cut_before(played_in(old before), played_in(result), result, new.first().sample)

  if before is [.., beyond, next] and is_leftover(beyond, next, new) {
    proof sections.played_rise(beyond)
    _ = before.pop()
  }

  before
}

// The old dances after a new one, less the first if it's left over.
fn without_first_leftover(new: Section, take after: List<Section>) -> List<Section> {
  claim is_cut_after(played_in(old after), played_in(result), [new], new.last().sample)

  if after is [next, beyond, ..] and is_leftover(new, next, beyond) {
    proof sections.played_rise(beyond)
    proof sections.played_rise(new)
    _ = after.remove(0)
  }

  after
}

// Whether some old beats would be a dance of their own between two others, though the earlier of
// those ends on a full beat without them.
fn is_leftover(earlier: Section, old_beats: Section, later: Section) -> Bool {
  bars.ends_on_full_beat(earlier, later.first().sample)
    and joined(earlier, old_beats) is none
    and joined(old_beats, later) is none
}

// An old beat within half a beat of a new one is the same beat of the music, and keeping both would
// stutter. This returns the sample of the nearest such beat, or else the new one's. But an old beat
// that has had its full time when the new one comes is a beat of its own.
fn stand_in(grid: Grid, sample: Sample, beat_length: Int) -> Sample {
  claim is_stand_in(grid, sample, beat_length, result)
  claim result == sample or not has_full_beat(grid.sections, result, sample)

  beat = grid.nearest(sample)
  if bars.would_be_full(grid.sections[beat.section], beat.number, sample) { return sample }

  nearest = grid.sample_of(beat)
  proof is_only_beat_there(grid, beat)
  if 2 * (nearest - sample).abs() < beat_length { nearest } else { sample }
}

// The beats that are on the samples from `low` to `high`.
fn beats_between(grid: Grid, low: Int, high: Int) -> List<Section> {
  claim played_in(result) == between(grid.played(), low, high)

  var parts = List<Section>()
  for index, section in grid.sections {
    invariant played_in(parts) == between(played_in(grid.sections[..index]), low, high)

    proof between_next(grid.sections, index, low, high)
    proof sections.played_rise(section)
    if section.last().sample < low or section.first().sample > high {
      proof filter_none(section.played(), beat => low <= beat.sample <= high)
      continue
    }

    first = section.first_from(low)
    last = if section.last().sample <= high {
      section.last().beat
    } else {
      section.first_from(high + 1) - 1
    }

    proof between_is_run(section, low, high, first, last)
    if first <= last { parts.push(cut(section, first, last)) }
  }

  parts
}

fn cut(section: Section, first: BeatNumber, last: BeatNumber) -> Section {
  require section.has(first), section.has(last), first <= last
  claim result.played()
    == section.played()[first - section.first().beat..=last - section.first().beat]

  from = section.anchors.partition_point(anchor => anchor.beat < first)
  to = section.anchors.partition_point(anchor => anchor.beat <= last)
  anchors = if from >= to {
    exact_anchors(section, first, last)
  } else {
    inner = section.anchors[from..to]
    head = exact_anchors(section, first, inner[0].beat)
    tail = exact_anchors(section, inner[inner.size - 1].beat, last)
    proof own_anchors_retrace(section, from, to)
    head[..head.size - 1] + inner + tail[1..]
  }

  piece = Section.of(section.pattern, anchors) else panic("a section's beats have room")
  proof retracing_keeps_beats(section, piece)
  piece
}

// A span that's cut short rounds differently, so it may need more anchors to keep its beats still.
fn exact_anchors(section: Section, first: BeatNumber, last: BeatNumber) -> List<Anchor> {
  require section.has(first), section.has(last), first <= last
  claim retraces(section, result)
    and result[0].beat == first
    and result[result.size - 1].beat == last

  points = List.filled_by(last - first + 1, index => {
    Anchor { beat: first + index, sample: section.sample_of(first + index) }
  })

  anchors = fitting.thin(section.pattern, points, 0)
  prove every i in 1..anchors.size { retraces_span(section, anchors[i - 1], anchors[i]) } by {
    prove every beat in anchors[i - 1].beat..=anchors[i].beat {
      sections.steady_sample(section.pattern, anchors[i - 1], anchors[i], beat)
        == section.position(beat)
    }
  }

  anchors
}

fn add_joined(edit parts: List<Section>, section: Section) {
  claim played_in(parts) == played_in(old parts) + section.played()
  claim parts.size >= 1 and parts[parts.size - 1].last().sample == section.last().sample
  claim keeps_full_beats(old parts, parts)

  if parts.last() is some(earlier) and joined(earlier, section) is some(both) {
    proof full_beats_stay_full(earlier, both)
    parts[parts.size - 1] = both
  } else {
    parts.push(section)
  }
}

// Two sections become one if the later goes on with the next step of the same pattern, so that the
// bar that they share is counted once.
fn joined(earlier: Section, later: Section) -> Section? {
  claim if result is some(both) { both.played() == earlier.played() + later.played() }
  claim if result is some(both) {
    both.first() == earlier.first() and both.last().sample == later.last().sample
  }

  shift = earlier.last().beat + 1 - later.first().beat
  if earlier.pattern != later.pattern or shift % later.pattern.beats_per_bar() != 0 { return none }

  var anchors = copy earlier.anchors
  for anchor in later.anchors {
    anchors.push(Anchor { ..anchor, beat: try BeatNumber.of(anchor.beat + shift) })
  }

  both = try Section.of(earlier.pattern, anchors)
  proof sections.anchors_keep_beats(both, earlier, 0, 0)
  proof sections.anchors_keep_beats(both, later, earlier.anchors.size, shift)
  both
}
