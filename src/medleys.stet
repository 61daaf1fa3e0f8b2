// Puts a new section into a grid, so that one dance of a medley can be fitted without the others.
part proofs/medleys

import ./bars
import ./fitting
import ./grids { Beat, Grid, played_in }
import ./patterns { BeatNumber }
import ./sections { Anchor, Played, Sample, Section, between, earlier_than, later_than }

spec fn without(beats: [Played], sample: Int) -> [Played] {
  beats.filter(beat => beat.sample != sample)
}

// Whether one of these has a beat on the sample `from` that's full if it lasts until `until`.
spec fn has_full_beat(among: [Section], from: Int, until: Int) -> Bool {
  any section in among {
    any beat in section.first().beat..=section.last().beat {
      section.position(beat) == from and bars.is_full(section, beat, until)
    }
  }
}

// Whether `now` has the old beats before the `new` ones, on the same samples and steps. It may lack
// one that's less than half a beat from the first new one and wouldn't be full, and any that fall
// inside a full beat that lasts until then.
pub spec fn are_kept_before(was: Grid, now: Grid, new: [Played]) -> Bool {
  new.size >= 2 and is_head_of(was, earlier_than(now.played(), new[0].sample), now.sections, new)
}

spec fn is_head_of(was: Grid, kept: [Played], now: [Section], new: [Played]) -> Bool {
  new.size >= 2 and any near: Sample {
    edge = new[0].sample
    2 * (near - edge).abs() < new[1].sample - edge
      and (near == edge or not has_full_beat(was.sections, near, edge))
      and is_cut_before(without(earlier_than(was.played(), edge), near), kept, now, edge)
  }
}

spec fn is_cut_before(beats: [Played], kept: [Played], now: [Section], edge: Int) -> Bool {
  kept == beats
    or (1 <= kept.size <= beats.size
      and kept == beats[..kept.size]
      and has_full_beat(now, kept[kept.size - 1].sample, edge))
}

// The same for the old beats after them. There, the full beat is the last new one.
pub spec fn are_kept_after(was: Grid, now: Grid, new: [Played]) -> Bool {
  new.size >= 2
    and is_tail_of(was, later_than(now.played(), new[new.size - 1].sample), now.sections, new)
}

spec fn is_tail_of(was: Grid, kept: [Played], now: [Section], new: [Played]) -> Bool {
  new.size >= 2 and any near: Sample {
    edge = new[new.size - 1].sample
    2 * (near - edge).abs() < edge - new[new.size - 2].sample
      and is_cut_after(without(later_than(was.played(), edge), near), kept, now, edge)
  }
}

spec fn is_cut_after(beats: [Played], kept: [Played], now: [Section], edge: Int) -> Bool {
  kept == beats
    or (1 <= kept.size <= beats.size
      and kept == beats[beats.size - kept.size..]
      and has_full_beat(now, edge, kept[0].sample))
}

// The old beats that are kept are those before the new section, or after it, or both. They stay on
// exactly the same samples. `section` needs two beats.
pub fn splice(old_grid: Grid, section: Section, keeps_before: Bool, keeps_after: Bool) -> Grid {
  claim between(result.played(), section.first().sample, section.last().sample) == section.played()
  claim if keeps_before {
    are_kept_before(old_grid, result, section.played())
  } else {
    earlier_than(result.played(), section.first().sample).is_empty()
  }

  claim if keeps_after {
    are_kept_after(old_grid, result, section.played())
  } else {
    later_than(result.played(), section.last().sample).is_empty()
  }

  var spliced: List<Section> = if keeps_before { kept_before(old_grid, section) } else { [] }
  spec before = spliced
  add_joined(edit spliced, section)
  whole = spliced[spliced.size - 1]
  after: List<Section> = if keeps_after { kept_after(old_grid, section, whole) } else { [] }
  add_each_joined(edit spliced, after)
  prove keeps_full_beats(before, spliced)
  proof lies_between(played_in(before), section, played_in(after))
  Grid.of(spliced) else panic("the kept beats are outside the new section")
}

// The old beats that stay before a new section.
fn kept_before(old_grid: Grid, section: Section) -> List<Section> {
  claim is_head_of(old_grid, played_in(result), result, section.played())
  claim every beat in played_in(result) { beat.sample < section.first().sample }

  edge = section.first().sample
  beat_length = section.sample_of(section.first().beat + 1) - edge
  var cutoff = edge

  // A twin that has had its full time when the new section begins is a beat of its own, and stays.
  if twin_of(old_grid, edge, beat_length) is some(twin)
      and not bars.would_be_full(old_grid.sections[twin.section], twin.number, edge) {
    proof is_only_beat_there(old_grid, twin)
    cutoff = min(edge, old_grid.sample_of(twin))
  }

  proof sections.played_rise(section)
  proof earlier_are_kept(old_grid, edge, cutoff)
  without_last_leftover(beats_between(old_grid, 0, cutoff - 1), section)
}

// The old beats that stay after a new section. `whole` is that section with any earlier beats that
// it has joined, since those help to time its last beat.
fn kept_after(old_grid: Grid, section: Section, whole: Section) -> List<Section> {
  proved require whole.last().sample == section.last().sample
  claim is_tail_of(old_grid, played_in(result), [whole], section.played())
  claim every beat in played_in(result) { section.last().sample < beat.sample }

  edge = section.last().sample
  beat_length = edge - section.sample_of(section.last().beat - 1)
  var cutoff = edge

  // No twin is spared on this side. Only one that comes before the new beat can have had its full
  // time by then, and here that's among the beats that the new section replaces anyway.
  if twin_of(old_grid, edge, beat_length) is some(twin) {
    cutoff = max(edge, old_grid.sample_of(twin))
  }

  proof sections.played_rise(section)
  proof later_are_kept(old_grid, edge, cutoff)
  without_first_leftover(whole, beats_between(old_grid, cutoff + 1, old_grid.last_sample()))
}

// A new beat's twin is the nearest old one, if that's under half of `beat_length` away. They're the
// same beat of the music, and keeping both would stutter.
fn twin_of(old_grid: Grid, sample: Sample, beat_length: Int) -> Beat? {
  claim if result is some(twin) {
    old_grid.is_nearest(twin, sample) and 2 * (old_grid.position(twin) - sample).abs() < beat_length
  }

  nearest = old_grid.nearest(sample)
  if 2 * (old_grid.sample_of(nearest) - sample).abs() < beat_length { nearest } else { none }
}

// Whether a spliced grid still has any beats of an old section, which isn't in the new pattern.
// What a splice takes out is all in one run, so they'd include the section's first beat or its
// last.
pub fn keeps_some_of(grid: Grid, old_section: Section) -> Bool {
  claim if result {
    any was in old_section.played() {
      any now in grid.played() { now.sample == was.sample and now.pattern == was.pattern }
    }
  }

  proof sections.played_rise(old_section)
  grid.sections.any(section => {
    (has_beat_on(section, old_section.first().sample)
        or has_beat_on(section, old_section.last().sample))
      and section.pattern == old_section.pattern
  })
}

fn has_beat_on(section: Section, sample: Sample) -> Bool {
  claim if result {
    any beat in section.played() { beat.sample == sample }
  }

  if sample < section.first().sample or sample > section.last().sample { return false }
  beat = section.first_from(sample)
  section.sample_of(beat) == sample
}

// The old sections before a new one, less the last if it's left over.
fn without_last_leftover(take before: List<Section>, new: Section) -> List<Section> {
  claim is_cut_before(played_in(old before), played_in(result), result, new.first().sample)

  if before is [.., beyond, next] and is_leftover(beyond, next, new) {
    proof sections.played_rise(beyond)
    _ = before.pop()
  }

  before
}

// The old sections after a new one, less the first if it's left over.
fn without_first_leftover(new: Section, take after: List<Section>) -> List<Section> {
  claim is_cut_after(played_in(old after), played_in(result), [new], new.last().sample)

  if after is [next, beyond, ..] and is_leftover(new, next, beyond) {
    proof sections.played_rise(beyond)
    proof sections.played_rise(new)
    _ = after.remove(0)
  }

  after
}

// Whether some old beats would be a section of their own between two others, though the earlier of
// those ends on a full beat without them.
fn is_leftover(earlier: Section, old_beats: Section, later: Section) -> Bool {
  bars.would_be_full(earlier, earlier.last().beat, later.first().sample)
    and joined(earlier, old_beats) is none
    and joined(old_beats, later) is none
}

// The beats that are on the samples from `low` to `high`.
fn beats_between(grid: Grid, low: Int, high: Int) -> List<Section> {
  claim played_in(result) == between(grid.played(), low, high)

  var kept = List<Section>()
  for index, section in grid.sections {
    invariant played_in(kept) == between(played_in(grid.sections[..index]), low, high)

    proof between_next(grid.sections, index, low, high)
    proof sections.played_rise(section)
    if section.last().sample < low or section.first().sample > high {
      proof filter_none(section.played(), beat => low <= beat.sample <= high)
      continue
    }

    first = section.first_from(low)
    last = if section.last().sample <= high {
      section.last().beat
    } else {
      section.first_from(high + 1) - 1
    }

    proof between_is_run(section, low, high, first, last)
    if first <= last { kept.push(cut(section, first, last)) }
  }

  kept
}

fn cut(section: Section, first: BeatNumber, last: BeatNumber) -> Section {
  require section.has(first), section.has(last), first <= last
  claim result.played()
    == section.played()[first - section.first().beat..=last - section.first().beat]

  from = section.anchors.partition_point(anchor => anchor.beat < first)
  to = section.anchors.partition_point(anchor => anchor.beat <= last)
  anchors = if from >= to {
    exact_anchors(section, first, last)
  } else {
    inner = section.anchors[from..to]
    head = exact_anchors(section, first, inner[0].beat)
    tail = exact_anchors(section, inner[inner.size - 1].beat, last)
    proof own_anchors_retrace(section, from, to)
    head[..head.size - 1] + inner + tail[1..]
  }

  shorter = Section.of(section.pattern, anchors) else panic("a section's beats have room")
  proof retracing_keeps_beats(section, shorter)
  shorter
}

// A span that's cut short rounds differently, so it may need more anchors to keep its beats still.
fn exact_anchors(section: Section, first: BeatNumber, last: BeatNumber) -> List<Anchor> {
  require section.has(first), section.has(last), first <= last
  claim retraces(section, result)
    and result[0].beat == first
    and result[result.size - 1].beat == last

  points = List.filled_by(last - first + 1, index => {
    Anchor { beat: first + index, sample: section.sample_of(first + index) }
  })

  anchors = fitting.thin(section.pattern, points, 0)
  prove every i in 1..anchors.size { retraces_span(section, anchors[i - 1], anchors[i]) } by {
    prove every beat in anchors[i - 1].beat..=anchors[i].beat {
      sections.steady_sample(section.pattern, anchors[i - 1], anchors[i], beat)
        == section.position(beat)
    }
  }

  anchors
}

fn add_each_joined(edit spliced: List<Section>, later: [Section]) {
  claim played_in(spliced) == played_in(old spliced) + played_in(later)
  claim keeps_full_beats(old spliced, spliced)

  for index, section in later {
    invariant played_in(spliced) == played_in(old spliced) + played_in(later[..index])
    invariant keeps_full_beats(old spliced, spliced)

    add_joined(edit spliced, section)
  }
}

fn add_joined(edit spliced: List<Section>, section: Section) {
  claim played_in(spliced) == played_in(old spliced) + section.played()
  claim spliced.size >= 1 and spliced[spliced.size - 1].last().sample == section.last().sample
  claim keeps_full_beats(old spliced, spliced)

  if spliced.last() is some(earlier) and joined(earlier, section) is some(both) {
    proof full_beats_stay_full(earlier, both)
    spliced[spliced.size - 1] = both
  } else {
    spliced.push(section)
  }
}

// Two sections become one if the later goes on with the next step of the same pattern, so that the
// bar that they share is counted once.
fn joined(earlier: Section, later: Section) -> Section? {
  claim if result is some(both) { both.played() == earlier.played() + later.played() }
  claim if result is some(both) {
    both.first() == earlier.first() and both.last().sample == later.last().sample
  }

  shift = earlier.last().beat + 1 - later.first().beat
  if earlier.pattern != later.pattern or shift % later.pattern.beats_per_bar() != 0 { return none }

  var anchors = copy earlier.anchors
  for anchor in later.anchors {
    anchors.push(Anchor { ..anchor, beat: try BeatNumber.of(anchor.beat + shift) })
  }

  both = try Section.of(earlier.pattern, anchors)
  proof sections.anchors_keep_beats(both, earlier, 0, 0)
  proof sections.anchors_keep_beats(both, later, earlier.anchors.size, shift)
  both
}
