// Why cutting and joining sections leaves their beats where they were.
part of medleys

// Whether a steady pulse between two anchors puts each beat just where the section does.
spec fn retraces_span(section: Section, from: Anchor, to: Anchor) -> Bool {
  every beat in from.beat..=to.beat {
    sections.steady_sample(section.pattern, from, to, beat) == section.position(beat)
  }
}

// Whether these anchors would put their beats just where the section does.
spec fn retraces(section: Section, anchors: [Anchor]) -> Bool {
  anchors.size >= 1
    and (every anchor in anchors {
      section.has(anchor.beat) and anchor.sample == section.position(anchor.beat)
    })
    and every i in 1..anchors.size { retraces_span(section, anchors[i - 1], anchors[i]) }
}

proof fn own_anchors_retrace(section: Section, from: Int, to: Int) {
  require 0 <= from < to <= section.anchors.size
  claim retraces(section, section.anchors[from..to])

  anchors = section.anchors
  prove every i in from..to {
    section.has(anchors[i].beat) and anchors[i].sample == section.position(anchors[i].beat)
  } by {
    sections.anchors_are_hit(section, i)
  }

  prove every i in from + 1..to { retraces_span(section, anchors[i - 1], anchors[i]) } by {
    prove every beat in anchors[i - 1].beat..=anchors[i].beat {
      sections.steady_sample(section.pattern, anchors[i - 1], anchors[i], beat)
        == section.position(beat)
    } by {
      sections.span_decides(section, i, beat)
    }
  }
}

proof fn retracing_keeps_beats(section: Section, shorter: Section) {
  require shorter.pattern == section.pattern, retraces(section, shorter.anchors)
  claim {
    from = shorter.first().beat - section.first().beat
    shorter.played() == section.played()[from..from + shorter.played().size]
  }

  prove every beat in shorter.first().beat..=shorter.last().beat {
    shorter.position(beat) == section.position(beat)
  } by {
    if shorter.anchors.size > 1 {
      next = shorter.span_of(beat)
      sections.span_decides(shorter, next, beat)
    }
  }
}

proof fn between_next(run: [Section], index: Int, low: Int, high: Int) {
  require 0 <= index < run.size
  claim between(played_in(run[..index + 1]), low, high)
    == between(played_in(run[..index]), low, high) + between(run[index].played(), low, high)
}

// Beats rise, so those on the samples from `low` to `high` are in one run, which may be empty.
proof fn between_is_run(section: Section, low: Int, high: Int, first: Int, last: Int) {
  require section.has(first), section.first().beat - 1 <= last <= section.last().beat
  require low <= section.position(first),
    first == section.first().beat or section.position(first - 1) < low
  require last < section.first().beat or section.position(last) <= high
  require last == section.last().beat or high < section.position(last + 1)
  claim between(section.played(), low, high)
    == if first <= last {
      section.played()[first - section.first().beat..=last - section.first().beat]
    } else {
      []
    }

  beats = section.played()
  from = first - section.first().beat
  to = last + 1 - section.first().beat
  prove every i in 0..beats.size { (low <= beats[i].sample <= high) == (from <= i < to) } by {
    beat = section.first().beat + i
    if beat < first {
      sections.beats_rise(section, beat, first - 1)
    } else {
      sections.beats_rise(section, first, beat)
    }

    if beat <= last {
      sections.beats_rise(section, beat, last)
    } else {
      sections.beats_rise(section, last + 1, beat)
    }
  }

  if from < to { sections.between_is_slice(beats, low, high, from, to) }
}

spec fn has_no_beat_nearer(grid: Grid, edge: Int, cutoff: Int) -> Bool {
  every beat: Beat {
    if grid.has(beat) { (cutoff - edge).abs() <= (grid.position(beat) - edge).abs() }
  }
}

// No old beat is between a new one and its twin, so cutting at the twin loses only that one.
proof fn earlier_are_kept(grid: Grid, edge: Sample, cutoff: Sample) {
  require cutoff <= edge, has_no_beat_nearer(grid, edge, cutoff)
  claim without(earlier_than(grid.played(), edge), cutoff) == between(grid.played(), 0, cutoff - 1)

  grids.played_are_beats(grid)

  sections.filters_combine(
    grid.played(),
    beat => beat.sample < edge,
    beat => beat.sample != cutoff,
    beat => 0 <= beat.sample <= cutoff - 1,
  )
}

proof fn later_are_kept(grid: Grid, edge: Sample, cutoff: Sample) {
  require edge <= cutoff, has_no_beat_nearer(grid, edge, cutoff)
  claim without(later_than(grid.played(), edge), cutoff)
    == between(grid.played(), cutoff + 1, grid.last_sample())

  grids.played_are_beats(grid)

  sections.filters_combine(
    grid.played(),
    beat => beat.sample > edge,
    beat => beat.sample != cutoff,
    beat => cutoff + 1 <= beat.sample <= grid.last_sample(),
  )
}

spec fn keeps_full_beats(was: [Section], now: [Section]) -> Bool {
  every from: Int {
    every until: Int {
      if has_full_beat(was, from, until) { has_full_beat(now, from, until) }
    }
  }
}

// With other beats only on either side of it, a section splits them all in three.
proof fn lies_between(head: [Played], section: Section, tail: [Played]) {
  spec low = section.first().sample
  spec high = section.last().sample
  spec beats = head + section.played() + tail

  require every beat in head { beat.sample < low }
  require every beat in tail { high < beat.sample }

  claim earlier_than(beats, low) == head and later_than(beats, high) == tail
  claim between(beats, low, high) == section.played()
  claim section.played()[0].sample == low
    and section.played()[section.played().size - 1].sample == high

  sections.played_rise(section)
  sections.splits_in_three(head, section.played(), tail, low, high)
}

// A beat is timed by those before it, so it's as full as it was when its section goes on for
// longer.
proof fn full_beats_stay_full(section: Section, longer: Section) {
  require longer.first() == section.first(), section.played().is_prefix_of(longer.played())
  claim every beat in section.first().beat..=section.last().beat {
    longer.has(beat) and longer.position(beat) == section.position(beat) and every until: Int {
      bars.is_full(longer, beat, until) == bars.is_full(section, beat, until)
    }
  }

  prove longer.played()[0] == section.played()[0]
  prove every beat in section.first().beat..=section.last().beat {
    longer.position(beat) == section.position(beat)
  }
}

proof fn is_only_beat_there(grid: Grid, beat: Beat) {
  require grid.has(beat)
  claim every index in 0..grid.sections.size {
    every number in grid.sections[index].first().beat..=grid.sections[index].last().beat {
      if grid.sections[index].position(number) == grid.position(beat) {
        index == beat.section and number == beat.number
      }
    }
  } by {
    other = Beat { section: index, number }
    if other.is_before(beat) { grids.beats_rise(grid, other, beat) }
    if beat.is_before(other) { grids.beats_rise(grid, beat, other) }
  }
}
