// Puts a new section into a grid, so that one dance of a medley can be fitted without the others.
import ./fitting
import ./grids { Grid }
import ./patterns { BeatNumber }
import ./sections { Anchor, Sample, Section }

// The old beats that are kept are those before the new section, or after it, or both. They stay on
// exactly the same samples. `section` needs two beats.
pub fn splice(old_grid: Grid, section: Section, keeps_before: Bool, keeps_after: Bool) -> Grid {
  first = section.first()
  last = section.last()
  var parts = List<Section>()
  if keeps_before {
    taken = stand_in(old_grid, first.sample, section.sample_of(first.beat + 1) - first.sample)
    parts = beats_between(old_grid, 0, min(first.sample, taken) - 1)
  }

  add_joined(edit parts, section)
  if keeps_after {
    taken = stand_in(old_grid, last.sample, last.sample - section.sample_of(last.beat - 1))
    for part in beats_between(old_grid, max(last.sample, taken) + 1, old_grid.last_sample()) {
      add_joined(edit parts, part)
    }
  }

  Grid.of(parts) else panic("the kept beats are outside the new section")
}

// An old beat within half a beat of a new one is the same beat of the music, and keeping both would
// stutter. This returns the sample of the nearest such beat, or else the new one's.
fn stand_in(grid: Grid, sample: Sample, beat_length: Int) -> Sample {
  nearest = grid.sample_of(grid.nearest(sample))
  if 2 * (nearest - sample).abs() < beat_length { nearest } else { sample }
}

// The beats that are on the samples from `low` to `high`.
fn beats_between(grid: Grid, low: Int, high: Int) -> List<Section> {
  var parts = List<Section>()
  for section in grid.sections {
    if section.last().sample < low or section.first().sample > high { continue }

    first = section.first_from(low)
    last = if section.last().sample <= high {
      section.last().beat
    } else {
      section.first_from(high + 1) - 1
    }

    if first <= last { parts.push(cut(section, first, last)) }
  }

  parts
}

fn cut(section: Section, first: BeatNumber, last: BeatNumber) -> Section {
  inner = section.anchors.filter(anchor => first <= anchor.beat <= last)
  anchors = if inner.is_empty() {
    exact_anchors(section, first, last)
  } else {
    head = exact_anchors(section, first, inner[0].beat)
    tail = exact_anchors(section, inner[inner.size - 1].beat, last)
    head[..head.size - 1] + inner + tail[1..]
  }

  Section.of(section.pattern, anchors) else panic("a section's beats have room")
}

// A span that's cut short rounds differently, so it may need more anchors to keep its beats still.
fn exact_anchors(section: Section, first: BeatNumber, last: BeatNumber) -> List<Anchor> {
  points = List.filled_by(last - first + 1, index => {
    Anchor { beat: first + index, sample: section.sample_of(first + index) }
  })

  fitting.thin(section.pattern, points, 0)
}

fn add_joined(edit parts: List<Section>, section: Section) {
  if parts.last() is some(earlier) and joined(earlier, section) is some(both) {
    parts[parts.size - 1] = both
  } else {
    parts.push(section)
  }
}

// Two sections become one if the later goes on with the next step of the same pattern, so that the
// bar that they share is counted once.
fn joined(earlier: Section, later: Section) -> Section? {
  shift = earlier.last().beat + 1 - later.first().beat
  if earlier.pattern != later.pattern or shift % later.pattern.beats_per_bar() != 0 { return none }

  var anchors = copy earlier.anchors
  for anchor in later.anchors {
    anchors.push(Anchor { ..anchor, beat: try BeatNumber.of(anchor.beat + shift) })
  }

  Section.of(earlier.pattern, anchors)
}
