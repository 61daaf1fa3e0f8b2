// Why the beats that were fitted to the taps are the new grid's.
part of refits

// A grid that has a section's beats, and no others among them, has any run of them in that way too.
proof fn taps_are_spliced(grid: Grid, outer: Section, inner: Section, at: Int) {
  require 0 <= at <= outer.played().size - inner.played().size
  require outer.played()[at..at + inner.played().size] == inner.played()
  require sections.between(grid.played(), outer.first().sample, outer.last().sample)
    == outer.played()
  claim sections.between(grid.played(), inner.first().sample, inner.last().sample) == inner.played()

  sections.played_rise(outer)
  sections.played_rise(inner)
  low = inner.first().sample
  high = inner.last().sample
  sections.between_is_slice(outer.played(), low, high, at, at + inner.played().size)
  sections.filters_combine(
    grid.played(),
    beat => outer.first().sample <= beat.sample <= outer.last().sample,
    beat => low <= beat.sample <= high,
    beat => low <= beat.sample <= high,
  )
}

// Where a grid has no beats beyond a section, all on that side are in the section's pattern.
proof fn nothing_old_is_left(grid: Grid, section: Section, low: Int, high: Int) {
  require section.first().sample <= low <= high <= section.last().sample
  require sections.between(grid.played(), section.first().sample, section.last().sample)
    == section.played()
  claim if sections.earlier_than(grid.played(), section.first().sample).is_empty() {
    every beat in sections.earlier_than(grid.played(), low) { beat.pattern == section.pattern }
  }

  claim if sections.later_than(grid.played(), section.last().sample).is_empty() {
    every beat in sections.later_than(grid.played(), high) { beat.pattern == section.pattern }
  }
}

// Resizing changes only broken loops, so a list of those has each that's changed or still broken.
proof fn changes_were_broken(carried: BeatMap, now: BeatMap, broken: [Name]) {
  require every name, _ in now.places { carried.places.has(name) }
  require every name, was in carried.places {
    now.places.get(name) is some(place)
      and (place == was or is_resized(was, place, carried.grid))
      and (broken.has(name) or not was.is_broken(carried.grid))
  }

  claim every name, place in now.places {
    if place.is_broken(carried.grid) or carried.places.get(name) != place { broken.has(name) }
  }

  claim every name, place in now.places {
    if carried.places.get(name) != place { place.is_loop() and not place.is_broken(carried.grid) }
  }
}
