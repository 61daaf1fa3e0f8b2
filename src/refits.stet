// Replaces a map's grid with one that's fitted to taps.
part proofs/refits

import ./beat_maps { BeatMap, Name }
import ./fitting { Fit }
import ./grids { Grid }
import ./medleys
import ./patterns { Pattern }
import ./places { Place, is_best_resize, is_carried, is_resized }
import ./sections { Played, Sample, Section, between, earlier_than, later_than }
import ./starts
import ./strays
import ./taps { Taps }

pub data Request {
  pattern: Pattern,
  tapped: Taps,
  tolerance: Sample,
  allows_strays: Bool = false,
  keeps_before: Bool = false,   // the old beats before the first tap
  keeps_after: Bool = false,    // the old beats after the last tap
  resizes_loops: Bool = false,  // those that the fit leaves broken
}

// The new map, and what was found out in making it.
pub data Outcome {
  map: BeatMap,
  start: Size,            // the step that the first tap is on
  broken: List<Name>,     // the loops that the new grid left broken, even if they were then resized
  erased: List<Section>,  // the old sections that are lost
}

// A grid's beats from the first tap to the last.
pub spec fn on_taps(grid: Grid, tapped: Taps) -> [Played] {
  between(grid.played(), tapped[0].sample, tapped[tapped.size - 1].sample)
}

// Whether the beats before the fitted ones are the old beats, or else all in the fitted pattern.
spec fn is_as_asked_before(was: Grid, now: Grid, fitted: [Played], keeps_old: Bool) -> Bool {
  if keeps_old { return medleys.are_kept_before(was, now, fitted) }
  first = fitted.first() else return false
  every beat in earlier_than(now.played(), first.sample) { beat.pattern == first.pattern }
}

spec fn is_as_asked_after(was: Grid, now: Grid, fitted: [Played], keeps_old: Bool) -> Bool {
  if keeps_old { return medleys.are_kept_after(was, now, fitted) }
  last = fitted.last() else return false
  every beat in later_than(now.played(), last.sample) { beat.pattern == last.pattern }
}

// Whether no cue or loop is lost or made up, and each that's tied has gone to the nearest beat.
// From there, a broken loop may have been resized.
spec fn has_places_of(now: BeatMap, was: BeatMap, may_resize: Bool) -> Bool {
  now.rate == was.rate
    and now.length == was.length
    and (every name, _ in now.places { was.places.has(name) })
    and every name, before in was.places {
      now.places.get(name) is some(place)
        and was.with_grid(now.grid).places.get(name) is some(carried)
        and is_carried(before, was.grid, carried, now.grid)
        and (place == carried or (may_resize and is_resized(carried, place, now.grid)))
    }
}

// Whether each loop that can be resized has been, to end as near as it can to where it did.
spec fn has_best_resizes(now: BeatMap, was: BeatMap) -> Bool {
  every name, before in was.places {
    if before is :tied_loop(_, old_end) {
      now.places.get(name) is some(place)
        and was.with_grid(now.grid).places.get(name) is some(carried)
        and is_best_resize(carried, place, now.grid, was.grid.position(old_end))
    }
  }
}

// Whether a grid has none of an old section's beats, and that section's pattern is worth telling
// of.
pub spec fn is_loss(section: Section, grid: Grid, fitted: Pattern) -> Bool {
  section.pattern.pulses != [1, 1, 1, 1]
    and section.pattern != fitted
    and every was in section.played() {
      every now in grid.played() { now.sample != was.sample or now.pattern != was.pattern }
    }
}

// Whether it has the right start, every lost section, and just the loops that are broken or
// resized.
pub spec fn Outcome.is_complete(self, was: BeatMap, request: Request) -> Bool {
  grid = @map.grid
  @start < request.pattern.pulses.size
    and on_taps(grid, request.tapped).first()?.step == @start
    and (request.allows_strays or every index in 0..request.tapped.size - 1 {
      not strays.is_stray(request.pattern, request.tapped, @start, index)
    })
    and (every section in was.grid.sections {
      if is_loss(section, grid, request.pattern) { @erased.has(section) }
    })
    and grid.last_sample() <= was.length
    and was.with_grid(grid) returns _
    and lists_loops(@broken, was.with_grid(grid), @map)
}

// Whether the names are those of the loops that are broken `now`, or were resized from `carried`.
spec fn lists_loops(names: [Name], carried: BeatMap, now: BeatMap) -> Bool {
  (every name in names {
    now.places.get(name) is some(place)
      and (place.is_broken(now.grid) or carried.places.get(name) != place)
  })
    and every name, place in now.places {
      if carried.places.get(name) != place {
        names.has(name) and place.is_loop() and not place.is_broken(now.grid)
      } else {
        names.has(name) or not place.is_broken(now.grid)
      }
    }
}

pub fn refit(map: BeatMap, request: Request) -> Outcome {
  spec pattern = request.pattern
  spec tapped = request.tapped

  // It accepts all taps that can be fitted, and asks for a mark just when one is needed.
  claim every start in 0..pattern.pulses.size {
    if fitting.can_fit(pattern, tapped, start, request.allows_strays) { succeeds }
  }

  claim (fails starts.Problem(:tie(_))) == starts.needs_mark(pattern, tapped, request.allows_strays)

  // Each tap gets one beat, on the step that the marks or the clear winner call for.
  claim if succeeds {
    beats = on_taps(result.map.grid, tapped)
    starts.is_accepted(pattern, tapped, result.start, request.allows_strays)
      and fitting.follows_taps(beats, pattern, tapped, result.start, request.tolerance)
  }

  // A marked tap's beat begins a bar.
  claim if succeeds {
    beats = on_taps(result.map.grid, tapped)
    beats.size == tapped.size and every index, tap in tapped {
      if tap.is_marked { beats[index].step == 0 }
    }
  }

  // On each side of the taps, the old beats are kept if that's asked for, and replaced if it isn't.
  claim if succeeds {
    beats = on_taps(result.map.grid, tapped)
    is_as_asked_before(map.grid, result.map.grid, beats, request.keeps_before)
      and is_as_asked_after(map.grid, result.map.grid, beats, request.keeps_after)
  }

  // The cues and loops are carried to the new grid, and loops are resized if that's asked for.
  claim if succeeds { has_places_of(result.map, map, request.resizes_loops) }
  claim if succeeds and request.resizes_loops { has_best_resizes(result.map, map) }

  // What's fixed to samples never moves.
  claim if succeeds {
    every name, was in map.places {
      if was.is_fixed() { result.map.places.get(name) == was }
    }
  }

  // The outcome leaves out nothing that the report has to tell of.
  claim if succeeds { result.is_complete(map, request) }

  fitted = fitting.fit(request.pattern, request.tapped, request.tolerance, request.allows_strays)
  grid = new_grid(map, fitted, request.keeps_before, request.keeps_after)
  proof sections.played_rise(fitted.section)
  var now = map.with_grid(grid)
  broken = broken_loops(now)
  if request.resizes_loops { now.resize_loops(map) }
  proof changes_were_broken(map.with_grid(grid), now, broken)
  erased = erased_sections(map.grid, grid, request.pattern)
  Outcome { map: now, start: fitted.section.first().beat, broken, erased }
}

// The fitted beats, and on each side of them either the old beats or more at the tempo of that end.
fn new_grid(map: BeatMap, fitted: Fit, keeps_before: Bool, keeps_after: Bool) -> Grid {
  spec core = fitted.section
  proved require core.played().size >= 2
  claim between(result.played(), core.first().sample, core.last().sample) == core.played()
  claim is_as_asked_before(map.grid, result, core.played(), keeps_before)
  claim is_as_asked_after(map.grid, result, core.played(), keeps_after)

  opened = if keeps_before { fitted } else { fitted.extended_backward() }
  closed = if keeps_after { opened } else { opened.extended_forward(map.length) }
  grid = medleys.splice(map.grid, closed.section, keeps_before, keeps_after)
  spec added = opened.section.played().size - core.played().size
  proof taps_are_spliced(grid, closed.section, core, added)
  proof sections.played_rise(core)
  proof nothing_old_is_left(grid, closed.section, core.first().sample, core.last().sample)
  grid
}

// Asking for resizes changes no beat, no cue and no loop of whole bars. A loop that it does change
// starts where it would have, and spans whole bars.
pub proof fn resizing_only_mends_loops(map: BeatMap, request: Request) {
  claim if refit(map, Request { ..request, resizes_loops: false }) returns plain
      and refit(map, request) returns resized {
    resized.map.grid == plain.map.grid and every name, place in plain.map.places {
      resized.map.places.get(name) is some(now)
        and (now == place or is_resized(place, now, plain.map.grid))
    }
  }
}

// Replacing the four-beat grid, or an earlier fit in the same pattern, is what a fit is for.
fn erased_sections(was: Grid, now: Grid, fitted: Pattern) -> List<Section> {
  claim every section in was.sections {
    if is_loss(section, now, fitted) { result.has(section) }
  }

  was.sections.filter(section => {
    section.pattern != patterns.four_beats()
      and section.pattern != fitted
      and not medleys.keeps_some_of(now, section)
  })
}

fn broken_loops(map: BeatMap) -> List<Name> {
  claim every name, place in map.places {
    if place.is_broken(map.grid) { result.has(name) }
  }

  claim every name in result {
    map.places.get(name) is some(place) and place.is_broken(map.grid)
  }

  var names = List<Name>()
  for name, place in map.places {
    if place.is_loop() and place.whole_bars(map.grid) is none { names.push(name) }
  }

  names
}
