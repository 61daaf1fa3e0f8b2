// Replaces a map's grid with one that's fitted to taps.
part proofs/refits

import ./beat_maps { BeatMap, Name }
import ./fitting
import ./grids { Grid }
import ./medleys
import ./patterns { Pattern }
import ./places { Place, is_best_resize, is_carried, is_resized }
import ./sections { Played, Sample, Section }
import ./starts
import ./taps { Taps }

pub data Request {
  pattern: Pattern,
  tapped: Taps,
  tolerance: Sample,
  allows_strays: Bool = false,
  keeps_before: Bool = false,   // the old beats before the first tap
  keeps_after: Bool = false,    // the old beats after the last tap
  resizes_loops: Bool = false,  // those that the fit leaves broken
}

// The new map, and what was found out in making it.
pub data Outcome {
  map: BeatMap,
  start: Size,            // the step that the first tap is on
  broken: List<Name>,     // the loops that the new grid left broken, even if they were then resized
  erased: List<Section>,  // the old sections that are lost
}

// A grid's beats before the first tap, from there to the last tap, and after that.
spec fn before_taps(grid: Grid, tapped: Taps) -> [Played] {
  sections.earlier_than(grid.played(), tapped[0].sample)
}

pub spec fn on_taps(grid: Grid, tapped: Taps) -> [Played] {
  sections.between(grid.played(), tapped[0].sample, tapped[tapped.size - 1].sample)
}

spec fn after_taps(grid: Grid, tapped: Taps) -> [Played] {
  sections.later_than(grid.played(), tapped[tapped.size - 1].sample)
}

// Whether a grid has none of an old dance's beats, and that dance's pattern is worth telling of.
pub spec fn is_loss(dance: Section, grid: Grid, fitted: Pattern) -> Bool {
  dance.pattern.pulses != [1, 1, 1, 1] and dance.pattern != fitted and every was in dance.played() {
    every now in grid.played() { now.sample != was.sample or now.pattern != was.pattern }
  }
}

// Whether it has the right start, every lost section, and just the loops that are broken or
// resized.
pub spec fn Outcome.is_complete(self, was: BeatMap, request: Request) -> Bool {
  grid = @map.grid
  @start < request.pattern.pulses.size
    and on_taps(grid, request.tapped).first()?.step == @start
    and (request.allows_strays or every index in 0..request.tapped.size - 1 {
      not starts.is_stray(request.pattern, request.tapped, @start, index)
    })
    and (every section in was.grid.sections {
      if is_loss(section, grid, request.pattern) { @erased.has(section) }
    })
    and grid.last_sample() <= was.length
    and was.with_grid(grid) returns _
    and lists_loops(@broken, was.with_grid(grid), @map)
}

// Whether the names are those of the loops that are broken `now`, or were resized from `carried`.
pub spec fn lists_loops(names: [Name], carried: BeatMap, now: BeatMap) -> Bool {
  (every name in names {
    now.places.get(name) is some(place)
      and (place.is_broken(now.grid) or carried.places.get(name) != place)
  })
    and every name, place in now.places {
      if carried.places.get(name) != place {
        names.has(name) and place.is_loop() and not place.is_broken(now.grid)
      } else {
        names.has(name) or not place.is_broken(now.grid)
      }
    }
}

pub fn refit(map: BeatMap, request: Request) -> Outcome {
  spec pattern = request.pattern
  spec tapped = request.tapped

  // It accepts all taps that can be fitted, and asks for a mark just when one is needed.
  claim every start in 0..pattern.pulses.size {
    if fitting.can_fit(pattern, tapped, start, request.allows_strays) { succeeds }
  }

  claim (fails starts.Problem(:tie(_))) == starts.needs_mark(pattern, tapped, request.allows_strays)

  // Each tap gets one beat, on the step that the marks or the clear winner call for.
  claim if succeeds {
    any start in 0..pattern.pulses.size {
      starts.is_accepted(pattern, tapped, start, request.allows_strays)
        and fitting.follows_taps(
          on_taps(result.map.grid, tapped),
          pattern,
          tapped,
          start,
          request.tolerance,
        )
    }
  }

  // A marked tap's beat begins a bar.
  claim if succeeds {
    beats = on_taps(result.map.grid, tapped)
    beats.size == tapped.size and every index, tap in tapped {
      if tap.is_marked { beats[index].step == 0 }
    }
  }

  // On each side of the taps, the old beats are kept if that's asked for, and replaced if it isn't.
  claim if succeeds {
    beats = on_taps(result.map.grid, tapped)
    if request.keeps_before {
      beats.size >= 2
        and medleys.are_kept_before(
          map.grid,
          result.map.grid,
          beats[0].sample,
          beats[1].sample - beats[0].sample,
        )
    } else {
      every beat in before_taps(result.map.grid, tapped) { beat.pattern == pattern }
    }
  }

  claim if succeeds {
    beats = on_taps(result.map.grid, tapped)
    end = beats.size - 1
    if request.keeps_after {
      beats.size >= 2
        and medleys.are_kept_after(
          map.grid,
          result.map.grid,
          beats[end].sample,
          beats[end].sample - beats[end - 1].sample,
        )
    } else {
      every beat in after_taps(result.map.grid, tapped) { beat.pattern == pattern }
    }
  }

  // No cue or loop is lost or made up, and each that's tied goes to the nearest beat. From there, a
  // broken loop may be resized, if that's asked for.
  claim if succeeds {
    result.map.rate == map.rate
      and result.map.length == map.length
      and (every name, _ in result.map.places { map.places.has(name) })
      and every name, was in map.places {
        result.map.places.get(name) is some(now)
          and map.with_grid(result.map.grid).places.get(name) is some(carried)
          and is_carried(was, map.grid, carried, result.map.grid)
          and (now == carried
            or (request.resizes_loops and is_resized(carried, now, result.map.grid)))
      }
  }

  // If it's asked for, each loop that can be resized is, to end as near as it can to where it did.
  claim if succeeds and request.resizes_loops {
    every name, was in map.places {
      if was is :tied_loop(_, old_end) {
        result.map.places.get(name) is some(now)
          and map.with_grid(result.map.grid).places.get(name) is some(carried)
          and is_best_resize(carried, now, result.map.grid, map.grid.position(old_end))
      }
    }
  }

  // What's fixed to samples never moves.
  claim if succeeds {
    every name, was in map.places {
      if was.is_fixed() { result.map.places.get(name) == was }
    }
  }

  // The outcome leaves out nothing that the report has to tell of.
  claim if succeeds { result.is_complete(map, request) }

  fitted = fitting.fit(request.pattern, request.tapped, request.tolerance, request.allows_strays)
  spec core = fitted.section
  opened = if request.keeps_before { fitted } else { fitted.extended_backward() }
  spec added = opened.section.played().size - core.played().size
  closed = if request.keeps_after { opened } else { opened.extended_forward(map.length) }
  grid = medleys.splice(map.grid, closed.section, request.keeps_before, request.keeps_after)
  proof taps_are_spliced(grid, closed.section, core, added)
  proof sections.played_rise(core)
  proof sections.played_rise(closed.section)
  prove on_taps(grid, tapped) == core.played()
  prove closed.section.pattern == pattern by {
    prove closed.section.played()[added] == core.played()[0]
  }

  proof nothing_old_is_left(grid, closed.section, tapped[0].sample, tapped[tapped.size - 1].sample)
  var now = map.with_grid(grid)
  broken = broken_loops(now)
  if request.resizes_loops { now.resize_loops(map) }
  proof changes_were_broken(map.with_grid(grid), now, broken)
  prove now.grid == grid
  prove every name, was in map.places {
    if request.resizes_loops and was is :tied_loop(_, old_end) {
      now.places.get(name) is some(place)
        and map.with_grid(grid).places.get(name) is some(carried)
        and is_best_resize(carried, place, grid, map.grid.position(old_end))
    }
  }

  start = fitted.section.first().beat
  prove start < pattern.pulses.size and on_taps(grid, tapped).first()?.step == start
  Outcome { map: now, start, broken, erased: erased_dances(map.grid, grid, request.pattern) }
}

// Asking for resizes changes no beat, no cue and no loop of whole bars. A loop that it does change
// starts where it would have, and spans whole bars.
pub proof fn resizing_only_mends_loops(map: BeatMap, request: Request) {
  claim if refit(map, Request { ..request, resizes_loops: false }) returns plain
      and refit(map, request) returns resized {
    resized.map.grid == plain.map.grid and every name, place in plain.map.places {
      resized.map.places.get(name) is some(now)
        and (now == place or is_resized(place, now, plain.map.grid))
    }
  }
}

// Replacing the four-beat grid, or an earlier fit in the same pattern, is what a fit is for.
fn erased_dances(was: Grid, now: Grid, fitted: Pattern) -> List<Section> {
  claim every dance in was.sections {
    if is_loss(dance, now, fitted) { result.has(dance) }
  }

  was.sections.filter(dance => {
    dance.pattern != patterns.four_beats()
      and dance.pattern != fitted
      and not medleys.keeps_some_of(now, dance)
  })
}

fn broken_loops(map: BeatMap) -> List<Name> {
  claim every name, place in map.places {
    if place.is_broken(map.grid) { result.has(name) }
  }

  claim every name in result {
    map.places.get(name) is some(place) and place.is_broken(map.grid)
  }

  var names = List<Name>()
  for name, place in map.places {
    if place.is_loop() and place.whole_bars(map.grid) is none { names.push(name) }
  }

  names
}
