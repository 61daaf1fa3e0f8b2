// Replaces a map's grid with one that's fitted to taps, and says what that did.
part proofs/refits

import unicode
import ./beat_maps { BeatMap, Name }
import ./fitting
import ./grids { Grid }
import ./listings
import ./medleys
import ./mends { Change }
import ./patterns { Pattern }
import ./places { Place, is_best_resize, is_carried, is_resized }
import ./sections { Played, Sample, Section }
import ./starts
import ./taps { Taps }
import ./times { Rate }

pub data Request {
  pattern: Pattern,
  tapped: Taps,
  tolerance: Sample,
  allows_strays: Bool = false,
  keeps_before: Bool = false,   // the old beats before the first tap
  keeps_after: Bool = false,    // the old beats after the last tap
  resizes_loops: Bool = false,  // those that the fit leaves broken
  changes: List<Change> = [],   // what mending did to the taps
}

pub data Outcome { map: BeatMap, report: Text }

// A grid's beats before the first tap, from there to the last tap, and after that.
spec fn before_taps(grid: Grid, tapped: Taps) -> [Played] {
  sections.earlier_than(grid.played(), tapped[0].sample)
}

spec fn on_taps(grid: Grid, tapped: Taps) -> [Played] {
  sections.between(grid.played(), tapped[0].sample, tapped[tapped.size - 1].sample)
}

spec fn after_taps(grid: Grid, tapped: Taps) -> [Played] {
  sections.later_than(grid.played(), tapped[tapped.size - 1].sample)
}

// Whether a grid has none of an old dance's beats, and that dance's pattern is worth telling of.
spec fn is_loss(dance: Section, grid: Grid, fitted: Pattern) -> Bool {
  dance.pattern.pulses != [1, 1, 1, 1] and dance.pattern != fitted and every was in dance.played() {
    every now in grid.played() { now.sample != was.sample or now.pattern != was.pattern }
  }
}

pub fn refit(map: BeatMap, request: Request) -> Outcome {
  spec pattern = request.pattern
  spec tapped = request.tapped

  // It accepts all taps that can be fitted, and asks for a mark just when one is needed.
  claim every start in 0..pattern.pulses.size {
    if fitting.can_fit(pattern, tapped, start, request.allows_strays) { succeeds }
  }

  claim (fails starts.Problem(:tie(_))) == starts.needs_mark(pattern, tapped, request.allows_strays)

  // Each tap gets one beat, on the step that the marks or the clear winner call for.
  claim if succeeds {
    any start in 0..pattern.pulses.size {
      starts.is_accepted(pattern, tapped, start, request.allows_strays)
        and fitting.follows_taps(
          on_taps(result.map.grid, tapped),
          pattern,
          tapped,
          start,
          request.tolerance,
        )
    }
  }

  // A marked tap's beat begins a bar.
  claim if succeeds {
    beats = on_taps(result.map.grid, tapped)
    beats.size == tapped.size and every index, tap in tapped {
      if tap.is_marked { beats[index].step == 0 }
    }
  }

  // On each side of the taps, the old beats are kept if that's asked for, and replaced if it isn't.
  claim if succeeds {
    beats = on_taps(result.map.grid, tapped)
    if request.keeps_before {
      beats.size >= 2
        and medleys.are_kept_before(
          map.grid,
          result.map.grid,
          beats[0].sample,
          beats[1].sample - beats[0].sample,
        )
    } else {
      every beat in before_taps(result.map.grid, tapped) { beat.pattern == pattern }
    }
  }

  claim if succeeds {
    beats = on_taps(result.map.grid, tapped)
    end = beats.size - 1
    if request.keeps_after {
      beats.size >= 2
        and medleys.are_kept_after(
          map.grid,
          result.map.grid,
          beats[end].sample,
          beats[end].sample - beats[end - 1].sample,
        )
    } else {
      every beat in after_taps(result.map.grid, tapped) { beat.pattern == pattern }
    }
  }

  // No cue or loop is lost or made up, and each that's tied goes to the nearest beat. From there, a
  // broken loop may be resized, if that's asked for.
  claim if succeeds {
    result.map.rate == map.rate
      and result.map.length == map.length
      and (every name, _ in result.map.places { map.places.has(name) })
      and every name, was in map.places {
        result.map.places.get(name) is some(now)
          and map.with_grid(result.map.grid).places.get(name) is some(carried)
          and is_carried(was, map.grid, carried, result.map.grid)
          and (now == carried
            or (request.resizes_loops and is_resized(carried, now, result.map.grid)))
      }
  }

  // If it's asked for, each loop that can be resized is, to end as near as it can to where it did.
  claim if succeeds and request.resizes_loops {
    every name, was in map.places {
      if was is :tied_loop(_, old_end) {
        result.map.places.get(name) is some(now)
          and map.with_grid(result.map.grid).places.get(name) is some(carried)
          and is_best_resize(carried, now, result.map.grid, map.grid.position(old_end))
      }
    }
  }

  // What's fixed to samples never moves.
  claim if succeeds {
    every name, was in map.places {
      if was.is_fixed() { result.map.places.get(name) == was }
    }
  }

  // The report warns of every loop that doesn't span whole bars.
  claim if succeeds {
    every name, place in result.map.places {
      if place.is_broken(result.map.grid) { result.report.contains("Loop \"{name}\"") }
    }
  }

  // It tells of every loop that was resized.
  claim if succeeds {
    every name, place in result.map.places {
      if map.with_grid(result.map.grid).places.get(name) != place {
        result.report.contains("Resized loop \"{name}\"")
      }
    }
  }

  // No other loop gets a line of either kind.
  claim before loop_lines(_, now, names) {
    every name in names {
      now.places.get(name) is some(place)
        and (place.is_broken(now.grid) or map.with_grid(now.grid).places.get(name) != place)
    }
  }

  // The report tells of every tap that was dropped or added.
  claim if succeeds {
    every change in request.changes { result.report.contains(change.report_line(map.rate)) }
  }

  // It tells of every stray among the taps, on the steps that they now have.
  claim if succeeds {
    any start in 0..pattern.pulses.size {
      on_taps(result.map.grid, tapped).first()?.step == start
        and every index in 0..tapped.size - 1 {
          if starts.is_stray(pattern, tapped, start, index) {
            result.report.contains(stray_line(tapped, index, map.rate))
          }
        }
    }
  }

  // It tells of every dance that's erased, unless it's in 1+1+1+1 or the pattern being fitted.
  claim if succeeds {
    every dance in map.grid.sections {
      if is_loss(dance, result.map.grid, pattern) {
        result.report.contains(erased_line(dance, map.rate))
      }
    }
  }

  fitted = fitting.fit(request.pattern, request.tapped, request.tolerance, request.allows_strays)
  spec core = fitted.section
  opened = if request.keeps_before { fitted } else { fitted.extended_backward() }
  spec added = opened.section.played().size - core.played().size
  closed = if request.keeps_after { opened } else { opened.extended_forward(map.length) }
  grid = medleys.splice(map.grid, closed.section, request.keeps_before, request.keeps_after)
  proof taps_are_spliced(grid, closed.section, core, added)
  proof sections.played_rise(core)
  proof sections.played_rise(closed.section)
  prove on_taps(grid, tapped) == core.played()
  prove closed.section.pattern == pattern by {
    prove closed.section.played()[added] == core.played()[0]
  }

  proof nothing_old_is_left(grid, closed.section, tapped[0].sample, tapped[tapped.size - 1].sample)
  var now = map.with_grid(grid)
  broken = broken_loops(now)
  if request.resizes_loops { now.resize_loops(map) }
  proof changes_were_broken(map.with_grid(grid), now, broken)
  prove now.grid == grid
  prove every name, was in map.places {
    if request.resizes_loops and was is :tied_loop(_, old_end) {
      now.places.get(name) is some(place)
        and map.with_grid(grid).places.get(name) is some(carried)
        and is_best_resize(carried, place, grid, map.grid.position(old_end))
    }
  }

  start = fitted.section.first().beat
  opening = notices(request, start, erased_dances(map.grid, grid, request.pattern), map.rate)
  prove start < pattern.pulses.size and on_taps(grid, tapped).first()?.step == start
  prove every index in 0..tapped.size - 1 {
    if starts.is_stray(pattern, tapped, start, index) returns true
        and stray_line(tapped, index, map.rate) returns line {
      opening.contains(line)
    }
  }

  loops = loop_lines(map, now, broken)
  prove every name, place in now.places {
    if place.is_broken(grid) { broken.has(name) and loops.contains("Loop \"{name}\"") }
  }

  prove every name in broken {
    if now.places.get(name) is some(place) and place.is_loop() and not place.is_broken(grid) {
      loops.contains("Resized loop \"{name}\"")
    }
  }

  prove every name, place in now.places {
    if map.with_grid(grid).places.get(name) != place {
      broken.has(name) and loops.contains("Resized loop \"{name}\"")
    }
  }

  Outcome { map: now, report: opening + summary(now, request) + moves(map, now, request) + loops }
}

// Asking for mends changes the map only through the taps.
pub proof fn changes_are_only_reported(map: BeatMap, request: Request) {
  claim if refit(map, Request { ..request, changes: [] }) returns plain
      and refit(map, request) returns mended {
    mended.map == plain.map
  }
}

// Asking for resizes changes no beat, no cue and no loop of whole bars. A loop that it does change
// starts where it would have, and spans whole bars.
pub proof fn resizing_only_mends_loops(map: BeatMap, request: Request) {
  claim if refit(map, Request { ..request, resizes_loops: false }) returns plain
      and refit(map, request) returns resized {
    resized.map.grid == plain.map.grid and every name, place in plain.map.places {
      resized.map.places.get(name) is some(now)
        and (now == place or is_resized(place, now, plain.map.grid))
    }
  }
}

// The report begins with a line for each tap that was dropped or added, then for each stray, and
// then for each dance that was erased.
fn notices(request: Request, start: Size, erased: [Section], rate: Rate) -> Text {
  claim every dance in erased { result.contains(erased_line(dance, rate)) }
  claim every change in request.changes { result.contains(change.report_line(rate)) }
  claim every index in 0..request.tapped.size - 1 {
    if request.allows_strays and starts.is_stray(request.pattern, request.tapped, start, index) {
      result.contains(stray_line(request.tapped, index, rate))
    }
  }

  lines = request.changes.map(change => change.report_line(rate))
    + stray_lines(request, start, rate)
    + erased.map(dance => erased_line(dance, rate))
  if lines.is_empty() { "" } else { lines.join("") + "\n" }
}

fn stray_lines(request: Request, start: Size, rate: Rate) -> List<Text> {
  claim every index in 0..request.tapped.size - 1 {
    if request.allows_strays and starts.is_stray(request.pattern, request.tapped, start, index) {
      result.has(stray_line(request.tapped, index, rate))
    }
  }

  // Taps only fit with a stray if it's allowed.
  if not request.allows_strays { return [] }

  tapped = request.tapped
  var lines = List<Text>()
  for index in 0..tapped.size - 1 {
    if starts.is_stray(request.pattern, tapped, start, index) {
      lines.push(stray_line(tapped, index, rate))
    }
  }

  lines
}

fn stray_line(tapped: Taps, index: Size, rate: Rate) -> Text {
  require index < tapped.size - 1

  from = times.clock(tapped[index].sample, rate)
  "Left a stray at {from}-{times.clock(tapped[index + 1].sample, rate)}.\n"
}

// Replacing the four-beat grid, or an earlier fit in the same pattern, is what a fit is for.
fn erased_dances(was: Grid, now: Grid, fitted: Pattern) -> List<Section> {
  claim every dance in was.sections {
    if is_loss(dance, now, fitted) { result.has(dance) }
  }

  was.sections.filter(dance => {
    dance.pattern != patterns.four_beats()
      and dance.pattern != fitted
      and not medleys.keeps_some_of(now, dance)
  })
}

fn erased_line(dance: Section, rate: Rate) -> Text {
  from = times.clock(dance.first().sample, rate)
  "Erased the {dance.pattern} dance ({from}-{times.clock(dance.last().sample, rate)}).\n"
}

fn summary(map: BeatMap, request: Request) -> Text {
  first = listings.beats_text(map, :tied_cue(map.grid.nearest(request.tapped[0].sample)))
  anchors = map.grid.sections.sum(section => section.anchors.size)
  "{request.pattern} fits {request.tapped.size} taps. The first is beat {first}, and the grid has {anchors} anchors.\n"
}

// A row for each cue or loop that has moved, or whose beat has a new number.
fn moves(was: BeatMap, now: BeatMap, request: Request) -> Text {
  var rows: List<List<Text>> = [["kind", "name", "was", "now", "moved"]]
  for name, place in now.places {
    before = place_of(was, name)
    old_beats = listings.beats_text(was, before)
    new_beats = listings.beats_text(now, place)
    from = before.samples(was.grid)
    to = place.samples(now.grid)
    if from == to and old_beats == new_beats { continue }

    shifts = List.filled_by(to.size, end => shift_text(to[end] - from[end], now.rate)).join(", ")
    var row: List<Text> = [listings.kind(place), name, old_beats, new_beats, shifts]
    if to.any(sample => is_guessed(sample, request)) { row.push("outside the taps") }
    rows.push(row)
  }

  if rows.size == 1 { "" } else { "\n" + unicode.format_table(rows, []) }
}

fn place_of(map: BeatMap, name: Name) -> Place {
  map.places.get(name) else panic("a new grid keeps the same names")
}

// Whether a new beat on this sample comes from carrying the tempo on past the taps.
fn is_guessed(sample: Sample, request: Request) -> Bool {
  (sample < request.tapped[0].sample and not request.keeps_before)
    or (sample > request.tapped[request.tapped.size - 1].sample and not request.keeps_after)
}

fn shift_text(samples: Int, rate: Int) -> Text {
  sign = if samples < 0 { "-" } else { "+" }
  "{sign}{(samples.abs() * 1000 + rate / 2) / rate} ms"
}

// A line for each loop that the fit left broken, whether or not the new grid is to blame.
fn loop_lines(was: BeatMap, now: BeatMap, broken: [Name]) -> Text {
  claim every name in broken {
    if place_of(now, name).is_broken(now.grid) {
      result.contains("Loop \"{name}\"")
    } else if place_of(now, name).is_loop() {
      result.contains("Resized loop \"{name}\"")
    }
  }

  claim if broken.is_empty() { result.is_empty() }

  lines = broken.map(name => loop_line(was, now, name))
  if lines.is_empty() { "" } else { "\n" + lines.join("") }
}

fn broken_loops(map: BeatMap) -> List<Name> {
  claim every name, place in map.places {
    if place.is_broken(map.grid) { result.has(name) }
  }

  claim every name in result {
    map.places.get(name) is some(place) and place.is_broken(map.grid)
  }

  var names = List<Name>()
  for name, place in map.places {
    if place.is_loop() and place.whole_bars(map.grid) is none { names.push(name) }
  }

  names
}

// The fit left this loop broken, so if it's whole bars now, it was resized.
fn loop_line(was: BeatMap, now: BeatMap, name: Name) -> Text {
  claim if place_of(now, name).is_broken(now.grid) {
    result.starts_with("Loop \"{name}\"")
  } else if place_of(now, name).is_loop() {
    result.starts_with("Resized loop \"{name}\"")
  }

  place = place_of(now, name)
  span = listings.clock_text(now, place)
  if place.whole_bars(now.grid) is not none {
    "Resized loop \"{name}\" ({span}) to {listings.length_text(now, place)}.\n"
  } else if place_of(was, name).whole_bars(was.grid) is some(count) {
    "Loop \"{name}\" ({span}) no longer spans whole bars. It was {count.with_noun("bar", "bars")}.\n"
  } else {
    "Loop \"{name}\" ({span}) still doesn't span whole bars.\n"
  }
}
