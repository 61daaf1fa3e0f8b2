// Words the report of what a refit did.
import unicode
import ./beat_maps { BeatMap, Name }
import ./listings
import ./mends { Change }
import ./places { Place }
import ./refits { Outcome, Request }
import ./sections { Sample, Section }
import ./strays
import ./taps { Taps }
import ./times { Rate }

// `was` is the map before the refit, and `changes` is what mending did to the request's taps.
pub fn describe(was: BeatMap, request: Request, changes: [Change], outcome: Outcome) -> Text {
  spec is_complete = outcome.is_complete(was, request)
  spec pattern = request.pattern
  spec tapped = request.tapped

  // The report warns of every loop that doesn't span whole bars.
  claim if is_complete {
    every name, place in outcome.map.places {
      if place.is_broken(outcome.map.grid) { result.contains("Loop \"{name}\"") }
    }
  }

  // It tells of every loop that was resized.
  claim if is_complete {
    every name, place in outcome.map.places {
      if was.with_grid(outcome.map.grid).places.get(name) != place {
        result.contains("Resized loop \"{name}\"")
      }
    }
  }

  // No other loop gets a line of either kind.
  claim before loop_lines(_, now, names) {
    if is_complete {
      every name in names {
        now.places.get(name) is some(place)
          and (place.is_broken(now.grid) or was.with_grid(now.grid).places.get(name) != place)
      }
    }
  }

  // The report tells of every tap that was dropped or added.
  claim every change in changes { result.contains(change.report_line(was.rate)) }

  // It tells of every stray among the taps, on the steps that they now have.
  claim if is_complete {
    any start in 0..pattern.pulses.size {
      refits.on_taps(outcome.map.grid, tapped).first()?.step == start
        and every index in 0..tapped.size - 1 {
          if strays.is_stray(pattern, tapped, start, index) {
            result.contains(stray_line(tapped, index, was.rate))
          }
        }
    }
  }

  // It tells of every section that's erased, unless it's in 1+1+1+1 or the pattern being fitted.
  claim if is_complete {
    every section in was.grid.sections {
      if refits.is_loss(section, outcome.map.grid, pattern) {
        result.contains(erased_line(section, was.rate))
      }
    }
  }

  notices(request, changes, outcome, was.rate)
    + summary(outcome.map, request)
    + moves(was, outcome.map, request)
    + loop_lines(was, outcome.map, outcome.broken)
}

// The report begins with a line for each tap that was dropped or added, then for each stray, and
// then for each section that was erased.
fn notices(request: Request, changes: [Change], outcome: Outcome, rate: Rate) -> Text {
  claim every section in outcome.erased { result.contains(erased_line(section, rate)) }
  claim every change in changes { result.contains(change.report_line(rate)) }
  claim every index in 0..request.tapped.size - 1 {
    if request.allows_strays
        and strays.is_stray(request.pattern, request.tapped, outcome.start, index) {
      result.contains(stray_line(request.tapped, index, rate))
    }
  }

  lines = changes.map(change => change.report_line(rate))
    + stray_lines(request, outcome.start, rate)
    + outcome.erased.map(section => erased_line(section, rate))
  if lines.is_empty() { "" } else { lines.join("") + "\n" }
}

fn stray_lines(request: Request, start: Size, rate: Rate) -> List<Text> {
  claim every index in 0..request.tapped.size - 1 {
    if request.allows_strays and strays.is_stray(request.pattern, request.tapped, start, index) {
      result.has(stray_line(request.tapped, index, rate))
    }
  }

  // Taps only fit with a stray if it's allowed.
  if not request.allows_strays { return [] }

  tapped = request.tapped
  var lines = List<Text>()
  for index in 0..tapped.size - 1 {
    if strays.is_stray(request.pattern, tapped, start, index) {
      lines.push(stray_line(tapped, index, rate))
    }
  }

  lines
}

fn stray_line(tapped: Taps, index: Size, rate: Rate) -> Text {
  require index < tapped.size - 1

  from = times.clock(tapped[index].sample, rate)
  "Left a stray at {from}-{times.clock(tapped[index + 1].sample, rate)}.\n"
}

fn erased_line(section: Section, rate: Rate) -> Text {
  from = times.clock(section.first().sample, rate)
  "Erased the {section.pattern} dance ({from}-{times.clock(section.last().sample, rate)}).\n"
}

fn summary(map: BeatMap, request: Request) -> Text {
  first = listings.beats_text(map, :tied_cue(map.grid.nearest(request.tapped[0].sample)))
  anchors = map.grid.sections.sum(section => section.anchors.size)
  "{request.pattern} fits {request.tapped.size} taps. The first is beat {first}, and the grid has {anchors} anchors.\n"
}

// A row for each cue or loop that has moved, or whose beat has a new number.
fn moves(was: BeatMap, now: BeatMap, request: Request) -> Text {
  var rows: List<List<Text>> = [["kind", "name", "was", "now", "moved"]]
  for name, place in now.places {
    before = place_of(was, name)
    old_beats = listings.beats_text(was, before)
    new_beats = listings.beats_text(now, place)
    from = before.samples(was.grid)
    to = place.samples(now.grid)
    if from == to and old_beats == new_beats { continue }

    shifts = List.filled_by(to.size, end => shift_text(to[end] - from[end], now.rate)).join(", ")
    var row: List<Text> = [listings.kind(place), name, old_beats, new_beats, shifts]
    if to.any(sample => is_guessed(sample, request)) { row.push("outside the taps") }
    rows.push(row)
  }

  if rows.size == 1 { "" } else { "\n" + unicode.format_table(rows, []) }
}

fn place_of(map: BeatMap, name: Name) -> Place {
  map.places.get(name) else panic("a new grid keeps the same names")
}

// Whether a new beat on this sample comes from carrying the tempo on past the taps.
fn is_guessed(sample: Sample, request: Request) -> Bool {
  (sample < request.tapped[0].sample and not request.keeps_before)
    or (sample > request.tapped[request.tapped.size - 1].sample and not request.keeps_after)
}

fn shift_text(samples: Int, rate: Int) -> Text {
  sign = if samples < 0 { "-" } else { "+" }
  "{sign}{(samples.abs() * 1000 + rate / 2) / rate} ms"
}

// A line for each loop that the fit left broken, whether or not the new grid is to blame.
fn loop_lines(was: BeatMap, now: BeatMap, broken: [Name]) -> Text {
  claim every name in broken {
    if place_of(now, name).is_broken(now.grid) {
      result.contains("Loop \"{name}\"")
    } else if place_of(now, name).is_loop() {
      result.contains("Resized loop \"{name}\"")
    }
  }

  claim if broken.is_empty() { result.is_empty() }

  lines = broken.map(name => loop_line(was, now, name))
  if lines.is_empty() { "" } else { "\n" + lines.join("") }
}

// The fit left this loop broken, so if it's whole bars now, it was resized.
fn loop_line(was: BeatMap, now: BeatMap, name: Name) -> Text {
  claim if place_of(now, name).is_broken(now.grid) {
    result.starts_with("Loop \"{name}\"")
  } else if place_of(now, name).is_loop() {
    result.starts_with("Resized loop \"{name}\"")
  }

  place = place_of(now, name)
  span = listings.clock_text(now, place)
  if place.whole_bars(now.grid) is not none {
    "Resized loop \"{name}\" ({span}) to {listings.length_text(now, place)}.\n"
  } else if place_of(was, name).whole_bars(was.grid) is some(count) {
    "Loop \"{name}\" ({span}) no longer spans whole bars. It was {count.with_noun("bar", "bars")}.\n"
  } else {
    "Loop \"{name}\" ({span}) still doesn't span whole bars.\n"
  }
}
