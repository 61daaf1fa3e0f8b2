// Replaces a map's grid with one that's fitted to taps, and says what that did.
import unicode
import ./beat_maps { BeatMap, Name }
import ./fitting
import ./grids { Grid }
import ./listings
import ./patterns { Pattern }
import ./places { Place }
import ./sections { Sample }
import ./taps { Taps }

pub data Request { pattern: Pattern, tapped: Taps, tolerance: Sample }
pub data Outcome { map: BeatMap, report: Text }

pub fn refit(map: BeatMap, request: Request) -> Outcome {
  fitted = fitting.fit(request.pattern, request.tapped, request.tolerance)
  section = fitted.extended_backward().extended_forward(map.length).section
  grid = Grid.of([section]) else panic("one section is a grid")
  now = map.with_grid(grid)
  Outcome {
    map: now,
    report: summary(now, request) + moves(map, now, request) + warnings(map, now),
  }
}

fn summary(map: BeatMap, request: Request) -> Text {
  first = listings.beats_text(map, :tied_cue(map.grid.nearest(request.tapped[0].sample)))
  anchors = map.grid.sections.sum(section => section.anchors.size)
  "{request.pattern} fits {request.tapped.size} taps. The first is beat {first}, and the grid has {anchors} anchors.\n"
}

// A row for each cue or loop that has moved, or whose beat has a new number.
fn moves(was: BeatMap, now: BeatMap, request: Request) -> Text {
  var rows: List<List<Text>> = [["kind", "name", "was", "now", "moved"]]
  for name, place in now.places {
    before = place_of(was, name)
    old_beats = listings.beats_text(was, before)
    new_beats = listings.beats_text(now, place)
    from = before.samples(was.grid)
    to = place.samples(now.grid)
    if from == to and old_beats == new_beats { continue }

    shifts = List.filled_by(to.size, end => shift_text(to[end] - from[end], now.rate)).join(", ")
    var row: List<Text> = [listings.kind(place), name, old_beats, new_beats, shifts]
    if from.any(sample => not is_tapped(sample, request.tapped)) { row.push("outside the taps") }
    rows.push(row)
  }

  if rows.size == 1 { "" } else { "\n" + unicode.format_table(rows, []) }
}

fn place_of(map: BeatMap, name: Name) -> Place {
  map.places.get(name) else panic("a new grid keeps the same names")
}

fn is_tapped(sample: Sample, tapped: Taps) -> Bool {
  tapped[0].sample <= sample <= tapped[tapped.size - 1].sample
}

fn shift_text(samples: Int, rate: Int) -> Text {
  sign = if samples < 0 { "-" } else { "+" }
  "{sign}{(samples.abs() * 1000 + rate / 2) / rate} ms"
}

// A line for each loop that doesn't span whole bars, whether or not the new grid is to blame.
fn warnings(was: BeatMap, now: BeatMap) -> Text {
  var lines = List<Text>()
  for name, place in now.places {
    if not place.is_loop() or place.whole_bars(now.grid) is not none { continue }

    span = listings.clock_text(now, place)
    lines.push(
      if place_of(was, name).whole_bars(was.grid) is some(count) {
        "Loop \"{name}\" ({span}) no longer spans whole bars. It was {count.with_noun("bar", "bars")}.\n"
      } else {
        "Loop \"{name}\" ({span}) still doesn't span whole bars.\n"
      }
    )
  }

  if lines.is_empty() { "" } else { "\n" + lines.join("") }
}
