// Replaces a map's grid with one that's fitted to taps, and says what that did.
import unicode
import ./beat_maps { BeatMap, Name }
import ./fitting
import ./listings
import ./medleys
import ./patterns { Pattern }
import ./places { Place }
import ./sections { Sample }
import ./taps { Taps }

pub data Request {
  pattern: Pattern,
  tapped: Taps,
  tolerance: Sample,
  allows_strays: Bool = false,
  keeps_before: Bool = false,  // the old beats before the first tap
  keeps_after: Bool = false,   // the old beats after the last tap
}

pub data Outcome { map: BeatMap, report: Text }

pub fn refit(map: BeatMap, request: Request) -> Outcome {
  fitted = fitting.fit(request.pattern, request.tapped, request.tolerance, request.allows_strays)
  opened = if request.keeps_before { fitted } else { fitted.extended_backward() }
  closed = if request.keeps_after { opened } else { opened.extended_forward(map.length) }
  grid = medleys.splice(map.grid, closed.section, request.keeps_before, request.keeps_after)
  now = map.with_grid(grid)
  Outcome {
    map: now,
    report: summary(now, request) + moves(map, now, request) + warnings(map, now),
  }
}

fn summary(map: BeatMap, request: Request) -> Text {
  first = listings.beats_text(map, :tied_cue(map.grid.nearest(request.tapped[0].sample)))
  anchors = map.grid.sections.sum(section => section.anchors.size)
  "{request.pattern} fits {request.tapped.size} taps. The first is beat {first}, and the grid has {anchors} anchors.\n"
}

// A row for each cue or loop that has moved, or whose beat has a new number.
fn moves(was: BeatMap, now: BeatMap, request: Request) -> Text {
  var rows: List<List<Text>> = [["kind", "name", "was", "now", "moved"]]
  for name, place in now.places {
    before = place_of(was, name)
    old_beats = listings.beats_text(was, before)
    new_beats = listings.beats_text(now, place)
    from = before.samples(was.grid)
    to = place.samples(now.grid)
    if from == to and old_beats == new_beats { continue }

    shifts = List.filled_by(to.size, end => shift_text(to[end] - from[end], now.rate)).join(", ")
    var row: List<Text> = [listings.kind(place), name, old_beats, new_beats, shifts]
    if to.any(sample => is_guessed(sample, request)) { row.push("outside the taps") }
    rows.push(row)
  }

  if rows.size == 1 { "" } else { "\n" + unicode.format_table(rows, []) }
}

fn place_of(map: BeatMap, name: Name) -> Place {
  map.places.get(name) else panic("a new grid keeps the same names")
}

// Whether a new beat on this sample comes from carrying the tempo on past the taps.
fn is_guessed(sample: Sample, request: Request) -> Bool {
  (sample < request.tapped[0].sample and not request.keeps_before)
    or (sample > request.tapped[request.tapped.size - 1].sample and not request.keeps_after)
}

fn shift_text(samples: Int, rate: Int) -> Text {
  sign = if samples < 0 { "-" } else { "+" }
  "{sign}{(samples.abs() * 1000 + rate / 2) / rate} ms"
}

// A line for each loop that doesn't span whole bars, whether or not the new grid is to blame.
fn warnings(was: BeatMap, now: BeatMap) -> Text {
  var lines = List<Text>()
  for name, place in now.places {
    if not place.is_loop() or place.whole_bars(now.grid) is not none { continue }

    span = listings.clock_text(now, place)
    lines.push(
      if place_of(was, name).whole_bars(was.grid) is some(count) {
        "Loop \"{name}\" ({span}) no longer spans whole bars. It was {count.with_noun("bar", "bars")}.\n"
      } else {
        "Loop \"{name}\" ({span}) still doesn't span whole bars.\n"
      }
    )
  }

  if lines.is_empty() { "" } else { "\n" + lines.join("") }
}
