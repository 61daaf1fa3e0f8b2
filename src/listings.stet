// Describes a beat map for people.
import unicode
import ./bars
import ./beat_maps { BeatMap }
import ./grids { Beat }
import ./places { Place }
import ./sections { Sample }
import ./tempos { Tempo }
import ./times

pub fn overview(map: BeatMap) -> Text {
  var text = "{times.clock(map.length, map.rate)} long, {map.length} samples at {map.rate} Hz\n"
  for index in 0..map.grid.sections.size { text += "\n" + anchor_table(map, index) }
  if not map.places.is_empty() { text += "\n" + place_table(map) }
  text
}

// Each anchor's row has the tempo from there to the next.
fn anchor_table(map: BeatMap, index: Size) -> Text {
  section = map.grid.sections[index]
  var rows: List<List<Text>> = [["anchor", "sample", "time", "pulses/min"]]
  for at, anchor in section.anchors {
    var row = beat_cells(map, Beat { section: index, number: anchor.beat })
    if section.anchors.get(at + 1) is some(next) {
      row.push(Tempo.between(section.pattern, anchor, next).pulses_per_minute(map.rate).to_fixed(1))
    }

    rows.push(row)
  }

  "pattern {section.pattern}\n" + unicode.format_table(rows, [:right, :right, :right, :right])
}

fn beat_cells(map: BeatMap, beat: Beat) -> List<Text> {
  sample: Sample = map.grid.sample_of(beat)
  ["{bars.address_of(map.grid, beat)}", "{sample}", times.clock(sample, map.rate)]
}

// Lists the cues and loops in the order that they're played.
fn place_table(map: BeatMap) -> Text {
  var rows: List<List<Text>> = [["kind", "name", "beat", "sample", "time", "length"]]
  for entry in map.places.entry_list().sorted_by(entry => entry.value.samples(map.grid)) {
    place = entry.value
    samples = place.samples(map.grid).map(sample => "{sample}").join("-")
    var row: List<Text> = [
      kind(place),
      entry.key,
      beats_text(map, place),
      samples,
      clock_text(map, place),
    ]
    if place.is_loop() { row.push(length_text(map, place)) }
    rows.push(row)
  }

  unicode.format_table(rows, [])
}

pub fn kind(place: Place) -> Text {
  if place.is_loop() { "loop" } else { "cue" }
}

pub fn beats_text(map: BeatMap, place: Place) -> Text {
  match place {
    :tied_cue(beat) => "{bars.address_of(map.grid, beat)}"
    :tied_loop(start, end) => "{bars.address_of(map.grid, start)}-{bars.address_of(map.grid, end)}"
    :fixed_cue(_) | :fixed_loop(_, _) => "fixed"
  }
}

pub fn clock_text(map: BeatMap, place: Place) -> Text {
  place.samples(map.grid).map(sample => times.clock(sample, map.rate)).join("-")
}

pub fn length_text(map: BeatMap, place: Place) -> Text {
  count = place.whole_bars(map.grid) else return "not whole bars"
  count.with_noun("bar", "bars")
}

// Writes a line for each beat: its address, sample, time and pulses, with tabs between them.
pub fn write_beats<E>(map: BeatMap, write: fn([u8]) fails E) {
  for index, section in map.grid.sections {
    for number in section.first().beat..=section.last().beat {
      cells = beat_cells(map, Beat { section: index, number }).join("\t")
      write("{cells}\t{section.pattern.length_of(number)}\n")
    }
  }
}
