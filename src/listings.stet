// Describes a beat map for people.
import unicode
import ./bars
import ./beat_maps { BeatMap }
import ./grids { Beat }
import ./sections { Sample }
import ./tempos { Tempo }
import ./times

pub fn overview(map: BeatMap) -> Text {
  var text = "{times.clock(map.length, map.rate)} long, {map.length} samples at {map.rate} Hz\n"
  for index in 0..map.grid.sections.size { text += "\n" + anchor_table(map, index) }
  text
}

// Each anchor's row has the tempo from there to the next.
fn anchor_table(map: BeatMap, index: Size) -> Text {
  section = map.grid.sections[index]
  var rows: List<List<Text>> = [["anchor", "sample", "time", "pulses/min"]]
  for at, anchor in section.anchors {
    var row = beat_cells(map, Beat { section: index, number: anchor.beat })
    if section.anchors.get(at + 1) is some(next) {
      row.push(Tempo.between(section.pattern, anchor, next).pulses_per_minute(map.rate).to_fixed(1))
    }

    rows.push(row)
  }

  "pattern {section.pattern}\n" + unicode.format_table(rows, [:right, :right, :right, :right])
}

fn beat_cells(map: BeatMap, beat: Beat) -> List<Text> {
  sample: Sample = map.grid.sample_of(beat)
  ["{bars.address_of(map.grid, beat)}", "{sample}", times.clock(sample, map.rate)]
}

// Writes a line for each beat: its address, sample, time and pulses, with tabs between them.
pub fn write_beats<E>(map: BeatMap, write: fn([u8]) fails E) {
  for index, section in map.grid.sections {
    for number in section.first().beat..=section.last().beat {
      cells = beat_cells(map, Beat { section: index, number }).join("\t")
      write("{cells}\t{section.pattern.length_of(number)}\n")
    }
  }
}
