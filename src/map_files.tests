import codec
import ./fixtures { medley }
import ./grids { Beat }

fn sample_map() -> BeatMap {
  var map = BeatMap(1000, 3000, medley())
  first = Beat { section: 0, number: 4 }
  map.add("a", :tied_cue(first))
  map.add("b", :fixed_cue(10))
  map.add("c", :tied_loop(first, Beat { section: 1, number: 0 }))
  map.add("d", :fixed_loop(10, 20))
  map
}

test "a map reads back" { expect decode(encode(sample_map())) == sample_map() }

// These bytes were saved by the first version. Every later one has to read them.
test "an existing file stays readable" {
  saved = codec.from_hex(
    [
      "57444246842c2fe43216b5c5b5684161c186ab82766b11f004004162c124b60a4163c2fc4382766b11f004008276",
      "6b11f000014164c2c0730a1419e8038156dea20213141486a202441497c500031908070b4402020203a202441497",
      "c51934080019f00a064303020219b80b57b1d6cd",
    ].join("")
  ) else panic("it's hex")
  expect decode(saved) == sample_map()
}

test "another kind of file isn't taken for a damaged map" {
  expect decode(each("", "RIFF....WAVE")) fails :not_a_map
}

test "a file is refused if it's cut short anywhere, or any bit is flipped" {
  good = encode(sample_map())
  for at in signature.size..good.size {
    expect decode(good[..at]) fails :damaged
    for bit in 0..8 {
      var file = copy good
      file[at] ^= u8(1 << bit)
      expect decode(file) fails :damaged
    }
  }
}

test "a right checksum doesn't let in beats that are out of order, or past the end" {
  good = encode(sample_map())
  var refused = 0
  for at in signature.size..good.size - checksum_size {
    for byte in 0..256 {
      var file = copy good[..good.size - checksum_size]
      file[at] = u8(byte)
      file.put_le32(crc.crc32(0, file))
      map = decode(file) catch :invalid {
        refused += 1
        continue
      }

      var previous = -1
      for section in map.grid.sections {
        for beat in section.first().beat..=section.last().beat {
          expect previous < section.sample_of(beat) <= map.length
          previous = section.sample_of(beat)
        }
      }

      for _, place in map.places {
        expect place.samples(map.grid).all(sample => sample <= map.length)
      }
    }
  }

  expect refused > 0
}
