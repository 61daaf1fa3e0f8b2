import ./fixtures { medley }

fn sample_map() -> BeatMap { BeatMap(1000, 3000, medley()) }

test "a map reads back" { expect decode(encode(sample_map())) == sample_map() }

test "another kind of file isn't taken for a damaged map" {
  expect decode(each("", "RIFF....WAVE")) fails :not_a_map
}

test "a file is refused if it's cut short anywhere, or any bit is flipped" {
  good = encode(sample_map())
  for at in signature.size..good.size {
    expect decode(good[..at]) fails :damaged
    for bit in 0..8 {
      var file = copy good
      file[at] ^= u8(1 << bit)
      expect decode(file) fails :damaged
    }
  }
}

test "a right checksum doesn't let in beats that are out of order, or past the end" {
  good = encode(sample_map())
  var refused = 0
  for at in signature.size..good.size - checksum_size {
    for byte in 0..256 {
      var file = copy good[..good.size - checksum_size]
      file[at] = u8(byte)
      file.put_le32(crc.crc32(0, file))
      map = decode(file) catch :invalid {
        refused += 1
        continue
      }

      var previous = -1
      for section in map.grid.sections {
        for beat in section.first().beat..=section.last().beat {
          expect previous < section.sample_of(beat) <= map.length
          previous = section.sample_of(beat)
        }
      }
    }
  }

  expect refused > 0
}
