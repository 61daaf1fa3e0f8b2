// A file is a signature, then the map in Stet's binary format, then a CRC-32 of both.
import bytes
import crc
import ./beat_maps { BeatMap }

const signature = "WDBF"
const checksum_size = 4

pub table Unreadable | message: Str {
  not_a_map          | "it isn't a beat map"
  damaged            | "it's damaged: its checksum is wrong"
  invalid            | "it breaks the rules of a beat map, or comes from a later version"
}

pub fn encode(map: BeatMap) -> List<u8> {
  var file = copy signature.bytes
  file.append(bytes.encode(map))
  file.put_le32(crc.crc32(0, file))
  file
}

// The map's own reader rejects one that breaks any claim on the types inside it.
pub fn decode(file: [u8]) -> BeatMap {
  if not file.starts_with(signature) { fail Unreadable.not_a_map }
  end = file.size - checksum_size
  if end < signature.size or file.le32(end) != crc.crc32(0, file[..end]) { fail Unreadable.damaged }
  bytes.try_decode<BeatMap>(file[signature.size..end]) else fail Unreadable.invalid
}

// What's saved reads back the same.
pub proof fn reads_back(map: BeatMap) { claim decode(encode(map)) == map }
