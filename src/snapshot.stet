// A whole game as it stands, and the bytes that it's kept as. README.md describes them.
import bytes { Bytes }
import crc
import ./errands { Errands }
import ./valley { Valley }

pub data Snapshot { seed: u64, valley: Valley, errands: Errands }

pub Snapshot is Bytes { is_saved = true }

// Every file begins with this, and then the size of its body in eight bytes.
pub const heading = "Shepherds' Words for Color: a saved game\n"
const body_start = heading.size + 8
const checksum_size = 4

pub fn encode(snapshot: Snapshot) -> List<u8> { seal(bytes.encode(snapshot)) }

// Returns none unless the file is a whole saved game.
pub fn decode(file: [u8]) -> Snapshot? { bytes.try_decode<Snapshot>(try unseal(file)) }

fn seal(body: [u8]) -> List<u8> {
  var file = copy heading.bytes
  file.put_le64(u64(body.size))
  file.extend(body)
  file.put_le32(crc.crc32(0, file))
  file
}

fn unseal(file: [u8]) -> [u8]? {
  end = file.size - checksum_size
  if end < body_start or not file.starts_with(heading) { return none }
  if file.le64(heading.size) != u64(end - body_start) { return none }
  if file.le32(end) != crc.crc32(0, file[..end]) { return none }
  file[body_start..end]
}
