// A whole game as it stands, and the bytes that it's kept as. README.md describes them.
import bytes { Bytes }
import crc
import ./errands { Errands }
import ./valley { Valley }

pub data Snapshot { seed: u64, valley: Valley, errands: Errands }

pub Snapshot is Bytes { is_saved = true }

// Every file begins with this, and then the size of its body in eight bytes.
pub const heading = "Shepherds' Words for Color: a saved game\n"
const body_start = heading.size + 8
const checksum_size = 4

pub fn encode(snapshot: Snapshot) -> List<u8> {
  claim is_file_of(result, snapshot)

  seal(bytes.encode(snapshot))
}

// Returns none unless the file is a whole saved game. That it undoes `encode` is only tested, since
// the type `random.Rng` allows a state of all zeros, which no generator reaches and none can read.
pub fn decode(file: [u8]) -> Snapshot? {
  claim is_whole(file) or result is none

  bytes.try_decode<Snapshot>(try unseal(file))
}

pub spec fn is_file_of(file: [u8], snapshot: Snapshot) -> Bool {
  is_whole(file) and bytes.spells(body_of(file), snapshot)
}

spec fn is_whole(file: [u8]) -> Bool {
  end = file.size - 4
  end >= body_start
    and file[..heading.size] == heading.bytes
    and file.le64(heading.size) is some(size)
    and size == end - body_start
    and file.le32(end) == crc.crc32_of(0, file[..end])
}

spec fn body_of(file: [u8]) -> [u8] {
  require is_whole(file)

  file[body_start..file.size - 4]
}

pub proof fn a_cut_file_is_refused(file: [u8], size: Int) {
  require is_whole(file), 0 <= size < file.size
  claim decode(file[..size]) is none
}

pub proof fn a_changed_byte_is_refused(file: [u8], at: Int, byte: u8) {
  require is_whole(file), 0 <= at < file.size, byte != file[at]
  claim decode(file.with_item_at(at, byte)) is none

  if at < file.size - 4 { crc.crc32_shows_change(0, file[..file.size - 4], at, byte) }
}

fn seal(body: [u8]) -> List<u8> {
  claim is_whole(result) and body_of(result) == body

  var file = copy heading.bytes
  file.put_le64(u64(body.size))
  file.extend(body)
  file.put_le32(crc.crc32(0, file))
  file
}

fn unseal(file: [u8]) -> [u8]? {
  claim if is_whole(file) { result == body_of(file) } else { result is none }

  end = file.size - checksum_size
  if end < body_start or not file.starts_with(heading) { return none }
  if file.le64(heading.size) != u64(end - body_start) { return none }
  if file.le32(end) != crc.crc32(0, file[..end]) { return none }
  file[body_start..end]
}
