// What both formats of a map's file share. It starts with a signature, and ends with a trailer:
//
//   contents   the first format's catalog, or the second's index
//   8 bytes    their size, little-endian
//   4 bytes    their CRC-32C
import crc
import io
import ./damage { Damage }

pub const signature_bytes = 8
const ending_bytes = 12

pub fn write(contents: [u8], add: fn([u8]) fails io.Error) {
  add(contents)
  add(u64(contents.size).le_bytes())
  add(crc.crc32c(0, contents).le_bytes())
}

// Returns the trailer's contents, and the offset where they start.
pub fn read(file: io.File) -> (List<u8>, Size) {
  room = file.size() - signature_bytes - ending_bytes
  if room < 0 { fail Damage.bad_trailer }
  ending = file.read_exact(signature_bytes + room, ending_bytes) else fail Damage.bad_trailer
  if ending.load_le64(0) > u64(room) { fail Damage.bad_trailer }

  size = Int(ending.load_le64(0))
  start = signature_bytes + room - size
  contents = file.read_exact(start, size) else fail Damage.bad_trailer
  if crc.crc32c(0, contents) != ending.load_le32(8) { fail Damage.bad_trailer }
  (contents, start)
}
