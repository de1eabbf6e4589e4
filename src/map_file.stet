// Reads and writes a map's file, which has:
//
//   8 bytes   the signature
//   pages     every page of every band, in order (see layout.stet), each followed by its checksum
//   catalog   the files and the tests
//   8 bytes   the catalog's size
//   4 bytes   the catalog's checksum
//
// The catalog comes last so that a map can be written before all its tests are known. Numbers are
// little-endian, and checksums are CRC-32C. A page's starts from the page's number in the file, so
// a page that's in the wrong place is noticed too.
import bytes { Bytes }
import crc
import io
import ./layout
import ./sources { SourceFile, Sources }
import ./syntax { Name, RunTime }

const signature = "COVMAP1\n"
const checksum_bytes = 4
const trailer_bytes = 12

pub data Test { name: Name, time: RunTime }
pub data Catalog { files: List<SourceFile>, tests: List<Test> }

Catalog is Bytes { is_saved = true }

pub table Damage | message: Str {
  not_a_map      | "it isn't a coverage map"
  bad_catalog    | "the map is damaged: its list of files and tests can't be read"
  wrong_size     | "the map is damaged: its size doesn't match its files and tests"
  bad_page       | "the map is damaged: a page of bits doesn't match its checksum"
}

fn page_checksum(number: Size, page: [u8]) -> u32 { crc.crc32c(u32.wrap(number), page) }

// Saves a map, all or nothing. `fill` passes each page to the function that it's given, and then
// returns the catalog.
pub fn save<E>(path: Path, fill: fn(fn([u8]) fails io.Error) -> Catalog fails E | io.Error) {
  io.save_with(path, add => {
    add(signature)
    var number: Size = 0
    catalog = fill(page => {
      add(page)
      add(page_checksum(number, page).le_bytes())
      number += 1
    })

    encoded = bytes.encode(catalog)
    add(encoded)
    add(u64(encoded.size).le_bytes())
    add(crc.crc32c(0, encoded).le_bytes())
  })
}

// An open map. Its pages are read and checked as they're asked for.
pub type MapFile { pub readonly sources: Sources, pub readonly tests: List<Test>, file: io.File }

pub fn open(path: Path) -> MapFile {
  file = io.open(path)
  if file.read_exact(0, signature.size) is not some(start) or start != signature.bytes {
    fail Damage.not_a_map
  }

  (catalog, pages_size) = read_catalog(file)
  sources = Sources.of(catalog.files) catch _ { fail Damage.bad_catalog }
  map = MapFile { sources, tests: catalog.tests, file }
  if map.band_count().checked_mul(map.stored_band_bytes()) != pages_size { fail Damage.wrong_size }
  map
}

// Also returns the number of bytes between the signature and the catalog.
fn read_catalog(file: io.File) -> (Catalog, Int) {
  room = file.size() - signature.size - trailer_bytes
  if room < 0 { fail Damage.bad_catalog }
  trailer = file.read_exact(signature.size + room, trailer_bytes) else fail Damage.bad_catalog
  if trailer.load_le64(0) > u64(room) { fail Damage.bad_catalog }

  size = Int(trailer.load_le64(0))
  encoded = file.read_exact(signature.size + room - size, size) else fail Damage.bad_catalog
  if crc.crc32c(0, encoded) != trailer.load_le32(8) { fail Damage.bad_catalog }
  catalog = bytes.try_decode<Catalog>(encoded) else fail Damage.bad_catalog
  (catalog, room - size)
}

pub fn MapFile.band_count(self) -> Size { layout.band_count(@tests.size) }

fn MapFile.stored_band_bytes(self) -> Size {
  layout.band_bytes(@sources.total_lines) + layout.page_count(@sources.total_lines) * checksum_bytes
}

// Replaces the contents of `into` with a page of a band.
pub fn MapFile.read_page(self, band: Size, page: Size, edit into: List<u8>) {
  require band < @band_count(), page < layout.page_count(@sources.total_lines)

  size = layout.page_size(@sources.total_lines, page)
  at = signature.size + band * @stored_band_bytes() + page * (layout.page_bytes + checksum_bytes)
  into.grow_to(size + checksum_bytes, 0)
  into.truncate(size + checksum_bytes)
  if @file.read_at(at, edit into) < into.size { fail Damage.wrong_size }

  number = band * layout.page_count(@sources.total_lines) + page
  if page_checksum(number, into[..size]) != into.load_le32(size) { fail Damage.bad_page }
  into.truncate(size)
}
