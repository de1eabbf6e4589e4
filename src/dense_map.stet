// Reads and writes a map's file, which has:
//
//   8 bytes   the signature
//   pages     every page of every band, in order (see layout.stet), each followed by its checksum
//   catalog   the files and the tests
//   8 bytes   the catalog's size
//   4 bytes   the catalog's checksum
//
// The catalog comes last so that a map can be written before all its tests are known. Numbers are
// little-endian, and checksums are CRC-32C. A page's starts from the page's number in the file, so
// a page that's in the wrong place is noticed too.
import bytes { Bytes }
import crc
import io
import masks
import ./blocks { bit_run, block_bytes, block_lines, block_tests }
import ./layout
import ./pages { CoverageBuilder, Slab }
import ./runs
import ./sources { SourceFile, Sources }
import ./spans { Span }
import ./syntax { Name, RunTime }

const signature = "COVMAP1\n"
const checksum_bytes = 4
const trailer_bytes = 12

pub data Test { name: Name, time: RunTime }
pub data Catalog { files: List<SourceFile>, tests: List<Test> }

Catalog is Bytes { is_saved = true }

pub table Damage | message: Str {
  not_a_map      | "it isn't a coverage map"
  bad_catalog    | "the map is damaged: its list of files and tests can't be read"
  wrong_size     | "the map is damaged: its size doesn't match its files and tests"
  bad_page       | "the map is damaged: a page of bits doesn't match its checksum"
}

fn page_checksum(number: Size, page: [u8]) -> u32 { crc.crc32c(u32.wrap(number), page) }

// Saves a map, all or nothing. `fill` passes each page to the function that it's given, and then
// returns the catalog.
pub fn save<E>(path: Path, fill: fn(fn([u8]) fails io.Error) -> Catalog fails E | io.Error) {
  io.save_with(path, add => {
    add(signature)
    var number: Size = 0
    catalog = fill(page => {
      add(page)
      add(page_checksum(number, page).le_bytes())
      number += 1
    })

    encoded = bytes.encode(catalog)
    add(encoded)
    add(u64(encoded.size).le_bytes())
    add(crc.crc32c(0, encoded).le_bytes())
  })
}

// An open map. Its pages are read and checked as they're asked for.
pub type DenseMap { pub readonly sources: Sources, pub readonly tests: List<Test>, file: io.File }

pub fn open(path: Path) -> DenseMap {
  file = io.open(path)
  if file.read_exact(0, signature.size) is not some(start) or start != signature.bytes {
    fail Damage.not_a_map
  }

  (catalog, pages_size) = read_catalog(file)
  sources = Sources.of(catalog.files) catch _ { fail Damage.bad_catalog }
  map = DenseMap { sources, tests: catalog.tests, file }
  if map.band_count().checked_mul(map.stored_band_bytes()) != pages_size { fail Damage.wrong_size }
  map
}

// Also returns the number of bytes between the signature and the catalog.
fn read_catalog(file: io.File) -> (Catalog, Int) {
  room = file.size() - signature.size - trailer_bytes
  if room < 0 { fail Damage.bad_catalog }
  trailer = file.read_exact(signature.size + room, trailer_bytes) else fail Damage.bad_catalog
  if trailer.load_le64(0) > u64(room) { fail Damage.bad_catalog }

  size = Int(trailer.load_le64(0))
  encoded = file.read_exact(signature.size + room - size, size) else fail Damage.bad_catalog
  if crc.crc32c(0, encoded) != trailer.load_le32(8) { fail Damage.bad_catalog }
  catalog = bytes.try_decode<Catalog>(encoded) else fail Damage.bad_catalog
  (catalog, room - size)
}

pub fn DenseMap.band_count(self) -> Size { layout.band_count(@tests.size) }

fn DenseMap.stored_band_bytes(self) -> Size {
  layout.band_bytes(@sources.total_lines) + layout.page_count(@sources.total_lines) * checksum_bytes
}

// Replaces the contents of `into` with a page of a band.
pub fn DenseMap.read_page(self, band: Size, page: Size, edit into: List<u8>) {
  require band < @band_count(), page < layout.page_count(@sources.total_lines)

  size = layout.page_size(@sources.total_lines, page)
  at = signature.size + band * @stored_band_bytes() + page * (layout.page_bytes + checksum_bytes)
  into.grow_to(size + checksum_bytes, 0)
  into.truncate(size + checksum_bytes)
  if @file.read_at(at, edit into) < into.size { fail Damage.wrong_size }

  number = band * layout.page_count(@sources.total_lines) + page
  if page_checksum(number, into[..size]) != into.load_le32(size) { fail Damage.bad_page }
  into.truncate(size)
}

// The page that was read last.
data Loaded { page: Size? = none, bytes: List<u8> = [] }

// Returns a band's rows for these files, which have to be in order.
pub fn DenseMap.read_rows(self, band: Size, files: [Size]) -> Slab {
  tests = min(@tests.size - band * block_tests, block_tests)
  var builders = List.filled(tests, CoverageBuilder()), rows = List.filled(tests, List<u32>())
  var loaded = Loaded {}
  for file in files {
    @read_edges(band, @sources.span(file), edit loaded, edit rows)
    for lane, edit edges in rows {
      if not edges.is_empty() { builders[lane].add(file, edges) }
      edges.clear()
    }
  }

  var whole = Slab { pages: [], bytes: [] }
  coverages = List.filled_by(tests, lane => builders[lane].finish())
  pages.each_slab(coverages, none, slab => { whole = slab })
  whole
}

// Adds the edges that each test has in a file, whose lines in the map are `whole`.
fn DenseMap.read_edges(self, band: Size, whole: Span, edit loaded: Loaded, edit rows: [List<u32>]) {
  whole.each_block((block, first, count) => {
    page = block / layout.page_blocks
    if loaded.page != page {
      @read_page(band, page, edit loaded.bytes)
      loaded.page = page
    }

    words = loaded.bytes[layout.offset_in_page(block)..][..block_bytes]
    add_runs(words, bit_run(first, count), block * block_lines - whole.start, edit rows)
  })
}

// Adds the runs under `mask` to each test's row. The block's first line is at `offset` in the file.
simd fn add_runs(block: [u8], mask: u64, offset: Int, edit rows: [List<u32>]) {
  require block.size == block_bytes

  var lanes = masks.bitmask_x64(lane => (block.load_le64(8 * lane) & mask) != 0)
  while masks.first_set_bit(lanes) < rows.size {
    lane = masks.first_set_bit(lanes)
    word = block.load_le64(8 * lane) & mask
    var starts = word & ~(word <<% 1), lasts = word & ~(word >> 1)
    while starts != 0 {
      (start, last) = (masks.first_set_bit(starts), masks.first_set_bit(lasts))
      runs.add_run(edit rows[lane], offset + start, offset + last + 1)
      (starts, lasts) = (masks.clear_first_set_bit(starts), masks.clear_first_set_bit(lasts))
    }

    lanes = masks.clear_first_set_bit(lanes)
  }
}
