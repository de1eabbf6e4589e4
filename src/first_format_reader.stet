// Reads a map in the first format, which stored every bit. Nothing writes it any more. It has:
//
//   8 bytes   the signature
//   pages     every page of every band, in order, each followed by its checksum
//   catalog   the files and the tests, as a trailer (see trailer.stet)
//
// Its lines are numbered straight through the files. A band has 64 tests, and a block for every 64
// lines, which has a little-endian word for each test. A page has 256 blocks, or fewer at the end
// of a band. Its checksum is a CRC-32C that starts from the page's number in the file.
import bytes { Bytes }
import crc
import io
import masks
import ./blocks { bit_run, block_lines }
import ./pages { CoverageBuilder, Slab }
import ./runs
import ./sources { SourceFile, Sources }
import ./spans { Lines, Span }
import ./suite { Suite, Test }
import ./buffers { Edges }
import ./damage { Damage }
import ./trailer { signature_bytes }

pub const signature = "COVMAP1\n"
pub const band_tests = 64
const block_bytes = 512
const page_blocks = 256
const page_bytes = page_blocks * block_bytes
const checksum_bytes = 4

data Catalog { files: List<SourceFile>, tests: List<Test> }

Catalog is Bytes { is_saved = true }

fn band_bytes(lines: Lines) -> Size { lines.ceil_div(block_lines) * block_bytes }

fn page_count(lines: Lines) -> Size { band_bytes(lines).ceil_div(page_bytes) }

fn stored_band_bytes(lines: Lines) -> Size {
  band_bytes(lines) + page_count(lines) * checksum_bytes
}

// Where each file's lines are, and how many lines and tests there are in all.
pub type Layout { pub readonly spans: List<Span>, lines: Lines, tests: Size }

pub fn read_catalog(file: io.File) -> (Sources, Suite, Layout) {
  (encoded, pages_end) = trailer.read(file)
  Catalog { files, tests } = bytes.try_decode<Catalog>(encoded) else fail Damage.bad_trailer
  sources = Sources.of(files) catch _ { fail Damage.bad_trailer }
  size = tests.size.ceil_div(band_tests).checked_mul(stored_band_bytes(sources.total_lines))
  if size != pages_end - signature_bytes { fail Damage.wrong_size }

  var layout = Layout { spans: [], lines: 0, tests: tests.size }
  for count in sources.lines {
    layout.spans.push(Span { start: layout.lines, end: layout.lines + count })
    layout.lines += count
  }

  (sources, Suite.of(tests), layout)
}

// Reads one band of a map with this many lines, and keeps the page that it read last.
type BandReader { band: Size, lines: Lines, page: Size? = none, bytes: List<u8> = [] }

fn BandReader.load(edit self, file: io.File, page: Size) {
  if @page == page { return }
  size = min(page_bytes, band_bytes(@lines) - page * page_bytes)
  at = signature_bytes + @band * stored_band_bytes(@lines) + page * (page_bytes + checksum_bytes)
  @bytes.grow_to(size + checksum_bytes, 0)
  @bytes.truncate(size + checksum_bytes)
  if file.read_at(at, edit @bytes) < @bytes.size { fail Damage.wrong_size }

  number = @band * page_count(@lines) + page
  if crc.crc32c(u32.wrap(number), @bytes[..size]) != @bytes.load_le32(size) { fail Damage.bad_page }
  @page = page
}

// Returns a band's rows for these files, which have to be in order.
pub fn Layout.read_rows(self, file: io.File, band: Size, files: [Size]) -> Slab {
  tests = min(@tests - band * band_tests, band_tests)
  var builders = List.filled(tests, CoverageBuilder()), rows = List.filled(tests, Edges {})
  var reader = BandReader { band, lines: @lines }
  for index in files {
    reader.add_edges(file, @spans[index], edit rows)
    for lane, edit edges in rows {
      if edges.size > 0 { builders[lane].add(index, edges) }
      edges.size = 0
    }
  }

  var whole = Slab {}
  coverages = List.filled_by(tests, lane => builders[lane].finish())
  pages.each_slab(coverages, none, slab => { whole = copy slab })
  whole
}

// Adds the edges that each test has in a source file, whose lines in the map are `whole`.
fn BandReader.add_edges(edit self, file: io.File, whole: Span, edit rows: [Edges]) {
  whole.each_block((block, first, count) => {
    @load(file, block / page_blocks)
    words = @bytes[block % page_blocks * block_bytes..][..block_bytes]
    add_runs(words, bit_run(first, count), block * block_lines - whole.start, edit rows)
  })
}

// Adds the runs under `mask` to each test's row. The block's first line is at `offset` in the file.
simd fn add_runs(block: [u8], mask: u64, offset: Int, edit rows: [Edges]) {
  require block.size == block_bytes

  var lanes = masks.bitmask_x64(lane => (block.load_le64(8 * lane) & mask) != 0)
  while masks.first_set_bit(lanes) < rows.size {
    lane = masks.first_set_bit(lanes)
    word = block.load_le64(8 * lane) & mask
    var starts = word & ~(word <<% 1), lasts = word & ~(word >> 1)
    while starts != 0 {
      (start, last) = (masks.first_set_bit(starts), masks.first_set_bit(lasts))
      runs.add_run(edit rows[lane], offset + start, offset + last + 1)
      (starts, lasts) = (masks.clear_first_set_bit(starts), masks.clear_first_set_bit(lasts))
    }

    lanes = masks.clear_first_set_bit(lanes)
  }
}
