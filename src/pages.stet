// How a map's rows are arranged.
//
// The tests are cut into bands, and the files into groups. A page has the rows of one band for one
// group, and is what's read and checked. Rows without a bit aren't stored, and nor are pages
// without a row. A page has a segment for each test that ran any of its files, in order:
//
//   1 byte     the test's seat in the band
//   4 bytes    a bit for each file of the group that it ran
//   a varint   the size of the rows
//   the rows   one for each of those files, in order (see runs.stet)
import crc
import leb128
import masks
import ./buffers { Buffer, Edges }
import ./damage { Damage }
import ./runs { Row, Shape }
import ./spans { Span, max_lines }

pub const band_tests = 256
pub const group_files = 32

// A test's position in its band.
pub type Seat = Int where 0 <= it < band_tests

// One test's rows for one group, which are in some bytes from `start` up to `end`.
pub data Segment { group: Size, files: u32, start: Size, end: Size }

// Calls `visit` with each row's file.
pub inline fn Segment.each_file(self, visit: fn(Size)) {
  var files = u64(@files)
  while files != 0 {
    visit(@group * group_files + masks.first_set_bit(files))
    files = masks.clear_first_set_bit(files)
  }
}

// Calls `visit` with each row's file, where the row starts, and its head.
pub inline fn Segment.each_row<E>(self, bytes: [u8], visit: fn(Size, Size, Row) fails E | Damage) {
  @each_row_up_to(@files, bytes, visit)
}

// Does the same, but stops after the last of the `wanted` files.
pub inline fn Segment.each_row_up_to<E>(
  self,
  wanted: u32,
  bytes: [u8],
  visit: fn(Size, Size, Row) fails E | Damage,
) {
  var at = @start, files = u64(@files)
  while (files & u64(wanted)) != 0 {
    row = Row.at(bytes, at, @end)
    visit(@group * group_files + masks.first_set_bit(files), at, row)
    at = row.end
    files = masks.clear_first_set_bit(files)
  }

  if files == 0 and at != @end { fail Damage.bad_rows }
}

// Returns a file's bit in its group's segments.
pub fn file_bit(file: Size) -> u32 { u32(1) << (file % group_files) }

// A page, which is in its slab or its file from `start` up to `end`.
pub data Page { group: Size, start: Size, end: Size, checksum: u32 }

pub fn Page.size(self) -> Size { @end - @start }

// Some pages of one band, in order and end to end, and then at least `runs.padding`.
pub data Slab { pages: List<Page> = [], bytes: List<u8> = [] }

pub fn Slab.size(self) -> Size { @pages.last()?.end else 0 }

pub fn checksum(page: [u8]) -> u32 { crc.crc32c(0, page) }

// Calls `visit` for each segment of a page, whose band has `tests` tests, in a map of `files`
// files.
pub inline fn Slab.each_segment<E>(
  self,
  page: Page,
  tests: Size,
  files: Size,
  visit: fn(Seat, Segment) fails E | Damage,
) {
  bytes = @bytes[..page.end]
  files_in_group = min(files - page.group * group_files, group_files)
  var at: Int = page.start, first_free_seat = 0
  while at < bytes.size {
    seat = Int(bytes[at])
    ran = bytes.le32(at + 1) else fail Damage.bad_rows
    at += 5
    size = leb128.read(bytes, edit at) else fail Damage.bad_rows
    if not first_free_seat <= seat < tests { fail Damage.bad_rows }
    if ran.bit_width() > files_in_group or size > u64(bytes.size - at) { fail Damage.bad_rows }
    visit(seat, Segment { group: page.group, files: ran, start: at, end: at + Int(size) })
    at += Int(size)
    first_free_seat = seat + 1
  }
}

pub type SlabBuilder { pages: List<Page> = [], bytes: List<u8> = [], page_start: Size = 0 }

// Reuses the memory of a slab that's no longer needed.
pub fn SlabBuilder.new(take used: Slab = Slab {}, expected_bytes: Size = 0) -> SlabBuilder {
  used.pages.clear()
  used.bytes.clear()

  // Room that's never written takes no memory, and a slab that never grows leaves no garbage.
  used.bytes.reserve_exact(expected_bytes.round_up(256 << 10))
  SlabBuilder { pages: take used.pages, bytes: take used.bytes }
}

// Begins a segment, whose `size` bytes of rows have to be added next.
pub inline fn SlabBuilder.add_head(edit self, seat: Seat, files: u32, size: Size) {
  @bytes.push(u8(seat))
  @bytes.put_le32(files)
  leb128.put(edit @bytes, u64(size))
}

// Adds rows, or whole segments.
pub inline fn SlabBuilder.add(edit self, bytes: [u8]) { @bytes.extend(bytes) }

// Makes a page of what was added since the last one.
pub fn SlabBuilder.end_page(edit self, group: Size) {
  (start, end) = (@page_start, @bytes.size)
  @pages.push(Page { group, start, end, checksum: checksum(@bytes[start..]) })
  @page_start = end
}

pub fn SlabBuilder.finish(take self) -> Slab {
  @bytes.grow_by(runs.padding, 0)
  Slab { pages: take @pages, bytes: take @bytes }
}

// All the rows of one test, with a segment for each group that has any, in order. The rows are
// followed by `runs.padding`.
pub type Coverage { pub readonly segments: List<Segment>, pub readonly rows: List<u8> }

pub fn Coverage.size(self) -> Size { @rows.size - runs.padding }

// Gathers a test's rows, which may come in any order and name a file again.
pub type CoverageBuilder {
  segments: List<Segment> = [],
  rows: Buffer = Buffer {},
  tidy_size: Size = 0,
}

pub fn CoverageBuilder.new() -> CoverageBuilder { CoverageBuilder {} }

pub simd fn CoverageBuilder.add(edit self, file: Size, edges: Edges) {
  @add_shaped(file, edges, Shape.of(edges))
}

pub inline fn CoverageBuilder.add_shaped(edit self, file: Size, edges: Edges, shape: Shape) {
  (group, bit) = (file / group_files, file_bit(file))
  if @segments.last() is not some(last) or last.group != group or last.files >= bit {
    @add_segment(group)
  }

  shape.put(edges, edit @rows)
  edit segment = @segments[@segments.size - 1]
  segment.files |= bit
  segment.end = @rows.size
}

// Copies the rows of a segment that's in some other bytes.
pub fn CoverageBuilder.add_stored(edit self, segment: Segment, bytes: [u8]) {
  start = @rows.size
  @rows.add(bytes[segment.start..segment.end])
  @segments.push(Segment { ..segment, start, end: @rows.size })
}

fn CoverageBuilder.add_segment(edit self, group: Size) {
  // Rows that repeat are merged now and then, so that they can't fill the memory.
  if @rows.size > 2 * @tidy_size + (1 << 16) { @tidy() }
  @segments.push(Segment { group, files: 0, start: @rows.size, end: @rows.size })
}

// Returns the rows, and leaves the builder empty for the next test.
pub fn CoverageBuilder.finish(edit self) -> Coverage {
  @tidy()
  @rows.make_room(runs.padding)
  coverage = Coverage {
    segments: copy @segments,
    rows: copy @rows.room[..@rows.size + runs.padding],
  }

  @segments.clear()
  @rows.size = 0
  @tidy_size = 0
  coverage
}

// Leaves one segment for each group, in order.
fn CoverageBuilder.tidy(edit self) {
  if not @segments.is_sorted_by(segment => segment.group) {
    @segments.sort_by_int(segment => segment.group)
  }

  by_group = @segments.chunks_by(segment => segment.group)
  if by_group.size < @segments.size {
    @rows.make_room(runs.padding)
    var rows = Buffer {}
    rows.make_room(@rows.size)
    merged =
      by_group.map(same => merge(same, @rows.room, edit rows) catch _ { panic("we wrote them") })
    (@segments, @rows) = (merged, rows)
  }

  @tidy_size = @rows.size
}

// Where one file's row is.
data Place { file: Size, start: Size, row: Row }

// Appends one row for each file that any of a group's segments has, and returns their segment.
fn merge(segments: [Segment], rows: [u8], edit out: Buffer) -> Segment {
  var merged = Segment { ..segments[0], start: out.size }
  if segments.size == 1 {
    out.add(rows[segments[0].start..segments[0].end])
  } else {
    var places = List<Place>()
    for segment in segments {
      segment.each_row(rows, (file, start, row) => places.push(Place { file, start, row }))
      merged.files |= segment.files
    }

    places.sort_by(place => place.file)
    for same in places.chunks_by(place => place.file) { merge_rows(same, rows, edit out) }
  }

  Segment { ..merged, end: out.size }
}

fn merge_rows(places: [Place], rows: [u8], edit out: Buffer) {
  if places is [only] { return out.add(rows[only.start..only.row.end]) }
  var loose = List<Span>()
  for place in places {
    place.row.each_run(rows, max_lines, (start, end) => loose.push(Span { start, end }))
  }

  runs.put(runs.united(loose), edit out)
}

// A segment of a band's test, by its position in that test's coverage.
data Member { group: Size, seat: Seat, nth: u32 }

// Arranges a band's tests as pages, and passes them on in slabs of about `slab_bytes`, or else as
// one.
pub fn each_slab<E>(tests: [Coverage], slab_bytes: Size?, visit: fn(Slab) fails E) {
  require tests.size <= band_tests

  var members = List<Member>()
  members.reserve(tests.sum(coverage => coverage.segments.size))
  for seat, coverage in tests {
    for nth, segment in coverage.segments {
      members.push(Member { group: segment.group, seat, nth: u32(nth) })
    }
  }

  members.sort_by_int(member => member.group)
  var builder = SlabBuilder()
  for page in members.chunks_by(member => member.group) {
    for member in page {
      coverage = tests[member.seat]
      segment = coverage.segments[member.nth]
      builder.add_head(member.seat, segment.files, segment.end - segment.start)
      builder.add(coverage.rows[segment.start..segment.end])
    }

    builder.end_page(page[0].group)
    if slab_bytes is some(enough) and builder.bytes.size >= enough {
      slab = builder.finish()
      visit(slab)
      builder = SlabBuilder(slab)
    }
  }

  if not builder.pages.is_empty() { visit(builder.finish()) }
}
