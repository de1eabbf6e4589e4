// A map as text, which is how recorded coverage comes in and how a map is shown:
//
//   file 120 src/brake.c      a file and its number of lines. These all come first
//   test 90s cold start       a test and its running time
//   ran 1-10,15 src/brake.c   lines that the test above ran
import io
import masks
import ./blocks { bit_run, block_bytes, block_lines, block_tests }
import ./layout
import ./dense_map { Catalog, DenseMap, Test }
import ./sources { SourceFile, Sources }
import ./spans { Span }
import ./syntax { Entry }

// Turns a listing into pages, keeping one band in memory.
pub type Packer {
  sources: Sources = Sources(),
  tests: List<Test> = [],
  test_names: Set<Text> = Set(),
  band: List<u8> = [],
}

pub fn Packer.new() -> Packer { Packer {} }

pub fn Packer.add(edit self, entry: Entry, add_page: fn([u8]) fails io.Error) {
  match entry.keyword {
    "file" => @add_file(entry)
    "test" => @add_test(entry, add_page)
    "ran" => @add_lines(entry)
    else => fail entry.mistake("expected file, test or ran, but found {entry.keyword}")
  }
}

pub fn Packer.finish(edit self, add_page: fn([u8]) fails io.Error) -> Catalog {
  @write_band(add_page)
  Catalog { files: @sources.files, tests: @tests }
}

fn Packer.add_file(edit self, entry: Entry) {
  if not @tests.is_empty() {
    fail entry.mistake("every file has to come before the first test")
  }

  file = SourceFile { path: entry.new_name(), lines: entry.line_count() }
  @sources.add(file) catch refusal { fail entry.mistake(refusal.text()) }
}

fn Packer.add_test(edit self, entry: Entry, add_page: fn([u8]) fails io.Error) {
  added = Test { name: entry.new_name(), time: entry.run_time() }
  if not @test_names.add(added.name) {
    fail entry.mistake("there's already a test named {added.name}")
  }

  if @tests.size % block_tests == 0 {
    @write_band(add_page)
    @band.grow_to(layout.band_bytes(@sources.total_lines), 0)
  }

  @tests.push(added)
}

fn Packer.add_lines(edit self, entry: Entry) {
  if @tests.is_empty() { fail entry.mistake("`ran` has to come after a test") }
  file = @sources.find(entry.name) else fail entry.mistake("there's no file named {entry.name}")
  whole = @sources.span(file)
  lane = (@tests.size - 1) % block_tests
  entry.each_span(span => {
    if span.end > whole.size() {
      fail entry.mistake("{entry.name} has no line {span.end}, since it has {whole.size()}")
    }

    span.shifted(whole.start).each_block((block, first, count) => {
      at = block * block_bytes + 8 * lane
      @band.store_le64(at, @band.load_le64(at) | bit_run(first, count))
    })
  })
}

// The band is empty until the first test.
fn Packer.write_band(edit self, add_page: fn([u8]) fails io.Error) {
  for page in @band.chunks(layout.page_bytes) { add_page(page) }
  @band.clear()
}

// Writes the listing that packs into this map.
pub fn show(map: DenseMap, print: fn([u8]) fails io.Error) {
  for file in map.sources.files { print("file {file.lines} {file.path}\n") }
  for band in 0..map.band_count() {
    rows = read_rows(map, band)
    for lane, shown in map.tests[band * block_tests..].first_items(block_tests) {
      print("test {shown.time} {shown.name}\n")
      print(lines_ran(rows[lane], map.sources))
    }
  }
}

// Returns a row of words for each test of a band.
fn read_rows(map: DenseMap, band: Size) -> List<List<u64>> {
  var rows = List.filled(block_tests, List<u64>()), buffer = List<u8>()
  for page in 0..layout.page_count(map.sources.total_lines) {
    map.read_page(band, page, edit buffer)
    for lane in 0..block_tests {
      for at in 8 * lane..buffer.size by block_bytes { rows[lane].push(buffer.load_le64(at)) }
    }
  }

  rows
}

// Returns a `ran` line for each file in which the row has a bit.
fn lines_ran(row: [u64], sources: Sources) -> Text {
  var text = "", start = find_bit(row, true, 0, sources.total_lines)
  while start < sources.total_lines {
    file = sources.file_at(start)
    whole = sources.span(file)
    var separator = "ran "
    while start < whole.end {
      end = find_bit(row, false, start, whole.end)
      text.add("{separator}{Span { start, end }.shifted(-whole.start)}")
      separator = ","
      start = find_bit(row, true, end, sources.total_lines)
    }

    text.add(" {sources.files[file].path}\n")
  }

  text
}

// Returns the first position from `start` on whose bit is as wanted, or `end` if none comes before.
fn find_bit(row: [u64], is_set: Bool, start: Size, end: Size) -> Size {
  var at = start
  while at < end {
    word = if is_set { row[at / block_lines] } else { ~row[at / block_lines] }
    rest = word >> (at % block_lines)
    if rest != 0 { return min(at + masks.first_set_bit(rest), end) }
    at += block_lines - at % block_lines
  }

  end
}
