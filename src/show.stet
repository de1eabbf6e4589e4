// Prints a map as the listing that packs into it (see pack.stet), a band at a time.
import cores
import io
import ./map_file { MapFile, Part }
import ./pages { Segment, Slab }
import ./runs { Row }
import ./spans { Lines, Span }

const part_bytes = 256 << 10

// A job has tests until their rows come to this size. Their text is about seven times as large.
const job_bytes = 16 << 10

// A segment, and which of the band's slabs it's in.
data Source { slab: Size, segment: Segment }

// A band in memory, with each test's segments in order.
data Band { first_test: Size, slabs: List<Slab>, tests: List<List<Source>> }

// The lanes from `first` up to `end`, and the size of their rows.
data Job { first: Size, end: Size, bytes: Size }

pub fn show(map: MapFile) {
  var files = ""
  for file, lines in map.sources.lines { files.add("file {lines} {map.sources.paths.get(file)}\n") }
  print(files)

  parts = map.parts(part_bytes, _ => true)
  var first_test: Size = 0, first_part: Size = 0
  for number, stored in map.bands {
    count = parts[first_part..].partition_point(part => part.band == number)
    band = read_band(map, parts[first_part..first_part + count], first_test, stored.tests)
    _ = cores.fold(
      jobs_of(band),
      :in_order,
      0,
      job => text_of(map, band, job),
      (edit _, take text) => print(text),
    )
    first_test += stored.tests
    first_part += count
  }
}

fn print(text: [u8]) { io.with_stdout(add => add(text)) }

fn read_band(map: MapFile, parts: [Part], first_test: Size, tests: Size) -> Band {
  slabs = cores.map(parts, part => map.read(part, _ => true))
  var by_lane = List.filled(tests, List<Source>())
  for number, slab in slabs {
    for page in slab.pages {
      slab.each_segment(page, tests, map.sources.count(), (lane, segment) => {
        by_lane[lane].push(Source { slab: number, segment })
      })
    }
  }

  Band { first_test, slabs, tests: by_lane }
}

fn jobs_of(band: Band) -> List<Job> {
  var jobs = List<Job>(), job = Job { first: 0, end: 0, bytes: 0 }
  for sources in band.tests {
    job.end += 1
    job.bytes += sources.sum(source => source.segment.end - source.segment.start)
    if job.bytes >= job_bytes or job.end == band.tests.size {
      jobs.push(job)
      job = Job { first: job.end, end: job.end, bytes: 0 }
    }
  }

  jobs
}

fn text_of(map: MapFile, band: Band, job: Job) -> List<u8> {
  var out = Output { bytes: List.filled(7 * job.bytes, 0) }
  for lane in job.first..job.end {
    shown = band.first_test + lane
    out.add("test {map.tests.times[shown]} {map.tests.names.get(shown)}\n")
    for source in band.tests[lane] {
      out.add_segment(map, source.segment, band.slabs[source.slab].bytes)
    }
  }

  out.bytes.truncate(out.size)
  take out.bytes
}

// The text is the first `size` bytes. The rest is room, which may be written a word at a time.
type Output { bytes: List<u8>, size: Size = 0 }

inline fn Output.make_room(edit self, more: Size) {
  if @bytes.size < @size + more { @bytes.grow_to(@size + more + 4096, 0) }
}

inline fn Output.add(edit self, text: [u8]) {
  @make_room(text.size)
  @bytes[@size..@size + text.size].copy_from(text)
  @size += text.size
}

simd fn Output.add_segment(edit self, map: MapFile, segment: Segment, rows: [u8]) {
  segment.each_row(rows, (file, _, row) => {
    @add("ran ")
    lines = map.sources.lines[file]
    if lines < numerals.size {
      @add_short_spans(row, rows, lines)
    } else {
      @add_spans(row, rows, lines)
    }

    @bytes[@size - 1] = ' '
    @add(map.sources.paths.line(file))
  })
}

// Adds a row's spans, with a comma after each.
fn Output.add_spans(edit self, row: Row, rows: [u8], lines: Lines) {
  var text = ""
  row.each_run(rows, lines, (start, end) => {
    Span { start, end }.add_to(edit text)
    text.push(',')
  })

  @add(text)
}

// Each number's digits and a dash, with the count of its digits in the highest byte.
const numerals: List<u64> =
  List.filled_by(10_000, n => { "{n}-".bytes.load_le64_padded() | (u64("{n}".size) << 56) })

// Does the same for a file of up to 9,999 lines. A run of one line has its number written twice in
// the same place, which saves a branch that can't be predicted.
inline fn Output.add_short_spans(edit self, row: Row, rows: [u8], lines: Lines) {
  require lines < numerals.size

  @make_room(10 * min(row.count, lines) + 16)
  edit room = @bytes[@size..]
  var at: Size = 0
  row.each_run(rows, lines, (start, end) => {
    (first, last) = (numerals[start + 1], numerals[end])
    room.store_le64(at, first)
    at += Int(end - start > 1) * (Int(first >> 56) + 1)
    room.store_le64(at, last)
    at += Int(last >> 56) + 1
    room[at - 1] = ','
  })

  @size += at
}
