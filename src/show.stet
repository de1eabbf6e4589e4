// Prints a map as the listing that packs into it (see pack.stet), a band at a time.
import cores
import io
import ./buffers { Buffer, Edges }
import ./map_file { MapFile, Part }
import ./pages { Segment, Slab }
import ./spans { Span }

const part_bytes = 256 << 10

// A job has tests until their rows come to this size. Their text is about seven times as large.
const job_bytes = 16 << 10

// A segment, and which of the band's slabs it's in.
data Source { slab: Size, segment: Segment }

// A band in memory, with each test's segments in order.
data Band { first_test: Size, slabs: List<Slab>, tests: List<List<Source>> }

// The lanes from `first` up to `end`, and the size of their rows.
data Job { first: Size, end: Size, bytes: Size }

pub fn show(map: MapFile) {
  var files = ""
  for file, lines in map.sources.lines { files.add("file {lines} {map.sources.paths.get(file)}\n") }
  print(files)

  parts = map.parts(part_bytes, _ => true)
  var first_test: Size = 0, first_part: Size = 0
  for number, stored in map.bands {
    count = parts[first_part..].partition_point(part => part.band == number)
    band = read_band(map, parts[first_part..first_part + count], first_test, stored.tests)
    _ = cores.fold(
      jobs_of(band),
      :in_order,
      0,
      job => text_of(map, band, job),
      (edit _, take text) => print(text),
    )
    first_test += stored.tests
    first_part += count
  }
}

fn print(text: [u8]) { io.with_stdout(add => add(text)) }

fn read_band(map: MapFile, parts: [Part], first_test: Size, tests: Size) -> Band {
  slabs = cores.map(parts, part => map.read(part, _ => true))
  var by_lane = List.filled(tests, List<Source>())
  for number, slab in slabs {
    for page in slab.pages {
      slab.each_segment(page, tests, map.sources.count(), (lane, segment) => {
        by_lane[lane].push(Source { slab: number, segment })
      })
    }
  }

  Band { first_test, slabs, tests: by_lane }
}

fn jobs_of(band: Band) -> List<Job> {
  var jobs = List<Job>(), job = Job { first: 0, end: 0, bytes: 0 }
  for sources in band.tests {
    job.end += 1
    job.bytes += sources.sum(source => source.segment.end - source.segment.start)
    if job.bytes >= job_bytes or job.end == band.tests.size {
      jobs.push(job)
      job = Job { first: job.end, end: job.end, bytes: 0 }
    }
  }

  jobs
}

fn text_of(map: MapFile, band: Band, job: Job) -> List<u8> {
  var out = Buffer { room: List.filled(7 * job.bytes, 0) }, edges = Edges {}
  for lane in job.first..job.end {
    shown = band.first_test + lane
    out.add("test {map.tests.times[shown]} {map.tests.names.get(shown)}\n")
    for source in band.tests[lane] {
      add_segment(map, source.segment, band.slabs[source.slab].bytes, edit edges, edit out)
    }
  }

  out.room.truncate(out.size)
  take out.room
}

// `edges` is scratch space.
simd fn add_segment(
  map: MapFile,
  segment: Segment,
  rows: [u8],
  edit edges: Edges,
  edit out: Buffer,
) {
  segment.each_row(rows, (file, _, row) => {
    lines = map.sources.lines[file]
    row.unpack(rows, lines, edit edges)
    out.add("ran ")
    if lines < numerals.size {
      add_short_spans(edges.items(), edit out)
    } else {
      add_spans(edges.items(), edit out)
    }

    out.room[out.size - 1] = ' '
    out.add(map.sources.paths.line(file))
  })
}

// Adds a row's spans, with a comma after each.
fn add_spans(edges: [u32], edit out: Buffer) {
  var text = ""
  for run in edges.chunks(2) {
    Span { start: run[0], end: run[1] }.add_to(edit text)
    text.push(',')
  }

  out.add(text)
}

// Each number's digits and a dash, with the count of its digits in the highest byte.
const numerals: List<u64> =
  List.filled_by(10_000, n => { "{n}-".bytes.load_le64_padded() | (u64("{n}".size) << 56) })

// Does the same for a file of up to 9,999 lines. A run of one line has its number written twice in
// the same place, which saves a branch that can't be predicted.
inline fn add_short_spans(edges: [u32], edit out: Buffer) {
  out.make_room(5 * edges.size + 16)
  edit room = out.room[out.size..]
  var at: Size = 0
  for run in 0..edges.size / 2 {
    (start, end) = (Int(edges[2 * run]), Int(edges[2 * run + 1]))
    (first, last) = (numerals[start + 1], numerals[end])
    room.store_le64(at, first)
    at += Int(end - start > 1) * (Int(first >> 56) + 1)
    room.store_le64(at, last)
    at += Int(last >> 56) + 1
    room[at - 1] = ','
  }

  out.size += at
}
