// Prints a map as the listing that packs into it (see listing.stet), a band at a time.
import cores
import io
import ./bands { LoadedBand, each_band }
import ./buffers { Buffer, Edges }
import ./map_file { MapFile }
import ./pages { Segment, group_files }
import ./relay { Relay }
import ./spans { Span }

// A job has tests until their rows come to this size. Their text is about seven times as large.
const job_bytes = 16 << 10
const jobs_per_core = 2

locked port Texts = Relay<Buffer>

// The seats from `first` up to `end`, and the size of their rows.
data Job { first: Size, end: Size, bytes: Size }

// The start of a listing with no version is a listing too, and a pipe carries no exit code. So
// after a failure the output finishes with this, which no listing may have.
const incomplete = "incomplete listing: the rest of the map couldn't be shown\n"

pub fn show(map: MapFile) {
  print_listing(map) catch failure {
    // Unlike `print`, this can't end the program if the reader has gone, and so hide the failure.
    io.write_stdout(incomplete) catch _ {}
    fail failure
  }
}

fn print_listing(map: MapFile) {
  if map.version is some(name) { print("version {name}\n") }
  var files = ""
  for file, lines in map.sources.lines { files.add("file {lines} {map.sources.paths.get(file)}\n") }
  print(files)

  with Texts = relay.new(jobs_per_core * cores.count(), Buffer {}) {
    each_band(map, band => show_band(map, band))
  }

  if map.version is not none { print("end\n") }
}

fn show_band(map: MapFile, band: LoadedBand) {
  jobs = jobs_of(band)
  _ = relay.run(
    Texts,
    jobs.size,
    () => relay.each_job(Texts, (job, edit text) => write_tests(map, band, jobs[job], edit text)),
    () => relay.each_result(
      Texts,
      (job, edit text) => write_tests(map, band, jobs[job], edit text),
      (edit text) => print(text.items()),
    ),
  )
}

fn print(text: [u8]) { io.with_stdout(add => add(text)) }

fn jobs_of(band: LoadedBand) -> List<Job> {
  var jobs = List<Job>(), job = Job { first: 0, end: 0, bytes: 0 }
  for seat in 0..band.tests {
    job.end += 1
    job.bytes += band.size_of(seat)
    if job.bytes >= job_bytes or job.end == band.tests {
      jobs.push(job)
      job = Job { first: job.end, end: job.end, bytes: 0 }
    }
  }

  jobs
}

fn write_tests(map: MapFile, band: LoadedBand, job: Job, edit out: Buffer) {
  out.size = 0
  out.make_room(7 * job.bytes)
  var rows = List.filled(group_files, Unpacked {})
  for seat in job.first..job.end {
    shown = band.first_test + seat
    out.add("test {map.tests.times[shown]} {map.tests.names.get(shown)}\n")
    band.each_segment(
      seat,
      (segment, bytes) => add_segment(map, segment, bytes, edit rows, edit out),
    )
  }
}

data Unpacked { file: Size = 0, edges: Edges = Edges {} }

// `rows` is scratch space. They're all unpacked first, so that the text never waits for one.
simd fn add_segment(
  map: MapFile,
  segment: Segment,
  bytes: [u8],
  edit rows: [Unpacked],
  edit out: Buffer,
) {
  var count: Size = 0
  segment.each_row(bytes, (file, _, row) => {
    rows[count].file = file
    row.unpack(bytes, map.sources.lines[file], edit rows[count].edges)
    count += 1
  })

  for row in rows[..count] {
    edges = row.edges.items()
    out.add("ran ")
    if edges[edges.size - 1] < numerals.size {
      add_short_spans(edges, edit out)
    } else {
      add_spans(edges, edit out)
    }

    out.room[out.size - 1] = ' '
    out.add(map.sources.paths.line(row.file))
  }
}

// Adds a row's spans, with a comma after each.
fn add_spans(edges: [u32], edit out: Buffer) {
  var text = ""
  for run in edges.chunks(2) {
    Span { start: run[0], end: run[1] }.add_to(edit text)
    text.push(',')
  }

  out.add(text)
}

// Each number's digits and a comma, with the count of those bytes in the highest.
const numerals: List<u64> =
  List.filled_by(10_000, n => { "{n},".bytes.load_le64_padded() | (u64("{n},".size) << 56) })

// Does the same for lines up to 9,999. A run of one line has its number written twice in the same
// place, which saves a branch that can't be predicted.
inline fn add_short_spans(edges: [u32], edit out: Buffer) {
  out.make_room(5 * edges.size + 16)
  edit room = out.room[out.size..]
  var at: Size = 0
  for run in 0..edges.size / 2 {
    (first, last) = (numerals[edges[2 * run] + 1], numerals[edges[2 * run + 1]])
    (first_size, last_size) = (Int(first >> 56), Int(last >> 56))
    edit span = room[at..at + 16]
    span.store_le64(0, first)
    span[(first_size - 1) & 7] = '-'
    skipped = first_size * Int(first != last)
    span.store_le64(skipped & 7, last)
    at += skipped + last_size
  }

  out.size += at
}
