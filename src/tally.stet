// Counts the lines that a refresh covers, gains and loses, and finds the files that it
// drops. It unpacks every row of the map, and so finds any damage.
//
// A line's fate depends on every test, but on no other file. So a job takes a few groups of files
// through all the bands, and only those files' lines are held at once.
import cores
import ./buffers { Edges }
import ./line_set { LineSet, compare, count_lines }
import ./map_file { MapFile, Part }
import ./pages { Segment, Slab, group_files }
import ./rerun { Rerun }

// A job has groups until their files and lines come to this many, so that its sets stay in cache.
const usual_job_size = 32 << 10

// The lost lines are a row's edges (see runs.stet).
pub data Loss { file: Size, lines: List<u32> }

// A file that the listing doesn't declare, though this many of the replaced tests ran it.
pub data DroppedFile { file: Size, tests: Size }

pub data Tally {
  covered: Size = 0,
  gained: Size = 0,
  losses: List<Loss> = [],
  dropped: List<DroppedFile> = [],
}

// The files from `first` up to `end`, with their pages in each band, and their segments in each
// listed test.
data Job { first: Size, end: Size, parts: List<Part> = [], listed: List<(Size, Segment)> = [] }

pub fn tally(map: MapFile, rerun: Rerun, job_size: Size = usual_job_size) -> Tally {
  var first_tests: List<Size> = [0]
  for number, band in map.bands { first_tests.push(first_tests[number] + band.tests) }

  var total = Tally {}
  jobs = jobs_of(map, rerun, job_size)
  for part in take cores.map(jobs, job => run(job, map, first_tests, rerun)) {
    total.covered += part.covered
    total.gained += part.gained
    total.losses.append(part.losses)
    total.dropped.append(part.dropped)
  }

  total
}

fn jobs_of(map: MapFile, rerun: Rerun, job_size: Size) -> List<Job> {
  var jobs = List<Job>(), job_of_group = List<Size>(), room = 0
  for group, files in map.sources.lines.chunks(group_files) {
    if room <= 0 {
      jobs.push(Job { first: group * group_files, end: group * group_files })
      room = job_size
    }

    jobs[jobs.size - 1].end += files.size
    job_of_group.push(jobs.size - 1)
    room -= files.sum(lines => lines + 1)
  }

  for number, band in map.bands {
    for same in band.pages.chunks_by(page => job_of_group[page.group]) {
      jobs[job_of_group[same[0].group]].parts.push(Part { band: number, pages: same })
    }
  }

  for nth, listed in rerun.listed {
    for segment in listed.coverage.segments {
      jobs[job_of_group[segment.group]].listed.push((nth, segment))
    }
  }

  jobs
}

// `first_tests` has the place of each band's first test. The outgoing tests are those that are
// replaced or retired.
fn run(job: Job, map: MapFile, first_tests: [Size], rerun: Rerun) -> Tally {
  var kept = Sets(map, job), outgoing = Sets(map, job), listed = Sets(map, job), slab = Slab {}
  var replaced_rows = List<Size>.filled(job.end - job.first, 0)
  for part in job.parts {
    map.read(part, _ => true, edit slab)
    fates = rerun.fates[first_tests[part.band]..first_tests[part.band + 1]]
    for page in slab.pages {
      slab.each_segment(page, fates.size, map.sources.count(), (seat, segment) => {
        edit sets = if fates[seat] is :kept { kept } else { outgoing }
        sets.add(segment, slab.bytes)
        if fates[seat] is :replaced(_) {
          segment.each_file(file => { replaced_rows[file - job.first] += 1 })
        }
      })
    }
  }

  for (nth, segment) in job.listed { listed.add(segment, rerun.listed[nth].coverage.rows) }

  var found = Tally {}
  for file in job.first..job.end {
    change = compare(kept.remove(file), outgoing.remove(file), listed.remove(file))
    found.covered += count_lines(change.covered)
    found.gained += count_lines(change.gained)
    if not change.lost.is_empty() { found.losses.push(Loss { file, lines: change.lost }) }

    tests = replaced_rows[file - job.first]
    if tests > 0 and not rerun.is_declared[file] { found.dropped.push(DroppedFile { file, tests }) }
  }

  found
}

// A set for each of a job's files. `edges` is scratch space.
type Sets { first: Size, by_file: List<LineSet>, edges: Edges = Edges {} }

fn Sets.new(map: MapFile, job: Job) -> Sets {
  by_file = map.sources.lines[job.first..job.end].map(lines => LineSet(lines))
  Sets { first: job.first, by_file }
}

simd fn Sets.add(edit self, segment: Segment, bytes: [u8]) {
  segment.each_row(bytes, (file, _, row) => {
    edit set = @by_file[file - @first]
    row.unpack(bytes, set.lines, edit @edges)
    set.add(@edges.items())
  })
}

fn Sets.remove(edit self, file: Size) -> LineSet {
  replace(edit @by_file[file - @first], LineSet(0))
}
