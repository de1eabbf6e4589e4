// Reads a map a band at a time, on all cores, so that its rows can be taken a test at a time.
import cores
import io
import ./damage { Damage }
import ./map_file { MapFile, Part }
import ./pages { Lane, Segment, Slab }

const part_bytes = 256 << 10

// A part of a band in memory, with its segments in the order of their tests. A lane's are those
// from `starts[lane]` up to `starts[lane + 1]`, and their rows have `sizes[lane]` bytes.
data Loaded { slab: Slab, segments: List<Segment>, starts: List<Size>, sizes: List<Size> }

pub type Band { pub readonly first_test: Size, pub readonly tests: Size, parts: List<Loaded> }

pub fn each_band<E>(map: MapFile, visit: fn(Band) fails E | Damage | io.Error) {
  parts = map.parts(part_bytes, _ => true)
  var first_test: Size = 0, first_part: Size = 0
  for number, stored in map.bands {
    count = parts[first_part..].partition_point(part => part.band == number)
    loaded = cores.map(parts[first_part..first_part + count], part => load(map, part))
    visit(Band { first_test, tests: stored.tests, parts: loaded })
    first_test += stored.tests
    first_part += count
  }
}

// Returns the size of a test's rows.
pub fn Band.size_of(self, lane: Lane) -> Size { @parts.sum(part => part.sizes[lane]) }

// Calls `visit` with each of a test's segments in order, and the bytes that it's in.
pub inline fn Band.each_segment<E>(self, lane: Lane, visit: fn(Segment, [u8]) fails E) {
  for part in @parts {
    for segment in part.segments[part.starts[lane]..part.starts[lane + 1]] {
      visit(segment, part.slab.bytes)
    }
  }
}

fn load(map: MapFile, part: Part) -> Loaded {
  var slab = Slab {}
  map.read(part, _ => true, edit slab)
  tests = map.bands[part.band].tests
  var found = List<(Lane, Segment)>()
  var starts = List<Size>.filled(tests + 1, 0)
  var sizes = List<Size>.filled(tests, 0)
  for page in slab.pages {
    slab.each_segment(page, tests, map.sources.count(), (lane, segment) => {
      found.push((lane, segment))
      starts[lane] += 1
      sizes[lane] += segment.end - segment.start
    })
  }

  // This is a counting sort, which fills each lane's segments from the end.
  for lane in 0..tests { starts[lane + 1] += starts[lane] }
  var segments = found.map(entry => entry.1)
  for (lane, segment) in reverse found {
    starts[lane] -= 1
    segments[starts[lane]] = segment
  }

  Loaded { slab, segments, starts, sizes }
}
