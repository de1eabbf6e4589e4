// Reads a map a band at a time, on all cores, so that its rows can be taken a test at a time.
import cores
import io
import ./damage { Damage }
import ./map_file { MapFile, Part }
import ./pages { Seat, Segment, Slab }

const part_bytes = 256 << 10

// A part of a band in memory, with its segments in the order of their tests. A seat's are those
// from `starts[seat]` up to `starts[seat + 1]`, and their rows have `sizes[seat]` bytes.
data LoadedPart { slab: Slab, segments: List<Segment>, starts: List<Size>, sizes: List<Size> }

pub type LoadedBand {
  pub readonly first_test: Size,
  pub readonly tests: Size,
  parts: List<LoadedPart>,
}

pub fn each_band<E>(map: MapFile, visit: fn(LoadedBand) fails E | Damage | io.Error) {
  parts = map.parts(part_bytes, _ => true)
  var first_test: Size = 0, first_part: Size = 0
  for number, stored in map.bands {
    count = parts[first_part..].partition_point(part => part.band == number)
    loaded = cores.map(parts[first_part..first_part + count], part => load(map, part))
    visit(LoadedBand { first_test, tests: stored.tests, parts: loaded })
    first_test += stored.tests
    first_part += count
  }
}

// Returns the size of a test's rows.
pub fn LoadedBand.size_of(self, seat: Seat) -> Size { @parts.sum(part => part.sizes[seat]) }

// Calls `visit` with each of a test's segments in order, and the bytes that it's in.
pub inline fn LoadedBand.each_segment<E>(self, seat: Seat, visit: fn(Segment, [u8]) fails E) {
  for part in @parts {
    for segment in part.segments[part.starts[seat]..part.starts[seat + 1]] {
      visit(segment, part.slab.bytes)
    }
  }
}

fn load(map: MapFile, part: Part) -> LoadedPart {
  var slab = Slab {}
  map.read(part, _ => true, edit slab)
  tests = map.bands[part.band].tests
  var found = List<(Seat, Segment)>()
  var starts = List<Size>.filled(tests + 1, 0)
  var sizes = List<Size>.filled(tests, 0)
  for page in slab.pages {
    slab.each_segment(page, tests, map.sources.count(), (seat, segment) => {
      found.push((seat, segment))
      starts[seat] += 1
      sizes[seat] += segment.end - segment.start
    })
  }

  // This is a counting sort, which fills each seat's segments from the end.
  for seat in 0..tests { starts[seat + 1] += starts[seat] }
  var segments = found.map(entry => entry.1)
  for (seat, segment) in reverse found {
    starts[seat] -= 1
    segments[starts[seat]] = segment
  }

  LoadedPart { slab, segments, starts, sizes }
}
