// Refreshes a map with the tests that were rerun, and counts what that changes.
import ./bands { each_band }
import ./map_file { Destination, MapFile }
import ./pack { Sizes }
import ./pages { CoverageBuilder }
import ./rerun { Rerun }
import ./suite { Test }
import ./tally { Tally, tally }

// Saves the new map if `out` is given. That's a second pass, after every row has proved sound.
pub fn refresh(map: MapFile, rerun: Rerun, out: Path?) -> Tally {
  // A map with a version takes coverage only from a listing of that version.
  proved require if map.version is not none { rerun.version == map.version }

  counted = tally(map, rerun)
  if out is some(path) { save(map, rerun, path) }
  counted
}

// The tests are put into bands afresh, as `pack` would, but a kept test's rows are only copied.
fn save(map: MapFile, rerun: Rerun, out: Path) {
  pack.save(Destination { path: out }, map.version, map.sources, Sizes {}, add => {
    var builder = CoverageBuilder()
    each_band(map, band => {
      for seat in 0..band.tests {
        place = band.first_test + seat
        match rerun.fates[place] {
          :kept => {
            // allow(slow-guard): it's checked just once for each name
            kept = Test { name: map.tests.names.get(place), time: map.tests.times[place] }
            band.each_segment(seat, (segment, bytes) => builder.add_stored(segment, bytes))
            add(kept, builder.finish())
          }
          :replaced(nth) => add(rerun.listed[nth].recorded, rerun.listed[nth].coverage)
          :retired => {}
        }
      }
    })

    for listed in rerun.listed {
      if listed.is_added() { add(listed.recorded, listed.coverage) }
    }
  })
}
