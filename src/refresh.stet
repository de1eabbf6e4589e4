// Refreshes a map with the tests that were rerun, and reports what that changes.
import io
import ./bands { each_band }
import ./line_set { count_lines }
import ./map_file { Destination, MapFile }
import ./pack { Sizes }
import ./pages { CoverageBuilder }
import ./rerun { Rerun }
import ./sources { Sources }
import ./spans { Span }
import ./suite { Test }
import ./tally { Tally, tally }

// Saves the new map if `out` is given. That's a second pass, after every row has proved sound.
pub fn refresh(map: MapFile, rerun: Rerun, out: Path?) -> Tally {
  // A map with a version takes coverage only from a listing of that version.
  proved require if map.version is not none { rerun.version == map.version }

  counted = tally(map, rerun)
  if out is some(path) { save(map, rerun, path) }
  counted
}

// The tests are put into bands afresh, as `pack` would, but a kept test's rows are only copied.
fn save(map: MapFile, rerun: Rerun, out: Path) {
  pack.save(Destination { path: out }, map.version, map.sources, Sizes {}, add => {
    var builder = CoverageBuilder()
    each_band(map, band => {
      for lane in 0..band.tests {
        place = band.first_test + lane
        match rerun.fates[place] {
          :kept => {
            // allow(slow-guard): it's checked just once for each name
            kept = Test { name: map.tests.names.get(place), time: map.tests.times[place] }
            band.each_segment(lane, (segment, bytes) => builder.add_stored(segment, bytes))
            add(kept, builder.finish())
          }
          :replaced(nth) => add(rerun.listed[nth].recorded, rerun.listed[nth].coverage)
          :retired => {}
        }
      }
    })

    for listed in rerun.listed {
      if listed.is_added() { add(listed.recorded, listed.coverage) }
    }
  })
}

pub fn report(sources: Sources, rerun: Rerun, counted: Tally, print: fn([u8]) fails io.Error) {
  for name in rerun.retired { print("retired {name}\n") }
  for listed in rerun.listed {
    print("{if listed.is_added() { "added" } else { "replaced" }} {listed.recorded.name}\n")
  }

  for omission in counted.omissions {
    print("dropped {sources.paths.get(omission.file)}: {omission.tests} of the replaced tests ")
    print("ran it, but the listing doesn't declare it\n")
  }

  for loss in counted.losses {
    print("lost {sources.paths.get(loss.file)}: {spans_text(loss.lines)}\n")
  }

  added = rerun.listed.count(listed => listed.is_added())
  kept = rerun.fates.count(fate => fate is :kept)
  (replaced, retired) = (rerun.listed.size - added, rerun.retired.size)
  lost = counted.losses.sum(loss => count_lines(loss.lines))
  print("tests: {replaced} replaced, {added} added, {retired} retired, {kept} kept\n")
  print("covered lines: {counted.covered} of {sources.total_lines}, ")
  print("with {counted.gained} gained and {lost} lost\n")
}

fn spans_text(row: [u32]) -> Text {
  row.chunks(2).map(run => Span { start: run[0], end: run[1] }.text()).join(",")
}
