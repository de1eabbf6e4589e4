// Puts together what comes of a map's parts: the areas that each test touches, and the new map.
import io
import ./area_set { AreaSet }
import ./carry_task { Task }
import ./carry_worker { Carried }
import ./damage { Damage }
import ./edit_file { EditFile }
import ./map_file { Contents, Destination, MapFile }
import ./page_copier { PageCopier }
import ./pages { band_tests }

// Returns each test's areas, and saves the new map if `out` is given. `fill` has to add what comes
// of each part, in order.
pub fn collect<E>(
  task: Task,
  out: Destination?,
  fill: fn(fn(Carried) fails Damage | io.Error) fails E | Damage | io.Error,
) -> List<AreaSet> {
  var touched = Touched {}
  if out is some(destination) {
    map_file.save(destination, (edit draft, add) => {
      var copier = PageCopier(task.map)
      fill(carried => {
        touched.add(task, carried)
        copier.replace(task.parts[carried.part], carried.slab, edit draft, add)
      })

      copier.finish(edit draft, add)
      new_contents(task.map, task.edits)
    })
  } else {
    fill(carried => touched.add(task, carried))
  }

  touched.go_to(task.map, task.map.bands.size)
  take touched.done
}

fn new_contents(map: MapFile, edits: EditFile) -> Contents {
  Contents {
    paths: map.sources.paths.text + edits.revision.created.text,
    lines: edits.revision.lines,
    tests: map.tests,
    band_sizes: map.bands.map(band => band.tests),
    version: edits.to,
  }
}

// The sets of the tests before `band`, and the sets that are growing for its seats.
type Touched {
  done: List<AreaSet> = [],
  band: Size = 0,
  seats: List<AreaSet> = List.filled(band_tests, AreaSet()),
}

fn Touched.add(edit self, task: Task, carried: Carried) {
  @go_to(task.map, task.parts[carried.part].band)
  for touch in carried.touches { @seats[touch.seat].add(touch.areas) }
}

fn Touched.go_to(edit self, map: MapFile, band: Size) {
  for passed in map.bands[@band..band] {
    for edit set in @seats[..passed.tests] { @done.push(set.drain()) }
  }

  @band = band
}
