// Carries a map across edits, and finds the changed areas that each test touches.
//
// Both come from one pass over the recorded map, since only that still has the removed lines. The
// map is cut into parts (carry_task.stet), which this module shares out among the cores. Each
// part's rows are rewritten (carry_worker.stet), and the results are put together in order
// (carry_results.stet).
import cores
import ./area_set { AreaSet }
import ./carry_results { collect }
import ./carry_task { Task }
import ./carry_worker { Carried, Worker }
import ./edit_file { EditFile }
import ./map_file { Destination, MapFile }
import ./pages { Page }
import ./relay { Relay }

// The parts are few if they have no more than one in this many of the map's bytes.
const few_parts_one_in = 4

// How many parts each core may have in hand. A round's results are all held at once, so it's
// shorter if they have pages to save.
const relay_parts_per_core = 4
const round_parts_per_core = 8
const saving_round_parts_per_core = 2

locked port Parts = Relay<Carried>

// Returns a set of areas for each of the map's tests, and saves the new map if `out` is given.
pub fn carry(map: MapFile, edits: EditFile, out: Path?) -> List<AreaSet> {
  // A map with a version is carried only across edits from that version, which name the next.
  proved require if map.version is not none { edits.from == map.version and edits.to is not none }

  // A list that changes no line and creates no file is carried only if it says so itself.
  proved require if edits.revision.areas.is_empty() and edits.revision.created.is_empty() {
    edits.says_unchanged or (edits.from is not none and edits.from == edits.to)
  }

  task = Task(map, edits, saves: out is not none)
  if has_few_parts(task) { carry_in_rounds(task, out) } else { carry_in_relay(task, out) }
}

fn has_few_parts(task: Task) -> Bool {
  in_parts = task.parts.sum(part => size_of(part.pages))
  few_parts_one_in * in_parts <= task.map.bands.sum(band => size_of(band.pages))
}

fn size_of(listed: [Page]) -> Size { listed.sum(page => page.size()) }

// The cores work on a round of parts, and then wait while its results are taken. That suits few
// parts, where most of the time goes to saving, which is faster outside a relay.
fn carry_in_rounds(task: Task, out: Path?) -> List<AreaSet> {
  per_core = if task.saves { saving_round_parts_per_core } else { round_parts_per_core }
  numbers = List.filled_by(task.parts.size, number => Size(number))
  collect(task, out.map(path => Destination { path, syncing: :in_background }), add => {
    for round in numbers.chunks(per_core * cores.count()) {
      results = cores.map(round, number => {
        var worker = Worker(), carried = Carried {}
        worker.run(task, number, edit carried)
        carried
      })

      for carried in results { add(carried) }
    }
  })
}

// One core takes the results while the others work ahead.
fn carry_in_relay(task: Task, out: Path?) -> List<AreaSet> {
  destination = out.map(path => Destination { path, syncing: :now_and_then })
  with Parts = relay.new(relay_parts_per_core * cores.count(), Carried {}) {
    relay.run(
      Parts,
      task.parts.size,
      () => {
        var worker = Worker()
        relay.each_job(Parts, (number, edit carried) => worker.run(task, number, edit carried))
      },
      () => collect(task, destination, add => {
        var worker = Worker()
        relay.each_result(
          Parts,
          (number, edit carried) => worker.run(task, number, edit carried),
          (edit carried) => add(carried),
        )
      }),
    )
  }
}
