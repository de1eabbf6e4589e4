import ./buffers { Buffer }
import ./model { row_of }
import ./spans { max_lines }

fn span_of(lines: [Int], position: Int) -> Span {
  if lines.is_empty() {
    Span.empty_at(position)
  } else {
    Span { start: lines[0], end: lines[0] + lines.size }
  }
}

// Returns each row's new edges, and the areas that it touches.
fn run_rows(rows: [List<u32>], areas: [Area], lines: Lines) -> List<(List<u32>, Set<Int>)> {
  var batch = Batch(), touched = List.filled(rows.size, Set<Int>())
  for edges in rows {
    var bytes = Buffer {}
    runs.put(Edges.of(edges), edit bytes)
    bytes.make_room(runs.padding)
    batch.add(Row.at(bytes.room, 0, bytes.size), bytes.room, lines)
  }

  var found = List<Found>()
  batch.run(Plan(areas, 0, 0, areas.size, lines), areas, true, edit found)
  for each in found {
    for k in 0..32 {
      if ((each.areas.bits >> k) & 1) == 1 { touched[each.lane].add(32 * Int(each.areas.word) + k) }
    }
  }

  List.filled_by(rows.size, lane => (copy batch.carried(lane).items(), touched[lane]))
}

// Compares the first file of a made-up project with the plain version.
fn check_against_model(project: model.Project) {
  plain_areas = project.areas().filter(area => area.file == 0)
  var areas = List<Area>(), growth = 0
  for area in plain_areas {
    at = area.neighbors[0] + 1
    areas.push(Area {
      file: 0,
      removed: span_of(area.removed, at),
      inserted: span_of(area.inserted, at + growth),
    })

    growth += area.inserted.size - area.removed.size
  }

  carried = project.carried()
  tests = List.filled_by(project.tests.size, n => n).filter(n => project.tests[n].ran[0].has(true))
  rows = tests.map(n => row_of(project.tests[n].ran[0]))
  for lane, (edges, touched) in run_rows(rows, areas, project.files[0].removed.size) {
    expect edges == row_of(carried.tests[tests[lane]].ran[0])
    for nth, area in plain_areas {
      expect touched.has(nth) == project.tests[tests[lane]].touches(area)
    }
  }
}

test "a short file's rows and areas match the plain version's" (seed: u32) {
  check_against_model(model.random_project(seed, max_file_lines: 150, tests: Int(seed % 65)))
}

test "so do those of a file of several windows" {
  set_time_limit(120s)
  check_against_model(model.random_project(each(0..40), max_file_lines: 3 * window_lines, tests: 3))
}

test "a run may end on the last line that there can be" {
  last = u32(max_lines)
  area = Area { file: 0, removed: Span { start: 0, end: 1 }, inserted: Span { start: 0, end: 1 } }
  expect run_rows([[0, last], [last - 1, last]], [area], max_lines)
    == [([1, last], Set.of([0])), ([last - 1, last], Set())]
}
