// Carries a map across edits, and finds the changed areas that each test touches.
//
// Both come from one pass over the recorded map, since only that still has the removed lines. The
// pages with edited files are worked on by all cores, and in them only those files' rows are
// unpacked (see batch.stet). The other pages are copied, or left unread if there's no map to save.
import cores
import io
import ./area_set { AreaBits, AreaSet }
import ./batch { Batch, Found }
import ./blocks { block_tests }
import ./buffers { Buffer }
import ./damage { Damage }
import ./edit_file { EditFile }
import ./edits { Area, Revision }
import ./map_file { Contents, Destination, MapFile, Part }
import ./page_copier { PageCopier }
import ./pages { Lane, Page, Segment, Slab, SlabBuilder, band_tests, file_bit, group_files }
import ./plan { Plan }
import ./relay { Relay }
import ./runs { Row }

const part_bytes = 128 << 10
const parts_per_core = 4

// Which files of a group are edited, and the plan for each of those in order.
data Group { files: u32 = 0, plans: List<Plan> = [] }

// Areas that a test of the part's band touches.
data Touch { lane: u8, areas: AreaBits }

// What comes of the part with this number. If a map is being saved, the slab has the part's new
// pages, and one whose lines were all removed is empty.
data Carried { part: Size = 0, touches: List<Touch> = [], slab: Slab = Slab {} }

// All that the cores share.
data Task { map: read MapFile, areas: [Area], groups: List<Group>, parts: List<Part>, saves: Bool }

locked port Parts = Relay<Carried>

// Returns a set of areas for each of the map's tests, and saves the new map if `out` is given.
pub fn carry(map: MapFile, edits: EditFile, out: Path?) -> List<AreaSet> {
  // A map with a version is carried only across edits from that version, which name the next.
  proved require if map.version is not none { edits.from == map.version and edits.to is not none }

  // A list that changes no line and creates no file is carried only if it says so itself.
  proved require if edits.revision.areas.is_empty() and edits.revision.created.is_empty() {
    edits.says_unchanged or (edits.from is not none and edits.from == edits.to)
  }

  saves = out is not none
  groups = plan_groups(map, edits.revision)
  reads_all = saves and not map.can_copy_pages()
  parts = map.parts(part_bytes, group => reads_all or groups[group].files != 0)
  task = Task { map, areas: edits.revision.areas, groups, parts, saves }

  // With few pages to work on, most of the time goes to saving, which is faster outside a relay.
  if 4 * task.parts.sum(part => size_of(part.pages)) <= map.bands.sum(band => size_of(band.pages)) {
    destination = out.map(path => Destination { path, syncing: :in_background })
    return collect(task, edits, destination, add => task.run_in_rounds(add))
  }

  destination = out.map(path => Destination { path, syncing: :now_and_then })
  with Parts = relay.new(parts_per_core * cores.count(), Carried {}) {
    relay.run(
      Parts,
      task.parts.size,
      () => {
        var worker = Worker {}
        relay.each_job(Parts, (job, edit carried) => worker.run(task, job, edit carried))
      },
      () => collect(task, edits, destination, add => {
        var worker = Worker {}
        relay.each_result(
          Parts,
          (job, edit carried) => worker.run(task, job, edit carried),
          (edit carried) => add(carried),
        )
      }),
    )
  }
}

// A round's results are all held at once, so it's shorter if they have pages to save.
fn Task.run_in_rounds<E>(self, add: fn(Carried) fails E | Damage | io.Error) {
  numbers = List.filled_by(@parts.size, number => Size(number))
  for round in numbers.chunks(cores.count() * (if @saves { 2 } else { 8 })) {
    results = cores.map(round, number => {
      var worker = Worker {}, carried = Carried {}
      worker.run(self, number, edit carried)
      carried
    })

    for carried in results { add(carried) }
  }
}

fn size_of(listed: [Page]) -> Size { listed.sum(page => page.size()) }

// Created files have no rows, and so need no plan. Nor does any file if there are no tests.
fn plan_groups(map: MapFile, revision: Revision) -> List<Group> {
  (lines, areas) = (map.sources.lines, revision.areas[..])
  var groups = List.filled(lines.size.ceil_div(group_files), Group {}), first: Size = 0
  while first < areas.size {
    invariant first == 0 or first >= areas.size or areas[first - 1].file < areas[first].file

    file = areas[first].file
    end = first + (areas[first..].find_where(area => area.file != file) else areas.size - first)
    if file >= lines.size or map.tests.count() == 0 { break }
    edit group = groups[file / group_files]
    group.files |= file_bit(file)
    group.plans.push(Plan(areas, file, first, end, lines[file]))
    first = end
  }

  groups
}

// Gathers what comes of the parts, which `fill` adds in order.
fn collect<E>(
  task: Task,
  edits: EditFile,
  out: Destination?,
  fill: fn(fn(Carried) fails Damage | io.Error) fails E | Damage | io.Error,
) -> List<AreaSet> {
  map = task.map
  var touched = Touched {}
  if out is some(destination) {
    map_file.save(destination, (edit draft, add) => {
      var copier = PageCopier(map)
      fill(carried => {
        touched.add(task, carried)
        copier.replace(task.parts[carried.part], carried.slab, edit draft, add)
      })

      copier.finish(edit draft, add)
      paths = map.sources.paths.text + edits.revision.created.text
      band_sizes = map.bands.map(band => band.tests)
      Contents {
        paths,
        lines: edits.revision.lines,
        tests: map.tests,
        band_sizes,
        version: edits.to,
      }
    })
  } else {
    fill(carried => touched.add(task, carried))
  }

  touched.go_to(map, map.bands.size)
  take touched.done
}

// The sets of the tests before `band`, and the sets that are growing for its lanes.
type Touched {
  done: List<AreaSet> = [],
  band: Size = 0,
  lanes: List<AreaSet> = List.filled(band_tests, AreaSet()),
}

fn Touched.add(edit self, task: Task, carried: Carried) {
  @go_to(task.map, task.parts[carried.part].band)
  for touch in carried.touches { @lanes[touch.lane].add(touch.areas) }
}

fn Touched.go_to(edit self, map: MapFile, band: Size) {
  for passed in map.bands[@band..band] {
    for edit set in @lanes[..passed.tests] { @done.push(set.drain()) }
  }

  @band = band
}

// An edited file's row, which starts at `start` in its slab. `carried` is where its new version
// starts and ends in the worker's `rows`.
data Hit { lane: Lane, file: Size, start: Size, row: Row, carried: (Size, Size) = (0, 0) }

// A segment with hits, which are those up to `end_hit`. Its head starts at `head`.
data Edited { lane: Lane, head: Size, segment: Segment, end_hit: Size }

// The lists are about the page in hand. `by_file` has indexes of `hits`.
type Worker {
  slab: Slab = Slab {},
  batch: Batch = Batch(),
  edited: List<Edited> = [],
  hits: List<Hit> = [],
  by_file: List<List<Size>> = List.filled(group_files, []),
  rows: Buffer = Buffer {},
  found: List<Found> = [],
}

fn Worker.run(edit self, task: Task, number: Size, edit carried: Carried) {
  (map, groups, part) = (task.map, task.groups[..], task.parts[number])
  map.read(
    part,
    file => task.saves or (groups[file / group_files].files & file_bit(file)) != 0,
    edit @slab,
  )
  carried.part = number
  carried.touches.clear()
  if @slab.pages.all(page => groups[page.group].files == 0) {
    return swap(edit @slab, edit carried.slab)
  }

  slab = replace(edit @slab, Slab {})
  var builder = SlabBuilder(
    replace(edit carried.slab, Slab {}),
    if task.saves { slab.size() + slab.size() / 16 } else { 0 },
  )
  for page in slab.pages {
    group = groups[page.group]
    @find_hits(slab, page, map.bands[part.band].tests, map.sources.count(), group.files)
    @run_plans(slab.bytes, group, task, edit carried.touches)
    if task.saves { @rebuild(slab.bytes, page, edit builder) }
  }

  (carried.slab, @slab) = (builder.finish(), slab)
}

fn Worker.find_hits(edit self, slab: Slab, page: Page, tests: Size, files: Size, edited: u32) {
  @edited.clear()
  @hits.clear()
  var head = page.start
  slab.each_segment(page, tests, files, (lane, segment) => {
    if (segment.files & edited) != 0 {
      segment.each_row_up_to(
        segment.files & edited,
        slab.bytes,
        (file, start, row) => if (file_bit(file) & edited) != 0 {
          @by_file[file % group_files].push(@hits.size)
          @hits.push(Hit { lane, file, start, row })
        },
      )

      @edited.push(Edited { lane, head, segment, end_hit: @hits.size })
    }

    head = segment.end
  })
}

fn Worker.run_plans(edit self, bytes: [u8], group: Group, task: Task, edit touches: List<Touch>) {
  @rows.size = 0
  var files = group.files
  for file_plan in group.plans {
    edit of_file = @by_file[files.trailing_zeros()]
    for members in of_file.chunks(block_tests) {
      @batch.clear()
      for hit in members { @batch.add(@hits[hit].row, bytes, file_plan.old_lines) }
      @batch.run(file_plan, task.areas, task.saves, edit @found)
      for found in @found {
        touches.push(Touch { lane: u8(@hits[members[found.lane]].lane), areas: found.areas })
      }

      for nth, hit in members {
        start = @rows.size
        if @batch.carried(nth).size > 0 { runs.put(@batch.carried(nth), edit @rows) }
        @hits[hit].carried = (start, @rows.size)
      }
    }

    of_file.clear()
    files &= files - 1
  }
}

// Copies the page with the new rows in place of the hits. A row or a segment may have become empty.
fn Worker.rebuild(self, bytes: [u8], page: Page, edit builder: SlabBuilder) {
  var copied = page.start, first_hit: Size = 0
  for edited in @edited {
    hits = @hits[first_hit..edited.end_hit]
    var files = edited.segment.files, size = edited.segment.end - edited.segment.start
    for hit in hits {
      size += (hit.carried.1 - hit.carried.0) - (hit.row.end - hit.start)
      if hit.carried.0 == hit.carried.1 { files ^= file_bit(hit.file) }
    }

    builder.add(bytes[copied..edited.head])
    if files != 0 { builder.add_head(edited.lane, files, size) }
    copied = edited.segment.start
    for hit in hits {
      builder.add(bytes[copied..hit.start])
      builder.add(@rows.room[hit.carried.0..hit.carried.1])
      copied = hit.row.end
    }

    first_hit = edited.end_hit
  }

  builder.add(bytes[copied..page.end])
  builder.end_page(page.group)
}
