// Rewrites the rows in a part of a map, and finds the changed areas that they touch. Only the
// edited files' rows are unpacked (see batch.stet).
import ./area_set { AreaBits }
import ./batch { Batch, Found }
import ./blocks { block_tests }
import ./buffers { Buffer }
import ./carry_task { Group, Task }
import ./pages { Seat, Page, Segment, Slab, SlabBuilder, file_bit, group_files }
import ./runs { Row }

// Areas that a test of the part's band touches.
pub data Touch { seat: u8, areas: AreaBits }

// What comes of the part with this number. If a map is being saved, the slab has the part's new
// pages, and one whose lines were all removed is empty.
pub data Carried { part: Size = 0, touches: List<Touch> = [], slab: Slab = Slab {} }

// An edited file's row, which starts at `start` in its slab. `carried` is where its new version
// starts and ends in the worker's `rows`.
data Hit { seat: Seat, file: Size, start: Size, row: Row, carried: (Size, Size) = (0, 0) }

// A segment with hits, which are those up to `end_hit`. Its head starts at `head`.
data Edited { seat: Seat, head: Size, segment: Segment, end_hit: Size }

// The lists are about the page in hand. `by_file` has indexes of `hits`.
pub type Worker {
  slab: Slab = Slab {},
  batch: Batch = Batch(),
  edited: List<Edited> = [],
  hits: List<Hit> = [],
  by_file: List<List<Size>> = List.filled(group_files, []),
  rows: Buffer = Buffer {},
  found: List<Found> = [],
}

pub fn Worker.new() -> Worker { Worker {} }

pub fn Worker.run(edit self, task: Task, number: Size, edit carried: Carried) {
  (map, groups, part) = (task.map, task.groups[..], task.parts[number])
  map.read(
    part,
    file => task.saves or (groups[file / group_files].files & file_bit(file)) != 0,
    edit @slab,
  )
  carried.part = number
  carried.touches.clear()
  if @slab.pages.all(page => groups[page.group].files == 0) {
    return swap(edit @slab, edit carried.slab)
  }

  slab = replace(edit @slab, Slab {})
  var builder = SlabBuilder(
    replace(edit carried.slab, Slab {}),
    if task.saves { slab.size() + slab.size() / 16 } else { 0 },
  )
  for page in slab.pages {
    group = groups[page.group]
    @find_hits(slab, page, map.bands[part.band].tests, map.sources.count(), group.files)
    @run_plans(slab.bytes, group, task, edit carried.touches)
    if task.saves { @rebuild(slab.bytes, page, edit builder) }
  }

  (carried.slab, @slab) = (builder.finish(), slab)
}

fn Worker.find_hits(edit self, slab: Slab, page: Page, tests: Size, files: Size, edited: u32) {
  @edited.clear()
  @hits.clear()
  var head = page.start
  slab.each_segment(page, tests, files, (seat, segment) => {
    if (segment.files & edited) != 0 {
      segment.each_row_up_to(
        segment.files & edited,
        slab.bytes,
        (file, start, row) => if (file_bit(file) & edited) != 0 {
          @by_file[file % group_files].push(@hits.size)
          @hits.push(Hit { seat, file, start, row })
        },
      )

      @edited.push(Edited { seat, head, segment, end_hit: @hits.size })
    }

    head = segment.end
  })
}

fn Worker.run_plans(edit self, bytes: [u8], group: Group, task: Task, edit touches: List<Touch>) {
  @rows.size = 0
  var files = group.files
  for file_plan in group.plans {
    edit of_file = @by_file[files.trailing_zeros()]
    for members in of_file.chunks(block_tests) {
      @batch.clear()
      for hit in members { @batch.add(@hits[hit].row, bytes, file_plan.old_lines) }
      @batch.run(file_plan, task.edits.revision.areas, task.saves, edit @found)
      for found in @found {
        touches.push(Touch { seat: u8(@hits[members[found.lane]].seat), areas: found.areas })
      }

      for nth, hit in members {
        start = @rows.size
        if @batch.carried(nth).size > 0 { runs.put(@batch.carried(nth), edit @rows) }
        @hits[hit].carried = (start, @rows.size)
      }
    }

    of_file.clear()
    files &= files - 1
  }
}

// Copies the page with the new rows in place of the hits. A row or a segment may have become empty.
fn Worker.rebuild(self, bytes: [u8], page: Page, edit builder: SlabBuilder) {
  var copied = page.start, first_hit: Size = 0
  for edited in @edited {
    hits = @hits[first_hit..edited.end_hit]
    var files = edited.segment.files, size = edited.segment.end - edited.segment.start
    for hit in hits {
      size += (hit.carried.1 - hit.carried.0) - (hit.row.end - hit.start)
      if hit.carried.0 == hit.carried.1 { files ^= file_bit(hit.file) }
    }

    builder.add(bytes[copied..edited.head])
    if files != 0 { builder.add_head(edited.seat, files, size) }
    copied = edited.segment.start
    for hit in hits {
      builder.add(bytes[copied..hit.start])
      builder.add(@rows.room[hit.carried.0..hit.carried.1])
      copied = hit.row.end
    }

    first_hit = edited.end_hit
  }

  builder.add(bytes[copied..page.end])
  builder.end_page(page.group)
}
