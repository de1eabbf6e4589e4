// Runs a file's plan on a batch of up to 64 of its rows.
//
// Each window is laid out as blocks, with a lane for each row. Transposing a block gives the rows
// that ran each line, and so the rows for each area. Transposing those gives the areas for each
// row. Then the removed lines are compacted out, and the rest are expanded around the inserted
// lines, which get zeros. That's why an inserted line is never covered.
import ./area_set { AreaBits }
import ./blocks { Block, Lane, Tests, block_lines, block_tests }
import ./buffers { Edges }
import ./edits { Area }
import ./plan { Plan, Window, window_blocks, window_lines, witness_lines }
import ./runs { Row }
import ./spans { Lines, Span }

// A row's edges before and after the edits. Those before `next` are in stretches that are done.
type Track { edges: Edges = Edges {}, next: Size = 0, carried: Edges = Edges {} }

// The buffers are kept from one batch to the next.
pub type Batch {
  size: Tests = 0,
  tracks: List<Track> = List.filled(block_tests, Track {}),
  bits: List<Block> = [],
  packed: List<Block> = [],
}

pub fn Batch.new() -> Batch { Batch {} }

pub fn Batch.clear(edit self) { @size = 0 }

pub simd fn Batch.add(edit self, row: Row, bytes: [u8], lines: Lines) {
  edit track = @tracks[@size]
  track.carried.size = 0
  track.next = 0
  row.unpack(bytes, lines, edit track.edges)
  @size += 1
}

// Returns a row's edges after the edits. There are none if all its lines were removed.
pub fn Batch.carried(self, lane: Lane) -> read Edges { @tracks[lane].carried }

// Passes each row's areas to `touch` in order, though one may come twice, and carries the rows if
// that's wanted.
pub fn Batch.run(edit self, plan: Plan, areas: [Area], carries: Bool, touch: fn(Lane, AreaBits)) {
  for stretch in plan.stretches {
    match stretch {
      :window(window) => {
        @lay_out(window.lines)
        @find_areas(window, areas, plan.old_lines, touch)
        if carries { @carry(window) }
      }
      :slide(lines, new_start) => for edit track in @tracks[..@size] {
        track.next = take_runs(track.edges.items(), track.next, lines, (start, end) => {
          if carries {
            runs.add_run(edit track.carried, new_start + start, new_start + end)
          }
        })
      }
    }
  }
}

// Visits the parts of the runs that are in `lines`, counting from their start, and returns where
// the next stretch has to go on.
inline fn take_runs(edges: [u32], next: Size, lines: Span, visit: fn(Lines, Lines)) -> Size {
  for at in next..edges.size - 1 by 2 {
    (start, end) = (max(Int(edges[at]), lines.start), Int(edges[at + 1]))
    if end > lines.end {
      if start < lines.end { visit(start - lines.start, lines.size()) }
      return at
    }

    visit(start - lines.start, end - lines.start)
  }

  edges.size
}

// Zeroes the first blocks of a buffer, which grows if it has to.
fn cleared(edit buffer: List<Block>, count: Size, tests: Tests) {
  claim count <= buffer.size and blocks.are_clear(buffer[..count], tests)

  buffer.grow_to(count, [0; 64])
  blocks.clear(edit buffer[..count], tests)
}

simd fn Batch.lay_out(edit self, lines: Span) {
  count = lines.size() / block_lines + 1
  cleared(edit @bits, count, @size)
  edit bits = @bits[..count]
  for lane in 0..@size {
    edit track = @tracks[lane]
    track.next = take_runs(track.edges.items(), track.next, lines, (start, end) => {
      blocks.flip_from(edit bits, lane, start)
      blocks.flip_from(edit bits, lane, end)
    })
  }

  blocks.finish_flips(edit bits, @size)
}

// Lanes that aren't in use may have old bits, which end up in words that aren't looked at.
fn Batch.find_areas(self, window: Window, areas: [Area], lines: Lines, touch: fn(Lane, AreaBits)) {
  var by_line = [u64(0); 64], transposed = -1, first = window.first_area
  while first < window.end_area {
    word = first / 32
    end = min(32 * (word + 1), window.end_area)
    var square = [u64(0); 64]
    for area in first..end {
      witnesses = witness_lines(areas[area], lines).within(window.lines)
      witnesses.each_block((block, first_line, count) => {
        if block != transposed {
          (by_line, transposed) = (@bits[block], block)
          blocks.transpose(edit by_line)
        }

        for rows in by_line[first_line..first_line + count] { square[area % 32] |= rows }
      })
    }

    blocks.transpose(edit square)
    for lane in 0..@size {
      if square[lane] != 0 {
        touch(lane, AreaBits { word: u32(word), bits: u32(square[lane]) })
      }
    }

    first = end
  }
}

simd fn Batch.carry(edit self, window: Window) {
  cleared(edit @packed, window.kept.size + 2, @size)
  blocks.compact(@bits, window.kept, @size, edit @packed[..window.kept.size + 2])
  @bits.grow_to(window.placed.size, [0; 64])
  blocks.expand(@packed, window.placed, @size, edit @bits)

  for lane in 0..@size {
    edit carried = @tracks[lane].carried
    joint = carried.size
    blocks.add_edges(@bits[..window.placed.size], lane, u32(window.new_start), edit carried)

    // A run that goes on from the last stretch is joined up again.
    if 0 < joint < carried.size and carried.room[joint - 1] == carried.room[joint] {
      carried.room.copy_items(joint + 1, joint - 1, carried.size - joint - 1)
      carried.size -= 2
    }
  }
}
