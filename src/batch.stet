// Runs a file's plan on a batch of up to 64 of its rows.
//
// Each window is laid out as blocks, with a lane for each row. Transposing a block gives the rows
// that ran each line, and so the rows for each area. Transposing those gives the areas for each
// row. Then the removed lines are compacted out, and the rest are expanded around the inserted
// lines, which get zeros. That's why an inserted line is never covered.
import ./area_set { AreaBits }
import ./blocks { Block, Lane, Tests, bit_at, block_lines, block_tests, is_flipped, is_under, rank }
import ./buffers { Edges, covers, rises }
import ./edits { Area, is_inserted, is_same_line }
import ./plan {
  Plan, Stretch, Window, moves, old_end_of, window_blocks, window_lines, witness_lines,
}
import ./runs { Row }
import ./spans { Lines, Span, max_lines }

part proofs/batch

// A row's edges before and after the edits. Those before `next` are in stretches that are done.
type Track { edges: Edges = Edges {}, next: Size = 0, carried: Edges = Edges {} }

// The buffers are kept from one batch to the next.
pub type Batch {
  pub readonly size: Tests = 0,
  tracks: List<Track> = List.filled(block_tests, Track {}),
  bits: List<Block> = [],
  packed: List<Block> = [],
}
  claim @tracks.size == block_tests and every lane in 0..@size { @tracks[lane].edges.is_row() }

// A row's edges before the edits.
pub spec fn Batch.recorded(self, lane: Lane) -> [u32] { @tracks[lane].edges.list() }

pub fn Batch.new() -> Batch { Batch {} }

pub fn Batch.clear(edit self) { @size = 0 }

pub simd fn Batch.add(edit self, row: Row, bytes: [u8], lines: Lines) {
  claim if succeeds {
    @size == old @size + 1 and row.has_edges(bytes, @recorded(@size - 1))
  }

  claim every lane in 0..old @size { @recorded(lane) == (old self).recorded(lane) }

  row.unpack(bytes, lines, edit @tracks[@size].edges)
  @size += 1
}

// Returns a row's edges after the edits. There are none if all its lines were removed.
pub fn Batch.carried(self, lane: Lane) -> read Edges { @tracks[lane].carried }

// Passes each row's areas to `touch` in order, though one may come twice, and carries the rows if
// that's wanted.
pub fn Batch.run(edit self, plan: Plan, areas: [Area], carries: Bool, touch: fn(Lane, AreaBits)) {
  claim keeps_rows(old self, self)
  claim if carries {
    every lane in 0..@size { is_carried(plan, @recorded(lane), @carried(lane)) }
  }

  for lane in 0..@size {
    invariant keeps_rows(old self, self)
    invariant every done in 0..lane { @tracks[done].next == 0 and @tracks[done].carried.size == 0 }

    @tracks[lane].next = 0
    @tracks[lane].carried.size = 0
  }

  for at, stretch in plan.stretches {
    invariant keeps_rows(old self, self) and @is_at(old_end_of(plan.stretches, at))
    invariant if carries { @has_carried(plan.stretches[..at]) }

    spec before = self
    proof if carries { carried_ends_before(self, plan, at) }
    match stretch {
      :window(window) => {
        @lay_out(window.lines)
        @find_areas(window, areas, plan.old_lines, touch)
        proof window_fits(plan, at, window)
        if carries { @carry(window) }
      }
      :slide(lines, new_start) => @slide(lines, new_start, carries)
    }

    proof if carries { carries_a_stretch(before, self, plan, at) }
  }

  prove plan.stretches[..plan.stretches.size] == plan.stretches
}

// A new line is covered just if the plan moves a covered line there.
pub spec fn is_carried(plan: Plan, recorded: [u32], carried: Edges) -> Bool {
  carried.is_row() and every to: Int {
    covers(carried.list(), to)
      == any from: Int { moves(plan.stretches, from, to) and covers(recorded, from) }
  }
}

// The first two rules of SPEC.md, for a row that `Batch.run` has carried by a plan of `Plan.new`.
pub proof fn keeps_bits(areas: [Area], file: Size, plan: Plan, recorded: [u32], carried: Edges) {
  require plan.moves_plainly(areas, file), is_carried(plan, recorded, carried)

  // Every surviving line keeps exactly its recorded bits.
  claim every from in 0..plan.old_lines {
    every to: Int {
      if is_same_line(areas, file, from, to) {
        covers(carried.list(), to) == covers(recorded, from)
      }
    }
  }

  // New lines are never covered.
  claim every to: Int {
    if is_inserted(areas, file, to) { not covers(carried.list(), to) }
  }

  prove every to: Int {
    every from: Int {
      every other: Int {
        if is_same_line(areas, file, from, to) and is_same_line(areas, file, other, to) {
          from == other
        }
      }
    }
  } by {
    edits.lines_pair_off(areas, file, from, to, other, to)
  }
}

fn Batch.slide(edit self, lines: Span, new_start: Lines, carries: Bool) {
  proved require @is_at(lines.start), not carries or @ends_by(new_start)
  claim keeps_rows(old self, self) and @is_at(lines.end)
  claim if carries {
    adds_stretch(old self, self, :slide(lines, new_start), @size)
  }

  for lane in 0..@size {
    invariant keeps_rows(old self, self) and every n in lane..64 { @tracks[n] == (old @tracks)[n] }
    invariant every n in 0..lane { is_at(@recorded(n), @tracks[n].next, lines.end) }
    invariant if carries { adds_stretch(old self, self, :slide(lines, new_start), lane) }

    @tracks[lane].slide(lines, new_start, carries)
  }
}

inline fn Track.slide(edit self, lines: Span, new_start: Lines, carries: Bool) {
  proved require @edges.is_row(), is_at(@edges.list(), @next, lines.start)
  proved require not carries or (@carried.is_row() and @carried.ends_by(new_start))
  claim @edges == old @edges and is_at(@edges.list(), @next, lines.end)
  claim if carries {
    adds_lines(old @carried, @carried, :slide(lines, new_start), @edges.list())
  }

  edges = @edges.items()
  distance = new_start - lines.start
  var next = @next, rest = lines
  while next_run(edges, edit next, rest) is some(run) {
    invariant lines.start <= rest.start and rest.end == lines.end and is_at(edges, next, rest.start)
    invariant if carries {
      @carried.is_row() and every to: Int {
        covers(@carried.list(), to)
          == (covers((old @carried).list(), to)
            or (new_start <= to < rest.start + distance and covers(edges, to - distance)))
      }
    }

    if carries {
      runs.add_run(edit @carried, run.start + distance, run.end + distance)
    }

    rest.start = run.end
  }

  @next = next
  proof slide_carries(lines, new_start, edges)
}

// Returns the first covered stretch of `lines`, and moves `next` past its run if that ends there.
inline fn next_run(edges: [u32], edit next: Size, lines: Span) -> Span? {
  proved require is_at(edges, next, lines.start)
  claim if result is some(run) {
    lines.start <= run.start < run.end <= lines.end
      and is_at(edges, next, run.end)
      and every line in lines.start..run.end { covers(edges, line) == run.has(line) }
  } else {
    is_at(edges, next, lines.end)
      and every line in lines.start..lines.end { not covers(edges, line) }
  }

  proof run_is_next(edges, next, lines.start)
  if next + 1 >= edges.size { return none }
  (start, end) = (max(Int(edges[next]), lines.start), Int(edges[next + 1]))
  if start >= lines.end { return none }
  if end > lines.end { return Span { start, end: lines.end } }
  next += 2
  Span { start, end }
}

// Zeroes the first blocks of a buffer, which grows if it has to.
fn cleared(edit buffer: List<Block>, count: Size, tests: Tests) {
  claim count <= buffer.size and blocks.are_clear(buffer[..count], tests)

  buffer.grow_to(count, [0; 64])
  blocks.clear(edit buffer[..count], tests)
}

simd fn Batch.lay_out(edit self, lines: Span) {
  proved require @is_at(lines.start)
  claim keeps_rows(old self, self) and @is_at(lines.end) and @is_laid_out(lines)
  claim every lane in 0..64 { @tracks[lane].carried == (old @tracks)[lane].carried }

  count = lines.size() / block_lines + 1
  cleared(edit @bits, count, @size)
  edit bits = @bits[..count]
  proof blocks.clear_has_no_flips(bits, @size)
  for lane in 0..@size {
    invariant @tracks.size == 64 and every n in 0..64 {
      @tracks[n].edges == (old @tracks)[n].edges and @tracks[n].carried == (old @tracks)[n].carried
    }

    invariant every n in 0..@size {
      is_at(
        @tracks[n].edges.list(),
        @tracks[n].next,
        if n < lane { lines.end } else { lines.start },
      )
    }

    invariant every n in 0..@size {
      every line in 0..lines.size() {
        is_flipped(bits, n, line)
          == (n < lane and covers(@tracks[n].edges.list(), lines.start + line))
      }
    }

    edit track = @tracks[lane]
    track.next = flip_runs(track.edges.items(), track.next, lines, lane, edit bits)
  }

  blocks.finish_flips(edit bits, @size)
}

// Flips a lane's bits for the covered lines, and returns where the next stretch has to go on.
inline fn flip_runs(
  edges: [u32],
  first: Size,
  lines: Span,
  lane: Lane,
  edit bits: [Block],
) -> Size {
  proved require is_at(edges, first, lines.start), lines.size() < 64 * bits.size
  claim is_at(edges, result, lines.end)
    and flips_lines(old bits, bits, lane, edges, lines, lines.end)

  var next = first, rest = lines
  while next_run(edges, edit next, rest) is some(run) {
    invariant lines.start <= rest.start and rest.end == lines.end and is_at(edges, next, rest.start)
    invariant flips_lines(old bits, bits, lane, edges, lines, rest.start)

    blocks.flip_from(edit bits, lane, run.start - lines.start)
    blocks.flip_from(edit bits, lane, run.end - lines.start)
    rest.start = run.end
  }

  next
}

// Lanes that aren't in use may have old bits, which end up in words that aren't looked at.
fn Batch.find_areas(self, window: Window, areas: [Area], lines: Lines, touch: fn(Lane, AreaBits)) {
  var by_line = [u64(0); 64], transposed = -1, first = window.first_area
  while first < window.end_area {
    word = first / 32
    end = min(32 * (word + 1), window.end_area)
    var square = [u64(0); 64]
    for area in first..end {
      witnesses = witness_lines(areas[area], lines).within(window.lines)
      witnesses.each_block((block, first_line, count) => {
        if block != transposed {
          (by_line, transposed) = (@bits[block], block)
          blocks.transpose(edit by_line)
        }

        for rows in by_line[first_line..first_line + count] { square[area % 32] |= rows }
      })
    }

    blocks.transpose(edit square)
    for lane in 0..@size {
      if square[lane] != 0 {
        touch(lane, AreaBits { word: u32(word), bits: u32(square[lane]) })
      }
    }

    first = end
  }
}

simd fn Batch.carry(edit self, window: Window) {
  proved require window.ends_by(max_lines), @is_laid_out(window.lines), @ends_by(window.new_start)
  claim keeps_rows(old self, self) and adds_stretch(old self, self, :window(window), @size)
  claim every lane in 0..64 { @tracks[lane].next == (old @tracks)[lane].next }

  cleared(edit @packed, window.kept.size + 2, @size)
  edit packed = @packed[..window.kept.size + 2]
  blocks.compact(@bits, window.kept, @size, edit packed)
  @bits.grow_to(window.placed.size, [0; 64])
  blocks.expand(packed, window.placed, @size, edit @bits)
  bits = @bits[..window.placed.size]
  prove every lane in 0..@size {
    has_carried_bits(bits, lane, window, (old self).recorded(lane))
  } by {
    window_is_carried(window, (old self).recorded(lane), lane, old @bits, packed, @bits)
  }

  for lane in 0..@size {
    invariant keeps_rows(old self, self) and adds_stretch(old self, self, :window(window), lane)
    invariant every n in 0..64 { @tracks[n].next == (old @tracks)[n].next }
    invariant every n in lane..64 { @tracks[n].carried == (old @tracks)[n].carried }

    add_lane(bits, lane, window.new_start, edit @tracks[lane].carried)
  }
}

// Appends the runs of a lane whose first line is `first_line`.
inline fn add_lane(bits: [Block], lane: Lane, first_line: Lines, edit carried: Edges) {
  proved require carried.is_row(), carried.ends_by(first_line)
  proved require every line in max_lines - first_line..64 * bits.size {
    not bit_at(bits, lane, line)
  }

  claim carried.is_row() and every to: Int {
    covers(carried.list(), to)
      == (covers((old carried).list(), to) or bit_at(bits, lane, to - first_line))
  }

  joint = carried.size
  blocks.add_edges(bits, lane, u32(first_line), edit carried)
  spec added = blocks.edges_before(bits, lane, first_line, 64 * bits.size + 1)
  proof blocks.edges_match_bits(bits, lane, first_line, max_lines - first_line, 64 * bits.size + 1)
  proof rows_join(old carried, added, first_line)

  // A run that goes on from the last stretch is joined up again.
  if 0 < joint < carried.size and carried.room[joint - 1] == carried.room[joint] {
    carried.room.copy_items(joint + 1, joint - 1, carried.size - joint - 1)
    carried.size -= 2
  }

  prove carried.list() == joined((old carried).list(), added)
}
