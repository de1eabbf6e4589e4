// Runs a file's plan on a batch of up to 64 of its rows.
//
// Each window is laid out as blocks, with a lane for each row. Transposing a block gives the rows
// that ran each line, and so the rows for each area. Transposing those gives the areas for each
// row. Then the removed lines are compacted out, and the rest are expanded around the inserted
// lines, which get zeros. That's why an inserted line is never covered.
import ./area_set { AreaBits }
import ./blocks { Block, Lane, Tests, bit_at, block_lines, block_tests, is_flipped, is_under, rank }
import ./buffers { Edges, covers, rises }
import ./edits { Area, is_inserted, is_same_line }
import ./plan {
  Plan, Stretch, Window, is_witness, moves, old_end_of, window_blocks, window_lines, witness_lines,
}
import ./runs { Row }
import ./spans { Lines, Span, max_lines }

part proofs/batch, proofs/find_areas

// A row's edges before and after the edits. Those before `next` are in stretches that are done.
type Track { edges: Edges = Edges {}, next: Size = 0, carried: Edges = Edges {} }

// Areas that one of a batch's rows touches.
pub data Found { lane: Lane, areas: AreaBits }

// The buffers are kept from one batch to the next.
pub type Batch {
  pub readonly size: Tests = 0,
  tracks: List<Track> = List.filled(block_tests, Track {}),
  bits: List<Block> = [],
  packed: List<Block> = [],
}
  claim @tracks.size == block_tests and every lane in 0..@size { @tracks[lane].edges.is_row() }

// A row's edges before the edits.
pub spec fn Batch.recorded(self, lane: Lane) -> [u32] { @tracks[lane].edges.list() }

pub fn Batch.new() -> Batch { Batch {} }

pub fn Batch.clear(edit self) { @size = 0 }

pub simd fn Batch.add(edit self, row: Row, bytes: [u8], lines: Lines) {
  claim succeeds == (row.edge(bytes, 2 * row.count - 1) <= lines)
  claim if succeeds {
    @size == old @size + 1 and row.has_edges(bytes, @recorded(@size - 1))
  }

  claim every lane in 0..old @size { @recorded(lane) == (old self).recorded(lane) }

  row.unpack(bytes, lines, edit @tracks[@size].edges)
  @size += 1
}

// Returns a row's edges after the edits. There are none if all its lines were removed.
pub fn Batch.carried(self, lane: Lane) -> read Edges { @tracks[lane].carried }

// Replaces `found` with each row's areas in order, though one may come twice, and carries the rows
// if that's wanted.
pub fn Batch.run(edit self, plan: Plan, areas: [Area], carries: Bool, edit found: List<Found>) {
  claim keeps_rows(old self, self)
  claim if carries {
    every lane in 0..@size { is_carried(plan, @recorded(lane), @carried(lane)) }
  }

  claim @has_found(found, plan.stretches, areas, plan.old_lines)

  found.clear()
  for lane in 0..@size {
    @tracks[lane].next = 0
    @tracks[lane].carried.size = 0
  }

  for at, stretch in plan.stretches {
    invariant keeps_rows(old self, self) and @is_at(old_end_of(plan.stretches, at))
    invariant if carries { @has_carried(plan.stretches[..at]) }
    invariant (old self).has_found(found, plan.stretches[..at], areas, plan.old_lines)

    spec (before, found_before) = (self, found)
    proof if carries { carried_ends_before(self, plan, at) }
    match stretch {
      :window(window) => {
        @lay_out(window.lines)
        @find_areas(window, areas, plan.old_lines, edit found)
        proof finds_in_window(old self, self, found_before, found, plan, at, areas)
        if carries { @carry(window) }
      }
      :slide(lines, new_start) => @slide(lines, new_start, carries)
    }

    proof if carries { carries_a_stretch(before, self, plan, at) }
  }
}

// A new line is covered just if the plan moves a covered line there.
pub spec fn is_carried(plan: Plan, recorded: [u32], carried: Edges) -> Bool {
  carried.is_row() and every to: Int {
    covers(carried.list(), to)
      == any from: Int { moves(plan.stretches, from, to) and covers(recorded, from) }
  }
}

// The first two rules of SPEC.md, for a row that `Batch.run` has carried by a plan of `Plan.new`.
pub proof fn keeps_bits(areas: [Area], file: Size, plan: Plan, recorded: [u32], carried: Edges) {
  require plan.moves_plainly(areas, file), is_carried(plan, recorded, carried)

  // Every surviving line keeps exactly its recorded bits.
  claim every from in 0..plan.old_lines {
    every to: Int {
      if is_same_line(areas, file, from, to) {
        covers(carried.list(), to) == covers(recorded, from)
      }
    }
  }

  // New lines are never covered.
  claim every to: Int {
    if is_inserted(areas, file, to) { not covers(carried.list(), to) }
  }

  // Only one old line can give a new line its bit.
  prove every to: Int {
    every from: Int {
      every other: Int {
        if is_same_line(areas, file, from, to) and is_same_line(areas, file, other, to) {
          from == other
        }
      }
    }
  }
}

pub spec fn is_found(found: [Found], lane: Int, area: Int) -> Bool {
  any each in found { each.lane == lane and each.areas.has(area) }
}

// A row is found to touch just the areas that are listed by a window in which it ran a witness.
pub spec fn Batch.has_found(
  self,
  found: [Found],
  stretches: [Stretch],
  areas: [Area],
  lines: Int,
) -> Bool {
  (every each in found { each.lane < @size }) and every lane in 0..@size {
    every area: Int {
      is_found(found, lane, area)
        == any stretch in stretches { has_witness(stretch, areas, area, lines, @recorded(lane)) }
    }
  }
}

pub spec fn has_witness(
  stretch: Stretch,
  areas: [Area],
  area: Int,
  lines: Int,
  edges: [u32],
) -> Bool {
  stretch is :window(window)
    and window.first_area <= area < min(window.end_area, areas.size)
    and any line in window.lines.start..window.lines.end {
      is_witness(areas[area], lines, line) and covers(edges, line)
    }
}

// By a plan of `Plan.new`, `Batch.run` finds that a row touches an area just if the area is in its
// file, and it ran one of that area's witnesses.
pub proof fn finds_tests(
  areas: [Area],
  file: Size,
  plan: Plan,
  batch: Batch,
  found: [Found],
  lane: Lane,
  area: Int,
) {
  require every each in areas { each.file != file or each.removed.end <= plan.old_lines }
  require every stretch in plan.stretches { stretch.lists_areas(areas, file, plan.old_lines) }
  require batch.has_found(found, plan.stretches, areas, plan.old_lines), lane < batch.size
  claim is_found(found, lane, area)
    == (0 <= area < areas.size and areas[area].file == file and any line in 0..plan.old_lines {
      is_witness(areas[area], plan.old_lines, line) and covers(batch.recorded(lane), line)
    })

  // No witness is missed, since the stretches fill the file.
  prove every line in 0..plan.old_lines {
    any stretch in plan.stretches { stretch.old_span().has(line) }
  }
}

fn Batch.slide(edit self, lines: Span, new_start: Lines, carries: Bool) {
  proved require @is_at(lines.start), not carries or @ends_by(new_start)
  claim keeps_rows(old self, self) and @is_at(lines.end)
  claim if carries {
    adds_stretch(old self, self, :slide(lines, new_start), @size)
  }

  for lane in 0..@size { @tracks[lane].slide(lines, new_start, carries) }
}

inline fn Track.slide(edit self, lines: Span, new_start: Lines, carries: Bool) {
  proved require @edges.is_row(), is_at(@edges.list(), @next, lines.start)
  proved require not carries or (@carried.is_row() and @carried.ends_by(new_start))
  claim @edges == old @edges and is_at(@edges.list(), @next, lines.end)
  claim if carries {
    adds_lines(old @carried, @carried, :slide(lines, new_start), @edges.list())
  }

  edges = @edges.items()
  distance = new_start - lines.start
  var next = @next, rest = lines
  while next_run(edges, edit next, rest) is some(run) {
    invariant lines.start <= rest.start and rest.end == lines.end and is_at(edges, next, rest.start)
    invariant if carries {
      @carried.is_row() and every to: Int {
        covers(@carried.list(), to)
          == (covers((old @carried).list(), to)
            or (new_start <= to < rest.start + distance and covers(edges, to - distance)))
      }
    }

    if carries {
      proof buffers.edges_end_by(@carried, run.start + distance)
      runs.add_run(edit @carried, run.start + distance, run.end + distance)
    }

    rest.start = run.end
  }

  @next = next
}

// Returns the first run in `lines`, cut to fit them, and moves `next` past it if it ends there.
inline fn next_run(edges: [u32], edit next: Size, lines: Span) -> Span? {
  proved require is_at(edges, next, lines.start)
  claim if result is some(run) {
    lines.start <= run.start < run.end <= lines.end
      and is_at(edges, next, run.end)
      and every line in lines.start..run.end { covers(edges, line) == run.has(line) }
  } else {
    is_at(edges, next, lines.end)
      and every line in lines.start..lines.end { not covers(edges, line) }
  }

  proof run_is_next(edges, next, lines.start)
  if next + 1 >= edges.size { return none }
  (start, end) = (max(Int(edges[next]), lines.start), Int(edges[next + 1]))
  if start >= lines.end { return none }
  if end > lines.end { return Span { start, end: lines.end } }
  next += 2
  Span { start, end }
}

// Zeroes the first blocks of a buffer, which grows if it has to.
fn cleared(edit buffer: List<Block>, count: Size, tests: Tests) {
  claim count <= buffer.size and blocks.are_clear(buffer[..count], tests)

  buffer.grow_to(count, [0; 64])
  blocks.clear(edit buffer[..count], tests)
}

simd fn Batch.lay_out(edit self, lines: Span) {
  proved require @is_at(lines.start)
  claim keeps_rows(old self, self) and @is_at(lines.end) and @is_laid_out(lines)
  claim every lane in 0..64 { @tracks[lane].carried == (old @tracks)[lane].carried }

  count = lines.size() / block_lines + 1
  cleared(edit @bits, count, @size)
  edit bits = @bits[..count]
  proof blocks.clear_has_no_flips(bits, @size)
  for lane in 0..@size {
    invariant @tracks.size == 64 and every n in 0..64 {
      @tracks[n].edges == (old @tracks)[n].edges and @tracks[n].carried == (old @tracks)[n].carried
    }

    invariant every n in 0..@size {
      is_at(
        @tracks[n].edges.list(),
        @tracks[n].next,
        if n < lane { lines.end } else { lines.start },
      )
    }

    invariant every n in 0..@size {
      every line in 0..lines.size() {
        is_flipped(bits, n, line)
          == (n < lane and covers(@tracks[n].edges.list(), lines.start + line))
      }
    }

    edit track = @tracks[lane]
    track.next = flip_runs(track.edges.items(), track.next, lines, lane, edit bits)
  }

  blocks.finish_flips(edit bits, @size)
}

// Flips a lane's bits for the covered lines, and returns where the next stretch has to go on.
inline fn flip_runs(
  edges: [u32],
  first: Size,
  lines: Span,
  lane: Lane,
  edit bits: [Block],
) -> Size {
  proved require is_at(edges, first, lines.start), lines.size() < 64 * bits.size
  claim is_at(edges, result, lines.end)
    and flips_lines(old bits, bits, lane, edges, lines, lines.end)

  var next = first, rest = lines
  while next_run(edges, edit next, rest) is some(run) {
    invariant flips_lines(old bits, bits, lane, edges, lines, rest.start)

    blocks.flip_from(edit bits, lane, run.start - lines.start)
    blocks.flip_from(edit bits, lane, run.end - lines.start)
    rest.start = run.end
  }

  next
}

// Lanes that aren't in use may have old bits, which end up in words that aren't looked at.
fn Batch.find_areas(self, window: Window, areas: [Area], lines: Lines, edit found: List<Found>) {
  claim adds_found(old found, found, @bits, @size, window, areas, lines, window.end_area)

  var cache = Transposed {}, first = window.first_area
  while first < window.end_area {
    invariant cache.is_of(@bits)
      and window.first_area <= first
      and (first == window.first_area or first <= window.end_area)

    // The areas before `first` are done. The prover can do without this, but it's why the claim
    // holds.
    invariant adds_found(old found, found, @bits, @size, window, areas, lines, first)

    word = first / 32
    end = min(32 * (word + 1), window.end_area)
    var square = [u64(0); 64]
    for area in first..end {
      invariant every k in 0..64 {
        every lane in 0..64 {
          has_bit(square[k], lane)
            == (first <= 32 * word + k < area
              and ran_witness(@bits, lane, window, areas, 32 * word + k, lines))
        }
      }

      witnesses = witness_lines(areas[area], lines).within(window.lines)
      square[area % 32] = cache.rows_that_ran(@bits, witnesses)
    }

    blocks.transpose(edit square)
    spec before = found
    add_found(square, @size, u32(word), edit found)
    proof finds_a_word(
      old found,
      before,
      found,
      @bits,
      @size,
      window,
      areas,
      lines,
      first,
      end,
      square,
    )
    first = end
  }
}

// The block that was transposed last, which has a word of rows for each line.
type Transposed { block: Int = -1, by_line: Block = [0; 64] }

// Returns a bit for each lane that ran any of these lines.
inline fn Transposed.rows_that_ran(edit self, bits: [Block], lines: Span) -> u64 {
  proved require @is_of(bits)
  claim @is_of(bits) and are_rows(result, bits, lines.start, lines.end)

  var rows = u64(0)
  spec var done = lines.start
  lines.each_block((block, first, count) => {
    invariant done == 64 * block + first
      and @is_of(bits)
      and are_rows(rows, bits, lines.start, done)

    if block != @block {
      (@by_line, @block) = (bits[block], block)
      blocks.transpose(edit @by_line)
    }

    for nth, more in @by_line[first..first + count] {
      invariant are_rows(rows, bits, lines.start, done + nth)

      prove every lane in 0..64 { has_bit(more, lane) == bit_at(bits, lane, done + nth) }
      rows |= more
    }

    spec done += count
  })

  rows
}

// Adds each lane's areas, if it has any, from a square that has a word for each lane.
inline fn add_found(square: Block, lanes: Tests, word: u32, edit found: List<Found>) {
  claim adds_square(old found, found, square, lanes, word)

  for lane in 0..lanes {
    if square[lane] != 0 {
      found.push(Found { lane, areas: AreaBits { word, bits: u32(square[lane]) } })
    }
  }
}

simd fn Batch.carry(edit self, window: Window) {
  proved require window.ends_by(max_lines), @is_laid_out(window.lines), @ends_by(window.new_start)
  claim keeps_rows(old self, self) and adds_stretch(old self, self, :window(window), @size)
  claim every lane in 0..64 { @tracks[lane].next == (old @tracks)[lane].next }

  cleared(edit @packed, window.kept.size + 2, @size)
  edit packed = @packed[..window.kept.size + 2]
  blocks.compact(@bits, window.kept, @size, edit packed)
  @bits.grow_to(window.placed.size, [0; 64])
  blocks.expand(packed, window.placed, @size, edit @bits)
  bits = @bits[..window.placed.size]
  prove every lane in 0..@size {
    has_carried_bits(bits, lane, window, (old self).recorded(lane))
  } by {
    window_is_carried(window, (old self).recorded(lane), lane, old @bits, packed, @bits)
  }

  for lane in 0..@size {
    invariant keeps_rows(old self, self) and adds_stretch(old self, self, :window(window), lane)

    add_lane(bits, lane, window.new_start, edit @tracks[lane].carried)
  }
}

// Appends the runs of a lane whose first line is `first_line`.
inline fn add_lane(bits: [Block], lane: Lane, first_line: Lines, edit carried: Edges) {
  proved require carried.is_row(), carried.ends_by(first_line)
  proved require every line in max_lines - first_line..64 * bits.size {
    not bit_at(bits, lane, line)
  }

  claim carried.is_row() and every to: Int {
    covers(carried.list(), to)
      == (covers((old carried).list(), to) or bit_at(bits, lane, to - first_line))
  }

  joint = carried.size
  blocks.add_edges(bits, lane, u32(first_line), edit carried)
  spec added = blocks.edges_before(bits, lane, first_line, 64 * bits.size + 1)
  proof blocks.edges_match_bits(bits, lane, first_line, max_lines - first_line, 64 * bits.size + 1)
  proof rows_join(old carried, added, first_line)

  // A run that goes on from the last stretch is joined up again.
  if 0 < joint < carried.size and carried.room[joint - 1] == carried.room[joint] {
    carried.room.copy_items(joint + 1, joint - 1, carried.size - joint - 1)
    carried.size -= 2
  }
}
