// Why a batch carries each row as its plan says, a stretch at a time.
part of batch

spec fn keeps_rows(before: Batch, after: Batch) -> Bool {
  after.size == before.size
    and after.tracks.size == 64
    and before.tracks.size == 64
    and every lane in 0..64 { after.tracks[lane].edges == before.tracks[lane].edges }
}

// The runs before `next` end by this line, and the others end after it.
spec fn is_at(edges: [u32], next: Int, line: Int) -> Bool {
  rises(edges)
    and edges.size % 2 == 0
    and next % 2 == 0
    and 0 <= next <= edges.size
    and (next == 0 or edges[next - 1] <= line)
    and (next == edges.size or line < edges[next + 1])
}

spec fn Batch.is_at(self, line: Int) -> Bool {
  every lane in 0..@size { is_at(@recorded(lane), @tracks[lane].next, line) }
}

proof fn run_is_next(edges: [u32], next: Int, from: Int) {
  require is_at(edges, next, from)

  spec start = if next < edges.size { Int(edges[next]) } else { 1 << 32 }
  claim every line in from..start { not covers(edges, line) }
  claim if next < edges.size {
    every line in start..edges[next + 1] { covers(edges, line) }
  }
}

// The stretch moves a covered line to this one.
spec fn brings(stretch: Stretch, edges: [u32], to: Int) -> Bool {
  any from: Int { stretch.moves(from, to) and covers(edges, from) }
}

spec fn adds_lines(before: Edges, after: Edges, stretch: Stretch, edges: [u32]) -> Bool {
  after.is_row() and every to: Int {
    covers(after.list(), to) == (covers(before.list(), to) or brings(stretch, edges, to))
  }
}

spec fn adds_stretch(before: Batch, after: Batch, stretch: Stretch, lanes: Tests) -> Bool {
  every lane in 0..lanes {
    adds_lines(
      before.tracks[lane].carried,
      after.tracks[lane].carried,
      stretch,
      before.recorded(lane),
    )
  }
}

spec fn Batch.has_carried(self, done: [Stretch]) -> Bool {
  every lane in 0..@size {
    @tracks[lane].carried.is_row() and every to: Int {
      covers(@tracks[lane].carried.list(), to)
        == any stretch in done { brings(stretch, @recorded(lane), to) }
    }
  }
}

spec fn Batch.ends_by(self, end: Int) -> Bool {
  every lane in 0..@size {
    @tracks[lane].carried.is_row() and @tracks[lane].carried.ends_by(end)
  }
}

proof fn carried_ends_before(batch: Batch, plan: Plan, at: Int) {
  require 0 <= at < plan.stretches.size, batch.has_carried(plan.stretches[..at])
  claim batch.ends_by(plan.stretches[at].first_new_line())

  prove every earlier in 0..at {
    plan.stretches[earlier].ends_by(plan.stretches[at].first_new_line())
  }
}

proof fn carries_a_stretch(before: Batch, after: Batch, plan: Plan, at: Int) {
  require 0 <= at < plan.stretches.size,
    keeps_rows(before, after),
    before.has_carried(plan.stretches[..at])
  require adds_stretch(before, after, plan.stretches[at], before.size)
  claim after.has_carried(plan.stretches[..at + 1])
}

// A lane's flips have changed for the covered lines before `end`, and no others have.
spec fn flips_lines(
  before: [Block],
  after: [Block],
  lane: Lane,
  edges: [u32],
  lines: Span,
  end: Int,
) -> Bool {
  every other in 0..64 {
    every line in 0..lines.size() {
      is_flipped(after, other, line)
        == (is_flipped(before, other, line)
          != (other == lane and lines.start + line < end and covers(edges, lines.start + line)))
    }
  }
}

// The blocks have each row's bits for these lines.
spec fn Batch.is_laid_out(self, lines: Span) -> Bool {
  every lane in 0..@size {
    every line in 0..lines.size() {
      bit_at(@bits, lane, line) == covers(@recorded(lane), lines.start + line)
    }
  }
}

spec fn has_carried_bits(bits: [Block], lane: Lane, window: Window, edges: [u32]) -> Bool {
  (every to: Int {
    bit_at(bits, lane, to - window.new_start) == brings(:window(window), edges, to)
  }) and every line in max_lines - window.new_start..64 * bits.size { not bit_at(bits, lane, line) }
}

// The line under the masks that has this many before it.
spec fn nth_line(list: [u64], nth: Int, end: Int) -> Int {
  claim if 0 <= nth < rank(list, end) { is_under(list, result) and rank(list, result) == nth }

  if end <= 0 or rank(list, end - 1) <= nth { end - 1 } else { nth_line(list, nth, end - 1) }
}

proof fn window_is_carried(
  window: Window,
  edges: [u32],
  lane: Lane,
  laid_out: [Block],
  packed: [Block],
  bits: [Block],
) {
  require window.ends_by(max_lines), window.placed.size <= bits.size
  require every line in 0..window.lines.size() {
    bit_at(laid_out, lane, line) == covers(edges, window.lines.start + line)
  }

  require every line: Int {
    if is_under(window.kept, line) {
      bit_at(packed, lane, rank(window.kept, line)) == bit_at(laid_out, lane, line)
    }
  }

  require every line in 0..64 * window.placed.size {
    bit_at(bits, lane, line)
      == (is_under(window.placed, line) and bit_at(packed, lane, rank(window.placed, line)))
  }

  claim has_carried_bits(bits[..window.placed.size], lane, window, edges)

  prove every to: Int {
    bit_at(bits[..window.placed.size], lane, to - window.new_start)
      == brings(:window(window), edges, to)
  } by {
    line = to - window.new_start
    if is_under(window.placed, line) {
      blocks.ranks_grow(window.placed, line, 64 * window.placed.size)
      source = nth_line(window.kept, rank(window.placed, line), 64 * window.kept.size)
      prove Stretch.window(window).moves(window.lines.start + source, to)
      prove bit_at(bits, lane, line) == covers(edges, window.lines.start + source)
    }
  }
}

// Two rows end to end, without the edges at which they meet.
spec fn joined(first: [u32], second: [u32]) -> [u32] {
  if first.size > 0 and second.size > 0 and first[first.size - 1] == second[0] {
    first[..first.size - 1] + second[1..]
  } else {
    first + second
  }
}

proof fn rows_join(first: Edges, second: [u32], at: Int) {
  require first.is_row(), first.ends_by(at), rises(second), every edge in second { at <= edge }

  spec both = joined(first.list(), second)
  claim rises(both)
  claim every line: Int {
    covers(both, line) == (covers(first.list(), line) != covers(second, line))
  }

  buffers.edges_end_by(first, at)
}
