// Why the two transposes give each row the areas whose witnesses it ran.
part of batch

spec fn Transposed.is_of(self, bits: [Block]) -> Bool {
  @block < 0 or every line in 0..64 {
    every lane in 0..64 {
      has_bit(@by_line[line], lane) == bit_at(bits, lane, 64 * @block + line)
    }
  }
}

// The word has a bit for each lane that ran a line from `start` up to `end`.
spec fn are_rows(rows: u64, bits: [Block], start: Int, end: Int) -> Bool {
  every lane in 0..64 {
    has_bit(rows, lane) == any line in start..end { bit_at(bits, lane, line) }
  }
}

spec fn ran_witness(
  bits: [Block],
  lane: Int,
  window: Window,
  areas: [Area],
  area: Int,
  lines: Int,
) -> Bool {
  0 <= area < areas.size and any line in window.lines.start..window.lines.end {
    is_witness(areas[area], lines, line) and bit_at(bits, lane, line - window.lines.start)
  }
}

spec fn adds_square(before: [Found], after: [Found], square: Block, lanes: Int, word: Int) -> Bool {
  (every each in after { each.lane < lanes or before.has(each) }) and every lane in 0..64 {
    every area: Int {
      is_found(after, lane, area)
        == (is_found(before, lane, area)
          or (lane < lanes and has_bit(square[lane], area - 32 * word)))
    }
  }
}

// `after` also has the window's areas before `end`, for each lane that ran a witness.
spec fn adds_found(
  before: [Found],
  after: [Found],
  bits: [Block],
  lanes: Tests,
  window: Window,
  areas: [Area],
  lines: Int,
  end: Int,
) -> Bool {
  (every each in after { each.lane < lanes or before.has(each) }) and every lane in 0..lanes {
    every area: Int {
      is_found(after, lane, area)
        == (is_found(before, lane, area)
          or (window.first_area <= area < end
            and ran_witness(bits, lane, window, areas, area, lines)))
    }
  }
}

proof fn finds_a_word(
  at_first: [Found],
  before: [Found],
  after: [Found],
  bits: [Block],
  lanes: Tests,
  window: Window,
  areas: [Area],
  lines: Int,
  first: Size,
  end: Size,
  square: Block,
) {
  spec word = first / 32

  require window.first_area <= first < end <= 32 * word + 32
  require adds_found(at_first, before, bits, lanes, window, areas, lines, first),
    adds_square(before, after, square, lanes, word)
  require every lane in 0..64 {
    every k in 0..64 {
      has_bit(square[lane], k)
        == (first <= 32 * word + k < end
          and ran_witness(bits, lane, window, areas, 32 * word + k, lines))
    }
  }

  claim adds_found(at_first, after, bits, lanes, window, areas, lines, end)
}

proof fn finds_in_window(
  at_first: Batch,
  batch: Batch,
  before: [Found],
  after: [Found],
  plan: Plan,
  at: Int,
  areas: [Area],
) {
  require 0 <= at < plan.stretches.size, keeps_rows(at_first, batch)
  require at_first.has_found(before, plan.stretches[..at], areas, plan.old_lines)
  require plan.stretches[at] is :window(window)
    and batch.is_laid_out(window.lines)
    and adds_found(
      before, after, batch.bits, batch.size, window, areas, plan.old_lines, window.end_area,
    )
  claim at_first.has_found(after, plan.stretches[..at + 1], areas, plan.old_lines)

  if plan.stretches[at] is :window(window) {
    prove every lane in 0..batch.size {
      every area in window.first_area..window.end_area {
        ran_witness(batch.bits, lane, window, areas, area, plan.old_lines)
          == has_witness(plan.stretches[at], areas, area, plan.old_lines, at_first.recorded(lane))
      }
    }
  }
}
