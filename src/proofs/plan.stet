part of plan

// `after` goes on from `before` with these old lines, which if they're kept go to `new_start`.
spec fn adds_lines(
  before: [Stretch],
  after: [Stretch],
  lines: Span,
  new_start: Int,
  is_kept: Bool,
) -> Bool {
  spec new_end = new_start + if is_kept { lines.size() } else { 0 }
  new_end <= max_lines and are_end_to_end(after, lines.end, new_end) and every from: Int {
    every to: Int {
      moves(after, from, to)
        == (moves(before, from, to)
          or (is_kept and lines.has(from) and to - new_start == from - lines.start))
    }
  }
}

spec fn extends(before: Window, after: Window, count: Int, new_start: Int, is_kept: Bool) -> Bool {
  spec new_end = new_start + if is_kept { count } else { 0 }
  after.lines.start == before.lines.start
    and after.lines.end == before.lines.end + count
    and after.new_start == before.new_start
    and new_end <= max_lines
    and after.ends_by(new_end)
    and every from: Int {
      every to: Int {
        after.moves(from, to)
          == (before.moves(from, to)
            or (is_kept
              and before.lines.end <= from < after.lines.end
              and to - new_start == from - before.lines.end))
      }
    }
}

// No line from `start` on is under the masks.
pub proof fn rank_is_total(list: [u64], start: Int) {
  require every line in start..64 * list.size { not is_under(list, line) }
  claim rank(list, start) == rank(list, 64 * list.size)
}

proof fn appends_run(before: [u64], after: [u64], start: Lines, count: Lines) {
  require every line: Int {
    if is_under(before, line) { line < start }
  }

  require every line: Int {
    is_under(after, line) == (is_under(before, line) or start <= line < start + count)
  }

  require before.size <= 1 << 56, after.size <= 1 << 56

  spec total = rank(before, 64 * before.size)
  claim rank(after, 64 * after.size) == total + count
  claim every line in 0..start {
    rank(after, line) == rank(before, line)
      and (rank(before, line) < total or not is_under(before, line))
  }

  claim every line in start..start + count { rank(after, line) == total + line - start }

  rank_is_total(before, start)
  rank_is_total(after, start + count)

  prove every line in start..start + count + 1 { rank(after, line) == total + line - start }
  prove every line in 0..start { rank(before, line) < total or not is_under(before, line) } by {
    blocks.ranks_grow(before, line, start)
  }
}

proof fn extends_last(
  before: [Stretch],
  after: [Stretch],
  lines: Span,
  new_start: Int,
  is_kept: Bool,
) {
  spec last = before.size - 1

  require last >= 0, after.size == before.size, after[..last] == before[..last]
  require are_end_to_end(before, lines.start, new_start)
  require before[last] is :window(was)
    and after[last] is :window(now)
    and extends(was, now, lines.size(), new_start, is_kept)

  claim adds_lines(before, after, lines, new_start, is_kept)
}

// The stretches are right for the lines before these two, which come after as many survivors.
spec fn is_planned(
  stretches: [Stretch],
  areas: [Area],
  file: Int,
  old_end: Int,
  new_end: Int,
) -> Bool {
  are_end_to_end(stretches, old_end, new_end)
    and old_survivors(areas, file, old_end) == new_survivors(areas, file, new_end)
    and every from: Int {
      every to: Int {
        moves(stretches, from, to) == (from < old_end and is_same_line(areas, file, from, to))
      }
    }
}

spec fn all_survive(areas: [Area], file: Int, start: Int, new_start: Int, count: Int) -> Bool {
  (every line in start..start + count { not is_removed(areas, file, line) })
    and every line in new_start..new_start + count { not is_inserted(areas, file, line) }
}

// The lines before the area at `next` survive, back to the one before it.
proof fn lines_survive(
  areas: [Area],
  file: Int,
  first: Size,
  end: Size,
  next: Int,
  start: Int,
  new_start: Int,
  count: Int,
) {
  require are_in_step(areas), are_of_file(areas, file, first, end), first <= next <= end
  require if next == first {
    start == 0 and new_start == 0
  } else {
    start == areas[next - 1].removed.end and new_start == areas[next - 1].inserted.end
  }

  require next == end or start + count == areas[next].removed.start
  claim next == end or new_start + count == areas[next].inserted.start
  claim all_survive(areas, file, start, new_start, count)
}

proof fn plans_survivors(
  before: [Stretch],
  after: [Stretch],
  areas: [Area],
  file: Int,
  start: Lines,
  new_start: Lines,
  count: Lines,
) {
  require start + count <= max_lines,
    is_planned(before, areas, file, start, new_start),
    all_survive(areas, file, start, new_start, count)
  require adds_lines(before, after, Span { start, end: start + count }, new_start, true)
  claim is_planned(after, areas, file, start + count, new_start + count)

  prove every from in start..start + count + 1 {
    old_survivors(areas, file, from) == old_survivors(areas, file, start) + from - start
  }

  prove every to in new_start..new_start + count + 1 {
    new_survivors(areas, file, to) == new_survivors(areas, file, new_start) + to - new_start
  }

  prove every from in start..start + count {
    every to: Int {
      is_same_line(areas, file, from, to) == (to - new_start == from - start)
    }
  } by {
    edits.lines_pair_off(areas, file, from, to, from, new_start + from - start)
  }
}

proof fn plans_area(before: [Stretch], after: [Stretch], areas: [Area], at: Int) {
  require 0 <= at < areas.size

  spec area = areas[at]

  require is_planned(before, areas, area.file, area.removed.start, area.inserted.start)
  require adds_lines(before, after, area.removed, area.inserted.start, false)

  claim is_planned(after, areas, area.file, area.removed.end, area.inserted.end)

  prove every line in area.removed.start..area.removed.end { is_removed(areas, area.file, line) }
  prove old_survivors(areas, area.file, area.removed.end)
    == old_survivors(areas, area.file, area.removed.start)
}

// Two stretches that differ only in the areas that they list.
spec fn has_same_lines(before: Stretch, after: Stretch) -> Bool {
  if before is :window(was) and after is :window(now) {
    now.lines == was.lines
      and now.new_start == was.new_start
      and now.kept == was.kept
      and now.placed == was.placed
  } else {
    after == before
  }
}

proof fn lines_move_as_before(before: [Stretch], after: [Stretch], old_end: Int, new_end: Int) {
  require after.size == before.size,
    every at, stretch in after { has_same_lines(before[at], stretch) }
  require are_end_to_end(before, old_end, new_end), new_end <= max_lines
  claim are_end_to_end(after, old_end, max_lines)
  claim every from: Int {
    every to: Int { moves(after, from, to) == moves(before, from, to) }
  }
}

spec fn is_slid(stretches: [Stretch], line: Int) -> Bool {
  any stretch in stretches { stretch is :slide(lines, _) and lines.has(line) }
}

// Any new slide is among these lines, and leaves out the first and the last of them.
spec fn slides_only_inside(before: [Stretch], after: [Stretch], lines: Span) -> Bool {
  every line: Int {
    if is_slid(after, line) { is_slid(before, line) or lines.start < line < lines.end - 1 }
  }
}

spec fn slides_no_witness(stretches: [Stretch], areas: [Area], file: Int, old_lines: Int) -> Bool {
  every line: Int {
    if is_slid(stretches, line) {
      every area in areas { area.file != file or not is_witness(area, old_lines, line) }
    }
  }
}

proof fn slides_miss_witnesses(
  before: [Stretch],
  after: [Stretch],
  areas: [Area],
  file: Int,
  old_lines: Int,
  lines: Span,
) {
  require slides_no_witness(before, areas, file, old_lines),
    slides_only_inside(before, after, lines)
  require every area in areas {
    area.file != file or area.removed.end <= lines.start or lines.end <= area.removed.start
  }

  claim slides_no_witness(after, areas, file, old_lines)
}

spec fn are_in_order(stretches: [Stretch]) -> Bool {
  every at, stretch in stretches { stretch.old_span().start == old_end_of(stretches, at) }
}

// A window's list is within the file's areas, and leaves out none that has a witness in it.
spec fn Stretch.has_range(self, areas: [Area], first: Size, end: Size, old_lines: Int) -> Bool {
  if self is :window(window) {
    first <= window.first_area and window.end_area <= end <= areas.size and every at in first..end {
      window.first_area <= at < window.end_area
        or every line in window.lines.start..window.lines.end {
          not is_witness(areas[at], old_lines, line)
        }
    }
  }
}
