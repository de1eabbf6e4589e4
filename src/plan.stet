// Plans how one edited file's lines move. A plan is made once, and then run on every band.
//
// The old file is cut into stretches. One with edits in it or beside it is a window, which is small
// enough to hold as blocks of bits. The lines of any other just slide to a new position.
import ./blocks { bit_run, block_lines, is_under, rank }
import ./edits {
  Area, are_in_step, is_inserted, is_removed, is_same_line, new_survivors, old_survivors,
}
import ./spans { Lines, Span, max_lines }

part proofs/plan

// The most lines in a window, before or after the edits.
pub const window_blocks = 32
pub const window_lines = window_blocks * block_lines

// Surviving lines are under `kept`, counting from the start of `lines`, and go to the positions
// under `placed`, counting from `new_start`. Neither list has a mask past the last surviving line.
// The areas from `first_area` up to `end_area` have a witness here.
pub data Window {
  lines: Span,
  new_start: Lines,
  kept: List<u64> = [],
  placed: List<u64> = [],
  first_area: Size = 0,
  end_area: Size = 0,
}

pub type Stretch = window(Window) | slide(lines: Span, new_start: Lines)

pub type Plan { pub readonly old_lines: Lines, pub readonly stretches: List<Stretch> = [] }
  claim are_end_to_end(@stretches, @old_lines, max_lines)

pub spec fn Stretch.old_span(self) -> Span {
  match self {
    :window(window) => window.lines
    :slide(lines, _) => lines
  }
}

pub spec fn Stretch.first_new_line(self) -> Int {
  match self {
    :window(window) => window.new_start
    :slide(_, new_start) => new_start
  }
}

// Whether the window takes this old line to this new one.
pub spec fn Window.moves(self, from: Int, to: Int) -> Bool {
  is_under(@kept, from - @lines.start)
    and is_under(@placed, to - @new_start)
    and rank(@kept, from - @lines.start) == rank(@placed, to - @new_start)
}

pub spec fn Stretch.moves(self, from: Int, to: Int) -> Bool {
  match self {
    :window(window) => window.moves(from, to)
    :slide(lines, new_start) => lines.has(from) and to - new_start == from - lines.start
  }
}

pub spec fn moves(stretches: [Stretch], from: Int, to: Int) -> Bool {
  any stretch in stretches { stretch.moves(from, to) }
}

// A window keeps only its own lines, has a place for each, and puts them all before `new_end`.
pub spec fn Window.ends_by(self, new_end: Int) -> Bool {
  @new_start <= new_end
    and (every line: Int {
      if is_under(@kept, line) { line < @lines.size() }
    })
    and (every line: Int {
      if is_under(@placed, line) { @new_start + line < new_end }
    })
    and rank(@kept, 64 * @kept.size) == rank(@placed, 64 * @placed.size)
}

pub spec fn Stretch.ends_by(self, new_end: Int) -> Bool {
  match self {
    :window(window) => window.ends_by(new_end)
    :slide(lines, new_start) => not lines.is_empty() and new_start + lines.size() <= new_end
  }
}

// Where the first `count` stretches end in the old file.
pub spec fn old_end_of(stretches: [Stretch], count: Int) -> Int {
  if 0 < count <= stretches.size { stretches[count - 1].old_span().end } else { 0 }
}

// The stretches fill the old file up to `old_end`, and keep their order in the new one.
pub spec fn are_end_to_end(stretches: [Stretch], old_end: Int, new_end: Int) -> Bool {
  old_end_of(stretches, stretches.size) == old_end and every at, stretch in stretches {
    stretch.old_span().start == old_end_of(stretches, at)
      and stretch.ends_by(
        if at + 1 < stretches.size { stretches[at + 1].first_new_line() } else { new_end }
      )
  }
}

// Whether the plan moves a file's lines just as the plain version does.
pub spec fn Plan.moves_plainly(self, areas: [Area], file: Int) -> Bool {
  every from: Int {
    every to: Int {
      moves(@stretches, from, to) == (from < @old_lines and is_same_line(areas, file, from, to))
    }
  }
}

// A test touches an area if it ran one of these old lines, as README.md says.
pub spec fn is_witness(area: Area, file_lines: Int, line: Int) -> Bool {
  is_beside = line == area.removed.start - 1 or line == area.removed.start
  if area.removed.is_empty() {
    is_beside and 0 <= line < file_lines
  } else {
    area.removed.has(line)
  }
}

// A stretch lists each of a file's areas that has a witness in it, and no other file's. A slide has
// no list, so it can't have a witness.
pub spec fn Stretch.lists_areas(self, areas: [Area], file: Int, file_lines: Int) -> Bool {
  every at, area in areas {
    is_listed = self is :window(window) and window.first_area <= at < window.end_area
    if is_listed {
      area.file == file
    } else {
      area.file != file or every line in @old_span().start..@old_span().end {
        not is_witness(area, file_lines, line)
      }
    }
  }
}

// Returns the old lines of the area's file of which a test has to have run one, to touch the area.
// They're the removed lines, or if there are none, the lines on either side of the insertion.
pub fn witness_lines(area: Area, file_lines: Lines) -> Span {
  claim every line: Int { result.has(line) == is_witness(area, file_lines, line) }

  if not area.removed.is_empty() { return area.removed }
  at = area.removed.start
  Span { start: max(at - 1, 0), end: min(at + 1, file_lines) }
}

// The file's areas are those from `first` up to `end`.
pub fn Plan.new(areas: [Area], file: Size, first: Size, end: Size, old_lines: Lines) -> Plan {
  proved require are_in_step(areas), are_of_file(areas, file, first, end)
  claim result.old_lines == old_lines and result.moves_plainly(areas, file)
  claim every area in areas { area.file != file or area.removed.end <= old_lines }
  claim every stretch in result.stretches { stretch.lists_areas(areas, file, old_lines) }

  var stretches = List<Stretch>(), start: Lines = 0, new_start: Lines = 0
  stretches.reserve_exact(1)
  for nth, area in areas[first..end] {
    invariant is_planned(stretches, areas, file, start, new_start)
    invariant if nth == 0 {
      start == 0 and new_start == 0
    } else {
      start == areas[first + nth - 1].removed.end
        and new_start == areas[first + nth - 1].inserted.end
    }

    spec before = stretches
    proof lines_survive(
      areas,
      file,
      first,
      end,
      first + nth,
      start,
      new_start,
      area.removed.start - start,
    )
    keep(edit stretches, Span { start, end: area.removed.start }, new_start)
    proof plans_survivors(
      before,
      stretches,
      areas,
      file,
      start,
      new_start,
      area.removed.start - start,
    )
    proof slides_miss_witnesses(before, stretches, areas, file, old_lines, Span {
      start,
      end: area.removed.start,
    })

    spec middle = stretches
    add(edit stretches, area.removed, area.inserted.start, is_kept: false)
    proof plans_area(middle, stretches, areas, first + nth)
    (start, new_start) = (area.removed.end, area.inserted.end)
  }

  spec before = stretches
  keep(edit stretches, Span { start, end: old_lines }, new_start)
  proof plans_survivors(before, stretches, areas, file, start, new_start, old_lines - start)
  proof slides_miss_witnesses(before, stretches, areas, file, old_lines, Span {
    start,
    end: old_lines,
  })

  spec planned = stretches
  find_witnesses(edit stretches, areas, first, end, old_lines)
  proof lines_move_as_before(planned, stretches, old_lines, new_start + old_lines - start)
  Plan { old_lines, stretches }
}

pub spec fn are_of_file(areas: [Area], file: Int, first: Int, end: Int) -> Bool {
  first <= end <= areas.size
    and every at, area in areas { (area.file == file) == (first <= at < end) }
}

// The first and last lines of a long run stay in windows, since they may be beside an insertion.
fn keep(edit stretches: List<Stretch>, lines: Span, new_start: Lines) {
  proved require are_end_to_end(stretches, lines.start, new_start)
  claim adds_lines(old stretches, stretches, lines, new_start, true)
  claim slides_only_inside(old stretches, stretches, lines)

  if lines.size() <= window_lines / 2 {
    return add(edit stretches, lines, new_start, is_kept: true)
  }

  middle = Span { start: lines.start + 1, end: lines.end - 1 }
  add(edit stretches, Span { start: lines.start, end: middle.start }, new_start, is_kept: true)
  stretches.push(:slide(middle, new_start + 1))
  add(
    edit stretches,
    Span { start: middle.end, end: lines.end },
    new_start + 1 + middle.size(),
    is_kept: true,
  )
}

// Adds the next old lines to the last window, and to new ones when that's full.
fn add(edit stretches: List<Stretch>, lines: Span, new_start: Lines, is_kept: Bool) {
  proved require are_end_to_end(stretches, lines.start, new_start)
  claim adds_lines(old stretches, stretches, lines, new_start, is_kept)
  claim every line: Int { is_slid(stretches, line) == is_slid(old stretches, line) }

  var from = lines.start, to = new_start
  while from < lines.end {
    invariant lines.start <= from <= lines.end
      and to == new_start + if is_kept { from - lines.start } else { 0 }
    invariant adds_lines(
      old stretches,
      stretches,
      Span { start: lines.start, end: from },
      new_start,
      is_kept,
    )

    spec (before, was_from, was_to) = (stretches, from, to)
    if edit stretches.last() is some(:window(window)) and window.room(to) > 0 {
      count = min(lines.end - from, window.room(to))
      window.extend(count, to, is_kept)
      from += count
      if is_kept { to += count }
      proof extends_last(before, stretches, Span { start: was_from, end: from }, was_to, is_kept)
    } else {
      window = Window { lines: Span.empty_at(from), new_start: to }
      stretches.push(:window(window))
    }
  }
}

// Takes in the next `count` old lines. If they're kept, the first of them goes to `to`.
fn Window.extend(edit self, count: Lines, to: Lines, is_kept: Bool) {
  proved require @ends_by(to)
  claim extends(old self, self, count, to, is_kept)

  if is_kept {
    set_bits(edit @kept, Span { start: @lines.size(), end: @lines.size() + count })
    set_bits(edit @placed, Span { start: to, end: to + count }.shifted(-@new_start))
    proof appends_run(old @kept, @kept, @lines.size(), count)
    proof appends_run(old @placed, @placed, to - @new_start, count)
  }

  @lines = Span { start: @lines.start, end: @lines.end + count }
}

// How many more lines fit, if the next would go to `to`.
fn Window.room(self, to: Lines) -> Int { window_lines - max(@lines.size(), to - @new_start) }

fn set_bits(edit masks: List<u64>, lines: Span) {
  claim every line: Int {
    is_under(masks, line) == (is_under(old masks, line) or lines.has(line))
  }

  masks.grow_to(lines.end.ceil_div(block_lines), 0)
  spec var done = lines.start
  lines.each_block((block, first, count) => {
    invariant done == 64 * block + first
    invariant every line: Int {
      is_under(masks, line) == (is_under(old masks, line) or lines.start <= line < done)
    }

    masks[block] |= bit_run(first, count)
    spec done += count
  })
}

fn find_witnesses(
  edit stretches: [Stretch],
  areas: [Area],
  first: Size,
  end: Size,
  old_lines: Lines,
) {
  proved require are_in_order(stretches), are_in_step(areas), first <= end <= areas.size
  proved require every at in first..end { areas[at].file == areas[first].file }
  claim every at, stretch in stretches {
    has_same_lines((old stretches)[at], stretch) and stretch.has_range(areas, first, end, old_lines)
  }

  var low = first, high = first
  for at, edit stretch in stretches {
    invariant first <= low <= end and first <= high <= end
    invariant every n in first..low {
      every line: Int {
        if is_witness(areas[n], old_lines, line) { line < old_end_of(old stretches, at) }
      }
    }

    if edit stretch is :window(window) {
      while low < end and witness_lines(areas[low], old_lines).end <= window.lines.start {
        invariant every n in first..low {
          every line: Int {
            if is_witness(areas[n], old_lines, line) { line < window.lines.start }
          }
        }

        low += 1
      }

      while high < end and witness_lines(areas[high], old_lines).start < window.lines.end {
        high += 1
      }

      prove every n in high..end {
        every line: Int {
          if is_witness(areas[n], old_lines, line) { line >= window.lines.end }
        }
      }

      (window.first_area, window.end_area) = (low, high)
    }
  }
}

test "an insertion's witnesses are its neighbors, within its file" {
  (at, lines, start, end) = each((3, 9, 2, 4), (0, 9, 0, 1), (9, 9, 8, 9), (0, 0, 0, 0))
  area = Area { file: 0, removed: Span.empty_at(at), inserted: Span { start: at, end: at + 1 } }
  expect witness_lines(area, lines) == Span { start, end }
}
