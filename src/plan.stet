// Plans how one edited file's lines move. A plan is made once, and then run on every band.
//
// The old file is cut into stretches. One with edits in it or beside it is a window, which is small
// enough to hold as blocks of bits. The lines of any other just slide to a new position.
import ./blocks { bit_run, block_lines }
import ./edits { Area }
import ./spans { Lines, Span }

// The most lines in a window, before or after the edits.
pub const window_blocks = 32
pub const window_lines = window_blocks * block_lines

// Surviving lines are under `kept`, counting from the start of `lines`, and go to the positions
// under `placed`, counting from `new_start`. Neither list has a mask past the last surviving line.
// The areas from `first_area` up to `end_area` have a witness here.
pub data Window {
  lines: Span,
  new_start: Lines,
  kept: List<u64> = [],
  placed: List<u64> = [],
  first_area: Size = 0,
  end_area: Size = 0,
}

pub type Stretch = window(Window) | slide(lines: Span, new_start: Lines)

pub type Plan { pub readonly old_lines: Lines, pub readonly stretches: List<Stretch> = [] }

// Returns the old lines of the area's file of which a test has to have run one, to touch the area.
// They're the removed lines, or if there are none, the lines on either side of the insertion.
pub fn witness_lines(area: Area, file_lines: Lines) -> Span {
  if not area.removed.is_empty() { return area.removed }
  at = area.removed.start
  Span { start: max(at - 1, 0), end: min(at + 1, file_lines) }
}

// The file's areas are those from `first` up to `end`.
pub fn Plan.new(areas: [Area], first: Size, end: Size, old_lines: Lines) -> Plan {
  var plan = Plan { old_lines }, start: Lines = 0, new_start: Lines = 0
  plan.stretches.reserve_exact(1)
  for area in areas[first..end] {
    plan.keep(Span { start, end: area.removed.start }, new_start)
    plan.add(area.removed, area.inserted.start, is_kept: false)
    (start, new_start) = (area.removed.end, area.inserted.end)
  }

  plan.keep(Span { start, end: old_lines }, new_start)
  plan.find_witnesses(areas, first, end)
  plan
}

// The first and last lines of a long run stay in windows, since they may be beside an insertion.
fn Plan.keep(edit self, lines: Span, new_start: Lines) {
  if lines.size() <= window_lines / 2 { return @add(lines, new_start, is_kept: true) }
  middle = Span { start: lines.start + 1, end: lines.end - 1 }
  @add(Span { start: lines.start, end: middle.start }, new_start, is_kept: true)
  @stretches.push(:slide(middle, new_start + 1))
  @add(Span { start: middle.end, end: lines.end }, new_start + 1 + middle.size(), is_kept: true)
}

// Adds the next old lines to the last window, and to new ones when that's full.
fn Plan.add(edit self, lines: Span, new_start: Lines, is_kept: Bool) {
  var from = lines.start, to = new_start
  while from < lines.end {
    if edit @stretches.last() is some(:window(window)) and window.room(to) > 0 {
      count = min(lines.end - from, window.room(to))
      if is_kept {
        set_bits(
          edit window.kept,
          Span { start: from, end: from + count }.shifted(-window.lines.start),
        )
        set_bits(edit window.placed, Span { start: to, end: to + count }.shifted(-window.new_start))
        to += count
      }

      from += count
      window.lines = Span { start: window.lines.start, end: from }
    } else {
      @stretches.push(:window(Window { lines: Span.empty_at(from), new_start: to }))
    }
  }
}

// How many more lines fit, if the next would go to `to`.
fn Window.room(self, to: Lines) -> Int { window_lines - max(@lines.size(), to - @new_start) }

fn set_bits(edit masks: List<u64>, lines: Span) {
  masks.grow_to(lines.end.ceil_div(block_lines), 0)
  lines.each_block((block, first, count) => { masks[block] |= bit_run(first, count) })
}

fn Plan.find_witnesses(edit self, areas: [Area], first: Size, end: Size) {
  old_lines = @old_lines
  var low = first, high = first
  for edit stretch in @stretches {
    if edit stretch is :window(window) {
      while low < end and witness_lines(areas[low], old_lines).end <= window.lines.start {
        low += 1
      }

      while high < end and witness_lines(areas[high], old_lines).start < window.lines.end {
        high += 1
      }

      (window.first_area, window.end_area) = (low, high)
    }
  }
}

test "an insertion's witnesses are its neighbors, within its file" {
  (at, lines, start, end) = each((3, 9, 2, 4), (0, 9, 0, 1), (9, 9, 8, 9), (0, 0, 0, 0))
  area = Area { file: 0, removed: Span.empty_at(at), inserted: Span { start: at, end: at + 1 } }
  expect witness_lines(area, lines) == Span { start, end }
}
