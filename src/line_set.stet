// Gathers the lines of one file that any of some tests ran, and compares two such sets.
//
// The lines go in and come out as a row's edges (see runs.stet), so a run costs the same however
// long it is.
import ./runs
import ./spans { Lines, Span }

// A file gets a table once it has a run for this many lines. Fewer runs are quicker to sort.
const lines_per_run = 8

// The runs are listed in `loose` until there's a table. Then `reach` has, for each line, the
// furthest end of a run that starts there.
pub type LineSet { pub readonly lines: Lines, loose: List<Span> = [], reach: List<u32> = [] }

pub fn LineSet.new(lines: Lines) -> LineSet { LineSet { lines } }

pub inline fn LineSet.add(edit self, row: [u32]) {
  if @reach.is_empty() { return @add_loose(row) }
  edit reach = @reach[..]
  for run in 0..row.size / 2 { extend(edit reach, row[2 * run], row[2 * run + 1]) }
}

fn LineSet.add_loose(edit self, row: [u32]) {
  for run in 0..row.size / 2 {
    @loose.push(Span { start: row[2 * run], end: row[2 * run + 1] })
  }

  if @loose.size * lines_per_run <= @lines { return }

  @reach = List.filled(@lines + 1, 0)
  for span in @loose { extend(edit @reach, u32(span.start), u32(span.end)) }
  @loose = []
}

inline fn extend(edit reach: [u32], start: u32, end: u32) { reach[start] = max(reach[start], end) }

pub fn LineSet.row(take self) -> List<u32> {
  if @reach.is_empty() { return copy runs.united(take @loose).items() }

  var row = List<u32>(), furthest = u32(0)
  for line, end in @reach {
    furthest = max(furthest, end)
    mark(edit row, u32(line), line < furthest)
  }

  row
}

// Says whether the lines are covered from this one on. It has to be past the row's edges.
inline fn mark(edit row: List<u32>, line: u32, is_covered: Bool) {
  if is_covered != (row.size % 2 == 1) { row.push(line) }
}

// What a line that's in the second of two rows does to the first.
type Operation = add | remove

fn combine(first: [u32], operation: Operation, second: [u32]) -> List<u32> {
  var row = List<u32>(), in_first: Size = 0, in_second: Size = 0
  row.reserve(first.size + second.size)
  while in_first < first.size or in_second < second.size {
    is_first_next =
      in_second == second.size or (in_first < first.size and first[in_first] <= second[in_second])
    line = if is_first_next { first[in_first] } else { second[in_second] }
    if is_first_next { in_first += 1 }
    if in_second < second.size and second[in_second] == line { in_second += 1 }
    mark(edit row, line, if in_second % 2 == 1 { operation is :add } else { in_first % 2 == 1 })
  }

  row
}

// What a refresh does to a file. Each is a row.
pub data Change { covered: List<u32>, gained: List<u32>, lost: List<u32> }

// Takes the lines of the tests that are kept, the old lines of those that are replaced or retired,
// and the lines in the listing.
pub fn compare(take kept: LineSet, take dropped: LineSet, take listed: LineSet) -> Change {
  in_both = kept.row()
  (before, after) = (combine(in_both, :add, dropped.row()), combine(in_both, :add, listed.row()))
  (gained, lost) = (combine(after, :remove, before), combine(before, :remove, after))
  Change { covered: after, gained, lost }
}

pub fn count_lines(row: [u32]) -> Size {
  var count: Size = 0
  for run in 0..row.size / 2 { count += row[2 * run + 1] - row[2 * run] }
  count
}
