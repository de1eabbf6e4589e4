// Gathers the lines of one file that any of some tests ran, and compares such sets.
//
// The lines go in and come out as a row's edges (see runs.stet), so a run costs the same however
// long it is.
import ./buffers { covers, covers_between, rises }
import ./runs
import ./spans { Lines, Span }

part proofs/line_set

// A file gets a table once it has a run for this many lines. Fewer runs are quicker to sort.
const lines_per_run = 8

// The edges are those of whole runs, of which none is empty or meets the next.
pub spec fn is_row(edges: [u32]) -> Bool { edges.size % 2 == 0 and rises(edges) }

// The runs are listed in `loose` until there's a table. Then `reach` has, for each line, the
// furthest end of a run that starts there.
pub type LineSet { pub readonly lines: Lines, loose: List<Span> = [], reach: List<u32> = [] }
  claim every span in @loose { span.start < span.end <= @lines }
  claim @reach.is_empty() or (@reach.size == @lines + 1 and @loose.is_empty())
  claim every end in @reach { end <= @lines }

pub spec fn LineSet.has(self, line: Int) -> Bool {
  runs.any_has(@loose, line) or reaches(@reach, line)
}

spec fn reaches(reach: [u32], line: Int) -> Bool {
  any start in 0..reach.size { start <= line < reach[start] }
}

pub fn LineSet.new(lines: Lines) -> LineSet {
  claim every line: Int { not result.has(line) }

  LineSet { lines }
}

pub inline fn LineSet.add(edit self, row: [u32]) {
  proved require is_row(row), every edge in row { edge <= @lines }
  claim every line: Int { @has(line) == ((old self).has(line) or covers(row, line)) }

  if @reach.is_empty() { return @add_loose(row) }
  edit reach = @reach[..]
  for run in 0..row.size / 2 {
    proof covers_next_run(row, run)
    extend(edit reach, row[2 * run], row[2 * run + 1])
  }
}

fn LineSet.add_loose(edit self, row: [u32]) {
  proved require @reach.is_empty(), is_row(row), every edge in row { edge <= @lines }
  claim every line: Int { @has(line) == ((old self).has(line) or covers(row, line)) }

  for run in 0..row.size / 2 {
    invariant every line: Int {
      runs.any_has(@loose, line) == (runs.any_has(old @loose, line) or covers(row[..2 * run], line))
    }

    @loose.push(Span { start: row[2 * run], end: row[2 * run + 1] })
  }

  if @loose.size * lines_per_run <= @lines { return }

  @reach = List.filled(@lines + 1, 0)
  for nth, span in @loose {
    invariant every line: Int { reaches(@reach, line) == runs.any_has(@loose[..nth], line) }

    extend(edit @reach, u32(span.start), u32(span.end))
  }

  @loose = []
}

inline fn extend(edit reach: [u32], start: u32, end: u32) {
  claim every line: Int {
    reaches(reach, line) == (reaches(old reach, line) or start <= line < end)
  }

  claim every at in 0..reach.size { reach[at] == (old reach)[at] or reach[at] == end }

  reach[start] = max(reach[start], end)
}

pub fn LineSet.row(take self) -> List<u32> {
  claim is_row(result) and every line: Int { covers(result, line) == (old self).has(line) }

  if @reach.is_empty() { return copy runs.united(take @loose).items() }

  var row = List<u32>(), furthest = u32(0)
  for line, end in @reach {
    invariant every at in 0..line { @reach[at] <= furthest }
    invariant furthest == 0 or any at in 0..line { @reach[at] == furthest }
    invariant every earlier: Int {
      if earlier < line { covers(row, earlier) == reaches(@reach, earlier) }
    }

    invariant (row.size % 2 == 1) == (0 < line <= furthest)

    furthest = max(furthest, end)
    mark(edit row, u32(line), line < furthest)
  }

  row
}

// Says whether the lines are covered from this one on.
inline fn mark(edit row: List<u32>, from: u32, is_covered: Bool) {
  proved require rises(row), every edge in row { edge < from }
  claim rises(row) and (row.size % 2 == 1) == is_covered and every edge in row { edge <= from }
  claim every line: Int {
    covers(row, line) == if line < from { covers(old row, line) } else { is_covered }
  }

  if is_covered != (row.size % 2 == 1) { row.push(from) }
}

// What a line that's in the second of two rows does to the first.
type Operation = add | remove

spec fn is_combined(first: [u32], operation: Operation, second: [u32], line: Int) -> Bool {
  match operation {
    :add => covers(first, line) or covers(second, line)
    :remove => covers(first, line) and not covers(second, line)
  }
}

fn combine(first: [u32], operation: Operation, second: [u32]) -> List<u32> {
  proved require is_row(first), is_row(second)
  claim is_row(result)
  claim every line: Int {
    covers(result, line) == is_combined(first, operation, second, line)
  }

  var row = List<u32>(), in_first: Size = 0, in_second: Size = 0
  spec var last = -1
  row.reserve(first.size + second.size)
  while in_first < first.size or in_second < second.size {
    // Both rows have been walked up to the line `last`.
    invariant has_passed(first, in_first, last) and has_passed(second, in_second, last)
    invariant (row.size % 2 == 1)
      == if in_second % 2 == 1 { operation is :add } else { in_first % 2 == 1 }
    invariant every at: Int {
      if is_before_next(first, in_first, at) and is_before_next(second, in_second, at) {
        covers(row, at) == is_combined(first, operation, second, at)
      }
    }

    is_first_next =
      in_second == second.size or (in_first < first.size and first[in_first] <= second[in_second])
    line = if is_first_next { first[in_first] } else { second[in_second] }
    if is_first_next { in_first += 1 }
    if in_second < second.size and second[in_second] == line { in_second += 1 }
    mark(edit row, line, if in_second % 2 == 1 { operation is :add } else { in_first % 2 == 1 })
    spec last = line
    proof covers_up_to_next(first, in_first, line)
    proof covers_up_to_next(second, in_second, line)
  }

  row
}

// What a refresh does to a file. Each is a row.
pub data Change { covered: List<u32>, gained: List<u32>, lost: List<u32> }

// Takes the lines of the tests that are kept, the old lines of the outgoing ones, which are
// replaced or retired, and the lines in the listing.
pub fn compare(take kept: LineSet, take outgoing: LineSet, take listed: LineSet) -> Change {
  claim is_row(result.covered) and is_row(result.gained) and is_row(result.lost)
  claim every line: Int {
    was_covered = (old kept).has(line) or (old outgoing).has(line)
    is_covered = (old kept).has(line) or (old listed).has(line)
    covers(result.covered, line) == is_covered
      and covers(result.gained, line) == (is_covered and not was_covered)
      and covers(result.lost, line) == (was_covered and not is_covered)
  }

  in_both = kept.row()
  (before, after) = (combine(in_both, :add, outgoing.row()), combine(in_both, :add, listed.row()))
  (gained, lost) = (combine(after, :remove, before), combine(before, :remove, after))
  Change { covered: after, gained, lost }
}

pub fn count_lines(row: [u32]) -> Size {
  claim if is_row(row) { result == covered_before(row, row.last() else 0) }

  var count: Size = 0
  for run in 0..row.size / 2 {
    invariant if is_row(row) {
      count == covered_before(row, if run == 0 { 0 } else { row[2 * run - 1] })
    }

    proof if is_row(row) { counts_next_run(row, run, row[2 * run + 1]) }
    count += row[2 * run + 1] - row[2 * run]
  }

  count
}

spec fn covered_before(row: [u32], end: Int) -> Int {
  range_list(0, end).count(line => covers(row, line))
}
