// What `covers` comes to as a row is walked.
part of line_set

proof fn covers_next_run(row: [u32], run: Int) {
  require is_row(row), 0 <= run < row.size / 2
  claim every line: Int {
    covers(row[..2 * run + 2], line)
      == (covers(row[..2 * run], line) or row[2 * run] <= line < row[2 * run + 1])
  }
}

// Whether a line comes before any edge that's left, once some have been passed.
spec fn is_before_next(row: [u32], passed: Int, line: Int) -> Bool {
  passed < 0 or passed >= row.size or line < row[passed]
}

// Whether just that many edges are at or before the line.
spec fn has_passed(row: [u32], passed: Int, line: Int) -> Bool {
  0 <= passed <= row.size
    and (passed == 0 or row[passed - 1] <= line)
    and is_before_next(row, passed, line)
}

proof fn covers_up_to_next(row: [u32], passed: Int, from: Int) {
  require rises(row), has_passed(row, passed, from)
  claim every line: Int {
    if from <= line and is_before_next(row, passed, line) { covers(row, line) == (passed % 2 == 1) }
  }
}

proof fn counts_next_run(row: [u32], run: Int, end: Int) {
  require is_row(row), 0 <= run < row.size / 2, end <= row[2 * run + 1]
  require end >= if run == 0 { 0 } else { row[2 * run - 1] }
  claim covered_before(row, end)
    == covered_before(row, if run == 0 { 0 } else { row[2 * run - 1] }) + max(end - row[2 * run], 0)

  if end > (if run == 0 { 0 } else { row[2 * run - 1] }) {
    counts_next_run(row, run, end - 1)
    covers_between(row, if end > row[2 * run] { 2 * run + 1 } else { 2 * run }, end - 1)
  }
}
