import random
import ./model { row_of }
import ./spans { max_lines }

// Returns a set of a few rows, which may be too sparse for a table, and a flag for each line.
fn random_set(edit rng: random.Rng, lines: Lines) -> (LineSet, List<Bool>) {
  var set = LineSet(lines), flags = List.filled(lines, false)
  for _ in 0..rng.below(5) {
    (switching, last) = ([0.01, 0.05, 0.5][rng.below(3)], lines - 1)
    var ran = List.filled(lines, rng.chance(0.3))
    for line in 0..last { ran[line + 1] = ran[line] != rng.chance(switching) }
    set.add(row_of(ran))
    for line in 0..lines { flags[line] = flags[line] or ran[line] }
  }

  (set, flags)
}

test "a comparison matches one that goes line by line" (seed: u32, lines: u8) {
  var rng = random.new(seed)
  (kept, is_kept) = random_set(edit rng, lines)
  (outgoing, is_outgoing) = random_set(edit rng, lines)
  (listed, is_listed) = random_set(edit rng, lines)
  before = List.filled_by(lines, line => is_kept[line] or is_outgoing[line])
  after = List.filled_by(lines, line => is_kept[line] or is_listed[line])
  expect compare(kept, outgoing, listed) == Change {
    covered: row_of(after),
    gained: row_of(List.filled_by(lines, line => after[line] and not before[line])),
    lost: row_of(List.filled_by(lines, line => before[line] and not after[line])),
  }

  expect count_lines(row_of(after)) == after.count(flag => flag)
}

test "a file with the most lines needs no table for a few runs" {
  var outgoing = LineSet(max_lines), listed = LineSet(max_lines)
  outgoing.add([0, max_lines])
  listed.add([1, max_lines - 1])
  expect outgoing.reach.is_empty()
  expect compare(LineSet(max_lines), outgoing, listed)
    == Change { covered: [1, max_lines - 1], gained: [], lost: [0, 1, max_lines - 1, max_lines] }
}
