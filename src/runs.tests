import random
import ./spans { max_lines }

fn stored(edges: [u32]) -> List<u8> {
  var bytes = List<u8>()
  put(edges, edit bytes)
  bytes
}

// Reads a row that fills the bytes, and has others after it.
fn read_back(bytes: [u8], lines: Lines = max_lines) -> List<u32> {
  padded = concat([bytes, [u8(0xff); padding]])
  row = Row.at(padded, 0, bytes.size)
  expect row.end == bytes.size
  var edges = List<u32>()
  row.add_edges(padded, lines, edit edges)
  edges
}

test stored {
  [0, 1]        => [1, 0x00]
  [0, 1, 2, 3]  => [2, 0x00]
  [5, 8, 9, 10] => [2, 0x23, 0b000_10_101, 0]
}

test "a row reads back, whatever the widths of its gaps and lengths" (seed: u32) {
  var rng = random.new(seed), edges = List<u32>(), at = -1
  widths = [rng.below(33), rng.below(33)]
  for n in 0..2 * rng.between(1, 200) {
    at += 1 + rng.below(1 << widths[n % 2])
    if at <= max_lines { edges.push(u32(at)) }
  }

  edges.truncate(edges.size.round_down(2))
  if edges.size > 0 { expect read_back(stored(edges)) == edges }
}

test "the longest gaps and runs read back" {
  last = u32(max_lines)
  edges: List<u32> = each([0, last], [last - 1, last], [70_000, 140_000, 210_000, last])
  expect read_back(stored(edges)) == edges
}

test "a row that's cut short, has no runs or passes the file's end is refused" {
  expect read_back(stored([5, 8, 9, 10])[..each(0..4)]) fails Damage.bad_rows
  expect read_back([0, 0]) fails Damage.bad_rows
  expect read_back(stored([5, 8]), lines: 7) fails Damage.bad_rows
  expect read_back(stored([5, 8]), lines: 8) == [5, 8]
}

test "any bytes are refused, or give edges that rise" (bytes: List<u8>) {
  padded = concat([bytes, [u8(0); padding]])
  var edges = List<u32>()
  Row.at(padded, 0, bytes.size).add_edges(padded, 1000, edit edges) catch Damage(_) { return }
  for n in 1..edges.size { expect edges[n - 1] < edges[n] <= 1000 }
}

test "united runs cover the same lines, and don't meet" (drawn: List<(u8, u8)>) {
  loose = drawn.flat_map(((start, length)) => [u32(start), u32(start) + u32(length % 9) + 1])
  edges = united(loose)
  for n in 1..edges.size { expect edges[n - 1] < edges[n] }
  for line in 0..270 {
    is_covered = loose.chunks(2).any(run => run[0] <= line < run[1])
    expect (edges.count(edge => edge <= line) % 2 == 1) == is_covered
  }
}
