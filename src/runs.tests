import random
import ./spans { max_lines }

fn stored(edges: [u32]) -> List<u8> {
  var out = Buffer {}
  put(Edges.of(edges), edit out)
  copy out.items()
}

// Stores a row a bit at a time.
fn plainly_stored(edges: [u32]) -> List<u8> {
  distances =
    List.filled_by(edges.size, n => edges[n] - (if n == 0 { 0 } else { edges[n - 1] + 1 }))
  var widths = [0, 0], bytes = List<u8>(), bit = 0
  for n, distance in distances { widths[n % 2] = max(widths[n % 2], distance.bit_width()) }
  leb128.put(edit bytes, u64(edges.size / 2))
  bytes.push(u8(min(widths[0], 15) + 16 * min(widths[1], 15)))
  for n, distance in distances {
    for k in 0..(if widths[n % 2] < 15 { widths[n % 2] } else { 32 }) {
      if bit % 8 == 0 { bytes.push(0) }
      bytes[bytes.size - 1] |= u8((distance >> k) & 1) << (bit % 8)
      bit += 1
    }
  }

  bytes
}

// Reads a row that fills the bytes, and has others after it, both by vectors and a run at a time.
fn read_back(bytes: [u8], lines: Lines = max_lines) -> List<u32> {
  padded = concat([bytes, [u8(0xff); padding]])
  row = Row.at(padded, 0, bytes.size)
  expect row.end == bytes.size
  var edges = Edges.of([1, 2]), by_runs = List<u32>()
  row.unpack(padded, lines, edit edges)
  row.each_run(padded, lines, (start, end) => by_runs.extend([u32(start), u32(end)]))
  expect edges.items() == by_runs
  by_runs
}

test stored {
  [0, 1]        => [1, 0x00]
  [0, 1, 2, 3]  => [2, 0x00]
  [5, 8, 9, 10] => [2, 0x23, 0b000_10_101, 0]
}

fn check_widths(widths: [Int], seed: Int) {
  var rng = random.new(seed), edges = List<u32>(), at = -1
  for n in 0..2 * rng.between(1, 200) {
    at += 1 + rng.below(1 << widths[n % 2])
    if at <= max_lines { edges.push(u32(at)) }
  }

  edges.truncate(edges.size.round_down(2))
  if edges.size > 0 {
    expect stored(edges) == plainly_stored(edges) and read_back(stored(edges)) == edges
  }
}

test "a row reads back, whatever the widths of its gaps and lengths" (seed: u32) {
  check_widths([seed % 33, seed / 33 % 33], seed)
}

test "so does one of each narrow width" {
  (gap, length) = (each(0..=narrow), each(0..=narrow))
  check_widths([gap, length], 99 * gap + length)
}

test "the longest gaps and runs read back" {
  last = u32(max_lines)
  edges: List<u32> = each([0, last], [last - 1, last], [70_000, 140_000, 210_000, last])
  expect read_back(stored(edges)) == edges
}

test "a row that's cut short, has no runs or passes the file's end is refused" {
  expect read_back(stored([5, 8, 9, 10])[..each(0..4)]) fails Damage.bad_rows
  expect read_back([0, 0]) fails Damage.bad_rows
  expect read_back(stored([5, 8]), lines: 7) fails Damage.bad_rows
  expect read_back(stored([5, 8]), lines: 8) == [5, 8]
}

test "any bytes are refused, or give edges that rise" (bytes: List<u8>) {
  padded = concat([bytes, [u8(0); padding]])
  var found = Edges {}
  Row.at(padded, 0, bytes.size).unpack(padded, 1000, edit found) catch Damage(_) { return }
  edges = found.items()
  for n in 1..edges.size { expect edges[n - 1] < edges[n] <= 1000 }
}

test "united runs cover the same lines, and don't meet" (drawn: List<(u8, u8)>) {
  loose = drawn.map(((start, length)) => Span { start, end: Int(start) + length % 9 + 1 })
  edges = copy united(loose).items()
  for n in 1..edges.size { expect edges[n - 1] < edges[n] }
  for line in 0..270 {
    is_covered = loose.any(span => span.start <= line < span.end)
    expect (edges.count(edge => edge <= line) % 2 == 1) == is_covered
  }
}
