// A row is the bits that one test has for one file. Coverage comes in runs, so a row is held as its
// edges: where its first run starts and ends, then where its second does, and so on. They count
// from 0, and rise strictly, so no run is empty or meets the next.
//
// A stored row has:
//
//   a varint   the number of runs, which isn't 0
//   1 byte     a code for the width of the gaps, and above it one for the width of the lengths
//   the runs   for each, the gap before it and then its length, packed from the lowest bit up
//
// Each gap and length is stored less 1, as if there were an edge at -1.
import leb128
import ./damage { Damage }
import ./spans { Lines, Span }

// Rows are read a word at a time, so this many bytes have to follow the last one.
pub const padding = 8

type Code = Int where 0 <= it < 16
type Width = Int where 0 <= it <= 32

// A run thus takes up to 46 bits, or else 64 that start on a byte. One word always holds it.
fn width_of(code: Code) -> Width {
  if code == 15 { 32 } else { code }
}

fn code_for(bits: u32) -> Code { min(bits.bit_width(), 15) }

// Whether these edges rise strictly, and stay within a file of so many lines.
pub inline fn is_row(edges: [u32], lines: Lines) -> Bool {
  var faults = 0
  for n in 1..edges.size { faults += Int(edges[n - 1] >= edges[n]) }
  faults == 0 and edges[edges.size - 1] <= lines
}

// Appends a row to `out`.
pub inline fn put(edges: [u32], edit out: List<u8>) {
  require edges.size > 0, edges.size % 2 == 0

  count = edges.size / 2
  var gaps = edges[0], lengths = edges[1] - edges[0] - 1
  for run in 1..count {
    gaps |= edges[2 * run] - edges[2 * run - 1] - 1
    lengths |= edges[2 * run + 1] - edges[2 * run] - 1
  }

  (gap_code, length_code) = (code_for(gaps), code_for(lengths))
  (gap_width, length_width) = (width_of(gap_code), width_of(length_code))
  width = gap_width + length_width
  leb128.put(edit out, u64(count))
  out.push(u8(gap_code + 16 * length_code))

  var at = out.size, pending = u64(0), pending_bits = 0, earliest = 0
  end = at + (count * width).ceil_div(8)
  out.grow_to(end + 8, 0)
  for run in 0..count {
    (start, stop) = (edges[2 * run], edges[2 * run + 1])
    field = u64(start - earliest) | (u64(stop - start - 1) <<% gap_width)
    earliest = Int(stop) + 1
    pending |= field <<% pending_bits
    out.store_le64(at, pending)
    whole_bytes = (pending_bits + width) / 8
    pending = (pending >> (4 * whole_bytes)) >> (4 * whole_bytes)
    pending_bits = (pending_bits + width) % 8
    at += whole_bytes
  }

  out.truncate(end)
}

// A stored row, whose runs are in the bytes from `start` up to `end`.
pub type Row {
  pub readonly count: Lines,
  gap_width: Width,
  length_width: Width,
  start: Size,
  pub readonly end: Size,
}

// Reads the head of the row at `at`, which has to end by `limit`.
pub inline fn Row.at(bytes: [u8], at: Size, limit: Size) -> Row {
  require limit + padding <= bytes.size

  var next: Int = at
  count = leb128.read(bytes, edit next) else fail Damage.bad_rows
  if next >= limit or not 1 <= count <= 1 << 31 { fail Damage.bad_rows }
  (gap_width, length_width) = (width_of(bytes[next] % 16), width_of(bytes[next] / 16))
  end = next + 1 + (Int(count) * (gap_width + length_width) + 7) / 8
  if end > limit { fail Damage.bad_rows }
  Row { count: Int(count), gap_width, length_width, start: next + 1, end }
}

// Calls `visit` with the start and the end of each run, and fails at one that's past `lines`.
pub inline fn Row.each_run(self, bytes: [u8], lines: Lines, visit: fn(Lines, Lines)) {
  width = @gap_width + @length_width
  (gap_mask, length_mask) = ((u64(1) << @gap_width) - 1, (u64(1) << @length_width) - 1)
  var bit = 8 * @start, earliest = 0
  for _ in 0..@count {
    word = bytes.load_le64(bit >> 3) >> (bit & 7)
    start = earliest + Int(word & gap_mask)
    end = start + 1 + Int((word >> @gap_width) & length_mask)
    if end > lines { fail Damage.bad_rows }
    visit(start, end)
    earliest = end + 1
    bit += width
  }
}

// Appends the row's edges.
pub fn Row.add_edges(self, bytes: [u8], lines: Lines, edit edges: List<u32>) {
  @each_run(bytes, lines, (start, end) => {
    edges.push(u32(start))
    edges.push(u32(end))
  })
}

// Appends a run that starts no earlier than the last one does, and joins the two if they meet.
pub inline fn add_run(edit edges: List<u32>, start: Lines, end: Lines) {
  if edit edges.last() is some(last) and start <= last {
    last = max(last, u32(end))
  } else {
    edges.push(u32(start))
    edges.push(u32(end))
  }
}

// Returns the row that covers these runs, which may overlap and come in any order.
pub fn united(loose: [u32]) -> List<u32> {
  var spans =
    List.filled_by(loose.size / 2, n => Span { start: loose[2 * n], end: loose[2 * n + 1] })
  if not spans.is_sorted_by(span => span.start) { spans.sort_by_int(span => span.start) }
  var edges = List<u32>()
  edges.reserve(loose.size)
  for span in spans { add_run(edit edges, span.start, span.end) }
  edges
}
