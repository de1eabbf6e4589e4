// A row is the bits that one test has for one file. Coverage comes in runs, so a row is held as its
// edges: where its first run starts and ends, then where its second does, and so on. They count
// from 0, and rise strictly, so no run is empty or meets the next.
//
// A stored row has:
//
//   a varint   the number of runs, which isn't 0
//   1 byte     a code for the width of the gaps, and above it one for the width of the lengths
//   the runs   for each, the gap before it and then its length, packed from the lowest bit up
//
// Each gap and length is stored less 1, as if there were an edge at -1. Eight runs fill a whole
// number of bytes, so narrow ones are packed and unpacked eight at a time, as a vector.
import leb128
import ./buffers { Buffer, Edges, covers, rises, step_edges }
import ./damage { Damage }
import ./spans { Lines, Span }

part proofs/pack, proofs/unpack

// The widest run that's taken as part of a vector, in bits.
const narrow = 16

// Rows are read a step at a time, so this many bytes have to follow the last one.
pub const padding = step_edges / 16 * narrow

pub type Code = Int where 0 <= it < 16
type Width = Int where 0 <= it <= 32

// A run thus takes up to 46 bits, or else 64 that start on a byte. One word always holds it.
fn width_of(code: Code) -> Width {
  if code == 15 { 32 } else { code }
}

fn code_for(bits: u32) -> Code { min(bits.bit_width(), 15) }

type Vector = [u32; 16]
type Narrow = Int where 0 <= it <= narrow

// Returns how far each of 16 edges is past the one before it, less 1, or 0 if there's no such edge.
// The lanes of `before` are the 16 edges before them. Edges that don't rise give huge numbers.
inline fn distances(edges: Vector, before: Vector, count: Int) -> Vector {
  require -step_edges <= count <= step_edges
  claim every k in 0..16 {
    result[k]
      == if k < count {
        edges[k] -% (if k == 0 { before[15] } else { edges[k - 1] }) -% 1
      } else {
        0
      }
  }

  var found = [u32(0); 16]
  limit = i32(count)
  for k in 0..16 {
    found[k] = if k == 0 { before[15] } else { edges[(k + 15) % 16] }
  }

  for k in 0..16 {
    found[k] = if i32(k) < limit { edges[k] -% found[k] -% 1 } else { 0 }
  }

  found
}

// Calls `visit` with the number of every eighth run, and the distances of the eight from there on,
// as a word for each, with its gap in the low half. It goes on to the end of a step, since a loop
// that stopped sooner would be mispredicted.
inline fn each_eight(edges: Edges, visit: fn(Int, [u64; 8])) {
  var before = [u32.max_value(); 16]
  for first in 0..edges.size by step_edges {
    invariant first % 64 == 0 and before[15] == edge_before(edges.room, first)

    step = edges.room[first..first + step_edges]
    for nth in 0..step_edges / 16 {
      invariant before[15] == edge_before(edges.room, first + 16 * nth)

      var vector = [u32(0); 16]
      for k in 0..16 { vector[k] = step[16 * nth + k] }
      pairs = paired(distances(vector, before, min(edges.size - first, step_edges) - 16 * nth))
      proof pairs_are_found(edges, first, nth, vector, before)
      visit(first / 2 + 8 * nth, pairs)
      before = vector
    }
  }
}

inline fn paired(halves: Vector) -> [u64; 8] {
  claim every k in 0..8 {
    result[k] == u64(halves[2 * k]) | (u64(halves[2 * k + 1]) << 32)
  }

  var pairs = [u64(0); 8]
  for k in 0..8 {
    pairs[k] = u64(halves[2 * k]) | (u64(halves[2 * k + 1]) << 32)
  }

  pairs
}

// The widths that a row needs.
pub data Shape { gap: Code = 0, length: Code = 0 }

pub inline fn Shape.of(edges: Edges) -> Shape {
  claim result.fits(edges.list())

  var lanes = [u64(0); 8], all = u64(0)
  each_eight(edges, (first_run, pairs) => {
    invariant every run in 0..first_run { is_within(pair_of(edges.list(), run), lanes[run % 8]) }

    for k in 0..8 { lanes[k] |= pairs[k] }
  })

  for k in 0..8 {
    invariant every n in 0..k { is_within(lanes[n], all) }

    all |= lanes[k]
  }

  proof widths_are_enough(edges.list(), all)
  Shape { gap: code_for(u32.wrap(all)), length: code_for(u32(all >> 32)) }
}

// Whether each gap and length has room in its width.
pub spec fn Shape.fits(self, edges: [u32]) -> Bool {
  every n in 0..edges.size {
    u64(distance_of(edges, n)) >> width_of(if n % 2 == 0 { @gap } else { @length }) == 0
  }
}

// Whether these bytes are a stored row that has these edges, as the top of this file describes.
pub spec fn stores(stored: [u8], edges: [u32]) -> Bool {
  count = edges.size / 2
  head = leb128.encoding(count)
  if count == 0 or stored.size <= head.size or stored[..head.size] != head { return false }
  shape = shape_at(stored, head.size)
  stored.size == head.size + 1 + (count * shape.width() + 7) / 8
    and shape.fits(edges)
    and has_runs(stored[head.size + 1..], edges, shape, count)
}

// How many bits a run takes.
inline fn Shape.width(self) -> Int { width_of(@gap) + width_of(@length) }

// Whether each edge is past the one before it, and by no more than 16,384.
pub fn Shape.rises_gently(self) -> Bool { @gap < 15 and @length < 15 }

// Appends a row to `out`.
pub simd fn put(edges: Edges, edit out: Buffer) {
  claim if edges.is_row() { is_appended(old out, out, edges.list()) }

  Shape.of(edges).put(edges, edit out)
}

// The row was stored after the buffer's bytes, which are as they were.
pub spec fn is_appended(before: Buffer, after: Buffer, edges: [u32]) -> Bool {
  before.size <= after.size <= after.room.size
    and stores(after.room[before.size..after.size], edges)
    and every at in 0..min(before.size, before.room.size) { after.room[at] == before.room[at] }
}

pub inline fn Shape.put(self, edges: Edges, edit out: Buffer) {
  require edges.size > 0, edges.size % 2 == 0
  claim if edges.is_row() and @fits(edges.list()) { is_appended(old out, out, edges.list()) }

  count = edges.size / 2
  width = @width()
  size = (count * width + 7) / 8
  out.make_room(leb128.max_size + 1 + size + padding)
  at = put_count(count, edit out.room, out.size)
  out.room[at] = u8(@gap + 16 * @length)
  out.size = at + 1 + size
  spec headed = out.room
  if width <= narrow {
    pack_narrow(edges, self, edit out.room[at + 1..])
  } else {
    pack_wide(edges.items(), self, edit out.room[at + 1..])
  }

  prove out.room[..at + 1] == headed[..at + 1]
  proof if edges.is_row() and @fits(edges.list()) {
    row_is_stored(out.room, old out.size, at, edges.list(), self)
  }
}

// Writes a varint, and returns where it ends.
inline fn put_count(count: Size, edit out: [u8], start: Size) -> Size {
  claim start < result <= out.size and out[start..result] == leb128.encoding(count)
  claim out[..start] == (old out)[..start]

  var at = start, rest = count
  while rest >= 0x80 {
    out[at] = u8(0x80 + rest % 0x80)
    (at, rest) = (at + 1, rest / 0x80)
  }

  out[at] = u8(rest)
  at + 1
}

// Returns where each of eight runs starts in its word, when two words hold four each.
inline fn offsets(width: Narrow) -> [u64; 8] {
  claim every k in 0..8 { result[k] == k % 4 * width }

  var found = [u64(0); 8]
  for k in 0..8 { found[k] = u64(u32(k % 4)) * u64(u32(width)) }
  found
}

inline fn pack_narrow(edges: Edges, shape: Shape, edit out: [u8]) {
  claim if edges.is_row() and shape.fits(edges.list()) {
    has_runs(out, edges.list(), shape, edges.size / 2)
  }

  width: Narrow = shape.width()
  shifts = offsets(width)
  var at: Size = 0
  each_eight(edges, (first_run, pairs) => {
    invariant 8 * at == first_run * width
    invariant if shape.fits(edges.list()) { has_runs(out, edges.list(), shape, first_run) }

    (low, high) = joined(pairs, width_of(shape.gap), shifts)
    spec before = out
    store_halves(low, high, width, edit out, at)
    proof if shape.fits(edges.list()) {
      packs_eight_runs(before, out, edges.list(), shape, first_run, at, pairs)
    }

    at += width
  })
}

// Returns two words, which have four runs each.
inline fn joined(pairs: [u64; 8], gap_width: Width, shifts: [u64; 8]) -> (u64, u64) {
  claim result.0 == four_runs(pairs, gap_width, shifts, 0)
    and result.1 == four_runs(pairs, gap_width, shifts, 4)

  var fields = [u64(0); 8], twos = [u64(0); 8]
  for k in 0..8 {
    fields[k] = (pairs[k] & 0xffff_ffff) | ((pairs[k] >> 32) <<% gap_width)
  }

  for k in 0..8 { fields[k] = fields[k] <<% Int(shifts[k] & 63) }
  for k in 0..8 { twos[k] = fields[k] | fields[k ^ 1] }
  for k in 0..8 { fields[k] = twos[k] | twos[k ^ 2] }
  (fields[0], fields[4])
}

// Writes `high` just after the four runs in `low`.
inline fn store_halves(low: u64, high: u64, width: Narrow, edit out: [u8], at: Size) {
  claim has_halves(old out, out, at, low, high, width)

  // Each shift is made in two halves, since it may be by all 64 bits.
  edit words = out[at..at + 16]
  words.store_le64(0, low | ((high <<% (2 * width)) <<% (2 * width)))
  words.store_le64(8, (high >> (32 - 2 * width)) >> (32 - 2 * width))
  proof halves_are_stored(old out, out, at, low, high, width)
}

fn pack_wide(edges: [u32], shape: Shape, edit out: [u8]) {
  claim if shape.fits(edges) { has_runs(out, edges, shape, edges.size / 2) }

  (gap_width, width) = (width_of(shape.gap), shape.width())
  var at = 0, pending = u64(0), pending_bits = 0, earliest = 0
  for run in 0..edges.size / 2 {
    invariant earliest == if run == 0 { 0 } else { edges[2 * run - 1] + 1 }

    (start, end) = (edges[2 * run], edges[2 * run + 1])
    field = u64(start - earliest) | (u64(end - start - 1) <<% gap_width)
    prove field == field_of(edges, shape, run)
    earliest = Int(end) + 1
    spec (before, was_pending) = (out, pending)
    pending |= field <<% pending_bits
    out.store_le64(at, pending)
    proof if shape.fits(edges) {
      packs_a_run(before, out, edges, shape, run, at, was_pending, pending_bits)
    }

    whole_bytes = (pending_bits + width) / 8
    pending = (pending >> (4 * whole_bytes)) >> (4 * whole_bytes)
    pending_bits = (pending_bits + width) % 8
    at += whole_bytes
  }
}

// A stored row, whose runs are in the bytes from `start` up to `end`.
pub type Row {
  pub readonly count: Lines,
  gap_width: Width,
  length_width: Width,
  start: Size,
  pub readonly end: Size,
}
  claim @count > 0 and is_width(@gap_width) and is_width(@length_width)

spec fn is_width(width: Int) -> Bool { width < 15 or width == 32 }

spec fn is_set(bytes: [u8], bit: Int) -> Bool {
  0 <= bit < 8 * bytes.size and has_bit(bytes[bit / 8], bit % 8)
}

// The number in `width` bits, of which the lowest is at `bit`.
spec fn number_at(bytes: [u8], bit: Int, width: Int) -> u64 {
  opaque

  require width <= 64
  claim every k in 0..64 { has_bit(result, k) == (k < width and is_set(bytes, bit + k)) }

  if width <= 0 { return 0 }
  number_at(bytes, bit, width - 1)
    | if is_set(bytes, bit + width - 1) { u64(1) <<% (width - 1) } else { 0 }
}

spec fn Row.first_bit(self, run: Int) -> Int { 8 * @start + run * (@gap_width + @length_width) }

// A gap if n is even, and a length if it's odd.
spec fn Row.distance(self, bytes: [u8], n: Int) -> u64 {
  if n % 2 == 0 {
    number_at(bytes, @first_bit(n / 2), @gap_width)
  } else {
    number_at(bytes, @first_bit(n / 2) + @gap_width, @length_width)
  }
}

// The nth edge that's stored, found a bit at a time.
pub spec fn Row.edge(self, bytes: [u8], n: Int) -> Int {
  claim result >= min(n, -1) and (n < 0 or result >= n)

  if n < 0 { -1 } else { @edge(bytes, n - 1) + 1 + @distance(bytes, n) }
}

pub spec fn Row.has_edges(self, bytes: [u8], edges: [u32]) -> Bool {
  edges.size == 2 * @count and every n, edge in edges { edge == @edge(bytes, n) }
}

// Reads the head of the row at `at`, which has to end by `limit`.
pub inline fn Row.at(bytes: [u8], at: Size, limit: Size) -> Row {
  require limit + padding <= bytes.size

  var next: Int = at
  count = leb128.read(bytes, edit next) else fail Damage.bad_rows
  if next >= limit or not 1 <= count <= 1 << 31 { fail Damage.bad_rows }
  (gap_width, length_width) = (width_of(bytes[next] % 16), width_of(bytes[next] / 16))
  end = next + 1 + (Int(count) * (gap_width + length_width) + 7) / 8
  if end > limit { fail Damage.bad_rows }
  Row { count: Int(count), gap_width, length_width, start: next + 1, end }
}

// A row reads back as it was stored, wherever its bytes have been copied to, and whatever follows.
pub proof fn reads_back(edges: [u32], bytes: [u8], at: Size, end: Size, limit: Size) {
  require at <= end <= limit, limit + padding <= bytes.size
  require rises(edges), edges.size % 2 == 0, stores(bytes[at..end], edges)
  claim Row.at(bytes, at, limit) returns row and row.end == end and row.has_edges(bytes, edges)

  head_reads_back(edges, bytes, at, end, limit)
  if Row.at(bytes, at, limit) returns row {
    edges_read_back(edges, bytes, row, shape_at(bytes, row.start - 1), edges.size)
  }
}

// Calls `visit` with the start and the end of each run, and fails at one that's past `lines`.
pub inline fn Row.each_run(self, bytes: [u8], lines: Lines, visit: fn(Lines, Lines)) {
  var earliest = 0
  for run in 0..@count {
    (start, end) = @run_at(bytes, run, earliest)
    if end > lines { fail Damage.bad_rows }
    visit(start, end)
    earliest = end + 1
  }
}

// Returns a run's start and end, given where it could start at the earliest.
inline fn Row.run_at(self, bytes: [u8], run: Lines, earliest: Int) -> (Int, Int) {
  claim if earliest == @edge(bytes, 2 * run - 1) + 1 {
    result.0 == @edge(bytes, 2 * run) and result.1 == @edge(bytes, 2 * run + 1)
  }

  bit = 8 * @start + run * (@gap_width + @length_width)
  word = bytes.load_le64(bit >> 3) >> (bit & 7)
  proof word_has_bits(bytes, bit / 8, bit % 8)
  proof word_has_run(self, bytes, run, word)
  start = earliest + Int(word & low_bits(@gap_width))
  (start, start + 1 + Int((word >> @gap_width) & low_bits(@length_width)))
}

inline fn low_bits(count: Width) -> u64 { (u64(1) << count) - 1 }

// Replaces `edges` with the row's, and fails if one is past `lines`.
pub inline fn Row.unpack(self, bytes: [u8], lines: Lines, edit edges: Edges) {
  claim succeeds == (@edge(bytes, 2 * @count - 1) <= lines)
  claim if succeeds { edges.is_row() and @has_edges(bytes, edges.list()) }

  proof edges_rise(self, bytes, 2 * @count)
  if @count > lines { fail Damage.bad_rows }
  edges.size = 0
  edges.make_room(2 * @count)

  // With these limits the edges can't wrap around, so the last is the largest.
  if @gap_width + @length_width <= narrow and @count <= 1 << 16 {
    @unpack_narrow(bytes, edit edges.room)
    proof narrow_edges_fit(self, bytes, 2 * @count - 1)
    edges.size = 2 * @count
    if edges.room[edges.size - 1] > lines { fail Damage.bad_rows }
  } else {
    @unpack_wide(bytes, lines, edit edges)
  }
}

inline fn Row.unpack_narrow(self, bytes: [u8], edit edges: [u32]) {
  claim @are_unpacked(bytes, edges, 2 * @count)

  width: Narrow = @gap_width + @length_width
  shifts = offsets(width)
  var at = @start, before = [u32.max_value(); 16]
  for first in 0..2 * @count by step_edges {
    invariant first % 64 == 0
      and 8 * at == @first_bit(first / 2)
      and @are_unpacked(bytes, edges, first)

    words = bytes[at..at + padding]
    edit step = edges[first..first + step_edges]
    for nth in 0..step_edges / 16 {
      invariant every n in 0..16 * nth { step[n] == wrapped(@edge(bytes, first + n)) }
      invariant every k in 0..16 { before[k] == wrapped(@edge(bytes, first + 16 * nth - 1)) }

      low = words.load_le64(nth * width)
      high = words.load_le64(nth * width + width / 2) >> (4 * (width % 2))
      proof words_have_runs(self, bytes, first / 2, at, nth, low, high)
      var sums = running_sums(@distances_in(low, high, shifts))
      proof sums_are_edges(self, bytes, first + 16 * nth, @distances_in(low, high, shifts), sums)
      for k in 0..16 { sums[k] = sums[k] +% before[k] }
      for k in 0..16 { step[16 * nth + k] = sums[k] }
      for k in 0..16 { before[k] = sums[15] }
    }

    at += step_edges / 16 * width
  }
}

// Returns the gaps and lengths of eight runs, of which each word has four.
inline fn Row.distances_in(self, low: u64, high: u64, shifts: [u64; 8]) -> Vector {
  claim every k in 0..8 {
    word = (if k < 4 { low } else { high }) >> Int(shifts[k] & 63)
    result[2 * k] == word & low_bits(@gap_width)
      and result[2 * k + 1] == (word >> @gap_width) & low_bits(@length_width)
  }

  (gap_mask, length_mask) = (low_bits(@gap_width), low_bits(@length_width))
  var pairs = [u64(0); 8], found = [u32(0); 16]
  for k in 0..8 {
    pairs[k] = (if k < 4 { low } else { high }) >> Int(shifts[k] & 63)
  }

  for k in 0..8 {
    pairs[k] = (pairs[k] & gap_mask) | (((pairs[k] >> @gap_width) & length_mask) <<% 32)
  }

  for k in 0..16 { found[k] = u32.wrap(pairs[k / 2] >> (32 * (k % 2))) }
  found
}

// Adds 1 to each lane, and then all the lanes before it.
inline fn running_sums(lanes: Vector) -> Vector {
  claim are_running_sums(lanes, result)

  var sums = [u32(0); 16]
  for k in 0..16 { sums[k] = lanes[k] +% 1 }
  for round in 0..4 { add_earlier(edit sums, 1 << round) }
  sums
}

// Adds to each lane the one that's `distance` before it.
inline fn add_earlier(edit lanes: Vector, distance: Int) {
  var earlier = [u32(0); 16]
  for k in 0..16 {
    earlier[k] = if k < distance { 0 } else { lanes[(k + 16 - distance) % 16] }
  }

  for k in 0..16 { lanes[k] = lanes[k] +% earlier[k] }
}

fn Row.unpack_wide(self, bytes: [u8], lines: Lines, edit edges: Edges) {
  proved require edges.size == 0
  claim succeeds == (@edge(bytes, 2 * @count - 1) <= lines)
  claim if succeeds { edges.fit() and @has_edges(bytes, edges.list()) }

  var earliest = 0
  for run in 0..@count {
    invariant earliest == @edge(bytes, 2 * run - 1) + 1 and earliest <= lines + 1
    invariant edges.fit()
      and edges.size == 2 * run
      and every n, edge in edges.list() { edge == @edge(bytes, n) }

    (start, end) = @run_at(bytes, run, earliest)
    if end > lines { fail Damage.bad_rows }
    edges.push(u32(start))
    edges.push(u32(end))
    earliest = end + 1
  }
}

// No run starts after this line.
spec fn starts_by(edges: Edges, line: Int) -> Bool {
  edges.list().size < 2 or edges.list()[edges.list().size - 2] <= line
}

// Appends a run that starts no earlier than the last one does, and joins the two if they meet.
pub inline fn add_run(edit edges: Edges, start: Lines, end: Lines) {
  claim if (old edges).is_row() and starts_by(old edges, start) and start < end {
    edges.is_row() and starts_by(edges, start) and every line: Int {
      covers(edges.list(), line) == (covers((old edges).list(), line) or start <= line < end)
    }
  }

  if edges.size > 0 and start <= edges.room[edges.size - 1] {
    edges.room[edges.size - 1] = max(edges.room[edges.size - 1], u32(end))
  } else {
    edges.push(u32(start))
    edges.push(u32(end))
  }
}

pub spec fn any_has(spans: [Span], line: Int) -> Bool {
  any span in spans { span.has(line) }
}

// Returns the row that covers these spans, which may overlap and come in any order.
pub fn united(take spans: List<Span>) -> Edges {
  claim if every span in old spans { span.start < span.end } {
    result.is_row() and every line: Int { covers(result.list(), line) == any_has(old spans, line) }
  }

  spec have_lines = every span in spans { span.start < span.end }
  if not spans.is_sorted_by(span => span.start) { spans.sort_by_int(span => span.start) }
  var edges = Edges {}
  edges.make_room(2 * spans.size)
  for nth, span in spans {
    invariant if have_lines {
      edges.is_row()
        and (nth == spans.size or starts_by(edges, spans[nth].start))
        and every line: Int { covers(edges.list(), line) == any_has(spans[..nth], line) }
    }

    add_run(edit edges, span.start, span.end)
  }

  edges
}
