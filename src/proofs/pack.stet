// Why a row that's packed by words or by vectors has each gap and length in its place.
part of runs

spec fn edge_before(edges: [u32], n: Int) -> u32 { edges.get(n - 1) else u32.max_value() }

// A gap if n is even, and a length if it's odd. Past the last edge it's 0.
spec fn distance_of(edges: [u32], n: Int) -> u32 {
  if 0 <= n < edges.size { edges[n] -% edge_before(edges, n) -% 1 } else { 0 }
}

spec fn pair_of(edges: [u32], run: Int) -> u64 {
  u64(distance_of(edges, 2 * run)) | (u64(distance_of(edges, 2 * run + 1)) <<% 32)
}

// The bits that are stored for a run.
spec fn field_of(edges: [u32], shape: Shape, run: Int) -> u64 {
  u64(distance_of(edges, 2 * run)) | (u64(distance_of(edges, 2 * run + 1)) <<% width_of(shape.gap))
}

// The bytes begin with the first `count` runs.
spec fn has_runs(bytes: [u8], edges: [u32], shape: Shape, count: Int) -> Bool {
  every run in 0..count {
    starts_at(field_of(edges, shape, run), shape.width(), bytes, run * shape.width())
  }
}

proof fn pairs_are_found(edges: Edges, first: Size, nth: Int, vector: Vector, before: Vector) {
  require first % 64 == 0, first < edges.size, first + 64 <= edges.room.size, 0 <= nth < 4
  require before[15] == edge_before(edges.room, first + 16 * nth)
  require every k in 0..16 { vector[k] == edges.room[first + 16 * nth + k] }

  spec halves = distances(vector, before, min(edges.size - first, step_edges) - 16 * nth)
  claim every k in 0..8 {
    paired(halves)[k] == pair_of(edges.list(), first / 2 + 8 * nth + k)
  }
}

spec fn is_within(part: u64, whole: u64) -> Bool {
  every k in 0..64 {
    if has_bit(part, k) { has_bit(whole, k) }
  }
}

proof fn code_is_enough(distance: u32, all: u32) {
  require distance & ~all == 0
  claim u64(distance) >> width_of(code_for(all)) == 0
}

proof fn widths_are_enough(edges: [u32], all: u64) {
  require every run in 0..(edges.size + 1) / 2 { is_within(pair_of(edges, run), all) }

  spec shape = Shape { gap: code_for(u32.wrap(all)), length: code_for(u32(all >> 32)) }
  claim shape.fits(edges)

  prove every n in 0..edges.size {
    u64(distance_of(edges, n)) >> width_of(if n % 2 == 0 { shape.gap } else { shape.length }) == 0
  } by {
    prove is_within(pair_of(edges, n / 2), all)
    code_is_enough(distance_of(edges, n), if n % 2 == 0 { u32.wrap(all) } else { u32(all >> 32) })
  }
}

proof fn number_is_within(number: u64, width: Width) {
  require number >> width == 0
  claim every k in width..64 { not has_bit(number, k) }
}

proof fn field_has_bits(edges: [u32], shape: Shape, run: Int) {
  require shape.fits(edges), run >= 0

  spec (gap, length) = (u64(distance_of(edges, 2 * run)), u64(distance_of(edges, 2 * run + 1)))
  claim every k in width_of(shape.gap)..64 { not has_bit(gap, k) }
  claim every k in width_of(shape.length)..64 { not has_bit(length, k) }
  claim every k in 0..64 {
    has_bit(field_of(edges, shape, run), k)
      == (has_bit(gap, k) or has_bit(length, k - width_of(shape.gap)))
  }

  claim every k in shape.width()..64 { not has_bit(field_of(edges, shape, run), k) }

  number_is_within(gap, width_of(shape.gap))
  number_is_within(length, width_of(shape.length))
}

proof fn runs_stay(before: [u8], after: [u8], edges: [u32], shape: Shape, count: Int) {
  require has_runs(before, edges, shape, count)
  require every bit in 0..count * shape.width() { is_set(after, bit) == is_set(before, bit) }
  claim has_runs(after, edges, shape, count)
}

// The word has the first `count` bits of the byte at `at`, and no others.
spec fn is_pending(bytes: [u8], at: Int, word: u64, count: Int) -> Bool {
  every k in 0..64 {
    has_bit(word, k) == (k < count and is_set(bytes, 8 * at + k))
  }
}

proof fn packs_a_run(
  before: [u8],
  after: [u8],
  edges: [u32],
  shape: Shape,
  run: Int,
  at: Size,
  pending: u64,
  pending_bits: Int,
) {
  require shape.fits(edges),
    run >= 0,
    0 <= pending_bits < 8,
    8 * at + pending_bits == run * shape.width()
  require has_runs(before, edges, shape, run), is_pending(before, at, pending, pending_bits)

  spec word = pending | (field_of(edges, shape, run) <<% pending_bits)

  require after.size == before.size,
    at + 8 <= after.size,
    after.load_le64(at) == word,
    after[..at] == before[..at]

  spec whole_bytes = (pending_bits + shape.width()) / 8
  claim has_runs(after, edges, shape, run + 1)
  claim is_pending(
    after,
    at + whole_bytes,
    (word >> (4 * whole_bytes)) >> (4 * whole_bytes),
    (pending_bits + shape.width()) % 8,
  )

  field_has_bits(edges, shape, run)
  word_has_bits(after, at, 0)
  runs_stay(before, after, edges, shape, run)
}

spec fn run_in_word(pairs: [u64; 8], gap_width: Width, shifts: [u64; 8], k: Int) -> u64 {
  require 0 <= k < 8

  ((pairs[k] & 0xffff_ffff) | ((pairs[k] >> 32) <<% gap_width)) <<% Int(shifts[k] & 63)
}

spec fn four_runs(pairs: [u64; 8], gap_width: Width, shifts: [u64; 8], first: Int) -> u64 {
  require 0 <= first <= 4

  (run_in_word(pairs, gap_width, shifts, first) | run_in_word(pairs, gap_width, shifts, first + 1))
    | (run_in_word(pairs, gap_width, shifts, first + 2)
      | run_in_word(pairs, gap_width, shifts, first + 3))
}

spec fn has_halves(before: [u8], after: [u8], at: Int, low: u64, high: u64, width: Narrow) -> Bool {
  (every bit in 0..8 * at { is_set(after, bit) == is_set(before, bit) })
    and every bit in 8 * at..8 * at + 128 {
      is_set(after, bit) == (has_bit(low, bit - 8 * at) or has_bit(high, bit - 8 * at - 4 * width))
    }
}

proof fn halves_are_stored(
  before: [u8],
  after: [u8],
  at: Size,
  low: u64,
  high: u64,
  width: Narrow,
) {
  require after.size == before.size, at + 16 <= after.size, after[..at] == before[..at]
  require after.load_le64(at) == low | ((high <<% (2 * width)) <<% (2 * width))
  require after.load_le64(at + 8) == (high >> (32 - 2 * width)) >> (32 - 2 * width)
  claim has_halves(before, after, at, low, high, width)

  word_has_bits(after, at, 0)
  word_has_bits(after, at + 8, 0)
}

proof fn run_is_in_word(edges: [u32], shape: Shape, run: Int, pairs: [u64; 8], k: Int) {
  require shape.fits(edges),
    shape.width() <= narrow,
    run >= 0,
    0 <= k < 8,
    pairs[k] == pair_of(edges, run)

  spec (width, shift) = (shape.width(), k % 4 * shape.width())
  claim every bit in 0..64 {
    has_bit(run_in_word(pairs, width_of(shape.gap), offsets(width), k), bit)
      == (shift <= bit < shift + width and has_bit(field_of(edges, shape, run), bit - shift))
  }

  field_has_bits(edges, shape, run)
}

proof fn four_runs_are_in_word(edges: [u32], shape: Shape, run: Int, pairs: [u64; 8], first: Int) {
  require shape.fits(edges), shape.width() <= narrow, run >= 0, first == 0 or first == 4
  require every k in 0..8 { pairs[k] == pair_of(edges, run + k) }

  spec width = shape.width()
  spec word = four_runs(pairs, width_of(shape.gap), offsets(width), first)
  claim every bit in 4 * width..64 { not has_bit(word, bit) }
  claim every nth in 0..4 {
    every k in 0..width {
      has_bit(word, nth * width + k) == has_bit(field_of(edges, shape, run + first + nth), k)
    }
  }

  run_is_in_word(edges, shape, run + first, pairs, first)
  run_is_in_word(edges, shape, run + first + 1, pairs, first + 1)
  run_is_in_word(edges, shape, run + first + 2, pairs, first + 2)
  run_is_in_word(edges, shape, run + first + 3, pairs, first + 3)
  prove every bit in 0..64 {
    has_bit(word, bit) == any k in first..first + 4 {
      has_bit(run_in_word(pairs, width_of(shape.gap), offsets(width), k), bit)
    }
  }
}

proof fn packs_eight_runs(
  before: [u8],
  after: [u8],
  edges: [u32],
  shape: Shape,
  first: Int,
  at: Size,
  pairs: [u64; 8],
) {
  require shape.fits(edges), shape.width() <= narrow, first >= 0, 8 * at == first * shape.width()
  require has_runs(before, edges, shape, first),
    every k in 0..8 { pairs[k] == pair_of(edges, first + k) }

  spec width = shape.width()
  spec low = four_runs(pairs, width_of(shape.gap), offsets(width), 0)
  spec high = four_runs(pairs, width_of(shape.gap), offsets(width), 4)

  require has_halves(before, after, at, low, high, width)

  claim has_runs(after, edges, shape, first + 8)

  runs_stay(before, after, edges, shape, first)
  four_runs_are_in_word(edges, shape, first, pairs, 0)
  four_runs_are_in_word(edges, shape, first, pairs, 4)
}

proof fn row_is_stored(bytes: [u8], start: Size, at: Size, edges: [u32], shape: Shape) {
  spec count = edges.size / 2
  spec end = at + 1 + (count * shape.width() + 7) / 8

  require count > 0,
    shape.fits(edges),
    start < at < bytes.size,
    bytes[start..at] == leb128.encoding(count)
  require bytes[at] == shape.gap + 16 * shape.length, has_runs(bytes[at + 1..], edges, shape, count)

  claim if end <= bytes.size { at < end and stores(bytes[start..end], edges) }

  if end <= bytes.size {
    runs_stay(bytes[at + 1..], bytes[start..end][at + 1 - start..], edges, shape, count)
  }
}

spec fn shape_at(bytes: [u8], at: Int) -> Shape {
  code = bytes.get(at) else 0
  Shape { gap: code % 16, length: code / 16 }
}

// The row's bytes have these edges' runs, in this shape.
spec fn Row.is_of(self, bytes: [u8], edges: [u32], shape: Shape) -> Bool {
  2 * @count == edges.size
    and @gap_width == width_of(shape.gap)
    and @length_width == width_of(shape.length)
    and @start <= @end <= bytes.size
    and shape.fits(edges)
    and has_runs(bytes[@start..], edges, shape, @count)
}

proof fn head_reads_back(edges: [u32], bytes: [u8], at: Size, end: Size, limit: Size) {
  require at <= end <= limit, limit + padding <= bytes.size
  require rises(edges), edges.size % 2 == 0, stores(bytes[at..end], edges)
  claim Row.at(bytes, at, limit) returns row
    and row.end == end
    and row.is_of(bytes, edges, shape_at(bytes, row.start - 1))

  count = edges.size / 2
  start = at + leb128.encoding(count).size + 1
  prove every n in 0..edges.size { edges[n] >= n }
  prove 1 <= count <= 1 << 31
  shape = shape_at(bytes, start - 1)
  runs_stay(bytes[at..end][start - at..], bytes[start..], edges, shape, count)
}

proof fn run_reads_back(edges: [u32], bytes: [u8], row: Row, shape: Shape, run: Int) {
  require row.is_of(bytes, edges, shape), 0 <= run < row.count
  claim row.distance(bytes, 2 * run) == distance_of(edges, 2 * run)
  claim row.distance(bytes, 2 * run + 1) == distance_of(edges, 2 * run + 1)

  field_has_bits(edges, shape, run)
  prove run * shape.width() >= 0 and row.first_bit(run) == 8 * row.start + run * shape.width()
  prove starts_at(field_of(edges, shape, run), shape.width(), bytes, row.first_bit(run))
  same_bits(number_at(bytes, row.first_bit(run), row.gap_width), u64(distance_of(edges, 2 * run)))
  same_bits(
    number_at(bytes, row.first_bit(run) + row.gap_width, row.length_width),
    u64(distance_of(edges, 2 * run + 1)),
  )
}

proof fn edges_read_back(edges: [u32], bytes: [u8], row: Row, shape: Shape, count: Int) {
  require rises(edges), row.is_of(bytes, edges, shape), 0 <= count <= edges.size
  claim every n in 0..count { edges[n] == row.edge(bytes, n) }

  if count > 0 {
    edges_read_back(edges, bytes, row, shape, count - 1)
    run_reads_back(edges, bytes, row, shape, (count - 1) / 2)
  }
}
