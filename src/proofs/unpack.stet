// Why a row that's read by words or by vectors has the edges that its bits spell.
part of runs

proof fn same_bits(a: u64, b: u64) {
  require every k in 0..64 { has_bit(a, k) == has_bit(b, k) }
  claim a == b
}

proof fn bytes_have_bits(word: u64) {
  claim every k in 0..64 { has_bit(word, k) == has_bit(byte_of(word, k / 8), k % 8) }
}

// The word's lowest `count` bits are those from `bit` on.
spec fn starts_at(word: u64, count: Int, bytes: [u8], bit: Int) -> Bool {
  every k in 0..count { has_bit(word, k) == is_set(bytes, bit + k) }
}

proof fn word_has_bits(bytes: [u8], at: Int, shift: Int) {
  require 0 <= at <= bytes.size - 8, 0 <= shift < 64
  claim starts_at(bytes.load_le64(at) >> shift, 64 - shift, bytes, 8 * at + shift)

  loaded_word_has_bytes(bytes, at)
  bytes_have_bits(bytes.load_le64(at))
}

proof fn word_has_run(row: Row, bytes: [u8], run: Int, word: u64) {
  require run >= 0, starts_at(word, row.gap_width + row.length_width, bytes, row.first_bit(run))
  claim word & low_bits(row.gap_width) == row.distance(bytes, 2 * run)
  claim (word >> row.gap_width) & low_bits(row.length_width) == row.distance(bytes, 2 * run + 1)

  same_bits(word & low_bits(row.gap_width), number_at(bytes, row.first_bit(run), row.gap_width))
  same_bits(
    (word >> row.gap_width) & low_bits(row.length_width),
    number_at(bytes, row.first_bit(run) + row.gap_width, row.length_width),
  )
}

proof fn edges_rise(row: Row, bytes: [u8], count: Int) {
  claim every j in 0..count {
    every i in 0..j { row.edge(bytes, i) < row.edge(bytes, j) }
  }

  if count > 0 { edges_rise(row, bytes, count - 1) }
}

proof fn is_narrow(number: u64) {
  require every k in 14..64 { not has_bit(number, k) }
  claim number < 1 << 14
}

proof fn narrow_edges_fit(row: Row, bytes: [u8], n: Int) {
  require row.gap_width + row.length_width <= narrow, n >= -1
  decreases n + 1
  claim row.edge(bytes, n) < (n + 1) * (1 << 14)

  if n >= 0 {
    narrow_edges_fit(row, bytes, n - 1)
    is_narrow(row.distance(bytes, n))
  }
}

spec fn wrapped(n: Int) -> Int { n.floor_mod(1 << 32) }

spec fn Row.are_unpacked(self, bytes: [u8], edges: [u32], count: Int) -> Bool {
  count <= edges.size and every n in 0..count { edges[n] == wrapped(@edge(bytes, n)) }
}

spec fn are_running_sums(lanes: Vector, sums: Vector) -> Bool {
  if every lane in lanes { lane < 1 << 14 } {
    sums[0] == lanes[0] + 1 and every k in 1..16 { sums[k] == sums[k - 1] + lanes[k] + 1 }
  }
}

proof fn words_have_runs(row: Row, bytes: [u8], run: Int, at: Size, nth: Int, low: u64, high: u64) {
  spec width = row.gap_width + row.length_width

  require width <= narrow,
    run >= 0,
    0 <= nth < 4,
    8 * at == row.first_bit(run),
    at + padding <= bytes.size
  require low == bytes.load_le64(at + nth * width)
  require high == bytes.load_le64(at + nth * width + width / 2) >> (4 * (width % 2))

  spec found = row.distances_in(low, high, offsets(width))
  claim every k in 0..16 { found[k] == row.distance(bytes, 2 * run + 16 * nth + k) }

  word_has_bits(bytes, at + nth * width, 0)
  word_has_bits(bytes, at + nth * width + width / 2, 4 * (width % 2))
  prove every k in 0..8 {
    found[2 * k] == row.distance(bytes, 2 * (run + 8 * nth + k))
      and found[2 * k + 1] == row.distance(bytes, 2 * (run + 8 * nth + k) + 1)
  } by {
    word_has_four_runs(
      row,
      bytes,
      run + 8 * nth + 4 * (k / 4),
      k % 4,
      if k < 4 { low } else { high },
      offsets(width)[k],
    )
  }
}

proof fn word_has_four_runs(row: Row, bytes: [u8], run: Int, nth: Int, word: u64, shift: u64) {
  spec width = row.gap_width + row.length_width

  require width <= narrow,
    run >= 0,
    0 <= nth < 4,
    shift == nth * width,
    starts_at(word, 4 * width, bytes, row.first_bit(run))

  spec shifted = word >> Int(shift & 63)
  claim shifted & low_bits(row.gap_width) == row.distance(bytes, 2 * (run + nth))
  claim (shifted >> row.gap_width) & low_bits(row.length_width)
    == row.distance(bytes, 2 * (run + nth) + 1)

  word_has_run(row, bytes, run + nth, shifted)
}

proof fn sums_are_edges(row: Row, bytes: [u8], first: Int, lanes: Vector, sums: Vector) {
  require row.gap_width + row.length_width <= narrow, first >= 0, are_running_sums(lanes, sums)
  require every k in 0..16 { lanes[k] == row.distance(bytes, first + k) }
  claim every k in 0..16 {
    row.edge(bytes, first + k) == row.edge(bytes, first - 1) + sums[k]
  }

  prove every k in 0..16 { lanes[k] < 1 << 14 } by { is_narrow(row.distance(bytes, first + k)) }
}
