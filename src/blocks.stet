// The vector kernels, which work on blocks of coverage bits.
//
// A block has the bits of 64 lines for 64 tests, as one word for each test, with the first line in
// the lowest bit. An edit moves every test's bits in the same way, so the masks are worked out once
// and each test is a vector lane.
import masks
import ./buffers { Edges, covers, rises }

part proofs/blocks, proofs/edges, proofs/networks

pub const block_lines = 64
pub const block_tests = 64

pub type Block = [u64; 64]

// The position of a line or a test in its block.
pub type Lane = Int where 0 <= it < 64

// A test's bit for a line, counting through the blocks. It's false outside them.
pub spec fn bit_at(blocks: [Block], lane: Int, line: Int) -> Bool {
  0 <= lane < 64 and 0 <= line < 64 * blocks.size and has_bit(blocks[line / 64][lane], line % 64)
}

// Whether a line's bit is set in a list of masks, which has one for each block.
pub spec fn is_under(list: [u64], line: Int) -> Bool {
  0 <= line < 64 * list.size and has_bit(list[line / 64], line % 64)
}

// How many of the lines before this one are under the masks.
pub spec fn rank(list: [u64], line: Int) -> Int {
  claim 0 <= result <= max(line, 0)

  if line <= 0 { 0 } else { rank(list, line - 1) + Int(is_under(list, line - 1)) }
}

pub spec fn are_clear(blocks: [Block], tests: Int) -> Bool {
  every block in blocks {
    every lane in 0..min(tests, 64) { block[lane] == 0 }
  }
}

// Returns a word in which `count` bits are set, starting at bit `first`.
pub fn bit_run(first: Lane, count: Int) -> u64 {
  require 1 <= count <= 64 - first
  claim every k in 0..64 { has_bit(result, k) == (first <= k < first + count) }

  (u64.max_value() >> (64 - count)) <<% first
}

// How many of a mask's bits are set before bit `k`.
pub spec fn ones_below(mask: u64, k: Int) -> Int {
  claim 0 <= result <= max(k, 0)

  if k <= 0 { 0 } else { ones_below(mask, k - 1) + Int(has_bit(mask, k - 1)) }
}

// Packs the bits under a mask together, or spreads them out again, in six rounds of shifts. Round r
// moves the bits in `rounds[r]` by 2^r places (Hacker's Delight, sections 7-4 and 7-5). Processors
// can do this to a single word with PEXT and PDEP, but shifts work on a whole vector.
type Network { mask: u64, rounds: [u64; 6] }
  claim every round in 0..6 { @rounds[round] == moving_in(@mask, round) }

// The networks of eight masks, which are worked out side by side.
type Networks8 { masks: [u64; 8], rounds: [[u64; 8]; 6] }
  claim every round in 0..6 {
    every k in 0..8 { @rounds[round][k] == moving_in(@masks[k], round) }
  }

inline fn Networks8.new(group: [u64]) -> Networks8 {
  claim every k in 0..min(group.size, 8) { result.masks[k] == group[k] }

  var eight = [u64(0); 8], rounds = [[u64(0); 8]; 6]
  for k, mask in group.first_items(8) { eight[k] = mask }

  // A bit has to move down by the number of gaps below it, and round r handles bit r of that count.
  var positions = copy eight, gaps = [u64(0); 8]
  for k in 0..8 { gaps[k] = ~eight[k] <<% 1 }
  for round in 0..6 {
    for k in 0..8 {
      invariant every n in 0..8 {
        positions[n] == positions_in(eight[n], round + Int(n < k))
          and gaps[n] == gaps_in(eight[n], round + Int(n < k))
      }

      invariant every n in 0..k { rounds[round][n] == moving_in(eight[n], round) }

      var is_odd = gaps[k]
      for step in 0..6 { is_odd ^= is_odd <<% (1 << step) }
      prove is_odd == parities(gaps[k])
      moving = is_odd & positions[k]
      rounds[round][k] = moving
      positions[k] = (positions[k] ^ moving) | (moving >> (1 << round))
      gaps[k] &= ~is_odd
    }
  }

  Networks8 { masks: eight, rounds }
}

inline fn Networks8.get(self, k: Int) -> Network {
  claim 0 <= k < 8 and result.mask == @masks[k]

  var rounds = [u64(0); 6]
  for round in 0..6 { rounds[round] = @rounds[round][k] }
  Network { mask: @masks[k], rounds }
}

// Returns the word's bits that are under the mask, in order, starting at the lowest bit.
inline fn Network.compact(self, word: u64) -> u64 {
  claim every k in 0..64 {
    if has_bit(@mask, k) { has_bit(result, ones_below(@mask, k)) == has_bit(word, k) }
  }

  claim every k in ones_below(@mask, 64)..64 { not has_bit(result, k) }

  var bits = word & @mask
  for round in 0..6 {
    invariant is_moved(@mask, word, bits, round)

    proof compacts_a_round(@mask, word, bits, round)
    moving = bits & @rounds[round]
    bits = (bits ^ moving) | (moving >> (1 << round))
  }

  proof ends_packed(@mask)
  bits
}

// Returns the word's lowest bits, in order, at the mask's positions. All other bits are 0.
inline fn Network.expand(self, word: u64) -> u64 {
  claim every k in 0..64 {
    has_bit(result, k) == (has_bit(@mask, k) and has_bit(word, ones_below(@mask, k)))
  }

  var bits = word
  proof ends_packed(@mask)
  for round in reverse 0..6 {
    invariant is_spread(@mask, word, bits, round)

    proof expands_a_round(@mask, word, bits, round)
    bits ^= (bits ^ (bits <<% (1 << round))) & @rounds[round]
  }

  bits & @mask
}

// Transposes a square of bits, so that bit j of word i becomes bit i of word j.
//
// It swaps the square's top right and bottom left quarters, then does the same within each quarter,
// and so on. The words are held as eight vectors of eight, so the first three rounds swap bits
// between two vectors, and the last three between the lanes of one.
pub simd fn transpose(edit square: Block) {
  claim every i in 0..64 {
    every j in 0..64 { has_bit(square[j], i) == has_bit((old square)[i], j) }
  }

  var rows = [[u64(0); 8]; 8]
  for row in 0..8 {
    for k in 0..8 { rows[row][k] = square[8 * row + k] }
  }

  swap_between_rows(edit rows, 4, 0x0000_0000_ffff_ffff)
  swap_between_rows(edit rows, 2, 0x0000_ffff_0000_ffff)
  swap_between_rows(edit rows, 1, 0x00ff_00ff_00ff_00ff)
  for row in 0..8 {
    swap_between_lanes(edit rows[row], 4, 0x0f0f_0f0f_0f0f_0f0f)
    swap_between_lanes(edit rows[row], 2, 0x3333_3333_3333_3333)
    swap_between_lanes(edit rows[row], 1, 0x5555_5555_5555_5555)
    for k in 0..8 { square[8 * row + k] = rows[row][k] }
  }
}

inline fn swap_between_rows(edit rows: [[u64; 8]; 8], apart: Int, low_bits: u64) {
  require apart is 1 | 2 | 4

  for row in 0..8 {
    if (row & apart) == 0 {
      for k in 0..8 {
        difference = ((rows[row][k] >> (8 * apart)) ^ rows[row | apart][k]) & low_bits
        rows[row][k] ^= difference <<% (8 * apart)
        rows[row | apart][k] ^= difference
      }
    }
  }
}

inline fn swap_between_lanes(edit row: [u64; 8], apart: Int, low_bits: u64) {
  require apart is 1 | 2 | 4

  var partner = [u64(0); 8]
  for k in 0..8 { partner[k] = row[k ^ apart] }
  for k in 0..8 {
    row[k] = if (k & apart) == 0 {
      (row[k] & low_bits) | ((partner[k] & low_bits) <<% apart)
    } else {
      (row[k] & ~low_bits) | ((partner[k] >> apart) & low_bits)
    }
  }
}

// How many of a block's tests are in use. The kernels take them eight at a time.
pub type Tests = Int where 0 <= it <= block_tests

inline fn load(block: Block, at: Int) -> [u64; 8] {
  require 0 <= at <= block_tests - 8
  claim every k in 0..8 { result[k] == block[at + k] }

  var words = [u64(0); 8]
  for k in 0..8 { words[k] = block[at + k] }
  words
}

inline fn store(edit block: Block, at: Int, words: [u64; 8]) {
  require 0 <= at <= block_tests - 8
  claim every lane in 0..64 {
    block[lane] == if at <= lane < at + 8 { words[lane - at] } else { (old block)[lane] }
  }

  for k in 0..8 { block[at + k] = words[k] }
}

// Zeroes the blocks' tests that are in use.
pub simd fn clear(edit blocks: [Block], tests: Tests) {
  claim are_clear(blocks, tests)

  for vector in 0..tests.ceil_div(8) {
    for edit block in blocks { store(edit block, 8 * vector, [u64(0); 8]) }
  }
}

// What a test's bit for a line will be, once the flips are finished.
pub spec fn is_flipped(blocks: [Block], lane: Int, line: Int) -> Bool {
  decreases max(line, 0)

  bit_at(blocks, lane, line) != (line >= 64 and is_flipped(blocks, lane, line / 64 * 64 - 1))
}

// Flips a test's bits from a line to the end of that line's block. `finish_flips` does the rest.
pub inline fn flip_from(edit blocks: [Block], lane: Lane, line: Size) {
  claim every other in 0..64 {
    every n in 0..64 * blocks.size {
      is_flipped(blocks, other, n)
        == (is_flipped(old blocks, other, n) != (other == lane and n >= line))
    }
  }

  blocks[line / block_lines][lane] ^= u64.max_value() <<% (line % block_lines)
  prove every other in 0..64 {
    every n in 0..64 * blocks.size {
      is_flipped(blocks, other, n)
        == (is_flipped(old blocks, other, n) != (other == lane and n >= line))
    }
  } by {
    flip_goes_on(old blocks, blocks, lane, line, other, n)
  }
}

// Continues each flip through the later blocks.
pub simd fn finish_flips(edit blocks: [Block], tests: Tests) {
  claim every lane in 0..tests {
    every line in 0..64 * blocks.size {
      bit_at(blocks, lane, line) == is_flipped(old blocks, lane, line)
    }
  }

  for vector in 0..tests.ceil_div(8) {
    var before = [u64(0); 8]
    for at, edit block in blocks {
      invariant are_finished(old blocks, blocks, 8 * vector, at)
      invariant every k in 0..8 { before[k] == finished(old blocks, 8 * vector + k, at - 1) }

      words = load(block, 8 * vector)
      for k in 0..8 { before[k] = words[k] ^ (0 -% (before[k] >> 63)) }
      store(edit block, 8 * vector, before)
    }
  }

  prove every lane in 0..tests {
    every line in 0..64 * blocks.size {
      bit_at(blocks, lane, line) == is_flipped(old blocks, lane, line)
    }
  } by {
    finished_is_flipped(old blocks, lane, line / 64)
  }
}

// Packs the lines under the masks together at the start of `packed`, which has to be clear, and to
// have a block to spare after the one that they end in.
pub simd fn compact(blocks: [Block], kept: [u64], tests: Tests, edit packed: [Block]) {
  proved require are_clear(packed, tests)
  claim every lane in 0..tests {
    every line: Int {
      if is_under(kept, line) {
        bit_at(packed, lane, rank(kept, line)) == bit_at(blocks, lane, line)
      }
    }
  }

  var at: Size = 0
  for first in 0..kept.size by 8 {
    invariant at == rank(kept, 64 * min(first, kept.size))
      and is_packed(blocks, kept, tests, packed, min(first, kept.size))

    networks = Networks8(kept[first..])
    for nth in 0..min(kept.size - first, 8) {
      invariant at == rank(kept, 64 * (first + nth))
        and is_packed(blocks, kept, tests, packed, first + nth)

      network = networks.get(nth)
      spec before = packed
      compact_block(blocks, first + nth, network, tests, edit packed, at)
      proof packs_a_block(blocks, kept, tests, before, packed, first + nth, network)
      proof ranks_in_block(kept, first + nth)
      at += network.mask.count_ones()
    }
  }
}

// Puts one block's kept lines after the `at` lines that are packed already.
inline fn compact_block(
  blocks: [Block],
  index: Size,
  network: Network,
  tests: Tests,
  edit packed: [Block],
  at: Size,
) {
  claim are_appended(blocks, index, network, tests, old packed, packed, at)

  (to, shift) = (at / block_lines, at % block_lines)
  for vector in 0..tests.ceil_div(8) {
    invariant are_appended(blocks, index, network, 8 * vector, old packed, packed, at)
    invariant every n in 0..packed.size {
      every lane in 8 * vector..64 { packed[n][lane] == (old packed)[n][lane] }
    }

    var words = load(blocks[index], 8 * vector), low = load(packed[to], 8 * vector)
    for k in 0..8 { words[k] = network.compact(words[k]) }
    for k in 0..8 { low[k] |= words[k] <<% shift }
    for k in 0..8 { words[k] = (words[k] >> 1) >> (63 - shift) }
    store(edit packed[to], 8 * vector, low)
    store(edit packed[to + 1], 8 * vector, words)
  }
}

// Spreads the packed lines out to the positions under the masks, and zeroes the other positions.
pub simd fn expand(packed: [Block], placed: [u64], tests: Tests, edit blocks: [Block]) {
  claim every lane in 0..tests {
    every line in 0..64 * placed.size {
      bit_at(blocks, lane, line)
        == (is_under(placed, line) and bit_at(packed, lane, rank(placed, line)))
    }
  }

  var at: Size = 0
  for first in 0..placed.size by 8 {
    invariant at == rank(placed, 64 * min(first, placed.size))
      and is_expanded(packed, placed, tests, blocks, min(first, placed.size))

    networks = Networks8(placed[first..])
    for nth in 0..min(placed.size - first, 8) {
      invariant at == rank(placed, 64 * (first + nth))
        and is_expanded(packed, placed, tests, blocks, first + nth)

      network = networks.get(nth)
      spec before = blocks
      expand_block(packed, at, network, tests, edit blocks, first + nth)
      proof expands_a_block(packed, placed, tests, before, blocks, first + nth, network)
      proof ranks_in_block(placed, first + nth)
      at += network.mask.count_ones()
    }
  }
}

// Fills one block from the packed lines that start at `at`.
inline fn expand_block(
  packed: [Block],
  at: Size,
  network: Network,
  tests: Tests,
  edit blocks: [Block],
  index: Size,
) {
  claim are_filled(packed, at, network, tests, old blocks, blocks, index)

  (from, shift) = (at / block_lines, at % block_lines)
  for vector in 0..tests.ceil_div(8) {
    invariant are_filled(packed, at, network, 8 * vector, old blocks, blocks, index)

    var words = load(packed[from], 8 * vector)
    high = load(packed[from + 1], 8 * vector)
    for k in 0..8 {
      words[k] = (words[k] >> shift) | ((high[k] <<% 1) <<% (63 - shift))
    }

    for k in 0..8 { words[k] = network.expand(words[k]) }
    store(edit blocks[index], 8 * vector, words)
  }
}

// The edges among a test's first `count` lines.
pub spec fn edges_before(blocks: [Block], lane: Int, first_line: Int, count: Int) -> [u32] {
  if count <= 0 { return [] }
  earlier = edges_before(blocks, lane, first_line, count - 1)
  is_edge = bit_at(blocks, lane, count - 1) != bit_at(blocks, lane, count - 2)
  if is_edge { earlier + [u32((first_line + count - 1).floor_mod(1 << 32))] } else { earlier }
}

// Appends the lines at which a test's bit differs from the one before, counting from `first_line`.
// A run that reaches the last block's end has its edge there.
pub inline fn add_edges(blocks: [Block], lane: Lane, first_line: u32, edit edges: Edges) {
  claim if (old edges).fit() {
    edges.fit()
      and edges.list()
        == (old edges).list() + edges_before(blocks, lane, first_line, 64 * blocks.size + 1)
  }

  var carry = u64(0), line = first_line
  for nth, block in blocks {
    invariant if (old edges).fit() {
      edges.fit()
        and edges.list() == (old edges).list() + edges_before(blocks, lane, first_line, 64 * nth)
    }

    word = block[lane]
    changes = word ^ ((word <<% 1) | carry)
    proof edges_in_block(blocks, lane, first_line, nth, carry, line)
    carry = word >> 63
    add_set_bits(changes, line, edit edges)
    line = line +% block_lines
  }

  if carry == 1 { edges.push(line) }
}

// Appends the position of each bit that's set, counting from `line`.
inline fn add_set_bits(word: u64, line: u32, edit edges: Edges) {
  claim edges.fit()
  claim if (old edges).fit() {
    edges.list() == (old edges).list() + set_bits(word, line, 64)
  }

  var rest = word, at = edges.size
  edges.make_room(block_lines)
  edges.size += word.count_ones()
  proof ones_are_counted(word)

  // Writing eight whether or not there are that many saves a branch that can't be predicted. The
  // spare ones, and the line after the last block, may be past the largest line number.
  spec start = at
  spec listed = set_bits(word, line, 64)
  loop {
    invariant start <= at <= edges.size
      and edges.size == start + listed.size
      and start + 128 <= edges.room.size
    invariant rest == without_lowest(word, at - start)
    invariant every n in 0..(old edges).list().size { edges.room[n] == (old edges).room[n] }
    invariant every n in start..at {
      edges.room[n] == line +% u32(masks.first_set_bit(without_lowest(word, n - start)))
    }

    edit eight = edges.room[at..at + 8]
    for k in 0..8 {
      invariant rest == without_lowest(word, at - start + k)
      invariant every n in 0..k {
        eight[n] == line +% u32(masks.first_set_bit(without_lowest(word, at - start + n)))
      }

      eight[k] = line +% u32(masks.first_set_bit(rest))
      rest = masks.clear_first_set_bit(rest)
    }

    proof lowest_go_first(word, at - start + 8)
    if rest == 0 { break }
    at += 8
  }

  prove every n in 0..listed.size { edges.room[start + n] == listed[n] } by {
    nth_set_bit(word, line, n)
  }
}
