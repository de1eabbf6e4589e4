// Why flips turn a row's edges into bits, and `add_edges` turns those back.
part of blocks

proof fn flips_a_word(word: u64, from: Int) {
  require 0 <= from < 64
  claim every k in 0..64 {
    has_bit(word ^ (u64.max_value() <<% from), k) == (has_bit(word, k) != (k >= from))
  }
}

proof fn flip_goes_on(before: [Block], after: [Block], lane: Lane, line: Size, other: Int, n: Int) {
  decreases n
  require after.size == before.size,
    line / 64 < after.size,
    0 <= other < 64,
    0 <= n < 64 * after.size
  require after[line / 64][lane] == before[line / 64][lane] ^ (u64.max_value() <<% (line % 64))
  require every at in 0..after.size {
    (at == line / 64 and other == lane) or after[at][other] == before[at][other]
  }

  claim is_flipped(after, other, n)
    == (is_flipped(before, other, n) != (other == lane and n >= line))

  flips_a_word(before[line / 64][lane], line % 64)
  if n >= 64 {
    flip_goes_on(before, after, lane, line, other, n / 64 * 64 - 1)
  }
}

// A test's word in a block, once the flips are finished.
spec fn finished(blocks: [Block], lane: Int, at: Int) -> u64 {
  if not (0 <= lane < 64 and 0 <= at < blocks.size) { return 0 }
  blocks[at][lane] ^ (0 -% (finished(blocks, lane, at - 1) >> 63))
}

// The first `lanes` are finished, and so are the next eight in the first `count` blocks.
spec fn are_finished(before: [Block], after: [Block], lanes: Int, count: Int) -> Bool {
  after.size == before.size and every at in 0..after.size {
    every lane in 0..64 {
      after[at][lane]
        == if lane < lanes or (lane < lanes + 8 and at < count) {
          finished(before, lane, at)
        } else {
          before[at][lane]
        }
    }
  }
}

proof fn spreads_top_bit(word: u64, before: u64) {
  claim every k in 0..64 {
    has_bit(word ^ (0 -% (before >> 63)), k) == (has_bit(word, k) != has_bit(before, 63))
  }
}

proof fn finished_is_flipped(blocks: [Block], lane: Int, at: Int) {
  require 0 <= lane < 64, 0 <= at < blocks.size
  claim every k in 0..64 {
    has_bit(finished(blocks, lane, at), k) == is_flipped(blocks, lane, 64 * at + k)
  }

  if at > 0 { finished_is_flipped(blocks, lane, at - 1) }
  spreads_top_bit(blocks[at][lane], finished(blocks, lane, at - 1))
}

pub proof fn clear_has_no_flips(blocks: [Block], tests: Tests) {
  require are_clear(blocks, tests)
  claim every lane in 0..tests {
    every line in 0..64 * blocks.size { not is_flipped(blocks, lane, line) }
  }
}

// The positions of the bits that are set before bit `count`, counting from `line`.
spec fn set_bits(word: u64, line: u32, count: Int) -> [u32] {
  require count <= 64
  claim result.size == ones_below(word, count)

  if count <= 0 { return [] }
  earlier = set_bits(word, line, count - 1)
  if has_bit(word, count - 1) { earlier + [line +% u32(count - 1)] } else { earlier }
}

spec fn without_lowest(word: u64, count: Int) -> u64 {
  if count <= 0 { word } else { masks.clear_first_set_bit(without_lowest(word, count - 1)) }
}

proof fn ones_reach(word: u64, count: Int, end: Int) {
  require 0 <= count < ones_below(word, end)
  claim any k in 0..end { has_bit(word, k) and ones_below(word, k) == count }

  if count < ones_below(word, end - 1) { ones_reach(word, count, end - 1) }
}

proof fn lowest_go_first(word: u64, count: Int) {
  require count >= 0

  spec rest = without_lowest(word, count)
  claim every k in 0..64 {
    has_bit(rest, k) == (has_bit(word, k) and ones_below(word, k) >= count)
  }

  claim (rest == 0) == (count >= ones_below(word, 64))
  claim rest == 0 or ones_below(word, masks.first_set_bit(rest)) == count

  prove every high in 0..65 {
    every low in 0..high {
      ones_below(word, low) + Int(has_bit(word, low)) <= ones_below(word, high)
    }
  }

  if count > 0 { lowest_go_first(word, count - 1) }

  if count < ones_below(word, 64) { ones_reach(word, count, 64) }
}

proof fn set_bit_is_listed(word: u64, line: u32, k: Int, count: Int) {
  require 0 <= k < count <= 64, has_bit(word, k)
  claim ones_below(word, k) < ones_below(word, count)
    and set_bits(word, line, count)[ones_below(word, k)] == line +% u32(k)

  if k < count - 1 { set_bit_is_listed(word, line, k, count - 1) }
}

proof fn nth_set_bit(word: u64, line: u32, nth: Int) {
  require 0 <= nth < ones_below(word, 64)
  claim set_bits(word, line, 64)[nth] == line +% u32(masks.first_set_bit(without_lowest(word, nth)))

  lowest_go_first(word, nth)
  set_bit_is_listed(word, line, masks.first_set_bit(without_lowest(word, nth)), 64)
}

proof fn marks_changes(word: u64, carry: u64) {
  require carry <= 1
  claim every k in 0..64 {
    has_bit(word ^ ((word <<% 1) | carry), k)
      == (has_bit(word, k) != if k == 0 { carry == 1 } else { has_bit(word, k - 1) })
  }
}

proof fn edges_in_block(
  blocks: [Block],
  lane: Lane,
  first_line: u32,
  nth: Size,
  carry: u64,
  line: u32,
) {
  require nth < blocks.size, line == u32.wrap(first_line + 64 * nth)
  require carry == if bit_at(blocks, lane, 64 * nth - 1) { 1 } else { 0 }

  spec changes = blocks[nth][lane] ^ ((blocks[nth][lane] <<% 1) | carry)
  claim edges_before(blocks, lane, first_line, 64 * (nth + 1))
    == edges_before(blocks, lane, first_line, 64 * nth) + set_bits(changes, line, 64)

  marks_changes(blocks[nth][lane], carry)

  prove every k in 0..65 {
    edges_before(blocks, lane, first_line, 64 * nth + k)
      == edges_before(blocks, lane, first_line, 64 * nth) + set_bits(changes, line, k)
  }
}

// The edges cover just the lines whose bits are set, as long as those are among the first `lines`.
pub proof fn edges_match_bits(blocks: [Block], lane: Int, first_line: Int, lines: Int, count: Int) {
  require 0 <= first_line, 0 <= lines, first_line + lines <= u32.max_value(), count >= 0
  require every line in lines..64 * blocks.size { not bit_at(blocks, lane, line) }

  spec found = edges_before(blocks, lane, first_line, count)
  claim rises(found) and (found.size % 2 == 1) == bit_at(blocks, lane, count - 1)
  claim every edge in found {
    first_line <= edge < first_line + count and edge <= first_line + lines
  }

  claim every line: Int {
    covers(found, line) == bit_at(blocks, lane, min(line - first_line, count - 1))
  }

  if count > 0 { edges_match_bits(blocks, lane, first_line, lines, count - 1) }
}
