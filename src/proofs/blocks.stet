part of blocks

pub proof fn ranks_grow(list: [u64], low: Int, high: Int) {
  require low <= high
  claim 0 <= rank(list, high) - rank(list, low) <= high - low
  claim if low < high and is_under(list, low) { rank(list, low) < rank(list, high) }
}

proof fn ones_are_counted(mask: u64) { claim ones_below(mask, 64) == mask.count_ones() }

proof fn ranks_in_block(list: [u64], index: Int) {
  require 0 <= index < list.size
  claim every k in 0..65 {
    rank(list, 64 * index + k) == rank(list, 64 * index) + ones_below(list[index], k)
  }

  claim rank(list, 64 * (index + 1)) == rank(list, 64 * index) + list[index].count_ones()
}

// The kept lines of the first `count` blocks are packed, and the lines after them are clear.
spec fn is_packed(blocks: [Block], kept: [u64], tests: Int, packed: [Block], count: Int) -> Bool {
  every lane in 0..tests {
    (every line in 0..64 * count {
      if is_under(kept, line) {
        bit_at(packed, lane, rank(kept, line)) == bit_at(blocks, lane, line)
      }
    }) and every line in rank(kept, 64 * count)..64 * packed.size { not bit_at(packed, lane, line) }
  }
}

spec fn are_appended(
  blocks: [Block],
  index: Size,
  network: Network,
  tests: Int,
  before: [Block],
  after: [Block],
  at: Size,
) -> Bool {
  after.size == before.size and every lane in 0..min(tests, 64) {
    index < blocks.size
      and at / 64 + 1 < after.size
      and after[at / 64][lane]
        == before[at / 64][lane] | (network.compact(blocks[index][lane]) <<% (at % 64))
      and after[at / 64 + 1][lane] == (network.compact(blocks[index][lane]) >> 1) >> (63 - at % 64)
      and every n in 0..after.size {
        n == at / 64 or n == at / 64 + 1 or after[n][lane] == before[n][lane]
      }
  }
}

proof fn appends_a_word(before: [Block], after: [Block], lane: Int, word: u64, at: Int) {
  require 0 <= lane < 64, at >= 0, at / 64 + 1 < after.size, after.size == before.size
  require after[at / 64][lane] == before[at / 64][lane] | (word <<% (at % 64))
  require after[at / 64 + 1][lane] == (word >> 1) >> (63 - at % 64)
  require every n in 0..after.size {
    n == at / 64 or n == at / 64 + 1 or after[n][lane] == before[n][lane]
  }

  require every line in at..64 * before.size { not bit_at(before, lane, line) }
  claim every line in 0..64 * after.size {
    bit_at(after, lane, line)
      == if line < at { bit_at(before, lane, line) } else { has_bit(word, line - at) }
  }
}

proof fn packs_a_block(
  blocks: [Block],
  kept: [u64],
  tests: Tests,
  before: [Block],
  after: [Block],
  index: Size,
  network: Network,
) {
  spec at = rank(kept, 64 * index)

  require index < kept.size, network.mask == kept[index], at <= 1 << 56
  require is_packed(blocks, kept, tests, before, index),
    are_appended(blocks, index, network, tests, before, after, at)

  claim is_packed(blocks, kept, tests, after, index + 1)

  ranks_in_block(kept, index)
  prove every line in 0..64 * index {
    if is_under(kept, line) { rank(kept, line) < at }
  } by {
    ranks_grow(kept, line, 64 * index)
  }

  prove every lane in 0..tests {
    (every line in 0..64 * (index + 1) {
      if is_under(kept, line) {
        bit_at(after, lane, rank(kept, line)) == bit_at(blocks, lane, line)
      }
    })
      and every line in rank(kept, 64 * (index + 1))..64 * after.size {
        not bit_at(after, lane, line)
      }
  } by {
    word = network.compact(blocks[index][lane])
    appends_a_word(before, after, lane, word, at)
    prove every line in 64 * index..64 * (index + 1) {
      if is_under(kept, line) {
        bit_at(after, lane, rank(kept, line)) == bit_at(blocks, lane, line)
      }
    }
  }
}

spec fn is_expanded(
  packed: [Block],
  placed: [u64],
  tests: Int,
  blocks: [Block],
  count: Int,
) -> Bool {
  every lane in 0..tests {
    every line in 0..64 * count {
      bit_at(blocks, lane, line)
        == (is_under(placed, line) and bit_at(packed, lane, rank(placed, line)))
    }
  }
}

// The 64 lines from `at` on.
spec fn word_at(packed: [Block], lane: Int, at: Int) -> u64 {
  require 0 <= lane < 64, at >= 0, at / 64 + 1 < packed.size

  (packed[at / 64][lane] >> (at % 64)) | ((packed[at / 64 + 1][lane] <<% 1) <<% (63 - at % 64))
}

spec fn are_filled(
  packed: [Block],
  at: Size,
  network: Network,
  tests: Int,
  before: [Block],
  after: [Block],
  index: Size,
) -> Bool {
  after.size == before.size
    and (every n in 0..after.size { n == index or after[n] == before[n] })
    and every lane in 0..min(tests, 64) {
      index < after.size
        and at / 64 + 1 < packed.size
        and after[index][lane] == network.expand(word_at(packed, lane, at))
    }
}

proof fn expands_a_block(
  packed: [Block],
  placed: [u64],
  tests: Tests,
  before: [Block],
  after: [Block],
  index: Size,
  network: Network,
) {
  spec at = rank(placed, 64 * index)

  require index < placed.size, network.mask == placed[index], at <= 1 << 56
  require is_expanded(packed, placed, tests, before, index),
    are_filled(packed, at, network, tests, before, after, index)

  claim is_expanded(packed, placed, tests, after, index + 1)

  ranks_in_block(placed, index)
  prove every lane in 0..tests {
    every line in 64 * index..64 * (index + 1) {
      bit_at(after, lane, line)
        == (is_under(placed, line) and bit_at(packed, lane, rank(placed, line)))
    }
  } by {
    prove rank(placed, line) == at + ones_below(placed[index], line - 64 * index)
  }
}
