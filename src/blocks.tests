import random

fn bit(word: u64, k: Lane) -> u64 { (word >> k) & 1 }

fn set_positions(mask: u64) -> List<Lane> {
  var positions = List<Lane>()
  for k in 0..64 {
    if bit(mask, k) == 1 { positions.push(k) }
  }

  positions
}

// Returns a mask with `count` bits set, which are either together or scattered.
fn random_mask(edit rng: random.Rng, count: Int) -> u64 {
  if rng.chance(0.4) { return bit_run(rng.below(65 - count), count) }
  var mask = u64(0)
  while mask.count_ones() < count { mask |= u64(1) << rng.below(64) }
  mask
}

fn Network.new(mask: u64) -> Network { Networks8([0, 0, mask]).get(2) }

test bit_run {
  0, 1  => 1
  4, 3  => 0x70
  63, 1 => 0x8000_0000_0000_0000
  0, 64 => 0xffff_ffff_ffff_ffff
}

expect Network(0b1101_0010).compact(0b1001_1011) == 0b1011
expect Network(0b1101_0010).expand(0b1111_1011) == 0b1001_0010

test "a network packs and spreads as a bit-by-bit loop does" (mask: u64, word: u64) {
  var packed = u64(0), spread = u64(0)
  for nth, position in set_positions(mask) {
    packed |= bit(word, position) << nth
    spread |= bit(word, nth) << position
  }

  expect Network(mask).compact(word) == packed
  expect Network(mask).expand(word) == spread
}

test "lines stay in order when one mask is a rotation of the other" {
  var rng = random.new(1)
  check_move([0x8000_0000_0000_0001], [0b11], 64, edit rng)
  check_move([0b11], [0x8000_0000_0000_0001], 64, edit rng)
  check_move([u64.max_value()], [u64.max_value()], 64, edit rng)
}

test "a transposed block has each test's bit under each line" (seed: u32) {
  var rng = random.new(seed)
  block = random_blocks(edit rng, 1)[0]
  var by_line = copy block
  transpose(edit by_line)
  for lane in 0..64 {
    for line in 0..64 { expect bit(by_line[line], lane) == bit(block[lane], line) }
  }
}

fn random_blocks(edit rng: random.Rng, count: Size) -> List<Block> {
  List.filled_by(count, _ => {
    var block = [u64(0); 64]
    for edit word in block { word = rng.bytes(8).load_le64(0) }
    block
  })
}

fn lines_under(masks_in_order: [u64]) -> List<Size> {
  var lines = List<Size>()
  for index, mask in masks_in_order {
    lines.append(set_positions(mask).map(k => Size(64 * index + k)))
  }

  lines
}

fn bit_at(blocks: [Block], lane: Lane, line: Size) -> u64 {
  bit(blocks[line / 64][lane], line % 64)
}

test "compacting and expanding take each kept line to its place, and zero the rest" (seed: u32) {
  var rng = random.new(seed)
  tests = rng.between(1, 64)
  counts = List.filled_by(1 + rng.below(1 + rng.below(18)), _ => rng.below(65))
  kept = counts.map(count => if count == 0 { u64(0) } else { random_mask(edit rng, count) })
  placed =
    counts.reversed().map(count => if count == 0 { u64(0) } else { random_mask(edit rng, count) })
  check_move(kept, placed, tests, edit rng)
}

fn check_move(kept: [u64], placed: [u64], tests: Tests, edit rng: random.Rng) {
  source = random_blocks(edit rng, kept.size)
  var packed = random_blocks(edit rng, kept.size + 2), target = random_blocks(edit rng, kept.size)
  clear(edit packed, tests)
  compact(source, kept, tests, edit packed)
  expand(packed, placed, tests, edit target)

  (from, to) = (lines_under(kept), lines_under(placed))
  for lane in 0..tests {
    for nth, line in from {
      expect bit_at(target, lane, to[nth]) == bit_at(source, lane, line)
    }

    for index, mask in placed { expect (target[index][lane] & ~mask) == 0 }
  }
}

test "flips set the lines between them, and are found again as edges" (drawn: Set<u8>, lane: Lane) {
  var blocks = List.filled(4, [u64(0); 64]), found = Edges {}
  lines = drawn.keys().sorted()
  for line in lines { flip_from(edit blocks, lane, line) }
  finish_flips(edit blocks, lane + 1)
  for line in 0..256 {
    expect bit_at(blocks, lane, line) == u64(lines.count(at => at <= line) % 2)
  }

  var expected = lines.map(line => 1000 + u32(line))
  if lines.size % 2 == 1 { expected.push(1256) }
  add_edges(blocks, lane, 1000, edit found)
  expect found.items() == expected
}
