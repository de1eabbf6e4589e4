import random

fn bit(word: u64, k: Lane) -> u64 { (word >> k) & 1 }

fn set_positions(mask: u64) -> List<Lane> {
  var positions = List<Lane>()
  for k in 0..64 {
    if bit(mask, k) == 1 { positions.push(k) }
  }

  positions
}

// Returns a mask with `count` bits set, which are either together or scattered.
fn random_mask(edit rng: random.Rng, count: Int) -> u64 {
  if rng.chance(0.4) { return bit_run(rng.below(65 - count), count) }
  var mask = u64(0)
  while mask.count_ones() < count { mask |= u64(1) << rng.below(64) }
  mask
}

fn check_shuffle(kept: u64, placed: u64, edit rng: random.Rng) {
  source = rng.bytes(block_bytes)
  var target = rng.bytes(block_bytes)
  var expected = copy target
  places = set_positions(placed)
  for nth, line in set_positions(kept) {
    for at in 0..block_bytes by 8 {
      moved = bit(source.load_le64(at), line) << places[nth]
      expected.store_le64(at, expected.load_le64(at) | moved)
    }
  }

  Shuffle(kept, placed).apply(source, edit target)
  expect target == expected
}

test bit_run {
  0, 1  => 1
  4, 3  => 0x70
  63, 1 => 0x8000_0000_0000_0000
  0, 64 => 0xffff_ffff_ffff_ffff
}

expect Network(0b1101_0010).compact(0b1001_1011) == 0b1011
expect Network(0b1101_0010).expand(0b1111_1011) == 0b1001_0010

test "a network packs and spreads as a bit-by-bit loop does" (mask: u64, word: u64) {
  var packed = u64(0), spread = u64(0)
  for nth, position in set_positions(mask) {
    packed |= bit(word, position) << nth
    spread |= bit(word, nth) << position
  }

  expect Network(mask).compact(word) == packed
  expect Network(mask).expand(word) == spread
}

test "a shuffle moves each kept line of each test, and changes nothing else" (seed: u32) {
  var rng = random.new(seed)
  count = rng.between(1, 64)
  kept = random_mask(edit rng, count)
  check_shuffle(kept, random_mask(edit rng, count), edit rng)
}

test "lines stay in order when one mask is a rotation of the other" {
  var rng = random.new(1)
  check_shuffle(0x8000_0000_0000_0001, 0b11, edit rng)
  check_shuffle(0b11, 0x8000_0000_0000_0001, edit rng)
  check_shuffle(u64.max_value(), u64.max_value(), edit rng)
}

test "a transposed block has each test's bit under each line" (seed: u32) {
  var rng = random.new(seed)
  block = rng.bytes(block_bytes)
  by_line = tests_by_line(block)
  for lane in 0..64 {
    for line in 0..64 {
      expect bit(by_line[line], lane) == bit(block.load_le64(8 * lane), line)
    }
  }
}
