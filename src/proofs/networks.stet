// Why a network's six rounds take each bit to its place. A bit has to move down by the number of
// gaps below it, and before round r it has moved by that number's lowest r bits.
part of blocks

// Bit k says if an odd number of the bits up to k are set.
spec fn parities(word: u64) -> u64 {
  opaque
  a = word ^ (word <<% 1)
  b = a ^ (a <<% 2)
  c = b ^ (b <<% 4)
  d = c ^ (c <<% 8)
  e = d ^ (d <<% 16)
  e ^ (e <<% 32)
}

spec fn step_of(round: Int) -> Int {
  if round <= 0 {
    1
  } else if round == 1 {
    2
  } else if round == 2 {
    4
  } else if round == 3 {
    8
  } else if round == 4 {
    16
  } else {
    32
  }
}

spec fn gaps_in(mask: u64, round: Int) -> u64 {
  if round <= 0 { return ~mask <<% 1 }
  gaps_in(mask, round - 1) & ~parities(gaps_in(mask, round - 1))
}

spec fn positions_in(mask: u64, round: Int) -> u64 {
  if round <= 0 { return mask }
  before = positions_in(mask, round - 1)
  moving = parities(gaps_in(mask, round - 1)) & before
  (before ^ moving) | (moving >> step_of(round - 1))
}

spec fn moving_in(mask: u64, round: Int) -> u64 {
  parities(gaps_in(mask, round)) & positions_in(mask, round)
}

// The number of gaps below bit `k`, without its lowest `round` bits.
spec fn gaps_left(mask: u64, k: Int, round: Int) -> Int {
  if round <= 0 { k - ones_below(mask, k) } else { gaps_left(mask, k, round - 1) / 2 }
}

// Where bit `k` is before a round.
spec fn place(mask: u64, k: Int, round: Int) -> Int {
  if round <= 0 { return k }
  place(mask, k, round - 1)
    - if gaps_left(mask, k, round - 1) % 2 == 1 { step_of(round - 1) } else { 0 }
}

spec fn comes_from(mask: u64, word: u64, at: Int, round: Int) -> Bool {
  any k in 0..64 {
    has_bit(mask, k) and has_bit(word, k) and place(mask, k, round) == at
  }
}

spec fn is_moved(mask: u64, word: u64, bits: u64, round: Int) -> Bool {
  (every k in 0..64 {
    if has_bit(mask, k) { has_bit(bits, place(mask, k, round)) == has_bit(word, k) }
  })
    and every at in 0..64 {
      if has_bit(bits, at) { comes_from(mask, word, at, round) }
    }
}

spec fn is_spread(mask: u64, word: u64, bits: u64, round: Int) -> Bool {
  every k in 0..64 {
    if has_bit(mask, k) {
      has_bit(bits, place(mask, k, round)) == has_bit(word, ones_below(mask, k))
    }
  }
}

proof fn ones_grow(mask: u64, low: Int, high: Int) {
  require 0 <= low <= high
  claim 0 <= ones_below(mask, high) - ones_below(mask, low) <= high - low
}

proof fn parities_step(word: u64) {
  claim every k in 0..64 {
    has_bit(parities(word), k) == (has_bit(parities(word), k - 1) != has_bit(word, k))
  }
}

// The gaps that are left in a round are those at which `gaps_left` goes up.
spec fn marks_gaps(mask: u64, round: Int) -> Bool {
  gaps_left(mask, 0, round) == 0 and not has_bit(gaps_in(mask, round), 0) and every k in 1..64 {
    gaps_left(mask, k, round)
      == gaps_left(mask, k - 1, round) + Int(has_bit(gaps_in(mask, round), k))
  }
}

proof fn parities_count(mask: u64, round: Int) {
  require marks_gaps(mask, round)
  claim every k in 0..64 {
    gaps_left(mask, k, round) >= 0
      and has_bit(parities(gaps_in(mask, round)), k) == (gaps_left(mask, k, round) % 2 == 1)
  }

  parities_step(gaps_in(mask, round))
}

proof fn gaps_are_marked(mask: u64, round: Int) {
  require 0 <= round < 6
  claim marks_gaps(mask, round)

  if round > 0 {
    gaps_are_marked(mask, round - 1)
    parities_count(mask, round - 1)
  }
}

proof fn place_is(mask: u64, k: Int, round: Int) {
  require 0 <= k < 64, 0 <= round <= 6
  claim gaps_left(mask, k, round) == (k - ones_below(mask, k)) / (1 << round)
  claim place(mask, k, round) == k - (k - ones_below(mask, k)) % (1 << round)
  claim 0 <= place(mask, k, round) <= k

  if round > 0 { place_is(mask, k, round - 1) }
}

// A bit hasn't moved far enough to change what's left of its number of gaps.
proof fn gaps_stay(mask: u64, k: Int, round: Int) {
  require 0 <= k < 64, 0 <= round < 6
  claim 0 <= place(mask, k, round) <= k
  claim gaps_left(mask, place(mask, k, round), round) == gaps_left(mask, k, round)

  place_is(mask, k, round)
  place_is(mask, place(mask, k, round), round)
  ones_grow(mask, place(mask, k, round), k)
}

proof fn order_stays(mask: u64, low: Int, high: Int, round: Int) {
  require 0 <= low < high < 64, has_bit(mask, low), 0 <= round <= 6
  claim place(mask, low, round) < place(mask, high, round)

  place_is(mask, low, round)
  place_is(mask, high, round)
  ones_grow(mask, low + 1, high)
}

// The round moves the bits that have to move, and none lands on another.
spec fn moves_rightly(mask: u64, round: Int, moving: u64) -> Bool {
  (every k in 0..64 {
    if has_bit(mask, k) {
      0 <= place(mask, k, round + 1) <= place(mask, k, round) < 64
        and place(mask, k, round + 1)
          == place(mask, k, round)
            - if has_bit(moving, place(mask, k, round)) { step_of(round) } else { 0 }
    }
  })
    and every high in 0..64 {
      every low in 0..high {
        if has_bit(mask, low) { place(mask, low, round + 1) < place(mask, high, round + 1) }
      }
    }
}

spec fn has_positions(mask: u64, round: Int) -> Bool {
  every k in 0..64 {
    if has_bit(mask, k) { has_bit(positions_in(mask, round), place(mask, k, round)) }
  }
}

proof fn round_is_right(mask: u64, round: Int) {
  require 0 <= round < 6
  claim moves_rightly(mask, round, moving_in(mask, round)) and has_positions(mask, round + 1)

  if round > 0 { round_is_right(mask, round - 1) }
  prove every k in 0..64 {
    if has_bit(mask, k) { is_stepped(mask, k, round) }
  } by {
    bit_steps(mask, k, round)
  }

  prove every high in 0..64 {
    every low in 0..high {
      if has_bit(mask, low) { place(mask, low, round + 1) < place(mask, high, round + 1) }
    }
  } by {
    order_stays(mask, low, high, round + 1)
  }
}

spec fn is_stepped(mask: u64, k: Int, round: Int) -> Bool {
  0 <= place(mask, k, round + 1) <= place(mask, k, round) < 64
    and place(mask, k, round + 1)
      == place(mask, k, round)
        - (if has_bit(moving_in(mask, round), place(mask, k, round)) { step_of(round) } else { 0 })
    and has_bit(positions_in(mask, round + 1), place(mask, k, round + 1))
}

proof fn bit_steps(mask: u64, k: Int, round: Int) {
  require 0 <= round < 6, 0 <= k < 64, has_bit(positions_in(mask, round), place(mask, k, round))
  claim is_stepped(mask, k, round)

  gaps_are_marked(mask, round)
  parities_count(mask, round)
  gaps_stay(mask, k, round)
  place_is(mask, k, round + 1)
}

spec fn shifted_down(bits: u64, moving: u64, round: Int) -> u64 {
  (bits ^ (bits & moving)) | ((bits & moving) >> step_of(round))
}

proof fn compacts_a_round(mask: u64, word: u64, bits: u64, round: Int) {
  require 0 <= round < 6, is_moved(mask, word, bits, round)

  spec after = shifted_down(bits, moving_in(mask, round), round)
  claim is_moved(mask, word, after, round + 1)

  round_is_right(mask, round)
  prove every at in 0..64 {
    if has_bit(after, at) { comes_from(mask, word, at, round + 1) }
  } by {
    if has_bit(bits, at) and not has_bit(moving_in(mask, round), at) {
      prove comes_from(mask, word, at, round)
    } else {
      prove comes_from(mask, word, at + step_of(round), round)
    }
  }
}

spec fn shifted_up(bits: u64, moving: u64, round: Int) -> u64 {
  bits ^ ((bits ^ (bits <<% step_of(round))) & moving)
}

proof fn expands_a_round(mask: u64, word: u64, bits: u64, round: Int) {
  require 0 <= round < 6, is_spread(mask, word, bits, round + 1)
  claim is_spread(mask, word, shifted_up(bits, moving_in(mask, round), round), round)

  round_is_right(mask, round)
}

proof fn ends_packed(mask: u64) {
  claim every k in 0..64 { place(mask, k, 6) == ones_below(mask, k) }
  claim every k in 0..64 {
    if has_bit(mask, k) { ones_below(mask, k) < ones_below(mask, 64) }
  }
}
