part of area_set

spec fn is_set(words: [u64], n: Int) -> Bool {
  0 <= n < 64 * words.size and has_bit(words[n / 64], n % 64)
}

// The list has the shared areas before `end`, in order.
spec fn lists_shared(set: AreaSet, other: BitSet, list: [Size], end: Int) -> Bool {
  (every area in list { area < end and set.has(area) and other.has(area) })
    and (every area in 0..end {
      if set.has(area) and other.has(area) {
        any n in list { n == area }
      }
    })
    and (every n in 1..list.size { list[n - 1] < list[n] })
}

// Where the areas of the first `count` words end.
spec fn AreaSet.end_of(self, count: Int) -> Int {
  if 0 < count <= @words.size { 32 * @words[count - 1].word + 32 } else { 0 }
}

proof fn counts_gap(set: AreaSet, other: BitSet, from: Int, to: Int) {
  require 0 <= from <= to, every area in from..to { not set.has(area) }
  claim set.shared_below(other, to) == set.shared_below(other, from)
}

proof fn counts_word(set: AreaSet, other: BitSet, at: Int, shared: u32) {
  require 0 <= at < set.words.size

  spec first = 32 * set.words[at].word

  require every k in 0..32 {
    has_bit32(shared, k) == (has_bit32(set.words[at].bits, k) and other.has(first + k))
  }

  claim set.shared_below(other, first + 32)
    == set.shared_below(other, set.end_of(at)) + shared.count_ones()

  counts_gap(set, other, set.end_of(at), first)
  prove every k in 0..32 {
    has_bit32(shared, k) == (set.has(first + k) and other.has(first + k))
  }

  prove every k in 0..33 {
    set.shared_below(other, first + k)
      == set.shared_below(other, first) + range_list(0, k).count(n => has_bit32(shared, n))
  }

  prove shared.count_ones() == range_list(0, 32).count(n => has_bit32(shared, n))
}
