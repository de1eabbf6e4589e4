// The changed areas that one test touches. Areas are numbered in the order of their files, so a
// test's come in clusters, and only the words that have any are kept.
import bitset { BitSet }

// Some of the 32 areas whose numbers start at 32 times `word`.
pub data AreaBits { word: u32, bits: u32 }

// The words are in order, and none comes twice.
pub type AreaSet { words: List<AreaBits> = [] }

pub fn AreaSet.new() -> AreaSet { AreaSet {} }

// Adds areas whose word isn't before any of the set's.
pub fn AreaSet.add(edit self, more: AreaBits) {
  if edit @words.last() is some(last) and last.word >= more.word {
    if last.word > more.word { panic("areas are added in order") }
    last.bits |= more.bits
  } else {
    @words.push(more)
  }
}

// Returns a copy that has no spare room, and leaves this set empty.
pub fn AreaSet.drain(edit self) -> AreaSet {
  exact = AreaSet { words: copy @words }
  @words.clear()
  exact
}

pub fn AreaSet.to_bit_set(self) -> BitSet {
  var whole = List<u64>()
  for each in reverse @words {
    whole.grow_to(each.word / 2 + 1, 0)
    whole[each.word / 2] |= u64(each.bits) << (32 * Int(each.word % 2))
  }

  BitSet.of_words(whole)
}

// `other` is a BitSet's key, which leaves out words of zeros at its end.
inline fn AreaBits.shared_with(self, other: [u64]) -> u32 {
  @bits & u32.wrap((other.get(@word / 2) else 0) >> (32 * Int(@word % 2)))
}

pub simd fn AreaSet.count_shared(self, other: BitSet) -> Size {
  key = other.key()
  var count: Size = 0
  for each in @words { count += each.shared_with(key).count_ones() }
  count
}

pub fn AreaSet.each_shared(self, other: BitSet, visit: fn(Size)) {
  key = other.key()
  for each in @words {
    var bits = each.shared_with(key)
    while bits != 0 {
      visit(32 * Int(each.word) + bits.trailing_zeros())
      bits &= bits - 1
    }
  }
}

test "it has the areas that were added, as a BitSet does" (drawn: List<u8>, others: List<u8>) {
  var set = AreaSet()
  for area in drawn.sorted() {
    set.add(AreaBits { word: area / 32, bits: u32(1) << Int(area % 32) })
  }

  var plain = BitSet.of(drawn.map(area => Size(area)))
  expect set.to_bit_set().list() == plain.list()

  other = BitSet.of(others.map(area => Size(area)))
  var visited = List<Size>()
  set.each_shared(other, area => visited.push(area))
  plain.retain_all(other)
  expect visited == plain.list() and set.count_shared(other) == visited.size
}
