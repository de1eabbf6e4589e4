// The changed areas that one test touches. Areas are numbered in the order of their files, so a
// test's come in clusters, and only the words that have any are kept.
import bitset { BitSet }
import masks

part proofs/area_set

pub const max_areas = 32 << 32

// Some of the 32 areas whose numbers start at 32 times `word`.
pub data AreaBits { word: u32, bits: u32 }

pub spec fn AreaBits.has(self, area: Int) -> Bool { has_bit32(@bits, area - 32 * @word) }

pub type AreaSet { words: List<AreaBits> = [] }
  // The words are in order, and none comes twice.
  claim every j in 0..@words.size {
    every i in 0..j { @words[i].word < @words[j].word }
  }

pub spec fn AreaSet.has(self, area: Int) -> Bool {
  any each in @words { each.has(area) }
}

pub fn AreaSet.new() -> AreaSet {
  claim every area: Int { not result.has(area) }

  AreaSet {}
}

// Adds areas whose word isn't before any of the set's.
pub fn AreaSet.add(edit self, more: AreaBits) {
  claim every area: Int { @has(area) == ((old self).has(area) or more.has(area)) }

  if edit @words.last() is some(last) and last.word >= more.word {
    if last.word > more.word { panic("areas are added in order") }
    last.bits |= more.bits
  } else {
    @words.push(more)
  }
}

// Returns a copy that has no spare room, and leaves this set empty.
pub fn AreaSet.drain(edit self) -> AreaSet {
  claim every area: Int { result.has(area) == (old self).has(area) and not @has(area) }

  exact = AreaSet { words: copy @words }
  @words.clear()
  exact
}

// `other` is a BitSet's key, which leaves out words of zeros at its end.
inline fn AreaBits.shared_with(self, other: [u64]) -> u32 {
  claim every k in 0..32 {
    has_bit32(result, k) == (has_bit32(@bits, k) and is_set(other, 32 * @word + k))
  }

  @bits & u32.wrap((other.get(@word / 2) else 0) >> (32 * Int(@word % 2)))
}

pub simd fn AreaSet.count_shared(self, other: BitSet) -> Size {
  claim result == @shared_below(other, max_areas)

  key = other.key()
  prove every n: Int { other.has(n) == is_set(key, n) }
  var count: Size = 0
  for at, each in @words {
    invariant count == @shared_below(other, @end_of(at))

    proof counts_word(self, other, at, each.shared_with(key))
    count += each.shared_with(key).count_ones()
  }

  proof counts_gap(self, other, @end_of(@words.size), max_areas)
  count
}

// How many of the areas before `end` are in both sets.
pub spec fn AreaSet.shared_below(self, other: BitSet, end: Int) -> Int {
  range_list(0, end).count(area => @has(area) and other.has(area))
}

// Returns the areas that are in both sets, in order.
pub fn AreaSet.list_shared(self, other: BitSet) -> List<Size> {
  claim every area in result { @has(area) and other.has(area) }
  claim every area: Int {
    if @has(area) and other.has(area) {
      any n in result { n == area }
    }
  }

  claim every n in 1..result.size { result[n - 1] < result[n] }

  key = other.key()
  prove every n: Int { other.has(n) == is_set(key, n) }
  var shared = List<Size>()
  for at, each in @words {
    invariant lists_shared(self, other, shared, @end_of(at))

    spec first = 32 * each.word
    var bits = u64(each.shared_with(key))
    spec var from = 0
    while bits != 0 {
      invariant 0 <= from <= 32 and lists_shared(self, other, shared, first + from)
      invariant every k in 0..64 {
        has_bit(bits, k) == (from <= k < 32 and @has(first + k) and other.has(first + k))
      }

      bit = masks.first_set_bit(bits)
      shared.push(32 * Int(each.word) + bit)
      spec from = bit + 1
      bits = masks.clear_first_set_bit(bits)
    }
  }

  shared
}

test "it has the areas that were added, as a BitSet does" (
  drawn: List<u8>,
  others: List<u8>,
  spacing: u8,
) {
  spread = (Int(spacing) + 1) * each(1, 255)
  var set = AreaSet()
  for area in drawn.sorted().map(n => n * spread) {
    set.add(AreaBits { word: u32(area / 32), bits: u32(1) << (area % 32) })
  }

  var plain = BitSet.of(drawn.map(n => Size(n * spread)))
  expect set.list_shared(plain) == plain.list()
  expect set.count_shared(BitSet().complement(256 * spread)) == plain.count()

  other = BitSet.of(others.map(n => Size(n * spread)))
  plain.retain_all(other)
  expect set.list_shared(other) == plain.list() and set.count_shared(other) == plain.count()
}
