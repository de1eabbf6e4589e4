// Reads the spans of a `ran` line, 64 bytes at a time, if they have the usual form.
//
// Masks of the digits, commas and dashes check the form, and say where each number ends. The four
// bytes before each end are gathered, and then all become numbers at once. Anything else, from a
// mistake to a number of five digits, is left to the plain parser in syntax.stet.
import masks
import ./buffers { Edges, step_edges }

// The text needs this many bytes before the spans, and after the end of their line.
pub const margin = 72

// The most numbers that a step writes, with those to spare.
const step_numbers = 80

// Finds the numbers of spans such as `7,10-12`, and returns the position after the last. It
// replaces `edges` with their text, which `convert` has to be called on.
pub inline fn find_spans(text: [u8], from: Size, edit edges: Edges) -> Size? {
  require from >= margin

  var at = from, count: Size = 0
  loop {
    edges.size = count
    edges.make_room(step_numbers)
    bytes = text[at - 4..at + 68]
    digits = masks.bitmask_x64(k => bytes[4 + k] -% '0' < 10)
    commas = masks.bitmask_x64(k => bytes[4 + k] == ',')
    dashes = masks.bitmask_x64(k => bytes[4 + k] == '-')

    // This step takes the spans that end here, at a comma or at the first byte of another kind.
    others = ~(digits | commas | dashes)
    stop = others & (0 -% others)
    var ends = (commas & (stop -% 1)) | stop
    if ends == 0 { return none }
    taken = u64.max_value() >> ends.leading_zeros()

    // Adding a span's first bit carries through its first number, to the byte after that.
    var first_ends = (digits +% ((ends <<% 1) | 1)) & ~digits & taken
    number_starts = ((ends | dashes) <<% 1) | 1
    two_digits = digits & (digits <<% 1)
    five_digits = two_digits & (two_digits <<% 2) & (digits <<% 4)
    if (((number_starts & ~digits) | (dashes & ~first_ends) | five_digits) & taken) != 0 {
      return none
    }

    at += ends.bit_width()
    edit words = edges.room[count..count + step_numbers]
    count += 2 * ends.count_ones()
    gather(bytes, edit first_ends, edit ends, edit words[..20])
    if ends != 0 {
      gather(bytes, edit first_ends, edit ends, edit words[20..40])
      gather(bytes, edit first_ends, edit ends, edit words[40..60])
      gather(bytes, edit first_ends, edit ends, edit words[60..80])
    }

    if stop != 0 { break }
  }

  edges.size = count
  at - 1
}

// Turns the numbers that were found into edges. It doesn't check them, and line 0 gives a start
// that's past any line.
pub inline fn convert(edit edges: Edges) {
  for first in 0..edges.size by step_edges {
    edit words = edges.room[first..first + step_edges]
    for k in 0..step_edges { words[k] = number_in(words[k]) -% u32(1 - k % 2) }
  }
}

// Takes ten spans whether or not there are that many, which saves a branch that can't be predicted.
inline fn gather(bytes: [u8], edit first_ends: u64, edit ends: u64, edit words: [u32]) {
  require bytes.size == 72, words.size == 20

  for k in 0..10 {
    words[2 * k] = bytes.load_le32(masks.first_set_bit(first_ends))
    words[2 * k + 1] = bytes.load_le32(masks.first_set_bit(ends))
    (first_ends, ends) = (masks.clear_first_set_bit(first_ends), masks.clear_first_set_bit(ends))
  }
}

// Returns the number that four bytes end with. If it's shorter, a space, a comma or a dash comes
// before it, and none of those has the bit 0x10, which every digit has.
inline fn number_in(word: u32) -> u32 {
  var skipped = ~word & 0x1010_1010
  skipped |= skipped >> 8
  skipped |= skipped >> 16
  digits = word & 0x0f0f_0f0f & ~(skipped - (skipped >> 4))
  pairs = ((digits *% 0x0a01) >> 8) & 0x00ff_00ff
  (pairs *% 0x64_0001) >> 16
}
