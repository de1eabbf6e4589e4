import random

// Returns the edges, and what follows the spans.
fn scanned(value: Str) -> (List<u32>, Text)? {
  text = "{"9".repeat(margin)}ran {value}\n{"9".repeat(margin)}"
  var edges = Edges {}
  end = try find_spans(text, margin + 4, edit edges)
  convert(edit edges)
  (copy edges.items(), Text(text[end..margin + 4 + value.size]))
}

fn plainly_scanned(value: Str) -> (List<u32>, Text)? {
  end = value.bytes.skip(0, ascii_set("0123456789,-"))
  var edges = List<u32>()
  for part in value[..end].split(',') {
    (first, rest) = part.cut('-')
    last = rest else first
    if first.size > 4 or last.size > 4 { return none }
    edges.extend([u32.wrap((try first.parse_digits(10)) - 1), u32(try last.parse_digits(10))])
  }

  (edges, Text(value[end..]))
}

test "spans become edges, up to the first byte that can't be in one" {
  expect scanned("7,10-12,0100-9999 a,1") is some((edges, rest))
    and edges == [6, 7, 9, 12, 99, 9999]
    and rest == " a,1"
}

expect scanned(each("", "7,", ",7", "7-", "-7", "1-2-3", "1--2", "1,,2", "10000", "1-10000"))
  is none

test "it agrees with a plain reader, on lists with and without a slip" (seed: u32) {
  var rng = random.new(seed)
  largest = [10, 100, 1000, 10_000][rng.below(4)]
  share_of_pairs = [0.0, 0.5, 1.0][rng.below(3)]
  parts = List.filled_by(rng.between(1, 90), _ => {
    if rng.chance(share_of_pairs) {
      "{rng.below(largest)}-{rng.below(largest)}"
    } else {
      "{rng.below(largest)}"
    }
  })

  var value = "{parts.join(",")} a1-2,3"
  if rng.chance(0.6) {
    at = rng.below(value.size)
    value.replace_range(
      at,
      at + rng.below(2),
      ["", "0", ",", "-", " ", "/", ":", "é"][rng.below(8)],
    )
  }

  expect scanned(value) == plainly_scanned(value)
}

test "a slip is noticed at any place in a step" {
  value = "{each("1", "11")}{",1".repeat(each(26..34))}{each(",12345", ",1-2-3", ",,1", "-,1", ",1234-1234")} a"
  expect scanned(value) == plainly_scanned(value)
}
