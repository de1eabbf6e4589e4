// Runs of consecutive lines.
import ./blocks { block_lines }

// Line numbers have 32 bits, counting through all of a map's files.
pub const max_lines = 0xffff_ffff

// A number of lines, or the position of a line, counting from 0.
pub type Lines = Int where 0 <= it <= max_lines

// The lines from `start` up to, but not including, `end`.
pub data Span { start: Lines, end: Lines } where start <= end

pub fn Span.empty_at(position: Lines) -> Span { Span { start: position, end: position } }

pub fn Span.size(self) -> Lines { @end - @start }

// Other claims use this too, so a slip here would change them along with the code.
pub fn Span.is_empty(self) -> Bool {
  claim result == not @has(@start)

  @start == @end
}

pub spec fn Span.has(self, line: Int) -> Bool { @start <= line < @end }

pub fn Span.shifted(self, distance: Int) -> Span {
  Span { start: @start + distance, end: @end + distance }
}

// Returns the part that's in `outer`, counting from its start. The two have to overlap or meet.
pub fn Span.within(self, outer: Span) -> Span {
  Span { start: max(@start, outer.start), end: min(@end, outer.end) }.shifted(-outer.start)
}

// People number lines from 1, and include both ends.
pub fn Span.add_to(self, edit text: Text) {
  if @size() == 1 { text.add("{@end}") } else { text.add("{@start + 1}-{@end}") }
}

pub Span is Shown {
  fn text(self) -> Text {
    var text = ""
    @add_to(edit text)
    text
  }
}

// Reads a span such as `7` or `10-12`.
pub fn Span.parse(text: Str) -> Span? {
  (first_digits, last_digits) = text.cut('-')
  first = try first_digits.parse_digits(10)
  last = try (last_digits else first_digits).parse_digits(10)
  if 1 <= first <= last <= max_lines { Span { start: first - 1, end: last } } else { none }
}

// Calls `visit` for each block that the span overlaps, with the block's number, the first of its
// lines that's in the span, and how many are.
pub fn Span.each_block<E>(self, visit: fn(Int, Int, Int) fails E) {
  var at = @start
  while at < @end {
    count = min(@end - at, block_lines - at % block_lines)
    visit(at / block_lines, at % block_lines, count)
    at += count
  }
}

test Span.parse {
  "7"            => Span { start: 6, end: 7 }
  "10-12"        => Span { start: 9, end: 12 }
  "1-4294967295" => Span { start: 0, end: max_lines }
  "1-4294967296" => none
  "0"            => none
  "3-2"          => none
  "3-"           => none
  "-3"           => none
  ""             => none
}

test "a span reads back from its text" (span: Span) {
  if not span.is_empty() { expect Span.parse(span.text()) == span }
}

test "a span is cut where blocks end" {
  var parts = List<(Int, Int, Int)>()
  Span { start: 60, end: 130 }.each_block(
    (block, first, count) => parts.push((block, first, count))
  )
  expect parts == [(0, 60, 4), (1, 0, 64), (2, 0, 2)]
}
