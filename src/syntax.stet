// The syntax that coverage listings and edit lists share. A line is a keyword and the rest, which
// is usually `VALUE NAME`. A name runs to the end of the line, so it may contain spaces.
import time
import ./spans { Lines, Span, max_lines }

// What's wrong with a line of the input.
pub data Mistake { line_number: Size, message: Text }

// A file's path or a test's name. It's safe to print, and reads back from a listing unchanged.
pub type Name = Text where is_name(it)

pub type RunTime = Duration where it >= 0s, "can't be negative"

// A line that isn't blank or a comment. Whoever knows the keyword says what the rest has to be.
pub data Line { number: Size, keyword: Str, rest: Str }

// A line of the form `KEYWORD VALUE NAME`.
pub data Entry { line_number: Size, keyword: Str, value: Str, name: Str }

fn is_name(text: Str) -> Bool {
  not text.is_empty() and text.trim() == text and not text.chars.any(c => c.is_unsafe_to_print())
}

const blank = ascii_set(" \t")

fn first_word(text: Str) -> (Str, Str) {
  (word, rest) = text.cut_in(blank)
  (word, (rest else "").trim_start())
}

// The line may still have a mistake in it.
pub fn keyword_of(line: [u8]) -> [u8] { line.trim().cut_in(blank).0 }

// Whether the line is blank or a comment.
pub fn is_skipped(line: [u8], line_number: Size) -> Bool {
  trimmed = line.trim()
  if not trimmed.starts_with("#") { return trimmed.is_empty() }

  // What follows a CR looks like a line of its own in an editor, so it mustn't be skipped.
  if not trimmed.has('\r') { return true }
  message = "a line has to end in LF or CR LF, but this comment has a CR alone"
  fail Mistake { line_number, message }
}

fn name_of(text: Str, line_number: Size) -> Name {
  Name.of(text)
    else fail Mistake { line_number, message: "a name can't contain control characters" }
}

pub fn Line.parse(bytes: [u8], number: Size) -> Line {
  text = bytes.trim().utf8()
    else fail Mistake { line_number: number, message: "the line isn't UTF-8" }
  (keyword, rest) = first_word(text)
  Line { number, keyword, rest }
}

pub fn Line.mistake(self, message: Str) -> Mistake { Mistake { line_number: @number, message } }

// Reads a line such as `ran 1-3 src/brake.c`.
pub fn Line.entry(self) -> Entry {
  (value, name) = first_word(@rest)
  if name.is_empty() { fail @mistake("expected a keyword, a value and a name") }
  Entry { line_number: @number, keyword: @keyword, value, name }
}

// Reads a line such as `from release 4.1`. `expected` describes the name, in case it's missing.
pub fn Line.name(self, expected: Str) -> Name {
  @check_has_rest(expected)
  name_of(@rest, @number)
}

pub fn Line.check_has_rest(self, expected: Str) {
  if @rest.is_empty() { fail @mistake("expected {expected}") }
}

pub fn Entry.mistake(self, message: Str) -> Mistake {
  Mistake { line_number: @line_number, message }
}

// Returns the name, for a line that introduces it.
pub fn Entry.new_name(self) -> Name { name_of(@name, @line_number) }

pub fn Entry.line_count(self) -> Lines {
  if @value.parse_digits(10) is some(count) and count <= max_lines { return count }
  fail @mistake("expected a number of lines up to {max_lines}, but found {@value}")
}

pub fn Entry.run_time(self) -> RunTime {
  if time.parse_duration(@value) is some(duration) and duration >= 0s { return duration }
  fail @mistake("expected a time such as 90s or 1h30m, but found {@value}")
}

// Reads a value such as `7,10-12`.
pub fn Entry.each_span<E>(self, visit: fn(Span) fails E) {
  for part in @value.split(',') {
    span =
      Span.parse(part) else fail @mistake("expected lines such as 7 or 10-12, but found `{part}`")
    visit(span)
  }
}
