// The lines that may begin and finish an input. They name its versions, and show that it's whole.
//
//   version release 4.1 ... end           around a listing
//   from release 4.1 ... to release 4.2   around an edit list
import io
import ./line_reader { LineReader }
import ./syntax { Line, Mistake, Name, is_skipped, keyword_of }

// The last three columns are for messages.
pub table Kind | opening: Str | closing: Str | noun: Str | noun_is: Str | noun_does_not: Str {
  listing      | "version"    | "end"        | "listing" | "listing is" | "listing doesn't"
  edit_list    | "from"       | "to"         | "list"    | "edits are"  | "edits don't"
}

// `version` is the opening line's name, if the input has that line, and `next_version` is the name
// after `to`.
pub type Frame {
  pub readonly kind: Kind,
  pub readonly version: Name? = none,
  pub readonly next_version: Name? = none,
  is_closed: Bool = false,
}
  claim if @is_closed and @kind is :edit_list { @next_version is not none }

// Reads the start of an input, and its opening line if it has one.
pub fn Frame.open(kind: Kind, edit reader: LineReader) -> Frame {
  skip_comments(edit reader)
  if not reader.has_line() { return Frame { kind } }

  content = reader.line().trim()
  is_opening = keyword_of(content) == kind.opening.bytes
  if not reader.has_ending() and (is_opening or kind.opening.starts_with(content)) {
    fail mistake_at(reader, "the input ends at `{content.utf8_lossy()}`, so it may be cut short")
  }

  if not is_opening { return Frame { kind } }
  version = version_in(reader)
  reader.skip_line()
  Frame { kind, version }
}

// Does the same for an input to a map. If that has a version, it refuses any other input here,
// before a line can fail to fit it.
pub fn Frame.open_for(map_version: Name?, kind: Kind, edit reader: LineReader) -> Frame {
  wanted = map_version else return Frame.open(kind, edit reader)
  frame = Frame.open(kind, edit reader) catch Mistake(mistake) {
    fail not_for(wanted, mistake.line_number, mistake.message)
  }

  if frame.version is some(found) {
    if found != wanted {
      fail not_for(wanted, reader.last_line_number(), "the {kind.noun_is} from `{found}`")
    }

    return frame
  }

  if reader.has_line() {
    reason = "the {kind.noun_does_not} begin with `{kind.opening}`"
    fail not_for(wanted, reader.line_number(), reason)
  }

  reason = "the {kind.noun} is empty, so it may be cut short"
  fail not_for(wanted, reader.last_line_number(), reason)
}

fn not_for(version: Name, line_number: Size, reason: Str) -> Mistake {
  Mistake { line_number, message: "the map's version is `{version}`, but {reason}" }
}

// Reads the line in hand, and calls `visit` unless it's blank, a comment or the closing line. After
// that one, it reads on to the end of the input.
pub fn Frame.read_line<E>(
  edit self,
  edit reader: LineReader,
  visit: fn(Line) fails E | Mistake | io.Error,
) {
  (line, number) = (reader.line(), reader.line_number())

  // This comes first, since what's left of a cut line may look like any other mistake.
  if @version is not none and not reader.has_ending() { fail @cut_short(number) }

  keyword = keyword_of(line)
  if keyword == @kind.closing.bytes { return @close(edit reader) }
  if keyword == @kind.opening.bytes {
    fail mistake_at(reader, "`{@kind.opening}` has to come first, and only once")
  }

  if not is_skipped(line, number) { visit(Line.parse(line, number)) }
  reader.skip_line()
}

fn Frame.close(edit self, edit reader: LineReader) {
  if @version is none {
    fail mistake_at(reader, "`{@kind.closing}` needs `{@kind.opening} NAME` at the start")
  }

  if @kind is :edit_list {
    @next_version = version_in(reader)
  } else if reader.line().trim() != @kind.closing.bytes {
    fail mistake_at(reader, "expected nothing after `{@kind.closing}`")
  }

  reader.skip_line()
  skip_comments(edit reader)
  if reader.has_line() {
    fail mistake_at(reader, "only comments and blank lines can come after `{@kind.closing}`")
  }

  @is_closed = true
}

// Has to be called at the end of the input.
pub fn Frame.finish(self, reader: LineReader) {
  if @version is not none and not @is_closed { fail @cut_short(reader.last_line_number()) }
}

fn Frame.cut_short(self, line_number: Size) -> Mistake {
  message = "the input doesn't finish with a whole `{@kind.closing}` line, so it may be cut short"
  Mistake { line_number, message }
}

// Reads the line in hand, which is one such as `from release 4.1`.
fn version_in(reader: LineReader) -> Name {
  Line.parse(reader.line(), reader.line_number()).name("a version's name")
}

// Blames the line in hand.
fn mistake_at(reader: LineReader, message: Str) -> Mistake {
  Mistake { line_number: reader.line_number(), message }
}

// Blank lines are skipped too.
fn skip_comments(edit reader: LineReader) {
  while reader.has_line() and is_skipped(reader.line(), reader.line_number()) { reader.skip_line() }
}
