// The lines that may begin and finish an input. They name its versions, and show that it's whole.
//
//   version release 4.1 ... end           around a listing
//   from release 4.1 ... to release 4.2   around an edit list
import io
import ./line_reader { LineReader }
import ./syntax { Entry, Mistake, Name, is_skipped, keyword_of, version_in }

// A rerun is a listing that refreshes a map. The last three columns are for messages.
pub table Kind | opening: Str | closing: Str | noun: Str | noun_is: Str | noun_does_not: Str {
  listing      | "version"    | "end"        | "listing" | "listing is" | "listing doesn't"
  rerun        | "version"    | "end"        | "listing" | "listing is" | "listing doesn't"
  edit_list    | "from"       | "to"         | "list"    | "edits are"  | "edits don't"
}

// `version` is the opening line's name, if the input has that line, and `next_version` is the name
// after `to`.
pub type Frame {
  pub readonly kind: Kind,
  pub readonly version: Name? = none,
  pub readonly next_version: Name? = none,
  is_closed: Bool = false,
}
  claim if @is_closed and @kind is :edit_list { @next_version is not none }

// Reads the start of an input, and its opening line if it has one. Here and below, `lines` counts
// the lines that have been read.
pub fn Frame.open(kind: Kind, edit reader: LineReader, file: io.File, edit lines: Size) -> Frame {
  skip_comments(edit reader, file, edit lines)
  if not reader.has_line(file) { return Frame { kind } }

  content = reader.line().trim()
  is_opening = keyword_of(content) == kind.opening.bytes
  if not reader.has_ending() and (is_opening or kind.opening.starts_with(content)) {
    message = "the input ends at `{content.utf8_lossy()}`, so it may be cut short"
    fail Mistake { line_number: lines + 1, message }
  }

  if not is_opening { return Frame { kind } }
  lines += 1
  version = version_in(content, lines)
  reader.skip_line()
  Frame { kind, version }
}

// Does the same for an input to a map. If that has a version, it refuses any other input here,
// before a line can fail to fit it.
pub fn Frame.open_for(
  map_version: Name?,
  kind: Kind,
  edit reader: LineReader,
  file: io.File,
  edit lines: Size,
) -> Frame {
  wanted = map_version else return Frame.open(kind, edit reader, file, edit lines)
  frame = Frame.open(kind, edit reader, file, edit lines) catch Mistake(mistake) {
    fail not_for(wanted, mistake.line_number, mistake.message)
  }

  if frame.version is some(found) {
    if found != wanted {
      fail not_for(wanted, lines, "the {kind.noun_is} from `{found}`")
    }

    return frame
  }

  if reader.has_line(file) {
    fail not_for(wanted, lines + 1, "the {kind.noun_does_not} begin with `{kind.opening}`")
  }

  fail not_for(wanted, max(lines, 1), "the {kind.noun} is empty, so it may be cut short")
}

fn not_for(version: Name, line_number: Size, reason: Str) -> Mistake {
  Mistake { line_number, message: "the map's version is `{version}`, but {reason}" }
}

// Reads the line in hand, and calls `visit` if it's an entry. After the closing line, it reads on
// to the end of the input.
pub fn Frame.read_line<E>(
  edit self,
  edit reader: LineReader,
  file: io.File,
  edit lines: Size,
  visit: fn(Entry) fails E | Mistake | io.Error,
) {
  lines += 1

  // This comes first, since what's left of a cut line may look like any other mistake.
  if @version is not none and not reader.has_ending() { fail @cut_short(lines) }

  line = reader.line()
  keyword = keyword_of(line)
  if keyword == @kind.closing.bytes { return @close(edit reader, file, edit lines) }
  if keyword == @kind.opening.bytes {
    fail Mistake {
      line_number: lines,
      message: "`{@kind.opening}` has to come first, and only once",
    }
  }

  if @kind is :rerun and keyword == "retire".bytes {
    visit(Entry.parse_without_value(line, lines))
  } else if @kind is :edit_list and keyword == "unchanged".bytes {
    visit(Entry.parse_keyword(line, lines))
  } else if Entry.parse(line, lines) is some(entry) {
    visit(entry)
  }

  reader.skip_line()
}

fn Frame.close(edit self, edit reader: LineReader, file: io.File, edit lines: Size) {
  if @version is none {
    message = "`{@kind.closing}` needs `{@kind.opening} NAME` at the start"
    fail Mistake { line_number: lines, message }
  }

  if @kind is :edit_list {
    @next_version = version_in(reader.line(), lines)
  } else if reader.line().trim() != @kind.closing.bytes {
    fail Mistake { line_number: lines, message: "expected nothing after `{@kind.closing}`" }
  }

  reader.skip_line()
  skip_comments(edit reader, file, edit lines)
  if reader.has_line(file) {
    message = "only comments and blank lines can come after `{@kind.closing}`"
    fail Mistake { line_number: lines + 1, message }
  }

  @is_closed = true
}

// Has to be called at the end of the input.
pub fn Frame.finish(self, lines: Size) {
  if @version is not none and not @is_closed { fail @cut_short(lines) }
}

fn Frame.cut_short(self, line_number: Size) -> Mistake {
  message = "the input doesn't finish with a whole `{@kind.closing}` line, so it may be cut short"
  Mistake { line_number, message }
}

// Blank lines are skipped too.
fn skip_comments(edit reader: LineReader, file: io.File, edit lines: Size) {
  while reader.has_line(file) and is_skipped(reader.line(), lines + 1) {
    lines += 1
    reader.skip_line()
  }
}
