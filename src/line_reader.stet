// Reads a file's lines into a buffer that scan.stet can work on in place.
import io
import ./scan { margin }

const chunk_bytes = 64 << 10
const byte_order_mark = "\u{feff}"

// The lines in hand are the bytes from `at` up to `whole`, and part of the next goes on to
// `filled`. There's a margin on either side. `offset` is where the next read starts. A file is read
// up to the `size` that it had at first, and a pipe has none. `lines` counts those that were
// passed.
pub type LineReader {
  pub readonly file: read io.File,
  pub readonly lines: Size = 0,
  pub readonly bytes: List<u8>,
  pub readonly at: Size = margin,
  whole: Size = margin,
  filled: Size = margin,
  offset: Size = 0,
  pub readonly size: Size?,
  has_ended: Bool = false,
  was_given_newline: Bool = false,
}

pub fn LineReader.new(file: io.File, size: Size?) -> LineReader {
  LineReader {
    file,
    bytes: List.filled(2 * margin + min(size else chunk_bytes, chunk_bytes) + 1, 0),
    size,
  }
}

// Starts at a file's first line.
pub fn LineReader.open(file: io.File) -> LineReader {
  // Some files, such as those in /proc, have contents although their size is 0.
  stat = file.stat()
  var reader = LineReader(file, if stat.kind is :file and stat.size > 0 { stat.size } else { none })
  if reader.has_line() and reader.line().starts_with(byte_order_mark) {
    reader.at += byte_order_mark.size
  }

  reader
}

// Goes to an offset where a line starts.
pub fn LineReader.jump(edit self, offset: Size) {
  (@at, @whole, @filled, @offset, @has_ended) = (margin, margin, margin, offset, false)
  @was_given_newline = false
}

// Goes to the first line that starts at `from` or later. It may stop short of that, at a position
// past `limit`, so that a very long line isn't read to its end by everyone who lands in it.
pub fn LineReader.seek(edit self, from: Size, limit: Size) {
  require from > 0

  @jump(from - 1)
  loop {
    @read_more()
    if @at < @whole { return @skip_line() }
    @at = @filled
    if @has_ended or @offset > limit { return }
  }
}

// Returns the offset in the file of the next line.
pub fn LineReader.position(self) -> Int { @offset - (@filled - @at) }

// Reads on if it has to, and returns false at the end of the file.
pub inline fn LineReader.has_line(edit self) -> Bool {
  while @at >= @whole and not @has_ended { @read_more() }
  @at < @whole
}

// Returns the next line, without its newline.
pub fn LineReader.line(self) -> [u8] { @bytes[@at..@whole].cut('\n').0 }

// Whether the next line has a newline in the file. Only the last may lack one.
pub fn LineReader.has_ending(self) -> Bool {
  not @was_given_newline or @at + @line().size + 1 < @whole
}

// Returns the number of the next line.
pub fn LineReader.line_number(self) -> Size { @lines + 1 }

// Returns the number of the last line that was passed, or 1 if there was none.
pub fn LineReader.last_line_number(self) -> Size { max(@lines, 1) }

// Numbers the lines from 1 again.
pub fn LineReader.restart_count(edit self) { @lines = 0 }

pub fn LineReader.skip_line(edit self) { @skip_to(@at + @line().size + 1) }

// Passes a line whose newline is just before `at`.
pub fn LineReader.skip_to(edit self, at: Size) { (@at, @lines) = (at, @lines + 1) }

// Returns the whole lines from `at` on.
pub fn LineReader.lines_from(self, at: Size) -> [u8] { @bytes[at..@whole] }

// A last line that has no newline is given one.
fn LineReader.read_more(edit self) {
  kept = @filled - @at
  @bytes.copy_items(@at, margin, kept)
  if 2 * kept > @bytes.size - 2 * margin { @bytes.grow_by(kept + 1, 0) }
  (@at, @whole, @filled) = (margin, margin, margin + kept)

  room = @bytes.size - margin - 1 - @filled
  wanted = if @size is some(size) { min(room, size - @offset) } else { room }
  count = @file.read_at(@offset, edit @bytes[@filled..@filled + wanted])
  if count < wanted and @size is not none { fail @file.error(:busy) }
  if @bytes[@filled..@filled + count].find_last('\n') is some(last) { @whole = @filled + last + 1 }
  @filled += count
  @offset += count

  @has_ended = count < wanted or @offset == @size
  if @has_ended and @whole < @filled {
    @bytes[@filled] = '\n'
    @was_given_newline = true
    (@whole, @filled, @offset) = (@filled + 1, @filled + 1, @offset + 1)
  }
}
