import random
import system { FakeDisk }

with Fs, Disk, FileInfo, FileControl = FakeDisk.new()

// Returns the rest of the lines, each with its position.
fn rest_of(edit reader: LineReader) -> List<(Int, List<u8>)> {
  var lines = List<(Int, List<u8>)>()
  while reader.has_line() {
    lines.push((reader.position(), copy reader.line()))
    expect reader.at >= margin and reader.at + reader.line().size + margin < reader.bytes.size
    reader.skip_line()
  }

  lines
}

fn plain_lines(text: [u8]) -> List<(Int, List<u8>)> {
  var lines = List<(Int, List<u8>)>(), at = 0
  for line in text.split('\n') {
    if at < text.size { lines.push((at, copy line)) }
    at += line.size + 1
  }

  lines
}

test "lines of any length are read, from the start or from any offset" (seed: u32) {
  var rng = random.new(seed)
  text = List
    .filled_by(rng.below(8), _ => {
      "x".repeat([0, 1, 9, chunk_bytes - 1, chunk_bytes, 3 * chunk_bytes][rng.below(6)])
    })
    .join("\n")

  io.save("text", text)
  file = io.open("text")
  var reader = LineReader.open(file), unsized = LineReader(file, none)
  expect rest_of(edit reader) == plain_lines(text)
  expect rest_of(edit unsized) == plain_lines(text)
  expect reader.lines == plain_lines(text).size
  if text.is_empty() { return }

  starts = plain_lines(text).map(line => line.0)
  from = (starts[rng.below(starts.size)] + rng.between(-1, 1)).clamp(1, text.size)
  reader.seek(from, text.size)
  expect rest_of(edit reader) == plain_lines(text).filter(line => line.0 >= from)
}

test "only a last line that has no newline lacks its ending, however often it's read" {
  (long, last) =
    ("x".repeat(each(0, chunk_bytes - 3, chunk_bytes - 1, chunk_bytes)), each("", "b", "b\r"))
  io.save("text", "{long}\na\n{last}")
  file = io.open("text")
  var reader = LineReader(file, each(none, some(file.size())))
  for _ in 0..2 {
    var endings = List<Bool>()
    while reader.has_line() {
      endings.push(reader.has_ending())
      reader.skip_line()
    }

    expect endings == if last == "" { [true, true] } else { [true, true, false] }
    reader.jump(0)
  }
}

test "a seek gives up in a line that passes its limit" {
  io.save("text", "x".repeat(9 * chunk_bytes))
  file = io.open("text")
  var reader = LineReader(file, file.size())
  reader.seek(1, chunk_bytes)
  expect chunk_bytes < reader.position() <= 2 * chunk_bytes
}

test "a byte-order mark is dropped" {
  io.save("text", "\u{feff}a")
  file = io.open("text")
  expect LineReader.open(file).line() == "a".bytes
}

test "a file that has become shorter is refused" {
  io.save("text", "a\n")
  file = io.open("text")
  var reader = LineReader(file, 3)
  expect reader.has_line() fails io.Error { reason: :busy, .. }
}
