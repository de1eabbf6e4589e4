// A list of names that's held as one text, with a newline after each, so that it's quick to load.
import ./syntax { Name }

// Name n is from `starts[n]` up to `starts[n + 1]`, with its newline.
pub type Names { pub readonly text: Text = "", starts: List<Size> = [0] }

pub fn Names.new() -> Names { Names {} }

// Returns none unless the text is a whole number of lines, each of which is a name.
pub fn Names.parse(take text: Text) -> Names? {
  is_plain = is_printable_ascii(text)
  var starts: List<Size> = [0], at: Size = 0
  while at < text.size {
    end = at + try text.bytes[at..].find('\n')
    if at == end or text[at] == ' ' or text[end - 1] == ' ' { return none }
    if not is_plain { _ = try Name.of(text[at..end]) }
    at = end + 1
    starts.push(at)
  }

  Names { text, starts }
}

// Newlines count as printable here.
simd fn is_printable_ascii(bytes: [u8]) -> Bool {
  var others = u8(0)
  for byte in bytes { others |= u8((byte < ' ' or byte > '~') and byte != '\n') }
  others == 0
}

pub fn Names.count(self) -> Size { @starts.size - 1 }

pub fn Names.is_empty(self) -> Bool { @text.is_empty() }

pub fn Names.get(self, n: Size) -> Str { @text[@starts[n]..@starts[n + 1] - 1] }

// Returns a name with its newline.
pub fn Names.line(self, n: Size) -> [u8] { @text.bytes[@starts[n]..@starts[n + 1]] }

pub fn Names.add(edit self, name: Name) {
  @text.add(name)
  @text.push('\n')
  @starts.push(@text.size)
}

test "names read back from their text" (drawn: List<Name>) {
  var names = Names()
  for name in drawn { names.add(name) }
  expect Names.parse(names.text) == names
  expect List.filled_by(names.count(), n => Text(names.get(n))) == drawn.map(name => Text(name))
}

test "a line is accepted just if it's a name" {
  (before, character, after) = (each("", "a"), Char(u8(each(0..256))), each("", "b", "ü"))
  line = "{before}{character}{after}"
  if character != '\n' {
    expect (Names.parse("{line}\n") is none) == (Name.of(line) is none)
  }
}

expect Names.parse(each("\n", "a\n\nb\n", "a\nb")) is none
