// The files of one version of the source.
import ./names { Names }
import ./spans { Lines, max_lines }
import ./syntax { Name }

pub data SourceFile { path: Name, lines: Lines }

// `slots` is a hash table of the paths, which is never more than two thirds full. A slot has a
// file's index plus 1, or else 0. Unlike a Map, it needs no copy of each path.
pub type Sources {
  pub readonly paths: Names = Names(),
  pub readonly lines: List<Lines> = [],
  pub readonly total_lines: Lines = 0,
  slots: List<Size> = [0],
}

pub type Refusal = duplicate(Text) | too_many_lines

pub Refusal is Shown {
  fn text(self) -> Text {
    match self {
      :duplicate(path) => "there's already a file named {path}"
      :too_many_lines => "the files have more than {max_lines} lines in all"
    }
  }
}

pub fn Sources.new() -> Sources { Sources {} }

pub fn Sources.of(files: [SourceFile]) -> Sources {
  var sources = Sources()
  for file in files { sources.add(file) }
  sources
}

pub fn Sources.of_columns(take paths: Names, take lines: List<Lines>) -> Sources {
  require paths.count() == lines.size

  var total_lines: Lines = 0
  for count in lines {
    total_lines = Lines.of(total_lines + count) else fail Refusal.too_many_lines
  }

  Sources { slots: table_of(paths), paths, lines, total_lines }
}

pub fn Sources.count(self) -> Size { @lines.size }

pub fn Sources.add(edit self, file: SourceFile) {
  slot = slot_for(file.path, @paths, @slots)
  if @slots[slot] != 0 { fail Refusal.duplicate(file.path) }
  @total_lines = Lines.of(@total_lines + file.lines) else fail Refusal.too_many_lines
  @paths.add(file.path)
  @lines.push(file.lines)
  @slots[slot] = @count()
  if is_crowded(@count(), @slots.size) { @slots = table_of(@paths) }
}

// Returns the file's index.
pub fn Sources.find(self, path: [u8]) -> Size? {
  Size.of(@slots[slot_for(path, @paths, @slots)] - 1)
}

fn is_crowded(paths: Size, slots: Size) -> Bool { 3 * paths > 2 * slots }

fn table_of(paths: Names) -> List<Size> {
  var size: Size = 1
  while is_crowded(paths.count(), size) { size *= 2 }
  var slots = List<Size>.filled(size, 0)
  for file in 0..paths.count() {
    slot = slot_for(paths.get(file), paths, slots)
    if slots[slot] != 0 { fail Refusal.duplicate(paths.get(file)) }
    slots[slot] = file + 1
  }

  slots
}

// Returns the slot that has this path, or else the empty one where it would go.
inline fn slot_for(path: [u8], paths: Names, slots: [Size]) -> Size {
  var slot = Int(hash(path) >> 1) & (slots.size - 1)
  while slots[slot] != 0 and paths.get(slots[slot] - 1).bytes != path {
    slot = (slot + 1) & (slots.size - 1)
  }

  slot
}

inline fn hash(bytes: [u8]) -> u64 {
  var state = u64(bytes.size)
  for at in 0..bytes.size - 8 by 8 { state = mixed(state ^ bytes.load_le64(at)) }
  mixed(mixed(state ^ bytes.last_items(8).load_le64_padded()))
}

fn mixed(word: u64) -> u64 {
  (word *% 0x9e37_79b9_7f4a_7c15) ^ word.mul_high(0x9e37_79b9_7f4a_7c15)
}

test "each file is found by its path, and no other path is" (count: u8) {
  files = List.filled_by(count, n => SourceFile { path: "{"a".repeat(n % 20)}{n}", lines: n })
  added = Sources.of(files)
  for sources in [added, Sources.of_columns(added.paths, added.lines)] {
    expect sources.total_lines == files.sum(file => file.lines)
    for index, file in files {
      expect sources.find(file.path) == index and sources.find("{file.path}x") is none
    }
  }
}

test "a second file of one name is refused, and so is a line too many" {
  var sources = Sources.of([SourceFile { path: "a", lines: max_lines }])
  expect sources.add(SourceFile { path: "a", lines: 0 }) fails :duplicate("a")
  expect sources.add(SourceFile { path: "b", lines: 1 }) fails :too_many_lines
}
