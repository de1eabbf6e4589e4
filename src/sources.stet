// The files of one version of the source. A map numbers their lines straight through, one file
// after another.
import ./spans { Lines, Span, max_lines }
import ./syntax { Name }

pub data SourceFile { path: Name, lines: Lines }

pub type Sources {
  pub readonly files: List<SourceFile> = [],
  pub readonly total_lines: Lines = 0,
  spans: List<Span> = [],
  by_path: Map<Text, Size> = Map(),
}

pub type Refusal = duplicate(Text) | too_many_lines

pub Refusal is Shown {
  fn text(self) -> Text {
    match self {
      :duplicate(path) => "there's already a file named {path}"
      :too_many_lines => "the files have more than {max_lines} lines in all"
    }
  }
}

pub fn Sources.new() -> Sources { Sources {} }

pub fn Sources.of(files: [SourceFile]) -> Sources {
  var sources = Sources()
  for file in files { sources.add(file) }
  sources
}

pub fn Sources.add(edit self, take file: SourceFile) {
  if @by_path.has(file.path) { fail Refusal.duplicate(file.path) }
  end = Lines.of(@total_lines + file.lines) else fail Refusal.too_many_lines
  @spans.push(Span { start: @total_lines, end })
  @total_lines = end
  @by_path[file.path] = @files.size
  @files.push(file)
}

// Returns the file's index in `files`.
pub fn Sources.find(self, path: Str) -> Size? { @by_path.get(path) }

// Returns where a file's lines are in the map.
pub fn Sources.span(self, file: Size) -> Span { @spans[file] }

// Returns the index of the file that has this line of the map.
pub fn Sources.file_at(self, line: Lines) -> Size {
  require line < @total_lines

  @spans.partition_point(span => span.end <= line)
}

test "files are numbered straight through, past an empty one" {
  sources = Sources.of([
    SourceFile { path: "a", lines: 3 },
    SourceFile { path: "empty", lines: 0 },
    SourceFile { path: "b", lines: 2 },
  ])

  expect sources.find("b") == 2 and sources.find("c") is none
  expect sources.span(2) == Span { start: 3, end: 5 }
  expect List.filled_by(5, line => sources.file_at(line)) == [0, 0, 0, 2, 2]
}

test "a second file of one name is refused, and so is a line too many" {
  var sources = Sources.of([SourceFile { path: "a", lines: max_lines }])
  expect sources.add(SourceFile { path: "a", lines: 0 }) fails :duplicate("a")
  expect sources.add(SourceFile { path: "b", lines: 1 }) fails :too_many_lines
}
