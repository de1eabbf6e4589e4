// Reads a list of edits, and works out the changed areas.
//
//   remove 10-12,40 src/brake.c   lines that are gone, numbered as in the old file
//   insert 10-14 src/brake.c      lines that are new, numbered as in the new file
//   create 80 src/traction.c      a new file and its number of lines
//
// The entries describe one change together, so their order doesn't matter.
import ./names { Names }
import ./sources { Refusal, SourceFile, Sources }
import ./spans { Lines, Span, max_lines }
import ./syntax { Entry, Mistake }

// Removed and inserted lines with no surviving line between them. Each span counts from the start
// of the file, in its own version. One of them may be empty, and then says where the other one is.
pub data Area { file: Size, removed: Span, inserted: Span }

// The changed areas in order, and each file's number of lines after the edits. The files that were
// created come after the recorded ones.
pub data Revision { areas: List<Area>, lines: List<Lines>, created: Names }

pub fn Revision.path(self, file: Size, recorded: Sources) -> Str {
  if file < recorded.count() {
    recorded.paths.get(file)
  } else {
    @created.get(file - recorded.count())
  }
}

// A span, and the line of the edit list that named it.
data Edit { span: Span, line_number: Size }

data FileEdits { removed: List<Edit> = [], inserted: List<Edit> = [] }

// A created file is empty until its edits are made. `by_file` has only the files that were named.
pub type EditList { recorded: read Sources, created: Sources, by_file: Map<Size, FileEdits> }

pub fn EditList.new(recorded: Sources) -> EditList {
  EditList { recorded, created: Sources(), by_file: Map() }
}

pub fn EditList.add(edit self, entry: Entry) {
  match entry.keyword {
    "remove" => {
      file = @recorded_file(entry)
      push_edits(entry, edit @by_file.get_or_insert(file, FileEdits {}).removed)
    }
    "insert" => {
      file = @recorded_file(entry)
      push_edits(entry, edit @by_file.get_or_insert(file, FileEdits {}).inserted)
    }
    "create" => @create(entry)
    else => fail entry.mistake("expected remove, insert or create, but found {entry.keyword}")
  }
}

fn push_edits(entry: Entry, edit edits: List<Edit>) {
  entry.each_span(span => edits.push(Edit { span, line_number: entry.line_number }))
}

// A misspelled path mustn't pass for a new file, or the real file's bits would stay unmoved.
fn EditList.recorded_file(self, entry: Entry) -> Size {
  @recorded.find(entry.name) else fail entry.mistake("the map has no file named {entry.name}")
}

fn EditList.create(edit self, entry: Entry) {
  whole = Edit { span: Span { start: 0, end: entry.line_count() }, line_number: entry.line_number }
  file = SourceFile { path: entry.new_name(), lines: 0 }
  if @recorded.find(file.path) is not none {
    fail entry.mistake(Refusal.duplicate(file.path).text())
  }

  index = @recorded.count() + @created.count()
  @created.add(file) catch refusal { fail entry.mistake(refusal.text()) }
  if not whole.span.is_empty() { @by_file[index] = FileEdits { inserted: [whole] } }
}

pub fn EditList.finish(self) -> Revision {
  var lines = @recorded.lines + @created.lines, areas = List<Area>(), total = 0, counted: Size = 0
  for file in @by_file.keys().sorted() {
    total += lines[counted..file].sum(count => Int(count))
    if total > max_lines { fail @too_many_lines() }

    edits = @by_file.get(file) else panic("it's one of the keys")
    removed = merged(edits.removed)
    check_within(edits.removed, lines[file], "old")
    inserted = merged(edits.inserted)
    count = lines[file] - removed.sum(span => span.size()) + inserted.sum(span => span.size())
    check_within(edits.inserted, count, "new")

    lines[file] = Lines.of(count) else fail @too_many_lines()
    counted = file
    add_areas(file, removed, inserted, edit areas)
  }

  if total + lines[counted..].sum(count => Int(count)) > max_lines { fail @too_many_lines() }
  Revision { areas, lines, created: @created.paths }
}

// No one entry is at fault, so this blames the largest insertion.
fn EditList.too_many_lines(self) -> Mistake {
  in_order = @by_file.entry_list().sorted_by(entry => entry.key)
  largest = in_order.flat_map(entry => entry.value.inserted).max_by(each => each.span.size())
  line_number = largest?.line_number else panic("only an insertion adds lines")
  Mistake { line_number, message: Refusal.too_many_lines.text() }
}

fn check_within(edits: [Edit], lines: Int, version: Str) {
  if edits.first_where(each => each.span.end > lines) is some(beyond) {
    message = "the {version} file has no line {beyond.span.end}, since it has {lines}"
    fail Mistake { line_number: beyond.line_number, message }
  }
}

// Sorts the spans, and joins those that meet. A line that's named twice is refused, since it
// suggests that two lists were run together, and the second one's numbers would be wrong.
fn merged(edits: [Edit]) -> List<Span> {
  var joined = List<Span>()
  for next in edits.sorted_by(each => each.span.start) {
    if joined.last() is some(last) and next.span.start <= last.end {
      if next.span.start < last.end {
        message = "line {next.span.start + 1} is listed twice"
        fail Mistake { line_number: next.line_number, message }
      }

      joined[joined.size - 1] = Span { start: last.start, end: next.span.end }
    } else {
      joined.push(next.span)
    }
  }

  joined
}

// Walks through both versions of a file in step, passing the surviving lines up to each next edit.
fn add_areas(file: Size, removed: [Span], inserted: [Span], edit areas: List<Area>) {
  var old_at: Lines = 0, new_at: Lines = 0
  var removals: Size = 0, insertions: Size = 0
  while removals < removed.size or insertions < inserted.size {
    to_removal = removed.get(removals).map(span => span.start - old_at) else Int.max_value()
    to_insertion = inserted.get(insertions).map(span => span.start - new_at) else Int.max_value()
    surviving = min(to_removal, to_insertion)
    var area = Area {
      file,
      removed: Span.empty_at(old_at + surviving),
      inserted: Span.empty_at(new_at + surviving),
    }

    if to_removal == surviving {
      area.removed = removed[removals]
      removals += 1
    }

    if to_insertion == surviving {
      area.inserted = inserted[insertions]
      insertions += 1
    }

    (old_at, new_at) = (area.removed.end, area.inserted.end)
    areas.push(area)
  }
}
