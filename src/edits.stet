// Reads a list of edits, and works out the changed areas.
//
//   remove 10-12,40 src/brake.c   lines that are gone, numbered as in the old file
//   insert 10-14 src/brake.c      lines that are new, numbered as in the new file
//   create 80 src/traction.c      a new file and its number of lines
//
// The entries describe one change together, so their order doesn't matter.
import ./names { Names }
import ./sources { Refusal, SourceFile, Sources }
import ./spans { Lines, Span, max_lines }
import ./syntax { Entry, Mistake }

part proofs/edits

// Removed and inserted lines with no surviving line between them. Each span counts from the start
// of the file, in its own version. One of them may be empty, and then says where the other one is.
pub data Area { file: Size, removed: Span, inserted: Span }

pub spec fn is_removed(areas: [Area], file: Int, line: Int) -> Bool {
  any area in areas { area.file == file and area.removed.has(line) }
}

pub spec fn is_inserted(areas: [Area], file: Int, line: Int) -> Bool {
  any area in areas { area.file == file and area.inserted.has(line) }
}

// The plain, line-by-line meaning of the edits: the nth old line that isn't removed becomes the nth
// new line that isn't inserted.
pub spec fn is_same_line(areas: [Area], file: Int, old_line: Int, new_line: Int) -> Bool {
  old_line >= 0
    and not is_removed(areas, file, old_line)
    and new_line >= 0
    and not is_inserted(areas, file, new_line)
    and old_survivors(areas, file, old_line) == new_survivors(areas, file, new_line)
}

pub spec fn old_survivors(areas: [Area], file: Int, end: Int) -> Int {
  range_list(0, end).count(line => not is_removed(areas, file, line))
}

pub spec fn new_survivors(areas: [Area], file: Int, end: Int) -> Int {
  range_list(0, end).count(line => not is_inserted(areas, file, line))
}

// The areas are in order, and a line survives between any two of one file. So no line is in two.
// Each has a line, and comes after as many surviving lines in one version as in the other.
pub spec fn are_in_step(areas: [Area]) -> Bool {
  (every j in 0..areas.size {
    every i in 0..j { areas[i].is_before(areas[j]) }
  })
    and every at, area in areas {
      area.removed.size() + area.inserted.size() > 0
        and area.inserted.start - area.removed.start == growth_before(areas, at, area.file)
    }
}

pub spec fn Area.is_before(self, other: Area) -> Bool {
  @file < other.file
    or (@file == other.file
      and @removed.end < other.removed.start
      and @inserted.end < other.inserted.start)
}

// How far the first `count` areas move the lines that come next in this file.
pub spec fn growth_before(areas: [Area], count: Int, file: Int) -> Int {
  if 0 < count <= areas.size and areas[count - 1].file == file {
    areas[count - 1].inserted.end - areas[count - 1].removed.end
  } else {
    0
  }
}

// The changed areas in order, and each file's number of lines after the edits. The files that were
// created come after the recorded ones.
pub type Revision {
  pub readonly areas: List<Area>,
  pub readonly lines: List<Lines>,
  pub readonly created: Names,
}
  claim are_in_step(@areas)

// Whether this could be a revision of files of these sizes.
pub spec fn Revision.fits(self, old_lines: [Lines]) -> Bool {
  have_sizes(@areas, old_lines, @lines)
}

// Each area is within both versions of its file. A file grows by as much as its last area moves the
// lines after it, and one that has no area keeps its size.
pub spec fn have_sizes(areas: [Area], old_lines: [Lines], new_lines: [Lines]) -> Bool {
  old_lines.size == new_lines.size
    and (every at, area in areas {
      area.file < old_lines.size
        and area.removed.end <= old_lines[area.file]
        and area.inserted.end <= new_lines[area.file]
        and if at + 1 == areas.size or areas[at + 1].file != area.file {
          new_lines[area.file] - old_lines[area.file] == area.inserted.end - area.removed.end
        }
    })
    and every file, count in new_lines {
      count == old_lines[file] or any area in areas { area.file == file }
    }
}

// No surviving line falls off the end of its file, and no line of a new file comes from nowhere.
pub proof fn no_line_is_lost(revision: Revision, old_lines: [Lines], file: Size) {
  require revision.fits(old_lines), file < old_lines.size
  claim old_survivors(revision.areas, file, old_lines[file])
    == new_survivors(revision.areas, file, revision.lines[file])
  claim every from in 0..old_lines[file] {
    is_removed(revision.areas, file, from)
      or any to in 0..revision.lines[file] { is_same_line(revision.areas, file, from, to) }
  }

  file_is_in_step(revision.areas, old_lines, revision.lines, file, revision.areas.size)
  prove every from in 0..old_lines[file] {
    is_removed(revision.areas, file, from)
      or any to in 0..revision.lines[file] { is_same_line(revision.areas, file, from, to) }
  } by {
    survivor_has_place(revision.areas, file, from, revision.lines[file])
  }
}

pub fn Revision.path(self, file: Size, recorded: Sources) -> Str {
  if file < recorded.count() {
    recorded.paths.get(file)
  } else {
    @created.get(file - recorded.count())
  }
}

// A span, and the line of the edit list that named it.
data Edit { span: Span, line_number: Size } where span.start < span.end

spec fn is_named(edits: [Edit], line: Int) -> Bool {
  any each in edits { each.span.has(line) }
}

data FileEdits { removed: List<Edit> = [], inserted: List<Edit> = [] }

// A created file is empty until its edits are made. `by_file` has only the files that were named.
pub type EditList { recorded: read Sources, created: Sources, by_file: Map<Size, FileEdits> }

pub fn EditList.new(recorded: Sources) -> EditList {
  EditList { recorded, created: Sources(), by_file: Map() }
}

pub fn EditList.add(edit self, entry: Entry) {
  match entry.keyword {
    "remove" => {
      file = @recorded_file(entry)
      push_edits(entry, edit @by_file.get_or_insert(file, FileEdits {}).removed)
    }
    "insert" => {
      file = @recorded_file(entry)
      push_edits(entry, edit @by_file.get_or_insert(file, FileEdits {}).inserted)
    }
    "create" => @create(entry)
    else => fail entry.mistake("expected remove, insert or create, but found {entry.keyword}")
  }
}

fn push_edits(entry: Entry, edit edits: List<Edit>) {
  entry.each_span(span => edits.push(Edit { span, line_number: entry.line_number }))
}

// A misspelled path mustn't pass for a new file, or the real file's bits would stay unmoved.
fn EditList.recorded_file(self, entry: Entry) -> Size {
  @recorded.find(entry.name) else fail entry.mistake("the map has no file named {entry.name}")
}

fn EditList.create(edit self, entry: Entry) {
  whole = Span { start: 0, end: entry.line_count() }
  file = SourceFile { path: entry.new_name(), lines: 0 }
  if @recorded.find(file.path) is not none {
    fail entry.mistake(Refusal.duplicate(file.path).text())
  }

  index = @recorded.count() + @created.count()
  @created.add(file) catch refusal { fail entry.mistake(refusal.text()) }
  if not whole.is_empty() {
    @by_file[index] = FileEdits { inserted: [Edit { span: whole, line_number: entry.line_number }] }
  }
}

pub fn EditList.finish(self) -> Revision {
  spec old_lines = @recorded.lines + @created.lines

  // The areas have just the lines that the list names.
  claim if succeeds {
    every file: Size {
      every line: Lines {
        is_removed(result.areas, file, line) == is_named(@edits_of(file).removed, line)
          and is_inserted(result.areas, file, line) == is_named(@edits_of(file).inserted, line)
      }
    }
  }

  // Those lines exist, and as many survive in the new version as in the old.
  claim if succeeds { result.fits(old_lines) }

  var lines = @recorded.lines + @created.lines, areas = List<Area>(), total = 0, counted: Size = 0
  files = @by_file.keys().sorted()
  prove every j in 0..files.size {
    every i in 0..j { files[i] < files[j] }
  }

  for nth, file in files {
    // The claims hold already for the files that are done.
    invariant are_in_step(areas) and have_sizes(areas, old_lines, lines)
    invariant every other: Size { @is_done(areas, other) or files[nth..].has(other) }

    total += lines[counted..file].sum(count => Int(count))
    if total > max_lines { fail @too_many_lines() }

    edits = @by_file.get(file) else panic("it's one of the keys")
    removed = merged(edits.removed)
    check_within(edits.removed, lines[file], "old")
    inserted = merged(edits.inserted)
    count = lines[file] - removed.sum(span => span.size()) + inserted.sum(span => span.size())
    check_within(edits.inserted, count, "new")

    spec (before, lines_before) = (areas, lines)
    lines[file] = Lines.of(count) else fail @too_many_lines()
    counted = file
    add_areas(file, removed, inserted, edit areas)
    proof sizes_follow(before, areas, old_lines, lines_before, lines, file, removed, inserted)
    prove every other: Size {
      if other != file and @is_done(before, other) { @is_done(areas, other) }
    }
  }

  if total + lines[counted..].sum(count => Int(count)) > max_lines { fail @too_many_lines() }
  Revision { areas, lines, created: @created.paths }
}

spec fn EditList.edits_of(self, file: Size) -> FileEdits { @by_file.get(file) else FileEdits {} }

// No one entry is at fault, so this blames the largest insertion.
fn EditList.too_many_lines(self) -> Mistake {
  in_order = @by_file.entry_list().sorted_by(entry => entry.key)
  largest = in_order.flat_map(entry => entry.value.inserted).max_by(each => each.span.size())
  line_number = largest?.line_number else panic("only an insertion adds lines")
  Mistake { line_number, message: Refusal.too_many_lines.text() }
}

fn check_within(edits: [Edit], lines: Int, version: Str) {
  claim succeeds == every each in edits { each.span.end <= lines }

  if edits.first_where(each => each.span.end > lines) is some(beyond) {
    message = "the {version} file has no line {beyond.span.end}, since it has {lines}"
    fail Mistake { line_number: beyond.line_number, message }
  }
}

// Sorts the spans, and joins those that meet. A line that's named twice is refused, since it
// suggests that two lists were run together, and the second one's numbers would be wrong.
fn merged(edits: [Edit]) -> List<Span> {
  claim if succeeds { are_apart(result) }
  claim if succeeds {
    every line: Int { is_spanned(result, line) == is_named(edits, line) }
  }

  var joined = List<Span>()
  in_order = edits.sorted_by(each => each.span.start)
  for at, next in in_order {
    invariant every line: Int { is_spanned(joined, line) == is_named(in_order[..at], line) }

    if joined.last() is some(last) and next.span.start <= last.end {
      if next.span.start < last.end {
        message = "line {next.span.start + 1} is listed twice"
        fail Mistake { line_number: next.line_number, message }
      }

      joined[joined.size - 1] = Span { start: last.start, end: next.span.end }
    } else {
      joined.push(next.span)
    }
  }

  joined
}

// Walks through both versions of a file in step, passing the surviving lines up to each next edit.
fn add_areas(file: Size, removed: [Span], inserted: [Span], edit areas: List<Area>) {
  proved require are_apart(removed), are_apart(inserted), are_in_step(areas)
  proved require every area in areas { area.file < file }
  claim adds_areas(old areas, areas, file, removed, inserted)

  var old_at: Lines = 0, new_at: Lines = 0
  var removals: Size = 0, insertions: Size = 0
  while removals < removed.size or insertions < inserted.size {
    invariant adds_areas(old areas, areas, file, removed[..removals], inserted[..insertions])
    invariant if areas.size == (old areas).size {
      old_at == 0 and new_at == 0 and removals == 0 and insertions == 0
    } else {
      old_at == areas[areas.size - 1].removed.end
        and new_at == areas[areas.size - 1].inserted.end
        and (removals == removed.size or old_at < removed[removals].start)
        and (insertions == inserted.size or new_at < inserted[insertions].start)
    }

    to_removal = removed.get(removals).map(span => span.start - old_at) else Int.max_value()
    to_insertion = inserted.get(insertions).map(span => span.start - new_at) else Int.max_value()
    surviving = min(to_removal, to_insertion)
    var area = Area {
      file,
      removed: Span.empty_at(old_at + surviving),
      inserted: Span.empty_at(new_at + surviving),
    }

    if to_removal == surviving {
      area.removed = removed[removals]
      removals += 1
    }

    if to_insertion == surviving {
      area.inserted = inserted[insertions]
      insertions += 1
    }

    (old_at, new_at) = (area.removed.end, area.inserted.end)
    areas.push(area)
  }
}
