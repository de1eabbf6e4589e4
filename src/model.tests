// A plain, line-by-line version of the program, and made-up projects to compare it on. It calls
// none of the program's code.
import random

// There's a flag for each old line that says if it's removed, and one for each new line that says
// if it's inserted. A created file isn't in the recorded map.
pub data File { path: Text, is_created: Bool, removed: List<Bool>, inserted: List<Bool> }

// `ran` has a flag for each old line of each file.
pub data Test { name: Text, seconds: Int, ran: List<List<Bool>> }

pub data Project { files: List<File>, tests: List<Test> }

// Returns the project after its edits, with no more to make.
pub fn Project.carried(self) -> Project {
  files = @files.map(file => {
    unchanged = List.filled(file.inserted.size, false)
    File { path: file.path, is_created: false, removed: unchanged, inserted: unchanged }
  })

  tests = @tests.map(each => Test {
    ..each,
    ran: List.filled_by(@files.size, index => carry_flags(each.ran[index], @files[index])),
  })

  Project { files, tests }
}

fn carry_flags(ran: [Bool], file: File) -> List<Bool> {
  var surviving = Deque<Bool>()
  for line, flag in ran {
    if not file.removed[line] { surviving.push_back(flag) }
  }

  var carried = List<Bool>()
  for is_new in file.inserted {
    carried.push(if is_new { false } else { surviving.pop_front() else panic("too few lines") })
  }

  carried
}

// The indexes of an area's removed and inserted lines, and of the old lines on either side of it.
pub data Area { file: Size, removed: List<Int>, inserted: List<Int>, neighbors: List<Int> }

pub fn Project.areas(self) -> List<Area> {
  var areas = List<Area>()
  for index, file in @files {
    var old_line = 0, new_line = 0
    while old_line <= file.removed.size {
      var area = Area { file: index, removed: [], inserted: [], neighbors: [old_line - 1] }
      while file.removed.get(old_line) == true {
        area.removed.push(old_line)
        old_line += 1
      }

      while file.inserted.get(new_line) == true {
        area.inserted.push(new_line)
        new_line += 1
      }

      area.neighbors.push(old_line)
      if area.removed.size + area.inserted.size > 0 { areas.push(area) }
      old_line += 1
      new_line += 1
    }
  }

  areas
}

pub fn Test.touches(self, area: Area) -> Bool {
  lines = if area.removed.is_empty() { area.neighbors } else { area.removed }
  lines.any(line => @ran[area.file].get(line) == true)
}

pub fn Project.listing(self) -> Text {
  var text = ""
  for file in @files {
    if not file.is_created { text.add("file {file.removed.size} {file.path}\n") }
  }

  for each in @tests {
    text.add("test {each.seconds}s {each.name}\n")
    for index, file in @files { text.add(entry("ran", each.ran[index], file.path)) }
  }

  text
}

pub fn Project.edit_list(self) -> Text {
  @files
    .map(file => if file.is_created {
      "create {file.inserted.size} {file.path}\n"
    } else {
      entry("insert", file.inserted, file.path) + entry("remove", file.removed, file.path)
    })
    .join("")
}

// Returns a line that lists the flagged lines, or nothing if there are none.
fn entry(keyword: Str, flags: [Bool], path: Str) -> Text {
  var runs = List<Text>(), first = 0
  for index, flag in flags {
    if flag and flags.get(index - 1) != true { first = index + 1 }
    if flag and flags.get(index + 1) != true { runs.push(run_text(first, index + 1)) }
  }

  if runs.is_empty() { "" } else { "{keyword} {runs.join(",")} {path}\n" }
}

fn run_text(first: Int, last: Int) -> Text {
  if first == last { "{first}" } else { "{first}-{last}" }
}

pub fn random_project(seed: Int, max_file_lines: Size, tests: Size) -> Project {
  var rng = random.new(seed), files = List<File>()
  for n in 0..rng.between(1, 4) {
    files.push(random_file(edit rng, "old{n}.c", max_file_lines))
  }

  if rng.chance(0.3) {
    inserted = List.filled(rng.below(max_file_lines), true)
    files.push(File { path: "new.c", is_created: true, removed: [], inserted })
  }

  var made = List<Test>()
  for n in 0..tests {
    density = [0.0, 0.02, 0.1, 0.5, 1.0][rng.below(5)]
    ran = files.map(file => file.removed.map(_ => rng.chance(density)))
    made.push(Test { name: "t{n}", seconds: rng.below(10), ran })
  }

  Project { files, tests: made }
}

// Runs of kept, removed and inserted lines. They may be short enough to crowd a block with edits, a
// whole number of blocks, or as long as the file.
fn random_file(edit rng: random.Rng, path: Str, max_lines: Size) -> File {
  var file = File { path, is_created: false, removed: [], inserted: [] }
  lines = if rng.chance(0.1) { 0 } else { rng.below(max_lines) }
  longest_run = [2, 10, max_lines][rng.below(3)]
  while file.removed.size < lines {
    count = if rng.chance(0.05) { 64 } else { rng.between(1, longest_run) }
    kind = rng.below(4)
    if kind != 0 { file.removed.grow_by(count, kind == 1) }
    if kind != 1 { file.inserted.grow_by(count, kind == 0) }
  }

  file
}
