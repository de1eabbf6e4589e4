// A plain, line-by-line version of the program, and made-up projects to compare it on. It calls
// none of the program's code.
import random

// There's a flag for each old line that says if it's removed, and one for each new line that says
// if it's inserted. A created file isn't in the recorded map.
pub data File { path: Text, is_created: Bool, removed: List<Bool>, inserted: List<Bool> }

// `ran` has a flag for each old line of each file.
pub data Test { name: Text, seconds: Int, ran: List<List<Bool>> }

pub data Project { files: List<File>, tests: List<Test> }

// Returns the project after its edits, with no more to make.
pub fn Project.carried(self) -> Project {
  files = @files.map(file => {
    unchanged = List.filled(file.inserted.size, false)
    File { path: file.path, is_created: false, removed: unchanged, inserted: unchanged }
  })

  tests = @tests.map(each => Test {
    ..each,
    ran: List.filled_by(@files.size, index => carry_flags(each.ran[index], @files[index])),
  })

  Project { files, tests }
}

// Returns the project with its edits undone, but for one file's.
pub fn Project.editing_only(self, edited: Size) -> Project {
  files = List.filled_by(@files.size, index => {
    file = @files[index]
    unchanged = List.filled(file.removed.size, false)
    if index == edited { file } else { File { ..file, removed: unchanged, inserted: unchanged } }
  })

  Project { ..self, files }
}

fn carry_flags(ran: [Bool], file: File) -> List<Bool> {
  var surviving = Deque<Bool>()
  for line, flag in ran {
    if not file.removed[line] { surviving.push_back(flag) }
  }

  var carried = List<Bool>()
  for is_new in file.inserted {
    carried.push(if is_new { false } else { surviving.pop_front() else panic("too few lines") })
  }

  carried
}

// The indexes of an area's removed and inserted lines, and of the old lines on either side of it.
pub data Area { file: Size, removed: List<Int>, inserted: List<Int>, neighbors: List<Int> }

pub fn Project.areas(self) -> List<Area> {
  var areas = List<Area>()
  for index, file in @files {
    var old_line = 0, new_line = 0
    while old_line <= file.removed.size {
      var area = Area { file: index, removed: [], inserted: [], neighbors: [old_line - 1] }
      while file.removed.get(old_line) == true {
        area.removed.push(old_line)
        old_line += 1
      }

      while file.inserted.get(new_line) == true {
        area.inserted.push(new_line)
        new_line += 1
      }

      area.neighbors.push(old_line)
      if area.removed.size + area.inserted.size > 0 { areas.push(area) }
      old_line += 1
      new_line += 1
    }
  }

  areas
}

pub fn Test.touches(self, area: Area) -> Bool {
  lines = if area.removed.is_empty() { area.neighbors } else { area.removed }
  lines.any(line => @ran[area.file].get(line) == true)
}

// Returns what the program should print. It counts every test's gain again for each pick.
pub fn Project.report(self, budget: Int, first: [Test] = []) -> Text {
  areas = @areas()
  var text = "", unchecked = copy areas, spent = 0, picks = 0
  while @next_test(first, unchecked, budget - spent) is some(best) {
    text.add("run {best.seconds}s {best.name}\n")
    for area in unchecked.filter(area => best.touches(area)) {
      text.add("  {if area.removed.is_empty() { "beside" } else { "touches" }} {@describe(area)}\n")
    }

    unchecked.retain(area => not best.touches(area))
    spent += best.seconds
    picks += 1
  }

  for area in unchecked {
    text.add("unchecked {@describe(area)}\n")
    if @tests.filter(each => each.touches(area)).min_by(each => each.seconds) is some(quickest) {
      text.add("  over budget: the quickest test takes {quickest.seconds}s: {quickest.name}\n")
    } else {
      text.add("  no test touches it\n")
    }
  }

  new_lines = @files.sum(file => file.inserted.count(is_new => is_new))
  text.add("tests: {picks} of {@tests.size}, taking {spent}s of the {budget}s budget\n")
  text.add("changed areas: {areas.size}, with {unchecked.size} unchecked\n")
  text + "new lines: {new_lines}, with no recorded coverage\n"
}

// Before every pick, it looks again for a named test that fits and adds an area.
fn Project.next_test(self, first: [Test], unchecked: [Area], seconds_left: Int) -> Test? {
  for each in first {
    if each.seconds <= seconds_left and unchecked.any(area => each.touches(area)) { return each }
  }

  @best_test(unchecked, seconds_left)
}

fn Project.best_test(self, unchecked: [Area], seconds_left: Int) -> Test? {
  var best: Test? = none, best_score = (0.0, 0)
  for each in @tests {
    gain = unchecked.count(area => each.touches(area))
    if gain == 0 or each.seconds > seconds_left { continue }
    score = (F64(gain) / F64(each.seconds), gain)
    if score > best_score { (best, best_score) = (each, score) }
  }

  best
}

fn Project.describe(self, area: Area) -> Text {
  var parts = List<Text>()
  for (verb, lines) in [("removed", area.removed), ("inserted", area.inserted)] {
    if lines.size > 0 {
      parts.push("{verb} {run_text(lines[0] + 1, lines[0] + lines.size)}")
    }
  }

  "{@files[area.file].path}: {parts.join(", ")}"
}

pub fn Project.listing(self) -> Text {
  var text = ""
  for file in @files {
    if not file.is_created { text.add("file {file.removed.size} {file.path}\n") }
  }

  for each in @tests {
    text.add("test {each.seconds}s {each.name}\n")
    for index, file in @files { text.add(entry("ran", each.ran[index], file.path)) }
  }

  text
}

pub fn Project.edit_list(self) -> Text {
  edits = @files
    .map(file => if file.is_created {
      "create {file.inserted.size} {file.path}\n"
    } else {
      entry("insert", file.inserted, file.path) + entry("remove", file.removed, file.path)
    })
    .join("")
  if edits.is_empty() { "unchanged\n" } else { edits }
}

// Returns a line that lists the flagged lines, or nothing if there are none.
fn entry(keyword: Str, flags: [Bool], path: Str) -> Text {
  runs = runs_of(flags)
  if runs.is_empty() { "" } else { "{keyword} {runs.join(",")} {path}\n" }
}

fn runs_of(flags: [Bool]) -> List<Text> {
  var runs = List<Text>(), first = 0
  for index, flag in flags {
    if flag and flags.get(index - 1) != true { first = index + 1 }
    if flag and flags.get(index + 1) != true { runs.push(run_text(first, index + 1)) }
  }

  runs
}

// Returns a row as the program holds one: the lines at which a run of flags starts or ends.
pub fn row_of(flags: [Bool]) -> List<u32> {
  var row = List<u32>()
  for line in 0..=flags.size {
    if (flags.get(line) == true) != (flags.get(line - 1) == true) { row.push(u32(line)) }
  }

  row
}

fn run_text(first: Int, last: Int) -> Text {
  if first == last { "{first}" } else { "{first}-{last}" }
}

// A listing that refreshes a project. It declares these files, and its tests ran no others.
pub data Rerun { files: List<Size>, retired: List<Text>, tests: List<Test> }

pub fn Rerun.listing(self, project: Project) -> Text {
  var head = @files.map(n => "file {project.files[n].removed.size} {project.files[n].path}\n")
  for nth, name in @retired { head.insert(min(2 * nth, head.size), "retire {name}\n") }
  var text = head.join("")
  for each in @tests {
    text.add("test {each.seconds}s {each.name}\n")
    for n in @files { text.add(entry("ran", each.ran[n], project.files[n].path)) }
  }

  text
}

pub fn Rerun.applied_to(self, project: Project) -> Project {
  var tests = project.tests.filter(each => not @retired.has(each.name))
  for listed in @tests {
    if tests.find_where(each => each.name == listed.name) is some(place) {
      tests[place] = listed
    } else {
      tests.push(listed)
    }
  }

  Project { ..project, tests }
}

// Returns what the program should print.
pub fn Rerun.report(self, project: Project) -> Text {
  var text = @retired.map(name => "retired {name}\n").join(""), replaced = 0
  for listed in @tests {
    is_known = project.tests.any(each => each.name == listed.name)
    text.add("{if is_known { "replaced" } else { "added" }} {listed.name}\n")
    replaced += Int(is_known)
  }

  as_recorded = project.tests.filter(each => @tests.any(listed => listed.name == each.name))
  for index, file in project.files {
    count = as_recorded.count(each => each.ran[index].has(true))
    if count > 0 and not @files.has(index) {
      text.add("dropped {file.path}: {count} of the replaced tests ran it, ")
      text.add("but the listing doesn't declare it\n")
    }
  }

  refreshed = @applied_to(project)
  var lines = 0, covered = 0, gained = 0, lost = 0
  for index, file in project.files {
    var is_lost = List<Bool>()
    for line in 0..file.removed.size {
      was_covered = project.tests.any(each => each.ran[index][line])
      is_covered = refreshed.tests.any(each => each.ran[index][line])
      is_lost.push(was_covered and not is_covered)
      lines += 1
      covered += Int(is_covered)
      gained += Int(is_covered and not was_covered)
      lost += Int(is_lost[line])
    }

    if is_lost.has(true) { text.add("lost {file.path}: {runs_of(is_lost).join(",")}\n") }
  }

  (added, kept) = (@tests.size - replaced, project.tests.size - replaced - @retired.size)
  text.add("tests: {replaced} replaced, {added} added, {@retired.size} retired, {kept} kept\n")
  text + "covered lines: {covered} of {lines}, with {gained} gained and {lost} lost\n"
}

// The project mustn't have a created file.
pub fn random_rerun(seed: Int, project: Project) -> Rerun {
  var rng = random.new(seed + 1), files = List.filled_by(project.files.size, n => Size(n))
  rng.shuffle(edit files)
  files.truncate(rng.between(1, files.size))

  var names = project.tests.map(each => each.name)
  rng.shuffle(edit names)
  names.truncate(rng.below(names.size + 1))
  retired = names.split_off(rng.below(names.size + 1))
  for n in 0..rng.below(3) { names.insert(rng.below(names.size + 1), "new {n}") }

  var tests = List<Test>()
  for name in names {
    density = [0.0, 0.1, 0.5][rng.below(3)]
    var ran = project.files.map(file => file.removed.map(_ => false))
    for n in files { ran[n] = ran[n].map(_ => rng.chance(density)) }
    tests.push(Test { name, seconds: rng.below(10), ran })
  }

  Rerun { files, retired, tests }
}

pub fn random_project(
  seed: Int,
  max_file_lines: Size,
  tests: Size,
  max_files: Size = 4,
) -> Project {
  var rng = random.new(seed), files = List<File>()
  for n in 0..rng.between(1, max_files) {
    files.push(random_file(edit rng, "old{n}.c", max_file_lines))
  }

  if rng.chance(0.3) {
    inserted = List.filled(rng.below(max_file_lines), true)
    files.push(File { path: "new.c", is_created: true, removed: [], inserted })
  }

  var made = List<Test>()
  for n in 0..tests {
    density = [0.0, 0.02, 0.1, 0.5, 1.0][rng.below(5)]
    ran = files.map(file => file.removed.map(_ => rng.chance(density)))
    made.push(Test { name: "t{n}", seconds: rng.below(10), ran })
  }

  Project { files, tests: made }
}

// Runs of kept, removed and inserted lines. They may be short enough to crowd a block with edits, a
// whole number of blocks, or as long as the file.
fn random_file(edit rng: random.Rng, path: Str, max_lines: Size) -> File {
  var file = File { path, is_created: false, removed: [], inserted: [] }
  lines = if rng.chance(0.1) { 0 } else { rng.below(max_lines) }
  longest_run = [2, 10, max_lines][rng.below(3)]
  while file.removed.size < lines {
    count = if rng.chance(0.05) { 64 } else { rng.between(1, longest_run) }
    kind = rng.below(4)
    if kind != 0 { file.removed.grow_by(count, kind == 1) }
    if kind != 1 { file.inserted.grow_by(count, kind == 0) }
  }

  file
}
