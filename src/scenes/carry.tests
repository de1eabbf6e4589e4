// `carry`: the map that it saves, and the report that it prints.
import server/scenarios { CommandResult, run_command, write_file }
import ../main { refusal_of, with_each_format, with_map }
import ../model
import ./samples { with_few_edits, with_sample }

with scenarios

test "surviving lines keep their bits, and new lines have none" {
  with_sample(() => {
    expect run_command("carry map edits -b 1h -o new").exit_code == 0
    expect run_command("show new").stdout == """
      file 101 src/brake.c
      file 0 src/empty.c
      file 42 src/wheel speed.c
      file 25 src/traction.c
      test 90s cold start
      ran 1-9,15-22,62-101 src/brake.c
      ran 1-2,4-5 src/wheel speed.c
      test 30s sensor fault
      ran 72 src/brake.c
      ran 30-40 src/wheel speed.c
      test 7200s track day
      ran 1-9,15-92 src/brake.c
      test 500ms idle

      """
  })
}

test "the report has the chosen tests, and why each other change is unchecked" {
  with_sample(() => {
    expect run_command("carry map edits --budget 1m").stdout == """
      run 30s sensor fault
        touches src/brake.c: removed 10-12, inserted 10-14
        beside src/wheel speed.c: inserted 41-42
      unchecked src/brake.c: removed 95
        over budget: the quickest test takes 90s: cold start
      unchecked src/wheel speed.c: removed 3, inserted 3
        over budget: the quickest test takes 90s: cold start
      unchecked src/traction.c: inserted 1-25
        no test touches it
      tests: 1 of 4, taking 30s of the 60s budget
      changed areas: 5, with 3 unchecked
      new lines: 33, with no recorded coverage

      """
  })
}

test "a carried map can be carried again, and its new lines are still uncovered" {
  with_sample(() => {
    expect run_command("carry map edits -b 1h -o new").exit_code == 0
    write_file("later", "remove 11 src/brake.c")
    expect run_command("carry new later -b 9h").stdout
      .starts_with("unchecked src/brake.c: removed 11\n  no test touches it\n")
  })
}

test "edits that don't fit the map give no new map" {
  with_sample(() => {
    write_file("edits", "insert 1 src/brake.c\nremove 101 src/brake.c\n")
    expect refusal_of("carry map edits -b 1h -o new")
      == "edits:2: the old file has no line 101, since it has 100"
  })
}

test "a budget has to be given, as a time that isn't negative" {
  options = each("", "--budget=-1s", "--budget=soon")
  with_sample(() => {
    expect refusal_of("carry map edits {options}", exit_code: 2).contains("--budget")
  })
}

test "a map with no tests can have the most lines" {
  with_map("file 4294967295 a\n", "remove 1 a\ninsert 4294967295 a\n", () => {
    expect run_command("carry map edits -b 1h -o new").stdout.contains("2, with 2 unchecked")
    expect run_command("show new").stdout == "file 4294967295 a\n"
  })
}

test "whole pages may be removed and inserted" {
  listing = "file 60000 a\ntest 1s t\nran 1-40000,59999 a\n"
  with_map(listing, "remove 2-39999 a\ninsert 3-50002 a\n", () => {
    expect run_command("carry map edits -b 1s -o new").stdout.contains("2, with 0 unchecked")
    expect run_command("show new").stdout == "file 70002 a\ntest 1s t\nran 1-2,70001 a\n"
  })
}

test "the pages around the edited ones are copied, in every band" {
  with_few_edits(carried => {
    expect run_command("carry map edits -b 1h -o new").stdout.starts_with("run 1s t64\n")
    expect run_command("show new") == CommandResult { stdout: carried }
  })
}

// Shows and carries a made-up project, and compares what comes out with the plain version.
fn check_carry(project: model.Project, budget: Int) {
  listed = CommandResult { stdout: project.listing() }
  reported = CommandResult { stdout: project.report(budget) }
  carried = CommandResult { stdout: project.carried().listing() }
  with_each_format(project, map => {
    expect run_command("show {map}") == listed
    expect run_command("carry {map} edits -b {budget}s") == reported
    expect run_command("carry {map} edits -b {budget}s -o new") == reported
    expect run_command("show new") == carried
  })
}

test "a small project matches the plain version" (seed: u32) {
  check_carry(model.random_project(seed, max_file_lines: 200, tests: Int(seed % 7)), Int(seed % 23))
}

test "a project of several batches matches the plain version" (seed: u32) {
  check_carry(
    model.random_project(seed, max_file_lines: 40, tests: 63 + Int(seed % 70)),
    Int(seed % 23),
  )
}

test "a project of several bands matches the plain version" {
  check_carry(model.random_project(each(0..3), max_file_lines: 40, tests: each(256, 513)), 9)
}

test "a project of several groups matches the plain version" {
  set_time_limit(120s)
  check_carry(model.random_project(each(0..8), max_file_lines: 20, tests: 5, max_files: 100), 9)
}

test "a project that has edits in just one of its groups matches the plain version" {
  set_time_limit(120s)
  project = model.random_project(each(0..4), max_file_lines: 12, tests: 3, max_files: 400)
  check_carry(project.editing_only(each(0, project.files.size / 2, project.files.size - 1)), 9)
}

test "a project of long files matches the plain version" {
  set_time_limit(120s)
  check_carry(model.random_project(each(0..4), max_file_lines: 40_000, tests: 2), 20)
}
