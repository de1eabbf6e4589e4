// A refresh names each undeclared file in which a replaced test loses coverage.
import server/scenarios { CommandResult, run_command, write_file }
import ../main { with_machine }
import ../model
import ./samples { five_files, with_sample }

with scenarios

test "a refresh names a file that it drops, though another test still covers it" {
  with_sample(() => {
    write_file(
      "listing",
      "file 3 a\nfile 3 b\ntest 1s quick\nran 1-3 a\nran 1-3 b\ntest 2h slow\nran 1-3 b\n",
    )
    write_file("rerun", "file 3 a\ntest 1s quick\nran 1-3 a\n")
    expect run_command("pack listing -o map") == CommandResult {}
    expect run_command("refresh map rerun {each("", "-o new")}") == CommandResult {
      stdout: """
        replaced quick
        dropped b: 1 of the replaced tests ran it, but the listing doesn't declare it
        tests: 1 replaced, 0 added, 0 retired, 1 kept
        covered lines: 6 of 6, with 0 gained and 0 lost

        """,
    }
  })
}

test "a dropped file counts its replaced tests, and not retired or kept ones" {
  with_machine(() => {
    write_file("coverage", five_files.replace("4.1", "4.2"))
    write_file(
      "rerun",
      """
        version 4.2
        file 4 d.c
        file 10 a.c
        retire old
        test 25s mid
        ran 3 a.c
        test 1s quick
        ran 1-10 a.c
        end

        """,
    )
    expect run_command("pack coverage --out new") == CommandResult {}
    expect run_command("refresh new rerun --out fresh") == CommandResult {
      stdout: """
        retired old
        replaced mid
        replaced quick
        dropped b.c: 2 of the replaced tests ran it, but the listing doesn't declare it
        dropped c.c: 1 of the replaced tests ran it, but the listing doesn't declare it
        lost c.c: 1-3
        lost d.c: 1-2
        lost e.c: 1-4
        tests: 2 replaced, 0 added, 1 retired, 1 kept
        covered lines: 20 of 34, with 0 gained and 9 lost

        """,
    }

    expect run_command("show fresh") == CommandResult {
      stdout: """
        version 4.2
        file 10 a.c
        file 10 b.c
        file 6 c.c
        file 4 d.c
        file 4 e.c
        test 1s quick
        ran 1-10 a.c
        test 25s mid
        ran 3 a.c
        test 7200s slow
        ran 1-10 b.c
        end

        """,
    }
  })
}

// Returns the name and the path of each test and file that a map with no version has lines for.
fn rows_in(map: Str) -> List<(Text, Text)> {
  var rows = List<(Text, Text)>(), name = ""
  for line in run_command("show {map}").stdout.lines() {
    words = line.words().list()
    if words[0] == "test" { name = words[2..].join(" ") }
    if words[0] == "ran" { rows.push((name, words[2..].join(" "))) }
  }

  rows
}

// This goes by the saved maps, and not by the plain version. The first is carried, which may have
// removed all that a test ran of a file.
test "a test that stays loses a whole file only if it's declared or reported as dropped" (
  seed: u32,
) {
  project = model.random_project(seed, max_file_lines: 9, tests: Int(seed % 7), max_files: 40)
  carried = project.carried()
  drawn = model.random_rerun(seed, carried)
  declared = drawn.files.map(n => carried.files[n].path)
  with_machine(() => {
    write_file("listing", project.listing())
    write_file("edits", project.edit_list())
    write_file("rerun", drawn.listing(carried))
    expect run_command("pack listing -o old") == CommandResult {}
    expect run_command("carry old edits -b 0s -o map").exit_code == 0
    dropped = run_command("refresh map rerun -o new").stdout
      .lines()
      .filter_map(line => line.strip_prefix("dropped ").map(rest => Text(rest.cut(':').0)))

    after = rows_in("new")
    gone = rows_in("map").filter(row => not after.has(row) and not drawn.retired.has(row.0))
    expect Set.of(dropped) == Set.of(gone.map(row => row.1).filter(path => not declared.has(path)))
  })
}
