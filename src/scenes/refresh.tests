// `refresh`: the map that it saves, and the report that it prints.
import server/scenarios { CommandResult, read_file_bytes, run_command, write_file }
import ../main { refusal_of, with_each_format, with_machine }
import ../model
import ./samples { rerun_listing, with_sample }

with scenarios

test "a refresh reports its tests in the listing's order, and the lines that it loses" {
  with_sample(() => {
    write_file("rerun", rerun_listing)
    expect run_command("refresh map rerun") == CommandResult {
      stdout: """
        retired track day
        retired idle
        added traction
        replaced sensor fault
        dropped src/brake.c: 1 of the replaced tests ran it, but the listing doesn't declare it
        lost src/brake.c: 21-59
        lost src/wheel speed.c: 36-40
        tests: 1 replaced, 1 added, 2 retired, 1 kept
        covered lines: 75 of 140, with 3 gained and 44 lost

        """,
    }
  })
}

test "a refreshed map has the rerun tests, and is carried with them" {
  (brake, sensor) = ("file 12 brake.c\n", "test 30s sensor\nran 1-4 brake.c\nend\n")
  with_machine(() => {
    write_file(
      "coverage",
      """
        version 4.2
        file 12 brake.c
        file 6 wheel.c
        file 4 lamp.c
        test 7200s track day
        ran 1-2,9-12 brake.c
        ran 1 lamp.c
        test 30s sensor
        ran 1-2,5-6 brake.c
        ran 1-3 wheel.c
        test 60s stop
        ran 7-9 brake.c
        ran 3-4 wheel.c
        end

        """,
    )
    write_file(
      "rerun",
      """
        version 4.2
        file 4 lamp.c
        retire track day
        file 12 brake.c
        test 5s lights
        ran 1-3 lamp.c
        test 35s sensor
        ran 3-5,1-3 brake.c
        end

        """,
    )
    write_file("edits", "from 4.2\nremove 4,11 brake.c\ninsert 4 brake.c\nto 4.3\n")
    write_file("stale", "version 4.1\nfile 10 brake.c\n{sensor}")
    write_file("short", "version 4.2\nfile 11 brake.c\n{sensor}")
    write_file("both", "version 4.2\n{brake}retire sensor\n{sensor}")
    write_file("blank", "version 4.2\ntest 1s stop\nend\n")
    expect run_command("pack coverage --out old") == CommandResult {}
    expect run_command("refresh old rerun --out new") == CommandResult {
      stdout: """
        retired track day
        added lights
        replaced sensor
        dropped wheel.c: 1 of the replaced tests ran it, but the listing doesn't declare it
        lost brake.c: 6,10-12
        lost wheel.c: 1-2
        tests: 1 replaced, 1 added, 1 retired, 1 kept
        covered lines: 13 of 22, with 4 gained and 6 lost

        """,
    }

    expect refusal_of("refresh old stale --out new").contains("4.1")
    expect refusal_of("refresh old short -o new").contains("brake.c")
    expect refusal_of("refresh old both --out new").contains("sensor is retired")
    expect run_command("refresh new blank") == CommandResult {
      stdout: """
        replaced stop
        dropped brake.c: 1 of the replaced tests ran it, but the listing doesn't declare it
        dropped wheel.c: 1 of the replaced tests ran it, but the listing doesn't declare it
        lost brake.c: 7-9
        lost wheel.c: 3-4
        tests: 1 replaced, 0 added, 0 retired, 2 kept
        covered lines: 8 of 22, with 0 gained and 5 lost

        """,
    }

    expect run_command("show new") == CommandResult {
      stdout: """
        version 4.2
        file 12 brake.c
        file 6 wheel.c
        file 4 lamp.c
        test 35s sensor
        ran 1-5 brake.c
        test 60s stop
        ran 7-9 brake.c
        ran 3-4 wheel.c
        test 5s lights
        ran 1-3 lamp.c
        end

        """,
    }

    expect run_command("carry new edits --budget 5m") == CommandResult {
      stdout: """
        run 35s sensor
          touches brake.c: removed 4, inserted 4
        unchecked brake.c: removed 11
          no test touches it
        tests: 1 of 3, taking 35s of the 300s budget
        changed areas: 2, with 1 unchecked
        new lines: 1, with no recorded coverage

        """,
    }
  })
}

test "a listing of only files changes nothing, and gives a map no version" {
  with_sample(() => {
    write_file("rerun", each("file 0 src/empty.c", "version 1\nfile 100 src/brake.c\nend\n"))
    expect run_command("refresh map rerun -o new").stdout == """
      tests: 0 replaced, 0 added, 0 retired, 4 kept
      covered lines: 116 of 140, with 0 gained and 0 lost

      """
    expect read_file_bytes("new") == read_file_bytes("map")
  })
}

test "every test may be retired, and the files stay" {
  files = each("", "file 3 a\n")
  with_sample(() => {
    write_file("listing", "version 1\n{files}test 1s end\ntest 1s a  b\nend\n")
    write_file("rerun", "version 1\nretire a  b\nretire end\nend\n")
    expect run_command("pack listing -o map") == CommandResult {}
    expect run_command("refresh map rerun -o new").stdout.starts_with("retired a  b\nretired end\n")
    expect run_command("show new").stdout == "version 1\n{files}end\n"
  })
}

test "a listing that has a mistake, or doesn't fit the map, refreshes nothing" {
  (text, message) = each(
    ("file 100 src/brake.c\nfile 3 a", "2: the map has no file named a"),
    ("file 99 src/brake.c", "1: src/brake.c has 100 lines in the map, not 99"),
    (
      "file 100 src/brake.c\nfile 4294967295 src/empty.c",
      "2: src/empty.c has 0 lines in the map, not 4294967295",
    ),
    ("file 0 src/empty.c\nfile 0 src/empty.c", "2: there's already a file named src/empty.c"),
    ("test 1s idle\nran 1 src/brake.c", "2: there's no file named src/brake.c"),
    (
      "file 100 src/brake.c\ntest 1s t\nran 101 src/brake.c",
      "3: src/brake.c has no line 101, since it has 100",
    ),
    ("test 1s idle\ntest 2s idle", "2: there's already a test named idle"),
    ("test 1s t\nfile 0 src/empty.c", "2: every file has to come before the first test"),
    ("retire track", "1: the map has no test named track"),
    ("retire track  day", "1: the map has no test named track  day"),
    ("retire ", "1: expected a name after `retire`"),
    ("retire a\u{1b}b", "1: a name can't contain control characters"),
    ("retire idle\n retire\tidle \r\n", "2: idle is already retired"),
    ("retire idle\ntest 1s idle\nran 1 x", "2: idle is retired, so it can't have a `test` line"),
    ("test 1s t\nretire idle", "2: every `retire` has to come before the first test"),
    ("test 1s t\nretire", "2: expected a name after `retire`"),
    ("retire idle\nunchanged\n", "2: expected a keyword, a value and a name"),
    ("test 1s idle\nunchanged\n", "2: expected a keyword, a value and a name"),
    ("retired 1 idle", "1: expected file, retire, test or ran, but found retired"),
    ("# nothing\n", "1: the listing has no files and no tests, so it may be cut short"),
    ("version a\nend\n", "2: the listing has no files and no tests, so it may be cut short"),
    (
      "version a\ntest 1s t\n",
      "2: the input doesn't finish with a whole `end` line, so it may be cut short",
    ),
  )

  with_sample(() => {
    write_file("rerun", text)
    expect refusal_of("refresh map rerun -o new") == "rerun:{message}"
  })
}

// Refreshes a made-up project's map in each format, and compares it with the plain version.
fn check_refresh(seed: Int, max_file_lines: Size, tests: Size, max_files: Size = 4) {
  project = model.random_project(seed, max_file_lines, tests, max_files).carried()
  drawn = model.random_rerun(seed, project)
  reported = CommandResult { stdout: drawn.report(project) }
  refreshed = CommandResult { stdout: drawn.applied_to(project).listing() }
  with_each_format(project, map => {
    write_file("rerun", drawn.listing(project))
    expect run_command("refresh {map} rerun") == reported
    expect run_command("refresh {map} rerun -o new") == reported
    expect run_command("show new") == refreshed
  })
}

test "a small project is refreshed as in the plain version" (seed: u32) {
  check_refresh(seed, max_file_lines: 200, tests: Int(seed % 7))
}

test "many tests, many files and long files are refreshed as in the plain version" {
  set_time_limit(120s)
  (max_file_lines, tests, max_files) =
    each((40, 256, 4), (40, 513, 4), (20, 5, 100), (40_000, 2, 4))
  check_refresh(each(0..3), max_file_lines, tests, max_files)
}
