// Whole releases, which go through all the commands.
import server/scenarios { CommandResult, run_command, write_file }
import ../main { refusal_of, with_map }

with scenarios

const nightly = """
  # nightly
  file 6 a.c
  file 3 gone.c
  file 4 b.c

  test 30s left
  ran 2 a.c
  test 1m30s wide
  ran 1 gone.c
  ran 5,2-3 a.c
  ran 3-4 a.c
  test 30s twin
  ran 2,6 a.c
  test 0s free
  ran 4 b.c

  """

// Gives the machine a map with a tie and a test that takes no time, and edits that empty a file.
fn with_nightly(scene: fn()) {
  edits = "create 2 new.c\ninsert 5 b.c\nremove 1-3 gone.c\ninsert 2 a.c\nremove 5,2 a.c\n"
  with_map(nightly.replace("\n", "\r\n"), edits, scene)
}

test "a release may use its whole budget, empty a file, and then retire every test" {
  files = "file 5 a.c\nfile 0 gone.c\nfile 5 b.c\nfile 2 new.c\n"
  with_nightly(() => {
    expect run_command("carry map edits --budget 90s --out new") == CommandResult {
      stdout: """
        run 0s free
          beside b.c: inserted 5
        run 90s wide
          touches a.c: removed 2, inserted 2
          touches a.c: removed 5
          touches gone.c: removed 1-3
        unchecked new.c: inserted 1-2
          no test touches it
        tests: 2 of 4, taking 90s of the 90s budget
        changed areas: 5, with 1 unchecked
        new lines: 4, with no recorded coverage

        """,
    }

    write_file("twice", "remove 2-4 a.c\nremove 4 a.c\n")
    write_file("retire", "retire free\nretire twin\nretire wide\nretire left\n")
    expect refusal_of("carry map twice --budget 1m --out new") == "twice:2: line 4 is listed twice"
    expect refusal_of("refresh new retire --out new", exit_code: 2).contains("inputs")
    expect run_command("show new") == CommandResult {
      stdout: """
        {files}test 30s left
        test 90s wide
        ran 3-4 a.c
        test 30s twin
        ran 5 a.c
        test 0s free
        ran 4 b.c

        """,
    }

    expect run_command("refresh new retire --out bare") == CommandResult {
      stdout: """
        retired free
        retired twin
        retired wide
        retired left
        lost a.c: 3-5
        lost b.c: 4
        tests: 0 replaced, 0 added, 4 retired, 0 kept
        covered lines: 0 of 12, with 0 gained and 4 lost

        """,
    }

    expect run_command("show bare") == CommandResult { stdout: files }
  })
}

test "a release whose named test doesn't fit gets the earlier of two that tie" {
  with_nightly(() => {
    expect run_command("carry map edits --budget 1m --first wide") == CommandResult {
      stdout: """
        run 0s free
          beside b.c: inserted 5
        run 30s left
          touches a.c: removed 2, inserted 2
        unchecked a.c: removed 5
          over budget: the quickest test takes 90s: wide
        unchecked gone.c: removed 1-3
          over budget: the quickest test takes 90s: wide
        unchecked new.c: inserted 1-2
          no test touches it
        tests: 2 of 4, taking 30s of the 60s budget
        changed areas: 5, with 3 unchecked
        new lines: 4, with no recorded coverage

        """,
      stderr: "covmap: --first: `wide` wasn't picked: it takes 90s, with 60s of the budget left\n",
    }
  })
}
