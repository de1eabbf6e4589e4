// `carry --first`, which names the tests to pick first.
import random
import server/scenarios { CommandResult, read_file_bytes, run_command, write_file }
import ../first_format
import ../main { refusal_of, with_each_format, with_map }
import ../model
import ./samples { with_sample }

with scenarios

const brake_tests = """
  version 4.1
  file 100 brake.c
  file 40 wheel.c
  test 5s pedal
  ran 8-12 brake.c
  test 20s sensor fault
  ran 30-40 wheel.c
  test 60s cold start
  ran 1-20,60-100 brake.c
  test 100s track day
  ran 1-90 brake.c
  end

  """

// Gives the machine a map in which quick tests outrank `track day`, and edits that it touches.
fn with_brake_changes(scene: fn()) {
  edits = "from 4.1\nremove 10,45,70,95 brake.c\ninsert 41-42 wheel.c\nto 4.2\n"
  with_map(brake_tests, edits, scene)
}

test "a named test gets the time that quicker ones would have used" {
  with_brake_changes(() => {
    expect run_command("carry map edits --budget 130s") == CommandResult {
      stdout: """
        run 5s pedal
          touches brake.c: removed 10
        run 20s sensor fault
          beside wheel.c: inserted 41-42
        run 60s cold start
          touches brake.c: removed 70
          touches brake.c: removed 95
        unchecked brake.c: removed 45
          over budget: the quickest test takes 100s: track day
        tests: 3 of 4, taking 85s of the 130s budget
        changed areas: 5, with 1 unchecked
        new lines: 2, with no recorded coverage

        """,
    }

    expect run_command("carry map edits --budget 130s --first 'track day'") == CommandResult {
      stdout: """
        run 100s track day
          touches brake.c: removed 10
          touches brake.c: removed 45
          touches brake.c: removed 70
        run 20s sensor fault
          beside wheel.c: inserted 41-42
        unchecked brake.c: removed 95
          over budget: the quickest test takes 60s: cold start
        tests: 2 of 4, taking 120s of the 130s budget
        changed areas: 5, with 1 unchecked
        new lines: 2, with no recorded coverage

        """,
    }
  })
}

test "the selection goes on from a named test with the usual ranking" {
  with_brake_changes(() => {
    expect run_command("carry map edits --first 'cold start' --budget 5m") == CommandResult {
      stdout: """
        run 60s cold start
          touches brake.c: removed 10
          touches brake.c: removed 70
          touches brake.c: removed 95
        run 20s sensor fault
          beside wheel.c: inserted 41-42
        run 100s track day
          touches brake.c: removed 45
        tests: 3 of 4, taking 180s of the 300s budget
        changed areas: 5, with 0 unchecked
        new lines: 2, with no recorded coverage

        """,
    }
  })
}

test "named tests are picked in the order given, and the saved map is the same" {
  with_brake_changes(() => {
    first = "--first 'track day' --first 'cold start'"
    expect run_command("carry map edits {first} --budget 5m --out new") == CommandResult {
      stdout: """
        run 100s track day
          touches brake.c: removed 10
          touches brake.c: removed 45
          touches brake.c: removed 70
        run 60s cold start
          touches brake.c: removed 95
        run 20s sensor fault
          beside wheel.c: inserted 41-42
        tests: 3 of 4, taking 180s of the 300s budget
        changed areas: 5, with 0 unchecked
        new lines: 2, with no recorded coverage

        """,
    }

    expect run_command("show new") == CommandResult {
      stdout: """
        version 4.2
        file 96 brake.c
        file 42 wheel.c
        test 5s pedal
        ran 8-11 brake.c
        test 20s sensor fault
        ran 30-40 wheel.c
        test 60s cold start
        ran 1-19,58-96 brake.c
        test 100s track day
        ran 1-87 brake.c
        end

        """,
    }

    expect run_command("carry map edits --budget 5m --out plain").exit_code == 0
    expect read_file_bytes("plain") == read_file_bytes("new")
  })
}

test "a named test that doesn't fit is passed over with a warning" {
  with_brake_changes(() => {
    expect run_command("carry map edits -b 130s --first 'track day' --first 'cold start' -o new")
      == CommandResult {
        stdout: run_command("carry map edits -b 130s --first 'track day' -o other").stdout,
        stderr: "covmap: --first: `cold start` wasn't picked: "
          + "it takes 60s, with 30s of the budget left\n",
      }

    expect read_file_bytes("new") == read_file_bytes("other")
    expect run_command("carry map edits -b 99s --first 'track day'") == CommandResult {
      stdout: run_command("carry map edits -b 99s").stdout,
      stderr: "covmap: --first: `track day` wasn't picked: "
        + "it takes 100s, with 99s of the budget left\n",
    }
  })
}

test "a named test that adds no changed area is passed over with a warning" {
  with_brake_changes(() => {
    if each(false, true) { write_file("edits", "from 4.1\nremove 45 brake.c\nto 4.2\n") }
    expect run_command("carry map edits -b 5m --first 'track day' --first pedal") == CommandResult {
      stdout: run_command("carry map edits -b 5m --first 'track day'").stdout,
      stderr: "covmap: --first: `pedal` wasn't picked: it adds no changed area\n",
    }
  })
}

// Checks that these options are refused with this message, and that nothing is saved.
fn check_wrong_first(options: Str, message: Str) {
  with_brake_changes(() => {
    if each(false, true) { write_file("new", "an earlier map") }
    expect refusal_of("carry map edits --budget 5m {options} --out new", exit_code: 2)
      == "--first: {message} (see --help)"
  })
}

test "a name that isn't exactly a test's is a wrong option" {
  name = each("track", "Track day", "track day ", "pedal,track day", "", "x".repeat(2000))
  earlier = each("", "--first pedal")
  check_wrong_first("{earlier} --first '{name}'", "the map has no test `{name}`")
}

test "a name that's given twice is a wrong option, even if it wouldn't be picked" {
  name = each("track day", "pedal")
  check_wrong_first(
    "--first '{name}' --first 'cold start' --first '{name}'",
    "`{name}` is given twice",
  )
}

test "a name can't be looked up in a map that has two tests of one name" {
  twice = List.filled(2, model.Test { name: "t", seconds: 1, ran: [] })
  with_sample(() => {
    write_file("map", first_format.map_of(model.Project { files: [], tests: twice }))
    write_file("edits", "unchanged\n")
    expect run_command("carry map edits -b 1h").exit_code == 0
    expect refusal_of("carry map edits -b 1h --first t -o new")
      == "map: the map is damaged: its list of files and tests can't be read"
  })
}

test "any test's name can be given to --first" {
  name = each("-o", "--help", "a,b", "a=b", "Prüfung  2")
  listing = "file 2 a\ntest 1s quick\nran 1 a\ntest 9s {name}\nran 2 a\n"
  with_map(listing, "remove 1-2 a\n", () => {
    expect run_command("carry map edits -b 1h --first '{name}'").stdout
      .starts_with("run 9s {name}\n")
  })
}

test "only carry has --first, and its help describes it" {
  command = each("pack listing -o new", "show map", "refresh map listing")
  with_brake_changes(() => {
    _ = refusal_of("{command} --first pedal", exit_code: 2)
    expect run_command("carry --help").stdout.contains("--first NAME")
  })
}

// Names some of a made-up project's tests, and compares what comes out with the plain version.
fn check_first(seed: Int, tests: Size) {
  project = model.random_project(seed, max_file_lines: 60, tests: tests)
  var rng = random.new(seed + 1), first = copy project.tests
  rng.shuffle(edit first)
  first.truncate(rng.between(1, 6))
  budget = rng.below(30)
  options = first.map(each => "--first {each.name}").join(" ")
  reported = project.report(budget, first)
  picked = reported.lines().filter_map(line => line.strip_prefix("run ")?.words().last())
  passed_over = first.map(each => each.name).filter(name => not picked.has(name))
  with_each_format(project, map => {
    outcome = run_command("carry {map} edits -b {budget}s {options} -o new")
    expect outcome.exit_code == 0 and outcome.stdout == reported
    expect outcome.stderr.lines().map(line => Text(line.split('`').get(1) else "")) == passed_over
    expect run_command("carry {map} edits -b {budget}s {options}") == outcome
    expect run_command("carry {map} edits -b {budget}s -o plain").exit_code == 0
    expect read_file_bytes("new") == read_file_bytes("plain")
  })
}

test "named tests are picked as in the plain version" (seed: u32) {
  check_first(seed, tests: 1 + Int(seed % 9))
}

test "named tests are picked from any band as in the plain version" {
  check_first(each(0..4), tests: 513)
}
