// README.md's example runs as it's shown there.
import server/scenarios { CommandResult, run_command, write_file }
import ../main { refusal_of, with_machine }

with scenarios

const readme: [u8] = embed "../../README.md"
const example = embed "../../example/"

// Checks that README.md has this text as a whole block of its own.
fn expect_shown(text: Str) {
  block = text.lines().map(line => if line.is_empty() { "\n" } else { "    {line}\n" }).join("")
  expect readme.contains("\n\n{block}\n")
}

// Runs a command that README.md shows, and returns what it prints.
fn run_shown(command: Str) -> Text {
  expect_shown("tmp/covmap {command}")
  outcome = run_command(command)
  expect outcome.exit_code == 0 and outcome.stderr == ""
  outcome.stdout
}

// Runs the example's release, and then the scene.
fn after_release(scene: fn()) {
  with_machine(() => {
    write_file("tmp/covmap", "")
    for (name, bytes) in example {
      write_file("example/{name}", bytes)
      if name.ends_with(".txt") { expect_shown(bytes.utf8_lossy()) }
    }

    expect run_shown("pack example/coverage.txt --out tmp/old.map") == ""
    expect_shown(run_shown("carry tmp/old.map example/edits.txt --budget 5m --out tmp/new.map"))
    expect_shown(run_shown("refresh tmp/new.map example/rerun.txt --out tmp/fresh.map"))
    scene()
  })
}

test "the example's edits can't be carried twice" {
  after_release(() => {
    expect_shown("covmap: {refusal_of("carry tmp/new.map example/edits.txt --budget 5m")}")
  })
}

test "the example's slow test is picked first if it fits" {
  command = "carry tmp/old.map example/edits.txt --first 'track day'"
  after_release(() => {
    expect_shown(run_command("{command} --budget 3h").stdout.lines()[..5].join("\n"))
    expect_shown(run_command("{command} --budget 5m").stderr)
  })
}

test "a test that wasn't rerun has lost the modified lines" {
  after_release(() => {
    expect run_shown("show tmp/fresh.map").contains("cold start\nran 1-9,15-22,61-100 src/brake.c")
  })
}

test "a file keeps its coverage if it's renamed in what's shown" {
  after_release(() => {
    renamed = run_shown("show tmp/fresh.map").replace("src/wheel.c", "src/wheels.c")
    write_file("renamed", renamed)
    expect run_command("pack renamed --out tmp/renamed.map") == CommandResult {}
    expect run_command("show tmp/renamed.map") == CommandResult { stdout: renamed }
  })
}
