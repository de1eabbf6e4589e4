// The helpers of the tests in scenes/, which run the real main on a simulated machine. That folder
// has a file for each command, and one for each rule that has many tests or spans the commands.
import server/scenarios { CommandResult, main_host, run_command, write_file }
import ./first_format
import ./model

// Runs a test's commands on a machine that has no files.
pub fn with_machine(scene: fn()) { scenarios.run(main, autostart: false, scene) }

// Gives the machine a listing and an edit list, and the `map` that the listing packs into.
pub fn with_map(listing: [u8], edits: [u8], scene: fn()) {
  with_machine(() => {
    write_file("listing", listing)
    write_file("edits", edits)
    expect run_command("pack listing -o map") == CommandResult {}
    scene()
  })
}

// Gives the machine a made-up project's edits, and runs the scene with the name of its map in each
// format.
pub fn with_each_format(project: model.Project, scene: fn(Str)) {
  with_map(project.listing(), project.edit_list(), () => {
    write_file("first", first_format.map_of(project))
    for map in ["map", "first"] { scene(map) }
  })
}

fn all_files() -> Map<Text, List<u8>> { main_host().edit_disk(disk => copy disk.files) }

// Runs a command that has to be refused, and returns its message. It mustn't print a report, or
// change, add or remove any file.
pub fn refusal_of(command: Str, exit_code: Int = 1) -> Text {
  before = all_files()
  outcome = run_command(command)
  expect outcome.exit_code == exit_code and outcome.stdout == ""
  expect all_files() == before
  outcome.stderr.strip_prefix("covmap: ")?.strip_suffix("\n")
    else panic("expected a message, but found `{outcome.stderr}`")
}
