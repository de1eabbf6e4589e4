// These tests run the real main on a simulated machine.
import server/scenarios {
  CommandResult, check_all_or_nothing, check_concurrent, main_host, read_file_bytes, run_command,
  write_file,
}
import ./first_format
import ./model
import ./scenes/samples {
  first_format_map, rerun_listing, second_format_map, with_few_edits, with_sample,
}

// Runs a test's commands on a machine that has no files.
pub fn with_machine(scene: fn()) { scenarios.run(main, autostart: false, scene) }

// Gives the machine a listing and an edit list, and the `map` that the listing packs into.
pub fn with_map(listing: [u8], edits: [u8], scene: fn()) {
  with_machine(() => {
    write_file("listing", listing)
    write_file("edits", edits)
    expect run_command("pack listing -o map") == CommandResult {}
    scene()
  })
}

// Gives the machine a made-up project's edits, and runs the scene with the name of its map in each
// format.
pub fn with_each_format(project: model.Project, scene: fn(Str)) {
  with_map(project.listing(), project.edit_list(), () => {
    write_file("first", first_format.map_of(project))
    for map in ["map", "first"] { scene(map) }
  })
}

fn all_files() -> Map<Text, List<u8>> { main_host().edit_disk(disk => copy disk.files) }

// Runs a command that has to be refused, and returns its message. It mustn't print a report, or
// change, add or remove any file.
pub fn refusal_of(command: Str, exit_code: Int = 1) -> Text {
  before = all_files()
  outcome = run_command(command)
  expect outcome.exit_code == exit_code and outcome.stdout == ""
  expect all_files() == before
  outcome.stderr.strip_prefix("covmap: ")?.strip_suffix("\n")
    else panic("expected a message, but found `{outcome.stderr}`")
}

const example_listing: [u8] = embed "../example/coverage.txt"

test "a file that's missing, or isn't a map, is refused" with scenarios {
  with_sample(() => {
    expect refusal_of("show listing") == "listing: it isn't a coverage map"
    expect refusal_of("show x", exit_code: 2) == "\"x\": no such file or folder"
  })
}

test "no command replaces one of its inputs" with scenarios {
  command = each(
    "pack listing -o ./listing",
    "carry map edits -b 1h -o ./map",
    "carry map edits -b 1h -o ./edits",
    "refresh map rerun -o ./map",
    "refresh map rerun -o ./rerun",
  )

  with_sample(() => {
    write_file("rerun", rerun_listing)
    expect refusal_of(command, exit_code: 2) == "--out can't be one of the inputs (see --help)"
  })
}

test "whatever fails, a map is packed whole or not at all" with scenarios {
  with_sample(() => {
    write_file("other", "file 3 a\ntest 1s t\nran 2 a\n")
    check_all_or_nothing("pack other -o map", reads: ["show map"])
  })
}

test "a damaged page that would only be copied gives no new map" with scenarios {
  with_few_edits(_ => {
    var bytes = read_file_bytes("map") else panic("it was packed")
    bytes[8] ^= 1
    write_file("map", bytes)
    expect run_command("carry map edits -b 1h").exit_code == 0
    expect refusal_of("carry map edits -b 1h -o new")
      == "map: the map is damaged: a page of bits doesn't match its checksum"
  })
}

test "whatever fails, a map with few edits is carried whole or not at all" with scenarios {
  set_time_limit(120s)
  with_few_edits(_ => check_all_or_nothing("carry map edits -b 1h -o new", reads: ["show new"]))
}

test "a map that the first version saved still opens" with scenarios {
  with_sample(() => {
    write_file("first", first_format_map)
    write_file("listing", example_listing)
    expect run_command("pack listing -o map") == CommandResult {}

    // The sample has the example's coverage, but no version.
    listed =
      run_command("show map").stdout.trim_prefix("version release 4.1\n").trim_suffix("end\n")
    expect run_command("show first") == CommandResult { stdout: listed }
  })
}

// `pack` won't make one, but it once did.
test "a saved map with no files and no tests still opens" with scenarios {
  with_sample(() => {
    write_file("first", first_format.map_of(model.Project { files: [], tests: [] }))
    write_file("edits", "unchanged\n")
    expect run_command("carry first edits -b 1h -o second").exit_code == 0
    expect run_command("show {each("first", "second")}") == CommandResult {}
  })
}

// What that map was packed from: two bands, two groups, and gaps and lengths of every width.
fn second_format_listing() -> Text {
  var text = ""
  for file in 0..40 { text.add("file 99999 f{file}\n") }
  text.add("test 1.5s wide\n")
  for file in 0..17 {
    first = 1 + (1 << file)
    text.add("ran {first}-{first + (1 << (16 - file))} f{file}\n")
  }

  text.add("ran {List.filled_by(130, n => "{(n + 1) * (n + 1)}").join(",")} f39\n")
  for n in 0..256 {
    text.add("test {n + 1}s t{n}\n")
    if n % 51 == 0 { text.add("ran {n + 1} f{n % 40}\n") }
  }

  text
}

// The other tests read only what this build wrote, so they'd miss a change to both sides.
test "a map that was saved in the second format still opens, with the same bits" with scenarios {
  with_sample(() => {
    write_file("second", second_format_map)
    expect run_command("show second") == CommandResult { stdout: second_format_listing() }
  })
}

test "a map with no version is saved as it was before there were versions" with scenarios {
  with_sample(() => {
    write_file("listing", second_format_listing())
    expect run_command("pack listing -o map") == CommandResult {}
    expect read_file_bytes("map") == second_format_map.list()
  })
}

test "a damaged page gives no selection and no new map" with scenarios {
  with_sample(() => {
    var bytes = read_file_bytes("map") else panic("it was packed")
    bytes[8] ^= 1
    write_file("map", bytes)
    expect refusal_of("carry map edits -b 1h {each("-o new", "")}")
      == "map: the map is damaged: a page of bits doesn't match its checksum"
  })
}

test "whatever fails, a map is carried whole or not at all" with scenarios {
  with_sample(() => check_all_or_nothing("carry map edits -b 1h -o new", reads: [
    "show new", "show map",
  ]))
}

test "two runs that save to one name act as if one ran after the other" with scenarios {
  with_sample(() => {
    write_file("other", "remove 1 src/brake.c")
    second = each("carry map other -b 1h -o new", "show new")
    check_concurrent("carry map edits -b 1h -o new", second)
  })
}

test "a change to any byte of a map gives no report and no refreshed map" with scenarios {
  options = each("", "-o new")
  with_sample(() => {
    write_file("rerun", "retire cold start")
    whole = read_file_bytes("map") else panic("it was packed")
    for at in 0..whole.size {
      var changed = copy whole
      changed[at] ^= 1
      write_file("map", changed)
      expect refusal_of("refresh map rerun {options}").starts_with("map: ")
    }
  })
}

test "whatever fails, a map is refreshed whole or not at all" with scenarios {
  with_sample(() => {
    write_file("rerun", rerun_listing)
    check_all_or_nothing("refresh map rerun -o new", reads: ["show new", "show map"])
  })
}

test "a refresh and another run act as if one ran after the other" with scenarios {
  with_sample(() => {
    write_file("rerun", rerun_listing)
    check_concurrent("refresh map rerun -o new", each("carry map edits -b 1h -o new", "show new"))
  })
}

test "what's shown of a damaged map neither packs nor refreshes" with scenarios {
  saved = each(first_format_map, second_format_map)
  with_sample(() => {
    var damaged = saved.list()
    damaged[8] ^= 1
    write_file("map", damaged)
    write_file("new", saved)
    shown = run_command("show map")
    expect shown.exit_code == 1
    expect shown.stderr
      == "covmap: map: the map is damaged: a page of bits doesn't match its checksum\n"

    write_file("shown", shown.stdout)
    write_file("sound", saved)
    expect refusal_of("pack shown -o new").starts_with("shown:")
    expect refusal_of("refresh sound shown -o new").starts_with("shown:")
  })
}
