// These tests run the real main on a simulated machine.
import server/scenarios {
  CommandResult, check_all_or_nothing, check_concurrent, main_host, read_file_bytes, run_command,
  write_file,
}
import ./first_format
import ./model
import ./scenes/samples {
  Release, changes, first_format_map, five_files, recorded, rerun_listing, second_format_map,
  with_few_edits, with_sample,
}

// Runs a test's commands on a machine that has no files.
pub fn with_machine(scene: fn()) { scenarios.run(main, autostart: false, scene) }

// Gives the machine a listing and an edit list, and the `map` that the listing packs into.
pub fn with_map(listing: [u8], edits: [u8], scene: fn()) {
  with_machine(() => {
    write_file("listing", listing)
    write_file("edits", edits)
    expect run_command("pack listing -o map") == CommandResult {}
    scene()
  })
}

// Gives the machine a made-up project's edits, and runs the scene with the name of its map in each
// format.
pub fn with_each_format(project: model.Project, scene: fn(Str)) {
  with_map(project.listing(), project.edit_list(), () => {
    write_file("first", first_format.map_of(project))
    for map in ["map", "first"] { scene(map) }
  })
}

fn all_files() -> Map<Text, List<u8>> { main_host().edit_disk(disk => copy disk.files) }

// Runs a command that has to be refused, and returns its message. It mustn't print a report, or
// change, add or remove any file.
pub fn refusal_of(command: Str, exit_code: Int = 1) -> Text {
  before = all_files()
  outcome = run_command(command)
  expect outcome.exit_code == exit_code and outcome.stdout == ""
  expect all_files() == before
  outcome.stderr.strip_prefix("covmap: ")?.strip_suffix("\n")
    else panic("expected a message, but found `{outcome.stderr}`")
}

const example_listing: [u8] = embed "../example/coverage.txt"

test "a file that's missing, or isn't a map, is refused" with scenarios {
  with_sample(() => {
    expect refusal_of("show listing") == "listing: it isn't a coverage map"
    expect refusal_of("show x", exit_code: 2) == "\"x\": no such file or folder"
  })
}

test "no command replaces one of its inputs" with scenarios {
  command = each(
    "pack listing -o ./listing",
    "carry map edits -b 1h -o ./map",
    "carry map edits -b 1h -o ./edits",
    "refresh map rerun -o ./map",
    "refresh map rerun -o ./rerun",
  )

  with_sample(() => {
    write_file("rerun", rerun_listing)
    expect refusal_of(command, exit_code: 2) == "--out can't be one of the inputs (see --help)"
  })
}

test "whatever fails, a map is packed whole or not at all" with scenarios {
  with_sample(() => {
    write_file("other", "file 3 a\ntest 1s t\nran 2 a\n")
    check_all_or_nothing("pack other -o map", reads: ["show map"])
  })
}

test "a damaged page that would only be copied gives no new map" with scenarios {
  with_few_edits(_ => {
    var bytes = read_file_bytes("map") else panic("it was packed")
    bytes[8] ^= 1
    write_file("map", bytes)
    expect run_command("carry map edits -b 1h").exit_code == 0
    expect refusal_of("carry map edits -b 1h -o new")
      == "map: the map is damaged: a page of bits doesn't match its checksum"
  })
}

test "whatever fails, a map with few edits is carried whole or not at all" with scenarios {
  set_time_limit(120s)
  with_few_edits(_ => check_all_or_nothing("carry map edits -b 1h -o new", reads: ["show new"]))
}

test "a map that the first version saved still opens" with scenarios {
  with_sample(() => {
    write_file("first", first_format_map)
    write_file("listing", example_listing)
    expect run_command("pack listing -o map") == CommandResult {}

    // The sample has the example's coverage, but no version.
    listed =
      run_command("show map").stdout.trim_prefix("version release 4.1\n").trim_suffix("end\n")
    expect run_command("show first") == CommandResult { stdout: listed }
  })
}

// `pack` won't make one, but it once did.
test "a saved map with no files and no tests still opens" with scenarios {
  with_sample(() => {
    write_file("first", first_format.map_of(model.Project { files: [], tests: [] }))
    write_file("edits", "unchanged\n")
    expect run_command("carry first edits -b 1h -o second").exit_code == 0
    expect run_command("show {each("first", "second")}") == CommandResult {}
  })
}

// What that map was packed from: two bands, two groups, and gaps and lengths of every width.
fn second_format_listing() -> Text {
  var text = ""
  for file in 0..40 { text.add("file 99999 f{file}\n") }
  text.add("test 1.5s wide\n")
  for file in 0..17 {
    first = 1 + (1 << file)
    text.add("ran {first}-{first + (1 << (16 - file))} f{file}\n")
  }

  text.add("ran {List.filled_by(130, n => "{(n + 1) * (n + 1)}").join(",")} f39\n")
  for n in 0..256 {
    text.add("test {n + 1}s t{n}\n")
    if n % 51 == 0 { text.add("ran {n + 1} f{n % 40}\n") }
  }

  text
}

// The other tests read only what this build wrote, so they'd miss a change to both sides.
test "a map that was saved in the second format still opens, with the same bits" with scenarios {
  with_sample(() => {
    write_file("second", second_format_map)
    expect run_command("show second") == CommandResult { stdout: second_format_listing() }
  })
}

test "a map with no version is saved as it was before there were versions" with scenarios {
  with_sample(() => {
    write_file("listing", second_format_listing())
    expect run_command("pack listing -o map") == CommandResult {}
    expect read_file_bytes("map") == second_format_map.list()
  })
}

test "a damaged page gives no selection and no new map" with scenarios {
  with_sample(() => {
    var bytes = read_file_bytes("map") else panic("it was packed")
    bytes[8] ^= 1
    write_file("map", bytes)
    expect refusal_of("carry map edits -b 1h {each("-o new", "")}")
      == "map: the map is damaged: a page of bits doesn't match its checksum"
  })
}

test "whatever fails, a map is carried whole or not at all" with scenarios {
  with_sample(() => check_all_or_nothing("carry map edits -b 1h -o new", reads: [
    "show new", "show map",
  ]))
}

test "with no edits, the map is unchanged and nothing is picked" with scenarios {
  with_sample(() => {
    write_file("edits", "unchanged\n")
    expect run_command("carry map edits -b 1h -o new").stdout
      .starts_with("tests: 0 of 4, taking 0s")
    expect read_file_bytes("new") == read_file_bytes("map")
  })
}

test "two runs that save to one name act as if one ran after the other" with scenarios {
  with_sample(() => {
    write_file("other", "remove 1 src/brake.c")
    second = each("carry map other -b 1h -o new", "show new")
    check_concurrent("carry map edits -b 1h -o new", second)
  })
}

test "a map takes the version that its edits go to, and nothing else changes" with scenarios {
  framed = each(
    "from 4.1\n{changes}to release  4.2\n",
    "\u{feff}# diff\r\n\r\n from\t4.1\r\n{changes}\tto  release  4.2 \r\n\r\n# done",
  )

  with_sample(() => {
    reported = run_command("carry map edits -b 1h -o new")
    carried = run_command("show new").stdout
    write_file("edits", framed)
    expect run_command("carry map edits -b 1h -o new") == reported
    expect run_command("show new").stdout == "version release  4.2\n{carried}end\n"
  })
}

test "a list with no edits can give a version to a map in either format" with scenarios {
  saved = each(first_format_map, second_format_map)
  start = each("from 4.1\n", "from 4.1\nunchanged\n", "from none\nunchanged\n")
  with_sample(() => {
    write_file("map", saved)
    write_file("edits", "{start}# nothing\nto 4.1\n")
    expect run_command("carry map edits -b 1h -o new").exit_code == 0
    expect run_command("show new").stdout == "version 4.1\n{run_command("show map").stdout}end\n"
  })
}

test "a mistake in `from` or `to` is named, and gives no new map" with scenarios {
  cut_short = "the input doesn't finish with a whole `to` line, so it may be cut short"
  (text, message) = each(
    ("from a\n", "1: {cut_short}"),
    ("from a\nto b", "2: {cut_short}"),
    ("from a\nto b\r", "2: {cut_short}"),
    ("from a\nremove 1 src/bra", "2: {cut_short}"),
    ("from a\ninsert 999 src/brake.c\n# to b\n", "3: {cut_short}"),
    ("#\nfrom a", "2: the input ends at `from a`, so it may be cut short"),
    ("create 1 c\nto b\n", "2: `to` needs `from NAME` at the start"),
    ("create 1 c\nfrom a\nto b\n", "2: `from` has to come first, and only once"),
    ("from a\nfrom a\nto b\n", "2: `from` has to come first, and only once"),
    ("from a\nto b\nto b\n", "3: only comments and blank lines can come after `to`"),
    ("from a\nto b\n\ncreate 1 c", "4: only comments and blank lines can come after `to`"),
    ("from\nto b\n", "1: expected a version's name"),
    ("from a\nto \n", "2: expected a version's name"),
    ("from a\nto b\tc\n", "2: a name can't contain control characters"),
    (
      "from a\n# the diff\nto b\n",
      "3: the list has no edits, so it needs the line `unchanged` if nothing changed",
    ),
    ("from a\nend\n", "2: expected a keyword, a value and a name"),
    ("from a\ncreate 0 c\nto a\n", "2: `from` and `to` are both `a`, but there are edits"),
  )

  with_sample(() => {
    write_file("edits", text)
    expect refusal_of("carry map edits -b 1h -o new") == "edits:{message}"
  })
}

const all_clear = """
  tests: 0 of 4, taking 0s of the 300s budget
  changed areas: 0, with 0 unchecked
  new lines: 0, with no recorded coverage

  """

test "a list that says `unchanged` moves no bits" with scenarios {
  line = each("unchanged", "unchanged\n", "\u{feff}# diff\r\n\t unchanged \r\n\r\n# done")
  with_sample(() => {
    write_file("edits", line)
    expect run_command("carry map edits -b 5m -o new") == CommandResult { stdout: all_clear }
    expect read_file_bytes("new") == read_file_bytes("map")
  })
}

test "a mistake in `unchanged` is named, and gives no new map" with scenarios {
  both = "a list can't have both `unchanged` and an edit"
  cut_short = "the input doesn't finish with a whole `to` line, so it may be cut short"
  (text, message) = each(
    ("unchanged\n\nunchanged", "3: `unchanged` can come only once"),
    ("from a\nunchanged\nunchanged\nto a\n", "3: `unchanged` can come only once"),
    ("remove 3 src/brake.c\nunchanged\n", "2: {both}"),
    ("unchanged\ninsert 3 src/brake.c\n", "2: {both}"),
    ("from a\nunchanged\ncreate 0 c\nto b\n", "3: {both}"),
    ("unchanged src/brake.c\n", "1: expected nothing after `unchanged`"),
    ("unchanged 1-9 src/brake.c\n", "1: expected nothing after `unchanged`"),
    ("unchanged\nfrom a\nto b\n", "2: `from` has to come first, and only once"),
    ("from a\nto b\nunchanged\n", "3: only comments and blank lines can come after `to`"),
    ("from a\nunchanged\n", "2: {cut_short}"),
    ("from a\nunchanged", "2: {cut_short}"),
  )

  with_sample(() => {
    write_file("edits", text)
    expect refusal_of("carry map edits -b 1h -o new") == "edits:{message}"
  })
}

// Gives the machine's map the version "Prüfung 4.1".
fn with_versioned_map(scene: fn()) {
  with_map("version Prüfung 4.1\n{recorded}end\n", changes, scene)
}

test "a map with a version refuses other edits, and names both versions" with scenarios {
  (text, line, reason) = each(
    ("from Prüfung 4.0\n{changes}to b\n", 1, "the edits are from `Prüfung 4.0`"),
    ("#\nfrom Prüfung 4\nremove 101 src/brake.c\nto b\n", 2, "the edits are from `Prüfung 4`"),
    ("from prüfung 4.1\nremove 1 x\nto b\n", 1, "the edits are from `prüfung 4.1`"),
    ("from Prüfung  4.1\nto b\n", 1, "the edits are from `Prüfung  4.1`"),
    ("from Prüfung 4.10\nto Prüfung 4.1\n", 1, "the edits are from `Prüfung 4.10`"),
    ("from b", 1, "the input ends at `from b`, so it may be cut short"),
    (changes, 1, "the edits don't begin with `from`"),
    ("unchanged\n", 1, "the edits don't begin with `from`"),
    ("#\nremove 1 x\n", 2, "the edits don't begin with `from`"),
    ("nonsense\n", 1, "the edits don't begin with `from`"),
    ("", 1, "the list is empty, so it may be cut short"),
    ("# from Prüfung 4.1\n\n", 2, "the list is empty, so it may be cut short"),
  )

  with_versioned_map(() => {
    write_file("edits", text)
    for options in ["", "-o new"] {
      expect refusal_of("carry map edits -b 1h {options}")
        == "edits:{line}: the map's version is `Prüfung 4.1`, but {reason}"
    }
  })
}

data Step { versions: (Release, Release)?, has_edit: Bool }
type Steps = List<Step> where it.size <= 8

// Each edit inserts a first line, which fits any version, so only the names can rule one out.
test "a map's bits move only with edits that are from its version" (steps: Steps) with scenarios {
  with_sample(() => {
    write_file("listing", "file 1 a\ntest 1s t\nran 1 a\n")
    expect run_command("pack listing -o map") == CommandResult {}
    var version: Release? = none, line = 1
    for step in steps {
      var text = if step.has_edit { "insert 1 a\n" } else { "unchanged\n" }
      var is_taken = version is none
      if step.versions is some((from, to)) {
        text = "from {from.name}\n{text}to {to.name}\n"
        is_taken = (version is none or version == from) and not (from == to and step.has_edit)
      }

      write_file("edits", text)
      if not is_taken {
        _ = refusal_of("carry map edits -b 1h -o new")
        continue
      }

      expect run_command("carry map edits -b 1h -o new").exit_code == 0
      write_file("map", read_file_bytes("new") else panic("it was saved"))
      (version, line) = (step.versions?.1, line + Int(step.has_edit))
      body = "file {line} a\ntest 1s t\nran {line} a\n"
      expect run_command("show map").stdout
        == if version is some(now) { "version {now.name}\n{body}end\n" } else { body }
    }
  })
}

table EditLine | text: Str                | is_edit: Bool {
  blank        | ""                       | false
  left_out     | "# remove 1 src/brake.c" | false
  not_said     | "# unchanged"            | false
  unchanged    | "unchanged"              | false
  removal      | "remove 1 src/brake.c"   | true
  insertion    | "insert 1 src/empty.c"   | true
  new_file     | "create 2 c"             | true
  empty_file   | "create 0 d"             | true
}

test "a list is carried just if it either has edits or says that nothing changed" (
  drawn: List<EditLine>,
  has_version: Bool,
  versions: (Release, Release)?,
  saves: Bool,
) with scenarios {
  lines = Set.of(drawn).keys()
  command = "carry map edits -b 1h {if saves { "-o new" } else { "" }}"
  names_one_version = versions is some((from, to)) and from == to
  with_sample(() => {
    if has_version and versions is some((from, _)) {
      write_file("listing", "version {from.name}\n{recorded}end\n")
      expect run_command("pack listing -o map") == CommandResult {}
    }

    // Each start of the edits is tried, as if the diff tool had died there and its script gone on.
    for count in reverse 0..=lines.size {
      var text = lines[..count].map(line => "{line.text}\n").join("")
      if versions is some((from, to)) { text = "from {from.name}\n{text}to {to.name}\n" }
      write_file("edits", text)
      has_edit = lines[..count].any(line => line.is_edit)
      says_nothing_changed = lines[..count].has(:unchanged) or names_one_version
      if has_edit != says_nothing_changed {
        expect run_command(command).exit_code == 0
      } else {
        message = refusal_of(command)
        expect (message.contains("no edits") and message.contains("`unchanged`")) == not has_edit
      }
    }
  })
}

test "a map with a version refuses an edit list wherever it's cut" with scenarios {
  whole =
    "\u{feff}# diff\nfrom Prüfung 4.1\nremove 3,10-12 src/brake.c\n\ncreate 2 ü\nto 4.2\n".replace(
      "\n",
      each("\n", "\r\n"),
    )

  with_versioned_map(() => {
    write_file("edits", whole)
    expect run_command("carry map edits -b 1h -o new").exit_code == 0
    for size in 0..whole.size {
      write_file("edits", whole.bytes[..size])
      message = refusal_of("carry map edits -b 1h -o new")

      // Part of a byte-order mark is a mistake of its own.
      expect message.contains("cut short") or size is 1 | 2
    }
  })
}

test "damage to a map's version is noticed, even if the edits are from what it now says"
    with scenarios {
  with_versioned_map(() => {
    write_file("map", (read_file_bytes("map") else panic("it was saved")).replace("g 4.1", "g 4.0"))
    write_file("edits", "from Prüfung 4.0\nto b\n")
    expect refusal_of(each("show map", "carry map edits -b 1h", "carry map edits -b 1h -o new"))
      == "map: the map is damaged: its list of files and tests can't be read"
  })
}

test "a release is carried once, and no wrong or cut input replaces its map" with scenarios {
  start = "file 10 brake.c\ntest 30s sensor\nran 1-4 brake.c\n"
  rest = "test 60s stop\nran 5-10 brake.c\nend\n"
  plain_edits = "insert 3-4 brake.c\nremove 8 brake.c\n"
  with_machine(() => {
    write_file("coverage", "# nightly run\nversion release 4.1\n{start}{rest}")
    write_file("edits", "from release 4.1\n{plain_edits}to release 4.2\n\n# done\n")
    write_file("cut-edits", "from release 4.1\n{plain_edits}to release 4")
    write_file("plain-edits", plain_edits)
    write_file("empty", "")
    write_file("cut-coverage", "version release 4.3\n{start}")
    expect run_command("pack coverage --out old") == CommandResult {}
    expect run_command("carry old edits --budget 5m --out new") == CommandResult {
      stdout: """
        run 30s sensor
          beside brake.c: inserted 3-4
        run 60s stop
          touches brake.c: removed 8
        tests: 2 of 2, taking 90s of the 300s budget
        changed areas: 2, with 0 unchecked
        new lines: 2, with no recorded coverage

        """,
    }

    expect refusal_of("carry new edits --budget 5m").contains("4.2")
    expect refusal_of("carry old plain-edits --budget 5m --out new").contains("4.1")
    expect refusal_of("carry old cut-edits --budget 5m --out new").contains("cut short")
    expect refusal_of("pack empty --out new").contains("no files and no tests")
    expect refusal_of("pack cut-coverage --out new").contains("cut short")
    expect run_command("show new") == CommandResult {
      stdout: """
        version release 4.2
        file 11 brake.c
        test 30s sensor
        ran 1-2,5-6 brake.c
        test 60s stop
        ran 7-11 brake.c
        end

        """,
    }
  })
}

test "a map with a version refuses other listings, and names both versions" with scenarios {
  (text, line, reason) = each(
    ("version Prüfung 4.0\n{rerun_listing}end\n", 1, "the listing is from `Prüfung 4.0`"),
    ("#\nversion Prüfung 4\nfile 99 src/brake.c\nend\n", 2, "the listing is from `Prüfung 4`"),
    ("version Prüfung 4.10\nfile 1 x\n", 1, "the listing is from `Prüfung 4.10`"),
    ("version b", 1, "the input ends at `version b`, so it may be cut short"),
    (rerun_listing, 1, "the listing doesn't begin with `version`"),
    ("#\nfile 1 x\n", 2, "the listing doesn't begin with `version`"),
    ("", 1, "the listing is empty, so it may be cut short"),
  )

  with_versioned_map(() => {
    write_file("rerun", text)
    expect refusal_of("refresh map rerun {each("", "-o new")}")
      == "rerun:{line}: the map's version is `Prüfung 4.1`, but {reason}"
  })
}

test "a map with a version refuses a listing wherever it's cut" with scenarios {
  whole = "# rerun\nversion Prüfung 4.1\n{rerun_listing}end\n".replace("\n", each("\n", "\r\n"))
  with_versioned_map(() => {
    write_file("rerun", whole)
    expect run_command("refresh map rerun -o new").exit_code == 0
    for size in 0..whole.size {
      write_file("rerun", whole.bytes[..size])
      expect refusal_of("refresh map rerun -o new").contains("cut short")
    }
  })
}

test "a change to any byte of a map gives no report and no refreshed map" with scenarios {
  options = each("", "-o new")
  with_sample(() => {
    write_file("rerun", "retire cold start")
    whole = read_file_bytes("map") else panic("it was packed")
    for at in 0..whole.size {
      var changed = copy whole
      changed[at] ^= 1
      write_file("map", changed)
      expect refusal_of("refresh map rerun {options}").starts_with("map: ")
    }
  })
}

test "whatever fails, a map is refreshed whole or not at all" with scenarios {
  with_sample(() => {
    write_file("rerun", rerun_listing)
    check_all_or_nothing("refresh map rerun -o new", reads: ["show new", "show map"])
  })
}

test "a refresh and another run act as if one ran after the other" with scenarios {
  with_sample(() => {
    write_file("rerun", rerun_listing)
    check_concurrent("refresh map rerun -o new", each("carry map edits -b 1h -o new", "show new"))
  })
}

test "a diff tool that dies gives no all-clear, and a list that says `unchanged` does"
    with scenarios {
  with_machine(() => {
    write_file("coverage", five_files)
    write_file("dead", "from 4.1\n# the diff goes here\nto 4.2\n")
    write_file("same", "from 4.1\nunchanged\nto 4.2\n")
    write_file("mixed", "from 4.1\nremove 3 a.c\nunchanged\nto 4.3\n")
    expect run_command("pack coverage --out old") == CommandResult {}
    expect refusal_of("carry old dead --budget 5m --out new").contains("no edits")
    expect run_command("carry old same --budget 5m --out new")
      == CommandResult { stdout: all_clear }
    expect refusal_of("carry old mixed --budget 5m --out new").contains("both")
    expect run_command("show new").stdout == five_files.replace("4.1", "4.2")
  })
}

test "an empty edit list gives no all-clear for a map with no version" with scenarios {
  with_machine(() => {
    write_file("coverage", "file 10 a.c\ntest 1s quick\nran 1-5 a.c\n")
    write_file("empty", "")
    expect run_command("pack coverage --out plain") == CommandResult {}
    expect refusal_of("carry plain empty --budget 5m").contains("no edits")
  })
}

test "what's shown of a damaged map neither packs nor refreshes" with scenarios {
  saved = each(first_format_map, second_format_map)
  with_sample(() => {
    var damaged = saved.list()
    damaged[8] ^= 1
    write_file("map", damaged)
    write_file("new", saved)
    shown = run_command("show map")
    expect shown.exit_code == 1
    expect shown.stderr
      == "covmap: map: the map is damaged: a page of bits doesn't match its checksum\n"

    write_file("shown", shown.stdout)
    write_file("sound", saved)
    expect refusal_of("pack shown -o new").starts_with("shown:")
    expect refusal_of("refresh sound shown -o new").starts_with("shown:")
  })
}
