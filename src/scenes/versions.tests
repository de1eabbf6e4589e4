// A map with a version takes only the inputs that are for that version, and only whole ones.
import server/scenarios { CommandResult, read_file_bytes, run_command, write_file }
import ../main { refusal_of, with_machine, with_map }
import ./samples {
  Release, changes, first_format_map, recorded, rerun_listing, second_format_map, with_sample,
}

with scenarios

test "a release is carried once, and no wrong or cut input replaces its map" {
  start = "file 10 brake.c\ntest 30s sensor\nran 1-4 brake.c\n"
  rest = "test 60s stop\nran 5-10 brake.c\nend\n"
  plain_edits = "insert 3-4 brake.c\nremove 8 brake.c\n"
  with_machine(() => {
    write_file("coverage", "# nightly run\nversion release 4.1\n{start}{rest}")
    write_file("edits", "from release 4.1\n{plain_edits}to release 4.2\n\n# done\n")
    write_file("cut-edits", "from release 4.1\n{plain_edits}to release 4")
    write_file("plain-edits", plain_edits)
    write_file("empty", "")
    write_file("cut-coverage", "version release 4.3\n{start}")
    expect run_command("pack coverage --out old") == CommandResult {}
    expect run_command("carry old edits --budget 5m --out new") == CommandResult {
      stdout: """
        run 30s sensor
          beside brake.c: inserted 3-4
        run 60s stop
          touches brake.c: removed 8
        tests: 2 of 2, taking 90s of the 300s budget
        changed areas: 2, with 0 unchecked
        new lines: 2, with no recorded coverage

        """,
    }

    expect refusal_of("carry new edits --budget 5m").contains("4.2")
    expect refusal_of("carry old plain-edits --budget 5m --out new").contains("4.1")
    expect refusal_of("carry old cut-edits --budget 5m --out new").contains("cut short")
    expect refusal_of("pack empty --out new").contains("no files and no tests")
    expect refusal_of("pack cut-coverage --out new").contains("cut short")
    expect run_command("show new") == CommandResult {
      stdout: """
        version release 4.2
        file 11 brake.c
        test 30s sensor
        ran 1-2,5-6 brake.c
        test 60s stop
        ran 7-11 brake.c
        end

        """,
    }
  })
}

test "a map takes the version that its edits go to, and nothing else changes" {
  framed = each(
    "from 4.1\n{changes}to release  4.2\n",
    "\u{feff}# diff\r\n\r\n from\t4.1\r\n{changes}\tto  release  4.2 \r\n\r\n# done",
  )

  with_sample(() => {
    reported = run_command("carry map edits -b 1h -o new")
    carried = run_command("show new").stdout
    write_file("edits", framed)
    expect run_command("carry map edits -b 1h -o new") == reported
    expect run_command("show new").stdout == "version release  4.2\n{carried}end\n"
  })
}

test "a list with no edits can give a version to a map in either format" {
  saved = each(first_format_map, second_format_map)
  start = each("from 4.1\n", "from 4.1\nunchanged\n", "from none\nunchanged\n")
  with_sample(() => {
    write_file("map", saved)
    write_file("edits", "{start}# nothing\nto 4.1\n")
    expect run_command("carry map edits -b 1h -o new").exit_code == 0
    expect run_command("show new").stdout == "version 4.1\n{run_command("show map").stdout}end\n"
  })
}

test "a mistake in `from` or `to` is named, and gives no new map" {
  cut_short = "the input doesn't finish with a whole `to` line, so it may be cut short"
  (text, message) = each(
    ("from a\n", "1: {cut_short}"),
    ("from a\nto b", "2: {cut_short}"),
    ("from a\nto b\r", "2: {cut_short}"),
    ("from a\nremove 1 src/bra", "2: {cut_short}"),
    ("from a\ninsert 999 src/brake.c\n# to b\n", "3: {cut_short}"),
    ("#\nfrom a", "2: the input ends at `from a`, so it may be cut short"),
    ("create 1 c\nto b\n", "2: `to` needs `from NAME` at the start"),
    ("create 1 c\nfrom a\nto b\n", "2: `from` has to come first, and only once"),
    ("from a\nfrom a\nto b\n", "2: `from` has to come first, and only once"),
    ("from a\nto b\nto b\n", "3: only comments and blank lines can come after `to`"),
    ("from a\nto b\n\ncreate 1 c", "4: only comments and blank lines can come after `to`"),
    ("from\nto b\n", "1: expected a version's name"),
    ("from a\nto \n", "2: expected a version's name"),
    ("from a\nto b\tc\n", "2: a name can't contain control characters"),
    (
      "from a\n# the diff\nto b\n",
      "3: the list has no edits, so it needs the line `unchanged` if nothing changed",
    ),
    ("from a\nend\n", "2: expected a keyword, a value and a name"),
    ("from a\ncreate 0 c\nto a\n", "2: `from` and `to` are both `a`, but there are edits"),
  )

  with_sample(() => {
    write_file("edits", text)
    expect refusal_of("carry map edits -b 1h -o new") == "edits:{message}"
  })
}

// Gives the machine's map the version "Prüfung 4.1".
fn with_versioned_map(scene: fn()) {
  with_map("version Prüfung 4.1\n{recorded}end\n", changes, scene)
}

test "a map with a version refuses other edits, and names both versions" {
  (text, line, reason) = each(
    ("from Prüfung 4.0\n{changes}to b\n", 1, "the edits are from `Prüfung 4.0`"),
    ("#\nfrom Prüfung 4\nremove 101 src/brake.c\nto b\n", 2, "the edits are from `Prüfung 4`"),
    ("from prüfung 4.1\nremove 1 x\nto b\n", 1, "the edits are from `prüfung 4.1`"),
    ("from Prüfung  4.1\nto b\n", 1, "the edits are from `Prüfung  4.1`"),
    ("from Prüfung 4.10\nto Prüfung 4.1\n", 1, "the edits are from `Prüfung 4.10`"),
    ("from b", 1, "the input ends at `from b`, so it may be cut short"),
    (changes, 1, "the edits don't begin with `from`"),
    ("unchanged\n", 1, "the edits don't begin with `from`"),
    ("#\nremove 1 x\n", 2, "the edits don't begin with `from`"),
    ("nonsense\n", 1, "the edits don't begin with `from`"),
    ("", 1, "the list is empty, so it may be cut short"),
    ("# from Prüfung 4.1\n\n", 2, "the list is empty, so it may be cut short"),
  )

  with_versioned_map(() => {
    write_file("edits", text)
    for options in ["", "-o new"] {
      expect refusal_of("carry map edits -b 1h {options}")
        == "edits:{line}: the map's version is `Prüfung 4.1`, but {reason}"
    }
  })
}

test "a map with a version refuses other listings, and names both versions" {
  (text, line, reason) = each(
    ("version Prüfung 4.0\n{rerun_listing}end\n", 1, "the listing is from `Prüfung 4.0`"),
    ("#\nversion Prüfung 4\nfile 99 src/brake.c\nend\n", 2, "the listing is from `Prüfung 4`"),
    ("version Prüfung 4.10\nfile 1 x\n", 1, "the listing is from `Prüfung 4.10`"),
    ("version b", 1, "the input ends at `version b`, so it may be cut short"),
    (rerun_listing, 1, "the listing doesn't begin with `version`"),
    ("#\nfile 1 x\n", 2, "the listing doesn't begin with `version`"),
    ("", 1, "the listing is empty, so it may be cut short"),
  )

  with_versioned_map(() => {
    write_file("rerun", text)
    expect refusal_of("refresh map rerun {each("", "-o new")}")
      == "rerun:{line}: the map's version is `Prüfung 4.1`, but {reason}"
  })
}

test "a map with a version refuses an edit list wherever it's cut" {
  whole =
    "\u{feff}# diff\nfrom Prüfung 4.1\nremove 3,10-12 src/brake.c\n\ncreate 2 ü\nto 4.2\n".replace(
      "\n",
      each("\n", "\r\n"),
    )

  with_versioned_map(() => {
    write_file("edits", whole)
    expect run_command("carry map edits -b 1h -o new").exit_code == 0
    for size in 0..whole.size {
      write_file("edits", whole.bytes[..size])
      message = refusal_of("carry map edits -b 1h -o new")

      // Part of a byte-order mark is a mistake of its own.
      expect message.contains("cut short") or size is 1 | 2
    }
  })
}

test "a map with a version refuses a listing wherever it's cut" {
  whole = "# rerun\nversion Prüfung 4.1\n{rerun_listing}end\n".replace("\n", each("\n", "\r\n"))
  with_versioned_map(() => {
    write_file("rerun", whole)
    expect run_command("refresh map rerun -o new").exit_code == 0
    for size in 0..whole.size {
      write_file("rerun", whole.bytes[..size])
      expect refusal_of("refresh map rerun -o new").contains("cut short")
    }
  })
}

test "damage to a map's version is noticed, even if the edits are from what it now says" {
  with_versioned_map(() => {
    write_file("map", (read_file_bytes("map") else panic("it was saved")).replace("g 4.1", "g 4.0"))
    write_file("edits", "from Prüfung 4.0\nto b\n")
    expect refusal_of(each("show map", "carry map edits -b 1h", "carry map edits -b 1h -o new"))
      == "map: the map is damaged: its list of files and tests can't be read"
  })
}

data Step { versions: (Release, Release)?, has_edit: Bool }
type Steps = List<Step> where it.size <= 8

// Each edit inserts a first line, which fits any version, so only the names can rule one out.
test "a map's bits move only with edits that are from its version" (steps: Steps) {
  with_sample(() => {
    write_file("listing", "file 1 a\ntest 1s t\nran 1 a\n")
    expect run_command("pack listing -o map") == CommandResult {}
    var version: Release? = none, line = 1
    for step in steps {
      var text = if step.has_edit { "insert 1 a\n" } else { "unchanged\n" }
      var is_taken = version is none
      if step.versions is some((from, to)) {
        text = "from {from.name}\n{text}to {to.name}\n"
        is_taken = (version is none or version == from) and not (from == to and step.has_edit)
      }

      write_file("edits", text)
      if not is_taken {
        _ = refusal_of("carry map edits -b 1h -o new")
        continue
      }

      expect run_command("carry map edits -b 1h -o new").exit_code == 0
      write_file("map", read_file_bytes("new") else panic("it was saved"))
      (version, line) = (step.versions?.1, line + Int(step.has_edit))
      body = "file {line} a\ntest 1s t\nran {line} a\n"
      expect run_command("show map").stdout
        == if version is some(now) { "version {now.name}\n{body}end\n" } else { body }
    }
  })
}
