// A list with no edits is carried only if it says that nothing changed.
import server/scenarios { CommandResult, read_file_bytes, run_command, write_file }
import ../main { refusal_of, with_machine }
import ./samples { Release, five_files, recorded, with_sample }

with scenarios

const all_clear = """
  tests: 0 of 4, taking 0s of the 300s budget
  changed areas: 0, with 0 unchecked
  new lines: 0, with no recorded coverage

  """

test "a list that says `unchanged` moves no bits" {
  line = each("unchanged", "unchanged\n", "\u{feff}# diff\r\n\t unchanged \r\n\r\n# done")
  with_sample(() => {
    write_file("edits", line)
    expect run_command("carry map edits -b 5m -o new") == CommandResult { stdout: all_clear }
    expect read_file_bytes("new") == read_file_bytes("map")
  })
}

test "with no edits, the map is unchanged and nothing is picked" {
  with_sample(() => {
    write_file("edits", "unchanged\n")
    expect run_command("carry map edits -b 1h -o new").stdout
      .starts_with("tests: 0 of 4, taking 0s")
    expect read_file_bytes("new") == read_file_bytes("map")
  })
}

test "a diff tool that dies gives no all-clear, and a list that says `unchanged` does" {
  with_machine(() => {
    write_file("coverage", five_files)
    write_file("dead", "from 4.1\n# the diff goes here\nto 4.2\n")
    write_file("same", "from 4.1\nunchanged\nto 4.2\n")
    write_file("mixed", "from 4.1\nremove 3 a.c\nunchanged\nto 4.3\n")
    expect run_command("pack coverage --out old") == CommandResult {}
    expect refusal_of("carry old dead --budget 5m --out new").contains("no edits")
    expect run_command("carry old same --budget 5m --out new")
      == CommandResult { stdout: all_clear }
    expect refusal_of("carry old mixed --budget 5m --out new").contains("both")
    expect run_command("show new").stdout == five_files.replace("4.1", "4.2")
  })
}

test "an empty edit list gives no all-clear for a map with no version" {
  with_machine(() => {
    write_file("coverage", "file 10 a.c\ntest 1s quick\nran 1-5 a.c\n")
    write_file("empty", "")
    expect run_command("pack coverage --out plain") == CommandResult {}
    expect refusal_of("carry plain empty --budget 5m").contains("no edits")
  })
}

test "a mistake in `unchanged` is named, and gives no new map" {
  both = "a list can't have both `unchanged` and an edit"
  cut_short = "the input doesn't finish with a whole `to` line, so it may be cut short"
  (text, message) = each(
    ("unchanged\n\nunchanged", "3: `unchanged` can come only once"),
    ("from a\nunchanged\nunchanged\nto a\n", "3: `unchanged` can come only once"),
    ("remove 3 src/brake.c\nunchanged\n", "2: {both}"),
    ("unchanged\ninsert 3 src/brake.c\n", "2: {both}"),
    ("from a\nunchanged\ncreate 0 c\nto b\n", "3: {both}"),
    ("unchanged src/brake.c\n", "1: expected nothing after `unchanged`"),
    ("unchanged 1-9 src/brake.c\n", "1: expected nothing after `unchanged`"),
    ("unchanged\nfrom a\nto b\n", "2: `from` has to come first, and only once"),
    ("from a\nto b\nunchanged\n", "3: only comments and blank lines can come after `to`"),
    ("from a\nunchanged\n", "2: {cut_short}"),
    ("from a\nunchanged", "2: {cut_short}"),
  )

  with_sample(() => {
    write_file("edits", text)
    expect refusal_of("carry map edits -b 1h -o new") == "edits:{message}"
  })
}

table EditLine | text: Str                | is_edit: Bool {
  blank        | ""                       | false
  left_out     | "# remove 1 src/brake.c" | false
  not_said     | "# unchanged"            | false
  unchanged    | "unchanged"              | false
  removal      | "remove 1 src/brake.c"   | true
  insertion    | "insert 1 src/empty.c"   | true
  new_file     | "create 2 c"             | true
  empty_file   | "create 0 d"             | true
}

test "a list is carried just if it either has edits or says that nothing changed" (
  drawn: List<EditLine>,
  has_version: Bool,
  versions: (Release, Release)?,
  saves: Bool,
) {
  lines = Set.of(drawn).keys()
  command = "carry map edits -b 1h {if saves { "-o new" } else { "" }}"
  names_one_version = versions is some((from, to)) and from == to
  with_sample(() => {
    if has_version and versions is some((from, _)) {
      write_file("listing", "version {from.name}\n{recorded}end\n")
      expect run_command("pack listing -o map") == CommandResult {}
    }

    // Each start of the edits is tried, as if the diff tool had died there and its script gone on.
    for count in reverse 0..=lines.size {
      var text = lines[..count].map(line => "{line.text}\n").join("")
      if versions is some((from, to)) { text = "from {from.name}\n{text}to {to.name}\n" }
      write_file("edits", text)
      has_edit = lines[..count].any(line => line.is_edit)
      says_nothing_changed = lines[..count].has(:unchanged) or names_one_version
      if has_edit != says_nothing_changed {
        expect run_command(command).exit_code == 0
      } else {
        message = refusal_of(command)
        expect (message.contains("no edits") and message.contains("`unchanged`")) == not has_edit
      }
    }
  })
}
