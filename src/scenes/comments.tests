// Comments and line endings, which are the same in every input.
import random
import server/scenarios { CommandResult, read_file_bytes, run_command, write_file }
import ../main { refusal_of }
import ./samples { changes, recorded, with_sample }

with scenarios

test "a comment doesn't have to be UTF-8" {
  in_latin_1 = concat(["# Pr", [u8(0xfc)], "fstand\n"])
  with_sample(() => {
    reported = run_command("carry map edits -b 1h")
    write_file("listing", concat([in_latin_1, recorded]))
    write_file("edits", concat([in_latin_1, changes]))
    expect run_command("pack listing -o map") == CommandResult {}
    expect run_command("carry map edits -b 1h") == reported
  })
}

// Puts a comment before each line of a text, and after the last.
fn commented(text: Str, comment: [u8]) -> List<u8> {
  text.split('\n').list().flat_map(line => concat([comment, "\n", line, "\n"]))
}

test "comments change nothing, whatever they say and wherever they are" (
  words: List<u8>,
  is_indented: Bool,
) {
  start = if is_indented { " \t#" } else { "#" }
  comment = concat([start, words.filter(byte => byte is not '\n' | '\r')])
  with_sample(() => {
    reported = run_command("carry map edits -b 1h -o new")
    carried = read_file_bytes("new")
    write_file("listing", commented(recorded, comment))
    write_file("edits", commented(changes, comment))
    expect run_command("pack listing -o map") == CommandResult {}
    expect run_command("carry map edits -b 1h -o new") == reported
    expect read_file_bytes("new") == carried
  })
}

test "lines that end in CR alone aren't lost in a comment" {
  message = "1: a line has to end in LF or CR LF, but this comment has a CR alone"
  with_sample(() => {
    write_file("listing", "# nightly\n{recorded}".replace("\n", "\r"))
    write_file("edits", "# release 7\n{changes}".replace("\n", "\r"))
    expect refusal_of("carry map edits -b 1h -o new") == "edits:{message}"
    expect refusal_of("pack listing -o map") == "listing:{message}"
  })
}

fn line_ending(edit rng: random.Rng) -> Text {
  if rng.chance(0.05) { "\r" } else if rng.chance(0.5) { "\n" } else { "\r\n" }
}

// Also puts a comment before some of the lines.
fn with_mixed_endings(text: Str, edit rng: random.Rng) -> Text {
  var mixed = ""
  for line in text.lines() {
    if rng.chance(0.5) { mixed.add("# note{line_ending(edit rng)}") }
    mixed.add("{line}{line_ending(edit rng)}")
  }

  mixed
}

test "however its lines end, an input is read in full or refused" (seed: u32) {
  (input, text, command) = each(
    ("listing", recorded, "pack listing -o new"),
    ("edits", changes, "carry map edits -b 1h -o new"),
  )

  var rng = random.new(seed)
  mixed = with_mixed_endings(text, edit rng)
  has_cr_alone = mixed.replace("\r\n", "\n").has('\r')
  with_sample(() => {
    plain = run_command(command)
    saved = read_file_bytes("new")
    write_file(input, mixed)
    if run_command(command) != plain {
      expect has_cr_alone
      _ = refusal_of(command)
    }

    expect read_file_bytes("new") == saved
  })
}
