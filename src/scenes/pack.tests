// `pack` and `show`: the listings that make a map, and the mistakes in those that don't.
import server/scenarios { CommandResult, run_command, write_file }
import ../main { refusal_of }
import ./samples { recorded, with_sample }

with scenarios

test "a map shows as the listing that it was packed from" {
  with_sample(() => {
    expect run_command("show map").stdout == recorded.replace("0.5s", "500ms")
  })
}

test "a listing may have comments, CR LF, and lines that overlap in any order" {
  with_sample(() => {
    write_file("loose", "# nightly\r\nfile 9 a\r\n\r\ntest 1m t\r\nran 9,2-4 a\r\nran 3-5 a")
    expect run_command("pack loose -o map") == CommandResult {}
    expect run_command("show map").stdout == "file 9 a\ntest 60s t\nran 2-5,9 a\n"
  })
}

test "a map may have no files or no tests" {
  text = each("file 3 a\n", "test 1s t\n")
  with_sample(() => {
    write_file("small", text)
    expect run_command("pack small -o map") == CommandResult {}
    expect run_command("show map") == CommandResult { stdout: text }
  })
}

test "an empty listing doesn't replace a map" {
  with_sample(() => {
    write_file("empty", "")
    expect refusal_of("pack empty -o map")
      == "empty:1: the listing has no files and no tests, so it may be cut short"
  })
}

table ListingLine | text: Str {
  blank           | ""
  spaces          | " \t"
  comment         | "# nightly"
  file_left_out   | "# file 3 a"
  test_left_out   | " #test 1s t"
  file            | "file 3 a"
  timed_test      | "test 1s t"
}

test "a listing replaces a map just if it has a file or a test to put in its place" (
  drawn: List<ListingLine>,
  has_byte_order_mark: Bool,
  has_cr: Bool,
) {
  // Each start of the listing is tried, as if its writer had died there.
  lines = Set.of(drawn).keys().sorted_by(line => line == :timed_test)
  with_sample(() => {
    for count in 0..=lines.size {
      text = lines[..count].map(line => line.text).join(if has_cr { "\r\n" } else { "\n" })
      entries = lines[..count].filter(line => line is :file | :timed_test)
      write_file("start", if has_byte_order_mark { "\u{feff}{text}" } else { text })
      if entries.is_empty() {
        _ = refusal_of("pack start -o map")
      } else {
        expect run_command("pack start -o map") == CommandResult {}
        expect run_command("show map").stdout == entries.map(line => "{line.text}\n").join("")
      }
    }
  })
}

test "a mistake in a listing is named, and leaves the old map" {
  (text, message) = each(
    ("files 3 a", "1: expected file, test or ran, but found files"),
    ("file 3 a\nretire track day", "2: expected file, test or ran, but found retire"),
    ("test 1s t\nretire track day", "2: expected file, test or ran, but found retire"),
    ("retire t", "1: expected a keyword, a value and a name"),
    ("unchanged\n", "1: expected a keyword, a value and a name"),
    ("file 3 a\ntest 1s t\nunchanged\n", "3: expected a keyword, a value and a name"),
    ("file 3 a\nfile 4 a", "2: there's already a file named a"),
    ("file 4294967295 a\nfile 1 b", "2: the files have more than 4294967295 lines in all"),
    ("test 1s t\nfile 3 a", "2: every file has to come before the first test"),
    ("test 1s t\ntest 2s t", "2: there's already a test named t"),
    ("file 3 a\nran 1 a", "2: `ran` has to come after a test"),
    ("file 3 a\ntest 1s t\nmissed 1 a", "3: expected file, test or ran, but found missed"),
    ("file 3 a\ntest 1s t\nran 1,3-2 a\n", "3: expected lines such as 7 or 10-12, but found `3-2`"),
    ("file 3 a\ntest 1s t\nran 1 b", "3: there's no file named b"),
    ("file 3 a\nfile 3 b\ntest 1s t\nran 2-4 a", "4: a has no line 4, since it has 3"),
    ("version\nfile 3 a\nend\n", "1: expected a version's name"),
    ("version a\tb\nfile 3 a\nend\n", "1: a name can't contain control characters"),
    ("version a\nversion a\nfile 3 a\nend\n", "2: `version` has to come first, and only once"),
    ("test 1s t\nversion a\nend\n", "2: `version` has to come first, and only once"),
    ("test 1s t\nend\n", "2: `end` needs `version NAME` at the start"),
    ("version a\nfile 3 a\nend a\n", "3: expected nothing after `end`"),
    ("version a\nend\ntest 1s t", "3: only comments and blank lines can come after `end`"),
    ("version a\ntest 1s t\nend\nend\n", "4: only comments and blank lines can come after `end`"),
    ("version a\nend\n", "2: the listing has no files and no tests, so it may be cut short"),
    ("from a b\nfile 3 a\nto c d\n", "1: expected file, test or ran, but found from"),
    (
      "version a\ntest 1s t\nend",
      "3: the input doesn't finish with a whole `end` line, so it may be cut short",
    ),
  )

  with_sample(() => {
    write_file("bad", text)
    expect refusal_of("pack bad -o map") == "bad:{message}"
  })
}
