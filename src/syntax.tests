fn entry_with(value: Str, name: Str = "a.c") -> Entry {
  Entry { line_number: 1, keyword: "any", value, name }
}

fn spans_in(value: Str) -> List<Text> {
  var found = List<Text>()
  entry_with(value).each_span(span => found.push(span.text()))
  found
}

fn entry_in(line: [u8], number: Size) -> Entry { Line.parse(line, number).entry() }

test "a name runs to the end of its line" {
  expect entry_in(" ran \t1-3  my file.c ", 4)
    == Entry { line_number: 4, keyword: "ran", value: "1-3", name: "my file.c" }
}

expect is_skipped("  ", 1)
expect is_skipped("# ran 1 a.c", 1)
expect entry_in("ran 1", 9) fails Mistake { line_number: 9, .. }
expect entry_in(concat(["ran 1 ", [u8(0xff)]]), 9) fails Mistake { line_number: 9, .. }

expect entry_with("1", "bremse/prüfung.c").new_name() == "bremse/prüfung.c"
expect entry_with("1", "a\tb").new_name() fails Mistake { .. }

expect entry_with("0").line_count() == 0
expect entry_with("4294967295").line_count() == max_lines

expect entry_with(each("-1", "4294967296", "99999999999999999999", "x"))
  .line_count() fails Mistake { .. }

expect entry_with("1h30m").run_time() == 90m
expect entry_with("0s").run_time() == 0s
expect entry_with(each("-1s", "90", "soon")).run_time() fails Mistake { .. }

expect spans_in("7,10-12,3") == ["7", "10-12", "3"]
expect spans_in(each("7,", "0", "1;2")) fails Mistake { .. }
