import ./syntax { Line }

const recorded = [SourceFile { path: "a.c", lines: 10 }, SourceFile { path: "b.c", lines: 5 }]

// Applies an edit list to those two files.
fn revise(text: Str) -> Revision {
  sources = Sources.of(recorded)
  var list = EditList(sources)
  for index, line in text.lines() { list.add(Line.parse(line, index + 1).entry()) }

  list.finish()
}

// Each area as its file, and the bounds of its removed and inserted lines.
fn areas_in(text: Str) -> Text {
  revise(text).areas
    .map(area => {
      (gone, added) = (area.removed, area.inserted)
      "{area.file}: {gone.start}..{gone.end} {added.start}..{added.end}"
    })
    .join(", ")
}

fn complaint(text: Str) -> Text {
  _ = revise(text) catch Mistake(mistake) { return "{mistake.line_number}: {mistake.message}" }
  "accepted"
}

test areas_in {
  ""                               => ""
  "remove 3-4 a.c\ninsert 3-7 a.c" => "0: 2..4 2..7"
  "remove 3-4 a.c\ninsert 4 a.c"   => "0: 2..4 2..2, 0: 5..5 3..4"
  "insert 1-2 a.c\nremove 2 a.c"   => "0: 0..0 0..2, 0: 1..2 3..3"
  "remove 6,4 a.c\nremove 5 a.c"   => "0: 3..6 3..3"
  "insert 1 b.c\ninsert 11 a.c"    => "0: 10..10 10..11, 1: 0..0 0..1"
  "remove 1-5 b.c"                 => "1: 0..5 0..0"
  "create 3 c.c\ncreate 0 empty.c" => "2: 0..0 0..3"
}

test "the new version has each file's new size" {
  after = revise("remove 1-5 b.c\ncreate 3 c.c\ninsert 1-2 a.c\nremove 9 a.c")
  sources = Sources.of(recorded)
  expect List.filled_by(after.lines.size, file => "{after.path(file, sources)} {after.lines[file]}")
    == ["a.c 11", "b.c 0", "c.c 3"]
}

test complaint {
  "delete 1 a.c"                          => "1: expected remove, insert or create, but found delete"
  "insert 1 c.c"                          => "1: the map has no file named c.c"
  "create 1 c.c\ninsert 1 c.c"            => "2: the map has no file named c.c"
  "create 1 a.c"                          => "1: there's already a file named a.c"
  "create 0 c.c\ncreate 1 c.c"            => "2: there's already a file named c.c"
  "remove 1 a.c\nremove 6 b.c"            => "2: the old file has no line 6, since it has 5"
  "insert 12 a.c"                         => "1: the new file has no line 12, since it has 11"
  "insert 11 a.c\nremove 1 a.c"           => "1: the new file has no line 11, since it has 10"
  "insert 2-4 a.c\ninsert 4 a.c"          => "2: line 4 is listed twice"
  "remove 2,2 a.c"                        => "1: line 2 is listed twice"
  "create 4294967280 c.c"                 => "accepted"
  "insert 1 b.c\ncreate 4294967280 c.c"   => "2: the files have more than 4294967295 lines in all"
  "insert 1-4294967285 a.c\ncreate 1 c.c" => "1: the files have more than 4294967295 lines in all"
  "insert 1-4294967295 a.c"               => "1: the files have more than 4294967295 lines in all"
}
