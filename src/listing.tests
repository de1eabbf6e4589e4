import system { FakeDisk }

with Fs, Disk, FileInfo, FileControl = FakeDisk.new()

// Otherwise pack.tests would compare the plain way with itself.
test "the usual lines are read the fast way, up to the first that isn't usual" {
  sources = Sources.of([SourceFile { path: "a", lines: 9 }, SourceFile { path: "b", lines: 9 }])
  io.save("listing", "ran 1,3-9 a\nran 9,2-4 b\nran 5 a\r\nran  6 a\nran 7 a\n")
  file = io.open("listing")
  var reader = LineReader.open(file)
  frame = Frame.open(:listing, edit reader)
  var parser = Parser { reader, frame }
  expect parser.reader.has_line()
    and parser.read_usual_lines(Declared { sources, places: [0, 1] }) == 3
  expect parser.reader.line().trim() == "ran  6 a".bytes
}
