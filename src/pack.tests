import random
import system { FakeDisk, FakeStdout }
import ./model
import ./show
import ./syntax { Mistake }

with Fs, Disk, FileInfo, FileControl = FakeDisk.new(), Stdout = FakeStdout.new()

// Returns how the map shows, or else the mistake.
fn packed(listing: Str, sizes: Sizes = Sizes {}) -> Text {
  io.save("listing", listing)
  pack("listing", "map", sizes) catch Mistake(mistake) {
    return "{mistake.line_number}: {mistake.message}"
  }

  Stdout.out.clear()
  show.show(map_file.open("map"))
  Stdout.out.utf8_lossy()
}

fn small_sizes(edit rng: random.Rng) -> Sizes {
  Sizes { piece_bytes: 1 + rng.below([20, 500][rng.below(2)]), band_bytes: rng.below(200) }
}

test "pieces and bands may be cut anywhere" (seed: u32) {
  var rng = random.new(seed)
  listing = model.random_project(seed, max_file_lines: 60, tests: rng.below(8)).listing()
  expect packed(listing, small_sizes(edit rng)) == listing
  expect packed(listing.replace("\n", "\r\n").trim(), small_sizes(edit rng)) == listing
}

test "a listing with a version shows as it was, wherever its pieces are cut" (
  seed: u32,
  version: Name,
) {
  var rng = random.new(seed)
  body = model.random_project(seed, max_file_lines: 60, tests: rng.below(8)).listing()
  listing = "version {version}\n{body}end\n"
  loose = "\u{feff}#\n\n{listing}\n# done".replace("\n", "\r\n")
  expect packed(listing, small_sizes(edit rng)) == listing
  expect packed(loose, small_sizes(edit rng)) == listing
}

// A cut may leave a sound line, part of a character, or the name of an earlier file or test.
const cut_anywhere = """
  # nightly
  version ü 1
  file 30 a
  file 30 ab
  test 1s t
  ran 1,10-20 ab

  test 2s tü
  ran 2 a
  end

  """

test "a listing with a version is refused wherever it's cut" {
  whole = cut_anywhere.replace("\n", each("\n", "\r\n"))
  sizes = Sizes { piece_bytes: each(1, 7, 999) }
  io.save("listing", whole)
  pack("listing", "map", sizes)
  before = io.read("map")
  for size in 0..whole.size {
    io.save("listing", whole.bytes[..size])
    var message = "accepted"
    pack("listing", "map", sizes) catch Mistake(mistake) { message = mistake.message }
    expect message.contains("cut short") and io.read("map") == before
  }
}

test "`version` and `end` are taken only as a pair, around all the rest" (seed: u32) {
  var rng = random.new(seed)
  body = model.random_project(seed, max_file_lines: 9, tests: rng.below(4)).listing()
  var lines = body.lines().map(line => Text(line))
  if rng.chance(0.7) { lines.insert(0, "version 1") }
  if rng.chance(0.7) { lines.push("end") }
  for _ in 0..rng.below(3) {
    lines.insert(rng.below(lines.size + 1), ["version 1", "end"][rng.below(2)])
  }

  listing = lines.join("\n") + "\n"
  outcome = packed(listing, small_sizes(edit rng))
  if listing == body or listing == "version 1\n{body}end\n" {
    expect outcome == listing
  } else {
    // A mistake starts with its line's number.
    expect outcome[0].is_digit() and outcome == packed(listing)
  }
}

// An indented line is never read the fast way, and a listing this short is usually one piece.
test "pieces that are read the fast way give the plain way's map or first mistake" (seed: u32) {
  var rng = random.new(seed)
  var lines = model.random_project(seed, max_file_lines: 60, tests: 4)
    .listing()
    .lines()
    .map(line => Text(line))
  for _ in 0..rng.between(1, 3) {
    at = rng.below(lines.size)
    if rng.chance(0.3) {
      lines.insert(rng.below(lines.size), copy lines[at])
    } else if lines[at].size > 0 {
      column = rng.below(lines[at].size)
      slip = ["", "0", "1", "9", "00000", ",", "-", " ", "\t", "\r", "#"][rng.below(11)]
      lines[at].replace_range(column, column + rng.below(2), slip)
    }
  }

  expect packed(lines.join("\n"), small_sizes(edit rng)) == packed(" " + lines.join("\n "))
}

test "spans may be long, loose or out of order" {
  (spans, shown) =
    each(("9999-10000,99999", "9999-10000,99999"), ("1-2,3-4,6", "1-4,6"), ("7,7,2-9,1", "1-9"))

  head = "file 99999 a\ntest 1s t\n"
  expect packed("{head}ran {spans} a\n") == "{head}ran {shown} a\n"
}

test "the numbers of a short file and of a long one are shown alike" {
  lines = each(9999, 10_000)
  listing = "file {lines} a\ntest 1s t\nran 1,3-9,11-99,101,999-1000,1002,9998-{lines} a\n"
  expect packed(listing) == listing
}

test "a byte-order mark may come before a file or a test" {
  listing = each("file 3 a\ntest 1s t\n", "test 1s t\n")
  expect packed("\u{feff}{listing}") == listing
}

test "a path isn't taken for a longer one that starts with it" {
  listing = "file 3 a\nfile 3 a b\ntest 1s t\nran 2 a b\n"
  expect packed(listing) == listing
}
