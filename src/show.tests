import random
import system { FakeDisk, FakeStdout }
import ./damage { Damage }
import ./first_format
import ./forged_map
import ./model
import ./pack { Sizes, pack }
import ./rerun { read_rerun }
import ./syntax { Mistake }

with Fs, Disk, FileInfo, FileControl = FakeDisk.new(), Stdout = FakeStdout.new()

type Format = first | second | second_with_version

// Saves a made-up project as the map `sound`, and returns its listing.
fn save_sound_map(seed: Int, format: Format) -> Text {
  var rng = random.new(seed)
  tests = if rng.chance(0.1) { 70 } else { rng.below(6) }
  project = model.random_project(seed, max_file_lines: 9, tests: tests, max_files: 40).carried()
  body = project.listing()
  listing = if format is :second_with_version { "version 1\n{body}end\n" } else { body }
  if format is :first {
    io.save("sound", first_format.map_of(project))
  } else {
    io.save("listing", listing)
    pack("listing", "sound", Sizes { band_bytes: rng.below(400) })
  }

  listing
}

// Returns whether the whole map was shown.
fn try_to_show(path: Path) -> Bool {
  Stdout.out.clear()
  show(map_file.open(path)) catch _ { return false }
  true
}

fn expect_output_refused() {
  io.save("shown", Stdout.out)
  expect pack("shown", "new") fails Mistake(_)
  expect read_rerun("shown", map_file.open("sound")) fails Mistake(_)
}

test "nothing that's shown of a changed or cut map is a listing" (seed: u32, format: Format) {
  _ = save_sound_map(seed, format)
  var rng = random.new(seed), bytes = io.read("sound")
  at = rng.below(bytes.size)
  if rng.chance(0.1) { bytes.truncate(at) } else { bytes[at] ^= u8(1) << rng.below(8) }
  io.save("damaged", bytes)
  expect not try_to_show("damaged")
  expect_output_refused()
}

// Its pages match their checksums, so the damage is found only as a test's text is being written.
test "nor is anything that's shown of a map whose rows don't fit its files" (
  seed: u32,
  has_version: Bool,
) {
  listing = save_sound_map(seed, if has_version { :second_with_version } else { :second })
  map = map_file.open("sound")
  var lines = copy map.sources.lines
  file = Int(seed) % lines.size
  lines[file] = 0
  forged_map.save_resized("damaged", map, lines)

  ending = " {map.sources.paths.get(file)}"
  was_run = listing.lines().any(line => line.starts_with("ran ") and line.ends_with(ending))
  expect try_to_show("damaged") == not was_run
  if was_run { expect_output_refused() }
}

test "whichever read fails, what's shown is the whole map or isn't a listing" {
  listing = save_sound_map(each(0..12), each(Format.all))
  for passing in 0..1000 {
    Fs.failing_calls = [passing]
    is_whole = try_to_show("sound")
    has_failed = replace(edit Fs.failing_calls, []).is_empty()
    if is_whole { expect Stdout.out == listing.bytes } else { expect_output_refused() }
    if not has_failed { return }
  }

  panic("a map this small takes fewer calls")
}

test "the damage is what's reported, even if the reader has gone before the last line" {
  io.save("listing", "file 3 a\ntest 1s t\nran 2 a\n")
  pack("listing", "map")
  var bytes = io.read("map")
  bytes[8] ^= 1
  io.save("map", bytes)
  Stdout.write_unbuffered.answer_next(:failed(:closed))
  expect show(map_file.open("map")) fails Damage.bad_page
  expect Stdout.out == "file 3 a\n".bytes
}
