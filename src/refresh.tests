import io
import random
import system { FakeDisk }
import ./damage { Damage }
import ./forged_map
import ./map_file { Contents }
import ./model
import ./refresh_report { report }
import ./rerun { read_rerun }
import ./suite { Suite }

with Fs, Disk, FileInfo, FileControl = FakeDisk.new()

test "pieces, bands and jobs may be cut anywhere" (seed: u32) {
  var rng = random.new(seed)
  project =
    model.random_project(seed, max_file_lines: 9, tests: rng.below(6), max_files: 100).carried()
  drawn = model.random_rerun(seed, project)
  io.save("listing", project.listing())
  io.save("rerun", drawn.listing(project))
  pack.pack("listing", "map", Sizes { band_bytes: rng.below(400) })

  map = map_file.open("map")
  given = read_rerun("rerun", map, piece_bytes: rng.between(50, 2000))
  var text = List<u8>()
  report(map.sources, given, tally(map, given, job_size: rng.below(900)), more => text.extend(more))
  expect text.utf8() == drawn.report(project)

  save(map, given, "new")
  io.save("listing", drawn.applied_to(project).listing())
  pack.pack("listing", "expected")
  expect io.read("new") == io.read("expected")
}

test "a row that passes its file's end is refused, whatever becomes of its test" {
  map = forged_map.with_row_past_end()
  io.save("rerun", each("file 4 a", "retire t", "test 1s t"))
  expect refresh(map, read_rerun("rerun", map), none) fails Damage.bad_rows
}

// Otherwise a listing could replace or retire one of them, and leave the other.
test "a map that has two tests of one name is refused" {
  tests = Suite.of(List.filled(2, Test { name: "t", time: 1s }))
  map_file.save(Destination { path: "map" }, (edit _draft, _) => {
    Contents { paths: "", lines: [], tests, band_sizes: [2], version: none }
  })

  io.save("rerun", "retire t")
  expect read_rerun("rerun", map_file.open("map")) fails Damage.bad_trailer
}
