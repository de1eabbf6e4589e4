import bitset { BitSet }
import io
import system { FakeDisk, FakeStdout }
import ./damage { Damage }
import ./edit_file { read_edit_file }
import ./forged_map
import ./pack { pack }
import ./model
import ./show

with Fs, Disk, FileInfo, FileControl = FakeDisk.new(), Stdout = FakeStdout.new()

// Returns the areas that each test touches.
fn touched(listing: Str, edit_list: Str) -> List<List<Size>> {
  io.save("listing", listing)
  pack("listing", "map")
  map = map_file.open("map")
  io.save("edits", edit_list)
  edits = read_edit_file("edits", map)
  every_area = BitSet().complement(edits.revision.areas.size)
  carry(map, edits, none).map(areas => areas.list_shared(every_area))
}

const two_files = """
  file 5 a
  file 5 b
  test 1s middle of a
  ran 3 a
  test 1s end of a
  ran 5 a
  test 1s start of b
  ran 1 b
  """

test "a replacement is touched by a test that ran a removed line, and not one beside it" {
  expect touched(two_files, "remove 3-4 a\ninsert 3 a") == [[0], [], []]
}

test "an insertion is touched by a test that ran the line before or after it" {
  expect touched(two_files, "insert 5-6 a") == [[], [0], []]
  expect touched(two_files, "insert 3,5 a") == [[0, 1], [], []]
}

test "a line of the next or the last file isn't a neighbor" {
  expect touched(two_files, "insert 6 a\ninsert 1 b\ncreate 2 c") == [[], [0], [1]]
}

test "the areas and their tests match the plain version's" (seed: u32, has_many_tests: Bool) {
  tests = if has_many_tests { 70 } else { 3 }
  project = model.random_project(seed, max_file_lines: 400, tests: tests)
  areas = project.areas()
  for n, found in touched(project.listing(), project.edit_list()) {
    all = List.filled_by(areas.size, index => Size(index))
    expect found == all.filter(index => project.tests[n].touches(areas[index]))
  }
}

test "a row that passes its file's end is refused, though its page matches its checksum" {
  map = forged_map.with_row_past_end()
  io.save("edits", "insert 5 a")
  expect carry(map, read_edit_file("edits", map), none) fails Damage.bad_rows
  expect show.show(map) fails Damage.bad_rows
}
