// The maps that earlier builds saved still open.
import server/scenarios { CommandResult, read_file_bytes, run_command, write_file }
import ../first_format
import ../model
import ./samples { first_format_map, second_format_map, with_sample }

with scenarios

const example_listing: [u8] = embed "../../example/coverage.txt"

test "a map that the first version saved still opens" {
  with_sample(() => {
    write_file("first", first_format_map)
    write_file("listing", example_listing)
    expect run_command("pack listing -o map") == CommandResult {}

    // The sample has the example's coverage, but no version.
    listed =
      run_command("show map").stdout.trim_prefix("version release 4.1\n").trim_suffix("end\n")
    expect run_command("show first") == CommandResult { stdout: listed }
  })
}

// `pack` won't make one, but it once did.
test "a saved map with no files and no tests still opens" {
  with_sample(() => {
    write_file("first", first_format.map_of(model.Project { files: [], tests: [] }))
    write_file("edits", "unchanged\n")
    expect run_command("carry first edits -b 1h -o second").exit_code == 0
    expect run_command("show {each("first", "second")}") == CommandResult {}
  })
}

// What that map was packed from: two bands, two groups, and gaps and lengths of every width.
fn second_format_listing() -> Text {
  var text = ""
  for file in 0..40 { text.add("file 99999 f{file}\n") }
  text.add("test 1.5s wide\n")
  for file in 0..17 {
    first = 1 + (1 << file)
    text.add("ran {first}-{first + (1 << (16 - file))} f{file}\n")
  }

  text.add("ran {List.filled_by(130, n => "{(n + 1) * (n + 1)}").join(",")} f39\n")
  for n in 0..256 {
    text.add("test {n + 1}s t{n}\n")
    if n % 51 == 0 { text.add("ran {n + 1} f{n % 40}\n") }
  }

  text
}

// The other tests read only what this build wrote, so they'd miss a change to both sides.
test "a map that was saved in the second format still opens, with the same bits" {
  with_sample(() => {
    write_file("second", second_format_map)
    expect run_command("show second") == CommandResult { stdout: second_format_listing() }
  })
}

test "a map with no version is saved as it was before there were versions" {
  with_sample(() => {
    write_file("listing", second_format_listing())
    expect run_command("pack listing -o map") == CommandResult {}
    expect read_file_bytes("map") == second_format_map.list()
  })
}
