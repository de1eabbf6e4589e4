// Nothing is made from a map that's damaged, or from a file that isn't one.
import server/scenarios { read_file_bytes, run_command, write_file }
import ../main { refusal_of }
import ./samples { first_format_map, second_format_map, with_few_edits, with_sample }

with scenarios

test "a file that's missing, or isn't a map, is refused" {
  with_sample(() => {
    expect refusal_of("show listing") == "listing: it isn't a coverage map"
    expect refusal_of("show x", exit_code: 2) == "\"x\": no such file or folder"
  })
}

test "a damaged page gives no selection and no new map" {
  with_sample(() => {
    var bytes = read_file_bytes("map") else panic("it was packed")
    bytes[8] ^= 1
    write_file("map", bytes)
    expect refusal_of("carry map edits -b 1h {each("-o new", "")}")
      == "map: the map is damaged: a page of bits doesn't match its checksum"
  })
}

test "a damaged page that would only be copied gives no new map" {
  with_few_edits(_ => {
    var bytes = read_file_bytes("map") else panic("it was packed")
    bytes[8] ^= 1
    write_file("map", bytes)
    expect run_command("carry map edits -b 1h").exit_code == 0
    expect refusal_of("carry map edits -b 1h -o new")
      == "map: the map is damaged: a page of bits doesn't match its checksum"
  })
}

test "a change to any byte of a map gives no report and no refreshed map" {
  options = each("", "-o new")
  with_sample(() => {
    write_file("rerun", "retire cold start")
    whole = read_file_bytes("map") else panic("it was packed")
    for at in 0..whole.size {
      var changed = copy whole
      changed[at] ^= 1
      write_file("map", changed)
      expect refusal_of("refresh map rerun {options}").starts_with("map: ")
    }
  })
}

test "what's shown of a damaged map neither packs nor refreshes" {
  saved = each(first_format_map, second_format_map)
  with_sample(() => {
    var damaged = saved.list()
    damaged[8] ^= 1
    write_file("map", damaged)
    write_file("new", saved)
    shown = run_command("show map")
    expect shown.exit_code == 1
    expect shown.stderr
      == "covmap: map: the map is damaged: a page of bits doesn't match its checksum\n"

    write_file("shown", shown.stdout)
    write_file("sound", saved)
    expect refusal_of("pack shown -o new").starts_with("shown:")
    expect refusal_of("refresh sound shown -o new").starts_with("shown:")
  })
}
