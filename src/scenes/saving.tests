// No input is replaced, and a map is saved whole or not at all, whatever else goes on.
import server/scenarios { check_all_or_nothing, check_concurrent, write_file }
import ../main { refusal_of }
import ./samples { rerun_listing, with_few_edits, with_sample }

with scenarios

test "no command replaces one of its inputs" {
  command = each(
    "pack listing -o ./listing",
    "carry map edits -b 1h -o ./map",
    "carry map edits -b 1h -o ./edits",
    "refresh map rerun -o ./map",
    "refresh map rerun -o ./rerun",
  )

  with_sample(() => {
    write_file("rerun", rerun_listing)
    expect refusal_of(command, exit_code: 2) == "--out can't be one of the inputs (see --help)"
  })
}

test "whatever fails, a map is packed whole or not at all" {
  with_sample(() => {
    write_file("other", "file 3 a\ntest 1s t\nran 2 a\n")
    check_all_or_nothing("pack other -o map", reads: ["show map"])
  })
}

test "whatever fails, a map is carried whole or not at all" {
  with_sample(() => check_all_or_nothing("carry map edits -b 1h -o new", reads: [
    "show new", "show map",
  ]))
}

test "whatever fails, a map with few edits is carried whole or not at all" {
  set_time_limit(120s)
  with_few_edits(_ => check_all_or_nothing("carry map edits -b 1h -o new", reads: ["show new"]))
}

test "whatever fails, a map is refreshed whole or not at all" {
  with_sample(() => {
    write_file("rerun", rerun_listing)
    check_all_or_nothing("refresh map rerun -o new", reads: ["show new", "show map"])
  })
}

test "two runs that save to one name act as if one ran after the other" {
  with_sample(() => {
    write_file("other", "remove 1 src/brake.c")
    second = each("carry map other -b 1h -o new", "show new")
    check_concurrent("carry map edits -b 1h -o new", second)
  })
}

test "a refresh and another run act as if one ran after the other" {
  with_sample(() => {
    write_file("rerun", rerun_listing)
    check_concurrent("refresh map rerun -o new", each("carry map edits -b 1h -o new", "show new"))
  })
}
