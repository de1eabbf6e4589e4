// The report of `refresh`: what became of the tests, and the coverage that was gained and lost.
import io
import ./line_set { count_lines }
import ./rerun { Rerun }
import ./sources { Sources }
import ./spans { Span }
import ./tally { Tally }

pub fn report(sources: Sources, rerun: Rerun, counted: Tally, print: fn([u8]) fails io.Error) {
  for name in rerun.retired { print("retired {name}\n") }
  for listed in rerun.listed {
    print("{if listed.is_added() { "added" } else { "replaced" }} {listed.recorded.name}\n")
  }

  for dropped in counted.dropped {
    print("dropped {sources.paths.get(dropped.file)}: {dropped.tests} of the replaced tests ")
    print("ran it, but the listing doesn't declare it\n")
  }

  for loss in counted.losses {
    print("lost {sources.paths.get(loss.file)}: {spans_text(loss.lines)}\n")
  }

  added = rerun.listed.count(listed => listed.is_added())
  kept = rerun.fates.count(fate => fate is :kept)
  (replaced, retired) = (rerun.listed.size - added, rerun.retired.size)
  lost = counted.losses.sum(loss => count_lines(loss.lines))
  print("tests: {replaced} replaced, {added} added, {retired} retired, {kept} kept\n")
  print("covered lines: {counted.covered} of {sources.total_lines}, ")
  print("with {counted.gained} gained and {lost} lost\n")
}

fn spans_text(row: [u32]) -> Text {
  row.chunks(2).map(run => Span { start: run[0], end: run[1] }.text()).join(",")
}
