// The report of `carry`: the tests to run, and the changes that they leave unchecked.
import io
import ./area_set { AreaSet }
import ./edits { Area, Revision }
import ./select { Candidate, Turn, find_gaps, select }
import ./sources { Sources }
import ./suite { Suite }
import ./syntax { RunTime }

// Selects among the tests, given the areas that each one touches, and prints the outcome. `named`
// has the indexes of the tests to pick first, and `warn` gets a message for each that isn't picked.
pub fn report(
  sources: Sources,
  tests: Suite,
  take touched: List<AreaSet>,
  revision: Revision,
  budget: RunTime,
  named: [Size],
  print: fn([u8]) fails io.Error,
  warn: fn(Str),
) {
  require touched.size == tests.count()

  var candidates = List<Candidate>()
  for n, areas in take touched { candidates.push(Candidate { time: tests.times[n], areas }) }
  selection = select(candidates, revision.areas.size, budget, named)
  for nth, index in named {
    if why_passed_over(selection.turns[nth], tests.times[index]) is some(reason) {
      warn("--first: `{tests.names.get(index)}` wasn't picked: {reason}")
    }
  }

  var text = "", spent = 0s
  for pick in selection.picks {
    spent += tests.times[pick.index]
    text.add("run {tests.times[pick.index]} {tests.names.get(pick.index)}\n")
    for index in pick.adds {
      area = revision.areas[index]
      text.add(if area.removed.is_empty() { "  beside " } else { "  touches " })
      describe(area, revision.path(area.file, sources), edit text)
    }

    print_if_long(edit text, print)
  }

  gaps = find_gaps(candidates, selection.unchecked, revision.areas.size)
  for gap in gaps {
    area = revision.areas[gap.area]
    text.add("unchecked ")
    describe(area, revision.path(area.file, sources), edit text)
    if gap.quickest is some(n) {
      text.add("  over budget: the quickest test takes {tests.times[n]}: {tests.names.get(n)}\n")
    } else {
      text.add("  no test touches it\n")
    }

    print_if_long(edit text, print)
  }

  new_lines = revision.areas.sum(area => area.inserted.size())
  text.add(
    "tests: {selection.picks.size} of {tests.count()}, taking {spent} of the {budget} budget\n"
  )
  text.add("changed areas: {revision.areas.size}, with {gaps.size} unchecked\n")
  text.add("new lines: {new_lines}, with no recorded coverage\n")
  print(text)
}

fn why_passed_over(turn: Turn, time: RunTime) -> Text? {
  match turn {
    :picked => none
    :adds_nothing => "it adds no changed area"
    :over_budget(time_left) => "it takes {time}, with {time_left} of the budget left"
  }
}

fn print_if_long(edit text: Text, print: fn([u8]) fails io.Error) {
  if text.size < 1 << 16 { return }
  print(text)
  text.clear()
}

// Adds the rest of a line.
fn describe(area: Area, path: Str, edit text: Text) {
  text.add(path)
  if not area.removed.is_empty() {
    text.add(": removed ")
    area.removed.add_to(edit text)
  }

  if not area.inserted.is_empty() {
    text.add(if area.removed.is_empty() { ": inserted " } else { ", inserted " })
    area.inserted.add_to(edit text)
  }

  text.push('\n')
}
