// The report of a selection: the tests to run, and the changes that they leave unchecked.
import bitset { BitSet }
import ./edits { Area, Revision }
import ./select { Candidate, select }
import ./sources { Sources }
import ./suite { Suite }
import ./syntax { RunTime }

// Selects among the tests, given the areas that each one touches, and describes the outcome.
pub fn report(
  sources: Sources,
  tests: Suite,
  take touched: List<BitSet>,
  revision: Revision,
  budget: RunTime,
) -> Text {
  require touched.size == tests.count()

  var candidates = List<Candidate>()
  for n, areas in take touched { candidates.push(Candidate { time: tests.times[n], areas }) }
  selection = select(candidates, revision.areas.size, budget)
  var text = "", spent = 0s
  for pick in selection.picks {
    spent += tests.times[pick.index]
    text.add("run {tests.times[pick.index]} {tests.names.get(pick.index)}\n")
    for index in pick.adds {
      area = revision.areas[index]
      relation = if area.removed.is_empty() { "beside" } else { "touches" }
      text.add("  {relation} {describe(area, revision, sources)}\n")
    }
  }

  quickest = quickest_tests(candidates, selection.unchecked)
  for index in selection.unchecked.iter() {
    text.add("unchecked {describe(revision.areas[index], revision, sources)}\n")
    if quickest.get(index) is some(n) {
      text.add("  over budget: the quickest test takes {tests.times[n]}: {tests.names.get(n)}\n")
    } else {
      text.add("  no test touches it\n")
    }
  }

  new_lines = revision.areas.sum(area => area.inserted.size())
  text.add(
    "tests: {selection.picks.size} of {tests.count()}, taking {spent} of the {budget} budget\n"
  )
  text.add("changed areas: {revision.areas.size}, with {selection.unchecked.count()} unchecked\n")
  text.add("new lines: {new_lines}, with no recorded coverage\n")
  text
}

fn describe(area: Area, revision: Revision, recorded: Sources) -> Text {
  path = revision.path(area.file, recorded)
  if area.inserted.is_empty() { return "{path}: removed {area.removed}" }
  if area.removed.is_empty() { return "{path}: inserted {area.inserted}" }
  "{path}: removed {area.removed}, inserted {area.inserted}"
}

// Maps each of the areas to the quickest test that touches it, if any does.
fn quickest_tests(candidates: [Candidate], areas: BitSet) -> Map<Size, Size> {
  var quickest = Map<Size, Size>(), pending = copy areas
  for n in List.filled_by(candidates.size, n => Size(n)).sorted_by(n => candidates[n].time) {
    var found = copy candidates[n].areas
    found.retain_all(pending)
    for area in found.iter() { quickest[area] = n }
    pending.remove_all(found)
  }

  quickest
}
