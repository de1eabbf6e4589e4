import ./area_set { AreaBits }

fn candidate(time: RunTime, areas: [Size]) -> Candidate {
  var set = AreaSet()
  for area in areas.sorted() {
    set.add(AreaBits { word: u32(area / 32), bits: u32(1) << (area % 32) })
  }

  Candidate { time, areas: set }
}

fn picked(tests: [Candidate], budget: RunTime) -> List<Size> {
  select(tests, 4, budget).picks.map(pick => pick.index)
}

test "the most areas for the time come first, counted afresh after each pick" {
  tests = [candidate(2s, [0, 1, 2]), candidate(1s, [0, 1]), candidate(3s, [2, 3])]
  selection = select(tests, 5, 1h)
  expect selection.picks == [Pick { index: 1, adds: [0, 1] }, Pick { index: 2, adds: [2, 3] }]
  expect selection.unchecked.list() == [4]
}

test "a test that doesn't fit is passed over for one that does" {
  tests = [candidate(10s, [0, 1, 2, 3]), candidate(9s, [0])]
  expect picked(tests, 10s) == [0]
  expect picked(tests, 10s - 1us) == [1]
  expect picked(tests, 0s) == []
}

test "a tie goes to more areas, and then to the earlier test" {
  expect picked([candidate(1s, [0]), candidate(2s, [0, 1]), candidate(2s, [0, 1])], 1h) == [1]
}

test "a test that takes no time is picked only if it adds an area" {
  expect picked([candidate(0s, []), candidate(0s, [1]), candidate(0s, [1, 2])], 0s) == [2]
}

test "the longest times don't overflow" {
  longest = Duration.checked_from_micros(1 << 60) else panic("it's in range")
  expect picked([candidate(longest, [0]), candidate(longest, [1, 2])], longest) == [1]
}

test "named tests come first in their order, and the others are ranked by what they leave" {
  tests = [candidate(1s, [0, 1]), candidate(2s, [1, 2]), candidate(9s, [0]), candidate(8s, [0, 3])]
  expect select(tests, 4, 1h).picks.map(pick => pick.index) == [0, 1, 3]

  selection = select(tests, 4, 1h, named: [2, 3, 1])
  expect selection.turns == [:picked, :picked, :picked]
  expect selection.picks.map(pick => (pick.index, pick.adds)) == [(2, [0]), (3, [3]), (1, [1, 2])]
  expect select(tests, 4, 1h, named: [3]).picks.map(pick => pick.index) == [3, 1]
}

test "a named test that doesn't fit is passed over, and the next has its turn" {
  tests = [candidate(6s, [0]), candidate(5s, [1]), candidate(4s, [2]), candidate(0s, [3])]
  selection = select(tests, 4, 10s, named: [0, 1, 2])
  expect selection.turns == [:picked, :over_budget(4s), :picked]
  expect selection.picks.map(pick => pick.index) == [0, 2, 3]
  expect select(tests, 4, 6s - 1us, named: [0]).turns == [:over_budget(6s - 1us)]
}

test "a named test that adds no area is passed over, and takes none of the budget" {
  time = each(0s, 5s, 1h)
  tests = [candidate(5s, [0, 1]), candidate(time, [1]), candidate(time, []), candidate(5s, [2])]
  selection = select(tests, 4, 10s, named: [2, 0, 1])
  expect selection.turns == [:adds_nothing, :picked, :adds_nothing]
  expect selection.picks.map(pick => pick.index) == [0, 3]
}

type Area = Int where 0 <= it < 70
type Seconds = Int where 0 <= it <= 9

test "no area is left unchecked while a test for it would fit" (
  drawn: List<(Seconds, List<Area>)>,
  budget: u8,
) {
  tests = drawn.map(((seconds, areas)) => candidate(seconds * 1s, areas.map(area => Size(area))))
  selection = select(tests, 70, Int(budget) * 1s)
  left = Int(budget) - selection.picks.sum(pick => drawn[pick.index].0)
  for (seconds, areas) in drawn {
    expect seconds > left or not areas.any(area => selection.unchecked.has(area))
  }
}

test "a gap names the quickest test that touches it, and the earlier of two" {
  tests = [
    candidate(9s, [0, 70_000]),
    candidate(5s, [1, 70_000]),
    candidate(5s, [1]),
    candidate(1s, [2]),
  ]
  expect find_gaps(tests, BitSet.of([0, 1, 3, 70_000]), 70_001).map(gap => (gap.area, gap.quickest))
    == [(0, 0), (1, 1), (3, none), (70_000, 1)]
}
