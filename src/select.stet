// Picks the tests to run within a time budget.
import bitset { BitSet }
import ./area_set { AreaSet }
import ./syntax { RunTime }

// A test's running time, and the changed areas that it touches.
pub data Candidate { time: RunTime, areas: AreaSet }

// A chosen test's index, and the areas that it's the first to touch.
pub data Pick { index: Size, adds: List<Size> }

pub data Selection { picks: List<Pick>, unchecked: BitSet }

// A test in the queue. Its gain is how many areas it would have added when they were last counted.
data Offer { index: Size, gain: Size, time: RunTime }

// More areas for the time come first, then more areas, and then the order in the map.
fn is_better(a: Offer, b: Offer) -> Bool {
  a_rate = i128(a.gain) * b.time.micros()
  b_rate = i128(b.gain) * a.time.micros()
  (a_rate, a.gain, b.index) > (b_rate, b.gain, a.index)
}

// Keeps picking the best test that still fits, until none adds an area. The areas are numbered from
// 0 up to `area_count`.
pub fn select(tests: [Candidate], area_count: Size, budget: RunTime) -> Selection {
  claim every pick in result.picks { pick.index < tests.size }

  // The selection stays within the budget.
  claim total_micros(tests, result.picks) <= budget.micros()

  // Each chosen test adds an area, and it's one that it touches and the earlier choices don't.
  claim every nth, pick in result.picks {
    pick.adds.size > 0 and every area in pick.adds {
      area < area_count
        and touches(tests, pick, area)
        and every earlier in 0..nth { not touches(tests, result.picks[earlier], area) }
    }
  }

  // The unchecked areas are exactly those that no chosen test touches.
  claim every area: Int {
    result.unchecked.has(area)
      == (0 <= area < area_count and every pick in result.picks { not touches(tests, pick, area) })
  }

  var picks = List<Pick>(), unchecked = BitSet().complement(area_count), time_left = budget
  var queue = first_offers(tests, unchecked)
  while next_best(edit queue, tests, unchecked, time_left) is some(index) {
    invariant total_micros(tests, picks) + time_left.micros() == budget.micros()

    picks.push(Pick { index, adds: check_off(tests[index].areas, edit unchecked) })
    time_left -= tests[index].time
  }

  Selection { picks, unchecked }
}

// Takes a test's areas out of `unchecked`, and returns those that were there.
fn check_off(areas: AreaSet, edit unchecked: BitSet) -> List<Size> {
  claim every area: Int {
    unchecked.has(area) == ((old unchecked).has(area) and not areas.has(area))
  }

  claim every area in result { areas.has(area) and (old unchecked).has(area) }
  claim every area: Int {
    if areas.has(area) and (old unchecked).has(area) { result.size > 0 }
  }

  added = areas.list_shared(unchecked)
  for at, area in added {
    invariant every n: Int {
      unchecked.has(n) == ((old unchecked).has(n) and every k in 0..at { added[k] != n })
    }

    unchecked.remove(area)
  }

  added
}

spec fn touches(tests: [Candidate], pick: Pick, area: Int) -> Bool {
  pick.index < tests.size and tests[pick.index].areas.has(area)
}

spec fn total_micros(tests: [Candidate], picks: [Pick]) -> Int {
  picks.sum(pick => if pick.index < tests.size { tests[pick.index].time.micros() } else { 0 })
}

fn first_offers(tests: [Candidate], unchecked: BitSet) -> Heap<Offer> {
  var offers = List<Offer>()
  for index, candidate in tests {
    gain = candidate.areas.count_shared(unchecked)
    if gain > 0 { offers.push(Offer { index, gain, time: candidate.time }) }
  }

  Heap.of(offers, is_better)
}

// Takes the best test that fits out of the queue. A gain can only fall as tests are picked, so just
// the first offer is counted again: if its gain still stands, nothing behind it can be better.
fn next_best(
  edit queue: Heap<Offer>,
  tests: [Candidate],
  unchecked: BitSet,
  time_left: RunTime,
) -> Size? {
  claim if result is some(index) { index < tests.size and tests[index].time <= time_left }
  claim if result is some(index) {
    any area: Int { tests[index].areas.has(area) and unchecked.has(area) }
  }

  while queue.pop(is_better) is some(offer) {
    candidate = tests[offer.index]
    if candidate.time > time_left { continue }
    gain = candidate.areas.count_shared(unchecked)
    if gain == 0 { continue }
    if gain == offer.gain { return offer.index }
    queue.push(Offer { ..offer, gain }, is_better)
  }

  none
}
