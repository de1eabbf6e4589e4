// Picks the tests to run within a time budget.
import bitset { BitSet }
import ./area_set { AreaSet, max_areas }
import ./syntax { RunTime }

part proofs/select

// A test's running time, and the changed areas that it touches.
pub data Candidate { time: RunTime, areas: AreaSet }

// A chosen test's index, and the areas that it's the first to touch.
pub data Pick { index: Size, adds: List<Size> }

// What came of a named test. One that's over budget has the time that was left for it.
pub type Turn = picked | adds_nothing | over_budget(RunTime)

// There's a turn for each named test.
pub data Selection { picks: List<Pick>, unchecked: BitSet, turns: List<Turn> }

// A test in the queue. Its gain is how many areas it would have added when they were last counted.
data Offer { index: Size, gain: Gain, time: RunTime }
type Gain = Size where it > 0

// More areas for the time come first, then more areas, and then the order in the map.
fn is_better(a: Offer, b: Offer) -> Bool {
  claim result != b.score().is_at_least(a.score())

  a_rate = i128(a.gain) * b.time.micros()
  b_rate = i128(b.gain) * a.time.micros()
  (a_rate, a.gain, b.index) > (b_rate, b.gain, a.index)
}

// Gives each named test its turn, and then keeps picking the best test that still fits, until none
// adds an area. The areas are numbered from 0 up to `area_count`.
pub fn select(
  tests: [Candidate],
  area_count: Size,
  budget: RunTime,
  named: [Size] = [],
) -> Selection {
  claim every pick in result.picks { pick.index < tests.size }

  // The selection stays within the budget.
  claim total_micros(tests, result.picks) <= budget.micros()

  // Each chosen test adds an area, and it's one that it touches and the earlier choices don't.
  claim every nth, pick in result.picks {
    pick.adds.size > 0 and every area in pick.adds {
      area < area_count
        and touches(tests, pick, area)
        and every earlier in 0..nth { not touches(tests, result.picks[earlier], area) }
    }
  }

  // The unchecked areas are exactly those that no chosen test touches.
  claim every area: Int {
    result.unchecked.has(area)
      == (0 <= area < area_count and every pick in result.picks { not touches(tests, pick, area) })
  }

  // Every other area is listed under one of the picks.
  claim every area in 0..area_count {
    result.unchecked.has(area) or any pick in result.picks {
      any added in pick.adds { added == area }
    }
  }

  // The selection goes on while a test that would add an area still fits.
  claim every candidate in tests {
    if any area: Int { candidate.areas.has(area) and result.unchecked.has(area) } {
      total_micros(tests, result.picks) + candidate.time.micros() > budget.micros()
    }
  }

  // The picks begin with the named tests in their order, less those that add nothing or don't fit.
  claim result.turns.size == named.size
  claim are_turns(tests, area_count, budget, named, result.turns, result.picks)

  // Each choice after those is the greedy one.
  claim every nth, pick in result.picks {
    nth < picked_count(result.turns)
      or is_greedy(tests, area_count, budget, result.picks[..nth], pick.index)
  }

  // No other test is picked ahead of a named one.
  claim every nth, pick in result.picks {
    if named.has(pick.index) {
      every earlier in 0..nth { named.has(result.picks[earlier].index) }
    }
  }

  var picks = List<Pick>(), unchecked = BitSet().complement(area_count), time_left = budget
  var turns = List<Turn>()
  for at, index in named {
    invariant total_micros(tests, picks) + time_left.micros() == budget.micros()
    invariant every area: Int {
      unchecked.has(area) == is_missed(tests, area_count, picks, area)
    }

    invariant turns.size == at and picks.size == picked_count(turns)
    invariant are_turns(tests, area_count, budget, named, turns, picks)

    turn = turn_of(tests[index], unchecked, time_left)
    turns.push(turn)
    if turn is not :picked { continue }
    picks.push(Pick { index, adds: check_off(tests[index].areas, edit unchecked) })
    time_left -= tests[index].time
  }

  var queue = first_offers(tests, unchecked)
  while next_best(edit queue, tests, unchecked, time_left) is some(index) {
    // `time_left` is what the picks so far have left.
    invariant total_micros(tests, picks) + time_left.micros() == budget.micros()

    // So is `unchecked`.
    invariant every area: Int {
      unchecked.has(area) == is_missed(tests, area_count, picks, area)
    }

    // No test that could be picked is missing from the queue.
    invariant is_queue(queue, tests, unchecked, time_left, taken: -1)
    invariant every nth, pick in picks { named.has(pick.index) == (nth < picked_count(turns)) }

    // A named test that was passed over can't be picked later, since time and areas only run out.
    invariant every n in named { is_out(tests, unchecked, time_left, n) }

    proof best_is_greedy(tests, area_count, budget, picks, unchecked, time_left, index)
    spec (was_unchecked, had_left) = (unchecked, time_left)
    picks.push(Pick { index, adds: check_off(tests[index].areas, edit unchecked) })
    time_left -= tests[index].time
    proof queue_outlasts_pick(queue, tests, index, was_unchecked, had_left, unchecked, time_left)
  }

  prove every candidate in tests {
    if gain_of(candidate, unchecked) == 0 {
      every area: Int { not (candidate.areas.has(area) and unchecked.has(area)) }
    }
  } by {
    no_gain_means_no_area(candidate, unchecked)
  }

  Selection { picks, unchecked, turns }
}

// Being named outranks any other test, but a pick still has to add an area and to fit.
fn turn_of(candidate: Candidate, unchecked: BitSet, time_left: RunTime) -> Turn {
  claim (result is :adds_nothing)
    == every area: Int { not (candidate.areas.has(area) and unchecked.has(area)) }

  if candidate.areas.count_shared(unchecked) == 0 { return :adds_nothing }
  if candidate.time > time_left { :over_budget(time_left) } else { :picked }
}

// Takes a test's areas out of `unchecked`, and returns those that were there.
fn check_off(areas: AreaSet, edit unchecked: BitSet) -> List<Size> {
  claim every area: Int {
    unchecked.has(area) == ((old unchecked).has(area) and not areas.has(area))
  }

  claim every area in result { areas.has(area) and (old unchecked).has(area) }
  claim every area: Int {
    if areas.has(area) and (old unchecked).has(area) {
      any added in result { added == area }
    }
  }

  added = areas.list_shared(unchecked)
  for at, area in added {
    invariant every n: Int {
      unchecked.has(n) == ((old unchecked).has(n) and every k in 0..at { added[k] != n })
    }

    unchecked.remove(area)
  }

  added
}

spec fn touches(tests: [Candidate], pick: Pick, area: Int) -> Bool {
  pick.index < tests.size and tests[pick.index].areas.has(area)
}

spec fn total_micros(tests: [Candidate], picks: [Pick]) -> Int {
  picks.sum(pick => if pick.index < tests.size { tests[pick.index].time.micros() } else { 0 })
}

spec fn is_missed(tests: [Candidate], area_count: Size, picks: [Pick], area: Int) -> Bool {
  0 <= area < area_count and every pick in picks { not touches(tests, pick, area) }
}

spec fn picked_count(turns: [Turn]) -> Int { turns.count(turn => turn is :picked) }

// Each turn is the right one after the picks of the earlier turns, and if its test is picked,
// that's the next pick.
spec fn are_turns(
  tests: [Candidate],
  area_count: Size,
  budget: RunTime,
  named: [Size],
  turns: [Turn],
  picks: [Pick],
) -> Bool {
  turns.size <= named.size and picked_count(turns) <= picks.size and every nth, turn in turns {
    earlier = picked_count(turns[..nth])
    earlier <= picks.size
      and is_turn(tests, area_count, budget, picks[..earlier], named[nth], turn)
      and if turn is :picked { earlier < picks.size and picks[earlier].index == named[nth] }
  }
}

spec fn is_turn(
  tests: [Candidate],
  area_count: Size,
  budget: RunTime,
  picks: [Pick],
  index: Size,
  turn: Turn,
) -> Bool {
  if index >= tests.size { return false }
  left = budget.micros() - total_micros(tests, picks)
  fits = tests[index].time.micros() <= left
  adds = any area: Int {
    tests[index].areas.has(area) and is_missed(tests, area_count, picks, area)
  }

  match turn {
    :picked => adds and fits
    :adds_nothing => not adds
    :over_budget(time_left) => adds and not fits and time_left.micros() == left
  }
}

// How many areas a test would add to these picks.
spec fn gain_after(tests: [Candidate], area_count: Size, picks: [Pick], index: Int) -> Int {
  require 0 <= index < tests.size

  range_list(0, max_areas)
    .count(area => tests[index].areas.has(area) and is_missed(tests, area_count, picks, area))
}

// No test that would still fit after the picks adds more areas for its time than the chosen one. If
// one adds them at the same rate, it adds fewer, or else as many and is no earlier in the map.
spec fn is_greedy(
  tests: [Candidate],
  area_count: Size,
  budget: RunTime,
  picks: [Pick],
  chosen: Int,
) -> Bool {
  opaque
  0 <= chosen < tests.size and every other in 0..tests.size {
    gain = gain_after(tests, area_count, picks, chosen)
    other_gain = gain_after(tests, area_count, picks, other)
    (time, other_time) = (tests[chosen].time.micros(), tests[other].time.micros())
    if total_micros(tests, picks) + other_time <= budget.micros() {
      gain * other_time > other_gain * time
        or (gain * other_time == other_gain * time
          and (gain > other_gain or (gain == other_gain and chosen <= other)))
    }
  }
}

fn first_offers(tests: [Candidate], unchecked: BitSet) -> Heap<Offer> {
  claim every time_left: RunTime { is_queue(result, tests, unchecked, time_left, taken: -1) }

  var offers = List<Offer>()
  for index, candidate in tests {
    invariant every offer in offers { is_hopeful(offer, tests, unchecked) }
    invariant every n in 0..index { gain_of(tests[n], unchecked) == 0 or is_offered(offers, n) }

    gain = candidate.areas.count_shared(unchecked)
    if gain > 0 { offers.push(Offer { index, gain, time: candidate.time }) }
  }

  Heap.of(offers, is_better)
}

// Takes the best test that fits out of the queue. A gain can only fall as tests are picked, so just
// the first offer is counted again: if its gain still stands, nothing behind it can be better.
fn next_best(
  edit queue: Heap<Offer>,
  tests: [Candidate],
  unchecked: BitSet,
  time_left: RunTime,
) -> Size? {
  proved require is_queue(queue, tests, unchecked, time_left, taken: -1)
  claim if result is some(index) { index < tests.size and tests[index].time <= time_left }
  claim if result is some(index) {
    any area: Int { tests[index].areas.has(area) and unchecked.has(area) }
  }

  claim if result is some(index) { is_best(tests, unchecked, time_left, index) }
  claim if result is some(index) { is_queue(queue, tests, unchecked, time_left, taken: index) }
  claim if result is none {
    every candidate in tests {
      candidate.time > time_left or gain_of(candidate, unchecked) == 0
    }
  }

  loop {
    invariant is_queue(queue, tests, unchecked, time_left, taken: -1)

    spec before = queue.items()
    proof is_better_orders(before)
    offer = try queue.pop(is_better)
    prove is_queue(queue, tests, unchecked, time_left, taken: offer.index)
    candidate = tests[offer.index]
    if candidate.time > time_left { continue }
    gain = candidate.areas.count_shared(unchecked)
    if gain == 0 { continue }
    if gain == offer.gain {
      proof first_offer_is_best(before, offer, tests, unchecked, time_left)
      return offer.index
    }

    proof is_better_orders(queue.items() + [Offer { ..offer, gain }])
    queue.push(Offer { ..offer, gain }, is_better)
  }
}

// An unchecked area, and the quickest test that touches it, if any does.
pub data Gap { area: Size, quickest: Size? }

// Returns a gap for each unchecked area, in order. A tie for the quickest goes to the earlier test.
pub fn find_gaps(tests: [Candidate], unchecked: BitSet, area_count: Size) -> List<Gap> {
  claim result.map(gap => gap.area) == unchecked.list()
  claim every gap in result { is_quickest(tests, gap.area, gap.quickest) }

  var quickest = List<Size?>.filled(area_count, none)
  for index, candidate in tests {
    invariant every area in 0..area_count {
      if unchecked.has(area) { is_quickest(tests[..index], area, quickest[area]) }
    }

    shared = candidate.areas.list_shared(unchecked)
    spec before = quickest
    for nth, area in shared {
      invariant every n in 0..area_count {
        quickest[n]
          == if shared[..nth].has(n)
              and (before[n] is not some(best)
                or best >= index
                or candidate.time < tests[best].time) {
                  index
                } else {
                  before[n]
                }
      }

      if quickest[area] is not some(best) or candidate.time < tests[best].time {
        quickest[area] = index
      }
    }
  }

  unchecked.list().map(area => Gap { area, quickest: quickest[area] })
}

spec fn is_quickest(tests: [Candidate], area: Int, found: Size?) -> Bool {
  best = found else return every candidate in tests { not candidate.areas.has(area) }
  best < tests.size and tests[best].areas.has(area) and every other, candidate in tests {
    if candidate.areas.has(area) {
      tests[best].time < candidate.time or (tests[best].time == candidate.time and best <= other)
    }
  }
}

// The report says "no test touches it" or "over budget" of each gap, and that's never untrue.
pub proof fn reasons_are_true(
  tests: [Candidate],
  area_count: Size,
  budget: RunTime,
  named: [Size],
) {
  claim if select(tests, area_count, budget, named) returns selection
      and find_gaps(tests, selection.unchecked, area_count) returns gaps {
    every gap in gaps {
      every candidate in tests {
        if candidate.areas.has(gap.area) {
          gap.quickest is not none
            and total_micros(tests, selection.picks) + candidate.time.micros() > budget.micros()
        }
      }
    }
  }
}
