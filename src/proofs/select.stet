part of select

spec fn gain_of(candidate: Candidate, unchecked: BitSet) -> Int {
  candidate.areas.shared_below(unchecked, max_areas)
}

// The offer is a test's, and its gain is at least what that test would now add.
spec fn is_hopeful(offer: Offer, tests: [Candidate], unchecked: BitSet) -> Bool {
  offer.index < tests.size
    and offer.time == tests[offer.index].time
    and offer.gain >= gain_of(tests[offer.index], unchecked)
}

spec fn is_offered(offers: [Offer], index: Int) -> Bool {
  any offer in offers { offer.index == index }
}

// Every test that fits and would add an area has an offer, except for one that was just taken.
spec fn is_queue(
  queue: Heap<Offer>,
  tests: [Candidate],
  unchecked: BitSet,
  time_left: RunTime,
  taken: Int,
) -> Bool {
  is_heap(queue.items(), is_better)
    and (every offer in queue.items() { is_hopeful(offer, tests, unchecked) })
    and every index, candidate in tests {
      if index != taken and candidate.time <= time_left and gain_of(candidate, unchecked) > 0 {
        is_offered(queue.items(), index)
      }
    }
}

spec data Score { gain: Int, time: Int, index: Int }

spec fn Offer.score(self) -> Score { Score { gain: @gain, time: @time.micros(), index: @index } }

spec fn score_of(tests: [Candidate], unchecked: BitSet, index: Int) -> Score {
  require 0 <= index < tests.size

  Score { gain: gain_of(tests[index], unchecked), time: tests[index].time.micros(), index }
}

spec fn Score.is_at_least(self, other: Score) -> Bool {
  @gain * other.time > other.gain * @time
    or (@gain * other.time == other.gain * @time
      and (@gain > other.gain or (@gain == other.gain and @index <= other.index)))
}

spec fn is_best(tests: [Candidate], unchecked: BitSet, time_left: RunTime, chosen: Int) -> Bool {
  opaque
  0 <= chosen < tests.size and every other in 0..tests.size {
    if tests[other].time <= time_left {
      score_of(tests, unchecked, chosen).is_at_least(score_of(tests, unchecked, other))
    }
  }
}

proof fn is_better_orders(offers: [Offer]) { claim is_strict_weak_order(offers, is_better) }

proof fn first_offer_is_best(
  offers: [Offer],
  first: Offer,
  tests: [Candidate],
  unchecked: BitSet,
  time_left: RunTime,
) {
  require every offer in offers {
    is_hopeful(offer, tests, unchecked) and not is_better(offer, first)
  }

  require every index, candidate in tests {
    if candidate.time <= time_left and gain_of(candidate, unchecked) > 0 {
      is_offered(offers, index)
    }
  }

  require is_hopeful(first, tests, unchecked), first.gain == gain_of(tests[first.index], unchecked)
  claim is_best(tests, unchecked, time_left, first.index)

  prove every offer in offers {
    first.score().is_at_least(score_of(tests, unchecked, offer.index))
  }
}

proof fn best_is_greedy(
  tests: [Candidate],
  area_count: Size,
  budget: RunTime,
  picks: [Pick],
  unchecked: BitSet,
  time_left: RunTime,
  chosen: Int,
) {
  require is_best(tests, unchecked, time_left, chosen)
  require total_micros(tests, picks) + time_left.micros() == budget.micros()
  require every area: Int {
    unchecked.has(area) == is_missed(tests, area_count, picks, area)
  }

  claim is_greedy(tests, area_count, budget, picks, chosen)
}

proof fn queue_outlasts_pick(
  queue: Heap<Offer>,
  tests: [Candidate],
  picked: Int,
  was_unchecked: BitSet,
  had_left: RunTime,
  unchecked: BitSet,
  time_left: RunTime,
) {
  require 0 <= picked < tests.size, time_left <= had_left
  require is_queue(queue, tests, was_unchecked, had_left, taken: picked)
  require every area: Int {
    unchecked.has(area) == (was_unchecked.has(area) and not tests[picked].areas.has(area))
  }

  claim is_queue(queue, tests, unchecked, time_left, taken: -1)
}

proof fn no_gain_means_no_area(candidate: Candidate, unchecked: BitSet) {
  require gain_of(candidate, unchecked) == 0
  claim every area: Int { not (candidate.areas.has(area) and unchecked.has(area)) }
}

// The test can't be picked now, and so never can be.
spec fn is_out(tests: [Candidate], unchecked: BitSet, time_left: RunTime, index: Size) -> Bool {
  index < tests.size
    and (tests[index].time > time_left
      or every area: Int { not (tests[index].areas.has(area) and unchecked.has(area)) })
}
