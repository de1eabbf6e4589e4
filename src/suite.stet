// The tests of a map, in order.
import ./damage { Damage }
import ./names { Names }
import ./syntax { Name, RunTime }

pub data Test { name: Name, time: RunTime }

pub data Suite { names: Names = Names(), times: List<RunTime> = [] }

pub fn Suite.of(tests: [Test]) -> Suite {
  var suite = Suite {}
  for each in tests { suite.add(each) }
  suite
}

pub fn Suite.count(self) -> Size { @times.size }

pub fn Suite.add(edit self, added: Test) {
  @names.add(added.name)
  @times.push(added.time)
}

// Returns each test's index by its name.
pub fn Suite.places(self) -> Map<Text, Size> {
  var places = Map<Text, Size>()
  for n in 0..@count() { places[@names.get(n)] = n }
  if places.size < @count() { fail Damage.bad_trailer }
  places
}
