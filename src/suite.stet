// The tests of a map, in order.
import ./names { Names }
import ./syntax { Name, RunTime }

pub data Test { name: Name, time: RunTime }

pub data Suite { names: Names = Names(), times: List<RunTime> = [] }

pub fn Suite.of(tests: [Test]) -> Suite {
  var suite = Suite {}
  for each in tests { suite.add(each) }
  suite
}

pub fn Suite.count(self) -> Size { @times.size }

pub fn Suite.add(edit self, added: Test) {
  @names.add(added.name)
  @times.push(added.time)
}
