// Refreshes a map with the tests that were rerun, and reports what that changes.
import io
import ./rerun { Rerun }

pub fn report(rerun: Rerun, print: fn([u8]) fails io.Error) {
  for listed in rerun.listed {
    print("{if listed.is_added { "added" } else { "replaced" }} {listed.recorded.name}\n")
  }

  added = rerun.listed.count(listed => listed.is_added)
  kept = rerun.fates.count(fate => fate is :kept)
  print("tests: {rerun.listed.size - added} replaced, {added} added, 0 retired, {kept} kept\n")
}
