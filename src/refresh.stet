// Refreshes a map with the tests that were rerun, and reports what that changes.
import io
import ./rerun { Rerun }

pub fn report(rerun: Rerun, print: fn([u8]) fails io.Error) {
  for name in rerun.retired { print("retired {name}\n") }
  for listed in rerun.listed {
    print("{if listed.is_added { "added" } else { "replaced" }} {listed.recorded.name}\n")
  }

  added = rerun.listed.count(listed => listed.is_added)
  kept = rerun.fates.count(fate => fate is :kept)
  (replaced, retired) = (rerun.listed.size - added, rerun.retired.size)
  print("tests: {replaced} replaced, {added} added, {retired} retired, {kept} kept\n")
}
