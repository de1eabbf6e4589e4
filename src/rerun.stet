// Reads the listing of some tests that were rerun, and matches them with a map's.
import io
import ./listing { Listing, Pieces, Target, usual_piece_bytes }
import ./map_file { MapFile }
import ./pages { Coverage }
import ./suite { Test }
import ./syntax { Name }

// The coverage has the map's numbers for its files. `replaces` is the place of the map's test.
pub data Listed { recorded: Test, coverage: Coverage, replaces: Size? }

pub fn Listed.is_added(self) -> Bool { @replaces is none }

// What becomes of a map's test. One that's replaced has the index of the listed one.
pub type Fate = kept | retired | replaced(Size)

// There's a fate for each of the map's tests, and `is_declared` has a flag for each of its files.
pub data Rerun {
  version: Name?,
  retired: List<Text>,
  listed: List<Listed>,
  fates: List<Fate>,
  is_declared: List<Bool>,
}

pub fn read_rerun(path: Path, map: MapFile, piece_bytes: Size = usual_piece_bytes) -> Rerun {
  claim if succeeds and map.version is not none { result.version == map.version }

  places = map.tests.places()
  target = Target { version: map.version, sources: map.sources, tests: places }
  file = io.open(path)
  input = Listing.open(file, piece_bytes, target)
  listed = read_tests(input, places)
  var fates = List<Fate>.filled(map.tests.count(), :kept)
  for name in input.retired {
    fates[places.get(name) else panic("it fits the map")] = :retired
  }

  for nth, each in listed {
    if each.replaces is some(place) { fates[place] = :replaced(nth) }
  }

  var is_declared = List.filled(map.sources.count(), false)
  for place in input.files.places { is_declared[place] = true }

  Rerun { version: input.frame.version, retired: input.retired.keys(), listed, fates, is_declared }
}

fn read_tests(input: Listing, places: Map<Text, Size>) -> List<Listed> {
  with Pieces = listing.new_relay() {
    input.read_ahead(() => {
      var listed = List<Listed>()
      input.each_test((recorded, coverage) => {
        listed.push(Listed { recorded, coverage, replaces: places.get(recorded.name) })
      })

      listed
    })
  }
}
