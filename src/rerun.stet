// Reads the listing of some tests that were rerun, and matches them with a map's.
import ./damage { Damage }
import ./listing { Listing, Pieces, Target, usual_piece_bytes }
import ./map_file { MapFile }
import ./pages { Coverage }
import ./suite { Suite, Test }

// The coverage has the map's numbers for its files.
pub data Listed { recorded: Test, coverage: Coverage, is_added: Bool }

// What becomes of a map's test. One that's replaced has the index of the listed one.
pub type Fate = kept | retired | replaced(Size)

// There's a fate for each of the map's tests.
pub data Rerun { retired: List<Text>, listed: List<Listed>, fates: List<Fate> }

pub fn read_rerun(path: Path, map: MapFile, piece_bytes: Size = usual_piece_bytes) -> Rerun {
  places = places_of(map.tests)
  input = Listing.open(path, piece_bytes, Target {
    version: map.version,
    sources: map.sources,
    tests: places,
  })

  with Pieces = listing.new_relay() {
    input.read_ahead(() => {
      var rerun = Rerun {
        retired: input.retired.keys(),
        listed: [],
        fates: List.filled(map.tests.count(), :kept),
      }

      for name in input.retired {
        rerun.fates[places.get(name) else panic("it fits the map")] = :retired
      }

      input.each_test((recorded, coverage) => {
        place = places.get(recorded.name)
        if place is some(n) { rerun.fates[n] = :replaced(rerun.listed.size) }
        rerun.listed.push(Listed { recorded, coverage, is_added: place is none })
      })

      rerun
    })
  }
}

fn places_of(tests: Suite) -> Map<Text, Size> {
  var places = Map<Text, Size>()
  for n in 0..tests.count() { places[tests.names.get(n)] = n }
  if places.size < tests.count() { fail Damage.bad_catalog }
  places
}
