// Makes a map from a listing (listing.stet).
import io
import ./listing { Listing, Pieces, usual_piece_bytes }
import ./map_file { BandSize, Contents, Destination, Draft }
import ./pages { Coverage, band_tests }
import ./sources { Sources }
import ./suite { Suite, Test }
import ./syntax { Name }

const slab_bytes = 128 << 10

// A band is held in memory to be packed or shown, so it ends early once its rows have `band_bytes`.
pub data Sizes { piece_bytes: Size = usual_piece_bytes, band_bytes: Size = 4 << 20 }

pub fn pack(path: Path, out: Path, sizes: Sizes = Sizes {}) {
  file = io.open(path)
  listed = Listing.open(file, sizes.piece_bytes)
  destination = Destination { path: out, syncing: :now_and_then }
  (version, sources) = (listed.frame.version, listed.files.sources)
  with Pieces = listing.new_relay() {
    _ = listed.read_ahead(
      () => save(destination, version, sources, sizes, add => listed.each_test(add))
    )
  }
}

// Saves the map of the tests that `fill` adds, in order.
pub fn save<E>(
  out: Destination,
  version: Name?,
  sources: Sources,
  sizes: Sizes,
  fill: fn(fn(Test, take Coverage) fails io.Error) fails E | io.Error,
) {
  map_file.save(out, (edit draft, add) => {
    var packer = Packer { band_limit: sizes.band_bytes }
    fill((added, coverage) => packer.add(added, coverage, edit draft, add))
    if not packer.band.is_empty() { packer.write_band(edit draft, add) }
    Contents {
      paths: sources.paths.text,
      lines: sources.lines,
      tests: packer.tests,
      band_sizes: packer.band_sizes,
      version,
    }
  })
}

// Gathers tests into bands.
type Packer {
  band_limit: Size,
  tests: Suite = Suite {},
  band_sizes: List<BandSize> = [],
  band: List<Coverage> = [],
  band_bytes: Size = 0,
}

fn Packer.add(
  edit self,
  added: Test,
  take coverage: Coverage,
  edit draft: Draft,
  add: fn([u8]) fails io.Error,
) {
  @tests.add(added)
  @band_bytes += coverage.size()
  @band.push(coverage)
  if @band.size == band_tests or @band_bytes >= @band_limit { @write_band(edit draft, add) }
}

fn Packer.write_band(edit self, edit draft: Draft, add: fn([u8]) fails io.Error) {
  pages.each_slab(
    @band,
    slab_bytes,
    slab => for page in slab.pages { draft.add_page(@band_sizes.size, slab, page, add) },
  )

  @band_sizes.push(@band.size)
  @band.clear()
  @band_bytes = 0
}
