// Reads and writes a map's file, which has:
//
//   8 bytes   the signature
//   pages     every page of every band, in order (see pages.stet)
//   index     the files, the tests, and each page's place and checksum, as a trailer (trailer.stet)
//
// The index comes last so that a map can be written before all its tests are known. A map in the
// first format (dense_map.stet) is read as if it were in this one.
import bytes { Bytes }
import io
import ./dense_map
import ./names { Names }
import ./pages { Page, Slab, band_tests, group_files }
import ./runs
import ./sources { Refusal, Sources }
import ./spans { Lines }
import ./suite { Suite }
import ./syntax { RunTime }
import ./damage { Damage }
import ./trailer { signature_bytes }

const signature = "COVMAP2\n"

pub type BandSize = Int where 1 <= it <= band_tests

// A page's `start` and `end` are offsets in the file.
pub data Band { tests: BandSize, pages: List<Page> }

// The files and the tests are stored as columns, which load far faster than records do.
data Index {
  paths: Text,
  lines: List<Lines>,
  test_names: Text,
  times: List<RunTime>,
  bands: List<Band>,
}

Index is Bytes { is_saved = true }

// What a map has besides its pages.
pub data Contents { paths: Text, lines: List<Lines>, tests: Suite, band_sizes: List<BandSize> }

// Saves a map, all or nothing. `fill` passes each slab, with its band's number, to the function
// that it's given.
pub fn save<E>(path: Path, fill: fn(fn(Size, Slab) fails io.Error) -> Contents fails E | io.Error) {
  io.save_with(path, add => {
    add(signature)
    var by_band = List<List<Page>>(), at: Size = signature_bytes
    contents = fill((band, slab) => {
      by_band.grow_to(band + 1, [])
      for page in slab.pages {
        by_band[band].push(Page { ..page, start: at + page.start, end: at + page.end })
      }

      add(slab.bytes[..slab.size()])
      at += slab.size()
    })

    by_band.grow_to(contents.band_sizes.size, [])
    var bands = List<Band>()
    for n, saved in take by_band {
      bands.push(Band { tests: contents.band_sizes[n], pages: saved })
    }

    Contents { paths, lines, tests, .. } = take contents
    index = Index { paths, lines, test_names: tests.names.text, times: tests.times, bands }
    trailer.write(bytes.encode(index), add)
  })
}

// An open map. Its pages are read and checked as they're asked for.
pub type MapFile {
  pub readonly sources: Sources,
  pub readonly tests: Suite,
  pub readonly bands: List<Band>,
  file: io.File,
  dense: dense_map.Layout?,
}

pub fn open(path: Path) -> MapFile {
  file = io.open(path)
  start = file.read_exact(0, signature_bytes) else fail Damage.not_a_map
  if start == dense_map.signature.bytes { return open_dense(file) }
  if start != signature.bytes { fail Damage.not_a_map }

  (encoded, pages_end) = trailer.read(file)
  Index { paths, lines, test_names, times, bands } =
    bytes.try_decode<Index>(encoded) else fail Damage.bad_catalog
  sources = Sources.of_columns(names_of(paths, lines.size), lines) catch Refusal(_) {
    fail Damage.bad_catalog
  }

  tests = Suite { names: names_of(test_names, times.size), times }
  check_bands(bands, sources.count(), tests.count(), pages_end)
  MapFile { sources, tests, bands, file, dense: none }
}

fn names_of(take text: Text, count: Size) -> Names {
  names = Names.parse(text) else fail Damage.bad_catalog
  if names.count() != count { fail Damage.bad_catalog }
  names
}

// The bands have to hold every test, and their pages have to fill the file.
fn check_bands(bands: [Band], files: Size, tests: Size, pages_end: Size) {
  var at: Size = signature_bytes
  for band in bands {
    var next_group = 0
    for page in band.pages {
      if not next_group <= page.group < files.ceil_div(group_files) { fail Damage.bad_catalog }
      if page.start != at or page.end <= at { fail Damage.wrong_size }
      (at, next_group) = (page.end, page.group + 1)
    }
  }

  if at != pages_end or bands.sum(band => Int(band.tests)) != tests { fail Damage.wrong_size }
}

// Any group with lines may have a page, whose size is guessed as a byte for each line.
fn open_dense(take file: io.File) -> MapFile {
  (sources, tests, layout) = dense_map.read_catalog(file)
  var guesses = List<Page>()
  for group in 0..sources.count().ceil_div(group_files) {
    members = files_in(group, sources)
    (start, end) = (layout.spans[members[0]].start, layout.spans[members[members.size - 1]].end)
    if start < end { guesses.push(Page { group, start, end, checksum: 0 }) }
  }

  bands =
    tests.times.chunks(dense_map.band_tests).map(band => Band { tests: band.size, pages: guesses })
  MapFile { sources, tests, bands, file, dense: layout }
}

fn files_in(group: Size, sources: Sources) -> List<Size> {
  first = group * group_files
  List.filled_by(min(sources.count() - first, group_files), n => first + n)
}

// Some pages of a band, to be read together.
pub data Part { band: Size, pages: List<Page> }

// Returns the pages of the wanted groups in order, in parts of at most `bytes` or of one page.
pub fn MapFile.parts(self, bytes: Size, is_wanted: fn(Size) -> Bool) -> List<Part> {
  var parts = List<Part>()
  for number, band in @bands {
    var room = -1
    for page in band.pages {
      if not is_wanted(page.group) { continue }
      if room < page.size() {
        parts.push(Part { band: number, pages: [] })
        room = bytes
      }

      parts[parts.size - 1].pages.push(page)
      room -= page.size()
    }
  }

  parts
}

// Reads and checks a part. It may leave out the rows of files that aren't needed.
pub fn MapFile.read(self, part: Part, is_needed: fn(Size) -> Bool) -> Slab {
  if @dense is some(layout) {
    files = part.pages.flat_map(page => files_in(page.group, @sources)).filter(is_needed)
    return layout.read_rows(@file, part.band, files)
  }

  size = part.pages.sum(page => page.size())
  var slab = Slab { pages: [], bytes: List.filled(size + runs.padding, 0) }
  var filled: Size = 0, at: Size = 0
  for n, page in part.pages {
    slab.pages.push(Page { ..page, start: at, end: at + page.size() })
    at += page.size()

    // Pages that follow each other in the file are read at once.
    if part.pages.get(n + 1)?.start != page.end {
      size_read = @file.read_at(page.end - (at - filled), edit slab.bytes[filled..at])
      if size_read < at - filled { fail Damage.wrong_size }
      filled = at
    }
  }

  for page in slab.pages {
    if pages.checksum(slab.bytes[page.start..page.end]) != page.checksum { fail Damage.bad_page }
  }

  slab
}
