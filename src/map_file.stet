// Reads and writes a map's file, which has:
//
//   8 bytes   the signature
//   pages     every page of every band, in order (see pages.stet)
//   index     the files, the tests, each page's place and checksum, and any version's name, as a
//             trailer (trailer.stet)
//
// The index comes last so that a map can be written before all its tests are known. A map in the
// first format (first_format_reader.stet) is read as if it were in this one.
import bytes { Bytes }
import crc
import file_changes
import io
import ./first_format_reader
import ./names { Names }
import ./pages { Page, Slab, band_tests, group_files }
import ./runs
import ./sources { Refusal, Sources }
import ./spans { Lines }
import ./suite { Suite }
import ./syntax { Name, RunTime }
import ./damage { Damage }
import ./trailer { signature_bytes }

const signature = "COVMAP2\n"

pub type BandSize = Int where 1 <= it <= band_tests

// A page's `start` and `end` are offsets in the file.
pub data Band { tests: BandSize, pages: List<Page> }

// The files and the tests are stored as columns, which load far faster than records do.
data Index {
  paths: Text,
  lines: List<Lines>,
  test_names: Text,
  times: List<RunTime>,
  bands: List<Band>,
}

Index is Bytes { is_saved = true }

// A map with no version has a bare index, so builds that don't know of versions can still read it.
// They refuse this one, and so can't carry it across the wrong edits.
data VersionedIndex { version: Name, index: Index }

VersionedIndex is Bytes { is_saved = true }

// What a map has besides its pages.
pub data Contents {
  paths: Text,
  lines: List<Lines>,
  tests: Suite,
  band_sizes: List<BandSize>,
  version: Name?,
}

// The system takes whole chunks of this size, at multiples of it, faster than any other writes.
const chunk_bytes = 256 << 10
const bytes_between_syncs = 4 << 20

// A map that's being saved. The first `filled` bytes of `chunk` follow those that were `written`.
pub type Draft {
  chunk: List<u8> = List.filled(chunk_bytes, 0),
  filled: Size = 0,
  written: Size = 0,
  by_band: List<List<Page>> = [],
}

// How a save sends its bytes to the disk as it goes, so that its last sync is short. That happens
// in the background, except inside a relay. So a save there has to sync now and then, while the
// other threads work.
pub type Syncing = in_background | now_and_then

// Where a map is to be saved, and how.
pub data Destination { path: Path, syncing: Syncing = :in_background }

// Saves a map, all or nothing. `fill` adds the pages in order, and returns the rest.
pub fn save<E>(
  out: Destination,
  fill: fn(edit Draft, fn([u8]) fails io.Error) -> Contents fails E | io.Error,
) {
  // Only `save_with` can write to /dev/null.
  if out.syncing is :in_background or io.stat(out.path)?.kind == :char_device {
    return io.save_with(out.path, add => write(add, fill))
  }

  file_changes.save_by_writer(out.path, writer => {
    var synced: Size = 0
    write(bytes => {
      writer.add(bytes)
      if writer.position() - synced >= bytes_between_syncs {
        writer.sync()
        synced = writer.position()
      }
    }, fill)
  })
}

fn write<E>(
  add: fn([u8]) fails io.Error,
  fill: fn(edit Draft, fn([u8]) fails io.Error) -> Contents fails E | io.Error,
) {
  var draft = Draft {}
  draft.add_bytes(signature, add)
  Contents { paths, lines, tests, band_sizes, version } = fill(edit draft, add)
  add(draft.chunk[..draft.filled])

  draft.by_band.grow_to(band_sizes.size, [])
  var bands = List<Band>()
  for n, saved in take draft.by_band { bands.push(Band { tests: band_sizes[n], pages: saved }) }
  index = Index { paths, lines, test_names: tests.names.text, times: tests.times, bands }
  trailer.write(encode_index(index, version), add)
}

fn encode_index(take index: Index, take version: Name?) -> List<u8> {
  name = version else return bytes.encode(index)
  bytes.encode(VersionedIndex { version: name, index })
}

fn decode_index(encoded: [u8]) -> (Index, Name?) {
  if take bytes.try_decode<Index>(encoded) is some(index) { return (index, none) }
  VersionedIndex { version, index } =
    bytes.try_decode<VersionedIndex>(encoded) else fail Damage.bad_trailer
  (index, version)
}

pub fn Draft.add_page(edit self, band: Size, slab: Slab, page: Page, add: fn([u8]) fails io.Error) {
  @list_pages(band, [page])
  @add_bytes(slab.bytes[page.start..page.end], add)
}

// Adds pages that follow each other in a map, by reading them straight into the chunk, where
// they're checked. A damaged one may have been written in part, but then the save fails.
pub fn Draft.copy_pages(
  edit self,
  band: Size,
  map: MapFile,
  run: [Page],
  add: fn([u8]) fails io.Error,
) {
  require map.can_copy_pages()

  @list_pages(band, run)
  var at = run.first()?.start else 0, next: Size = 0, sum = u32(0)
  while next < run.size {
    edit room = @chunk[@filled..].first_items(run[run.size - 1].end - at)
    if map.file.read_at(at, edit room) < room.size { fail Damage.wrong_size }
    while run.get(next) is some(page) and page.start < at + room.size {
      sum = crc.crc32c(sum, room[max(page.start - at, 0)..min(page.end - at, room.size)])
      if page.end > at + room.size { break }
      if sum != page.checksum { fail Damage.bad_page }
      (next, sum) = (next + 1, 0)
    }

    count = room.size
    at += count
    @advance(count, add)
  }
}

// Notes where the pages that are about to be added will be.
fn Draft.list_pages(edit self, band: Size, added: [Page]) {
  @by_band.grow_to(band + 1, [])
  var start = @written + @filled
  for page in added {
    @by_band[band].push(Page { ..page, start, end: start + page.size() })
    start += page.size()
  }
}

fn Draft.add_bytes(edit self, added: [u8], add: fn([u8]) fails io.Error) {
  var at: Size = 0
  while at < added.size {
    count = min(added.size - at, chunk_bytes - @filled)
    @chunk[@filled..@filled + count].copy_from(added[at..at + count])
    at += count
    @advance(count, add)
  }
}

fn Draft.advance(edit self, count: Size, add: fn([u8]) fails io.Error) {
  @filled += count
  if @filled == chunk_bytes {
    add(@chunk)
    (@written, @filled) = (@written + chunk_bytes, 0)
  }
}

// An open map. Its pages are read and checked as they're asked for.
pub type MapFile {
  pub readonly sources: Sources,
  pub readonly tests: Suite,
  pub readonly bands: List<Band>,
  pub readonly version: Name?,
  file: io.File,
  first_format: first_format_reader.Layout?,
}

pub fn open(path: Path) -> MapFile {
  file = io.open(path)
  start = file.read_exact(0, signature_bytes) else fail Damage.not_a_map
  if start == first_format_reader.signature.bytes { return open_first_format(file) }
  if start != signature.bytes { fail Damage.not_a_map }

  (encoded, pages_end) = trailer.read(file)
  (Index { paths, lines, test_names, times, bands }, version) = decode_index(encoded)
  sources = Sources.of_columns(names_of(paths, lines.size), lines) catch Refusal(_) {
    fail Damage.bad_trailer
  }

  tests = Suite { names: names_of(test_names, times.size), times }
  check_bands(bands, sources.count(), tests.count(), pages_end)
  MapFile { sources, tests, bands, version, file, first_format: none }
}

fn names_of(take text: Text, count: Size) -> Names {
  names = Names.parse(text) else fail Damage.bad_trailer
  if names.count() != count { fail Damage.bad_trailer }
  names
}

// The bands have to hold every test, and their pages have to fill the file.
fn check_bands(bands: [Band], files: Size, tests: Size, pages_end: Size) {
  var at: Size = signature_bytes
  for band in bands {
    var next_group = 0
    for page in band.pages {
      if not next_group <= page.group < files.ceil_div(group_files) { fail Damage.bad_trailer }
      if page.start != at or page.end <= at { fail Damage.wrong_size }
      (at, next_group) = (page.end, page.group + 1)
    }
  }

  if at != pages_end or bands.sum(band => Int(band.tests)) != tests { fail Damage.wrong_size }
}

// Any group with lines may have a page, whose size is guessed as a byte for each line.
fn open_first_format(take file: io.File) -> MapFile {
  (sources, tests, layout) = first_format_reader.read_catalog(file)
  var guesses = List<Page>()
  for group in 0..sources.count().ceil_div(group_files) {
    members = files_in(group, sources)
    (start, end) = (layout.spans[members[0]].start, layout.spans[members[members.size - 1]].end)
    if start < end { guesses.push(Page { group, start, end, checksum: 0 }) }
  }

  bands = tests.times.chunks(first_format_reader.band_tests)
    .map(band => Band { tests: band.size, pages: guesses })
  MapFile { sources, tests, bands, version: none, file, first_format: layout }
}

fn files_in(group: Size, sources: Sources) -> List<Size> {
  first = group * group_files
  List.filled_by(min(sources.count() - first, group_files), n => first + n)
}

// The first format's pages have to be read, which turns them into this one's.
pub fn MapFile.can_copy_pages(self) -> Bool { @first_format is none }

// Some pages of a band, to be read together.
pub data Part { band: Size, pages: List<Page> }

// Returns the pages of the wanted groups in order, in parts of at most `bytes` or of one page.
pub fn MapFile.parts(self, bytes: Size, is_wanted: fn(Size) -> Bool) -> List<Part> {
  var parts = List<Part>()
  for number, band in @bands {
    var room = -1
    for page in band.pages {
      if not is_wanted(page.group) { continue }
      if room < page.size() {
        parts.push(Part { band: number, pages: [] })
        room = bytes
      }

      parts[parts.size - 1].pages.push(page)
      room -= page.size()
    }
  }

  parts
}

// Reads and checks a part, in place of what `slab` had. It may leave out the rows of files that
// aren't needed.
pub fn MapFile.read(self, part: Part, is_needed: fn(Size) -> Bool, edit slab: Slab) {
  if @first_format is some(layout) {
    files = part.pages.flat_map(page => files_in(page.group, @sources)).filter(is_needed)
    slab = layout.read_rows(@file, part.band, files)
    return
  }

  slab.pages.clear()
  slab.bytes.grow_to(part.pages.sum(page => page.size()) + runs.padding, 0)
  var filled: Size = 0, at: Size = 0
  for n, page in part.pages {
    slab.pages.push(Page { ..page, start: at, end: at + page.size() })
    at += page.size()

    // Pages that follow each other in the file are read at once.
    if part.pages.get(n + 1)?.start != page.end {
      size_read = @file.read_at(page.end - (at - filled), edit slab.bytes[filled..at])
      if size_read < at - filled { fail Damage.wrong_size }
      filled = at
    }
  }

  for page in slab.pages {
    if pages.checksum(slab.bytes[page.start..page.end]) != page.checksum { fail Damage.bad_page }
  }
}
