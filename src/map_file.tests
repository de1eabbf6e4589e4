import random
import system { FakeDisk }
import ./pages { SlabBuilder }
import ./suite { Test }

with Fs, Disk, FileInfo, FileControl = FakeDisk.new()

fn contents_of(files: Size, take band_sizes: List<BandSize>) -> Contents {
  Contents {
    paths: List.filled_by(files, n => "f{n}\n").join(""),
    lines: List.filled_by(files, n => n),
    tests: Suite.of(List.filled_by(band_sizes.sum(size => Int(size)), n => Test {
      name: "t{n}",
      time: 1s,
    })),
    band_sizes,
    version: none,
  }
}

data Stored { band: Size, group: Size, bytes: List<u8> }

fn save_pages(contents: Contents, stored: [Stored]) {
  save(Destination { path: "map" }, (edit draft, add) => {
    for page in stored {
      var builder = SlabBuilder()
      builder.add(page.bytes)
      builder.end_page(page.group)
      slab = builder.finish()
      draft.add_page(page.band, slab, slab.pages[0], add)
    }

    contents
  })
}

fn read_pages(part_bytes: Size = 100, skipped_group: Int = -1) -> List<Stored> {
  map = open("map")
  var slab = Slab {}
  map.parts(part_bytes, group => group != skipped_group).flat_map(part => {
    map.read(part, _ => true, edit slab)
    slab.pages.map(page => {
      Stored { band: part.band, group: page.group, bytes: slab.bytes[page.start..page.end] }
    })
  })
}

test "the wanted pages read back, in parts of any size, past a band that has none" {
  var rng = random.new(1)
  contents = contents_of(100, [256, 1, 3, 1])
  stored = [(0, 0), (0, 1), (0, 3), (2, 1)].map(((band, group)) => {
    Stored { band, group, bytes: rng.bytes(rng.between(1, 60)) }
  })

  save_pages(contents, stored)
  skipped = each(-1, 0, 1)
  expect read_pages(each(0, 70, 999), skipped) == stored.filter(page => page.group != skipped)
  expect open("map").tests == contents.tests
  expect open("map").sources.paths.text == contents.paths
  expect open("map").sources.lines == contents.lines
}

test "a map's version reads back, and so does the lack of one" (version: Name?) {
  save_pages(Contents { ..contents_of(3, [1]), version }, [page_at(0, 0)])
  expect open("map").version == version
}

fn copy_map() {
  map = open("map")
  save(Destination { path: "copy", syncing: :now_and_then }, (edit draft, add) => {
    for number, band in map.bands { draft.copy_pages(number, map, band.pages, add) }
    band_sizes = map.bands.map(band => band.tests)
    Contents {
      paths: map.sources.paths.text,
      lines: map.sources.lines,
      tests: map.tests,
      band_sizes,
      version: map.version,
    }
  })
}

test "pages are copied and checked, wherever the chunks end" {
  var rng = random.new(1)
  sizes = [chunk_bytes - signature_bytes + each(-1, 0, 1), 9, 2 * chunk_bytes, 1]
  save_pages(
    contents_of(100, [1, 1]),
    List.filled_by(4, group => Stored { band: 1, group, bytes: rng.bytes(sizes[group]) }),
  )
  copy_map()
  whole = io.read("map")
  expect io.read("copy") == whole

  page = open("map").bands[1].pages[each(0..4)]
  var changed = copy whole
  changed[each(page.start, page.end - 1)] ^= 1
  io.save("map", changed)
  expect copy_map() fails Damage.bad_page
  expect io.read("copy") == whole
}

test "a save that syncs as it goes keeps the old map, whichever change fails" {
  save_pages(contents_of(3, [1]), [page_at(0, 0)])
  copy_map()
  before = io.read("copy")
  long = Stored { band: 0, group: 0, bytes: List.filled(bytes_between_syncs + chunk_bytes, 7) }
  save_pages(contents_of(3, [1]), [long])

  // These include the last writes before the early sync, the sync itself, and some after it.
  Fs.failing_changes = [bytes_between_syncs / chunk_bytes + each(-1..3)]
  expect copy_map() fails io.Error(_)
  expect io.read("copy") == before
  copy_map()
  expect io.read("copy") == io.read("map")
}

fn page_at(band: Size, group: Size) -> Stored { Stored { band, group, bytes: [u8(band), 5, 5] } }

test "a change to any byte is noticed, and so is a cut at any byte" {
  version: Name? = each(none, "release 4.1")
  save_pages(Contents { ..contents_of(3, [1]), version }, [page_at(0, 0)])
  whole = io.read("map")
  for at in 0..whole.size {
    var changed = copy whole
    changed[at] ^= 0x10
    io.save("map", changed)
    expect read_pages() fails Damage(_)
    io.save("map", whole[..at])
    expect read_pages() fails Damage(_)
  }
}

test "pages that changed places, or a byte that went missing, are noticed" {
  save_pages(contents_of(3, [1, 1]), [page_at(0, 0), page_at(1, 0)])
  whole = io.read("map")
  io.save("map", concat([whole[..8], whole[11..14], whole[8..11], whole[14..]]))
  expect read_pages() fails Damage.bad_page
  io.save("map", concat([whole[..8], whole[9..]]))
  expect read_pages() fails Damage.wrong_size
}

test "an index has to match the pages and the tests, and name each file once" {
  stored: List<Stored> = each([page_at(0, 1)], [page_at(0, 0), page_at(0, 0)])
  save_pages(contents_of(32, [1]), stored)
  expect read_pages() fails Damage.bad_trailer

  save_pages(Contents { ..contents_of(3, [2]), band_sizes: [1] }, [])
  expect read_pages() fails Damage.wrong_size

  paths = each("a.c\na.c\n", "a.c\n", "a.c\nb\tc\n")
  save_pages(Contents { ..contents_of(2, []), paths }, [])
  expect read_pages() fails Damage.bad_trailer
}

// Saves six bytes of pages with an index that's changed, but has the right checksum.
fn save_changed_index(change: fn(edit Index)) {
  save_pages(contents_of(64, [1]), [page_at(0, 0), page_at(0, 1)])
  (encoded, pages_end) = trailer.read(io.open("map"))
  var index = bytes.try_decode<Index>(encoded) else panic("it was just saved")
  change(edit index)
  start = io.read("map")[..pages_end].list()
  io.save_with("map", add => {
    add(start)
    trailer.write(bytes.encode(index), add)
  })
}

test "an index is refused if its pages overlap, leave a gap or are empty" {
  (first_end, second_start) = each((12, 11), (10, 11), (8, 8), (14, 14))
  save_changed_index((edit index) => {
    index.bands[0].pages[0].end = first_end
    index.bands[0].pages[1].start = second_start
  })

  expect open("map") fails Damage.wrong_size
}

test "an index is refused if it has too many lines, or can't be decoded" {
  save_changed_index((edit index) => { index.lines[0] = u32.max_value() })
  expect open("map") fails Damage.bad_trailer

  io.save_with("map", add => {
    add(each(signature, first_format_reader.signature))
    trailer.write([0xff], add)
  })

  expect open("map") fails Damage.bad_trailer
}

test "an index is refused if its version isn't a name, though it matches its checksum" {
  save_pages(Contents { ..contents_of(3, []), version: "4.1" }, [])
  encoded = trailer.read(io.open("map")).0
  io.save_with("map", add => {
    add(signature)
    trailer.write(encoded.replace("4.1", each("4\n1", "41 ")), add)
  })

  expect open("map") fails Damage.bad_trailer
}

// The buffers still have the page from before, and that would match its checksum.
test "a map that's cut short after it's opened can't be read or copied" {
  save_pages(contents_of(3, [1]), [page_at(0, 0)])
  map = open("map")
  part = map.parts(100, _ => true)[0]
  var slab = Slab {}, draft = Draft {}
  map.read(part, _ => true, edit slab)
  io.open_to_write("map").resize(signature_bytes + 2)
  expect map.read(part, _ => true, edit slab) fails Damage.wrong_size
  expect draft.copy_pages(0, map, part.pages, _ => {}) fails Damage.wrong_size
}
