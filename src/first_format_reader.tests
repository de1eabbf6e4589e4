import random
import system { FakeDisk }
import ./map_file

with Fs, Disk, FileInfo, FileControl = FakeDisk.new()

fn catalog_of(lines: Size, tests: Size) -> Catalog {
  Catalog {
    files: [SourceFile { path: "a.c", lines }],
    tests: List.filled_by(tests, n => Test { name: "t{n}", time: 1s }),
  }
}

// Writes a map as the first version of the program did.
fn save_pages(catalog: Catalog, stored: [List<u8>]) {
  io.save_with("map", add => {
    add(signature)
    for number, page in stored {
      add(page)
      add(crc.crc32c(u32(number), page).le_bytes())
    }

    trailer.write(bytes.encode(catalog), add)
  })
}

fn read_pages() -> List<List<u8>> {
  map = map_file.open("map")
  var found = List<List<u8>>()
  for band in 0..map.bands.size {
    var reader = BandReader { band, lines: map.sources.total_lines }
    for page in 0..page_count(reader.lines) {
      reader.load(io.open("map"), page)
      found.push(copy reader.bytes[..reader.bytes.size - checksum_bytes])
    }
  }

  found
}

const page_lines = page_blocks * block_lines

test "a map of two bands and two pages reads back" {
  var rng = random.new(1)
  catalog = catalog_of(page_lines + 1, 65)
  stored = [page_bytes, 512, page_bytes, 512].map(size => rng.bytes(size))
  save_pages(catalog, stored)
  expect read_pages() == stored
  expect map_file.open("map").tests == Suite.of(catalog.tests)
  expect map_file.open("map").sources == Sources.of(catalog.files)
}

test "a map is refused if it has more or fewer pages than its catalog needs" {
  save_pages(catalog_of(3, 65), List.filled(each(1, 3), List.filled(512, u8(5))))
  expect map_file.open("map") fails Damage.wrong_size
}

test "a map that's cut short after it's opened can't be read" {
  save_pages(catalog_of(3, 1), [List.filled(512, u8(5))])
  file = io.open("map")
  (_, _, layout) = read_catalog(file)
  io.open_to_write("map").resize(signature_bytes + 512)
  expect layout.read_rows(file, 0, [0]) fails Damage.wrong_size
}

test "a change to any byte is noticed, and so is a cut at any byte" {
  save_pages(catalog_of(3, 1), [List.filled(512, u8(5))])
  whole = io.read("map")
  for at in 0..whole.size {
    var changed = copy whole
    changed[at] ^= 0x10
    io.save("map", changed)
    expect read_pages() fails Damage(_)
    io.save("map", whole[..at])
    expect read_pages() fails Damage(_)
  }
}

test "pages that changed places are noticed" {
  save_pages(catalog_of(3, 65), [List.filled(512, u8(1)), List.filled(512, u8(2))])
  whole = io.read("map")
  io.save("map", concat([whole[..8], whole[524..1040], whole[8..524], whole[1040..]]))
  expect read_pages() fails Damage.bad_page
}

test "a catalog has to match the pages, and name each file once" {
  save_pages(catalog_of(65, 1), [List.filled(512, u8(0))])
  expect read_pages() fails Damage.wrong_size

  file = SourceFile { path: "a.c", lines: 1 }
  save_pages(Catalog { files: [file, file], tests: [] }, [])
  expect read_pages() fails Damage.bad_trailer
}

test "a band's rows have the bits of its blocks, for the files that are asked for" {
  var rng = random.new(each(0..4))
  sizes = [70, 0, 1, page_lines, 200]
  files = List.filled_by(5, n => SourceFile { path: "f{n}", lines: sizes[n] })
  tests = catalog_of(0, 3).tests
  band = rng.bytes(band_bytes(sizes.sum()))
  save_pages(Catalog { files, tests }, band.chunks(page_bytes).map(page => copy page))

  wanted: List<Size> = each([0, 1, 2, 3, 4], [2, 4])
  var expected = List<(Int, Int, Int)>(), found = List<(Int, Int, Int)>()
  for lane in 0..3 {
    for file in wanted {
      for line in 0..sizes[file] {
        at = sizes[..file].sum() + line
        word = band.load_le64(at / 64 * 512 + 8 * lane)
        if ((word >> (at % 64)) & 1) == 1 { expected.push((lane, file, line)) }
      }
    }
  }

  map = map_file.open("map")
  var slab = Slab {}
  map.read(map.parts(1, _ => true)[0], file => wanted.has(file), edit slab)
  slab.each_segment(slab.pages[0], 3, 5, (lane, segment) => {
    segment.each_row(
      slab.bytes,
      (file, _, row) => row.each_run(slab.bytes, sizes[file], (start, end) => {
        for line in start..end { found.push((lane, file, line)) }
      }),
    )
  })

  expect found == expected
}
