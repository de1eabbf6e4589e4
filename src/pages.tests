import random

const file_count = 70

// Each covered line, as its test, file and number.
type Bits = Set<(Int, Int, Int)>

fn bits_in(slab: Slab, tests: Size, files: Size = file_count) -> Bits {
  var bits: Bits = Set()
  for page in slab.pages {
    slab.each_segment(page, tests, files, (seat, segment) => {
      segment.each_row(
        slab.bytes,
        (file, _, row) => row.each_run(slab.bytes, 1000, (start, end) => {
          for line in start..end { expect bits.add((seat, file, line)) }
        }),
      )
    })
  }

  bits
}

fn check_rows(seed: Int, tests: Size, max_rows: Size) {
  var rng = random.new(seed), expected: Bits = Set(), builder = CoverageBuilder()
  band = List.filled_by(tests, seat => {
    for _ in 0..rng.between(max_rows / 2, max_rows) {
      (file, start) = (rng.below(file_count), rng.below(300))
      end = start + rng.between(1, 4)
      builder.add(file, Edges.of([u32(start), u32(end)]))
      for line in start..end { expected.add((seat, file, line)) }
    }

    builder.finish()
  })

  var found: Bits = Set(), groups = List<Size>()
  each_slab(band, rng.below(300), slab => {
    found.add_all(bits_in(slab, tests))
    groups.append(slab.pages.map(page => page.group))
  })

  expect found == expected
  expect groups == Set.of(groups).keys().sorted()
}

test "pages have each test's lines once, however its rows came" (seed: u32) {
  check_rows(seed, tests: Int(seed % 5), max_rows: Int(seed % 61))
}

test "a band may be full, and a test may repeat its files many times" {
  check_rows(1, tests: band_tests, max_rows: 3)
  check_rows(2, tests: 1, max_rows: 40_000)
}

fn slab_of(page: [u8]) -> Slab {
  var builder = SlabBuilder()
  builder.add(page)
  builder.end_page(0)
  builder.finish()
}

test "a page is refused if its segments don't fit its band, its group or their rows" {
  expect bits_in(slab_of([1, 4, 0, 0, 0, 2, 1, 0]), tests: 2, files: 3) == Set.of([(1, 2, 0)])
  page: List<u8> = each(
    [2, 4, 0, 0, 0, 2, 1, 0],
    [1, 8, 0, 0, 0, 2, 1, 0],
    [1, 6, 0, 0, 0, 2, 1, 0],
    [1, 4, 0, 0, 0, 3, 1, 0],
    [1, 4, 0, 0, 0, 3, 1, 0, 0],
    [1, 4, 0, 0, 0, 2, 1, 0, 1, 1, 0, 0, 0, 2, 1, 0],
    [1, 4, 0],
  )

  expect bits_in(slab_of(page), tests: 2, files: 3) fails Damage.bad_rows
}
