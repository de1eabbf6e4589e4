// Finds the changed areas that each test touches.
//
// It reads the recorded map, since only that still has the removed lines, and only the pages that
// have a changed area. A transposed block gives the tests that ran each line, and so the tests for
// each area. Transposing those, 64 areas at a time, gives the areas for each test.
import bitset { BitSet }
import cores
import ./blocks { Lane, block_bytes, block_tests, tests_by_line, transpose }
import ./edits { Area, Revision }
import ./layout { offset_in_page, page_blocks }
import ./dense_map { DenseMap }
import ./spans { Lines, Span }

// Returns the old lines of the area's file of which a test has to have run one, to touch the area.
// They're the removed lines, or if there are none, the lines on either side of the insertion.
fn witness_lines(area: Area, file_lines: Lines) -> Span {
  if not area.removed.is_empty() { return area.removed }
  at = area.removed.start
  Span { start: max(at - 1, 0), end: min(at + 1, file_lines) }
}

// The witness lines of one area that are in one block.
data Probe { area: Size, block: Size, first: Lane, count: Size }

// Returns a set of areas for each of the map's tests.
pub fn areas_by_test(map: DenseMap, revision: Revision) -> List<BitSet> {
  probes = probes_for(revision)
  bands = List.filled_by(map.band_count(), band => Size(band))
  var sets = List<BitSet>()
  for band_sets in take cores.map(bands, band => {
    to_sets(tests_by_area(map, band, probes, revision.areas.size))
  }) {
    sets.append(band_sets)
  }

  sets.truncate(map.tests.size)
  sets
}

// The probes come out in the order of their blocks, so no page has to be read twice.
fn probes_for(revision: Revision) -> List<Probe> {
  var probes = List<Probe>()
  for index, area in revision.areas {
    file = revision.before.span(area.file)
    witness_lines(area, file.size()).shifted(file.start).each_block((block, first, count) => {
      probes.push(Probe { area: index, block, first, count })
    })
  }

  probes
}

// Returns a word for each area, with a bit for each of the band's tests that touches it.
fn tests_by_area(map: DenseMap, band: Size, probes: [Probe], area_count: Size) -> List<u64> {
  var touching = List.filled(area_count, u64(0)), page = List<u8>()
  for in_page in probes.chunks_by(probe => probe.block / page_blocks) {
    map.read_page(band, in_page[0].block / page_blocks, edit page)
    for in_block in in_page.chunks_by(probe => probe.block) {
      at = offset_in_page(in_block[0].block)
      by_line = tests_by_line(page[at..at + block_bytes])
      for probe in in_block {
        for tests in by_line[probe.first..probe.first + probe.count] {
          touching[probe.area] |= tests
        }
      }
    }
  }

  touching
}

// Turns a word of tests for each area into a set of areas for each test.
fn to_sets(by_area: [u64]) -> List<BitSet> {
  var rows = List.filled(block_tests, List<u64>())
  for group in by_area.chunks(64) {
    var square = [u64(0); 64]
    square[..group.size].copy_from(group)
    transpose(edit square)
    for lane, word in square { rows[lane].push(word) }
  }

  rows.map(row => BitSet.of_words(row))
}

test "an insertion's witnesses are its neighbors, within its file" {
  (at, lines, start, end) = each((3, 9, 2, 4), (0, 9, 0, 1), (9, 9, 8, 9), (0, 0, 0, 0))
  area = Area { file: 0, removed: Span.empty_at(at), inserted: Span { start: at, end: at + 1 } }
  expect witness_lines(area, lines) == Span { start, end }
}
