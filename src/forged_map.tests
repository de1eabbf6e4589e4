// Makes maps whose pages match their checksums, but whose rows may not fit their files.
import io
import ./map_file { Contents, Destination, MapFile }
import ./pack { pack }
import ./spans { Lines }

// Saves a map's pages as they are, under an index that gives its files these numbers of lines.
pub fn save_resized(path: Path, map: MapFile, lines: [Lines]) {
  map_file.save(Destination { path }, (edit draft, add) => {
    for number, band in map.bands { draft.copy_pages(number, map, band.pages, add) }
    (paths, band_sizes) = (map.sources.paths.text, map.bands.map(band => band.tests))
    Contents { paths, lines, tests: map.tests, band_sizes, version: map.version }
  })
}

// Returns a map in which the test `t` ran line 5 of the file `a`, which has 4 lines.
pub fn with_row_past_end() -> MapFile {
  io.save("listing", "file 5 a\ntest 1s t\nran 5 a\n")
  pack("listing", "longer")
  save_resized("forged", map_file.open("longer"), [4])
  map_file.open("forged")
}
