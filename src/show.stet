// Prints a map as a listing (see pack.stet).
import io
import ./map_file { MapFile }
import ./spans { Span }

const slab_bytes = 128 << 10

// Writes the listing that packs into this map.
pub fn show(map: MapFile, print: fn([u8]) fails io.Error) {
  (paths, lines) = (map.sources.paths, map.sources.lines)
  for file, count in lines { print("file {count} {paths.get(file)}\n") }
  parts = map.parts(slab_bytes, _ => true)
  var first_test: Size = 0
  for number, band in map.bands {
    var texts = List<Text>.filled(band.tests, "")
    for part in parts.filter(part => part.band == number) {
      slab = map.read(part, _ => true)
      for page in slab.pages {
        slab.each_segment(page, band.tests, lines.size, (lane, segment) => {
          segment.each_row(slab.bytes, (file, _, row) => {
            var separator = "ran "
            row.each_run(slab.bytes, lines[file], (start, end) => {
              texts[lane].add("{separator}{Span { start, end }}")
              separator = ","
            })

            texts[lane].add(" {paths.get(file)}\n")
          })
        })
      }
    }

    for lane, text in texts {
      shown = first_test + lane
      print("test {map.tests.times[shown]} {map.tests.names.get(shown)}\n")
      print(text)
    }

    first_test += band.tests
  }
}
