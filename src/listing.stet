// A map as text, which is how recorded coverage comes in and how a map is shown:
//
//   file 120 src/brake.c      a file and its number of lines. These all come first
//   test 90s cold start       a test and its running time
//   ran 1-10,15 src/brake.c   lines that the test above ran
import io
import ./map_file { BandSize, Contents, MapFile }
import ./pages { Coverage, CoverageBuilder, Slab, band_tests }
import ./runs
import ./sources { SourceFile, Sources }
import ./spans { Span }
import ./suite { Suite, Test }
import ./syntax { Entry }

// A band is held in memory to be packed or shown, so it ends early once its rows have this size.
const band_bytes = 4 << 20
const slab_bytes = 128 << 10

// Turns a listing into pages, keeping one band in memory.
pub type Packer {
  sources: Sources = Sources(),
  tests: Suite = Suite {},
  test_names: Set<Text> = Set(),
  band_sizes: List<BandSize> = [],
  band: List<Coverage> = [],
  current: CoverageBuilder = CoverageBuilder(),
}

pub fn Packer.new() -> Packer { Packer {} }

pub fn Packer.add(edit self, entry: Entry, add_slab: fn(Size, Slab) fails io.Error) {
  match entry.keyword {
    "file" => @add_file(entry)
    "test" => @add_test(entry, add_slab)
    "ran" => @add_lines(entry)
    else => fail entry.mistake("expected file, test or ran, but found {entry.keyword}")
  }
}

pub fn Packer.finish(edit self, add_slab: fn(Size, Slab) fails io.Error) -> Contents {
  if @tests.count() > 0 {
    @band.push(@current.finish())
    @write_band(add_slab)
  }

  Contents {
    paths: @sources.paths.text,
    lines: @sources.lines,
    tests: @tests,
    band_sizes: @band_sizes,
  }
}

fn Packer.add_file(edit self, entry: Entry) {
  if @tests.count() > 0 {
    fail entry.mistake("every file has to come before the first test")
  }

  file = SourceFile { path: entry.new_name(), lines: entry.line_count() }
  @sources.add(file) catch refusal { fail entry.mistake(refusal.text()) }
}

fn Packer.add_test(edit self, entry: Entry, add_slab: fn(Size, Slab) fails io.Error) {
  added = Test { name: entry.new_name(), time: entry.run_time() }
  if not @test_names.add(added.name) {
    fail entry.mistake("there's already a test named {added.name}")
  }

  if @tests.count() > 0 { @band.push(@current.finish()) }
  if @band.size == band_tests or @band.sum(coverage => coverage.size()) >= band_bytes {
    @write_band(add_slab)
  }

  @tests.add(added)
}

fn Packer.add_lines(edit self, entry: Entry) {
  if @tests.count() == 0 { fail entry.mistake("`ran` has to come after a test") }
  file = @sources.find(entry.name) else fail entry.mistake("there's no file named {entry.name}")
  lines = @sources.lines[file]
  var loose = List<u32>()
  entry.each_span(span => {
    if span.end > lines {
      fail entry.mistake("{entry.name} has no line {span.end}, since it has {lines}")
    }

    loose.extend([u32(span.start), u32(span.end)])
  })

  @current.add(file, runs.united(loose))
}

fn Packer.write_band(edit self, add_slab: fn(Size, Slab) fails io.Error) {
  pages.each_slab(@band, slab_bytes, slab => add_slab(@band_sizes.size, slab))
  @band_sizes.push(@band.size)
  @band.clear()
}

// Writes the listing that packs into this map.
pub fn show(map: MapFile, print: fn([u8]) fails io.Error) {
  (paths, lines) = (map.sources.paths, map.sources.lines)
  for file, count in lines { print("file {count} {paths.get(file)}\n") }
  parts = map.parts(slab_bytes, _ => true)
  var first_test: Size = 0
  for number, band in map.bands {
    var texts = List<Text>.filled(band.tests, "")
    for part in parts.filter(part => part.band == number) {
      slab = map.read(part, _ => true)
      for page in slab.pages {
        slab.each_segment(page, band.tests, lines.size, (lane, segment) => {
          segment.each_row(slab.bytes, (file, _, row) => {
            var separator = "ran "
            row.each_run(slab.bytes, lines[file], (start, end) => {
              texts[lane].add("{separator}{Span { start, end }}")
              separator = ","
            })

            texts[lane].add(" {paths.get(file)}\n")
          })
        })
      }
    }

    for lane, text in texts {
      shown = first_test + lane
      print("test {map.tests.times[shown]} {map.tests.names.get(shown)}\n")
      print(text)
    }

    first_test += band.tests
  }
}
