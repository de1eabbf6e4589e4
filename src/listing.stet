// Reads a listing, which is how recorded coverage comes in:
//
//   file 120 src/brake.c      a file and its number of lines. These all come first
//   test 90s cold start       a test and its running time
//   ran 1-10,15 src/brake.c   lines that the test above ran
//
// Those may be between `version` and `end` (frame.stet). A listing that refreshes a map may also
// have lines such as `retire track day` among its files.
//
// After the files, the listing is cut into pieces, which are read on all cores. A piece has the
// tests whose `test` lines start in it, with all their `ran` lines.
import cores
import io
import ./buffers { Edges }
import ./frame { Frame }
import ./line_reader { LineReader }
import ./pages { Coverage, CoverageBuilder }
import ./relay { Relay }
import ./runs { Shape }
import ./scan
import ./sources { SourceFile, Sources }
import ./spans { Lines, Span }
import ./suite { Test }
import ./syntax { Entry, Line, Mistake, Name }

pub const usual_piece_bytes = 1 << 20

// The other cores need enough work to last while a band is written and synced.
const pieces_per_core = 5

// The map that a listing is to refresh, and so has to fit. `tests` has each one's place.
pub data Target { version: Name?, sources: read Sources, tests: read Map<Text, Size> }

// A listing's files, and the place that each has in the map.
pub data Declared { sources: Sources = Sources(), places: List<Size> = [] }

// A listing that has been read up to its first test. It's a rerun if it has a `target`.
pub type Listing {
  pub readonly frame: Frame,
  pub readonly files: Declared,
  pub readonly retired: Set<Text>,
  target: Target?,
  reader: LineReader,
  piece_bytes: Size,
}

pub fn Listing.open(file: io.File, piece_bytes: Size, target: Target? = none) -> Listing {
  var reader = LineReader.open(file), files = Declared {}, retired = Set<Text>()
  var frame = Frame.open_for(target?.version, :listing, edit reader)
  while reader.has_line() and not is_test(reader.line()) {
    frame.read_line(edit reader, line => {
      if line.keyword == "retire" and target is some(map) { return map.retire(line, edit retired) }
      entry = line.entry()
      match entry.keyword {
        "file" => files.add(entry, target)
        "ran" => fail entry.mistake("`ran` has to come after a test")
        else => fail unknown_keyword(entry, target)
      }
    })
  }

  if not reader.has_line() {
    frame.finish(reader)
    if files.sources.count() == 0 and retired.is_empty() {
      message = "the listing has no files and no tests, so it may be cut short"
      fail Mistake { line_number: reader.last_line_number(), message }
    }
  }

  Listing { frame, files, retired, target, reader, piece_bytes }
}

fn Declared.add(edit self, entry: Entry, target: Target?) {
  added = SourceFile { path: entry.new_name(), lines: entry.line_count() }
  place = if target is some(map) { map.place_of(added, entry) } else { @sources.count() }
  @sources.add(added) catch refusal { fail entry.mistake(refusal.text()) }
  @places.push(place)
}

fn Target.place_of(self, file: SourceFile, entry: Entry) -> Size {
  place = @sources.find(file.path) else fail entry.mistake("the map has no file named {file.path}")
  lines = @sources.lines[place]
  if lines != file.lines {
    fail entry.mistake(
      "{file.path} has {lines.with_noun("line", "lines")} in the map, not {file.lines}"
    )
  }

  place
}

const name_after_retire = "a name after `retire`"

fn Target.retire(self, line: Line, edit retired: Set<Text>) {
  name = line.name(name_after_retire)
  if not @tests.has(name) { fail line.mistake("the map has no test named {name}") }
  if not retired.add(name) { fail line.mistake("{name} is already retired") }
}

// A piece's lines are numbered from its first test's. If it has a mistake, it stops there, and its
// last test may have no coverage.
pub type Piece {
  tests: List<(Size, Test)> = [],
  coverages: List<Coverage> = [],
  lines: Size = 0,
  mistake: Mistake? = none,
}

pub locked port Pieces = Relay<Piece>

pub fn new_relay() -> Relay<Piece> { relay.new(pieces_per_core * cores.count(), Piece {}) }

// Returns what `consume` does, while the other cores read pieces for its call of `each_test`. That
// may thus be inside a save. A pipe is left to `each_test` alone.
pub fn Listing.read_ahead<T: Copy + Owned, E: Copy>(
  self,
  consume: concurrent fn() -> T fails E | io.Error,
) -> T {
  relay.run(
    Pieces,
    max((@reader.size else 0) - @reader.position(), 0).ceil_div(@piece_bytes),
    () => {
      var parser = Parser { reader: LineReader(@reader.file, @reader.size), frame: @frame }
      relay.each_job(Pieces, (job, edit piece) => { piece = parser.read_cut(self, job) })
    },
    consume,
  )
}

// Visits the tests in order, and fails at the first mistake.
pub fn Listing.each_test(self, visit: fn(Test, take Coverage) fails io.Error) {
  var parser = Parser { reader: @reader, frame: @frame }
  var joiner = Joiner { lines: @reader.lines, retired: @retired }
  if @reader.size is not none {
    return relay.each_result(
      Pieces,
      (job, edit piece) => { piece = parser.read_cut(self, job) },
      (edit piece) => joiner.add(replace(edit piece, Piece {}), visit),
    )
  }

  while parser.reader.has_line() {
    joiner.add(parser.read_piece(self, parser.reader.position() + @piece_bytes), visit)
  }
}

// Takes the pieces in order, and so knows their lines' numbers and the names that came before.
type Joiner { lines: Size, retired: read Set<Text>, test_names: Set<Text> = Set() }

fn Joiner.add(edit self, take piece: Piece, visit: fn(Test, take Coverage) fails io.Error) {
  for (line, added) in piece.tests {
    line_number = @lines + line
    if @retired.has(added.name) {
      fail Mistake {
        line_number,
        message: "{added.name} is retired, so it can't have a `test` line",
      }
    }

    if not @test_names.add(added.name) {
      fail Mistake { line_number, message: "there's already a test named {added.name}" }
    }
  }

  if piece.mistake is some(mistake) {
    fail Mistake { ..mistake, line_number: @lines + mistake.line_number }
  }

  @lines += piece.lines
  for nth, coverage in take piece.coverages { visit(piece.tests[nth].1, coverage) }
}

// The line may still have a mistake in it.
fn is_test(line: [u8]) -> Bool {
  line.trim_start().strip_prefix("test") is some(rest) and rest.first() is some(' ' | '\t')
}

fn unknown_keyword(entry: Entry, target: Target?) -> Mistake {
  first = if target is none { "file" } else { "file, retire" }
  entry.mistake("expected {first}, test or ran, but found {entry.keyword}")
}

// A `ran` line that's being read the fast way, and the position after it.
data Usual { file: Size = 0, edges: Edges = Edges {}, shape: Shape = Shape {}, end: Size = 0 }

// `usual` is scratch space. `next_file` is a guess, since `ran` lines tend to follow the files'
// order.
type Parser {
  reader: LineReader,
  frame: Frame,
  coverage: CoverageBuilder = CoverageBuilder(),
  usual: List<Usual> = List.filled(16, Usual {}),
  next_file: Size = 0,
}

// The first piece starts at the first test, and the others wherever they happen to.
fn Parser.read_cut(edit self, listing: Listing, number: Size) -> Piece {
  start = listing.reader.position() + number * listing.piece_bytes
  limit = start + listing.piece_bytes
  if number == 0 { @reader.jump(start) } else { @reader.seek(start, limit) }
  while @reader.position() < limit and @reader.has_line() and not is_test(@reader.line()) {
    @reader.skip_line()
  }

  @read_piece(listing, limit)
}

// Reads the tests that start before `limit`.
fn Parser.read_piece(edit self, listing: Listing, limit: Int) -> Piece {
  var piece = Piece {}
  @reader.restart_count()
  while @reader.position() < limit and @reader.has_line() {
    @read_test(listing, edit piece) catch Mistake(mistake) {
      piece.mistake = mistake
      @coverage = CoverageBuilder()
      break
    }
  }

  piece.lines = @reader.lines
  piece
}

// The last test takes the rest of the listing with it, so that's where a cut is noticed.
fn Parser.read_test(edit self, listing: Listing, edit piece: Piece) {
  @frame.read_line(edit @reader, line => {
    entry = line.entry()
    piece.tests.push((line.number, Test { name: entry.new_name(), time: entry.run_time() }))
  })

  while @reader.has_line() {
    if @read_usual_lines(listing.files) > 0 { continue }
    if is_test(@reader.line()) { break }
    @frame.read_line(edit @reader, line => listing.read_plainly(line, edit @coverage))
  }

  if not @reader.has_line() { @frame.finish(@reader) }
  piece.coverages.push(@coverage.finish())
}

// The plain way to read one of a test's lines.
fn Listing.read_plainly(self, line: Line, edit coverage: CoverageBuilder) {
  if line.keyword == "retire" and @target is not none {
    line.check_has_rest(name_after_retire)
    fail line.mistake("every `retire` has to come before the first test")
  }

  entry = line.entry()
  match entry.keyword {
    "ran" => @files.add_row(entry, edit coverage)
    "file" => fail entry.mistake("every file has to come before the first test")
    else => fail unknown_keyword(entry, @target)
  }
}

fn Declared.add_row(self, entry: Entry, edit coverage: CoverageBuilder) {
  file = @sources.find(entry.name) else fail entry.mistake("there's no file named {entry.name}")
  lines = @sources.lines[file]
  var loose = List<Span>()
  entry.each_span(span => {
    if span.end > lines {
      fail entry.mistake("{entry.name} has no line {span.end}, since it has {lines}")
    }

    loose.push(span)
  })

  coverage.add(@places[file], runs.united(loose))
}

// The fast way. It reads a few of the lines in hand, while they're sound `ran` lines with single
// spaces, and returns how many were. Each stage takes all of them, so that none waits for the last.
simd fn Parser.read_usual_lines(edit self, files: Declared) -> Size {
  sources = files.sources
  var at = @reader.at, count: Size = 0
  for edit line in @usual {
    if not @reader.lines_from(at).starts_with("ran ") { break }
    end = scan.find_spans(@reader.bytes, at + 4, edit line.edges) else break
    if @reader.bytes[end] != ' ' { break }
    (file, name_size) = find_file(@reader.lines_from(end + 1), sources, @next_file) else break
    (at, count, @next_file) = (end + 1 + name_size, count + 1, file + 1)
    (line.file, line.end) = (file, at)
  }

  for edit line in @usual[..count] { scan.convert(edit line.edges) }
  for edit line in @usual[..count] { line.shape = Shape.of(line.edges) }
  for nth, line in @usual[..count] {
    (edges, lines, place) = (line.edges.items(), sources.lines[line.file], files.places[line.file])
    if line.shape.rises_gently() and edges[edges.size - 1] <= lines {
      @coverage.add_shaped(place, line.edges, line.shape)
    } else {
      @coverage.add(place, runs.united(checked_spans(edges, lines) else return nth))
    }

    @reader.skip_to(line.end)
  }

  count
}

// Returns none unless each span has lines, and they're all in the file.
fn checked_spans(edges: [u32], lines: Lines) -> List<Span>? {
  if not edges.chunks(2).all(pair => pair[0] < pair[1] <= lines) { return none }
  edges.chunks(2).map(pair => Span { start: pair[0], end: pair[1] })
}

// Returns the file whose path is the rest of a line, and the size of that with the line's ending.
inline fn find_file(rest: [u8], sources: Sources, guess: Size) -> (Size, Size)? {
  if guess < sources.count() and rest.starts_with(sources.paths.line(guess)) {
    return (guess, sources.paths.line(guess).size)
  }

  path = rest.cut('\n').0
  (try sources.find(path.strip_suffix("\r") else path), path.size + 1)
}
