// The command line. This module opens the files, and turns failures into messages and exit codes.
import cli
import io
import system
import ./carry
import ./carry_report
import ./edit_file { read_edit_file }
import ./pack
import ./show
import ./map_file
import ./refresh
import ./refresh_report
import ./relay
import ./damage { Damage }
import ./rerun { read_rerun }
import ./suite { Suite }
import ./syntax { Mistake, RunTime }

// Carries recorded test coverage across source edits, and picks tests for the changed lines.
type Command =
  | pack(listing: cli.File, PackOptions)  // make a map from a listing of recorded coverage
  | show(map: cli.File)  // print a map as a listing
  | carry(map: cli.File, edits: cli.File, CarryOptions)  // update a map, and pick tests
  | refresh(map: cli.File, listing: cli.File, RefreshOptions)  // put rerun tests into a map

data PackOptions {
  out: cli.File,  // where to save the map
}

data CarryOptions {
  budget: RunTime,           // how long the chosen tests may take in all, such as 90m
  first: List<cli.AnyText>,  // a test to pick first, if it fits and adds a changed area
  out: cli.File?,            // where to save the updated map
}

data RefreshOptions {
  out: cli.File?,  // where to save the refreshed map
}

Command is cli.Cli
PackOptions is cli.Cli { out as "-o --out MAP" }

CarryOptions is cli.Cli {
  budget as "-b --budget TIME", first as "--first NAME", out as "-o --out MAP"
}

RefreshOptions is cli.Cli { out as "-o --out MAP" }

// An input whose contents are wrong. The message says where.
data BadInput { message: Text }

// An option that's wrong for these inputs.
data BadOption { message: Text }

// Runs `work`, and puts the file's name in any complaint about a text file's lines.
fn blaming_text<T, E>(file: cli.File, work: fn() -> T fails E | Mistake) -> T {
  work() catch Mistake(mistake) {
    fail BadInput { message: "{file.text()}:{mistake.line_number}: {mistake.message}" }
  }
}

// Does the same for damage to a map.
fn blaming_map<E>(file: cli.File, work: fn() fails E | Damage) {
  work() catch Damage(damage) { fail BadInput { message: "{file.text()}: {damage.message}" } }
}

// Recorded coverage is slow to make again, so an input is never replaced.
fn refuse_overwriting(input: cli.File, out: cli.File) {
  if io.is_same_file(input.path(), out.path()) {
    fail BadOption { message: "--out can't be one of the inputs" }
  }
}

// Returns the indexes of the tests that `--first` names, in the order given.
fn find_named(tests: Suite, names: [cli.AnyText]) -> List<Size> {
  if names.is_empty() { return [] }
  places = tests.places()
  var named = Set<Size>()
  for name in names.map(given => given.text()) {
    place = places.get(name)
      else fail BadOption { message: "--first: the map has no test `{name}`" }
    if named.has(place) {
      fail BadOption { message: "--first: `{name}` is given twice" }
    }

    named.add(place)
  }

  named.keys()
}

fn pack_listing(listing_file: cli.File, out: cli.File) {
  refuse_overwriting(listing_file, out)
  blaming_text(listing_file, () => pack.pack(listing_file.path(), out.path()))
}

fn show_map(file: cli.File) {
  blaming_map(file, () => show.show(map_file.open(file.path())))
}

fn carry_map(file: cli.File, edits_file: cli.File, options: CarryOptions) {
  blaming_map(file, () => {
    map = map_file.open(file.path())
    named = find_named(map.tests, options.first)
    edits = blaming_text(edits_file, () => read_edit_file(edits_file.path(), map))
    if options.out is some(out) {
      refuse_overwriting(file, out)
      refuse_overwriting(edits_file, out)
    }

    var touched = carry.carry(map, edits, options.out?.path())

    // This comes last, so that a run that fails prints no selection.
    io.with_stdout(
      print => carry_report.report(
        map.sources,
        map.tests,
        replace(edit touched, []),
        edits.revision,
        options.budget,
        named,
        print,
        message => io.print_error("covmap: {message}"),
      )
    )
  })
}

fn refresh_map(file: cli.File, listing_file: cli.File, options: RefreshOptions) {
  blaming_map(file, () => {
    map = map_file.open(file.path())
    rerun = blaming_text(listing_file, () => read_rerun(listing_file.path(), map))
    if options.out is some(out) {
      refuse_overwriting(file, out)
      refuse_overwriting(listing_file, out)
    }

    counted = refresh.refresh(map, rerun, options.out?.path())
    io.with_stdout(print => refresh_report.report(map.sources, rerun, counted, print))
  })
}

fn run(command: Command) {
  match command {
    :pack(listing_file, options) => pack_listing(listing_file, options.out)
    :show(map) => show_map(map)
    :carry(map, edits_file, options) => carry_map(map, edits_file, options)
    :refresh(map, listing_file, options) => refresh_map(map, listing_file, options)
  }
}

fn main() -> u8 {
  command = cli.read<Command>("covmap") catch e { return cli.report(e) }
  run(command) catch failure {
    return match failure {
      BadInput(bad) => io.report(1, "covmap: {system.unquoted_line(bad.message)}")
      BadOption(bad) => cli.report(cli.invalid("covmap", system.unquoted_line(bad.message)))
      relay.Stopped(_) => io.report(2, "covmap: the work was stopped")
      io.Error(e) => io.report(2, "covmap: {e}")
    }
  }

  0
}
