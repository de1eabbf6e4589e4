# covmap
Carries recorded test coverage across source edits, picks the tests to rerun within a time budget, and takes in what they record.

Build it with `stet build -o tmp/covmap`, and then:

    tmp/covmap pack example/coverage.txt --out tmp/old.map
    tmp/covmap carry tmp/old.map example/edits.txt --budget 5m --out tmp/new.map
    # Rerun the chosen tests, and list what they ran, as in example/rerun.txt.
    tmp/covmap refresh tmp/new.map example/rerun.txt --out tmp/fresh.map
    tmp/covmap show tmp/fresh.map

`pack` turns a listing of coverage into a map, which has a bit for each line and test, and `show` turns it back. Here the listing begins with `version release 4.1`, and the edits are `from release 4.1` and `to release 4.2`. `carry` saves the updated map as release 4.2, unless you leave out `--out`, and prints:

    run 30s sensor fault
      touches src/brake.c: removed 10-12, inserted 10-14
      beside src/wheel.c: inserted 41-42
    run 90s cold start
      touches src/brake.c: removed 95
    unchecked src/brake.c: removed 45
      over budget: the quickest test takes 7200s: track day
    unchecked src/traction.c: inserted 1-25
      no test touches it
    tests: 2 of 3, taking 120s of the 300s budget
    changed areas: 5, with 2 unchecked
    new lines: 32, with no recorded coverage

Carrying the new map across the same edits again is refused:

    covmap: example/edits.txt:1: the map's version is `release 4.2`, but the edits are from `release 4.1`

A *changed area* is a stretch of removed and inserted lines with no surviving line between them. A test *touches* it if it ran one of the removed lines. If nothing was removed, a test that ran a line *beside* the insertion counts instead. Each pick is the test that adds the most areas for its time and still fits, and is printed with the areas that it adds.

To put a trusted test at the head of the run, name it with `--first`. With `--budget 3h --first "track day"`, the report above begins:

    run 7200s track day
      touches src/brake.c: removed 10-12, inserted 10-14
      touches src/brake.c: removed 45
    run 30s sensor fault
      beside src/wheel.c: inserted 41-42

`--first` may be given several times. The named tests are picked in that order, whatever their rank, and the selection goes on from there. The option is for one run, and doesn't change the saved map. It takes a test's whole name, exactly. A name that the map lacks, or that's given twice, is a wrong option, so there's no report and nothing is saved.

**A named test still has to fit in the time that's left, and to add a changed area.** If it doesn't, it's passed over, the run goes on, and standard error says why:

    covmap: --first: `track day` wasn't picked: it takes 7200s, with 300s of the budget left

A carried map has no coverage for its new lines. So once tests have been rerun on release 4.2, `refresh` puts what they recorded into the map, which is then ready to be carried to the next release. Here it also adds a test and retires one, and prints:

    retired track day
    replaced sensor fault
    added traction
    lost src/brake.c: 23-60
    tests: 1 replaced, 1 added, 1 retired, 1 kept
    covered lines: 103 of 167, with 30 gained and 38 lost

A line is *covered* if any test in the map ran it. It's *lost* if it was covered and no longer is, and *gained* the other way round. Leave out `--out` to see the same report before anything is saved.

If `show` finds damage or can't read the map, it prints nothing or finishes with a line that begins `incomplete listing:`. Either way, `pack` and `refresh` refuse its output. **But if `show` is killed, or its output can't be written, only a version reveals it.**

The exit code is 0 even if changes are unchecked or lines are lost, 1 for a mistake in an input, an input for the wrong version or a damaged map, and 2 for a wrong option or a file that can't be read or written.

## Inputs
Lines are numbered from 1, and a name runs to the end of its line. Blank lines and lines that start with `#` are skipped. A line ends in LF or CR LF, and a comment with a CR inside it is refused, since it may be hiding other lines. A listing has to have at least one `file`, `test` or `retire` line.

| In a listing | Means |
|-|-|
| `version release 4.1` | The version that was tested. It's optional, and comes first |
| `file 100 src/brake.c` | A file and its number of lines. All files come before the tests |
| `retire track day` | A test to take out of the map. It's only for `refresh`, and comes before the tests |
| `test 90s cold start` | A test and its running time |
| `ran 1-20,60 src/brake.c` | Lines that the test above ran |
| `end` | The last line of a listing that has a `version` |

| In an edit list | Means |
|-|-|
| `from release 4.1` | The version before the edits. It comes first, and is optional unless the map has a version |
| `remove 10-12,45 src/brake.c` | Lines that are gone, numbered as in the **old** file |
| `insert 10-14 src/brake.c` | Lines that are new, numbered as in the **new** file |
| `create 25 src/traction.c` | A new file and its number of lines |
| `unchanged` | Nothing changed. It stands alone, in place of the edits. It's a mistake twice, or in a list that has an edit |
| `to release 4.2` | The version after the edits, and the last line of a list that has a `from` |

Those are the numbers on the two sides of a diff, so a modified line is both removed and inserted. The order of the edits doesn't matter.

A list with no edits is refused, unless it has `unchanged`, or its `from` and `to` are the same. **But a list that lacks only some of its edits can't be noticed.** So a script must print `to` only if its diff tool succeeded, and the same goes for `unchanged`.

### Refreshing
- The listing's `file` lines may be any of the map's files, in any order, with the map's numbers of lines. A `ran` line needs its file declared. The map's files never change.
- A test that the map has keeps its place. Its time and **all** its coverage are replaced, even in files that the listing doesn't declare. Other tests are added at the end, and those that the listing doesn't name are kept.
- The report has a line for each undeclared file that a replaced test had run, even if other tests still cover it. These come in the map's order, before any `lost` line, and don't count retired or kept tests:

      dropped src/wheel.c: 1 of the replaced tests ran it, but the listing doesn't declare it

- It's a mistake to retire a test that the map lacks, to retire it twice, or to give it a `test` line too.

### Versions
**Without versions, a wrong or cut-short input can't be noticed.** Edits for another version are accepted if they happen to fit, and move bits to the wrong lines. A half-written input passes for a whole one. With versions:
- A map takes only an edit list whose `from` is exactly its version, and the carried map has the `to` name. The two may be the same only in a list with no edits.
- It's refreshed only from a listing of exactly its version, and keeps that version.
- An input is refused unless it finishes with `end` or `to`, and that line's ending. Blank lines and comments may still come before the first line and after the last.
- `show` prints `version` first and `end` last, so what it prints packs again.

A map with no version, which includes any that was saved before there were versions, takes an edit list or a listing of any version, or of none, if it fits. Refreshing leaves it with none. To give it a version, carry it with `--out` across a list that has `from` and `to`, with `unchanged` between them if there are no edits.

## Speed
A map is stored in pages, each for a band of up to 256 tests and a group of 32 files. In a page, a test has a row for each file that it ran, with its bits packed as runs (src/runs.stet).

`carry` unpacks only the edited files' rows, into blocks of 64 lines by 64 tests. An edit moves every test's bits alike, so each test is a vector lane as a block is compacted and expanded (src/blocks.stet). The other pages are checked and copied, or not read at all if there's no `--out`. All the commands use every core, and AVX-512 or AVX2 where the processor has it.

`refresh` holds the listing's rows in memory, packed. It unpacks the map a few files at a time to count their lines (src/tally.stet). With `--out` it then reads the map again, and copies the kept tests' rows.

`slow/cycle.py` times a release cycle of 5 million lines in 10,000 files, and 5,000 tests. Its listing has 350 MB, and its map 57 MB. On four cores, with the files in the system's cache:

| Step | Time | Memory |
|-|-|-|
| `pack` | 70 ms | 14 MB |
| `carry --out`, for a release of 20,000 changed areas | 50 ms | 17 MB |
| `carry`, for a commit of 200 changed areas | 3 ms | 6 MB |
| The same with `--out` | 20 ms | 10 MB |
| `show`, to a file | 77 ms | 13 MB |

Refreshing 500 of those tests was timed on a slower machine, where `show` and then `pack` take about 300 ms. It takes 83 ms and 19 MB, or 145 ms and 26 MB with `--out`. It's only about as quick as those two if the map has very little coverage, a million files, or all its lines in one file. A map in the first format is unpacked twice to save it.

`pack` and `refresh` use one core for a listing that comes through a pipe, which takes `pack` 0.4 s here. Very long files take more memory to carry (78 MB for a few of 200,000 lines), and coverage that has no runs to speak of gains little from being packed. A removal takes time for each of its lines, however briefly it's written: removing 4 billion takes 4 s with one test, and 14 s with 128.

## What's proved, and what's tested
The proofs are about the tuned code itself, for every input. It isn't proved that the program never panics or always finishes. The longer proofs are in src/proofs/.

**Each proof covers one step of a command.** Reading the inputs, handing each step the right data, printing and saving are only tested. So is that a sound input is accepted.

### Proved
A *row* is one test's coverage of one file.

**The changed areas** (`EditList.finish` and `no_line_is_lost`, in src/edits.stet). If an edit list is accepted:
- Each line that it removes or inserts is in exactly one area, and no other line is in any.
- Those lines exist, and every surviving line has a place within its new file.

**Versions** (`read_edit_file` in src/edit_file.stet, `carry` in src/carry.stet, `read_rerun` in src/rerun.stet, and `refresh` in src/refresh.stet). A map with a version:
- is carried only if the edit list's `from` is that version, and the list has a `to`.
- is refreshed only from a listing whose `version` is the same.

**No edits** (`read_edit_file` and `carry`). A list that changes no line and creates no file is carried only if it has `unchanged`, or its `from` and `to` are the same. That holds because it's checked on every call. Recognizing those lines is only tested.

**Carrying a row** (`Plan.new` in src/plan.stet, and `Batch.run`, `keeps_bits` and `finds_tests` in src/batch.stet), including the SIMD compaction, expansion and transposes:
- Every surviving line keeps exactly its recorded bit. The nth old line that isn't removed becomes the nth new line that isn't inserted.
- No new line is covered.
- The test touches an area if it ran one of the removed lines, or, where none was removed, a line beside the insertion. It touches no other area.

**Storing a row** (`put`, `reads_back` and `Row.unpack`, in src/runs.stet):
- A row that's packed reads back the same.
- Even from damaged bytes, a row that's unpacked has its lines in order, and none past the end of its file.

**The selection** (src/select.stet and src/area_set.stet), given each test's time and the areas that it touches:
- The picks' times add up to no more than the budget.
- Each pick touches an area that no earlier pick touches.
- The tests that `--first` names get their turns before any other, in the order given. Each is picked unless it adds no area or doesn't fit in the time that's left, and then the reason given is true.
- Each later pick adds the most areas for its time, among the tests that still fit.
- The unchecked areas are exactly those that no pick touches. Every other area is listed under the first pick that touches it.
- An unchecked area is "over budget" if any test touches it, and otherwise "no test touches it". None of the tests that touch it fits in the time that's left, and the one shown is the quickest.

**A refresh's lost lines** (`LineSet`, `compare` and `count_lines`, in src/line_set.stet). For one file, given its rows in the kept tests, in the replaced and retired ones, and in the listing:
- The lost lines are exactly those that were covered and no longer are. The gained and the covered lines are exact too.
- Each of those is counted correctly.

### Only tested
- Carrying a whole map (src/carry.stet): finding each row, giving it its own file's edits, crediting its areas to the right test, and saving the new rows and version with the rows that weren't edited. Maps are compared with those of a line-by-line version (src/model.tests), on made-up projects. test/large.py does that for two million lines.
- After a refresh, each listed test has exactly the listing's lines and time, and every kept test has its old ones. Maps of both formats are refreshed and compared with the line-by-line version's, also in test/large.py.
- Sorting a refresh's rows by file and by kind of test, and adding up the files' counts (src/tally.stet).
- The `dropped` lines name exactly the undeclared files in which a replaced test loses coverage. They're compared with the line-by-line version's, and with what differs between the saved maps.
- Finding the tests that `--first` names, refusing a wrong name, and printing why a test was passed over. Saved maps are compared with and without `--first`, byte for byte.
- Printing the reports. Whole reports are compared with the line-by-line version's.
- Reading listings and edit lists, merging a test's `ran` lines into rows, and `show`. The fast reader of listings gives the plain reader's map or its first mistake, wherever the listing is cut into pieces.
- A listing with a version, or an edit list for a map with one, is refused wherever it's cut, and the map at `--out` stays. Samples are cut at every byte, in a file and through a pipe.
- What `show` prints of a damaged or unreadable map is refused as a listing. Maps of both formats are changed at a random bit and cut, and each read is made to fail. The second is also given bad rows under good checksums.
- Maps that were saved earlier still open, going by a sample of each format in example/.
- Inputs are never replaced, and a new map is saved whole or not at all through kills, power losses and disk failures.

### Checked as it runs
Each page of a map is checked against its checksum whenever it's read, and so is the index, which holds the version's name and also has to match the file's size.
