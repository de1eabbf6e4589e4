# covmap
covmap is a command for a release team whose tests are too slow to rerun after every change. It keeps a *map* of the source lines that each test ran. When the source is edited, it moves that coverage to the lines' new places, picks the tests to rerun within a time budget, and lists the changes that those tests leave unchecked. Afterwards it takes in what the rerun tests recorded, so that the map is ready for the next release.

It doesn't run tests or read source code. Your own scripts give it the coverage and the edits, as text.

## How to run a release
This example goes from release 4.1 to release 4.2, and its inputs are in example/. First build the program, from the top of the project:

    stet build -o tmp/covmap

### 1. Pack the recorded coverage
A *listing* gives the source files with their numbers of lines, and then each test with its running time and the lines that it ran. This is example/coverage.txt:

    version release 4.1

    file 100 src/brake.c
    file 40 src/wheel.c

    test 90s cold start
    ran 1-20,60-100 src/brake.c
    ran 1-5 src/wheel.c

    test 30s sensor fault
    ran 10,70 src/brake.c
    ran 30-40 src/wheel.c

    test 2h track day
    ran 1-90 src/brake.c

    end

`pack` turns the listing into a map, and prints nothing. You need it only for the first release.

    tmp/covmap pack example/coverage.txt --out tmp/old.map

### 2. Carry the map across the edits
An *edit list* gives the lines that were removed and inserted since then, and the new files. This is example/edits.txt:

    from release 4.1
    remove 10-12,45,95 src/brake.c
    insert 10-14 src/brake.c
    insert 41-42 src/wheel.c
    create 25 src/traction.c
    to release 4.2

`carry` saves the map for release 4.2, and picks tests that take no more than five minutes in all:

    tmp/covmap carry tmp/old.map example/edits.txt --budget 5m --out tmp/new.map

It prints the tests to run, and the changes that they leave unchecked:

    run 30s sensor fault
      touches src/brake.c: removed 10-12, inserted 10-14
      beside src/wheel.c: inserted 41-42
    run 90s cold start
      touches src/brake.c: removed 95
    unchecked src/brake.c: removed 45
      over budget: the quickest test takes 7200s: track day
    unchecked src/traction.c: inserted 1-25
      no test touches it
    tests: 2 of 3, taking 120s of the 300s budget
    changed areas: 5, with 2 unchecked
    new lines: 32, with no recorded coverage

A *changed area* is a stretch of one file's removed and inserted lines, with no surviving line between them. A test *touches* it if it ran one of the removed lines. If nothing was removed, a test that ran a line *beside* the insertion counts instead. Each pick is printed with the areas that it adds.

### 3. Rerun the tests
Run the chosen tests on release 4.2 with your own tools, and write a listing of what they ran. It may also add and retire tests. This is example/rerun.txt, in which the team reran `sensor fault`, added `traction` and retired `track day`:

    version release 4.2

    file 100 src/brake.c
    file 42 src/wheel.c
    file 25 src/traction.c
    retire track day

    test 35s sensor fault
    ran 10-14,71 src/brake.c
    ran 30-42 src/wheel.c

    test 20s traction
    ran 1-23 src/traction.c

    end

### 4. Refresh the map
A carried map has no coverage for its new lines. `refresh` puts the rerun tests into it:

    tmp/covmap refresh tmp/new.map example/rerun.txt --out tmp/fresh.map

It prints what became of the tests, and the lines that no test covers any more:

    retired track day
    replaced sensor fault
    added traction
    lost src/brake.c: 23-60
    tests: 1 replaced, 1 added, 1 retired, 1 kept
    covered lines: 103 of 167, with 30 gained and 38 lost

A line is *covered* if any test in the map ran it. It's *lost* if it was covered and no longer is, and *gained* the other way round.

**A test that isn't rerun and refreshed loses each modified line, so it may stop being picked for it.** Here `cold start` ran lines 10-12 of src/brake.c, but it has none of the lines 10-14 that replaced them. You can see that with `show`, which prints a map as a listing:

    tmp/covmap show tmp/fresh.map

The next release starts at step 2, with tmp/fresh.map.

## Formats, options and limits

### Commands and options
| Command | What it does |
|-|-|
| `pack LISTING --out MAP` | It makes a map from a listing. |
| `carry MAP EDITS --budget TIME` | It carries a map across the edits, and picks tests. It also takes `--out` and `--first`. |
| `refresh MAP LISTING` | It puts rerun tests into a map. It also takes `--out`. |
| `show MAP` | It prints a map as a listing. |

| Option | What it means |
|-|-|
| `-o`, `--out MAP` | The new map is saved here. **It replaces an existing file without asking,** but it can't be one of the inputs. Without it, `carry` and `refresh` print the same report and save nothing. |
| `-b`, `--budget TIME` | The chosen tests may take this long, such as `90s` or `1h30m`, when they're run one after another. |
| `--first NAME` | This test is picked before any other. See "Picking tests" below. |

| Exit code | What it means |
|-|-|
| 0 | The command worked, **even if changes are unchecked or lines are lost.** The team decides whether those stop a release. |
| 1 | An input has a mistake or is for the wrong version, or the map is damaged. |
| 2 | An option is wrong, or a file can't be read or written. |
| 102 | Memory ran out. |
| 141 | The output's reader has gone, as with `\| head`. |

### Listings and edit lists
Source lines are numbered from 1. A name runs to the end of its line, and is compared exactly. Names have to be unique, and in UTF-8 with no control characters.

Blank lines are skipped, and so are comments, which start with `#` and needn't be UTF-8. A line ends in LF or CR LF. A comment with a CR inside it is refused, since it may be hiding other lines.

| In a listing | What it means |
|-|-|
| `version release 4.1` | This version was tested. The line is optional, and comes first. |
| `file 100 src/brake.c` | A file has this many lines. All files come before the tests. |
| `retire track day` | A test is to be taken out of the map. The line is only for `refresh`, and comes before the tests. |
| `test 90s cold start` | A test takes this long to run. |
| `ran 1-20,60 src/brake.c` | The test above ran these lines. Its `ran` lines may overlap, and come in any order. |
| `end` | This is the last line of a listing that has a `version`. |

A listing has to have at least one `file`, `test` or `retire` line.

| In an edit list | What it means |
|-|-|
| `from release 4.1` | This is the version before the edits. The line comes first, and is optional unless the map has a version. |
| `remove 10-12,45 src/brake.c` | These lines are gone. They're numbered as in the **old** file. |
| `insert 10-14 src/brake.c` | These lines are new. They're numbered as in the **new** file. |
| `create 25 src/traction.c` | A new file has this many lines. |
| `unchanged` | Nothing changed. The line stands in place of the edits, so it's a mistake twice, or in a list that has an edit. |
| `to release 4.2` | This is the version after the edits, and the last line of a list that has a `from`. |

Those are the numbers on the two sides of a diff, so a modified line is both removed and inserted. The order of the edits doesn't matter. A list is refused if it names a line twice on one side, or a line or a file that doesn't exist.

A list with no edits is refused, unless it has `unchanged`, or its `from` and `to` are the same. **But a list that lacks only some of its edits can't be noticed.** So a script must print `to` only if its diff tool succeeded, and the same goes for `unchanged`.

### Versions
**Without versions, a wrong or cut-short input can't be noticed.** Edits for another version are accepted if they happen to fit, and move bits to the wrong lines. A half-written input passes for a whole one. With versions, these rules apply:
- A map takes only an edit list whose `from` is exactly its version, and the carried map has the `to` name. The two may be the same only in a list with no edits.
- It's refreshed only from a listing of exactly its version, and keeps that version.
- An input is refused unless it finishes with `end` or `to`, and that line's ending. Blank lines and comments may still come before the first line and after the last.
- `show` prints `version` first and `end` last, so what it prints packs again.

So carrying the example's tmp/new.map across the same edits again is refused:

    covmap: example/edits.txt:1: the map's version is `release 4.2`, but the edits are from `release 4.1`

A map with no version, which includes any that was saved before there were versions, takes an edit list or a listing of any version, or of none, if it fits. Refreshing leaves it with none. To give it a version, carry it with `--out` across a list that has `from` and `to`, with `unchanged` between them if there are no edits.

### Picking tests
Each pick is the test that adds the most changed areas for its time, among those that still fit. **That isn't always the best selection.** With a budget of 100s, a 1s test that touches one area is picked over a 100s test that touches all 99, and 98 are left "over budget".

An area counts once however large it is, and one line is enough to touch it. If an area removes lines, running a line beside them isn't enough, since a test can run an `if` and skip the body that changed. If it only inserts lines, the test must have run the line just before or just after them, in the same file. **Such a test may still miss the new lines,** which is why the report says "beside".

To put a trusted test at the head of the run, name it with `--first`. With `--budget 3h --first "track day"`, the example's report begins:

    run 7200s track day
      touches src/brake.c: removed 10-12, inserted 10-14
      touches src/brake.c: removed 45
    run 30s sensor fault
      beside src/wheel.c: inserted 41-42

`--first` may be given several times. The named tests are picked in that order, whatever their rank, and the selection goes on from there. The option is for one run, and doesn't change the saved map. It takes a test's whole name, exactly. A name that the map lacks, or that's given twice, is a wrong option, so there's no report and nothing is saved.

**A named test still has to fit in the time that's left, and to add a changed area.** If it doesn't, it's passed over, the run goes on, and standard error says why:

    covmap: --first: `track day` wasn't picked: it takes 7200s, with 300s of the budget left

### Refreshing
- The listing's `file` lines may be any of the map's files, in any order, with the map's numbers of lines. A `ran` line needs its file declared. The map's files never change.
- A test that the map has keeps its place. Its time and **all** its coverage are replaced, even in files that the listing doesn't declare. Other tests are added at the end, and those that the listing doesn't name are kept.
- The report has a line for each undeclared file that a replaced test had run, even if other tests still cover it. These come in the map's order, before any `lost` line, and don't count retired or kept tests:

      dropped src/wheel.c: 1 of the replaced tests ran it, but the listing doesn't declare it

- It's a mistake to retire a test that the map lacks, to retire it twice, or to give it a `test` line too.

### Renaming a file
In an edit list, a moved line or a renamed file is a removal and an insertion, so it loses its coverage. To rename a file and keep its coverage, change its path in what `show` prints, and pack that:

    tmp/covmap show tmp/fresh.map | sed 's| src/wheel\.c$| src/wheels.c|' | tmp/covmap pack /dev/stdin --out tmp/renamed.map

### Damaged and older maps
If `show` finds damage or can't read the map, it prints nothing or finishes with a line that begins `incomplete listing:`. Either way, `pack` and `refresh` refuse its output. **But if `show` is killed, or its output can't be written, only a version reveals it.**

A map in the first format, which begins with `COVMAP1`, still opens. Maps are saved only in the second, `COVMAP2`, which the first version of the program can't read.

### Limits and speed
A map's files can have at most 4,294,967,295 lines in all. Times are kept to the microsecond. A listing or an edit list may come through a pipe, but a map can't be read from one or saved to one.

These times are from one machine, with four cores and AVX-512, and with the files in the system's cache. All but the last two use the project that slow/cycle.py makes, which has 5 million lines in 10,000 files, and 5,000 tests. Its listing has 350 MB, and its map 57 MB. That script times the first seven.

| Step | Time | Memory |
|-|-|-|
| `pack` | 77 ms | 14 MB |
| `carry --out`, for a release of 20,000 changed areas | 58 ms | 18 MB |
| `carry`, for a commit of 200 changed areas | 4 ms | 6 MB |
| The same with `--out` | 21 ms | 10 MB |
| `refresh`, for 500 tests | 47 ms | 19 MB |
| The same with `--out` | 84 ms | 26 MB |
| `show`, to a file | 86 ms | 13 MB |
| `pack`, from a pipe | 330 ms | 10 MB |
| `carry --out`, removing 4 billion lines that one test ran | 3 s | 220 MB |
| The same with 128 tests | 10 s | 4 GB |

Some inputs cost more than the rest:
- `pack` and `refresh` use only one core to read a listing that comes through a pipe.
- A removal takes time and memory for its lines, however briefly it's written.
- Very long files take more memory to carry, and coverage that has no runs to speak of gains little from being packed.
- `refresh` is only about as quick as `show` and then `pack` if the map has very little coverage, a million files, or all its lines in one file. It unpacks a map in the first format twice to save it.

The speed comes from how a map is stored. It's in pages, each for a band of up to 256 tests and a group of 32 files. In a page, a test has a row for each file that it ran, with its bits packed as runs (src/runs.stet). All the commands use every core, and AVX-512 or AVX2 where the processor has it.

`carry` unpacks only the edited files' rows, into blocks of 64 lines by 64 tests. An edit moves every test's bits alike, so each test is a vector lane as a block is compacted and expanded (src/blocks.stet). The other pages are checked and copied, or not read at all if there's no `--out`.

`refresh` holds the listing's rows in memory, packed. It unpacks the map a few files at a time to count their lines (src/tally.stet). With `--out` it then reads the map again, and copies the kept tests' rows.

## What's proved, and what's tested
The proofs are about the tuned code itself, for every input. It isn't proved that the program never panics or always finishes. The longer proofs are in src/proofs/.

**Each proof covers one step of a command.** Reading the inputs, handing each step the right data, printing and saving are only tested. So is that a sound input is accepted.

### Proved
A *row* is one test's coverage of one file.

**The changed areas are right** (`EditList.finish` and `no_line_is_lost`, in src/edits.stet). If an edit list is accepted:
- Each line that it removes or inserts is in exactly one area, and no other line is in any.
- Those lines exist, and every surviving line has a place within its new file.

**Versions have to match** (`read_edit_file` in src/edit_file.stet, `carry` in src/carry.stet, `read_rerun` in src/rerun.stet, and `refresh` in src/refresh.stet):
- A map with a version is carried only if the edit list's `from` is that version, and the list has a `to`.
- It's refreshed only from a listing whose `version` is the same.

**A list with no edits has to say so** (`read_edit_file` and `carry`). A list that changes no line and creates no file is carried only if it has `unchanged`, or its `from` and `to` are the same. That holds because it's checked on every call. Recognizing those lines is only tested.

**A row is carried exactly** (`Plan.new` in src/plan.stet, and `Batch.run`, `keeps_bits` and `finds_tests` in src/batch.stet). This includes the SIMD compaction, expansion and transposes.
- Every surviving line keeps exactly its recorded bit. The nth old line that isn't removed becomes the nth new line that isn't inserted.
- No new line is covered.
- The test touches an area if it ran one of the removed lines, or, where none was removed, a line beside the insertion. It touches no other area.

**A row is stored exactly** (`put`, `reads_back` and `Row.unpack`, in src/runs.stet):
- A row that's packed reads back the same.
- Even from damaged bytes, a row that's unpacked has its lines in order, and none past the end of its file.

**The selection keeps its rules** (src/select.stet and src/area_set.stet), given each test's time and the areas that it touches:
- The picks' times add up to no more than the budget.
- Each pick touches an area that no earlier pick touches.
- The tests that `--first` names get their turns before any other, in the order given. Each is picked unless it adds no area or doesn't fit in the time that's left, and then the reason given is true.
- Each later pick adds the most areas for its time, among the tests that still fit.
- The unchecked areas are exactly those that no pick touches. Every other area is listed under the first pick that touches it.
- An unchecked area is "over budget" if any test touches it, and otherwise "no test touches it". None of the tests that touch it fits in the time that's left, and the one shown is the quickest.

**A refresh finds one file's lost lines exactly** (`LineSet`, `compare` and `count_lines`, in src/line_set.stet), given its rows in the kept tests, in the replaced and retired ones, and in the listing:
- The lost lines are exactly those that were covered and no longer are. The gained and the covered lines are exact too.
- Each of those is counted correctly.

### Only tested
Many of these tests compare the program with a line-by-line version (src/model.tests), on made-up projects in both formats. test/large.py does that for two million lines, with a line-by-line version of its own.
- Carrying a whole map finds each row, gives it its own file's edits, and credits its areas to the right test. It saves the new rows and version with the rows that weren't edited. The maps are compared with the line-by-line version's.
- After a refresh, each listed test has exactly the listing's lines and time, and every kept test has its old ones. Those maps are compared too.
- A refresh sorts the rows by file and by kind of test, and adds up the files' counts (src/tally.stet).
- The `dropped` lines name exactly the undeclared files in which a replaced test loses coverage. They're compared with the line-by-line version's, and with what differs between the saved maps.
- `--first` finds the tests that it names, refuses a wrong name, and prints why a test was passed over. Saved maps are compared with and without it, byte for byte.
- The reports are printed correctly. Whole reports are compared with the line-by-line version's.
- Listings and edit lists are read correctly, a test's `ran` lines are merged into rows, and `show` prints them back. The fast reader of listings gives the plain reader's map or its first mistake, wherever the listing is cut into pieces.
- A listing with a version, or an edit list for a map with one, is refused wherever it's cut, and the map at `--out` stays. Samples are cut at every byte, in a file and through a pipe.
- What `show` prints of a damaged or unreadable map is refused as a listing. Maps of both formats are changed at a random bit and cut, and each read is made to fail. The second is also given bad rows under good checksums.
- Maps that were saved earlier still open, going by a sample of each format in example/.
- Inputs are never replaced, and a new map is saved whole or not at all through kills, power losses and disk failures.

### Checked as it runs
Each page of a map is checked against its checksum whenever it's read, and so is the index, which holds the version's name and also has to match the file's size.
