# covmap
Carries recorded test coverage across source edits, and picks the tests to rerun within a time budget.

Build it with `stet build -o tmp/covmap`, and then:

    tmp/covmap pack example/coverage.txt --out tmp/old.map
    tmp/covmap carry tmp/old.map example/edits.txt --budget 5m --out tmp/new.map
    tmp/covmap show tmp/new.map

`pack` turns a listing of coverage into a map, which has a bit for each line and test, and `show` turns it back. `carry` saves the updated map, unless you leave out `--out`, and prints:

    run 30s sensor fault
      touches src/brake.c: removed 10-12, inserted 10-14
      beside src/wheel.c: inserted 41-42
    run 90s cold start
      touches src/brake.c: removed 95
    unchecked src/brake.c: removed 45
      over budget: the quickest test takes 7200s: track day
    unchecked src/traction.c: inserted 1-25
      no test touches it
    tests: 2 of 3, taking 120s of the 300s budget
    changed areas: 5, with 2 unchecked
    new lines: 32, with no recorded coverage

A *changed area* is a stretch of removed and inserted lines with no surviving line between them. A test *touches* it if it ran one of the removed lines. If nothing was removed, a test that ran a line *beside* the insertion counts instead. Each pick is the test that adds the most areas for its time and still fits, and is printed with the areas that it adds.

The exit code is 0 even if changes are unchecked, 1 for a mistake in an input or a damaged map, and 2 for a wrong option or a file that can't be read or written.

## Inputs
Lines are numbered from 1, and a name runs to the end of its line. Blank lines and lines that start with `#` are skipped.

| In a listing | Means |
|-|-|
| `file 100 src/brake.c` | A file and its number of lines. All files come first |
| `test 90s cold start` | A test and its running time |
| `ran 1-20,60 src/brake.c` | Lines that the test above ran |

| In an edit list | Means |
|-|-|
| `remove 10-12,45 src/brake.c` | Lines that are gone, numbered as in the **old** file |
| `insert 10-14 src/brake.c` | Lines that are new, numbered as in the **new** file |
| `create 25 src/traction.c` | A new file and its number of lines |

Those are the numbers on the two sides of a diff, so a modified line is both removed and inserted. The order of the edits doesn't matter.

## Speed
A map is stored as blocks of 64 lines by 64 tests. An edit moves every test's bits alike, so each test is a vector lane as a block is compacted and expanded (src/blocks.stet). The program uses AVX-512 or AVX2 where the processor has it.

With 9.5 million lines, 3,000 tests and 158,000 changed areas, the map has 3.6 GB. On four cores, with the map in the system's cache, `carry` took 0.5 s to select, and 3 to 3.5 s and 94 MB to save the new map too. Just copying the file took 2.9 s. `pack` and `show` need 8 bytes of memory for each source line.

## What's proved, and what's tested
Given each test's time and the areas that it touches, these are proved (src/select.stet):
- The chosen tests' times add up to no more than the budget.
- Each chosen test touches an area that no earlier choice touches.
- The areas left unchecked are exactly those that no chosen test touches.

The rest is only tested:
- Surviving lines keep their bits, and new lines have none. The maps are compared with those of a line-by-line version (src/model.tests), on made-up projects. test/large.py does that for two million lines.
- Finding the areas and their tests, choosing in greedy order, going on while a useful test still fits, and printing the report. Whole reports are compared with that version's.
- Inputs are never replaced, and a new map is saved whole or not at all through kills, power losses and disk failures.

Each page of a map is checked against its checksum whenever it's read.
