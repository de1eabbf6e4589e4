# Notes

## Open questions about the spec
None.

## Rules that must always hold
1. Every surviving line keeps exactly its recorded bits, as in a plain line-by-line version.
2. New lines are never claimed as covered, until a refresh lists a test that ran them.
3. The selection stays within the budget.
4. Each chosen test adds a changed area that the earlier choices missed.
5. Every changed area that no chosen test touches is reported as unchecked, and no other is.
6. No selection, report or new map is made from damaged bits, or from edits or a listing that don't
   fit the map.
7. The recorded map is never lost, and a new map is written whole or not at all.
8. A map with a version is never carried across edits that aren't from that version, and damage to
   its stored name is noticed like any other.
9. A listing with a version is refused wherever it's cut before the end of its last line. So is an
   edit list that's given to a map with a version.
10. A refused input never replaces a map.
11. After a refresh, each listed test has exactly the listing's lines and time, and every kept test
    has exactly its old ones.
12. The lines that a refresh reports as lost are exactly those that were covered and no longer are.
13. A map with a version never takes coverage from another version, or from a listing that's cut
    short.
14. A refresh never changes a map's version, gives it one, or changes its files.
15. No other test is picked ahead of one that `--first` names. A named test that would break rule 3
    or 4 is passed over.
16. The saved map is the same with and without `--first`.
17. A list with no edits is never carried unless it says that nothing changed.
18. Nothing that `show` prints of a damaged or unreadable map is accepted as a listing.
19. A refresh's `dropped` lines name exactly the undeclared files in which a replaced test loses
    coverage.

## Other rules
- If an area removes lines, a test touches it only if it ran one of them. Running a line beside them
  isn't enough, since a test can run an `if` and skip the body that changed. If the area only
  inserts lines, the test must have run the line just before or just after them, in the same file.
  Such a test may still miss the new lines, so the report says "beside" for these areas.
- After the named tests, the selection is greedy: the next test is the one that adds the most areas
  for its time, among those that still fit. That isn't always the best selection. With a budget of
  100s, a 1s test that touches one area is picked over a 100s test that touches all 99, and 98 are
  left "over budget".
- A named test that's passed over takes none of the budget, and later names still have their turns.
  If it neither adds an area nor fits, the reason given is that it adds none.
- The names of `--first` are checked before the edit list is read, and only the first wrong one is
  reported. With `--first`, a map that has two tests of one name is refused as damaged.
- The team decides whether unchecked changes stop a release, so the exit code is 0 whenever the
  report was printed.
- Tests that add areas at the same rate are ranked by how many they add, and then by their order in
  the map. A test may take `0s`, and then ranks above any that takes time.
- The budget is for running the chosen tests one after another. Times are kept to the microsecond.
- An area counts once however large it is, and one line of it is enough to touch it. Areas never
  span two files.
- An edit list that names a line twice on one side, or a line or a file that doesn't exist, is
  refused.
- A file whose lines are all removed stays in the map with 0 lines. To bring it back, use `insert`.
- A moved line or a renamed file is a removal and an insertion, so it loses its coverage.
- Names are compared exactly. They have to be UTF-8, with no control characters, and unique. A
  comment doesn't have to be UTF-8.
- A version's name is a name like any other, so the spaces around it don't count. It needn't be new:
  edits may lead back to an earlier version.
- A `version`, `end`, `from` or `to` line is a mistake out of its place, twice, or without its
  partner. Blank lines and comments may come before the first and after the last.
- A map with a version refuses any other edit list, even an empty one, with or without `--out`. The
  message names the map's version and any `from`, and comes before any complaint that the edits
  don't fit.
- It refuses to be refreshed from any other listing in the same way, even one with no `version`.
- `from` and `to` may be the same only in a list with no edits. Creating an empty file is an edit.
- An input that lacks its last line, or that line's ending, "may be cut short". Only the first
  mistake is reported, so a wrong version or a mistake on a whole line is reported in its place.
- A list has "no edits" only if nothing else is wrong with it, so a wrong version or a missing last
  line is reported instead. `unchanged` is allowed even where `from` and `to` are the same.
- A listing with no `file`, `test` or `retire` line is refused, even if it has `version` and `end`.
  An empty map still opens, but what `show` prints of it doesn't pack. It may have been saved
  earlier, or come from retiring every test of a map with no files.
- A refresh may retire every test. A renamed test is one that's retired and one that's added, so it
  moves to the end of the map.
- A test's `ran` lines may overlap, and come in any order.
- Line numbers have 32 bits, so a map's files have at most 4,294,967,295 lines in all.
- `--out` replaces an existing file, unless it's one of the inputs.
- A listing or an edit list may come through a pipe, but a map can't be read from one or saved to one.
- `carry` and `refresh` save the new map before they print, so the map stays if the report can't be
  written. If the output's reader has gone, as with `| head`, the exit code is 141.
- A run that's interrupted may leave a hidden file beside `--out`, which the next save there removes.
- Without `--out`, `carry` reads only the pages that it needs, so it doesn't notice damage in others.
  With `--out` it reads them all. So does `show`, which stops with an error where it finds damage.
- `carry --out` copies an unedited row if its page's checksum is right, without unpacking it. So a bad
  row under a forged checksum is refused only when `show` or a later `carry` unpacks it.
- `refresh` checks every page and unpacks every row, with or without `--out`. So it refuses damage
  even in a test that it would replace or retire.
- A map in the first format (`COVMAP1`) still opens, but `pack`, `carry` and `refresh` save only the
  second (`COVMAP2`), which the first version of the program can't read.
- A map with a version looks damaged to a build that doesn't know of versions. One with no version
  is still readable there.
