# Notes

## Rules that must always hold
1. Every surviving line keeps exactly its recorded bits, as in a plain line-by-line version.
2. New lines are never claimed as covered, until a refresh lists a test that ran them.
3. The selection stays within the budget.
4. Each chosen test adds a changed area that the earlier choices missed.
5. Every changed area that no chosen test touches is reported as unchecked, and no other is.
6. No other test is picked ahead of one that `--first` names, unless that one would break rule 3 or
   4 and is passed over. The option never changes the saved map.
7. No selection, report or new map is made from damaged bits or a damaged version name, or from
   edits or a listing that don't fit the map. Nothing that `show` prints of a damaged or unreadable
   map is accepted as a listing.
8. The recorded map is never lost. A new map is written whole or not at all, and never from an input
   that's refused.
9. A map with a version takes edits and coverage only from that version. Those inputs, and any
   listing with a version, are refused wherever they're cut before the end of their last line.
10. A list with no edits is never carried unless it says that nothing changed.
11. After a refresh, each listed test has exactly the listing's lines and time, and every kept test
    has exactly its old ones. The map has the same files, and the same version or lack of one.
12. A refresh's `lost` lines are exactly those that were covered and no longer are. Its `dropped`
    lines name exactly the undeclared files in which a replaced test loses coverage.

## Other rules
These are the rules that neither SPEC.md nor README.md gives.

### Picking tests
- Tests that add areas at the same rate are ranked by how many they add, and then by their order in
  the map. A test may take `0s`, and then ranks above any that takes time.
- A named test that's passed over takes none of the budget. If it neither adds an area nor fits, the
  reason given is that it adds none.

### Inputs
- The spaces around a name don't count. A version's name needn't be new, so edits may lead back to
  an earlier version.
- A `version`, `end`, `from` or `to` line is a mistake out of its place, twice, or without its
  partner.
- Creating an empty file is an edit. `unchanged` is allowed even where `from` and `to` are the same.
- Only the first mistake is reported, and they're looked for in this order:
  1. A wrong name for `--first` comes before anything in the edit list.
  2. A map with a version refuses an input of another version or of none, even an empty one, and
     with or without `--out`. The message names the map's version, and any that the input has.
  3. A mistake that one whole line shows comes next.
  4. An input that lacks its last line, or that line's ending, "may be cut short".
  5. Then come edits that name a line twice, or a line that doesn't exist.
  6. A list has "no edits" only if nothing else is wrong with it.

### Maps
- A file whose lines are all removed stays in the map with 0 lines. To bring it back, use `insert`.
- A refresh may retire every test. A renamed test is one that's retired and one that's added, so it
  moves to the end of the map.
- A map with no files and no tests opens, but what `show` prints of it doesn't pack.
- `carry` and `refresh` save the new map before they print, so the map stays if the report can't be
  written.
- A run that's interrupted may leave a hidden file beside `--out`, which the next save there removes.
- A build that doesn't know of versions can read a map with none, and takes one with a version for
  damaged.

### Damage
- Without `--out`, `carry` doesn't notice damage in the pages that it doesn't need. With `--out` it
  checks every page's checksum, but copies the unedited rows without unpacking them. So a bad row
  under a forged checksum is refused only by a command that unpacks it.
- `show` and `refresh` check every page and unpack every row. So `refresh` refuses damage even
  without `--out`, and even in a test that it would replace or retire.
- `refresh` and `--first` refuse a map that has two tests of one name as damaged.
