# Reviews

The owner has settled all the questions below. The behavior stays as built, apart from three faults
that a ticket asked to have fixed: an edit list with no edits, what `show` prints of a damaged map,
and a refresh that drops a file.

## 2027-01-09, at e43d20b (a second review of the same code)
**No bug was found.** This one looked where the review below didn't.

### What was tried
- Other processors: the code for AVX2 (a `--no-avx512` build, and the plain one under valgrind), and
  for older ones (a scratch copy of the binary, with its processor check switched off). 1 to 64 cores.
- About 16,000 random histories of pack, carry, refresh and show, mixing those builds, against a new
  model that works on ranges of lines. They had up to 600 tests, gaps and runs at the edges of blocks,
  windows and bit widths, edits near line 4,294,967,295, and shuffled `ran` lines. All matched.
- Failures that race between cores. About 2,400 runs on large damaged maps, and 2,500 on listings with
  mistakes or cuts where the cores' pieces meet. Each was refused, a listing at its first wrong line.
  None hung or changed `--out`.
- Failing reads, syncs, renames and thread starts, and signals during a piped `pack`. `--out` was
  always the old map or the whole new one, and no failure gave a wrong answer with exit code 0.
- A named pipe whose writer comes late, a terminal, non-blocking and closed streams, odd times, and
  odd Unicode in names.
- Awkward but likely sizes: a raw trace of 10 million `ran` lines, 200,000 tests in 100,000 files with
  30,000 `--first` names, and a reformat of a million areas with 50,000 tied tests. None took over 2 s.
- Not tried: ARM, or a user other than root.

### For the owner to decide
README.md or NOTES.md allows each of these, but each could hurt a user. The five in the review below
are still open.

1. **A version doesn't protect a map from a diff tool that dies.** With the example's map,
   `{ echo from release 4.1; false; echo to release 4.2; }` gives a list that's accepted. `carry`
   reports "changed areas: 0, with 0 unchecked", exits with 0, and saves the unmoved bits as release
   4.2. Should a list that changes the version have to say that it has no edits?
2. **A test that isn't rerun loses each modified line, so a trusted one can stop being picked.**
   `quick` (1s) and `slow` (2h) both ran all of `a.c`. Modify line 5, carry, and refresh the one pick,
   `quick`, which reports "0 lost". When line 5 changes again, `--budget 3h --first slow` passes over
   `slow`, since "it adds no changed area". Should the report say which tests' coverage has gone stale?
3. **Wholly new code can count as checked.** A test ran all 10 lines of `a.c`, and `insert 11-510 a.c`
   adds functions at its end. The report says "beside" and "500, with no recorded coverage", but also
   "0 unchecked". The same 500 lines in a new file are unchecked. Should "beside" be counted apart?
4. **Renaming a file drops all its coverage from the saved map.** On the example,
   `remove 1-100 src/brake.c` with `create 100 src/brakes.c` leaves the two-hour `track day` with no
   lines at all, so it's never picked until someone reruns it. Should an edit list have `rename`?
5. **`carry --out` replaces a refreshed map without asking,** as `pack` does. Repeating README.md's
   `carry` with `--out tmp/fresh.map` exits with 0, and leaves a map of the same version without the
   rerun's coverage. Should it refuse to replace a map that already has the `to` version?

## 2027-01-09, at 97306f7
**No bug was found.**

### What was tried
- About 4,600 random projects, against a line-by-line model written apart from the program's own.
  Each was packed, and then carried and refreshed up to five times. Every report, `--first` warning
  and shown map matched. They had ties, `0s` tests, names such as `--out 1` and `test 1s 2`, CR LF,
  long comments and pipes. Some began in the first format, and some ran on one core.
- The example's inputs cut at every byte, and a map cut or damaged at every byte: all were refused.
  22,000 garbled inputs gave no panic.
- `--out` as a link to an input, a folder or a device. Pipes that stall for 150 s, `show` piped into
  `refresh`, three runs saving to one name, kills, a failing write, and inputs changed while in use.
- Files of 4,294,967,295 lines, a million files, and a million changed areas with 5,000 tests, which
  takes `carry` under a second. A million tests *and* a million areas in one file take it 80 s, or
  over 100 s with `--out`. No real team is likely to have that, so it isn't counted as a bug.
- Not tried: a processor without AVX-512.

### For the owner to decide
README.md or NOTES.md allows each of these, but each could hurt a user.

1. **A test that `--first` names can be left out, with exit code 0.** On the example,
   `--budget 5m --first "track day"` prints the same report as without `--first`. Only standard error
   says so, and a script that runs the `run` lines won't notice. The same goes for a named test that
   adds no area. This is NOTES.md's open question. Should such a run fail, or the report say so?
2. **`pack --out` replaces a recorded map without asking, even one with a version.** The listing
   `file 1 a` replaced the example's map, with exit code 0. And when a map with no version had one
   damaged page, `show M | pack /dev/stdin --out M` left 1,536 of its 5,000 tests, in a map that now
   looks sound. `show` complained and exited with 1, but `pack` exited with 0. Should a listing with
   no version be allowed to replace a map?
3. **A map with no version takes an empty or repeated edit list.** An empty one, as when the diff
   tool dies, reports "changed areas: 0, with 0 unchecked". Carrying twice across `remove 3 a.c`
   removes two lines. Both exit with 0. Should `carry` warn that the map has no version?
4. **A refresh can drop a test's coverage of a whole file, with no `lost` line.** `quick` (1s) ran
   files `a` and `b`, and `slow` (2h) ran `b`. Refreshing `quick` from a listing that declares only
   `a` reports "0 gained and 0 lost", and the next change to `b` is "over budget" at 5m. Should the
   report say when a test loses lines in files that the listing doesn't declare?
5. **One line checks an area of any size.** With all 100 lines of a file rewritten, a test that ran
   half of them gives "0 unchecked". Should the report show how much of an area was run?

Greedy's poor case, a bad row under a forged checksum, and damage in a page that `carry` doesn't read
all behave as NOTES.md says. The owner has settled the first two, and the last changes no report.
