# Notes

## Open questions about the spec
- **When does a test touch a changed area?** SPEC.md doesn't say. If the area removes lines, the
  test must have run one of them. Running a line beside them isn't enough, since a test can run an
  `if` and skip the body that changed. If the area only inserts lines, the test must have run the
  line just before or just after them, in the same file. That's the only evidence there is, and such
  a test may still miss the new lines, so the report says "beside" for these areas.
- **What is greedy?** The next test is the one that adds the most areas for its time, among those
  that still fit. That isn't always the best selection: a quick test can crowd out a long one that
  touches more.
- **Should unchecked changes fail a release?** We assume that the team decides, so the exit code is
  0 whenever the report was printed.

## Rules that must always hold
1. Every surviving line keeps exactly its recorded bits, as in a plain line-by-line version.
2. New lines are never claimed as covered.
3. The selection stays within the budget.
4. Each chosen test adds a changed area that the earlier choices missed.
5. Every changed area that no chosen test touches is reported as unchecked, and no other is.
6. No selection or new map is made from damaged bits, or from edits that don't fit the map.
7. The recorded map is never lost, and a new map is written whole or not at all.
