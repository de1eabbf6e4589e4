#!/usr/bin/env python3
# Runs the built program, $PROGRAM, on a large made-up project, and checks its maps and its reports
# against a line-by-line version. It prints how long each command took.
#
# usage: large.py [FILES TESTS], where each file has about 1,000 lines
import collections
import filecmp
import itertools
import os
import random
import re
import subprocess
import sys
import time

file_count, test_count = map(int, sys.argv[1:] or [2000, 500])
budget = 20 * test_count
rng = random.Random(1)


def run(*arguments):
    start = time.monotonic()
    output = subprocess.check_output([os.environ["PROGRAM"], *arguments], text=True)
    print(f"{time.monotonic() - start:6.2f} s  {' '.join(arguments)}")
    return output


def entry(keyword, flags, path):
    """Lists the lines whose flag is 1, or returns nothing if there are none."""
    runs = [(found.start() + 1, found.end()) for found in re.finditer("1+", flags)]
    spans = ",".join(f"{first}" if first == last else f"{first}-{last}" for first, last in runs)
    return f"{keyword} {spans} {path}\n" if runs else ""


def random_runs(letters, weights, longest, size):
    runs = ""
    while len(runs) < size:
        runs += rng.choices(letters, weights)[0] * rng.randint(1, longest)
    return runs[:size]


class File:
    """Its script has a letter for each line: = if it's kept, - if removed and + if inserted."""

    def __init__(self, number):
        self.path = f"src/unit{number}.c"
        weights, longest = rng.choices([([1, 0, 0], 999), ([9, 1, 1], 30), ([2, 1, 1], 3)], [6, 3, 1])[0]
        self.script = random_runs("=-+", weights, longest, rng.randint(1, 2000))
        self.old, self.new = self.script.replace("+", ""), self.script.replace("-", "")

        # For each area, the old lines that a test has to have run one of.
        self.witnesses, at = [], 0
        for is_kept, letters in itertools.groupby(self.script, lambda letter: letter == "="):
            old_lines = sum(letter != "+" for letter in letters)
            if not is_kept:
                self.witnesses.append(slice(at, at + old_lines) if old_lines else slice(max(at - 1, 0), at + 1))
            at += old_lines

    def edits(self):
        flags = str.maketrans("=-+", "011")
        return (entry("remove", self.old.translate(flags), self.path)
                + entry("insert", self.new.translate(flags), self.path))

    def carry(self, ran):
        surviving = (flag for flag, letter in zip(ran, self.old) if letter == "=")
        return "".join("0" if letter == "+" else next(surviving) for letter in self.new)


files = [File(number) for number in range(file_count)]
recorded = [f"file {len(file.old)} {file.path}\n" for file in files]
carried = [f"file {len(file.new)} {file.path}\n" for file in files]
tests, coverage = {}, {}
for number in range(test_count):
    seconds, areas = rng.randint(1, 600), set()
    tests[f"case {number}"] = (seconds, areas)
    rows = coverage[f"case {number}"] = {}
    for listing in recorded, carried:
        listing.append(f"test {seconds}s case {number}\n")
    for index in sorted(rng.sample(range(file_count), 20)):
        file = files[index]
        ran = random_runs("01", [1, 1], 20, len(file.old))
        recorded.append(entry("ran", ran, file.path))
        rows[index] = file.carry(ran)
        carried.append(entry("ran", rows[index], file.path))
        areas.update((index, nth) for nth, lines in enumerate(file.witnesses) if "1" in ran[lines])

with open("listing", "w") as out:
    out.writelines(recorded)
with open("edits", "w") as out:
    out.writelines(file.edits() for file in files)

area_count = sum(len(file.witnesses) for file in files)
print(f"{sum(len(file.old) for file in files)} lines, {test_count} tests, {area_count} changed areas")
run("pack", "listing", "--out", "old.map")
report = run("carry", "old.map", "edits", "--budget", f"{budget}s", "--out", "new.map")
assert run("carry", "old.map", "edits", "--budget", f"{budget}s") == report
assert run("show", "new.map") == "".join(carried), "the carried map is wrong"

# With versions it's the same, and a cut is noticed though the listing is read in many pieces.
listing = f"version 1\n{''.join(recorded)}end\n"
with open("listing", "w") as out:
    out.write(listing)
with open("edits", "w") as out:
    out.writelines(["from 1\n", *(file.edits() for file in files), "to 2\n"])
run("pack", "listing", "--out", "old.map")
for size in len(listing) - 1, len(listing) - len("end\n"), len(listing) // 2:
    os.truncate("listing", size)
    cut = subprocess.run([os.environ["PROGRAM"], "pack", "listing", "--out", "old.map"], capture_output=True)
    assert cut.returncode == 1 and b"cut short" in cut.stderr, "a cut wasn't noticed"
assert run("carry", "old.map", "edits", "--budget", f"{budget}s", "--out", "new.map") == report
assert run("show", "new.map") == f"version 2\n{''.join(carried)}end\n", "the carried map is wrong"


def checked_picks(report):
    """Checks a report's selection, and returns the names of its picks."""
    picks, checked, left = [], set(), budget
    for name, added in re.findall(r"^run \S+ (.*)\n((?:  .*\n)*)", report, re.MULTILINE):
        seconds, areas = tests[name]
        assert added.count("\n") == len(areas - checked) > 0, f"{name} adds the wrong areas"
        picks.append(name)
        checked |= areas
        left -= seconds

    assert left >= 0, "the selection is over budget"
    assert all(seconds > left or areas <= checked for seconds, areas in tests.values()), "a test was missed"
    assert report.count("\nunchecked ") == area_count - len(checked)
    return picks


checked_picks(report)

# A few tests are named, and then all of them, which is far more than fit.
for first in list(tests)[:-6:-1], list(tests)[::-1]:
    head, checked, left = [], set(), budget
    for name in first:
        seconds, areas = tests[name]
        if seconds <= left and not areas <= checked:
            head.append(name)
            checked |= areas
            left -= seconds

    command = ["carry", "old.map", "edits", "--budget", f"{budget}s", "--out", "first.map"]
    named = subprocess.run([os.environ["PROGRAM"], *command, *(f"--first={name}" for name in first)],
                           capture_output=True, text=True, check=True)
    assert checked_picks(named.stdout)[:len(head)] == head, "the named tests aren't first"
    assert re.findall("`(.*)` wasn't picked", named.stderr) == [name for name in first if name not in head]
    assert filecmp.cmp("first.map", "new.map", shallow=False), "--first changed the map"


def covered_lines():
    """Returns a number for each file, with a bit for each line. The first line's is the highest."""
    covered = [0] * file_count
    for rows in coverage.values():
        for index, ran in rows.items():
            covered[index] |= int("0" + ran, 2)
    return covered


def test_lines(name, order):
    rows = coverage[name]
    return f"test {times[name]}s {name}\n" + "".join(entry("ran", rows[at], files[at].path) for at in order(rows))


# The carried map is refreshed from a listing that has its files and its tests in no order, and that
# leaves out some files.
times, before = {name: seconds for name, (seconds, _) in tests.items()}, covered_lines()
chosen = rng.sample(list(tests), test_count // 2)
retired, replaced = chosen[:test_count // 10], chosen[test_count // 10:]
listed = replaced + [f"new case {number}" for number in range(test_count // 5)]
rng.shuffle(listed)
declared = rng.sample(range(file_count), file_count * 9 // 10)
replaced_rows = collections.Counter(at for name in replaced for at, ran in coverage[name].items() if "1" in ran)
dropped = sorted(replaced_rows.keys() - declared)
for name in retired:
    del coverage[name]
for name in listed:
    times[name] = rng.randint(1, 600)
    coverage[name] = {at: random_runs("01", [1, 1], 20, len(files[at].new)) for at in rng.sample(declared, 20)}

head = carried[:file_count]
with open("rerun", "w") as out:
    out.writelines(["version 2\n", *(head[at] for at in declared), *(f"retire {name}\n" for name in retired)])
    out.writelines([*(test_lines(name, list) for name in listed), "end\n"])

after = covered_lines()
gained, lost = ([new & ~old for new, old in zip(*pair)] for pair in [(after, before), (before, after)])
covered_count, gained_count, lost_count = (sum(bin(bits).count("1") for bits in each) for each in (after, gained, lost))
expected = "".join([
    *(f"retired {name}\n" for name in retired),
    *(f"{'replaced' if name in tests else 'added'} {name}\n" for name in listed),
    *(f"dropped {files[at].path}: {replaced_rows[at]} of the replaced tests ran it, but the listing doesn't declare it\n"
      for at in dropped),
    *(f"lost {file.path}: {entry('ran', f'{bits:0{len(file.new)}b}', file.path).split()[1]}\n"
      for file, bits in zip(files, lost) if bits),
    f"tests: {len(replaced)} replaced, {len(listed) - len(replaced)} added, ",
    f"{len(retired)} retired, {test_count - len(chosen)} kept\n",
    f"covered lines: {covered_count} of {sum(len(file.new) for file in files)}, ",
    f"with {gained_count} gained and {lost_count} lost\n",
])
assert run("refresh", "new.map", "rerun") == expected, "the refresh's report is wrong"
assert run("refresh", "new.map", "rerun", "--out", "refreshed.map") == expected
refreshed = "".join(["version 2\n", *head, *(test_lines(name, sorted) for name in coverage), "end\n"])
assert run("show", "refreshed.map") == refreshed, "the refreshed map is wrong"
