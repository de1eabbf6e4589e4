#!/usr/bin/env python3
# Runs the built program, $PROGRAM, on a large made-up project, and checks its maps and its reports
# against a line-by-line version. It prints how long each command took.
#
# usage: large.py [FILES TESTS], where each file has about 1,000 lines
import collections
import filecmp
import itertools
import os
import random
import re
import subprocess
import sys
import time

rng = random.Random(1)

# `rows` has the flags of each file that the test ran, by the file's index.
Test = collections.namedtuple("Test", "seconds rows")


def attempt(*arguments):
    return subprocess.run([os.environ["PROGRAM"], *arguments], capture_output=True, text=True)


def run(*arguments):
    """Runs a command that has to succeed, prints how long it took, and returns its output."""
    start = time.monotonic()
    output = subprocess.check_output([os.environ["PROGRAM"], *arguments], text=True)
    print(f"{time.monotonic() - start:6.2f} s  {' '.join(arguments)}")
    return output


def write(name, text):
    with open(name, "w") as out:
        out.write(text)


def spans(flags):
    """Lists the lines whose flag is 1."""
    runs = [(found.start() + 1, found.end()) for found in re.finditer("1+", flags)]
    return ",".join(f"{first}" if first == last else f"{first}-{last}" for first, last in runs)


def entry(keyword, flags, path):
    """Returns a line of an input, or nothing if no flag is 1."""
    return f"{keyword} {spans(flags)} {path}\n" if "1" in flags else ""


def random_runs(letters, weights, longest, size):
    runs = ""
    while len(runs) < size:
        runs += rng.choices(letters, weights)[0] * rng.randint(1, longest)
    return runs[:size]


class File:
    """Its script has a letter for each line: = if it's kept, - if removed and + if inserted."""

    def __init__(self, number):
        self.path = f"src/unit{number}.c"
        weights, longest = rng.choices([([1, 0, 0], 999), ([9, 1, 1], 30), ([2, 1, 1], 3)], [6, 3, 1])[0]
        self.script = random_runs("=-+", weights, longest, rng.randint(1, 2000))
        self.old, self.new = self.script.replace("+", ""), self.script.replace("-", "")

        # For each area, the old lines that a test has to have run one of.
        self.witnesses, at = [], 0
        for is_kept, letters in itertools.groupby(self.script, lambda letter: letter == "="):
            old_lines = sum(letter != "+" for letter in letters)
            if not is_kept:
                self.witnesses.append(slice(at, at + old_lines) if old_lines else slice(max(at - 1, 0), at + 1))
            at += old_lines

    def edits(self):
        flags = str.maketrans("=-+", "011")
        return (entry("remove", self.old.translate(flags), self.path)
                + entry("insert", self.new.translate(flags), self.path))

    def carry(self, ran):
        surviving = (flag for flag, letter in zip(ran, self.old) if letter == "=")
        return "".join("0" if letter == "+" else next(surviving) for letter in self.new)


def random_test(sizes, among):
    """Returns a test that ran 20 of the files that it's among, in no order."""
    seconds = rng.randint(1, 600)
    return Test(seconds, {at: random_runs("01", [1, 1], 20, sizes[at]) for at in rng.sample(among, 20)})


class Project:
    """Made-up files and tests, and what carrying has to make of them."""

    def __init__(self, file_count, test_count):
        self.files = [File(number) for number in range(file_count)]
        self.old_sizes = [len(file.old) for file in self.files]
        self.new_sizes = [len(file.new) for file in self.files]
        self.edits = "".join(file.edits() for file in self.files)
        self.area_count = sum(len(file.witnesses) for file in self.files)
        self.budget = 20 * test_count

        # Each of these is by the test's name.
        self.recorded, self.carried, self.areas = {}, {}, {}
        for number in range(test_count):
            name, test = f"case {number}", random_test(self.old_sizes, range(file_count))
            self.recorded[name] = test
            self.carried[name] = Test(test.seconds, {at: self.files[at].carry(ran) for at, ran in test.rows.items()})
            self.areas[name] = {(at, nth) for at, ran in test.rows.items()
                                for nth, lines in enumerate(self.files[at].witnesses) if "1" in ran[lines]}

        self.old_listing = self.listing(self.old_sizes, self.recorded)
        self.new_listing = self.listing(self.new_sizes, self.carried)

    def file_lines(self, sizes, indexes):
        return "".join(f"file {sizes[at]} {self.files[at].path}\n" for at in indexes)

    def test_lines(self, tests, order):
        return "".join(f"test {test.seconds}s {name}\n"
                       + "".join(entry("ran", test.rows[at], self.files[at].path) for at in order(test.rows))
                       for name, test in tests.items())

    def listing(self, sizes, tests):
        """Returns what `show` prints of a map with no version."""
        return self.file_lines(sizes, range(len(sizes))) + self.test_lines(tests, sorted)


def checked_picks(project, report):
    """Checks a report's selection, and returns the names of its picks."""
    picks, checked, left = [], set(), project.budget
    for name, added in re.findall(r"^run \S+ (.*)\n((?:  .*\n)*)", report, re.MULTILINE):
        assert added.count("\n") == len(project.areas[name] - checked) > 0, f"{name} adds the wrong areas"
        picks.append(name)
        checked |= project.areas[name]
        left -= project.recorded[name].seconds

    assert left >= 0, "the selection is over budget"
    assert all(test.seconds > left or project.areas[name] <= checked
               for name, test in project.recorded.items()), "a test was missed"
    assert report.count("\nunchecked ") == project.area_count - len(checked)
    return picks


def check_carry(project):
    """Packs and carries the project with no versions, and returns the report."""
    write("listing", project.old_listing)
    write("edits", project.edits)
    run("pack", "listing", "--out", "old.map")
    carry = ["carry", "old.map", "edits", "--budget", f"{project.budget}s"]
    report = run(*carry, "--out", "new.map")
    assert run(*carry) == report
    assert run("show", "new.map") == project.new_listing, "the carried map is wrong"
    checked_picks(project, report)
    return report


def check_versions(project, report):
    """With versions the report is the same, and a cut is noticed though the listing is read in many pieces.

    It leaves old.map at version 1, the edits from there, and new.map at version 2.
    """
    listing = f"version 1\n{project.old_listing}end\n"
    write("listing", listing)
    write("edits", f"from 1\n{project.edits}to 2\n")
    run("pack", "listing", "--out", "old.map")
    for size in len(listing) - 1, len(listing) - len("end\n"), len(listing) // 2:
        os.truncate("listing", size)
        cut = attempt("pack", "listing", "--out", "old.map")
        assert cut.returncode == 1 and "cut short" in cut.stderr, "a cut wasn't noticed"

    assert run("carry", "old.map", "edits", "--budget", f"{project.budget}s", "--out", "new.map") == report
    assert run("show", "new.map") == f"version 2\n{project.new_listing}end\n", "the carried map is wrong"


def check_first(project, names):
    """Carries old.map with these tests named, which has to give new.map again."""
    picked, checked, left = [], set(), project.budget
    for name in names:
        seconds, areas = project.recorded[name].seconds, project.areas[name]
        if seconds <= left and not areas <= checked:
            picked.append(name)
            checked |= areas
            left -= seconds

    named = attempt("carry", "old.map", "edits", "--budget", f"{project.budget}s", "--out", "first.map",
                    *(f"--first={name}" for name in names))
    assert named.returncode == 0, named.stderr
    assert checked_picks(project, named.stdout)[:len(picked)] == picked, "the named tests aren't first"
    assert re.findall("`(.*)` wasn't picked", named.stderr) == [name for name in names if name not in picked]
    assert filecmp.cmp("first.map", "new.map", shallow=False), "--first changed the map"


class Rerun:
    """A listing for the carried map. It has its files and its tests in no order, and leaves out some files."""

    def __init__(self, project):
        file_count, test_count = len(project.files), len(project.carried)
        chosen = rng.sample(list(project.carried), test_count // 2)
        self.retired, self.replaced = chosen[:test_count // 10], chosen[test_count // 10:]
        names = self.replaced + [f"new case {number}" for number in range(test_count // 5)]
        rng.shuffle(names)
        self.declared = rng.sample(range(file_count), file_count * 9 // 10)
        self.listed = {name: random_test(project.new_sizes, self.declared) for name in names}

        # The map's tests after the refresh.
        self.refreshed = {name: test for name, test in project.carried.items() if name not in self.retired}
        self.refreshed.update(self.listed)


def covered_lines(project, tests):
    """Returns a number for each file, with a bit for each line. The first line's is the highest."""
    covered = [0] * len(project.files)
    for test in tests.values():
        for at, ran in test.rows.items():
            covered[at] |= int("0" + ran, 2)
    return covered


def count_lines(covered):
    return sum(bin(bits).count("1") for bits in covered)


def refresh_report(project, rerun):
    before, after = covered_lines(project, project.carried), covered_lines(project, rerun.refreshed)
    gained = [new & ~old for old, new in zip(before, after)]
    lost = [old & ~new for old, new in zip(before, after)]
    replaced_rows = collections.Counter(at for name in rerun.replaced
                                        for at, ran in project.carried[name].rows.items() if "1" in ran)
    replaced, retired = len(rerun.replaced), len(rerun.retired)
    return "".join([
        *(f"retired {name}\n" for name in rerun.retired),
        *(f"{'replaced' if name in project.carried else 'added'} {name}\n" for name in rerun.listed),
        *(f"dropped {project.files[at].path}: {replaced_rows[at]} of the replaced tests ran it, "
          "but the listing doesn't declare it\n" for at in sorted(replaced_rows.keys() - rerun.declared)),
        *(f"lost {file.path}: {spans(f'{bits:0{len(file.new)}b}')}\n"
          for file, bits in zip(project.files, lost) if bits),
        f"tests: {replaced} replaced, {len(rerun.listed) - replaced} added, ",
        f"{retired} retired, {len(project.carried) - replaced - retired} kept\n",
        f"covered lines: {count_lines(after)} of {sum(project.new_sizes)}, ",
        f"with {count_lines(gained)} gained and {count_lines(lost)} lost\n",
    ])


def check_refresh(project, rerun):
    """Refreshes new.map, which has to be at version 2."""
    write("rerun", "".join([
        "version 2\n",
        project.file_lines(project.new_sizes, rerun.declared),
        *(f"retire {name}\n" for name in rerun.retired),
        project.test_lines(rerun.listed, list),
        "end\n",
    ]))

    report = refresh_report(project, rerun)
    assert run("refresh", "new.map", "rerun") == report, "the refresh's report is wrong"
    assert run("refresh", "new.map", "rerun", "--out", "refreshed.map") == report
    refreshed = project.listing(project.new_sizes, rerun.refreshed)
    assert run("show", "refreshed.map") == f"version 2\n{refreshed}end\n", "the refreshed map is wrong"


def main():
    project = Project(*map(int, sys.argv[1:] or [2000, 500]))
    print(f"{sum(project.old_sizes)} lines, {len(project.recorded)} tests, {project.area_count} changed areas")
    report = check_carry(project)
    check_versions(project, report)

    # A few tests are named, and then all of them, which is far more than fit.
    names = list(reversed(project.recorded))
    check_first(project, names[:5])
    check_first(project, names)
    check_refresh(project, Rerun(project))


main()
