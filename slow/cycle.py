#!/usr/bin/env python3
# Times a release cycle of 5 million lines and 5,000 tests, and compares builds on it.
#
# usage: cycle.py FOLDER PROGRAM... [--rounds N]
#
# The inputs are made in FOLDER, which takes about 20 s, unless they're there already. For each
# kind of command it prints the median time of the rounds and the peak memory, and it fails unless
# every program prints the same reports and the same listing.
import argparse
import hashlib
import os
import random
import statistics
import subprocess
import sys
import time

FILES, CORE_FILES, GROUP, TESTS, COMMITS, RERUN_TESTS = 10_000, 100, 20, 5_000, 10, 500
rng = random.Random(1)


def path(file):
    return f"src/part{file // 100}/unit{file}.c"


def span(first, last):
    return f"{first}" if first == last else f"{first}-{last}"


def ran(lines):
    """Runs of 1 to 15 lines, over about a quarter of a file."""
    spans, first = [], 1 + int(rng.random() * 24)
    while first <= lines:
        last = min(first + int(rng.random() * 15), lines)
        spans.append(span(first, last))
        first = last + 2 + int(rng.random() * 47)
    return ",".join(spans)


def write_listing(name, sizes, tests):
    with open(name, "w") as out:
        out.writelines(f"file {lines} {path(file)}\n" for file, lines in enumerate(sizes))
        for test in tests:
            out.write(f"test {rng.randint(5, 1800)}s suite {test // 50} case {test}\n")
            files = set(range(CORE_FILES))
            for _ in range(400 // GROUP):
                first = rng.randrange(CORE_FILES, FILES - GROUP)
                files.update(range(first, first + GROUP))
            out.writelines(f"ran {ran(sizes[file])} {path(file)}\n" for file in sorted(files))


def write_edits(name, sizes, file_count):
    """Changes about ten areas in each of some files, and updates their sizes."""
    with open(name, "w") as out:
        for file in rng.sample(range(FILES), file_count):
            removed, inserted, growth = [], [], 0
            slots = range(0, sizes[file] - 13, 14)
            for at in sorted(rng.sample(slots, min(len(slots), rng.randint(6, 15)))):
                gone, added = rng.choice([(1, 0), (0, 1), (1, 1)])
                gone, added = gone * rng.randint(1, 12), added * rng.randint(1, 12)
                removed += [span(at + 1, at + gone)] if gone else []
                inserted += [span(at + growth + 1, at + growth + added)] if added else []
                growth += added - gone
            sizes[file] += growth
            for keyword, spans in ("remove", removed), ("insert", inserted):
                if spans:
                    out.write(f"{keyword} {','.join(spans)} {path(file)}\n")


def write_inputs():
    sizes = [rng.randint(50, 950) for _ in range(FILES)]
    write_listing("listing", sizes, range(TESTS))
    write_edits("release", sizes, 2000)
    for commit in range(COMMITS):
        write_edits(f"commit{commit}", sizes, 20)
    write_listing("rerun", sizes, rng.sample(range(TESTS), RERUN_TESTS))


def commands():
    yield "pack", "pack listing --out a.map"
    yield "carry a release, --out", "carry a.map release --budget 8h --out b.map"
    for commit in range(COMMITS):
        old, new = ("b.map", "a.map") if commit % 2 == 0 else ("a.map", "b.map")
        yield "carry 10 commits", f"carry {old} commit{commit} --budget 1h"
        yield "carry 10 commits, --out", f"carry {old} commit{commit} --budget 1h --out {new}"
    yield "refresh", f"refresh {new} rerun"
    yield "refresh, --out", f"refresh {new} rerun --out {old}"
    yield "show", f"show {old}"


def remove(name):
    if os.path.exists(name):
        os.remove(name)


def seconds_to_run(command, out):
    os.sync()
    start = time.monotonic()
    subprocess.run(command, stdout=out, check=True)
    return time.monotonic() - start


def megabytes_to_run(command, out):
    """A child of Python's would be charged for Python's memory, so GNU time starts it."""
    return int(subprocess.run(["time", "-f", "%M", *command], stdout=out, stderr=subprocess.PIPE, check=True).stderr) / 1024


def run_cycle(program, measure):
    """Returns the measurements for each kind of command, and a hash of all that was printed."""
    measured, printed = {}, hashlib.sha256()
    for kind, command in commands():
        words = command.split()
        if "--out" in words:
            remove(words[-1])
        with open("printed", "w+b") as out:
            measured.setdefault(kind, []).append(measure([program, *words], out))
            out.seek(0)
            while chunk := out.read(1 << 16):
                printed.update(chunk)
        remove("printed")
    return measured, printed.hexdigest()


parser = argparse.ArgumentParser()
parser.add_argument("folder")
parser.add_argument("programs", nargs="+", type=os.path.abspath)
parser.add_argument("--rounds", type=int, default=1)
options = parser.parse_args()
os.makedirs(options.folder, exist_ok=True)
os.chdir(options.folder)
if not os.path.exists("rerun"):
    write_inputs()

hashes = set()
rounds = [[run_cycle(program, seconds_to_run)[0] for program in options.programs] for _ in range(options.rounds)]
for program, cycles in zip(options.programs, zip(*rounds)):
    peaks, printed = run_cycle(program, megabytes_to_run)
    hashes.add(printed)
    print(f"{program}, whose output has the hash {printed[:16]}")
    times = {kind: 1000 * statistics.median(sum(cycle[kind]) for cycle in cycles) for kind in peaks}
    for kind in peaks:
        print(f"{times[kind]:9.1f} ms {max(peaks[kind]):6.1f} MB  {kind}")
    print(f"{sum(times.values()):9.1f} ms in all")

if len(hashes) > 1:
    sys.exit("the outputs differ")
