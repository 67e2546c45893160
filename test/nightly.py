#!/usr/bin/env python3
"""Adds a live folder every night, with resubmissions that each change one line.

The argument is how many exercises there are. A whole term has 60, which slow/growing.py runs.
"""
import os
import pathlib
import random
import sys
import time

from helpers import make_term, next_attempt, run

NIGHTS = 11


def files_in(folder):
    return {str(path.relative_to(folder)): path.read_bytes() for path in pathlib.Path(folder).glob("*/*")}


exercise_count = sys.argv[1] if sys.argv[1:] else "4"
make_term("live", exercise_count)
run("pack", "live", "nightly.nsk")
first_size = os.path.getsize("nightly.nsk")

rng = random.Random(1)
live, expected = files_in("live"), files_in("live")
names, counts, slowest = sorted(live), dict.fromkeys(live, 1), 0
for night in range(NIGHTS):
    # A few students resubmit every night, and so get past version 9.
    printed = []
    for name in sorted({*names[:20], *rng.sample(names, len(names) // 4)}):
        counts[name] += 1
        live[name] = expected[f"{name}~{counts[name]}"] = next_attempt(live[name], rng, night)
        pathlib.Path("live", name).write_bytes(live[name])
        printed.append(f"{name} -> {name}~{counts[name]}")

    printed.append(f"added {len(printed):,} files, {len(names) - len(printed):,} already there")
    start = time.monotonic()
    assert run("add", "--versions", "nightly.nsk", "live").splitlines() == printed
    slowest = max(slowest, time.monotonic() - start)
    assert run("add", "--versions", "nightly.nsk", "live") == f"added 0 files, {len(names):,} already there\n"

run("unpack", "nightly.nsk", "nightly")
assert files_in("nightly") == expected
cost = (os.path.getsize("nightly.nsk") - first_size) / (len(expected) - len(names))
print(f"nightly: {cost:.1f} bytes a version. The slowest add took {slowest:.2f} s")
assert cost <= 35
