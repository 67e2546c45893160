#!/usr/bin/env python3
"""Adds to the whole term, and checks the sizes, the times and the memory: PROGRAM=... slow/growing.py"""
import os
import pathlib
import random
import tempfile

from measuring import measure
from helpers import next_attempt, run_script, write

os.environ["STET_CORES"] = "4"


def report(*arguments):
    """Measures a command, which has to succeed, and prints what it took."""
    measured = measure(*arguments)
    print(f"{' '.join(arguments)}: {measured.seconds:.2f} s, {measured.peak // 10**6} MB")
    assert measured.code == 0
    return measured


with tempfile.TemporaryDirectory() as scratch:
    os.chdir(scratch)
    run_script("growing.py", 60)
    run_script("nightly.py", 60)

    rng = random.Random(1)
    for path in sorted(pathlib.Path("term").glob("*/*")):
        (_, exercise, _), contents = path.parts, path.read_bytes()
        for number in range(10):
            write(pathlib.Path("ten", exercise, path.stem, f"try{number}.toy"), contents)
            contents = next_attempt(contents, rng, rng.randrange(100))
        if exercise == "exercise_30" and path.stem[-1] in "05":
            write(pathlib.Path("more", exercise, path.stem, "try10.toy"), contents)

    write(pathlib.Path("one/late.toy"), contents)
    report("pack", "term", "term.nsk")
    for archive in ("term.nsk", "daily.nsk"):
        assert report("add", archive, "one").seconds < 1

    packing, adding = report("pack", "ten", "ten.nsk"), report("add", "ten.nsk", "more")
    assert 3 * adding.seconds <= packing.seconds and adding.peak <= 300 * 10**6
