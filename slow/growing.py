#!/usr/bin/env python3
"""Adds to the whole term, and checks the sizes, the times and the memory: PROGRAM=... slow/growing.py"""
import os
import pathlib
import random
import subprocess
import sys
import tempfile
import time

HERE = pathlib.Path(__file__).resolve().parent
PROGRAM = os.environ["PROGRAM"] = os.path.abspath(os.environ["PROGRAM"])
os.environ["STET_CORES"] = "4"


def measure(*arguments):
    """Returns the seconds that a command takes, and the most memory that it holds."""
    start = time.monotonic()
    printed = subprocess.check_output([sys.executable, "-S", HERE / "peak.py", PROGRAM, *arguments])
    seconds = time.monotonic() - start
    code, peak = map(int, printed.split())
    print(f"{' '.join(arguments)}: {seconds:.2f} s, {peak // 10**6} MB")
    assert code == 0
    return seconds, peak


def write(path, contents):
    path.parent.mkdir(parents=True, exist_ok=True)
    path.write_bytes(contents)


with tempfile.TemporaryDirectory() as scratch:
    os.chdir(scratch)
    subprocess.run([sys.executable, HERE.parent / "test/growing.py", "60"], check=True)
    subprocess.run([sys.executable, HERE.parent / "test/nightly.py", "60"], check=True)

    rng = random.Random(1)
    for path in sorted(pathlib.Path("term").glob("*/*")):
        (_, exercise, _), contents = path.parts, path.read_bytes()
        for number in range(10):
            write(pathlib.Path("ten", exercise, path.stem, f"try{number}.toy"), contents)
            lines = contents.split(b"\n")
            lines[rng.randrange(len(lines))] = b"print(%d);" % rng.randrange(100)
            contents = b"\n".join(lines)
        if exercise == "exercise_30" and path.stem[-1] in "05":
            write(pathlib.Path("more", exercise, path.stem, "try10.toy"), contents)

    write(pathlib.Path("one/late.toy"), contents)
    measure("pack", "term", "term.nsk")
    for archive in ("term.nsk", "daily.nsk"):
        assert measure("add", archive, "one")[0] < 1

    packing, _ = measure("pack", "ten", "ten.nsk")
    adding, peak = measure("add", "ten.nsk", "more")
    assert 3 * adding <= packing and peak <= 300 * 10**6
