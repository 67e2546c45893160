#!/usr/bin/env python3
"""Builds a term by adds, in several ways, and compares each archive with what `pack` makes.

The arguments are how many exercises there are, and any ways to try. A whole term has 60, which
slow/growing.py runs.
"""
import os
import pathlib
import random
import shutil
import subprocess
import sys
import time

from helpers import make_term, next_attempt, run, write


def write_folder(folder, files):
    shutil.rmtree(folder, ignore_errors=True)
    os.mkdir(folder)
    for name, contents in files.items():
        write(pathlib.Path(folder, name), contents)


# Each way takes the term's files, and gives those to pack and then those of each add.
def daily(term, rng):
    exercises = sorted({name.split("/")[0] for name in term})
    days = [{} for _ in range(14 + (len(exercises) - 1) * 86 // 59)]
    for name, contents in term.items():
        days[exercises.index(name.split("/")[0]) * 86 // 59 + rng.randrange(14)][name] = contents
    return [{}] + days


def daily_by_student(term, rng):
    return [{"/".join(name.split("/")[::-1]): day[name] for name in day} for day in daily(term, rng)]


def singly(term, rng):
    late = rng.sample(sorted(term), len(term) // 100)
    return [{name: term[name] for name in term.keys() - late}] + [{name: term[name]} for name in late]


def attempts(term, rng):
    latest = {name.removesuffix(".toy"): term[name] for name in sorted(term)[:2000]}
    rounds = []
    for number in range(10):
        rounds.append({f"{name}/try{number}.toy": contents for name, contents in latest.items()})
        for name, contents in latest.items():
            latest[name] = next_attempt(contents, rng, rng.randrange(100))
    return rounds


def attempts_by_arrival(term, rng):
    rounds = [rng.sample(list(files.values()), len(files)) for files in attempts(term, rng)]
    return [{f"{number}{at:04}.toy": one for at, one in enumerate(files)} for number, files in enumerate(rounds)]


def check(way, term):
    first, *adds = way(term, random.Random(1))
    write_folder("some", first)
    run("pack", "some", f"{way.__name__}.nsk")
    slowest = 0
    for files in adds:
        write_folder("some", files)
        start = time.monotonic()
        run("add", f"{way.__name__}.nsk", "some")
        slowest = max(slowest, time.monotonic() - start)
        first |= files

    write_folder("all", first)
    run("pack", "all", "packed.nsk")
    assert run("list", f"{way.__name__}.nsk") == run("list", "packed.nsk")
    run("unpack", f"{way.__name__}.nsk", "back")
    subprocess.run(["diff", "-r", "all", "back"], check=True)
    added, packed = os.path.getsize(f"{way.__name__}.nsk"), os.path.getsize("packed.nsk")
    print(f"{way.__name__}: {added:,} bytes, {added / packed:.3f} of pack's. The slowest add took {slowest:.2f} s")
    shutil.rmtree("back")
    os.remove("packed.nsk")
    assert 20 * added <= 21 * packed


exercise_count, *wanted = sys.argv[1:] or ["8"]
make_term("term", exercise_count)
term = {str(path.relative_to("term")): path.read_bytes() for path in sorted(pathlib.Path("term").glob("*/*"))}
for way in (daily, daily_by_student, singly, attempts, attempts_by_arrival):
    if not wanted or way.__name__ in wanted:
        check(way, term)
