#!/usr/bin/env python3
"""Packs a term with many different tables of results: PROGRAM=... slow/tables.py

The tables all have one length, or each has a line more than the last. On four cores, each folder
has to pack in under 1 GB.
"""
import os
import pathlib
import random
import subprocess
import tempfile

from measuring import measure
from helpers import make_term, run

ROWS = [f"{first},{second}\n" for first in range(1000) for second in range(1000)]
os.environ["STET_CORES"] = "4"


def check(count, first_length, step):
    rng = random.Random(1)
    make_term("term", 20)
    os.mkdir("term/results")
    for number in range(count):
        rows = rng.choices(ROWS, k=first_length + step * number)
        pathlib.Path(f"term/results/{number:04}.csv").write_text("".join(rows))

    code, _, peak = measure("pack", "term", "t.nsk")
    size = os.path.getsize("t.nsk")
    print(f"{count} tables from {first_length} lines: {peak // 10**6} MB to pack, {size:,} bytes")
    assert code == 0 and peak < 10**9

    # This is a twentieth more than before tables were parted.
    assert count != 500 or size < 43_600_000
    run("unpack", "t.nsk", "back", env=os.environ | {"STET_MEMORY": "2G"})
    subprocess.run(["diff", "-r", "term", "back"], check=True)


for count in (500, 2000):
    for first_length, step in ((27_000, 0), (26_750, 1)):
        with tempfile.TemporaryDirectory() as scratch:
            os.chdir(scratch)
            check(count, first_length, step)
