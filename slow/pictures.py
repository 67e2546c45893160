#!/usr/bin/env python3
"""Packs black and white pictures, which all have the same punctuation: PROGRAM=... slow/pictures.py

On four cores, each folder has to pack in under 1 GB, and its archive has to open in that.
"""
import os
import pathlib
import random
import subprocess
import tempfile

from measuring import measure
from helpers import run

os.environ["STET_CORES"] = "4"


def picture(seed):
    pixels = bytearray(300_000)
    for at in random.Random(seed).sample(range(299_000), 300):
        pixels[at : at + 100] = b"\xff" * 100
    return b"P5\n600 500\n255\n" + pixels


def check(count, distinct_count):
    os.mkdir("pictures")
    for number in range(count):
        pathlib.Path(f"pictures/{number}.pgm").write_bytes(picture(number % distinct_count))

    code, seconds, peak = measure("pack", "pictures", "p.nsk")
    size = os.path.getsize("p.nsk")
    print(f"{count} pictures: {seconds:.0f} s and {peak // 10**6} MB to pack, {size:,} bytes")
    assert code == 0 and peak < 10**9
    assert size < 1000 * distinct_count + 10 * count

    limited = os.environ | {"STET_MEMORY": "1G"}
    assert len(run("list", "p.nsk", env=limited).splitlines()) == count
    run("unpack", "p.nsk", "back", env=limited)
    subprocess.run(["diff", "-r", "pictures", "back"], check=True)


for counts in ((500, 500), (1500, 1500), (1500, 100), (1500, 1)):
    with tempfile.TemporaryDirectory() as scratch:
        os.chdir(scratch)
        check(*counts)
