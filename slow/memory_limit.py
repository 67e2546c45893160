#!/usr/bin/env python3
"""Compares the limit on memory with what reading or adding really takes: PROGRAM=... slow/memory_limit.py [KIND...]

Each kind of folder swells in a different list or stream, and is tried in both formats. An archive
has to open with five times what it takes on one core, however many cores there are. With any less
it may be refused, but nothing may take more memory than there is.
"""
import os
import pathlib
import random
import shutil
import sys
import tempfile

from measuring import HERE, measure
from helpers import run

rng = random.Random(1)


def lines(count, line):
    return "".join(line(number) + "\n" for number in range(count)).encode()


def gap(number):
    return f"{number:020b}".replace("0", " ").replace("1", "\t")


# Each gives the contents of some files.
KINDS = {
    "numbers": lambda: [lines(1_000_000, str)],
    "names": lambda: [lines(700_000, lambda n: f"name_{n}")],
    "gaps": lambda: [lines(700_000, lambda n: "a" + gap(n))],
    "comments": lambda: [lines(1_000_000, lambda n: f"# {n // 1000} {n % 1000}")],
    "long_comments": lambda: [lines(20, lambda n: f"# {n} {k}" + " word" * 10_000) for k in range(30)],
    "long_string": lambda: [b'"' + b"word " * 4_000_000 + b'"'],
    "tokens": lambda: [b"a,b\n" * 3_000_000],
    "short_copies": lambda: [lines(800_000, lambda _: f"{rng.randrange(10, 40)}," * 6)],
    "odd_spacing": lambda: [lines(1_500_000, lambda _: "".join(rng.choices(["7 ", "7\t"], k=3)))],
    "long_words": lambda: [(b"w" * 1000 + b" ") * 60_000],
    "marks": lambda: [(b"a" + b"#\n" * 100) * 100_000],
    "noise": lambda: [rng.randbytes(20_000_000)],
    "twins": lambda: [lines(40_000, lambda n: f"{n % 997},{n % 991}")] * 300,
    "files": lambda: [b""] * 200_000,
    "parts": lambda: [b"a,b\n" * (500_000 + k) for k in range(32)],
}

OPERANDS = {"list": [], "unpack": ["back"], "add": ["late"], "add --versions": ["changed"]}


def try_command(command, archive, cores, limit=None):
    """Returns whether the archive opened, and the most memory that was held."""
    settings = {"STET_CORES": str(cores), "STET_MEMORY": f"{(limit or 1 << 40) >> 10}K"}
    shutil.copy(archive, "copy.nsk")
    arguments = [*command.split(), "copy.nsk", *OPERANDS[command]]
    code, _, peak = measure(*arguments, **settings)
    shutil.rmtree("back", ignore_errors=True)
    assert code in (0, 1), f"{arguments} exited with {code}"
    return code == 0, peak


def pack(kind, in_block):
    # Files go in a block if there are many, and they begin alike.
    start = (HERE.parent / "example/ann.toy").read_bytes() if in_block else b""
    os.mkdir("folder")
    for number, contents in enumerate([b""] * 70 * in_block + KINDS[kind]()):
        pathlib.Path(f"folder/{number:030}").write_bytes(start + contents)
    archive = f"{kind}_{'block' if in_block else 'first'}.nsk"
    run("pack", "folder", archive)
    shutil.rmtree("folder")
    return archive


def faults_of(command, archive):
    _, least = try_command(command, archive, 1)
    for cores in (1, 4, 64):
        for times in (5, 2.5, 1.5, 0.9):
            limit = max(int(least * times), 16 << 20)  # STET_MEMORY can't be any less.
            opened, peak = try_command(command, archive, cores, limit)
            case = f"{command} {archive} takes {least >> 20} MB. With {limit >> 20} MB on {cores} cores"
            if times == 5 and not opened:
                yield f"{case} it's refused"
            if peak > limit:
                yield f"{case} it takes {peak >> 20} MB"
            if not opened:
                break


with tempfile.TemporaryDirectory() as scratch:
    os.chdir(scratch)
    os.mkdir("late")
    pathlib.Path("late/answer").write_text("x")
    os.mkdir("changed")
    pathlib.Path(f"changed/{0:030}").write_text("x")
    count = 0
    for kind in sys.argv[1:] or KINDS:
        for in_block in (False, True):
            archive = pack(kind, in_block)
            for command in ["list", "add"] + ["unpack", "add --versions"] * (kind in ("files", "parts")):
                for fault in faults_of(command, archive):
                    print(fault, flush=True)
                    count += 1
    sys.exit(count > 0)
