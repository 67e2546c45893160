"""Measures the program for the scripts here. Importing this also lets them import test/helpers.py."""
import collections
import os
import pathlib
import subprocess
import sys
import time

HERE = pathlib.Path(__file__).resolve().parent
sys.path.append(str(HERE.parent / "test"))

from helpers import PROGRAM

# `peak` is the most bytes that it held.
Measured = collections.namedtuple("Measured", "code seconds peak")


def measure(*arguments, **settings):
    """Runs the program quietly, with any settings added to its environment."""
    start = time.monotonic()
    printed = subprocess.check_output(
        [sys.executable, "-S", HERE / "peak.py", PROGRAM, *arguments], env=os.environ | settings
    )
    code, peak = map(int, printed.split())
    return Measured(code, time.monotonic() - start, peak)
