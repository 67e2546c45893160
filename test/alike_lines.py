#!/usr/bin/env python3
"""Changes one line of a board, or of a program whose lines are alike, in many places among 2,000 answers."""
import os
import pathlib
import random
import shutil

from helpers import make_term, run

rng = random.Random(1)
BOARD = ["".join(rng.choice("*  ") for _ in range(80)) + "\n" for _ in range(200)]
STEPS = [f"step();  # move {number}\n" for number in range(500)]

# Each has a file's lines, and what becomes of one of them.
CHANGES = {
    "a star": (BOARD, lambda line: line.replace(" ", "*", 1)),
    "a step more": (STEPS, lambda line: "step();\n" + line),
    "a step less": (STEPS, lambda line: ""),
}


def pack(archive):
    pathlib.Path(archive).unlink(missing_ok=True)
    run("pack", "live", archive)
    return os.path.getsize(archive)


make_term("live", 4)

# z has a part of its own, and the others are in blocks of answers.
for name in ["a", "exercise_01/a", "exercise_01/board.txt", "exercise_02/student_0100_a", "exercise_03/z", "z", "exercise_01/student_0250.toy"]:
    path, version = pathlib.Path("live", name), pathlib.Path("live", f"{name}~2")
    for title, (lines, change) in CHANGES.items():
        path.write_text("".join(lines))
        first_size = pack("first.nsk")
        for at in [0, 5, rng.randrange(len(lines)), len(lines) - 1]:
            path.write_text("".join(lines[:at] + [change(lines[at])] + lines[at + 1 :]))
            shutil.copy("first.nsk", "added.nsk")
            run("add", "--versions", "added.nsk", "live")
            path.rename(version)
            path.write_text("".join(lines))
            cost = max(os.path.getsize("added.nsk"), pack("both.nsk")) - first_size
            assert cost <= 100, f"{title} at line {at + 1} of {name} costs {cost} bytes"
            version.unlink()
    path.unlink()
