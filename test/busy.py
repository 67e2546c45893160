#!/usr/bin/env python3
"""Adds a folder on a real disk while a server saves answers in it, and others clear things away."""
import os
import pathlib
import shutil
import subprocess
import time

from helpers import PROGRAM, make_term, run

make_term("live", 4)
run("pack", "live", "first.nsk")
answers = sorted(pathlib.Path("live").glob("*/*"))
saved, steady = answers[::10], sorted(set(answers) - set(answers[::10]))

for night, options in enumerate([[], ["--versions"]] * 3):
    steady.append(pathlib.Path(shutil.copy(answers[night], f"live/exercise_00/late_{night}.toy")))
    for answer in saved:
        shutil.copy(answer, f"{answer}.tmp")
        os.makedirs(f"{answer}.run/inner")
        shutil.copy(answer, f"{answer}.run/inner")

    shutil.copy("first.nsk", "busy.nsk")
    add = subprocess.Popen([PROGRAM, "add", *options, "busy.nsk", "live"], stdout=subprocess.PIPE, text=True)
    for answer in saved:
        time.sleep(0.002)
        os.rename(f"{answer}.tmp", answer)
        shutil.rmtree(f"{answer}.run")
    printed, _ = add.communicate()
    assert add.returncode == 0

    back = pathlib.Path(f"back_{night}")
    run("unpack", "busy.nsk", back)
    for path in steady:
        assert (back / path.relative_to("live")).read_bytes() == path.read_bytes()
    added = sum(path.is_file() for path in back.rglob("*")) - len(answers)
    assert printed.startswith(f"added {added} file"), printed
