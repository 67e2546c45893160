#!/usr/bin/env python3
"""Packs, adds and unpacks the nested folders that a runaway answer leaves."""
import os
import resource
import subprocess

import helpers

TOP = os.getcwd()


def limit():
    """The limit is on the time that's spent working, which a busy machine doesn't add to."""
    resource.setrlimit(resource.RLIMIT_CPU, (5, 5))
    resource.setrlimit(resource.RLIMIT_NOFILE, (256, 256))


def run(*arguments):
    four_cores = os.environ | {"STET_CORES": "4"}
    return helpers.run(*arguments, env=four_cores, preexec_fn=limit)


def nest(folder, name, depth):
    """Returns the innermost folder's name in a listing."""
    os.makedirs(f"live/{folder}", exist_ok=True)
    os.chdir(f"live/{folder}")
    for _ in range(depth):
        os.makedirs(name, exist_ok=True)
        os.chdir(name)
    os.chdir(TOP)
    return folder + f"{name}/" * depth


def expect_folders(archive, folders):
    listing = run("list", archive)
    assert [name for name in listing.split() if name.endswith("/")] == folders
    run("unpack", archive, "back")
    run("pack", "back", "again.nsk")
    assert run("list", "again.nsk") == listing
    subprocess.run(["rm", "-r", "back", "again.nsk", archive], check=True)


def check(folders, name, depth):
    helpers.make_term("live", 4)
    run("pack", "live", "added.nsk")
    innermost = [nest(folder, name, depth) for folder in folders]
    for options in [["--versions"], ["--versions"], []]:
        assert run("add", *options, "added.nsk", "live") == "added 0 files, 2,000 already there\n"
    expect_folders("added.nsk", innermost)

    subprocess.run("rm -r live/exercise_*", shell=True, check=True)
    run("pack", "live", "alone.nsk")
    expect_folders("alone.nsk", innermost)
    subprocess.run(["rm", "-r", "live"], check=True)


try:
    check([""], "d", 4000)
    check([""], "output", 3000)
    check([""], "n" * 255, 200)
    check(["ann/", "bo/", "cy/"], "d", 2500)

    # More deep folders than can be open at once.
    check([f"{'w' * 250}/" * 8 + f"{number:03}{'x' * (number % 100)}/" for number in range(300)], "d", 2)
finally:
    subprocess.run(["rm", "-rf", "live", "back"], check=True)  # Few other tools can go so deep.
