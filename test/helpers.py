"""What the Python scripts here and in slow/ share."""
import os
import pathlib
import subprocess
import sys

HERE = pathlib.Path(__file__).resolve().parent

# This still has to be found once a script has changed its folder, and by any that it starts.
PROGRAM = os.environ["PROGRAM"] = os.path.abspath(os.environ["PROGRAM"])


def run(*arguments, **options):
    """Runs the program, which has to succeed, and returns what it printed."""
    return subprocess.check_output([PROGRAM, *arguments], **options).decode()


def run_script(name, *arguments):
    """Runs one of the scripts in test/, which has to succeed."""
    subprocess.run([sys.executable, HERE / name, *map(str, arguments)], check=True)


def make_term(folder, exercise_count):
    """Writes 500 students' answers to each exercise."""
    run_script("make_term.py", folder, exercise_count, 500)


def write(path, contents):
    """Writes a file, and makes the folders that it's in."""
    path = pathlib.Path(path)
    path.parent.mkdir(parents=True, exist_ok=True)
    path.write_bytes(contents)


def next_attempt(contents, rng, number):
    """Replaces a random line by one that prints the number."""
    lines = contents.split(b"\n")
    lines[rng.randrange(len(lines))] = b"print(%d);" % number
    return b"\n".join(lines)
