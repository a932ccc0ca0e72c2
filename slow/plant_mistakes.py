#!/usr/bin/env python3
"""Plants each mistake in mistakes.txt in a clone of the last commit, and fails if one isn't caught.

Give words to plant only the mistakes whose titles have one of them.
"""
import collections
import pathlib
import subprocess
import sys
import tempfile

HERE = pathlib.Path(__file__).resolve().parent

Mistake = collections.namedtuple("Mistake", "checker path title right wrong")


def read_mistakes():
    for entry in (HERE / "mistakes.txt").read_text().split("\n\n"):
        lines = [line for line in entry.splitlines() if not line.startswith("#")]
        if lines:
            heading, right, wrong = lines
            yield Mistake(*heading.split(" ", 2), right[2:], wrong[2:])


def passes(command, clone):
    return subprocess.run(["stet", command], cwd=clone, capture_output=True).returncode == 0


def verdict(mistake, clone):
    file = clone / mistake.path
    code = file.read_text()
    if code.count(mistake.right) != 1:
        return "OUT OF DATE"
    file.write_text(code.replace(mistake.right, mistake.wrong))
    try:
        # Otherwise a slip in the list would count as a catch.
        if not passes("check", clone):
            return "DOESN'T COMPILE"
        return "MISSED" if passes(mistake.checker, clone) else "caught"
    finally:
        file.write_text(code)


def main(words):
    chosen = [it for it in read_mistakes() if not words or any(word in it.title for word in words)]
    with tempfile.TemporaryDirectory() as folder:
        clone = pathlib.Path(folder)
        subprocess.run(["git", "clone", "--quiet", HERE.parent, clone], check=True)
        if not (passes("prove", clone) and passes("test", clone)):
            sys.exit("The last commit fails with no mistake planted.")
        caught = 0
        for mistake in chosen:
            result = verdict(mistake, clone)
            caught += result == "caught"
            print(f"{result:15} {mistake.checker:5} {mistake.title}", flush=True)
    print(f"{caught} of {len(chosen)} were caught.")
    sys.exit(0 if chosen and caught == len(chosen) else 1)


main(sys.argv[1:])
