#!/usr/bin/env python3
"""Plants each mistake in mistakes.txt in a copy of the project, and fails if one gets past its check.

Run it from the project's top. With words, it plants only the mistakes whose titles have one of them.
"""
import shutil
import subprocess
import sys
import tempfile
from pathlib import Path


def read_mistakes():
    for block in Path("slow/mistakes.txt").read_text().strip().split("\n\n"):
        if not block.startswith("#"):
            title, file, right, wrong, check = block.split("\n")
            yield title, file, right[2:], wrong[2:], check


def passes(check, folder):
    return subprocess.run(check.split(), cwd=folder, capture_output=True).returncode == 0


def plant(folder, file, right, wrong, check):
    path = folder / file
    source = path.read_text()
    if source.count(right) != 1:
        return "OUT OF DATE"
    if not passes(check, folder):
        return "FAILS ANYWAY"

    path.write_text(source.replace(right, wrong))
    try:
        if not passes("stet check", folder):
            return "WON'T COMPILE"
        return "GOT PAST" if passes(check, folder) else "caught"
    finally:
        path.write_text(source)


def main(words):
    verdicts = []
    with tempfile.TemporaryDirectory() as scratch:
        folder = Path(scratch) / "project"
        shutil.copytree(".", folder, ignore=shutil.ignore_patterns(".git", "tmp", "out", "dist"))
        for title, *mistake in read_mistakes():
            if not words or any(word in title for word in words):
                verdicts.append(plant(folder, *mistake))
                print(f"{verdicts[-1]:14}{title}", flush=True)

    return 0 if set(verdicts) == {"caught"} else 1


sys.exit(main(sys.argv[1:]))
