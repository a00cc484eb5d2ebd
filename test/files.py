#!/usr/bin/env python3
"""Tries each way to give the built program its input, its feed and its conflicts.

If any two are one file, the run has to be refused with nothing changed. Otherwise each file has to
end up with its own contents.
"""
import os
import subprocess
import tempfile
from contextlib import ExitStack
from itertools import product
from pathlib import Path

PROGRAM = os.environ["PROGRAM"]
REPORTS = "station,end,hours,amount\na,2027-01-08T06:00:00Z,6,1\n"
FEED = (
    "station,start,end,status,amount,min,max,reports,conflicts\n"
    "a,2027-01-08T00:00:00Z,2027-01-08T06:00:00Z,exact,1,1,1,6h@2027-01-08T06:00:00Z=1,\n"
)
CONFLICTS = "station,conflict,end,hours,amount,lines\n"

# The file "new" doesn't exist before the run, unless a redirection makes it.
EXISTING = {"reports": REPORTS, "old": ""}
FILES = [*EXISTING, "new"]


def names_for(file):
    names = [file, f"links/../{file}", f"links/{file}", f"{file}.chain"]
    return names + [f"{file}.hard"] if file in EXISTING else names


def set_up(folder):
    (folder / "links").mkdir()
    for file in FILES:
        (folder / "links" / file).symlink_to(f"../{file}")
        (folder / f"{file}.chain").symlink_to(f"links/{file}")
    for file, text in EXISTING.items():
        (folder / file).write_text(text)
        os.link(folder / file, folder / f"{file}.hard")


def contents(path):
    return path.read_text() if path.exists() else None


def is_handled(folder, input_name, feed, conflicts):
    """An output is a file and the name that it's given by. A name of None is left out."""
    (feed_file, feed_name), (conflicts_file, conflicts_name) = feed, conflicts
    arguments = [PROGRAM, "-p", "6h"]
    for option, name in (["--out"], feed_name), (["--conflicts"], conflicts_name), ([], input_name):
        if name is not None:
            arguments += [*option, name]

    is_printed = feed_name in (None, "/dev/stdout")
    with ExitStack() as opened:
        stdin = stdout = subprocess.DEVNULL
        if input_name in (None, "-", "/dev/stdin"):
            stdin = opened.enter_context(open(folder / "reports"))
        if is_printed:
            stdout = opened.enter_context(open(folder / feed_file, "a"))
        before = [contents(folder / file) for file in FILES]
        run = subprocess.run(
            arguments, cwd=folder, stdin=stdin, stdout=stdout, stderr=subprocess.PIPE, timeout=60
        )

    if len({"reports", feed_file, conflicts_file}) < 3:
        return run.returncode == 2 and before == [contents(folder / file) for file in FILES]

    # A save parts a hard link from its file, so each output is read by the name that it was given.
    return (
        run.returncode == 0
        and contents(folder / "reports") == REPORTS
        and contents(folder / (feed_file if is_printed else feed_name)) == FEED
        and (conflicts_name is None or contents(folder / conflicts_name) == CONFLICTS)
    )


inputs = [None, "-", "/dev/stdin", "reports", "links/reports"]
named = [(file, name) for file in FILES for name in names_for(file)]
printed = [(file, name) for file in FILES for name in (None, "/dev/stdout")]
cases = list(product(inputs, named + printed, named + [(None, None)]))
wrong = []
for case in cases:
    with tempfile.TemporaryDirectory(dir=".") as folder:
        set_up(Path(folder))
        if not is_handled(Path(folder), *case):
            wrong.append(case)
assert not wrong, f"{len(wrong)} of {len(cases)} runs went wrong, such as {wrong[:3]}"
