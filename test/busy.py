#!/usr/bin/env python3
"""Times the built program on a station that renews its totals every minute, and is never wrong."""
import csv
import os
import subprocess
from datetime import datetime, timedelta

DAY = 24 * 60
START = datetime(2027, 1, 1)


def time_of(minute):
    return f"{START + timedelta(minutes=minute):%Y-%m-%dT%H:%M:%SZ}"


def feed_of(lines, arguments):
    """Returns the rows, which have to come within ten seconds."""
    text = "\n".join(["station,end,hours,amount", *lines])
    command = [os.environ["PROGRAM"], *arguments]
    before = os.times().children_user
    run = subprocess.run(command, input=text, text=True, capture_output=True, timeout=30)
    taken = os.times().children_user - before
    assert (run.returncode, run.stderr) == (0, ""), run.stderr[:1000]
    assert taken < 10, (arguments, taken)
    return list(csv.DictReader(run.stdout.splitlines()))


def steady_rain(start, end):
    return sum(minute % 23 == 0 for minute in range(start, end))


lines = [f"A,{time_of(end)},24,{steady_rain(end - DAY, end)}" for end in range(3 * DAY)]
assert [(row["min"], row["max"]) for row in feed_of(lines, ["-p", "6h"])] == [
    *[(str(steady_rain(start, start + 360)),) * 2 for start in range(-DAY, 3 * DAY - 360, 360)],
    ("15", ""),
]
