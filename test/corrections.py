#!/usr/bin/env python3
"""Runs the built program on a long record with corrections, and on one that never needed them."""
import os
import random
import subprocess
from datetime import datetime, timedelta
from itertools import accumulate

rng = random.Random(1)
readings = list(accumulate((rng.choice([0, 0, 0, 3]) for _ in range(30 * 365 * 24)), initial=0))
times = [(datetime(1997, 1, 1) + timedelta(hours=hour)).isoformat() for hour in range(len(readings))]
totals = [
    (f"a,{times[end]}Z,{hours}", readings[end] - readings[end - hours])
    for hours in (1, 6, 12, 24)
    for end in range(hours, len(readings), hours)
]


def feed_and_cpu_seconds(lines):
    rng.shuffle(lines)
    text = "\n".join(["station,end,hours,amount,correction", *lines])
    before = os.times().children_user
    run = subprocess.run(
        [os.environ["PROGRAM"], "-p", "6h"], input=text, text=True, capture_output=True, timeout=60
    )
    assert (run.returncode, run.stderr) == (0, ""), run.stderr[:1000]
    return run.stdout, os.times().children_user - before


expected, honest = feed_and_cpu_seconds([f"{total},{amount}," for total, amount in totals])

# The feed is the same, and takes about as long, even if every total had to be corrected.
for error_rate in 0.001, 1:
    lines = []
    for total, amount in totals:
        if rng.random() < error_rate:
            lines += [f"{total},{amount + 999},no", f"{total},{amount},yes"]
        else:
            lines.append(f"{total},{amount},no")
    feed, taken = feed_and_cpu_seconds(lines)
    assert feed == expected, error_rate
    assert taken < 5 * honest + 1, (error_rate, taken, honest)
