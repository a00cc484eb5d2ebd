#!/usr/bin/env python3
"""Runs the built program on a long record with corrections, and on one that never needed them."""
import random
from datetime import datetime, timedelta

from common import HEADER, gauge_readings, run

rng = random.Random(1)
readings = gauge_readings(rng.choice([0, 0, 0, 3]) for _ in range(30 * 365 * 24))
times = [(datetime(1997, 1, 1) + timedelta(hours=hour)).isoformat() for hour in range(len(readings))]
totals = [
    (f"a,{times[end]}Z,{hours}", readings[end] - readings[end - hours])
    for hours in (1, 6, 12, 24)
    for end in range(hours, len(readings), hours)
]


def feed_and_cpu_seconds(lines):
    rng.shuffle(lines)
    return run(["-p", "6h"], [f"{HEADER},correction", *lines], exit_code=0, timeout=60)


expected, honest = feed_and_cpu_seconds([f"{total},{amount}," for total, amount in totals])

# The feed is the same, and takes about as long, even if every total had to be corrected.
for error_rate in 0.001, 1:
    lines = []
    for total, amount in totals:
        if rng.random() < error_rate:
            lines += [f"{total},{amount + 999},no", f"{total},{amount},yes"]
        else:
            lines.append(f"{total},{amount},no")
    feed, taken = feed_and_cpu_seconds(lines)
    assert feed == expected, error_rate
    assert taken < 5 * honest + 1, (error_rate, taken, honest)
