#!/usr/bin/env python3
"""Times the built program on stations whose totals overlap a lot, and are sometimes wrong."""
import os
import random
import subprocess
from datetime import datetime, timedelta
from itertools import accumulate


def reports(minutes, lengths, days, error_rate):
    """Renews a total of each length every few minutes. The error rate doesn't change the rain."""
    weather, errors = random.Random(1), random.Random(2)
    per_hour = 60 // minutes
    fell, is_wet = [], False
    for _ in range(days * 24 * per_hour):
        is_wet ^= weather.random() < (0.15 if is_wet else 0.02) / per_hour
        fell.append(weather.randint(1, 3) if is_wet else 0)
    readings = list(accumulate(fell, initial=0))

    lines = ["station,end,hours,amount"]
    for hours in lengths:
        for end in range(hours * per_hour, len(readings)):
            amount = readings[end] - readings[end - hours * per_hour]
            amount += errors.random() < error_rate
            time = datetime(2027, 1, 1) + timedelta(minutes=end * minutes)
            lines.append(f"a,{time:%Y-%m-%dT%H:%M:%SZ},{hours},{amount}")
    return "\n".join(lines)


def cpu_seconds(text, exit_code):
    arguments = [os.environ["PROGRAM"], "-p", "1h", "--conflicts", "groups.csv"]
    before = os.times().children_user
    run = subprocess.run(arguments, input=text, text=True, capture_output=True, timeout=60)
    assert run.returncode == exit_code, run.stderr
    return os.times().children_user - before


# Setting reports aside may take a few times as long as the feed does. README.md has the times for
# stations that report more often than these.
for station in [
    dict(minutes=60, lengths=[24], days=500),
    dict(minutes=60, lengths=[1, 6, 12, 24], days=180),
    dict(minutes=20, lengths=[6, 24], days=30),
    dict(minutes=15, lengths=[24], days=20),
    dict(minutes=10, lengths=[1, 6, 12, 24], days=15),
]:
    honest = cpu_seconds(reports(**station, error_rate=0), exit_code=0)
    for error_rate in 0.001, 0.01, 0.1:
        taken = cpu_seconds(reports(**station, error_rate=error_rate), exit_code=1)
        assert taken < 10 * honest + 1, (station, error_rate, taken, honest)
