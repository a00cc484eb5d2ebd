#!/usr/bin/env python3
"""Times the built program on stations whose totals overlap a lot, and are sometimes wrong."""
import os
import random
import subprocess
from datetime import datetime, timedelta
from itertools import accumulate


def reports(minutes, lengths, days, error_rate):
    """Renews a total of each length every few minutes. The weather is the same at any error rate."""
    weather, errors = random.Random(1), random.Random(2)
    per_hour = 60 // minutes
    fell, is_wet = [], False
    for _ in range(days * 24 * per_hour):
        is_wet ^= weather.random() < (0.15 if is_wet else 0.02) / per_hour
        fell.append(weather.randint(1, 3) if is_wet else 0)
    readings = list(accumulate(fell, initial=0))

    lines = ["station,end,hours,amount"]
    for hours in lengths:
        for end in range(hours * per_hour, len(readings)):
            amount = readings[end] - readings[end - hours * per_hour]
            amount += errors.random() < error_rate
            time = datetime(2027, 1, 1) + timedelta(minutes=end * minutes)
            lines.append(f"a,{time:%Y-%m-%dT%H:%M:%SZ},{hours},{amount}")
    return "\n".join(lines)


def run(text):
    arguments = [os.environ["PROGRAM"], "-p", "1h", "--conflicts", "groups.csv"]
    return subprocess.run(arguments, input=text, text=True, capture_output=True, timeout=60)


assert run(reports(minutes=10, lengths=[1, 6, 12, 24], days=30, error_rate=0.001)).returncode == 1
