#!/usr/bin/env python3
"""Times the built program on stations whose totals overlap a lot, and are sometimes wrong."""
import random
from datetime import datetime, timedelta

from common import HEADER, gauge_readings, run, wet_spells


def reports(minutes, lengths, days, error_rate):
    """Renews a total of each length every few minutes. The error rate doesn't change the rain."""
    weather, errors = random.Random(1), random.Random(2)
    per_hour = 60 // minutes
    spells = wet_spells(weather, days * 24 * per_hour, start=0.02 / per_hour, stop=0.15 / per_hour)
    readings = gauge_readings(weather.randint(1, 3) if is_wet else 0 for is_wet in spells)

    lines = [HEADER]
    for hours in lengths:
        for end in range(hours * per_hour, len(readings)):
            amount = readings[end] - readings[end - hours * per_hour]
            amount += errors.random() < error_rate
            time = datetime(2027, 1, 1) + timedelta(minutes=end * minutes)
            lines.append(f"a,{time:%Y-%m-%dT%H:%M:%SZ},{hours},{amount}")
    return lines


def cpu_seconds(lines, exit_code):
    arguments = ["-p", "1h", "--conflicts", "groups.csv"]
    return run(arguments, lines, exit_code=exit_code, timeout=60).cpu_seconds


# Setting reports aside may take a few times as long as the feed does. README.md has the times for
# stations that report more often than these.
for station in [
    dict(minutes=60, lengths=[24], days=500),
    dict(minutes=60, lengths=[1, 6, 12, 24], days=180),
    dict(minutes=20, lengths=[6, 24], days=30),
    dict(minutes=15, lengths=[24], days=20),
    dict(minutes=10, lengths=[1, 6, 12, 24], days=15),
]:
    honest = cpu_seconds(reports(**station, error_rate=0), exit_code=0)
    for error_rate in 0.001, 0.01, 0.1:
        taken = cpu_seconds(reports(**station, error_rate=error_rate), exit_code=1)
        assert taken < 10 * honest + 1, (station, error_rate, taken, honest)
