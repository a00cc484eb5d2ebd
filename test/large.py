#!/usr/bin/env python3
"""Runs the built program on long records of made-up weather, and checks the feed against it."""
import random
from collections import Counter
from datetime import datetime, timedelta

from common import HEADER, audited_rows, gauge_readings, run, to_cell, wet_spells

YEAR = 365 * 24
TIMES = [
    (datetime(1997, 1, 1) + timedelta(hours=hour)).strftime("%Y-%m-%dT%H:%M:%SZ")
    for hour in range(30 * YEAR + 1)
]
HOURS = {time: hour for hour, time in enumerate(TIMES)}
rng = random.Random(1)


class Weather:
    """Spells of rain in whole tenths, with some hours that have only a trace."""

    def __init__(self, hour_count):
        self.hour_count = hour_count
        hourly = [rng.randrange(20) if is_wet else -1 for is_wet in wet_spells(rng, hour_count)]
        self.tenths = gauge_readings(max(value, 0) for value in hourly)
        self.wet_hours = gauge_readings(value >= 0 for value in hourly)

    def value(self, start, end):
        if self.wet_hours[start] == self.wet_hours[end]:
            return -1
        return self.tenths[end] - self.tenths[start]


def write_reports(stations, is_rolling):
    """Leaves out one report in twenty, and returns those that it gave a wrong amount."""
    wrong = set()
    with open("reports.csv", "w") as out:
        out.write(f"{HEADER}\n")
        for name, weather in stations.items():
            for length in (1, 6, 12, 24):
                for end in range(length, weather.hour_count + 1, 1 if is_rolling else length):
                    if rng.random() < 0.05:
                        continue
                    value = weather.value(end - length, end)
                    if rng.random() < 0.001:
                        value = max(value, 0) + rng.choice([1, 999])
                        wrong.add((name, f"{length}h@{TIMES[end]}={value}"))
                    out.write(f"{name},{TIMES[end]},{length},{to_cell(value)}\n")
    return wrong


def check(station_count, years, is_rolling, period):
    stations = {f"s{index}": Weather(years * YEAR) for index in range(station_count)}
    wrong = write_reports(stations, is_rolling)
    arguments = ["reports.csv", "-p", f"{period}h", "-o", "feed.csv", "--conflicts", "groups.csv"]
    run(arguments, exit_code=1, timeout=120)

    def fell_in(row):
        return stations[row["station"]].value(HOURS[row["start"]], HOURS[row["end"]])

    rows = audited_rows("feed.csv", "groups.csv", wrong, fell_in, sign="=")
    statuses = Counter(row["status"] for row in rows)
    row_count = sum(statuses.values())
    assert row_count == station_count * years * YEAR // period, row_count
    assert statuses["exact"] > 0.95 * row_count, statuses


check(station_count=100, years=1, is_rolling=False, period=6)
check(station_count=1, years=30, is_rolling=False, period=1)
check(station_count=1, years=2, is_rolling=True, period=1)
