#!/usr/bin/env python3
"""Runs the built program on long records of made-up weather, and checks the feed against it."""
import csv
import os
import random
import subprocess
from datetime import datetime, timedelta
from itertools import accumulate

YEAR = 365 * 24
TIMES = [
    (datetime(1997, 1, 1) + timedelta(hours=hour)).strftime("%Y-%m-%dT%H:%M:%SZ")
    for hour in range(30 * YEAR + 1)
]
HOURS = {time: hour for hour, time in enumerate(TIMES)}
rng = random.Random(1)


class Weather:
    """Spells of rain. A value is -1 for dry, 0 for a trace, or else a number of tenths."""

    def __init__(self, hour_count):
        self.hour_count = hour_count
        hourly, is_wet = [], False
        for _ in range(hour_count):
            is_wet ^= rng.random() < (0.15 if is_wet else 0.02)
            hourly.append(rng.randrange(20) if is_wet else -1)
        self.tenths = list(accumulate((max(value, 0) for value in hourly), initial=0))
        self.wet_hours = list(accumulate((value >= 0 for value in hourly), initial=0))

    def value(self, start, end):
        if self.wet_hours[start] == self.wet_hours[end]:
            return -1
        return self.tenths[end] - self.tenths[start]


def to_cell(value):
    return {-1: "0", 0: "T"}.get(value, str(value))


def from_cell(cell):
    return -1 if cell == "0" else 0 if cell == "T" else int(cell)


def write_reports(stations, is_rolling):
    """Leaves out one report in twenty, and returns those that it gave a wrong amount."""
    wrong = set()
    with open("reports.csv", "w") as out:
        out.write("station,end,hours,amount\n")
        for name, weather in stations.items():
            for length in (1, 6, 12, 24):
                for end in range(length, weather.hour_count + 1, 1 if is_rolling else length):
                    if rng.random() < 0.05:
                        continue
                    value = weather.value(end - length, end)
                    if rng.random() < 0.001:
                        value = max(value, 0) + rng.choice([1, 999])
                        wrong.add((name, f"{length}h@{TIMES[end]}={value}"))
                    out.write(f"{name},{TIMES[end]},{length},{to_cell(value)}\n")
    return wrong


def check(station_count, years, is_rolling, period):
    stations = {f"s{index}": Weather(years * YEAR) for index in range(station_count)}
    wrong = write_reports(stations, is_rolling)
    arguments = ["reports.csv", "-p", f"{period}h", "-o", "feed.csv", "--conflicts", "groups.csv"]
    assert subprocess.run([os.environ["PROGRAM"], *arguments], timeout=120).returncode == 1

    groups = {}
    for row in csv.DictReader(open("groups.csv")):
        report = (row["station"], f"{row['hours']}h@{row['end']}={row['amount']}")
        groups.setdefault((row["station"], row["conflict"]), set()).add(report)
    assert all(group & wrong for group in groups.values()), "honest reports were in conflict"
    set_aside = set().union(*groups.values())

    row_count = exact_count = 0
    for row in csv.DictReader(open("feed.csv")):
        row_count += 1
        exact_count += row["status"] == "exact"
        cited = {(row["station"], report) for report in row["reports"].split()}
        assert not cited & set_aside, row
        if not cited & wrong:
            fell = stations[row["station"]].value(HOURS[row["start"]], HOURS[row["end"]])
            assert from_cell(row["min"]) <= fell, row
            assert row["max"] == "" or fell <= from_cell(row["max"]), row

    assert row_count == station_count * years * YEAR // period, row_count
    assert exact_count > 0.95 * row_count, (exact_count, row_count)


check(station_count=100, years=1, is_rolling=False, period=6)
check(station_count=1, years=30, is_rolling=False, period=1)
check(station_count=1, years=2, is_rolling=True, period=1)
