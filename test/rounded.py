#!/usr/bin/env python3
"""Runs the built program on a year of rounded totals, renewed every hour, and times it.

Rain is counted in thousandths of a tenth. A value is -1 for dry, 0 for a trace, or else tenths.
"""
import csv
import os
import random
import subprocess
from datetime import datetime, timedelta
from itertools import accumulate, product

YEAR = 365 * 24
START = datetime(2027, 1, 1)
TIMES = [f"{START + timedelta(hours=hour):%Y-%m-%dT%H:%M:%SZ}" for hour in range(YEAR + 1)]
HOURS = {time: hour for hour, time in enumerate(TIMES)}
CLIMATES = {
    "spells": lambda rng, is_wet: rng.randrange(8000) if is_wet else 0,
    "always wet": lambda rng, _: rng.randrange(1, 20_000),
    "drizzle": lambda rng, _: rng.randrange(300),
    "exact halves": lambda rng, _: 500 * rng.randrange(4),
}


def gauge_readings(climate):
    rng, hourly, is_wet = random.Random(1), [], False
    for _ in range(YEAR):
        is_wet ^= rng.random() < (0.15 if is_wet else 0.02)
        hourly.append(CLIMATES[climate](rng, is_wet))
    return list(accumulate(hourly, initial=0))


def rounded(readings, start, end):
    fell = readings[end] - readings[start]
    return (fell + 500) // 1000 if fell else -1


def whole(readings, start, end):
    """A gauge that carries each fraction over, so that its totals add up exactly."""
    tenths = readings[end] // 1000 - readings[start] // 1000
    return tenths if readings[end] > readings[start] else -1


def to_cell(value):
    return {-1: "0", 0: "T"}.get(value, str(value))


def from_cell(cell):
    return -1 if cell == "0" else 0 if cell == "T" else int(cell)


def run(readings, gauge, error_rate):
    """Returns the CPU seconds taken, and the citations of the wrong reports."""
    rng, lines, wrong = random.Random(2), ["station,end,hours,amount"], set()
    for length in 1, 6, 12, 24:
        for end in range(length, YEAR + 1):
            value = gauge(readings, end - length, end)
            if rng.random() < error_rate:
                value = max(value, 0) + rng.choice([1, 2, 999])
                wrong.add(f"{length}h@{TIMES[end]}~{value}")
            lines.append(f"a,{TIMES[end]},{length},{to_cell(value)}")

    arguments = [os.environ["PROGRAM"], "-p", "3h", "-o", "feed.csv", "--conflicts", "groups.csv"]
    arguments += ["--rounded"] if gauge is rounded else []
    before = os.times().children_user
    text = "\n".join(lines)
    ended = subprocess.run(arguments, input=text, text=True, capture_output=True, timeout=60)
    assert ended.returncode == (1 if wrong else 0), ended.stderr
    return os.times().children_user - before, wrong


def check_outputs(readings, wrong):
    groups = {}
    for row in csv.DictReader(open("groups.csv")):
        report = f"{row['hours']}h@{row['end']}~{row['amount']}"
        groups.setdefault(row["conflict"], set()).add(report)
    assert all(group & wrong for group in groups.values()), "honest reports were in conflict"
    set_aside = set().union(*groups.values())

    rows = list(csv.DictReader(open("feed.csv")))
    assert len(rows) == YEAR // 3
    for row in rows:
        cited = set(row["reports"].split())
        assert not cited & set_aside, row
        if not cited & wrong:
            fell = rounded(readings, HOURS[row["start"]], HOURS[row["end"]])
            assert from_cell(row["min"]) <= fell, row
            assert row["max"] == "" or fell <= from_cell(row["max"]), row

        # Three hourly totals alone leave no more room than this.
        if not wrong:
            assert max(from_cell(row["max"]), 0) - max(from_cell(row["min"]), 0) <= 2, row


for climate, error_rate in product(CLIMATES, [0, 0.001]):
    readings = gauge_readings(climate)
    usual, _ = run(readings, whole, error_rate)
    taken, wrong = run(readings, rounded, error_rate)
    check_outputs(readings, wrong)
    assert taken < 4 * usual + 0.5, (climate, error_rate, taken, usual)
