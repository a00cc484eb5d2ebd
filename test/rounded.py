#!/usr/bin/env python3
"""Runs the built program on a year of rounded totals, renewed every hour, and times it.

Rain is counted in thousandths of a tenth.
"""
import random
from datetime import datetime, timedelta
from itertools import product

from common import (
    HEADER, audited_rows, from_cell, gauge_readings, rounded, run, to_cell, wet_spells, whole
)

YEAR = 365 * 24
START = datetime(2027, 1, 1)
TIMES = [f"{START + timedelta(hours=hour):%Y-%m-%dT%H:%M:%SZ}" for hour in range(YEAR + 1)]
HOURS = {time: hour for hour, time in enumerate(TIMES)}
CLIMATES = {
    "spells": lambda rng, is_wet: rng.randrange(8000) if is_wet else 0,
    "always wet": lambda rng, _: rng.randrange(1, 20_000),
    "drizzle": lambda rng, _: rng.randrange(300),
    "exact halves": lambda rng, _: 500 * rng.randrange(4),
}


def save_feed(readings, gauge, error_rate):
    """Returns the CPU seconds taken, and the wrong reports."""
    rng, lines, wrong = random.Random(2), [HEADER], set()
    for length in 1, 6, 12, 24:
        for end in range(length, YEAR + 1):
            value = gauge(readings, end - length, end)
            if rng.random() < error_rate:
                value = max(value, 0) + rng.choice([1, 2, 999])
                wrong.add(("a", f"{length}h@{TIMES[end]}~{value}"))
            lines.append(f"a,{TIMES[end]},{length},{to_cell(value)}")

    arguments = ["-p", "3h", "-o", "feed.csv", "--conflicts", "groups.csv"]
    arguments += ["--rounded"] if gauge is rounded else []
    return run(arguments, lines, exit_code=1 if wrong else 0, timeout=60).cpu_seconds, wrong


def check_outputs(readings, wrong):
    def fell_in(row):
        return rounded(readings, HOURS[row["start"]], HOURS[row["end"]])

    rows = list(audited_rows("feed.csv", "groups.csv", wrong, fell_in, sign="~"))
    assert len(rows) == YEAR // 3

    # Three hourly totals alone leave no more room than this.
    if not wrong:
        for row in rows:
            assert max(from_cell(row["max"]), 0) - max(from_cell(row["min"]), 0) <= 2, row


for climate, error_rate in product(CLIMATES, [0, 0.001]):
    weather = random.Random(1)
    spells = wet_spells(weather, YEAR)
    readings = gauge_readings(CLIMATES[climate](weather, is_wet) for is_wet in spells)
    usual, _ = save_feed(readings, whole, error_rate)
    taken, wrong = save_feed(readings, rounded, error_rate)
    check_outputs(readings, wrong)
    assert taken < 4 * usual + 0.5, (climate, error_rate, taken, usual)
