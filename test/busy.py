#!/usr/bin/env python3
"""Times the built program on stations that renew their totals every minute, and are never wrong.

Rain is counted in thousandths of a tenth.
"""
import csv
import random
from datetime import datetime, timedelta
from itertools import product

from common import HEADER, check_bounds, gauge_readings, rounded, run, to_cell, wet_spells, whole

DAY = 24 * 60
START = datetime(2027, 1, 1)


def time_of(minute):
    return f"{START + timedelta(minutes=minute):%Y-%m-%dT%H:%M:%SZ}"


def feed_of(lines, arguments):
    """Returns the rows, which have to come within ten seconds."""
    feed, taken = run(arguments, [HEADER, *lines], exit_code=0, timeout=30)
    assert taken < 10, (arguments, taken)
    return list(csv.DictReader(feed.splitlines()))


def steady_rain(start, end):
    return sum(minute % 23 == 0 for minute in range(start, end))


lines = [f"A,{time_of(end)},24,{steady_rain(end - DAY, end)}" for end in range(3 * DAY)]
assert [(row["min"], row["max"]) for row in feed_of(lines, ["-p", "6h"])] == [
    *[(str(steady_rain(start, start + 360)),) * 2 for start in range(-DAY, 3 * DAY - 360, 360)],
    ("15", ""),
]

CLIMATES = {
    "dry": lambda rng, _: 0,
    "drizzle": lambda rng, _: int(rng.random() < 0.001),
    "light": lambda rng, _: rng.randrange(100),
    "random": lambda rng, _: rng.choice([0, 0, 1000, 2000]),
    "spells": lambda rng, is_wet: rng.randrange(3000) if is_wet else 0,
}

# The minutes at which totals end, and their hours. The weather begins a day before the first.
HABITS = {
    "daily totals": lambda rng: product(range(DAY, 4 * DAY), [24]),
    "all totals": lambda rng: product(range(DAY, 4 * DAY), [1, 6, 12, 24]),
    "with gaps": lambda rng: product(rng.sample(range(DAY, 4 * DAY), 2 * DAY), [24]),
    "hourly at first": lambda rng: product(
        [*range(DAY, 8 * DAY, 60), *range(8 * DAY, 10 * DAY)], [24]
    ),
}

for seed, (climate, habit, is_rounded) in enumerate(product(CLIMATES, HABITS, [False, True])):
    rng = random.Random(seed)
    spells = wet_spells(rng, 11 * DAY, start=0.001, stop=0.003)
    readings = gauge_readings(CLIMATES[climate](rng, is_wet) for is_wet in spells)
    gauge = rounded if is_rounded else whole
    lines = [
        f"A,{time_of(end)},{hours},{to_cell(gauge(readings, end - 60 * hours, end))}"
        for end, hours in HABITS[habit](rng)
    ]
    period = rng.choice([30, 60, 60, 360, DAY])
    print(climate, habit, is_rounded, period, flush=True)
    for row in feed_of(lines, ["-p", f"{period}m"] + ["--rounded"] * is_rounded):
        start = (datetime.fromisoformat(row["start"][:-1]) - START) // timedelta(minutes=1)
        check_bounds(row, gauge(readings, start, start + period))
