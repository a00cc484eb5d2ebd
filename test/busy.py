#!/usr/bin/env python3
"""Times the built program on stations that renew their totals every minute, and are never wrong.

Rain is counted in thousandths of a tenth. A value is -1 for dry, 0 for a trace, or else tenths.
"""
import csv
import os
import random
import subprocess
from datetime import datetime, timedelta
from itertools import accumulate, product

DAY = 24 * 60
START = datetime(2027, 1, 1)


def time_of(minute):
    return f"{START + timedelta(minutes=minute):%Y-%m-%dT%H:%M:%SZ}"


def feed_of(lines, arguments):
    """Returns the rows, which have to come within ten seconds."""
    text = "\n".join(["station,end,hours,amount", *lines])
    command = [os.environ["PROGRAM"], *arguments]
    before = os.times().children_user
    run = subprocess.run(command, input=text, text=True, capture_output=True, timeout=30)
    taken = os.times().children_user - before
    assert (run.returncode, run.stderr) == (0, ""), run.stderr[:1000]
    assert taken < 10, (arguments, taken)
    return list(csv.DictReader(run.stdout.splitlines()))


def steady_rain(start, end):
    return sum(minute % 23 == 0 for minute in range(start, end))


lines = [f"A,{time_of(end)},24,{steady_rain(end - DAY, end)}" for end in range(3 * DAY)]
assert [(row["min"], row["max"]) for row in feed_of(lines, ["-p", "6h"])] == [
    *[(str(steady_rain(start, start + 360)),) * 2 for start in range(-DAY, 3 * DAY - 360, 360)],
    ("15", ""),
]

CLIMATES = {
    "dry": lambda rng, _: 0,
    "drizzle": lambda rng, _: int(rng.random() < 0.001),
    "light": lambda rng, _: rng.randrange(100),
    "random": lambda rng, _: rng.choice([0, 0, 1000, 2000]),
    "spells": lambda rng, is_wet: rng.randrange(3000) if is_wet else 0,
}

# The minutes at which totals end, and their hours. The weather begins a day before the first.
HABITS = {
    "daily totals": lambda rng: product(range(DAY, 4 * DAY), [24]),
    "all totals": lambda rng: product(range(DAY, 4 * DAY), [1, 6, 12, 24]),
    "with gaps": lambda rng: product(rng.sample(range(DAY, 4 * DAY), 2 * DAY), [24]),
    "hourly at first": lambda rng: product(
        [*range(DAY, 8 * DAY, 60), *range(8 * DAY, 10 * DAY)], [24]
    ),
}


def gauge_readings(rng, climate):
    fell, is_wet = [], False
    for _ in range(11 * DAY):
        is_wet ^= rng.random() < (0.003 if is_wet else 0.001)
        fell.append(CLIMATES[climate](rng, is_wet))
    return list(accumulate(fell, initial=0))


def value(readings, start, end, is_rounded):
    """A gauge that doesn't round carries each fraction over, so that its totals add up exactly."""
    before, after = readings[start], readings[end]
    if before == after:
        return -1
    return (after - before + 500) // 1000 if is_rounded else after // 1000 - before // 1000


def to_cell(value):
    return {-1: "0", 0: "T"}.get(value, str(value))


def from_cell(cell):
    return -1 if cell == "0" else 0 if cell == "T" else int(cell)


for seed, (climate, habit, is_rounded) in enumerate(product(CLIMATES, HABITS, [False, True])):
    rng = random.Random(seed)
    readings = gauge_readings(rng, climate)
    lines = [
        f"A,{time_of(end)},{hours},{to_cell(value(readings, end - 60 * hours, end, is_rounded))}"
        for end, hours in HABITS[habit](rng)
    ]
    period = rng.choice([30, 60, 60, 360, DAY])
    print(climate, habit, is_rounded, period, flush=True)
    for row in feed_of(lines, ["-p", f"{period}m"] + ["--rounded"] * is_rounded):
        start = (datetime.fromisoformat(row["start"][:-1]) - START) // timedelta(minutes=1)
        fell = value(readings, start, start + period, is_rounded)
        assert from_cell(row["min"]) <= fell, row
        assert row["max"] == "" or fell <= from_cell(row["max"]), row
