"""What the scripts share: making up weather, running the built program, and judging its output.

A value is -1 for dry, 0 for a trace, or else a number of tenths.
"""
import csv
import os
import subprocess
from collections import namedtuple
from itertools import accumulate

HEADER = "station,end,hours,amount"

Run = namedtuple("Run", "output cpu_seconds")


def to_cell(value):
    return {-1: "0", 0: "T"}.get(value, str(value))


def from_cell(cell):
    return -1 if cell == "0" else 0 if cell == "T" else int(cell)


def wet_spells(rng, step_count, start=0.02, stop=0.15):
    """Yields whether each step is wet, given the chances that a spell starts and stops in one."""
    is_wet = False
    for _ in range(step_count):
        is_wet ^= rng.random() < (stop if is_wet else start)
        yield is_wet


def gauge_readings(amounts):
    """What a gauge that's never emptied shows before each step, and after the last."""
    return list(accumulate(amounts, initial=0))


def rounded(readings, start, end):
    """The value at a station that rounds. The readings are in thousandths of a tenth."""
    fell = readings[end] - readings[start]
    return (fell + 500) // 1000 if fell else -1


def whole(readings, start, end):
    """The same at a station that carries each fraction over, so that its totals add up exactly."""
    tenths = readings[end] // 1000 - readings[start] // 1000
    return tenths if readings[end] > readings[start] else -1


def run(arguments, lines=(), *, exit_code, timeout):
    """Gives the program the lines as standard input. A clean run has to print no message."""
    command, text = [os.environ["PROGRAM"], *arguments], "\n".join(lines)
    before = os.times().children_user
    ended = subprocess.run(command, input=text, text=True, capture_output=True, timeout=timeout)
    assert ended.returncode == exit_code, (ended.returncode, ended.stderr[:1000])
    assert exit_code != 0 or ended.stderr == "", ended.stderr[:1000]
    return Run(ended.stdout, os.times().children_user - before)


def check_bounds(row, fell):
    assert from_cell(row["min"]) <= fell, row
    assert row["max"] == "" or fell <= from_cell(row["max"]), row


def audited_rows(feed_file, conflicts_file, wrong, fell_in, sign):
    """Yields the rows of a saved feed, and checks them and the conflicts against the weather.

    `wrong` has the station and citation of each wrong report. `sign` is a citation's = or ~.
    `fell_in` gives the true value for a row.
    """
    groups = {}
    for row in csv.DictReader(open(conflicts_file)):
        report = (row["station"], f"{row['hours']}h@{row['end']}{sign}{row['amount']}")
        groups.setdefault((row["station"], row["conflict"]), set()).add(report)
    assert all(group & wrong for group in groups.values()), "honest reports were in conflict"
    set_aside = set().union(*groups.values())

    for row in csv.DictReader(open(feed_file)):
        cited = {(row["station"], report) for report in row["reports"].split()}
        assert not cited & set_aside, row
        if not cited & wrong:
            check_bounds(row, fell_in(row))
        yield row
