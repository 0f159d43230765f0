"""Helpers for the scripts that draw tables whose formulas and mistakes are known."""
import random
import sys
from decimal import Decimal

from audit import audit


def money(rng):
    return Decimal(rng.randint(100, 99999)) / 100


def report_on(rows, *options):
    return audit([{name: str(value) for name, value in row.items()} for row in rows], *options)


def spoil(rng, rows, name, rate, mistakes):
    """Adds one of `mistakes` to a column in a share of the rows, and returns their lines."""
    spoiled = rng.sample(range(len(rows)), int(rate * len(rows)))
    for at in spoiled:
        rows[at][name] += rng.choice(mistakes)
    return {at + 2 for at in spoiled}


def expect_one_formula(rows, columns, mistakes, *options):
    report, entries = report_on(rows, *options)
    assert len(entries) == 1, report
    assert set().union(*entries[0].zero_sum) == set(columns), report
    assert set(entries[0].breaking) == mistakes, report


def blamed(entries):
    return set().union(*(set(entry.breaking) & entry.scope for entry in entries))


def run_checks(checks):
    seeds = range(int(sys.argv[1]), int(sys.argv[2]) + 1) if sys.argv[1:] else range(1, 31)
    for seed in seeds:
        for check in checks:
            try:
                check(random.Random(seed))
            except Exception:
                print(f"{check.__name__} failed with seed {seed}", file=sys.stderr)
                raise
