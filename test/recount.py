#!/usr/bin/env python3
"""Audits the reports on made-up exports of orders, whose formulas are known."""
import os
import random
from decimal import Decimal

from audit import audit, run

TAX_RATES = {"EU": Decimal("0.2"), "UK": Decimal("0.2"), "CA": Decimal("0.05"), "US": 0}

PLANTED = [
    "gross = price * quantity",
    "discount = gross * rate",
    "net = gross - discount",
    "tax = 0.05 * net where region is CA",
    "tax = 0.2 * net where region is EU or UK",
    "tax = 0 where region is US",
    "total = net + tax + shipping",
    "paid = total - refund",
    "year = q1 + q2 + q3 + q4",
    "fahrenheit = 1.8 * celsius + 32",
]


def make_row(rng, noise_columns):
    def money():
        return Decimal(rng.randint(100, 99999)) / 100

    row = {"region": rng.choice(list(TAX_RATES)), "channel": rng.choice(["web", "shop"])}
    row["price"], row["quantity"] = money(), rng.randint(1, 9)
    row["gross"] = row["price"] * row["quantity"]
    row["rate"] = Decimal(rng.choice([0, 10, 25])) / 100
    row["discount"] = row["gross"] * row["rate"]
    row["net"] = row["gross"] - row["discount"]
    row["tax"] = row["net"] * TAX_RATES[row["region"]]
    row["shipping"] = money()
    row["total"] = row["net"] + row["tax"] + row["shipping"]
    row["refund"] = money() if rng.random() < 0.02 else 0
    row["paid"] = row["total"] - row["refund"]
    quarters = {f"q{n}": rng.randint(0, 500) for n in range(1, 5)}
    row.update(quarters, year=sum(quarters.values()))
    row["celsius"] = Decimal(rng.randint(-100, 400)) / 10
    row["fahrenheit"] = row["celsius"] * Decimal("1.8") + 32
    for n in range(noise_columns):
        row[f"noise{n}"] = rng.randint(0, [1, 5, 9999, 9999][n % 4])

    for name in ["gross", "total", "year", "fahrenheit"]:
        if rng.random() < 0.01:
            row[name] += rng.randint(1, 50)

    def written(value):
        return "" if not isinstance(value, str) and rng.random() < 0.03 else str(value)

    return {name: written(value) for name, value in row.items()}


def run_on_one_core():
    cores = os.sched_getaffinity(0)
    os.sched_setaffinity(0, [min(cores)])
    report = run()
    os.sched_setaffinity(0, cores)
    return report


def check_export(seed, row_count, noise_columns, also_on_one_core=False):
    rng = random.Random(seed)
    rows = [make_row(rng, noise_columns) for _ in range(row_count)]
    report, entries = audit(rows)
    assert run() == report, "a second run gave another report"
    if also_on_one_core and hasattr(os, "sched_setaffinity"):
        assert run_on_one_core() == report, "one core gave another report"

    # The planted formulas are independent, so any other is either false or follows from them.
    titles = [entry.title for entry in entries]
    assert titles == PLANTED, titles


check_export(seed=1, row_count=1000, noise_columns=0, also_on_one_core=True)
check_export(seed=2, row_count=2000, noise_columns=80)
check_export(seed=3, row_count=30_000, noise_columns=8, also_on_one_core=True)
