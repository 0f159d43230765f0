#!/usr/bin/env python3
"""Draws tables where something could fit by luck, and checks that it isn't listed.

`luck.py FIRST LAST` tries other seeds.
"""
from decimal import Decimal

from tables import expect_one_formula, money, report_on, run_checks, spoil


def check_unrelated_columns(rng):
    """Columns that have nothing to do with a formula are never in it, and excuse no mistake."""
    rate, most = rng.choice([0.01, 0.1]), rng.choice([1, 1, 2])
    rows = []
    for _ in range(200):
        net, tax = money(rng), money(rng)
        rare = {f"rare{n}": rng.randint(1, most) * (rng.random() < rate) for n in range(24)}
        rows.append({"net": net, "tax": tax, "total": net + tax, **rare})

    cent = Decimal("0.01")
    mistakes = spoil(rng, rows, "total", 0.15, rng.choice([[cent], [cent, -cent], [1]]))
    expect_one_formula(rows, ["net", "tax", "total"], mistakes, "--tolerance", "20")


def check_unrelated_flags(rng):
    """Nor does a common flag get into a formula, by switching off a part that's usually zero."""
    rate = rng.choice([0.6, 0.75, 0.9])
    rows = []
    for at in range(1000):
        total, refund = money(rng), money(rng) * (at % 50 == 0)
        flags = {f"flag{n}": int(rng.random() < rate) for n in range(10)}
        rows.append({"total": total, "refund": refund, "paid": total - refund, **flags})

    ordinary = [row for row in rows if not row["refund"]]
    spoil(rng, ordinary, "total", 0.015, [1, -7, 250])
    wrong = {at + 2 for at, row in enumerate(rows) if row["total"] != row["paid"] + row["refund"]}
    expect_one_formula(rows, ["total", "refund", "paid"], wrong)


def check_repeated_rows(rng):
    """Noise has no formulas, if its rows are copied, or a join puts them beside other columns."""
    is_joined = rng.random() < 0.5
    most = rng.choice([1, 2, 4, 9])
    names = [f"x{n}" for n in range(10)]
    records = [{name: rng.randint(0, most) for name in names} for _ in range(rng.randint(8, 14))]
    rows = rng.choices(records, k=300)
    if is_joined:
        rows = [{"id": at, "amount": money(rng), **row} for at, row in enumerate(rows)]
    report, entries = report_on(rows)

    # The four or five records of one group can still fit by luck, as README.md says.
    for entry in entries:
        columns = set().union(*entry.zero_sum)
        supporting = [rows[line - 2] for line in entry.supporting & entry.scope]
        different = {tuple(row[name] for name in columns) for row in supporting}
        assert " where " in entry.title and len(different) <= 5, report


run_checks([check_unrelated_columns, check_unrelated_flags, check_repeated_rows])
