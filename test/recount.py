#!/usr/bin/env python3
"""Runs the built program, $PROGRAM, on made-up exports, and checks all that it prints.

Each printed formula is parsed and counted again with Python's fractions, so this shares nothing
with the program: not the reading of decimals, the arithmetic or the wording.
"""
import csv
import os
import random
import re
import subprocess
from decimal import Decimal
from fractions import Fraction

TAX_RATES = {"EU": Decimal("0.2"), "UK": Decimal("0.2"), "CA": Decimal("0.05"), "US": 0}

PLANTED = [
    "gross = price * quantity",
    "discount = gross * rate",
    "net = gross - discount",
    "tax = 0.05 * net where region is CA",
    "tax = 0.2 * net where region is EU or UK",
    "tax = 0 where region is US",
    "total = net + tax + shipping",
    "paid = total - refund",
    "year = q1 + q2 + q3 + q4",
    "fahrenheit = 1.8 * celsius + 32",
]


def make_row(rng, noise_columns):
    def money():
        return Decimal(rng.randint(100, 99999)) / 100

    row = {"region": rng.choice(list(TAX_RATES)), "channel": rng.choice(["web", "shop"])}
    row["price"], row["quantity"] = money(), rng.randint(1, 9)
    row["gross"] = row["price"] * row["quantity"]
    row["rate"] = Decimal(rng.choice([0, 10, 25])) / 100
    row["discount"] = row["gross"] * row["rate"]
    row["net"] = row["gross"] - row["discount"]
    row["tax"] = row["net"] * TAX_RATES[row["region"]]
    row["shipping"] = money()
    row["total"] = row["net"] + row["tax"] + row["shipping"]
    row["refund"] = money() if rng.random() < 0.02 else 0
    row["paid"] = row["total"] - row["refund"]
    quarters = {f"q{n}": rng.randint(0, 500) for n in range(1, 5)}
    row.update(quarters, year=sum(quarters.values()))
    row["celsius"] = Decimal(rng.randint(-100, 400)) / 10
    row["fahrenheit"] = row["celsius"] * Decimal("1.8") + 32
    for n in range(noise_columns):
        row[f"noise{n}"] = rng.randint(0, [1, 5, 9999, 9999][n % 4])

    for name in ["gross", "total", "year", "fahrenheit"]:
        if rng.random() < 0.01:
            row[name] += rng.randint(1, 50)

    def written(value):
        return "" if not isinstance(value, str) and rng.random() < 0.03 else str(value)

    return {name: written(value) for name, value in row.items()}


def parse_sum(text):
    """Turns `2 * a * b - c` into {("a", "b"): 2, ("c",): -1}."""
    terms = {}
    for term in text.replace(" - ", " + -").split(" + "):
        weight, names = Fraction(-1 if term.startswith("-") else 1), []
        for factor in term.lstrip("-").split(" * "):
            if factor[0].isdigit():
                weight *= Fraction(factor)
            else:
                names.append(factor)
        terms[tuple(sorted(names))] = weight
    return terms


def evaluate(terms, row):
    total = 0
    for names, weight in terms.items():
        for name in names:
            weight *= Fraction(row[name])
        total += weight
    return total


def count(pattern, text):
    match = re.search(pattern.replace("#", r"([\d,]*\d)"), text)
    return int(match[1].replace(",", "")) if match else 0


def check_entry(entry, rows):
    """Checks one formula's counts and breaking rows, and returns its title."""
    title = entry.splitlines()[0].split(". ", 1)[1]
    equation, _, condition = title.partition(" where ")
    target, right = equation.split(" = ")
    terms = parse_sum(right)
    needed = {target}.union(*terms)
    category, _, labels = condition.partition(" is ")
    labels = labels.split(" or ")

    inside = {"supports": 0, "breaks": 0, "blank": 0}
    outside, breaking = dict(inside), []
    for line, row in enumerate(rows, start=2):
        counts = inside if not condition or (row[category] or "blank") in labels else outside
        if any(row[name] == "" for name in needed):
            counts["blank"] += 1
        elif (expected := evaluate(terms, row)) == Fraction(row[target]):
            counts["supports"] += 1
        else:
            counts["breaks"] += 1
            if counts is inside:
                breaking.append((line, Fraction(row[target]), expected))

    assert count("Supported by #", entry) == inside["supports"], entry
    assert count(r"\), broken by #", entry) == inside["breaks"], entry
    assert count("blank in #", entry) == inside["blank"], entry
    assert count("file, supported by #", entry) == outside["supports"], entry
    assert count("and broken by #", entry) == outside["breaks"], entry
    assert 3 <= count(r"\(# beyond", entry) < inside["supports"], entry
    shown = re.findall(r"line (\d+): \w+ is (\S+), but the formula gives (\S+)", entry)
    assert sorted((int(n), Fraction(a), Fraction(b)) for n, a, b in shown) == breaking, entry
    return title


def run():
    command = [os.environ["PROGRAM"], "export.csv", "--all"]
    return subprocess.run(command, check=True, capture_output=True, text=True).stdout


def check_export(seed, row_count, noise_columns):
    rng = random.Random(seed)
    rows = [make_row(rng, noise_columns) for _ in range(row_count)]
    with open("export.csv", "w", newline="") as file:
        writer = csv.DictWriter(file, rows[0])
        writer.writeheader()
        writer.writerows(rows)

    report = run()
    assert run() == report, "a second run gave another report"

    # The planted formulas are independent, so any other is either false or follows from them.
    titles = [check_entry(entry, rows) for entry in report.split("\n\n")[1:]]
    assert titles == PLANTED, titles


check_export(seed=1, row_count=1000, noise_columns=0)
check_export(seed=2, row_count=2000, noise_columns=80)
check_export(seed=3, row_count=30_000, noise_columns=8)
