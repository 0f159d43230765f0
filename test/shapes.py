#!/usr/bin/env python3
"""Audits the reports on tables of random shapes. `shapes.py FIRST LAST` tries other seeds."""
import random
import re
import sys
from fractions import Fraction

from audit import audit, evaluate, is_weighted_sum

# The search can't tell apart two numbers that differ by a multiple of this.
PRIME = 2**61 - 1

WEIGHTS = [1, 1, 1, -1, -1, 2, 12, Fraction("0.2"), Fraction("-0.075"), Fraction("1.000000001")]

VARIED = [
    lambda rng: rng.randint(-999, 999),
    lambda rng: Fraction(rng.randint(1, 99999), 100),
    lambda rng: Fraction(rng.randint(-(10**25), 10**25), 10**12),
]

AWKWARD = [
    lambda rng: rng.randint(0, 1),
    lambda rng: rng.randint(1, 5),
    lambda rng: rng.randint(1, 999) if rng.random() < 0.04 else 0,
    lambda rng: rng.randint(1, 99) + PRIME * rng.randint(0, 2),
]


def written(value, rng):
    """Writes a decimal exactly, in one of the ways that exports do."""
    places = 0
    while (value * 10**places).denominator != 1:
        places += 1
    places += rng.choice([0, 0, 0, 2])
    units = int(value * 10**places)
    if rng.random() < 0.1:
        return f"{units}e-{places}"
    whole, fraction = divmod(abs(units), 10**places)
    return "-" * (units < 0) + str(whole) + (f".{fraction:0{places}}" if places else "")


def random_sum(rng, names, factors, weights):
    terms = {(name,): rng.choice(weights) for name in rng.sample(names, rng.randint(1, 2))}
    if rng.random() < 0.3:
        terms[tuple(sorted(rng.choices(factors, k=2)))] = rng.choice(weights)
    if rng.random() < 0.2:
        terms[()] = rng.choice(weights)
    return terms


def check_clean_table(rng):
    """Where the search can't miss a formula, whatever is omitted has to follow from the rest."""
    inputs = {f"x{n}": rng.choice(VARIED) for n in range(rng.randint(2, 4))}
    names, planted = list(inputs), {}
    for n in range(rng.randint(1, 5)):
        planted[f"y{n}"] = random_sum(rng, names, list(inputs), WEIGHTS)
        names.append(f"y{n}")

    rng.shuffle(names)
    rows = []
    for _ in range(60):
        row = {name: draw(rng) for name, draw in inputs.items()}
        for name, terms in planted.items():
            row[name] = evaluate(terms, row)
        rows.append({name: written(row[name], rng) for name in names})

    report, entries = audit(rows)
    sums = [entry.zero_sum for entry in entries]

    # A column that never changes is named in the summary, in place of a formula.
    for name in names:
        if len({Fraction(row[name]) for row in rows}) == 1:
            assert re.search(rf"never changing: .*\b{name}\b", report), report
            sums.append({(name,): -1, (): Fraction(rows[0][name])})

    # A linear formula can also be multiplied by a column.
    for terms in [terms for terms in sums if all(len(term) < 2 for term in terms)]:
        for name in names:
            sums.append({tuple(sorted(term + (name,))): terms[term] for term in terms})
    for name, terms in planted.items():
        assert is_weighted_sum({**terms, (name,): -1}, sums), f"{name} = {terms} is lost:\n{report}"


def check_messy_table(rng):
    """Has blanks, mistakes, and formulas that vary by categories which nest and overlap."""
    weights = WEIGHTS + [PRIME, PRIME + 1] * (rng.random() < 0.2)
    inputs = {f"x{n}": rng.choice(VARIED * 2 + AWKWARD) for n in range(rng.randint(2, 4))}
    names, rules = list(inputs), {}

    # Each row is of one of twelve kinds, and each category puts those kinds into groups.
    categories = {}
    for name, labels in [("area", ["n", "s", ""]), ("code", ["1", "2.5", ""]), ("plan", "abcde")]:
        categories[name] = rng.choices(labels, k=12)
    shares = rng.choices([1, 4, 20], k=12)

    for n in range(rng.randint(1, 5)):
        choices = [random_sum(rng, names, names, weights) for _ in range(rng.choice([1, 2, 3]))]
        choices += [{}] * (rng.random() < 0.2)
        labels = rng.choice(list(categories.values()))
        by_label = {label: rng.choice(choices) for label in labels}
        rules[f"y{n}"] = [by_label[label] for label in labels]
        names.append(f"y{n}")

    rng.shuffle(names)
    blank_rate, mistake_rate = rng.choice([0, 0.03, 0.3]), rng.choice([0, 0.01, 0.04])
    rows = []
    for kind in rng.choices(range(12), shares, k=rng.choice([12, 40, 150, 400])):
        row = {name: draw(rng) for name, draw in inputs.items()}
        for name, rule in rules.items():
            row[name] = evaluate(rule[kind], row)
            if rng.random() < mistake_rate:
                row[name] += rng.choice([1, -7, Fraction(1, 10**20), PRIME])
        cells = {name: written(row[name], rng) * (rng.random() >= blank_rate) for name in names}
        rows.append({**cells, **{name: labels[kind] for name, labels in categories.items()}})

    audit(rows, *rng.choice([[], [], ["--tolerance", "0"], ["--tolerance", "20"], ["--by", "plan"]]))


def check_misleading_names():
    rng, rows = random.Random(1), []
    labels = ["", "blank", '"blank"', "a b", "c d", 'a b" or "c d', "or", "x\ty", "x\ny", "x\\u0009y"]
    for at in range(200):
        a, b, c = (rng.randint(1, 999) for _ in range(3))
        row = {"1": a, "2": b, "1] + [2": c, "where": -c, "-a * b": (at % 10 + 2) * a + b}
        rows.append({**{name: str(value) for name, value in row.items()}, "is": labels[at % 10]})

    report, entries = audit(rows)
    assert len(entries) == 1 + len(labels), report


check_misleading_names()

# With seed 612, the terms of a planted formula cancel, and leave a constant column.
seeds = range(int(sys.argv[1]), int(sys.argv[2]) + 1) if sys.argv[1:] else [*range(1, 101), 612]
for seed in seeds:
    for check in [check_clean_table, check_messy_table]:
        try:
            check(random.Random(seed))
        except Exception:
            print(f"{check.__name__} failed with seed {seed}", file=sys.stderr)
            raise
