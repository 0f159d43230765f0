#!/usr/bin/env python3
"""Draws tables whose formulas and mistakes are known, and checks that the report tells the truth.

The audit shows that a report's counts are right. This asks whether it lists the right formulas and
blames the right rows. `truth.py FIRST LAST` tries other seeds.
"""
import re
from collections import ChainMap
from decimal import Decimal

from audit import evaluate
from tables import blamed, expect_one_formula, money, report_on, run_checks, spoil


def check_steady_column(rng):
    """A column that seldom changes is in its formula, and the rows where it does aren't blamed."""
    names, formula = rng.choice([
        ("a", lambda a, s: a + s),
        ("a", lambda a, s: a * s),
        ("a", lambda a, s: (a + 5) * s),
        ("a", lambda a, s: a * (1 + s)),
        ("ab", lambda a, b, s: a * s + b),
        ("ab", lambda a, b, s: (a - 2 * b) * s),
        ("ab", lambda a, b, s: (a + b) * (1 + s)),
        ("ab", lambda a, b, s: a + b * (s - 1)),
        ("abc", lambda a, b, c, s: (a + b) * s + c),
        ("abc", lambda a, b, c, s: a * b + c * s),
    ])
    usual = rng.choice([0, 1, 1, Decimal("0.2")])
    others = [f"other{n}" for n in range(rng.choice([0, 15]))]
    free_rate = rng.choice([0, 0.1])
    rows = []
    for at in range(600):
        # Where a factor has nothing to multiply, it can be anything.
        is_free = rng.random() < free_rate
        row = {name: 0 if is_free else money(rng) for name in names}
        row["s"] = usual + (money(rng) if at % 30 == 0 or is_free else 0)
        rows.append({**row, "y": formula(**row), **{name: money(rng) for name in others}})

    mistakes = spoil(rng, rows, "y", rng.choice([0, 0.005]), [1, -7, 250])
    expect_one_formula(rows, [*names, "s", "y"], mistakes)


def check_often_blank_column(rng):
    """If a steady column is often left blank, any row where it changes is still accounted for."""
    formula = rng.choice([
        lambda a, b, s: a + s,
        lambda a, b, s: a * s,
        lambda a, b, s: a * s + b,
        lambda a, b, s: (a + b) * s,
    ])
    filled_rate = rng.choice([0.03, 0.1, 0.3, 0.9])
    rows = []
    for at in range(600):
        a, b, s = money(rng), money(rng), money(rng) if at % 30 == 0 else 1
        is_filled = s != 1 or rng.random() < filled_rate
        rows.append({"a": a, "b": b, "s": s if is_filled else "", "y": formula(a, b, s)})

    report, entries = report_on(rows)
    changed = set(range(2, 602, 30))
    assert any(changed <= entry.supporting & entry.scope for entry in entries), report
    assert all("(see " in line for line in report.splitlines() if " line " in line), report


def check_rare_event(rng):
    """Some columns are 0 except in a few rows, where all are set. Any formula may apply there."""
    rare = [f"rare{n}" for n in range(rng.randint(1, 3))]
    terms = {(name,): rng.choice([1, -1, 3]) for name in rare + ["a"] * rng.randint(0, 1)}
    for name in rng.sample("abc", rng.randint(0, 2)):
        terms[name, "rare0"] = rng.choice([1, 2])
    rows = []
    step = rng.choice([30, 100])
    for at in range(20 * step):
        row = {name: rng.randint(1, 9999) for name in "abcdefgh"}
        row.update({name: rng.randint(1, 9999) * (at % step == 0) for name in rare})
        rows.append({**row, "y": evaluate(terms, row)})

    mistakes = spoil(rng, rows, "y", rng.choice([0, 5 / len(rows)]), [1, -7, 250])
    expect_one_formula(rows, {"y"}.union(*terms), mistakes)


def check_excuses(rng):
    """A break is marked as accounted for if its row has another rule, and not if it's wrong."""
    special_rate = rng.choice([0, Decimal("0.08")])
    special = set(rng.sample(range(2, 602), rng.choice([0, 12])))
    rows = []
    for line in range(2, 602):
        price, quantity, hours = money(rng), rng.randint(1, 40), rng.choice([2, 4, 5, 8, 10, 16])
        net = price * quantity
        rows.append({
            "region": "special" if line in special else "usual",
            "price": price, "quantity": quantity, "hours": hours, "wage": net / hours, "net": net,
            "tax": net * (special_rate if line in special else Decimal("0.2")),
        })

    # What's worked out from a wrong number agrees with it.
    ordinary = [row for row in rows if row["region"] == "usual"]
    spoil(rng, ordinary, rng.choice(["price", "wage", "tax"]), 0.025, [1, -7, 250])
    for row in rows:
        row["total"] = row["net"] + row["tax"]

    report, _ = report_on(rows)
    assert {int(line) for line in re.findall(r"line (\d+): .*\(see ", report)} == special, report


def check_sparse_column(rng):
    """Whatever an often blank column holds, each mistake in the other columns is pointed out."""
    extra = rng.choice([
        lambda row: row["a"],
        lambda row: row["y"],
        lambda row: 2 * row["y"],
        lambda row: row["a"] + row["b"],
        lambda row: row["y"] - row["c"],
    ])
    rows = [{name: money(rng) for name in "abc"} for _ in range(400)]
    factor = rng.choice([lambda row: 1, lambda row: row["c"]])
    for row in rows:
        row["y"] = (row["a"] + row["b"]) * factor(row) + row["c"]
    mistakes = spoil(rng, rows, "y", 0.02, [1, -7, 250])

    filled_rate = rng.choice([0.05, 0.3, 0.6])
    rows = [{"extra": extra(row) if rng.random() < filled_rate else "", **row} for row in rows]
    report, entries = report_on(rows)
    assert set().union(*(entry.breaking for entry in entries)) == mistakes, report


def check_few_values(rng):
    """Rows also repeat where there are few values to choose from, and those formulas are real."""
    rate = rng.choice([0.2, 0.5])
    flags = [f"flag{n}" for n in range(rng.randint(3, 5))]
    terms = rng.choice([{(name,): 1 for name in flags}, {tuple(flags[:2]): 1}])
    rows = [{name: int(rng.random() < rate) for name in flags} for _ in range(1000)]
    rows = [{**row, "y": evaluate(terms, row)} for row in rows]
    if rng.random() < 0.5:
        rows = [{"amount": money(rng), **row} for row in rows]
    expect_one_formula(rows, {"y"}.union(*terms), set())


def check_codes(rng):
    """Each value of a category gets its formula under its own name, be it a number or a word."""
    choices = ["0", "1", "7", "2.5", "-3", "X", "9A", "no code", "1-2", ""]
    codes = rng.sample(choices, rng.randint(3, 7))
    rates = dict(zip(codes, rng.sample([11, 29, 61, 137, 311, 701, 1583], len(codes))))
    rows = []
    for code in codes * 20:
        net = money(rng)
        rows.append({"code": code, "net": net, "tax": net * rates[code]})

    report, entries = report_on(rows, *rng.choice([[], ["--by", "code"]]))
    explained = set().union(*(entry.supporting & entry.scope for entry in entries))
    assert len(explained) == len(rows), report


def draw_block(rng, prefix):
    """Returns the rows of a few columns with one formula. They may be usually 0, or usually 1."""
    names, formula = rng.choice([
        ("a", lambda a: 3 * a),
        ("ab", lambda a, b: a + b),
        ("ab", lambda a, b: a * b),
        ("ax", lambda a, x: a * x),
        ("ax", lambda a, x: x - a),
        ("abc", lambda a, b, c: a + b - c + 5),
        ("abx", lambda a, b, x: a * x + b),
    ])
    step, usual = rng.choice([1, 3, 5, 10]), rng.choice([0, 0, 1])
    rows = []
    for at in range(600):
        row = {name: money(rng) if name == "x" or at % step == 0 else usual for name in names}
        rows.append({**row, "y": formula(**row)})

    rng.shuffle(rows)
    spoil(rng, rows, rng.choice("yya"), rng.choice([0, 0.015, 0.025]), range(1, 999))
    return [{prefix + name: value for name, value in row.items()} for row in rows]


def check_unrelated_formulas(rng):
    """Tables that are put side by side keep the formulas and the breaks that each has alone."""
    def findings(entries):
        return sorted((sorted(entry.zero_sum), sorted(entry.breaking)) for entry in entries)

    blocks = [draw_block(rng, prefix) for prefix in rng.choice(["pq", "pqr"])]
    alone = [entry for block in blocks for entry in report_on(block)[1]]
    assert len(alone) == len(blocks), [entry.title for entry in alone]

    report, entries = report_on([dict(ChainMap(*parts)) for parts in zip(*blocks)])
    assert findings(entries) == findings(alone), report


def check_later_column(rng):
    """A column that's worked out from wrong numbers doesn't hide them."""
    rows = draw_block(rng, "")
    _, [alone] = report_on(rows)
    later = rng.choice([
        lambda row: row["y"],
        lambda row: 5 * row["y"],
        lambda row: 5 * row["a"],
        lambda row: row["a"],
        lambda row: row["y"] + row["a"] * row["other"],
    ])
    rows = [{**row, "other": money(rng)} for row in rows]
    report, entries = report_on([{**row, "later": later(row)} for row in rows])
    assert len(entries) == 2, report
    assert set().union(*(entry.breaking for entry in entries)) == set(alone.breaking), report


def draw_sales(rng):
    """Returns rows whose quantity and rate are steady, and how many formulas they have."""
    worked_out = rng.choice([
        lambda price, qty, rate, fee: {"total": price * qty - price * rate},
        lambda price, qty, rate, fee: {"total": price * qty - price * rate / 100},
        lambda price, qty, rate, fee: {"total": price * qty - price * rate + fee},
        lambda price, qty, rate, fee: {"total": price * qty + fee * rate},
        lambda price, qty, rate, fee: {"total": price * qty - price * rate, "off": price * rate},
    ])
    quantities, tenths = rng.choice([
        ([2, 3, 4], [1, 2, 3]),
        ([2], [1, 2, 3]),
        ([2, 3, 4], [1]),
        ([2] * 6 + [3, 4], [1] * 6 + [2, 5]),
    ])
    share = rng.choice([0.02, 0.02, 0.04, 0.4])
    rows = []
    for _ in range(1000):
        row = {
            "price": money(rng),
            "qty": rng.choice(quantities) if rng.random() < share else 1,
            "rate": Decimal(rng.choice(tenths) if rng.random() < 0.025 else 0) / 10,
            "fee": money(rng),
        }
        results = worked_out(**row)
        rows.append({"kind": "sale", **row, **results})
    return rows, len(results)


def check_near_misses(rng):
    """With steady columns of few values, only real formulas are listed, and no good row blamed."""
    rows, formulas = draw_sales(rng)
    mistakes = spoil(rng, rows, "total", rng.choice([0, 0.004]), [1, -7, 250])
    rows += [{**row, "kind": "other", "total": money(rng)} for row in rows[: rng.choice([0, 300])]]
    report, entries = report_on(rows)
    assert len(entries) == formulas, report
    assert blamed(entries) == mistakes, report


def check_steady_blanks(rng):
    """Blanks in a steady column get no good row blamed that has all its cells."""
    rows, _ = draw_sales(rng)
    name, blank = rng.choice(["qty", "rate"]), set(rng.sample(range(2, len(rows) + 2), 40))
    for line in blank:
        rows[line - 2][name] = ""
    report, entries = report_on(rows)
    assert blamed(entries) <= blank, report


def check_twin_formulas(rng):
    """Real formulas that say the same while a factor is 1 are all listed, with their mistakes."""
    twin = rng.choice([
        lambda row: row["total"] - row["price"],
        lambda row: row["total"] + row["fee"] * (row["qty"] - 1),
        lambda row: row["price"] + 5 * (row["qty"] - 1),
    ])
    step, most = rng.choice([5, 20]), rng.choice([3, 9])
    rows = []
    for at in range(1000):
        price, qty = money(rng), rng.randint(2, most) if at % step == 0 else 1
        rows.append({"price": price, "qty": qty, "fee": money(rng), "total": price * qty})

    mistakes = spoil(rng, rows, rng.choice(["total", "qty"]), 0.012, [1, 7, 250])
    report, entries = report_on([{**row, "twin": twin(row)} for row in rows])
    assert sum(" where " not in entry.title for entry in entries) == 2, report
    assert blamed(entries) == mistakes, report


def check_blank_step(rng):
    """Each wrong total is pointed out, and no other row, if a step on the way is sometimes blank."""
    step = rng.choice([lambda a, b: a + b, lambda a, b: a * b, lambda a, b: (a + b) / 8 + 5])
    total = rng.choice([lambda s, c: s + c, lambda s, c: s * c, lambda s, c: s * s - 3 * s + c])
    rows = []
    for _ in range(200):
        a, b, c = money(rng), money(rng), money(rng)
        written = rng.choice(["", "NA", "lost"]) if rng.random() < 0.15 else step(a, b)
        rows.append({"a": a, "b": b, "the step": written, "c": c, "total": total(step(a, b), c)})

    mistakes = spoil(rng, rows, "total", 0.04, [1000, -7, Decimal("0.0001")])
    report, _ = report_on(rows)
    assert {int(line) for line in re.findall(r"line (\d+): ", report)} == mistakes, report


run_checks([
    check_steady_column,
    check_often_blank_column,
    check_rare_event,
    check_excuses,
    check_sparse_column,
    check_few_values,
    check_codes,
    check_unrelated_formulas,
    check_later_column,
    check_near_misses,
    check_steady_blanks,
    check_twin_formulas,
    check_blank_step,
])
