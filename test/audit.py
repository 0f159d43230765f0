"""Runs the built program, $PROGRAM, on a table, and checks all that it prints.

Each printed formula is parsed and counted again with Python's fractions, so this shares nothing
with the program: not the reading of decimals, the arithmetic or the wording.

A row maps each column's name to the text of its cell. A sum maps each term to its weight, so
`2 * a * b - c` is {("a", "b"): 2, ("c",): -1}.
"""
import csv
import json
import os
import re
import subprocess
from fractions import Fraction

# A name in brackets, a label in quotes, or anything else between spaces.
WORD = r"""(?:-?\[(?:[^]]|]])*]|"(?:[^"\\]|\\.)*"|[^ \n]+)"""

ROW = rf"line (\d+): ({WORD}) is (\S+), but the formula gives (\S+)"


def parse_name(word):
    assert re.fullmatch(r"(?!\d)\w+|\[.*]", word), word
    return word[1:-1].replace("]]", "]") if word.startswith("[") else word


def parse_label(word):
    return "" if word == "blank" else json.loads(word) if word.startswith('"') else label_of(word)


def parse_sum(words):
    """Takes operators and factors in turn, as in ["+", "2", "*", "a"]."""
    addends = []
    for operator, factor in zip(words[::2], words[1::2]):
        names, weight = addends.pop() if operator == "*" else ((), {"+": 1, "-": -1}[operator])
        if factor.startswith("-"):
            weight, factor = -weight, factor[1:]
        if factor[0].isdigit():
            weight *= Fraction(factor)
        else:
            names = tuple(sorted([*names, parse_name(factor)]))
        addends.append((names, weight))
    assert len(dict(addends)) == len(addends), words
    return dict(addends)


def parse_title(title):
    """Returns the target, the sum, the category and the labels of `y = 2 * x where c is a or b`."""
    words, category, labels = re.findall(WORD, title), None, []
    if "where" in words[1::2]:
        at = 2 * words[1::2].index("where") + 1
        category, labels = parse_name(words[at + 1]), list(map(parse_label, words[at + 3 :: 2]))
        words = words[:at]
    assert words[1] == "=", title
    return parse_name(words[0]), parse_sum(["+", *words[2:]]), category, labels


def evaluate(terms, row):
    total = 0
    for names, weight in terms.items():
        for name in names:
            weight *= Fraction(row[name])
        total += weight
    return total


def label_of(cell):
    """In a numeric category, 2 and 2.0 are the same group."""
    try:
        return Fraction(cell)
    except ValueError:
        return cell


def blanks_among(names, row):
    """Text counts as blank too."""
    return {name for name in names if isinstance(label_of(row[name]), str)}


class Entry:
    """One formula of the report, with the lines that really support it, break it and are blank."""

    def __init__(self, text, rows):
        self.text = text
        self.title = text.splitlines()[0].split(". ", 1)[1]
        target, terms, category, labels = parse_title(self.title)
        assert all(target not in names for names in terms), text
        self.zero_sum = {**terms, (target,): Fraction(-1)}
        self.target, self.terms, self.right = target, terms, set().union(*terms)

        self.scope, self.supporting, self.breaking = set(), set(), {}
        for line, row in enumerate(rows, start=2):
            if not category or label_of(row[category]) in labels:
                self.scope.add(line)
            if blanks_among({target, *self.right}, row):
                continue
            recorded, expected = Fraction(row[target]), evaluate(terms, row)
            if recorded == expected:
                self.supporting.add(line)
            else:
                self.breaking[line] = (line, target, recorded, expected)

    def printed(self, pattern):
        match = re.search(pattern.replace("#", r"([\d,]*\d)"), self.text)
        return int(match[1].replace(",", "")) if match else 0

    def check_counts(self):
        scope, supporting, breaking = self.scope, self.supporting, set(self.breaking)
        assert self.printed("Supported by #") == len(supporting & scope), self.text
        assert self.printed(r"\), broken by #") == len(breaking & scope), self.text
        assert self.printed("blank in #") == len(scope - supporting - breaking), self.text
        assert self.printed("file, supported by #") == len(supporting - scope), self.text
        assert self.printed("and broken by #") == len(breaking - scope), self.text

        # It takes a row to settle each weight on the right, so no sample can be smaller than that.
        most_beyond = len(supporting & scope) - (len(self.zero_sum) - 1)
        assert 3 <= self.printed(r"\(# beyond") <= most_beyond, self.text

        found = re.findall(rf"{ROW}(?: \(see \d+\))?$", self.text, re.MULTILINE)
        shown = sorted((int(n), parse_name(name), Fraction(a), Fraction(b)) for n, name, a, b in found)
        assert shown == [self.breaking[line] for line in sorted(breaking & scope)], self.text

    def check_blank_rows(self, entries, rows):
        """A row with one blank on the right is shown if another formula's value for that is off."""
        wanted = []
        for line in sorted(self.scope - self.supporting - set(self.breaking)):
            row = rows[line - 2]
            name, *more = blanks_among({self.target, *self.right}, row)
            if more or name == self.target:
                continue
            for number, other in enumerate(entries, start=1):
                gives_it = line in other.scope and other.target == name
                if gives_it and not blanks_among(other.right, row):
                    recorded = Fraction(row[self.target])
                    expected = evaluate(self.terms, {**row, name: evaluate(other.terms, row)})
                    if recorded != expected:
                        wanted.append((line, self.target, recorded, expected, name, number))
                    break

        shown = []
        lines = [line for line in self.text.splitlines() if line.startswith("     line ")]
        for line in lines[len(self.scope & set(self.breaking)) :]:
            match = re.fullmatch(rf" +{ROW}, taking ({WORD}) from formula (\d+)", line)
            assert match, self.text
            readers = [int, parse_name, Fraction, Fraction, parse_name, int]
            shown.append(tuple(read(word) for read, word in zip(readers, match.groups())))
        assert shown == wanted, self.text

    def applies_to(self, lines):
        breaks, support = len(lines & set(self.breaking)), len(lines & self.supporting)
        return lines <= self.scope and breaks <= support


def is_weighted_sum(wanted, sums):
    """Says whether some multiples of `sums` add up to `wanted`, by exact elimination."""
    pivots = []
    for terms in sums + [wanted]:
        rest = dict(terms)
        for pivot_term, pivot in pivots:
            factor = Fraction(rest.get(pivot_term, 0)) / pivot[pivot_term]
            for term, weight in pivot.items():
                rest[term] = rest.get(term, 0) - factor * weight
        rest = {term: weight for term, weight in rest.items() if weight}
        if rest:
            pivots.append((min(rest), rest))
    return not rest


def run(*options):
    command = [os.environ["PROGRAM"], "export.csv", "--all", *options]
    return subprocess.run(command, check=True, stdout=subprocess.PIPE, encoding="utf-8").stdout


def audit(rows, *options):
    """Returns the report on these rows, and its entries."""
    with open("export.csv", "w", newline="", encoding="utf-8") as file:
        writer = csv.DictWriter(file, rows[0])
        writer.writeheader()
        writer.writerows(rows)

    report = run(*options)
    entries = [Entry(text, rows) for text in report.split("\n\n") if text[0].isdigit()]
    for entry in entries:
        entry.check_counts()
        entry.check_blank_rows(entries, rows)
        others = [each for each in entries if each is not entry and each.applies_to(entry.scope)]
        follows = is_weighted_sum(entry.zero_sum, [each.zero_sum for each in others])
        assert not follows, f"{entry.title} follows from the others:\n{report}"
    return report, entries
