# formulas

Finds the exact formulas that link the numeric columns of a CSV export, and points out the rows
that break them.

    stet build
    tmp/main examples/orders.csv

```text
Read 60 rows, with 7 numeric columns.
Not numeric: region.
Tried splitting by: region.

1. net = price * quantity
   Supported by 60 rows (54 beyond its sample), broken by 0.

2. tax = 0.05 * net where region is CA
   Supported by 16 rows (11 beyond its sample), broken by 0.
   In the rest of the file, supported by 0 and broken by 44.

3. tax = 0.2 * net where region is EU or UK
   Supported by 28 rows (23 beyond its sample), broken by 0.
   In the rest of the file, supported by 0 and broken by 32.

4. tax = 0 where region is US
   Supported by 16 rows (15 beyond its sample), broken by 0.
   In the rest of the file, supported by 0 and broken by 44.

5. total = net + tax + shipping
   Supported by 55 rows (48 beyond its sample), broken by 2, blank in 3.
     line 17: total is 478.06, but the formula gives 469.06
     line 43: total is 1163.09, but the formula gives 1163.1
```

A formula is a weighted sum of columns, a constant and up to two products of two columns. Decimals
are exact fractions, so a value that was rounded breaks its formula. "Blank in 3" counts the rows
that couldn't be tested. A formula's *sample* is the rows that produced it.

If a row's only blank is a column on a formula's right, its value is taken from the first other
formula that's listed for that row, has that column on its left, and has no blank on its own right.
If the row then disagrees, it's shown after the breaking rows, within the same `--show`. It still
counts as blank.

    line 11: total is 2341, but the formula gives 1341, taking subtotal from formula 1

| Option | What it does |
|-|-|
| `--by COLUMN` | Splits by this column only. It can be repeated. Without it, every text column with at most 50 values is tried, and every numeric one with at most 10. |
| `--tolerance PERCENT` | The share of testable rows that may break a formula, from 0 to 20. The default is 5. |
| `--terms N` | The most terms on the right of a formula. The default is 8. |
| `--effort N` | Tries N times as many samples. |
| `--show N`, `--all` | How many breaking rows to list for each formula. The default is 10. |
| `--decimal-comma` | Reads `1,5` as one and a half. |

The file needs a header row, and may be separated by commas, semicolons, tabs or bars. Where commas
and semicolons each split the header, and give the first row as many cells as the header, semicolons
are taken. Reading `12,50` as a number still takes `--decimal-comma`. A file is refused if it has a
bare quote, as in `5" nail`, or if its lines end in CR alone.

`-` reads standard input. The exit code is 0 whatever is found, 2 for a wrong option or a file that
can't be read, and 3 if the report couldn't be written.

## How it works
1. Elimination on many random blocks of rows and columns proposes formulas (src/search.stet). It
   works modulo a large prime, for speed.
2. Simplest first, each proposal that doesn't follow from those before it is solved again in exact
   numbers, and tested on every row (src/examine.stet). Before any row is blamed, it looks for a
   missing term or factor (src/repair.stet).
3. The same is done in each group of each category, for what the whole file's formulas leave out
   (src/split.stet).
4. Near misses are omitted, which only mimic other formulas at a few values of a column
   (src/near_miss.stet).
5. A last pass, in exact numbers, omits any formula that still follows from the others
   (src/omission.stet).

What's reported is exact, but the search can miss a formula, most of all a long one in a wide table
with many blanks and mistakes. `--effort` and `--by` help. The whole file is held in memory. On four
cores, a million rows of 50 columns took 14 seconds and 1.2 GB. Time grows with the cube of the
width: 100 columns take a few seconds, 300 half a minute, and 1,000 five minutes.

## What's proved, and what's only tested
These are proved, for any table and any formula, in a run that doesn't crash:
- **Cells.** A cell holds exactly the number that its text stands for. It's blank if and only if
  the text isn't a decimal, or has its last digit over 5,000 places from the point. Cutting the file
  into cells, putting each in its row and column, and converting decimal commas are only tested.
- **Counts.** The supporting, breaking and blank rows are the ones that arithmetic without limits
  gives. Every row of the file is judged once, either in the formula's groups or in the rest of the
  file. Sorting the rows into groups, and printing the counts, labels and line numbers, are only
  tested.
- **Blanks.** A row with a blank in one of a formula's columns neither supports nor breaks it, and
  that formula never accounts for another's break there.
- **Samples.** No row outside a formula's sample has any effect on its coefficients, and no row in
  it is counted as "beyond its sample", even if groups share the entry. A formula that gains a term
  keeps each row of its first sample that it can be tested on. The proof starts from the formula's
  terms. Other rows do help to choose which terms are tried, and that's only tested.
- **Printed formulas.** A formula's printed coefficients, signs and terms give every row the verdict
  that was counted. Both values that are shown for a breaking row are exact. The columns' names, and
  putting these pieces together as a report, are only tested.
- **Rows with one blank.** A row that's shown as "taking" a column really disagrees, by exactly the
  values shown. That column has the value that the named formula gives it, and no other blank is
  used. Finding all such rows, choosing the first formula, and printing the line are only tested.

These are checked on every run, by checks that are proved right. A formula that fails one is omitted.
- At least three rows outside its sample support each formula, in the groups that it's listed for.
  That they aren't mere copies, or rows of zeros, is only tested.
- No formula is a weighted sum of other listed formulas that apply to its rows, with any fractions
  for weights. It's only tested that this check omits nothing else.

The rest is only tested: finding formulas, telling them from luck, choosing splits, choosing which
formula accounts for another's breaks, giving the same report each time, and the further omissions
in NOTES.md, which are decided modulo the prime. So a formula can be missed where numbers differ by
a multiple of 2^61 - 1. And a listed formula's counts are right, but it may not be the one that made
the column: where several columns seldom change, a near miss can be listed, and blame good rows, if
too few rows tell it from the real formula. A few small records, repeated, may also fit by luck.

test/audit.py parses a printed report, and uses Python's fractions to count each formula again and
to see that none follows from the others. test/recount.py runs it on exports with known formulas,
and test/shapes.py on 200 tables of random shapes. In the half of those with no blanks or mistakes,
each planted formula also has to follow from the report. test/truth.py draws tables with rare,
steady, blank and repeated values, and checks which formulas are listed and which rows are blamed.
It also puts unrelated tables side by side, and checks that each keeps its formula and its breaks.
test/luck.py does the like for unrelated columns and repeated rows, which could fit by luck.
