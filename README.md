# formulas

Finds the exact formulas that link the numeric columns of a CSV export, and points out the rows
that break them.

    stet build
    tmp/main examples/orders.csv

```text
Read 60 rows, with 7 numeric columns.
Not numeric: region.
Tried splitting by: region.

1. net = price * quantity
   Supported by 60 rows (54 beyond its sample), broken by 0.

2. tax = 0.05 * net where region is CA
   Supported by 16 rows (11 beyond its sample), broken by 0.
   In the rest of the file, supported by 0 and broken by 44.

3. tax = 0.2 * net where region is EU or UK
   Supported by 28 rows (23 beyond its sample), broken by 0.
   In the rest of the file, supported by 0 and broken by 32.

4. tax = 0 where region is US
   Supported by 16 rows (15 beyond its sample), broken by 0.
   In the rest of the file, supported by 0 and broken by 44.

5. total = net + tax + shipping
   Supported by 55 rows (48 beyond its sample), broken by 2, blank in 3.
     line 17: total is 478.06, but the formula gives 469.06
     line 43: total is 1163.09, but the formula gives 1163.1
```

A formula is a weighted sum of columns, a constant and up to two products of two columns. Decimals
are exact fractions, so a value that was rounded breaks its formula. "Blank in 3" counts the rows
that couldn't be tested. A formula's *sample* is the rows that produced it.

| Option | What it does |
|-|-|
| `--by COLUMN` | Splits by this column only. It can be repeated. Without it, every text column with at most 50 values is tried, and every numeric one with at most 10. |
| `--tolerance PERCENT` | The share of testable rows that may break a formula, from 0 to 20. The default is 5. |
| `--terms N` | The most terms on the right of a formula. The default is 8. |
| `--effort N` | Tries N times as many samples. |
| `--show N`, `--all` | How many breaking rows to list for each formula. The default is 10. |
| `--decimal-comma` | Reads `1,5` as one and a half. |

The file needs a header row, and may be separated by commas, semicolons, tabs or bars. `-` reads
standard input. The exit code is 0 whatever is found, 2 for a wrong option or a file that can't be
read, and 3 if the report couldn't be written.

## How it works
1. Elimination on many random blocks of rows and columns proposes formulas (src/search.stet). It
   works modulo a large prime, for speed.
2. Simplest first, each proposal that doesn't follow from those before it is solved again in exact
   numbers, and tested on every row (src/examine.stet).
3. The same is done in each group of each category, for what the whole file's formulas leave out
   (src/split.stet).

What's reported is exact, but the search can miss a formula, most of all a long one in a wide table
with many blanks and mistakes. `--effort` and `--by` help. The whole file is held in memory. On four
cores, a million rows of 50 columns took 14 seconds and 1.2 GB. Time grows with the cube of the
width: 100 columns take a few seconds, 300 half a minute, and 1,000 five minutes.

## What's proved, and what's only tested
These are proved for any formula, and any rows of the table as it's held in memory:
- The counts of supporting, breaking and blank rows, and the list of breaking rows, are the ones
  that arithmetic without limits gives. Nothing is rounded, and nothing overflows.
- A row with a blank in one of the formula's columns neither supports nor breaks it.

Every formula is checked at run time for three supporting rows outside its sample. It's proved that
this check counts correctly, and that the report's record of a formula can't be made without it.

The rest is only tested: reading the file into that table, passing every row and the right sample to
the count, finding formulas, telling them from luck, omitting those that follow from others,
splitting, and writing the report. test/recount.py parses the printed formulas and counts them again
with Python's fractions.
