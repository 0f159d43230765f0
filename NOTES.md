# Notes

## Open questions about the spec
- How few are "the few rows" that may break a formula? We allow 5% of the rows that can be tested,
  rounded up, and `--tolerance` changes that.
- Is a rounded result, such as tax to the nearest cent, a formula? We take "exact" at its word, so
  a row that was rounded breaks the formula.

## Rules that must always hold
1. The numbers of rows that support and break a formula are exact, and cover the whole file.
2. A blank is never treated as zero. A row with a blank in one of a formula's columns neither
   supports nor breaks it.
3. A decimal means exactly what's written: 0.1 + 0.2 is 0.3, and being off in the last place is
   being wrong.
4. No formula is reported without support beyond the rows that produced it.
5. No formula is listed that follows linearly from those already listed.
6. The same file and options always give the same report.
