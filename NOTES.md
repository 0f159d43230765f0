# Notes

## Open questions about the spec
- Which formulas "apply to" a row whose blank is being filled? We take each one that's listed for
  that row. So a formula of the whole file gives the value even in a small group that has a formula
  of its own, and a good row there can be pointed out.

## Rules that must always hold
1. The numbers of rows that support and break a formula are exact, and cover the whole file.
2. A blank is never treated as zero. A row with a blank in one of a formula's columns neither
   supports nor breaks it.
3. A decimal means exactly what's written: 0.1 + 0.2 is 0.3, and being off in the last place is
   being wrong.
4. No formula is reported without support beyond the rows that produced it.
5. No formula is listed that follows linearly from the others that apply to all of its rows.
6. The same file and options always give the same report.
7. A formula that's plain in its own columns isn't lost because the table has another, unrelated
   formula.
8. Each row that's pointed out really disagrees, by exactly the values shown.

## Reading
- A column is numeric if it has more numbers than other text. That text counts as blank, and the
  summary says where it starts.
- NA, N/A, #N/A, NaN, null, none, \N and - are blanks in a numeric column, in upper or lower case.
- A number may have a sign and an exponent. `1,234.50`, `$5`, `5%` and `(12.00)` are text, and so is
  a number whose last digit is over 5,000 places from the point.
- A row with more or fewer cells than the header stops the run. Empty lines are skipped.
- A file that isn't UTF-8 is read as Latin-1, unless it has a zero byte, when it's refused.
- An empty or repeated column name gets its position added, as in `amount#3`. No two columns
  end up with the same name.
- With `--decimal-comma`, the comma is the last choice of separator.

## Support
- By default, 5% of the rows that can be tested may break a formula. That's rounded up, and for each
  group by itself, so an entry for many small groups can have more than `--tolerance` suggests.
- Neither rounding nor floating-point noise is forgiven. So a tax to the nearest cent, or a sum such
  as 0.30000000000000004, breaks its formula, and a column that's usually like that gets none.
- The sample of a formula that gained a term is the rows that its coefficients came from: the first
  sample, with substitutes for any that the term leaves blank, and one mended row for each new term.
  The other mended rows count as support beyond it.
- The supporting rows outside the sample must be varied enough to give the same formula themselves.
- Repeated rows prove nothing. A formula needs three more different rows than it has terms on its
  right, so a link between two columns of two or three values each isn't reported. Nor is it
  that seven weekday flags add up to 1.
- Rows that look copied or joined from a short table count for less, unless the left side takes
  three more values than the formula has terms. So a short price list keeps its formulas.
- A formula is refused if luck could explain it, given how many columns there are to choose from.
  A sum of two columns needs about seven rows, and a formula among flags needs dozens.
- Where a term isn't at its usual value, three rows must support the formula for each that breaks
  it. So two columns that are nearly always zero aren't called equal, and six mistakes can sink a
  formula whose left side is zero in all but 16 other rows.
- In a formula that has breaks, a term that matters in only a few rows has to beat luck in those
  rows. Two refunds of different amounts are usually enough, and two rows that are a cent off
  aren't.
- If more terms or factors mend a formula's breaks, as a rare refund may, or a quantity that's
  usually 1, the longer formula is listed in its place. If a new column is blank in most rows, both
  are listed. Terms that only mend a row together need at least eight such rows, and often more.

## Listing
- A formula of some groups is omitted if it follows from others, above or below it, that are listed
  for all of its rows and aren't broken by more of them than support them. Two entries whose rows
  only overlap can both stay.
- Of formulas that follow from each other, those with the fewest blank rows are listed, counting in
  whole quarters of the rows. Then it's the simplest that were found, and then the least broken.
- A formula is also omitted if it follows once a listed one is multiplied by a column, or once one
  of its factors is given a value, or a column that never changes in its supporting rows. It stays
  if the factor's other values explain the listed one's breaks.
- A near miss is omitted: a formula that follows from simpler or less broken ones at the few values
  of its factors that it fits, once each column whose changes break it has its usual value. It
  stays if those formulas are blank in most of its rows.
- A row that only breaks an omitted formula isn't pointed out, unless filling its one blank shows it
  to be wrong, as README.md describes.
- The column on the left is a guess. It's never also on the right, so `a * b = c * d` isn't listed.
- A column that never changes is named in the summary, and is in no formula.
- A name that isn't one word is put in brackets, with each `]` doubled. A label is put in quotes,
  with JSON's escapes, if it has a space, a quote or a control character, or is the word blank.

## Splitting
- A blank is a group of its own, as in "where coupon is blank". So is each word among numeric codes,
  and with over 50 such words, the column is only tried if `--by` names it.
- Numeric codes are grouped by value, so 01 and 1 are one group, and so are 1.1 and 1.10.
- One group must confirm a formula by itself, and do clearly better than the groups where it fails.
  Other groups where it holds then share its entry, however small they are. But what's left of a
  listed formula where a column is blank isn't shared with a group where it would blame rows.
- A group's constant, such as `tax = 0`, is listed only where a formula for that column fails.
- The category that explains the most rows goes first, and others only add what it leaves out. Rows
  are never split by two categories at once.
- A formula that fails only in a small group stays a formula of the whole file. Breaking rows that
  another formula accounts for are marked, and listed after the others. That has to be a formula
  that takes its place in those rows, and not one that holds beside it in the rest.
