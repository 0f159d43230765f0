#!/bin/sh
# Runs the built program, $PROGRAM, on a million rows, where the only mistake is in the last one.
set -eu

awk 'BEGIN {
  srand(1)
  print "price,quantity,fee,other,total"
  for (row = 1; row <= 1000000; row++) {
    price = int(rand() * 10000); quantity = int(rand() * 50); fee = int(rand() * 500)
    total = price * quantity + fee
    if (row == 1000000) { price = 7; quantity = 3; fee = 1; total = 23 }
    print price "," quantity "," (row % 10 == 1 ? "" : fee) "," int(rand() * 1000) "," total
  }
}' > large.csv

"$PROGRAM" large.csv > out
cat out
[ "$(grep -c '^[0-9]' out)" = 1 ]
grep -qxF '1. total = price * quantity + fee' out
grep -q 'Supported by 899,999 rows (.*), broken by 1, blank in 100,000\.' out
grep -qF 'line 1000001: total is 23, but the formula gives 22' out
