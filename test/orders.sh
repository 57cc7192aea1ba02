#!/bin/sh
# Runs the built program, $PROGRAM, on large districts with orders. Each run takes a few seconds, or
# minutes if judging a job or an order looks at every line.
set -eu

# Ann moves 50,000 served lines to other pairs. Then she tries to cut them all, last first.
awk 'BEGIN {
  print "technicians ann"
  for (i = 1; i <= 50000; i++) {
    printf "exchange n%d\npairs p%d q%d\nhouses h%d\n", i, i, i, i
    printf "wired n%d p%d h%d\nserves n%d h%d\n", i, i, i, i, i
  }
  for (i = 1; i <= 50000; i++) {
    printf "job ann disconnect n%d p%d h%d, connect n%d q%d h%d\n", i, i, i, i, i, i
  }
  printf "job ann"
  for (i = 50000; i > 1; i--) printf " disconnect q%d h%d,", i, i
  print " disconnect q1 h1\nshow ann"
}' > script
timeout 40 "$PROGRAM" run script > out
test "$(grep -c '^ann#' out)" = 50000
test "$(grep ' refused' out)" = "ann's job is refused: it would cut n1 off from h1"
grep -q '^Troubles: none' out

# Ann orders 50,000 lines, and Bob orders the last of her houses for the first of her numbers.
awk 'BEGIN {
  print "technicians ann bob"
  for (i = 1; i <= 50000; i++) printf "exchange n%d\nhouses h%d\n", i, i
  for (i = 1; i <= 50000; i++) printf "order ann n%d to h%d\n", i, i
  print "order bob n1 to h50000\nsync\nshow bob"
}' > script
timeout 40 "$PROGRAM" run script > out
test "$(grep -c '^  cut off ' out)" = 49998
test "$(grep -c '^  contested ' out)" = 2

# One job takes a served line off all of its 100,000 pairs, and joins it straight to its house.
awk 'BEGIN {
  print "technicians ann\nexchange n\nhouses h\nserves n h"
  for (i = 1; i <= 100000; i++) printf "pairs p%d\n", i
  printf "wired n"
  for (i = 1; i <= 100000; i++) printf " p%d", i
  printf " h\njob ann disconnect n"
  for (i = 1; i <= 100000; i++) printf " p%d", i
  print " h, connect n h\nshow ann"
}' > script
timeout 40 "$PROGRAM" run script > out
grep -q '^  certain  n > h$' out

# Each of these exits with 1 unless its own checks pass.
for options in \
  '--lines 1000 --visits 1000 --technicians 8' \
  '--technicians 100 --visits 100' \
  '--offline 100 --visits 2000'
do
  "$PROGRAM" simulate --orders --inspect $options > out
  test "$(grep -c '^Checked: ' out)" = 2
  grep -q '^[a-z0-9]*#[0-9]*: order ' out
done

# A contest may be over by the end of a day, but on the last one nobody could hear of any.
grep -q '^  contested ' out
