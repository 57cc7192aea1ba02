#!/bin/sh
# Runs the built program, $PROGRAM, on large inputs and on the harshest network that it allows.
set -eu

# Ann installs 50,000 lines offline, and Bob claims the last of her pairs.
awk 'BEGIN {
  print "technicians ann bob cy"
  for (i = 1; i <= 50000; i++) printf "exchange n%d\npairs p%d\nhouses h%d\n", i, i, i
  for (i = 1; i <= 50000; i++) printf "job ann connect n%d p%d h%d\n", i, i, i
  print "job bob connect n50000 p50000\nsync\nshow cy"
}' > script
"$PROGRAM" run script > out
test "$(grep -c '^  certain ' out)" = 49999
test "$(grep -c '^  uncertain ' out)" = 1

# Ann follows an unrecorded line through 100,000 pairs, and stops one look short of its end.
awk 'BEGIN {
  print "technicians ann bob\nexchange p0"
  for (i = 1; i <= 100000; i++) printf "pairs p%d\n", i
  for (i = 1; i < 100000; i++) printf "observe ann p%d from p%d to p%d\n", i, i - 1, i + 1
  print "sync\nshow bob"
}' > script
"$PROGRAM" run script > out
grep -q '^  uncertain  p0 > p1 > .* > p99999 > p100000? > (open)$' out
test "$(grep ' because of ' out)" = '  p100000  because of ann#99999'

# Each of these exits with 1 unless its own checks pass.
for options in \
  '--lines 1000 --visits 1000 --technicians 8' \
  '--technicians 100 --visits 100' \
  '--offline 100 --visits 2000' \
  '--loss 99 --repeats 100 --delay 100 --crashes 0' \
  '--loss 90 --crashes 100 --visits 100'
do
  "$PROGRAM" simulate --inspect $options > out
  test "$(grep -c '^Checked: ' out)" = 2
  grep -q '^Inspect: none' out
done

# With --crashes 100, nearly every save is cut short, which leaves the checks nothing to lose.
"$PROGRAM" simulate --inspect --loss 90 --crashes 90 --visits 200 > out
test "$(grep -c '^Checked: ' out)" = 2
test "$(grep -c '^[a-z]*#[0-9]*: ' out)" -ge 10
