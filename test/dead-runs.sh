#!/bin/sh
# Runs the built program, $PROGRAM, on a lot of dead wiring. It takes about a second,
# or minutes if a run is followed again from each of its pairs.
set -eu

# A ring, a run that follows the order of the pairs and one that goes against it each have 100,000
# pairs. As many more runs have just one pair and a house.
awk 'BEGIN {
  for (i = 1; i <= 100000; i++) printf "r%d ", i
  print "r1"
  for (i = 1; i <= 100000; i++) printf "p%d ", i
  print "mill"
  for (i = 1; i <= 100000; i++) printf "s%d h%d\n", i, i
  for (i = 100000; i > 1; i--) printf "q%d ", i
  print "q1"
}' > runs
awk 'BEGIN {
  print "technicians ann\nhouses mill"
  for (i = 1; i <= 100000; i++) printf "pairs r%d p%d s%d q%d\nhouses h%d\n", i, i, i, i, i
}
{ print "wired " $0 }
END { print "show ann" }' runs > script

timeout 40 "$PROGRAM" run script > out
sed 's/ / > /g; s/^/  /' runs > expected
grep '^  ' out | cmp expected -
