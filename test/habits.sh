#!/bin/sh
# Runs the built program, $PROGRAM, on months of drawn work by a crew of 30: small and large jobs,
# clashes, observations, orders and crashes. However they sync, no event may cost as much as all the
# work before it. Each run takes some seconds, or minutes if one does.
set -eu

for habit in daily office pairs stragglers; do
  awk -v habit="$habit" '
    # This draws the same numbers in every awk.
    function below(n) { seed = seed * 16807 % 2147483647; return seed % n }

    function move_cable(who, cable,    i, from, to) {
      from = moved[cable] ? "b" : "a"
      to = moved[cable] ? "a" : "b"
      moved[cable] = !moved[cable]
      printf "job t%d", who
      for (i = cable * 1000; i < cable * 1000 + 1000; i++) {
        printf "%s disconnect m%d %s%d, connect m%d %s%d", i % 1000 ? "," : "", i, from, i, i, to, i
      }
      print ""
    }

    function visit(who, i,    kind) {
      kind = below(10)
      if (kind == 0) {
        printf "order t%d n%d to %s\n", who, i, below(4) ? "nothing" : "h" i
      } else if (kind <= 2) {
        printf "observe t%d p%d from %s\n", who, i, wired[i] ? "n" i " to h" i : "nothing to nothing"
      } else {
        printf "job t%d %s n%d p%d h%d\n", who, wired[i] ? "disconnect" : "connect", i, i, i
        wired[i] = !wired[i]
      }
    }

    BEGIN {
      seed = length(habit)
      printf "technicians"; for (t = 0; t < 30; t++) printf " t%d", t; print ""
      for (i = 0; i < 2000; i++) {
        printf "exchange n%d m%d\npairs p%d a%d b%d\nhouses h%d\n", i, i, i, i, i, i
        printf "wired m%d a%d\n", i, i
      }

      for (done = 1; done <= 15000; done++) {
        who = 1 + below(29)
        visit(who, below(2000))
        if (done % 5000 == 1) { move_cable(1, 0); move_cable(2, 1) }
        if (below(100) == 0) print "crash t" who
        if (below(100) == 0) print "crash during order t" who " n0 to nothing"

        if (habit == "daily" && done % 300 == 0) print "sync"
        if (habit == "office") print "sync t0 t" who
        if (habit == "pairs") print "sync t" who " t" (who + 1 + below(29)) % 30
        if (habit == "stragglers" && (who > 3 || below(10) == 0)) print "sync t0 t" who
      }
      print "sync\nshow t0\nshow t29"
    }' > script
  (ulimit -t 30; exec "$PROGRAM" run script > out)

  sed -n '/^What t0 sees/,/^$/p' out | tail -n +2 > first
  sed -n '/^What t29 sees/,/^$/p' out | tail -n +2 | cmp - first
  grep -q ' clashes with .*; settled by inspection$' first
  test "$(grep -c '^t[0-9]*#' out)" -ge 10000
done
