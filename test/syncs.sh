#!/bin/sh
# Runs the built program, $PROGRAM, on a long script with many syncs, and so with many crashes.
set -eu

# Eight technicians take turns to install and remove 2,000 lines, and sync after every 48 jobs.
awk 'BEGIN {
  print "technicians t0 t1 t2 t3 t4 t5 t6 t7"
  for (i = 0; i < 2000; i++) printf "exchange n%d\npairs p%d\nhouses h%d\n", i, i, i
  for (job = 0; job < 12000; job++) {
    i = job % 2000
    round = int(job / 2000)
    action = round % 2 ? "disconnect" : "connect"
    printf "job t%d %s n%d p%d h%d\n", (job + round) % 8, action, i, i, i
    if (job % 48 == 47) print "sync"
  }
  print "show t0"
}' > script
"$PROGRAM" run script > out

# Each job builds on somebody else's, so it would be refused if a sync or a crash had lost that.
test "$(grep -c '^t[0-7]#' out)" = 12000
test "$(grep -c '^  certain  n[0-9]* > (open)$' out)" = 2000
grep -q '^Set aside: none' out
