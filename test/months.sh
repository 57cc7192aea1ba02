#!/bin/sh
# Runs the built program, $PROGRAM, on four months' work by a crew of 30, with and without crashes.
set -eu

# Plays the script, in at most 30 s of the processor's time, and checks its `Network:` line.
play() {
  (ulimit -t 30; exec "$PROGRAM" run script --crashes "$1" > out)
  test "$(tail -n 1 out)" = "Network: $2"
  test "$(grep -c ' refused: ' out)" = 0
  grep -q '^Set aside: none' out
}

# Prints 36,000 jobs that don't clash. The crew syncs `daily`, or with the `office` after each job.
four_months() {
  awk -v habit="$1" 'BEGIN {
    printf "technicians office"; for (t = 0; t < 30; t++) printf " t%d", t; print ""
    for (i = 0; i < 3000; i++) printf "exchange n%d\npairs p%d\nhouses h%d\n", i, i, i
    for (job = 0; job < 36000; job++) {
      i = job % 3000
      action = int(job / 3000) % 2 ? "disconnect" : "connect"
      printf "job t%d %s n%d p%d h%d\n", job % 30, action, i, i, i
      if (habit == "office") print "sync office t" job % 30
      if (habit == "daily" && job % 300 == 299) print "sync"
    }
    print "sync\nshow office"
  }'
}

four_months daily > script
play 0 '2,434,310 messages, 486,990 lost, 194,694 repeated; 0 crashes'
play 2 '2,515,135 messages, 503,216 lost, 201,188 repeated; 8,999 crashes'

four_months office > script
play 0 '2,663,936 messages, 532,747 lost, 212,939 repeated; 0 crashes'
play 2 '2,718,370 messages, 543,501 lost, 217,364 repeated; 28,669 crashes'

# Two technicians each move 2,000 lines in one job, unsynced. Then come a small job and a sync a day.
awk 'BEGIN {
  printf "technicians"; for (t = 0; t < 30; t++) printf " t%d", t; print "\npairs x y"
  for (i = 0; i < 4000; i++) {
    printf "exchange n%d\npairs p%d q%d\nhouses h%d\nwired n%d p%d h%d\n", i, i, i, i, i, i, i
  }
  for (i = 0; i < 4000; i++) {
    printf (i % 2000 ? ", " : "\njob t" i / 2000 " ")
    printf "disconnect n%d p%d h%d, connect n%d q%d h%d", i, i, i, i, i, i
  }
  for (day = 0; day < 120; day++) printf "\njob t2 %s x y\nsync", day % 2 ? "disconnect" : "connect"
  print "\nshow t0"
}' > script
play 0 '55,227 messages, 11,050 lost, 4,528 repeated; 0 crashes'
play 2 '57,992 messages, 11,592 lost, 4,733 repeated; 4,156 crashes'
test "$(grep -c '^  certain  n[0-9]* > q[0-9]* > h[0-9]*$' out)" = 4000
