#!/bin/sh
# Runs the built program, $PROGRAM, on a long run of jobs that were all built on one that clashes.
set -eu

awk 'BEGIN {
  print "technicians ann bob\nexchange n\npairs p q\nhouses h"
  print "job bob connect n q\njob ann connect n p h"
  for (i = 0; i < 100000; i++) print "job ann disconnect p h\njob ann connect p h"
  print "sync\nshow bob"
}' > script

# This takes a few seconds, or over a minute if each job looks through all those before it.
timeout 40 "$PROGRAM" run script > out
test "$(grep -c ' uses p, which ann#[0-9]* left in dispute; ' out)" = 200000
grep -q ' uses p, which ann#200000 left in dispute; ' out
