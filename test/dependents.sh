#!/bin/sh
# Runs the built program, $PROGRAM, on a long run of jobs that were all built on one that clashes,
# and then on as many that are refused. Judging a job mustn't take longer for all that came before.
set -eu

awk 'BEGIN {
  print "technicians ann bob\nexchange n\npairs p q\nhouses h"
  print "job bob connect n q\njob ann connect n p h"
  for (i = 0; i < 100000; i++) print "job ann disconnect p h\njob ann connect p h"
  print "sync\nshow bob"
  for (i = 0; i < 100000; i++) print "job bob connect p q\njob ann connect q h"
}' > script

# This takes a few seconds, or minutes if each job looks through all those before it.
timeout 40 "$PROGRAM" run script > out
test "$(grep -c ' uses p, which ann#[0-9]* left in dispute; ' out)" = 200000
grep -q ' uses p, which ann#200000 left in dispute; ' out
test "$(grep -c 'refused: it uses p, which ann#200001 left in dispute$' out)" = 100000
test "$(grep -c 'refused: it uses q, which bob#1 left in dispute$' out)" = 100000
