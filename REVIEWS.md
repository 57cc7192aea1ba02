# Reviews

## 2027-01-07, at 86c4f07
One bug, which is about speed. I found no wrong answer, lost work or panic.

### What I tried
- 40,000 random scripts, against a separate model written from NOTES.md and against the real wires.
  They had rings, dead runs, orders, partial syncs, crashes, unrecorded work and several inspectors.
  Every report agreed with the model, and every inspection ended.
- About 2,800 simulated days with mixed options, which all passed their checks. Some harsher ones
  ran past my limit of 60 s (see the last question below).
- Names that are keywords or hold odd characters, a script given twice, cut short or empty, a
  report as a script, the limits of the faults and a full disk.
- A ring and a chain of 200,000 pairs, two concurrent jobs that move 2,000 lines each, and 8,000
  inspections after one clash. Each took under a second.
- In a second sitting, on a fresh build: the bug and each question below again, two jobs that break
  one ring, rival observations of a dead run's house, and an observation that revives a dead run
  while a job clears it. These found nothing new.

### Bug: a few months of work by 30 technicians takes over 6 minutes
Here 30 technicians each do 10 jobs a day for 120 days, and everybody syncs once a day. No two jobs
clash.

    awk 'BEGIN {
      printf "technicians office"; for (t = 0; t < 30; t++) printf " t%d", t; print ""
      for (i = 0; i < 3000; i++) printf "exchange n%d\npairs p%d\nhouses h%d\n", i, i, i
      for (j = 0; j < 36000; j++) {
        i = j % 3000
        printf "job t%d %s n%d p%d h%d\n", j % 30, int(j / 3000) % 2 ? "disconnect" : "connect", i, i, i
        if (j % 300 == 299) print "sync"
      }
      print "sync\nshow office"
    }' | tmp/main run -

**Right:** it should take seconds. NOTES.md says that the program has to handle months of work by
tens of technicians. The same 36,000 jobs by one technician, with no syncs, take 0.05 s, so even 31
devices have little to merge.

**Seen:** 396 s and 395 s in two runs, with the default options and other work on the machine. It
records all 36,000 jobs and sets none aside. With `--crashes 0` it takes 42 s. README.md's "Size"
admits to such times, but they don't meet that rule. In the second sitting it took 48 s with
`--crashes 0`. With the default options I stopped it after 560 s, when it had printed nothing.

### For the owner to decide
These follow README.md and NOTES.md, but could hurt a user. Each script starts with:

    technicians ann bob cy
    exchange 0101 0102
    pairs elm/1 elm/2 oak/1 oak/2
    houses mill inn

1. **Should a working line be protected while its number is contested?** After `wired 0101 elm/1
   mill`, `order ann 0101 to mill`, `order bob 0102 to mill` and `sync`, the device accepts `job cy
   disconnect 0101 elm/1`. The mill loses its service, the troubles still only say `contested`, and
   `elm/1 > mill` is offered once cleared.
2. **Should two jobs clash if they take different ends of one dead run?** After `wired elm/1 oak/1
   oak/2 mill`, ann does `disconnect oak/1 oak/2 mill, connect 0101 oak/2 inn`, and bob does `connect
   0102 elm/1` to reach the mill. After a sync, bob sees `certain  0102 > elm/1 > oak/1 > (open)`,
   with nothing set aside or to inspect. That's true of the wires, but unless 0102 has an order,
   nothing points out that his new line is dead.
3. **Should dead runs be offered while an unrecorded wire is still being followed?** After `wired
   oak/1 mill` and `observe ann 0101 from nothing to elm/1`, `oak/1 > mill` is offered once cleared.
   If the wire goes on from elm/1 to oak/1, clearing that cuts off the mill. README.md gives this
   limit for bare spares, and it applies to dead runs too.
4. **Should a job come back with no inspection?** After `wired 0101 elm/1 mill`, `observe ann 0101
   from nothing to nothing`, `job bob disconnect elm/1 mill`, `observe cy 0101 from nothing to elm/2`
   and `sync ann bob`, bob's job is set aside. After `sync` it's accepted, and nothing says that it
   came back.
5. **Should these slips in a script be refused?**
   - With `wired 0101 elm/1 mill`, the line `job ann disconnect 0101 elm/1 mill #2, connect 0101
     elm/2 mill` records half of the swap, since `#2` begins a comment. So does a file that's cut
     short in the middle of a route. A `serves` line would protect the number.
   - A no-break space, as in pasted text, is part of a name. So `pairs x y` with one between them
     adds a single pair, which `Spare:` prints as if it were two.
6. **Should a harsh network be this slow?** `simulate --seed 2611 --technicians 5 --lines 3 --visits
   400 --offline 0 --loss 90 --crashes 30 --delay 20 --repeats 0 --inspect` passes, but takes 82 s
   and prints nothing until it ends. "Size" doesn't mention the faults other than crashes.

I agree with NOTES.md's answer to its open question. A dead run with a disputed terminal is left out.

## 2027-01-08, at b5681a0
Two more bugs of speed. I found no wrong answer, lost work or panic. The code hasn't changed since
the review above, so its bug and its questions still stand.

### What I tried
- Other ways for a crew to work: syncing only with an office, after each job or once a day, staying
  offline for a month, large jobs in a large crew, and 90 technicians.
- 8,000 random scripts with partial syncs, each played on a perfect network, and then on a harsh one
  with a crash after every line. The stories matched. With `crash during` on half of the work, each
  matched the same script without the work that was said to be unrecorded.
- 230,000 short simulated days in crowded towns of 1 to 7 lines, and one in a town of a million.
  All passed their checks.
- Every Unicode character in a name. Each name that was accepted came back unchanged in `Spare:`.
- A script reached through links, a slow pipe and odd file names, a folder or UTF-16 as a script,
  closed input and output, and extreme seeds.
- By hand, the protection of working lines where it meets a clash or a new order.

### Bug 1: two large jobs make a script of 122 jobs take nearly 6 minutes
Two of 30 technicians each move 2,000 lines to a new cable, in one job, on the same day. The jobs
share no terminal. For 120 days there's one small job a day, and a sync.

    awk 'BEGIN {
      printf "technicians"; for (t = 0; t < 30; t++) printf " t%d", t; print "\npairs x y"
      for (i = 0; i < 4000; i++)
        printf "exchange n%d\npairs p%d q%d\nhouses h%d\nwired n%d p%d h%d\n", i, i, i, i, i, i, i
      for (i = 0; i < 4000; i++) {
        printf (i % 2000 ? ", " : "\njob t" i / 2000 " ")
        printf "disconnect n%d p%d h%d, connect n%d q%d h%d", i, i, i, i, i, i
      }
      for (d = 0; d < 120; d++) printf "\njob t2 %s x y\nsync", d % 2 ? "disconnect" : "connect"
      print "\nshow t0"
    }' | tmp/main run -

**Right:** it should take seconds. This is well within NOTES.md's months of work by tens of
technicians. With one more line, `sync t0 t1` between the two large jobs, it takes 1.8 s, with about
as many crashes. README.md's "Size" doesn't say that the length of a job matters.

**Seen:** 348 s with the default options. With `--crashes 0` it takes 2.7 s, and the report is right.

### Bug 2: syncing with the office after each job takes over 6 minutes, even with no crashes
These are the first review's 36,000 jobs, but each technician syncs with the office after each job.
So a cure for that bug which only made crashes cheaper would leave this one.

    awk 'BEGIN {
      printf "technicians office"; for (t = 0; t < 30; t++) printf " t%d", t; print ""
      for (i = 0; i < 3000; i++) printf "exchange n%d\npairs p%d\nhouses h%d\n", i, i, i
      for (j = 0; j < 36000; j++) {
        i = j % 3000
        printf "job t%d %s n%d p%d h%d\n", j % 30, int(j / 3000) % 2 ? "disconnect" : "connect", i, i, i
        print "sync office t" j % 30
      }
      print "sync\nshow office"
    }' | tmp/main run - --crashes 0

**Right:** it should take seconds, by the same rule. If everybody syncs after each job instead, it
takes 8 s, though that sends six times as many messages.

**Seen:** 394 s, with no job refused and no clash. "Size" says that many syncs take time in the
square of a script's length, but its worst time with `--crashes 0` is 1 minute.

Both bugs were timed once, with two other runs on a machine of four cores for part of the time.

### For the owner to decide
These follow README.md and NOTES.md, but could hurt a user. Each script starts as those above do.

7. **Should a line be protected while the job that connected it is set aside?** After `wired elm/1
   oak/1 mill`, `serves 0101 mill`, `observe bob 0101 from nothing to nothing` and `job ann connect
   0101 elm/1`, the mill has service, and `job ann disconnect oak/1 mill` is refused. After `sync`,
   bob's earlier look clashes with ann's job, and the same disconnection is accepted, since neither
   of its terminals is disputed. The mill is cut off, though all work was recorded and ann had all
   of it. The troubles only say `unsure` until somebody inspects.
8. **Should a line be protected while its customer waits to move?** After `wired 0101 elm/1 mill`,
   `serves 0101 mill` and `order ann 0101 to inn`, the device accepts `job ann disconnect 0101
   elm/1`, which leaves the number with neither house. It's then listed as `cut off`.
9. **Should names that print alike be refused?** A zero-width space, U+200B, may be part of a name.
   If `elm/1` is listed again with one after it, it's a second pair. Two jobs can then claim one
   each without a clash, and both lines are `certain`. Likewise if `café/1` is listed in both of
   Unicode's spellings, it can be on a line and under `Spare:` at once.
10. **How many are "tens of technicians"?** With 90 of them, 54,000 jobs (60 days), a full sync after
    each and `--crashes 0`, the program takes 6 GB and 72 s. "Size" only warns of memory for crews
    of hundreds.
