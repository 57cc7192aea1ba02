# Reviews

## 2027-01-07, at 86c4f07
One bug, which is about speed. I found no wrong answer, lost work or panic.

### What I tried
- 40,000 random scripts, against a separate model written from NOTES.md and against the real wires.
  They had rings, dead runs, orders, partial syncs, crashes, unrecorded work and several inspectors.
  Every report agreed with the model, and every inspection ended.
- About 2,800 simulated days with mixed options, which all passed their checks. Some harsher ones
  ran past my limit of 60 s (see the last question below).
- Names that are keywords or hold odd characters, a script given twice, cut short or empty, a
  report as a script, the limits of the faults and a full disk.
- A ring and a chain of 200,000 pairs, two concurrent jobs that move 2,000 lines each, and 8,000
  inspections after one clash. Each took under a second.
- In a second sitting, on a fresh build: the bug and each question below again, two jobs that break
  one ring, rival observations of a dead run's house, and an observation that revives a dead run
  while a job clears it. These found nothing new.

### Bug: a few months of work by 30 technicians takes over 6 minutes
Here 30 technicians each do 10 jobs a day for 120 days, and everybody syncs once a day. No two jobs
clash.

    awk 'BEGIN {
      printf "technicians office"; for (t = 0; t < 30; t++) printf " t%d", t; print ""
      for (i = 0; i < 3000; i++) printf "exchange n%d\npairs p%d\nhouses h%d\n", i, i, i
      for (j = 0; j < 36000; j++) {
        i = j % 3000
        printf "job t%d %s n%d p%d h%d\n", j % 30, int(j / 3000) % 2 ? "disconnect" : "connect", i, i, i
        if (j % 300 == 299) print "sync"
      }
      print "sync\nshow office"
    }' | tmp/main run -

**Right:** it should take seconds. NOTES.md says that the program has to handle months of work by
tens of technicians. The same 36,000 jobs by one technician, with no syncs, take 0.05 s, so even 31
devices have little to merge.

**Seen:** 396 s and 395 s in two runs, with the default options and other work on the machine. It
records all 36,000 jobs and sets none aside. With `--crashes 0` it takes 42 s. README.md's "Size"
admits to such times, but they don't meet that rule. In the second sitting it took 48 s with
`--crashes 0`. With the default options I stopped it after 560 s, when it had printed nothing.

### For the owner to decide
These follow README.md and NOTES.md, but could hurt a user. Each script starts with:

    technicians ann bob cy
    exchange 0101 0102
    pairs elm/1 elm/2 oak/1 oak/2
    houses mill inn

1. **Should a working line be protected while its number is contested?** After `wired 0101 elm/1
   mill`, `order ann 0101 to mill`, `order bob 0102 to mill` and `sync`, the device accepts `job cy
   disconnect 0101 elm/1`. The mill loses its service, the troubles still only say `contested`, and
   `elm/1 > mill` is offered once cleared.
2. **Should two jobs clash if they take different ends of one dead run?** After `wired elm/1 oak/1
   oak/2 mill`, ann does `disconnect oak/1 oak/2 mill, connect 0101 oak/2 inn`, and bob does `connect
   0102 elm/1` to reach the mill. After a sync, bob sees `certain  0102 > elm/1 > oak/1 > (open)`,
   with nothing set aside or to inspect. That's true of the wires, but unless 0102 has an order,
   nothing points out that his new line is dead.
3. **Should dead runs be offered while an unrecorded wire is still being followed?** After `wired
   oak/1 mill` and `observe ann 0101 from nothing to elm/1`, `oak/1 > mill` is offered once cleared.
   If the wire goes on from elm/1 to oak/1, clearing that cuts off the mill. README.md gives this
   limit for bare spares, and it applies to dead runs too.
4. **Should a job come back with no inspection?** After `wired 0101 elm/1 mill`, `observe ann 0101
   from nothing to nothing`, `job bob disconnect elm/1 mill`, `observe cy 0101 from nothing to elm/2`
   and `sync ann bob`, bob's job is set aside. After `sync` it's accepted, and nothing says that it
   came back.
5. **Should these slips in a script be refused?**
   - With `wired 0101 elm/1 mill`, the line `job ann disconnect 0101 elm/1 mill #2, connect 0101
     elm/2 mill` records half of the swap, since `#2` begins a comment. So does a file that's cut
     short in the middle of a route. A `serves` line would protect the number.
   - A no-break space, as in pasted text, is part of a name. So `pairs x y` with one between them
     adds a single pair, which `Spare:` prints as if it were two.
6. **Should a harsh network be this slow?** `simulate --seed 2611 --technicians 5 --lines 3 --visits
   400 --offline 0 --loss 90 --crashes 30 --delay 20 --repeats 0 --inspect` passes, but takes 82 s
   and prints nothing until it ends. "Size" doesn't mention the faults other than crashes.

I agree with NOTES.md's answer to its open question. A dead run with a disputed terminal is left out.
