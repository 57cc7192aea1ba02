# Notes

## Open questions about the spec
- **Does either of two clashing jobs win?** Neither does here. Both technicians handled the wires,
  and no node can tell who did so last, so both jobs are set aside until somebody looks.
- **What is a clash?** Here, two jobs that name the same terminal, when neither author knew of the
  other's. That includes jobs on opposite sides of it, which together could join one customer's
  number to another's house, and two jobs that say the same thing.
- **What makes an observation "later"?** Here, that its author's device already had the record.
  No clock is trusted. So a job that turns up after an inspection reopens the dispute.
- **Does an observation settle a set-aside one that it agrees with, but hadn't heard of?** Not here,
  since it isn't "later". That can cost a second visit to a side that two people saw alike.
- **Does a ruling bring a job back?** Not here. It settles the sides that were seen, and a job that
  clashed, or was built on one that did, stays set aside. One look at one pair doesn't show that
  the rest of a swap was done.
- **Should a job be set aside because somebody else found a wire missing?** Say Ann finds a wire
  gone while Bob, who hasn't heard, works on the terminal at its far end. Here Bob's job is only
  set aside if it's merged after Ann's observation, which can turn on who is listed first. It comes
  back, with no inspection, if a record then turns up that clashes with hers. The alternative is to
  treat the two as a clash, which costs more visits.
- **Does a wire that nobody recorded put the rest of its line in doubt?** Not here. If a number is
  found wired to a pair that was thought spare, the line is `certain` and `(open)` at that pair,
  though nobody has seen the pair's other side. The alternative is to list the pair for inspection.
- **How long can a script be, and how large a crew?** Here, months of work by tens of technicians. A
  year by 20 takes minutes, as README.md says under "Size". Doing much better needs nodes that save
  snapshots, so that a crash or a sync doesn't start again from the first record.

## Rules that must always hold
1. Each side of a terminal has at most one accepted connection.
2. A swap is accepted whole or set aside whole.
3. Jobs that clash are set aside, with the jobs that were built on them, and their terminals are
   disputed until somebody who knows of those jobs has looked.
4. A line that passes through a disputed terminal is marked uncertain, and that terminal is never
   offered as spare.
5. Once everybody has synced, a line that's called certain really runs that way, and a pair that's
   offered as spare really is free, provided that all work was recorded and observations were right.
6. Technicians who have the same records see the same thing, in whatever order those arrived.
7. Work that a device has confirmed is never lost, whatever crashes or goes missing on the network.

## Other rules
- A device refuses a job that uses a terminal which it shows as disputed, or that doesn't fit the
  wiring which it shows. The script goes on, and the exit code is still 0.
- A job depends on a set-aside record if it names a terminal which that record left disputed. The
  same technician's other jobs are unaffected.
- A set-aside record disputes every terminal that it names, and not just the one that was claimed
  twice. A terminal stays disputed while either of its sides is in doubt.
- An observation settles both sides of its terminal, and the side at the far end of each wire.
  They only stay in doubt for set-aside records that its author didn't have.
- A dependent job is reported with the first disputed terminal that it names, and the last record
  in the merge that put that terminal in doubt. `because of` lists records in the merge's order.
- An observation clashes with a job that names any of the same terminals, when neither author knew
  of the other's record. Two such observations clash only if they disagree about a side. An
  observation that clashes is set aside, as a job is.
- An observation needs no dispute. If it contradicts an accepted connection, it wins, and the other
  end of that connection becomes disputed. A concurrent job that names that far terminal is set
  aside if it's merged afterward.
- Records are merged in order of how many their authors had, and then as the technicians are listed.
- A record that clashes with several is reported with just one: the earliest by the technician who
  was listed first.
- A line that stops short of a house is `(open)`, and can still be certain. Pairs may be joined in a
  ring, which is on no line and isn't spare.
- A crash during a save keeps all of the record or none, as the seed decides. In `simulate`, a
  technician only touches the wires once the device shows the record, and `--crashes` is also the
  chance of a crash during each save. So at 100, a day records next to nothing.
- Nothing but `crash during` makes a script's story depend on the seed or the faults, apart from the
  last line's counts.
- A name is one word, with no `#`, `,`, `?` or control character, and isn't `nothing`, `(open)` or
  `>`. It may contain one of those, as `a>b` does. That goes for terminals and technicians alike.
- A script's lines may end with LF, CR LF or CR.
- A script is read in full first, so one with a mistake prints only that mistake.
- `--loss` stops at 99, or a sync would never end. `--delay` stops at 100 ticks.
