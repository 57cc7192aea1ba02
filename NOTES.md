# Notes

## Open questions about the spec
None.

## Rules that must always hold
1. Each side of a terminal has at most one accepted connection.
2. A swap is accepted whole or set aside whole.
3. Jobs that clash are set aside, with the jobs that were built on them, and their terminals are
   disputed until somebody who knows of those jobs has looked.
4. A line that passes through a disputed terminal is marked uncertain, and that terminal is never
   offered as spare. Nor is any part of a dead run that it's on.
5. Once everybody has synced, a line that's called certain really runs that way, a pair that's
   offered as spare really is free, and a run that's offered once cleared really runs that way and
   carries no number, provided that all work was recorded and observations were right.
6. Technicians who have the same records see the same thing, in whatever order those arrived.
7. Work that a device has confirmed is never lost, whatever crashes or goes missing on the network.
   A restarted device knows only what its disk kept.
8. When an accepted observation finds a wire to a pair that the records had unconnected, that pair is
   listed to inspect, and any line through it is uncertain, until somebody has seen its other side.
9. Correctly inspecting whatever is listed, round after round, always ends with nothing left to
   inspect.
10. Once everybody has synced, a number that has a house and no trouble really reaches that house,
    and one that's called cut off or crossed really is, on the same conditions as rule 5.
11. No house belongs to two numbers, and no order is overridden by somebody who hadn't heard of it.
12. Technicians who have the same records see the same troubles.
13. No pair is offered both as spare and once cleared, or in two rows, or while it's on a number's
    line.
14. A device never records a job that it can see would cut a number off from a house in one of that
    number's standing orders.

## Other rules
- Two jobs clash if they name the same terminal, and neither author knew of the other's. That
  includes jobs on opposite sides of it, and two that say the same thing. Neither of them wins.
- An observation is "later" than a record if its author's device already had that record. No clock
  is trusted, so a job that turns up after an inspection reopens the dispute.
- An observation doesn't settle a set-aside one that its author hadn't heard of, even if they agree.
- A ruling brings no job back. It settles the sides that were seen, and a job that clashed, or was
  built on one that did, stays set aside.
- A device refuses a job that uses a terminal which it shows as disputed, or that doesn't fit the
  wiring which it shows. The script goes on, and the exit code is still 0.
- A job depends on a set-aside record if it names a terminal which that record left disputed. The
  same technician's other jobs are unaffected.
- A set-aside record disputes every terminal that it names, and not just the one that was claimed
  twice. A terminal stays disputed while either of its sides is in doubt.
- An observation settles both sides of its terminal, and the side at the far end of each wire.
  They only stay in doubt for set-aside records that its author didn't have.
- A dependent job is reported with the first disputed terminal that it names, and the last record
  in the merge that put that terminal in doubt. `because of` lists records in the merge's order.
- An observation clashes with a job that names any of the same terminals, when neither author knew
  of the other's record. Two such observations clash only if they disagree about a side. An
  observation that clashes is set aside, as a job is.
- An observation needs no dispute. If it contradicts an accepted connection, it wins, and the other
  end of that connection becomes disputed.
- A concurrent job that names that far terminal doesn't clash with the observation. It's set aside
  if it's merged afterward, and comes back, with no inspection, if a record then turns up that
  clashes with the observation.
- If an accepted observation follows a wire, in either direction, to a pair that had no accepted
  connection just before it was merged, it puts that pair's other side in doubt, whether or not the
  pair was disputed. The wire is still accepted. The side gains no cause if it's in doubt already,
  or if the same observation reports on it. A job never raises this doubt.
- That doubt, like the one at the far end of a displaced wire, is settled by any accepted observation
  that's merged afterward and reports on that side, even one that finds it bare, or whose author
  hadn't heard. Seeing only the first wire again settles nothing.
- Records are merged in order of how many their authors had, and then as the technicians are listed.
  Orders count, like any other record.
- A record that clashes with several is reported with just one: the earliest by the technician who
  was listed first.
- A line that stops short of a house is `(open)`, and can still be certain. Pairs may be joined in a
  ring, which is on no line and is only spare once cleared.
- A dead run is a chain or a ring of wired pairs that carries no number, with the house at its end,
  if any. `Spare once cleared:` has a row for each whole run, whether or not its house is on order,
  and is left out if there are none. Simulated technicians only take bare pairs as spares.
- An order touches no wire. It may name disputed terminals, never clashes, is never set aside, and
  casts or settles no doubt. The merge never sets a job aside over one.
- An order stands until there's another for the same number whose author had it. Everybody has the
  `serves` lines, so any order for a number replaces its `serves` line. `wired` implies no order.
- A number is contested if its standing orders disagree, counting `nothing`, or if one names a house
  that another number's standing order names too. Nobody wins. Otherwise its house is the one that
  they name, if any.
- A device refuses an order for a house which it shows in another number's standing order, contested
  or not. So before two numbers can trade houses, one has to be ordered to `nothing`.
- If a device shows a number reaching a house that any of that number's standing orders names, even
  uncertainly or in a contest, it refuses a job after which the number wouldn't reach that same
  house. The other reasons to refuse a job come first, and observations are never refused.
- If a refusal could name several numbers, it names the first on the `exchange` lines.
- A crash during a save keeps all of the record or none, as the seed decides. In `simulate`, a
  technician only touches the wires once the device shows the record, and `--crashes` is also the
  chance of a crash during each save. So at 100, a day records next to nothing.
- Nothing but `crash during` makes a script's story depend on the seed or the faults, apart from the
  last line's counts.
- A name is one word, with no `#`, `,`, `?` or control character, and isn't `nothing`, `(open)` or
  `>`. It may contain one of those, as `a>b` does. That goes for terminals and technicians alike.
- If a listed name has white space or a default ignorable character, that's the mistake that's
  reported, even if the name is also listed twice or has a `?` or a control character.
- When a name is listed in two spellings, the message gives the second. A technician may have the
  same name as a terminal.
- A script's lines may end with LF, CR LF or CR.
- A script is read in full first, so one with a mistake prints only that mistake.
- `--loss` stops at 99, or a sync would never end. `--delay` stops at 100 ticks.
- The program has to handle months of work by a crew of about 30, in the times that README.md
  promises.
- A snapshot only saves time. It never changes a story, a report or a `Network:` line.
