# Notes

## Open questions about the spec
None.

## Rules that must always hold
1. Each side of a terminal has at most one accepted connection.
2. A swap is accepted whole or set aside whole.
3. A line that passes through a disputed terminal is marked uncertain, and that terminal is never
   offered as spare. Nor is any part of a dead run that it's on.
4. Jobs that clash are set aside, with the jobs that were built on them, and their terminals are
   disputed until somebody who knows of those jobs has looked.
5. Once everybody has synced, the report is true of the real wires, provided that all work was
   recorded and observations were right. A certain line really runs that way, a spare pair is free,
   and a run that's offered once cleared runs that way and carries no number. A number that has a
   house and no trouble reaches that house, and one that's called cut off or crossed really is.
6. Technicians who have the same records see the same thing, troubles included, however those
   records reached them.
7. Work that a device has confirmed is never lost, whatever crashes or goes missing on the network.
   A restarted device knows just what its journal kept, with or without a snapshot.
8. When an accepted observation finds a wire to a pair that the records had unconnected, that pair is
   listed to inspect, and any line through it is uncertain, until somebody has seen its other side.
9. Correctly inspecting whatever is listed, round after round, always ends with nothing left to
   inspect.
10. No house belongs to two numbers, and no order is overridden by somebody who hadn't heard of it.
11. No pair is offered both as spare and once cleared, or in two rows, or while it's on a number's
    line.
12. A device never records a job that it can see would cut a number off from a house in one of that
    number's standing orders, even if the line is uncertain or the number is contested.

## Other rules
These are the ones that neither SPEC.md nor README.md gives.

### Merging and clashes
- The merge's sequence goes by how many records each one's author had, counting orders, and then by
  how the technicians are listed.
- Two jobs can clash even if they're on opposite sides of a terminal, or say the same thing.
- A record that clashes with several is reported with just one: the earliest by the technician who
  was listed first.
- A dependent job is reported with the first disputed terminal that it names, and the last record
  in the merge that put that terminal in doubt. `because of` lists records in the merge's sequence.

### Observations
- No clock is trusted, so a job that turns up after an inspection reopens the dispute.
- An observation settles both sides of its terminal, and the side at the far end of each wire. It
  doesn't settle a set-aside observation that its author hadn't heard of, even if they agree.
- A ruling brings no job back. One that clashed, or was built on one that did, stays set aside.
- An observation needs no dispute. If it contradicts an accepted connection, it wins.
- A concurrent job that only names the far end of that connection doesn't clash with the
  observation. It's set aside if it's merged afterward, and comes back, with no inspection, if a
  record then turns up that clashes with the observation.
- Rule 8 covers a wire in either direction, and any pair that had no accepted connection just before
  the observation was merged, disputed or not. The pair's other side gains no cause if it's in doubt
  already, or if the same observation reports on it.
- That doubt, like the one at the far end of a displaced wire, is settled by any accepted observation
  that's merged afterward and reports on that side, even one that finds it bare, or whose author
  hadn't heard. Seeing only the first wire again settles nothing.

### Refusals
- A device refuses a job that uses a terminal which it shows as disputed, or that doesn't fit the
  wiring which it shows. Those reasons come before cutting a number off.
- An observation is never refused, and an order may name disputed terminals.
- An order is refused for a house in another number's standing order, even a contested one. So
  before two numbers can trade houses, one has to be ordered to `nothing`.
- If a refusal could name several numbers, it names the first on the `exchange` lines.
- After a refusal the script goes on, and the exit code is still 0.

### Scripts and names
- A script is read in full first, so one with a mistake prints only that mistake. Its lines may end
  with LF, CR LF or CR.
- Any order for a number replaces its `serves` line. `wired` implies no order.
- A line that stops short of a house is `(open)`, and can still be certain.
- A name is one word, with no `#`, `,`, `?` or control character, and isn't `nothing`, `(open)` or
  `>`. It may contain one of those, as `a>b` does. That goes for terminals and technicians alike.
- If a listed name has white space or a default ignorable character, that's the mistake that's
  reported, even if the name is also listed twice or has a `?` or a control character.
- When a name is listed in two spellings, the message gives the second. A technician may have the
  same name as a terminal.

### Faults
- A crash during a save keeps all of the record or none, as the seed decides. In `simulate`, a
  technician only touches the wires once the device shows the record, and `--crashes` is also the
  chance of a crash during each save. So at 100, a day records next to nothing.
- Nothing but `crash during` makes a script's story depend on the seed or the faults, apart from the
  last line's counts.
- `--loss` stops at 99, or a sync would never end. `--delay` stops at 100 ticks.
