# Notes

## Open questions about the spec
- **Does either of two clashing jobs win?** Neither does here. Both technicians handled the wires,
  and no node can tell who did so last, so both jobs are set aside until somebody looks.
- **What is a clash?** Here, two jobs that name the same terminal, when neither author knew of the
  other's. That includes jobs on opposite sides of it, which together could join one customer's
  number to another's house, and two jobs that say the same thing.
- **What makes an observation "later"?** Here, that its author's device already had the record.
  No clock is trusted. So a job that turns up after an inspection reopens the dispute.
- **Does a ruling bring a job back?** Not here. It settles the sides that were seen, and a job that
  was set aside stays so. One look at one pair doesn't show that the rest of a swap was done.

## Rules that must always hold
1. Each side of a terminal has at most one accepted connection.
2. A swap is accepted whole or set aside whole.
3. Jobs that clash are set aside, with the jobs that were built on them, and their terminals are
   disputed until somebody who knows of those jobs has looked.
4. A line that passes through a disputed terminal is marked uncertain, and that terminal is never
   offered as spare.
5. Once everybody has synced, a line that's called certain really runs that way, and a pair that's
   offered as spare really is free.
6. Technicians who have the same records see the same thing, in whatever order those arrived.
7. Work that a device has confirmed is never lost, whatever crashes or goes missing on the network.
