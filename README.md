# Wire Pairs Claimed Twice

A landline runs from the exchange to a house through wire pairs that are joined in street cabinets.
Technicians record their work offline, so two of them may claim the same spare pair. This program
merges their records, and reports which lines are in doubt and which terminals to inspect. It runs
each technician's device on a simulated network, where messages get lost and devices crash.

- A **record** is a job that connects or disconnects terminals, an observation of one terminal's
  wires, or a customer's order. Its author **had** every record that was on their device at the time.
- Two records **clash** if they name the same terminal and neither author had the other's. Neither
  wins: both are **set aside**, and change no connection. Two observations only clash if they
  disagree about a wire, and orders never do.
- A set-aside record puts every terminal that it names in **dispute**. Each terminal has one side
  toward the exchange and one toward the house, and stays disputed while either is in doubt. A job
  that was built on a disputed terminal is set aside too.
- A **ruling** is an accepted observation by somebody who had the set-aside record. It settles that
  record's doubt about the sides that were seen.

## Running it
Build the program with `stet build`, which writes tmp/main. In this script, Ann and Bob both claim
the pair elm/1:

```sh
tmp/main run - <<'END'
technicians ann bob
exchange 0101 0102
pairs elm/1 elm/2
houses mill inn
job ann connect 0101 elm/1 mill
job bob connect 0102 elm/1 inn
sync
show ann
END
```

It prints the following, where `ann#1` is Ann's first record and `?` marks a disputed terminal:

```text
ann#1: connect 0101 elm/1 mill
bob#1: connect 0102 elm/1 inn
in sync: ann, bob

What ann sees
Lines:
  uncertain  0101? > (open)
  uncertain  0102? > (open)
Set aside:
  ann#1  connect 0101 elm/1 mill
         clashes with bob#1; puts 0101 in doubt
  bob#1  connect 0102 elm/1 inn
         clashes with ann#1; puts 0102 in doubt
Inspect:
  0101   because of ann#1
  0102   because of bob#1
  elm/1  because of ann#1, bob#1
  mill   because of ann#1
  inn    because of bob#1
Spare:
  elm/2

Network: 10 messages, 2 lost, 0 repeated; 2 crashes
```

To see a dispute settled, run `tmp/main run examples/claimed-twice.txt`. To have the program make up
a day's work and check the merge against the real wires, run `tmp/main simulate --inspect`.

`--help` lists the network's faults, and `simulate --help` lists the other options. The same options
always give the same output. The exit code is 1 if a simulated day fails its checks, 2 for a bad
script or option, and 3 if the output couldn't be written.

## Writing a script
A ROUTE is two or more terminals, starting from the exchange's end. A word that starts with `#`
begins a comment, and a `#` later in a word is a mistake. The lines in the first four rows have to
come before the others.

| This line | does this |
|-|-|
| `technicians NAME...` | gives each of them a device. |
| `exchange NAME...`, `pairs NAME...` or `houses NAME...` | adds terminals. One terminal stands for a whole pair. |
| `wired ROUTE` | adds to the wiring that everybody starts with. |
| `serves NUMBER HOUSE` | adds an order that everybody starts with. No name may be in two of these. |
| `job WHO disconnect ROUTE, connect ROUTE, ...` | records any number of steps, such as a swap, as one job. |
| `observe WHO TERMINAL from A to B` | records where its two wires lead, with `nothing` for a bare side. |
| `order WHO NUMBER to HOUSE` | records which house a number should reach, which may be `nothing`. |
| `sync` or `sync WHO WHO...` | runs the network until everybody, or those named, have the same records. |
| `crash WHO` | cuts a device's power and restarts it. |
| `crash during` before a `job`, `observe` or `order` line | does that in the middle of the save. |
| `show WHO` | prints what that technician sees. |

A name can't have a character that Unicode calls white space or default ignorable, and the message
gives the first one's code, such as `U+200B`. Nor can two terminals, or two technicians, have names
that are equal in Unicode's form NFC, as both spellings of `café` are. Otherwise names are matched
and printed exactly as listed.

**Letters that merely look alike stay different.** If `oak/1` is listed again with a Cyrillic `о`,
that's a second pair, and two jobs can claim one each without a clash.

## Reading a report
### Wires that nobody recorded
If an observation finds that a recorded wire is gone, the wire's far end becomes bare and disputed.
If it finds a wire to a pair that the records had unconnected, the wire is accepted, and the pair is
disputed until somebody has seen its other side.

**The search goes one pair at a time.** The records for the other side of a connected pair are
trusted, and pairs further along stay spare until a look reaches them.

### Orders and troubles
An order stands until there's another for the same number whose author had it. A number is contested
if its standing orders disagree, or name a house that another number's do too. Otherwise its house
is the one that they name, if any.

A report has `Troubles:` once its technician has any order, even a `serves` line. Each number gets
the first of these rows that applies, if any:

| When | Row |
|-|-|
| It's contested. | `contested  0101  mill by ann#1, nothing by bob#1` |
| It has a house, and its line is uncertain. | `unsure  0101  should reach mill` |
| It has a house, and its line reaches none. | `cut off  0101  should reach mill, stops at elm/1` |
| It has a house, and its line reaches another. | `crossed  0101  should reach mill, reaches inn` |
| It has no house, and its line is certain and reaches one. | `unordered  0101  reaches inn` |

A device refuses an order for another number's house, and a job that would cut a number off from a
house in any of its standing orders. So to remove a working line, order it `to nothing` first.

**A device only protects what it knows of.** A job whose author hadn't heard of an order is still
accepted, and any number that it cuts off is listed. Nor is a line protected while the job that
connected it is set aside, or once its order is replaced by one for another house.

With `simulate --orders`, the wired lines start out served. Technicians give a number the first
house that's waiting, so two of them sometimes order the same one.

### Pairs on dead wiring
`Spare:` only lists bare pairs. A dead run is a chain or a ring of wired pairs that carries no
number, with the house at its end if there's one. If any dead run has no disputed terminal,
`Spare once cleared:` comes next and offers it, whatever is on order.

Each row is a whole run, from its end nearest the exchange. A ring starts and ends at whichever of
its pairs is first on the `pairs` lines, and rows are sorted by where their first pairs come there.

**An offered run may be reached by a wire that nobody has recorded yet,** and clearing it would then
cut that line.

## What's proved
SPEC.md's three rules are proved:
1. Each side of a terminal has at most one accepted connection (src/wiring.stet).
2. A swap is accepted whole or set aside whole (src/views.stet).
3. A line that passes through a disputed terminal is uncertain, and that terminal is never offered
   as spare (src/tracing.stet, src/dead_runs.stet).

So are these:
- A device finds every clash among its records and makes none up (src/history.stet).
- A record is set aside exactly if it clashes, or is a job that uses a disputed terminal or doesn't
  fit the wiring when its turn comes. The reason that's given is true (src/merging.stet).
- Each side that a set-aside record changes or reports on stays in doubt exactly until there's a
  ruling on it. A job that uses that terminal is set aside if its author had the record but no such
  ruling (src/merging.stet).
- So a pair that's claimed twice isn't spare, and is listed to inspect, at least until somebody who
  had both jobs has looked (src/merging.stet).
- An accepted observation makes the sides that it reports on hold what it found. It raises the two
  doubts under "Wires that nobody recorded", and no others (src/views.stet, src/merging.stet).
- A correct, accepted observation by somebody who had every set-aside record leaves its terminal
  undisputed and right, and any other that was so stays so (src/merging.stet).
- Devices with the same records see the same thing, even if they've built on earlier merges or
  snapshots (src/convergence.stet, src/checkpoints.stet, src/nodes.stet).
- Every line is traced to its end, and is only uncertain if it meets a dispute. A pair is spare
  exactly if it's bare and undisputed, and every disputed terminal is listed (src/tracing.stet).
- No two terminals, or two technicians, have names that are equal in NFC (src/naming.stet).
- Standing orders, contests and troubles are as described above, and no house belongs to two
  numbers. An order is never set aside, and changes no wire or doubt (src/service.stet,
  src/orders.stet, src/troubles.stet).
- If a device shows a number's line ending at a house in one of its standing orders, it records no
  job after which the line wouldn't reach that house (src/nodes.stet).
- Dead runs are offered exactly as described above. No pair is offered twice, or while it's on a
  number's line (src/dead_runs.stet).
- If every undisputed terminal matches the real wires, an offered run really is dead, a number with
  a house and no trouble really reaches it, and one that's called cut off or crossed really is.
  Unrecorded work or a mistaken observation can break that condition (src/dead_runs.stet,
  src/service.stet).
- A device only confirms its own work, or tells others of it, after flushing it to the journal on
  its disk. A power cut keeps what was flushed, a snapshot is only taken when all of it has been,
  and a running device never drops or changes a merged record (src/nodes.stet, src/journals.stet).

The proofs are about records and what a device makes of them, and not about the printed text. They
cover the calls that return, so none says that the program can't panic or run forever.

Three things are checked on every call instead. A record is only taken in if its author had more
records than the author of each one that it knows of. A set-aside record isn't merged again, and a
trace starts at a terminal that no wire leads to.

## What's only tested
The tests try these on generated days, and `simulate` checks the first three on every run:
- A sync ends, with every record taken in by all of its members.
- No confirmed work is lost to a crash, a torn write or the network.
- After a full sync, undisputed terminals match the real wires, if all work was recorded and every
  observation was right.
- Correctly inspecting whatever is listed, round after round, ends with nothing left to inspect.
- Every device shows and refuses just what a plain model of the rules does (src/model.tests). No
  proof says that harmless work isn't refused, or how causes and contested orders are sorted.
- Each record is said to put the right lines in doubt, and the printed report marks what's disputed.

Other tests cover reading a script, which names are refused, the report's wording, that tracing
ends, and restarting from a journal or a snapshot.

## Size
The program has to handle months of work by a crew of about 30, and no times are promised for larger
crews. Each of these scripts has to take 30 s at most, with the default options or `--crashes 0`.
They have no clashes, and test/months.sh checks them.
- An office and 30 technicians do 36,000 jobs, and all sync after every 300.
- They do the same jobs, but each syncs with the office after each job.
- Two of 30 technicians each move 2,000 lines in one job, and 120 small jobs and syncs follow.

Today the first two take about 8 s and 500 MB, and the third takes 0.1 s. Everything is in memory,
and a snapshot isn't held as bytes, so these times leave out what a real disk would take.

- **Harsh networks are slow,** since every message and crash is simulated, and nothing is printed
  until the end. The first script takes 90 s with `--loss 90`, and over 3 minutes if `--crashes 30`
  and `--delay 20` are added.
- **Very frequent syncs are slow.** It takes 42 s if everybody syncs after each job.
- **Long spells offline are slow,** since time grows with the square of the concurrent work. Two
  technicians with 10,000 unsynced jobs each take 5 s.
- **Memory grows with the cube of the crew,** if they all work. A crew of 90 that syncs after each of
  54,000 jobs takes 9 minutes and 7 GB, and one of 1,000 with a job each takes 30 s and 1.5 GB.
