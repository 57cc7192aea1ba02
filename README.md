# Wire Pairs Claimed Twice

Telephone technicians record connections and swaps offline, so two of them may claim the same spare
pair. Here each has a node that merges everybody's jobs, sets aside those that clash and those built
on them, and takes a later look on site as the ruling. The command runs such nodes on a simulated
network with crashes. It traces each line, and lists the numbers that don't reach the house that
was ordered, the terminals to inspect, the spare pairs and those that are left on dead wiring.

    stet build                                # writes tmp/main
    tmp/main run examples/claimed-twice.txt   # plays a script, or standard input for -
    tmp/main simulate --seed 7 --inspect      # makes up a day, and checks it against the real wires
    tmp/main simulate --seed 7 --orders       # makes up one with orders too, and lists its troubles
    tmp/main simulate --technicians 5 --visits 40 --offline 80 --loss 50 --crashes 10

Part of the example's output, where `?` marks a disputed terminal:

    Lines:
      uncertain  555-0101? > elm/1? > mill?
      certain    555-0102 > elm/2 > forge
      uncertain  555-0103? > (open)
    Set aside:
      ann#1  disconnect 555-0101 elm/1 mill, connect 555-0101 elm/3 mill
             clashes with bob#1; puts 555-0101 in doubt
      bob#1  connect 555-0103 elm/3 inn
             clashes with ann#1; puts 555-0103 in doubt

`--help` lists the network's faults, and `simulate --help` the rest. The same options give the same
output. The exit code is 1 if a simulated day fails its checks, 2 for a bad script or option, and 3
if the output couldn't be written.

## Scripts
A terminal has one side toward the exchange and one toward the house. A cabinet's terminal stands
for a whole wire pair. A ROUTE is two or more terminals, in order from the exchange's end. A word
that starts with `#` begins a comment, and a `#` later in a word is a mistake. The first four rows
have to come before the others.

| Line | What it does |
|-|-|
| `technicians NAME...` | gives each of them a node |
| `exchange NAME...`, `pairs NAME...`, `houses NAME...` | adds terminals |
| `wired ROUTE` | adds to the wiring that everybody starts with |
| `serves NUMBER HOUSE` | is an order that everybody starts with. Neither may be in two of these |
| `job WHO disconnect ROUTE, connect ROUTE, ...` | records any number of steps as one job, offline |
| `observe WHO TERMINAL from A to B` | records where its two wires lead, with `nothing` for a bare side |
| `order WHO NUMBER to HOUSE` | records which house a number should reach, or with `to nothing`, that it has none |
| `sync`, `sync WHO WHO...` | runs the network until everybody, or those named, have the same records |
| `crash WHO` | cuts a device's power and restarts it |
| `crash during job ...`, `crash during observe ...`, `crash during order ...` | does that in the middle of the save |
| `show WHO` | prints what that technician sees |

A name can't be listed with a character that Unicode calls white space or default ignorable, such as
a no-break or a zero-width space. The message gives the first one's code, as in `U+200B`. Nor can two
terminals, or two technicians, have names that are equal in Unicode's form NFC, as both spellings of
`café` are. Otherwise names are matched and printed exactly as listed.

Letters that merely look alike stay different. If `oak/1` is listed again with a Cyrillic `о`, that's
a second pair, and two jobs can claim one each without a clash.

## A wire that nobody recorded
If an observation finds a wire to a pair that the records had unconnected, the wire is accepted, and
the pair is disputed until somebody has seen its other side. So `observe ann 0101 from nothing to
elm/1` gives `uncertain  0101 > elm/1? > (open)`, and lists elm/1 to inspect. If that look leads on
to another unconnected pair, that one is listed in turn.

This has a limit. The records for the other side of a connected pair are trusted, and pairs further
along stay spare until a look reaches them.

## Orders and troubles
An order stands until there's another for the same number whose author had it. A number is contested
if its standing orders disagree, or name a house that another number's do too. Otherwise its house
is the one that they name. A device refuses an order for another number's house, and a job that
would cut a number off from a house that any of its standing orders names, contested or not. So to
remove a working line, order it `to nothing` first.

If there's a `serves` line, or a technician has anybody's order, their report has `Troubles:`. Each
number gets the first of these rows that applies, if any:

| When | Row |
|-|-|
| It's contested | `contested  0101  mill by ann#1, nothing by bob#1` |
| It has a house, and its line is uncertain | `unsure  0101  should reach mill` |
| It has a house, and its line reaches none | `cut off  0101  should reach mill, stops at elm/1` |
| It has a house, and its line reaches another | `crossed  0101  should reach mill, reaches inn` |
| It has no house, and its line is certain and reaches one | `unordered  0101  reaches inn` |

A device only protects what it knows of. A job whose author hadn't heard of an order is still
accepted, and any number that it cuts off is listed. Nor is a line protected while the job that
connected it is set aside, or once its order is replaced by one for another house.

With `simulate --orders`, the town's wired lines start out served. Technicians give a number the
first house that's waiting, so two of them sometimes order the same one.

## Pairs on dead wiring
A dead run is a chain of wired pairs that carries no number, with the house at its end if there's
one. `Spare:` only lists bare pairs, so a report offers dead runs straight after it:

    Spare once cleared:
      elm/1 > oak/1 > mill
      elm/2 > oak/2 > elm/2

Each row is a whole run, from its end nearest the exchange. A ring starts and ends at whichever of
its pairs is first on the `pairs` lines, and rows are in the order that their first pairs have
there. With no rows, the section is left out.

A run isn't offered while any of its terminals is disputed, even just its house. Orders make no
difference.

An offered run may be reached by a wire that nobody has recorded yet, and clearing it would then cut
that line.

## What's proved
A *record* is a job, an observation or an order, and its author *had* every record that was on their
device at the time. Two records *clash* if neither author had the other's, and they name the same
terminal. Orders never clash, and two observations only do if they disagree. A node's *view* is what
it makes of its records. A record *touches* the sides that it changes or reports on, and a terminal
is *disputed* while either of its sides is in doubt.

All of these rules have the same limits:
- They're about records and views. Reading a script and printing a report are only tested.
- Apart from the one about cutting a customer off, they don't say which jobs and orders a device
  refuses to record. That's only tested.
- They're about the calls that return. None says that the program can't panic or run forever.

As one record is merged (src/views.stet):
- Each side of a terminal has at most one accepted connection (src/wiring.stet).
- A job is accepted exactly when it clashes with nothing, uses no disputed terminal and fits the
  wiring. Then all of its steps are taken, and no doubt comes or goes. Otherwise no connection
  changes, and just the terminals that it names are put in dispute.
- The sides that an accepted observation reports on hold what it found. They only stay in doubt for
  set-aside records that its author didn't have. Nothing else lifts a doubt.
- That observation changes no other side, with two exceptions. If a recorded wire isn't there, its
  far end becomes bare and disputed. If a wire leads to an unconnected pair, that pair's unseen side
  is in doubt.
- A correct, accepted observation, by somebody who had every set-aside record, leaves its terminal
  undisputed and matching the real wires. Any terminal that was already undisputed and right stays
  that way (src/merging.stet). That's why rounds of inspection end, but whole rounds are only
  tested.

Of every view that a node gives, even one that's built on an earlier view or a snapshot
(src/merging.stet, src/checkpoints.stet, src/nodes.stet, src/crews.stet):
- A node finds every clash among its records, and makes none up. It merges each record after all
  that its author had (src/history.stet).
- Records that clash are both set aside. Each side that they touch stays in doubt until there's a
  *ruling* on it: an accepted observation of that side, by somebody who had the set-aside record.
  The same goes for any other record that's set aside.
- A job that's built on a set-aside record is set aside too. It's built on one if its author had
  that record and it names one of the same terminals, unless the author also had a ruling on each
  side that the record touched there.
- A record is only set aside if it clashes, or is a job that uses a disputed terminal or doesn't fit
  when its turn comes. The reason that's given is true. A side is only in doubt if a set-aside
  record touched it, or by one of the two exceptions above.
- If two jobs name one terminal, and neither author had the other's, that terminal isn't spare. It's
  listed for inspection and its lines are uncertain, at least until somebody who had both has
  looked.
- If an accepted observation finds a wire to a pair that was unconnected when its turn came, that
  pair isn't spare. It's listed for inspection and its lines are uncertain, until that observation
  or an accepted one that's merged later has reported on its other side.
- Nodes with the same records have the same view (src/convergence.stet).

Of lines and spares (src/tracing.stet):
- Every line is traced along accepted connections until they end, and is uncertain exactly when it
  passes through a disputed terminal.
- A pair is spare exactly when it's bare and undisputed.
- Every disputed terminal is listed for inspection.

Of names (src/plant.stet):
- No two terminals have names that are equal in NFC. For technicians, that's only tested.

Of orders (src/service.stet):
- An order never clashes, is never set aside, changes no connection, and casts or settles no doubt.
  It stands exactly until there's another for its number whose author had it.
- A number is contested, or has a house, exactly as "Orders and troubles" says. No house belongs to
  two numbers (src/orders.stet).
- Each line gets just the trouble that the table gives it (src/troubles.stet), and nodes with the
  same records find the same troubles.
- If a node's view has a number's line ending at a house in one of that number's standing orders,
  the node records no job after which the line wouldn't reach that house (src/nodes.stet).

Of dead runs (src/dead_runs.stet):
- A view offers exactly its dead runs that have no disputed terminal. Each is whole, and they start
  and are ordered as "Pairs on dead wiring" says.
- No pair is offered both as spare and once cleared, or in two runs, or while it's on a number's
  line.

Of the real wires, but only if every undisputed terminal matches them. That they do after a full
sync is only tested, and unrecorded work or a mistaken observation can make it false:
- A number that has a house and no trouble really reaches it, and one that's called cut off or
  crossed really is (src/service.stet).
- A dead run that's offered really runs that way, and no number really reaches any of it
  (src/dead_runs.stet).

Of saving, to a device's simulated disk, which holds its *journal* of records and a snapshot:
- A node confirms its own work, or tells others of it, only after it has written that record to its
  journal and flushed it. A running node never drops or changes a record that it has merged
  (src/nodes.stet).
- A snapshot is only taken when all of the journal has been flushed (src/nodes.stet).
- A power cut keeps the bytes that were flushed (src/journals.stet). Reading them back afterward is
  only tested.

## What's checked on every call
- A record only joins a history if its author had more records than the author of each one that it
  knows of. The proof of the merge's order rests on that. A node's own work is proved to pass there.
  That it passes at other nodes is only tested, and one that didn't would keep a sync from ending.
- A record that a view has set aside isn't added to it again.
- A trace starts at a terminal that no wire leads to.

## What's only tested
src/merging.tests tries these on generated days, and `simulate` checks the first three on every run:
- A sync ends, and leaves its members with the same records.
- No confirmed work is lost to a crash, a torn write or the network.
- After a full sync, certain lines, spare pairs and offered runs match the real wires, if all work
  was recorded and every observation was right. So does what's said of each number that has a house.
- Correctly inspecting whatever is listed, round after round, ends with nothing left to inspect,
  even after mistaken observations and unrecorded work, and with several inspectors at once.
- After each visit, every device shows what a plain model of the rules does (src/model.tests). It's
  this, and not a proof, that checks that a dispute's causes are in order, and that a dependent job
  is reported with the latest. The same goes for the order in which a contest's orders are listed.
- A device refuses just the jobs and orders that the model does, and names the same number. So it's
  only tested that a harmless job isn't refused.
- Each record is said to put the right lines in doubt, and the printed report agrees with the view
  about what's disputed.

Other tests cover reading a script, which names are refused, the rest of a report's wording, that a
trace or a search for a ring ends, and that a device which restarts from a snapshot knows just what
it would from its whole journal. test/habits.sh checks the speed of months of mixed work.

## Size
Everything is in memory. A node keeps a few earlier views, so when a record arrives late, it only
merges again from before the first one that's affected. A device also saves snapshots, so after a
crash it only reads the end of its journal. The simulated disk holds a snapshot as a value and not as
bytes, so these times leave out what a real disk would take over that.

The first three scripts here have to take 30 s at most, and test/months.sh checks that. Such times
are only promised for crews of about 30.

| Script, with no clashes | Default options | `--crashes 0` |
|-|-|-|
| An office and 30 technicians do 36,000 jobs, and all sync after every 300 | 8 s, 470 MB | 7 s, 450 MB |
| The same, but each syncs with the office after each job | 8 s, 550 MB | 4 s, 440 MB |
| Two of 30 each move 2,000 lines in one job, and 120 small jobs and syncs follow | 0.1 s, 30 MB | 0.1 s, 30 MB |
| An office and 30 technicians do 36,000 jobs, and all sync after each | 42 s, 810 MB | 9 s, 450 MB |
| An office and 90 technicians do 54,000 jobs, and all sync after each | 9 minutes, 7 GB | 80 s, 2 GB |

**Harsh networks are slow,** since every message and crash is simulated, and nothing is printed until
the end. The first script takes 90 s with `--loss 90`, 33 s with `--crashes 30`, and over 3 minutes
with both and `--delay 20`.

Time also grows with the square of the work that's done concurrently, so long spells offline are
slow too. Two technicians with 10,000 unsynced jobs each take 5 s, while 100,000 jobs by one take
under a second and 250 MB. A simulated day of 5,000 visits by 8 technicians to 1,000 lines takes
half a second.

Serving 2,000 lines makes no noticeable difference to 12,000 jobs that move them. To protect its
customers, a job traces just the lines that it takes a wire from, so it costs as much as those are
long.

Finding dead runs takes time in proportion to the district. A script that reports 400,000 pairs on
dead wiring takes about a second and 250 MB.

Memory grows with the cube of the crew, if they all work. With one job each, 300 technicians take
70 MB, and 1,000 take 1.5 GB and 30 s.
