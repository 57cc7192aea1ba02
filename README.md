# Wire Pairs Claimed Twice

Telephone technicians record connections and swaps offline, so two of them may claim the same spare
pair. Here each has a node that merges everybody's jobs, sets aside those that clash and those built
on them, and takes a later look on site as the ruling. The command runs such nodes on a simulated
network with crashes. It traces each line, and lists the terminals to inspect and the spare pairs.

    stet build                                # writes tmp/main
    tmp/main run examples/claimed-twice.txt   # plays a script, or standard input for -
    tmp/main simulate --seed 7 --inspect      # makes up a day, and checks it against the real wires
    tmp/main simulate --technicians 5 --visits 40 --offline 80 --loss 50 --crashes 10

Part of the example's output, where `?` marks a disputed terminal:

    Lines:
      uncertain  555-0101? > elm/1? > mill?
      certain    555-0102 > elm/2 > forge
      uncertain  555-0103? > (open)
    Set aside:
      ann#1  disconnect 555-0101 elm/1 mill, connect 555-0101 elm/3 mill
             clashes with bob#1; puts 555-0101 in doubt
      bob#1  connect 555-0103 elm/3 inn
             clashes with ann#1; puts 555-0103 in doubt

`--help` lists the network's faults, and `simulate --help` the rest. The same options give the same
output. The exit code is 1 if a simulated day fails its checks, and 2 for a bad script or option.

## Scripts
A terminal has one side toward the exchange and one toward the house. A cabinet's terminal stands
for a whole wire pair. A ROUTE is two or more terminals, in order from the exchange's end. `#` starts
a comment. The first three rows have to come before the others.

| Line | What it does |
|-|-|
| `technicians NAME...` | gives each of them a node |
| `exchange NAME...`, `pairs NAME...`, `houses NAME...` | adds terminals |
| `wired ROUTE` | adds to the wiring that everybody starts with |
| `job WHO disconnect ROUTE, connect ROUTE, ...` | records any number of steps as one job, offline |
| `observe WHO TERMINAL from A to B` | records where its two wires lead, with `nothing` for a bare side |
| `sync`, `sync WHO WHO...` | runs the network until everybody, or those named, have the same records |
| `crash WHO` | cuts a device's power and restarts it |
| `crash during job ...`, `crash during observe ...` | does that in the middle of the save |
| `show WHO` | prints what that technician sees |

## What's proved
- Each side of a terminal has at most one accepted connection (src/wiring.stet).
- As a job is merged, either all of its steps are taken, or no connection changes and every terminal
  that it names becomes disputed. It's accepted exactly when it clashes with nothing, uses no
  disputed terminal and fits the wiring (src/views.stet).
- Two jobs that name one terminal, when neither author had the other's, are both set aside. A node
  finds every clash among its records, and makes none up (src/records.stet, src/history.stet).
- Only an accepted observation lifts a doubt, and only from the sides that it reports on. Those sides
  then hold what it found (src/views.stet).
- Every line is traced along accepted connections until they end, and is uncertain exactly when it
  passes through a disputed terminal. A pair is spare exactly when it's bare and undisputed. Every
  disputed terminal is listed for inspection (src/tracing.stet).
- A node confirms its own work, or adds it to what it tells others, only after its journal has
  synced (src/nodes.stet).

## What's only tested
src/merging.tests tries these on generated days, and `simulate` checks the first three on every run:
- Nodes with the same records see the same thing. That includes a node's shortcut of extending its
  last merge, which the proof about clashes doesn't cover.
- No confirmed work is lost to a crash, a torn write or the network.
- After a full sync, certain lines and spare pairs match the real wires, if all work was recorded.
- Records are merged after all that their authors had. So jobs built on a set-aside job are set
  aside too, and only a later observation is a ruling.
- Inspecting the terminals settles every dispute.

Reading scripts, wording reports, saying which record put which line in doubt, and that a trace or
a sync ends are tested by examples. That a record only joins a history after all that its author had
is checked on every call.

## Size
Everything is in memory. A script of 100,000 jobs by one technician takes about 2 s and 270 MB. Time
grows with the square of the work that's done concurrently: two technicians with 10,000 unsynced
jobs each take 6 s. It also grows with the square of a simulated day: 5,000 visits by 8 technicians
to 1,000 lines take 18 s.
