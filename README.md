# quorums

This program helps a team choose the quorums for a consensus log whose servers stand in several rooms. A
quorum is a set of servers that's enough to elect a leader, or to commit a write. You write one formula for
elections and one for writes, in any shape. The program checks that the two always overlap, and runs
Multi-Paxos on them in a simulated network. It then tells you how fast commands commit, and which room
failures stop progress.

## Compare a design with a plain majority

Build the program, and ask for a report on one of the examples. This one is a grid of nine servers in three
rooms, where a write needs one whole room and an election needs a server from each room.

    $ stet build
    $ tmp/main report examples/grid.quorums
    Leader       Quorums   Election  Median commit  p99 commit  Messages per commit
    e1 in east   yours     21.45 ms        0.42 ms     0.44 ms                  4.0
    e1 in east   majority   4.26 ms        4.25 ms     4.39 ms                  8.0
    w1 in west   yours     25.75 ms        0.42 ms     0.44 ms                  4.0
    w1 in west   majority   4.24 ms        4.25 ms     4.38 ms                  8.0
    a1 in annex  yours     25.75 ms        0.42 ms     0.44 ms                  4.0
    a1 in annex  majority  21.18 ms       21.24 ms    21.96 ms                  8.0

    Rooms down    Quorums   Progress                Commit if leader lives  Pause if leader dies
    east          yours     while the leader lives                 0.42 ms                stalls
    east          majority  goes on                               25.47 ms             399.01 ms
    west          yours     while the leader lives                 0.42 ms                stalls
    west          majority  goes on                               21.25 ms             333.97 ms
    annex         yours     while the leader lives                 0.42 ms                stalls
    annex         majority  goes on                                4.25 ms             290.32 ms
    east + west   yours     while the leader lives                 0.42 ms                stalls
    east + west   majority  stops                                   stalls                stalls
    east + annex  yours     while the leader lives                 0.42 ms                stalls
    east + annex  majority  stops                                   stalls                stalls
    west + annex  yours     while the leader lives                 0.42 ms                stalls
    west + annex  majority  stops                                   stalls                stalls

So this grid commits at least ten times as fast as a majority, but can't replace a leader while any
room is down. Progress is worked out from the formulas, and the other columns are simulated. They put
the leader on the first server of the first room that survives, or that fails. Times are for the
network alone, with no disk writes. "Pause if leader dies" is the median of 51 trials with different
seeds. Those are fixed, so the same file always gives the same report.

## Describe your cluster

To try a design of your own, write a file like examples/grid.quorums:

    # A grid. A write needs one whole room, and an election needs a server from each room.
    room east  = e1, e2, e3
    room west  = w1, w2, w3
    room annex = a1, a2, a3

    round_trip east  east  = 400us
    round_trip west  west  = 400us
    round_trip annex annex = 400us
    round_trip east  west  = 4ms
    round_trip east  annex = 20ms
    round_trip west  annex = 24ms

    election = all(any(east), any(west), any(annex))
    write    = any(all(east), all(west), all(annex))

A formula is a server, `all(…)`, `any(…)`, `majority(…)` or `at_least(3, …)`, with more formulas in
the list. **A room's name stands for each of its servers,** so `majority(east, west, annex)` means
five servers of nine. For two rooms of three, write `majority(any(east), any(west), any(annex))`.

Declare a room before you name it. Give a round trip for each pair of rooms, and for each room that
has several servers.

## Check that the formulas overlap

Every election quorum has to share a server with every write quorum. `check` refuses formulas that break this
rule, and gives an example.

    $ tmp/main check examples/unsafe.quorums
    Refused: these two quorums have no server in common, so a new leader could miss a write.
      election: e1, e2, w1, w2
      write:    e3, w3, a1, a2, a3

The other commands make this check too. Each exits with 1 if the formulas are refused, and with 2 for any
other mistake.

## See how few failures break a design

    $ tmp/main risk examples/grid.quorums
    Outcome          Quorums   Minutes a year  Rooms  Servers  Example
    writes stop      yours              15.17      3        3  e1, w1, a1
    writes stop      majority            3.88      2        5  e1, e2, e3, w1, w2
    elections stop   yours            1576.80      1        3  e1, e2, e3
    elections stop   majority            3.88      2        5  e1, e2, e3, w1, w2
    a write is lost  yours                  -      1        3  e1, e2, e3
    a write is lost  majority               -      2        5  e1, e2, e3, w1, w2

Writes or elections stop when the servers that are up don't satisfy their formula, whoever leads. A write
is lost when the failed servers satisfy the write formula, since they may have held its only copies.
Rooms is the fewest whole rooms whose failure causes the outcome, and Servers is the fewest servers,
counted separately. The example is the first such set of servers, in the order of the `room` lines.

Minutes a year is the chance of the outcome at any moment, times 525,600. It's calculated, not sampled.
**It assumes that each room and each server is down for its own share of the time, all independently,**
and that a server is up only if its room is too. So it leaves out faults that strike several rooms
together, partitions, and the time that it takes to replace a leader. Give shares from 0% to 100% in the
cluster file, below their rooms:

    downtime annex = 2%
    downtime w3 = 0.5%

Here a room's name means the room as a whole, and leaves its servers' own shares alone. Without a line, a
server has `--server-downtime PERCENT` (1 by default), and a room has `--room-downtime PERCENT` (0.1).
Shares change only the minutes. The other commands check these lines, but don't use them.

`--without east,w2` takes rooms or servers out of service, and can be repeated. Those servers are never
up, but their disks are safe, so they never count among the failed. No formula changes, so a majority of
nine still needs five. An outcome that already holds shows 525600.00, 0, 0 and `-`. If no write quorum is
left, that design's lost write shows `-` in all four columns.

## Try your own faults

`run` simulates one run, in which clients offer commands for ten seconds. Here the east room is down for three
of them, and the network loses 1% of the messages.

    $ tmp/main run examples/nested.quorums --down east@2s..5s --loss 1
    e1 was elected at 0.004 s.
    w1 was elected at 2.301 s.
    Committed 549 commands, the last at 10.004 s.
    Commit time: median 4.27 ms, p99 26.15 ms, longest 326.33 ms.
    Messages per commit: 6.3.

`run --help` lists the options, which include partitions, repeated messages and more clients.

A client waits as long as it takes, so an outage shows as one slow command. To see how many requests it
costs, give a `--timeout`:

    $ tmp/main run examples/nested.quorums --down east@2s..5s --loss 1 --timeout 100ms
    e1 was elected at 0.004 s.
    w1 was elected at 2.301 s.
    Committed 543 commands, the last at 9.998 s.
    Commit time: median 4.27 ms, p99 26.26 ms, longest 73.40 ms.
    Messages per commit: 6.3.
    Timed out: 3 commands, the last at 2.321 s.

## The fine print of `run`

### Heartbeats and elections

A leader shows that it's alive by sending every other server a heartbeat. The time between two of those is a
**heartbeat period**, which is 50 ms, or twice the longest round trip between two servers if that's more. It's
50 ms in all the examples. The wait for a silent leader, and most other waits, are counted in these periods.

**The heartbeat follows the longest round trip, even to a server that no formula names.** That affects `report`
too. Adding a server that's 150 ms from every room takes the nested example's pause for east from 356 ms to
1,590 ms.

A run opens with a campaign for election by the `--leader`. After that, a server campaigns only once it has
polled the others, and found that an election quorum has lost its leader. If the opening campaign never won, it
can't unseat a leader that was elected meanwhile. **A later candidate that's cut off mid-campaign still can,
when its cut heals.** If no election quorum is left by then, the cluster stops. On the grid,
`--down e1@0s..1s --cut a2@330ms..5s --down west@3s` stalls in that way.

Every client offers its first command at 0s, so that command's time includes the wait for the first
leader. The commit times in `report` leave that wait out, since the election has its own column there.

### When a run ends

A run finishes as soon as its clients do. It gives up 200 heartbeat periods (10 s in the examples) after
the latest of `--for` and the ends of the `--down` and `--cut` outages. **It doesn't wait for an outage
that ends more than an hour after `--for` is up,** or that has no end. A run that gives up still exits
with 0, and ends with a line such as `Stalled: 1 command still waiting at 20.000 s.`

A run isn't lengthened to reach an outage. Each one that starts as the run ends, or later, is named before
any `Stalled` line, with the `--down`s first. Raise `--for` to try it.

    Not reached: --down east@1m..2m (the run ended at 9.997 s).

### Timeouts

A command times out if it isn't committed within `--timeout` of its first offer, whoever leads. A commit at
that very moment is in time. The client withdraws the command, rests for `--pause` and goes on. The command
is left out of the `Committed` line and the commit times, and isn't offered to a later leader. A run whose
clients have all finished hasn't stalled, even if it never had a leader.

**A command that a leader had already proposed may still reach the log after it has timed out.** A write
quorum may have accepted it, so the servers can't safely drop it. It still counts only as timed out. A
leader has to finish such commands, which adds to the messages per commit if a commit follows, and later
commands wait behind them. A command that timed out before it was proposed takes no place in the log.

A leader that hasn't been able to write for 20 heartbeat periods keeps retrying only its oldest command. It
still proposes each new one, and goes back to them all as soon as any is decided.

## What's proved

`stet prove` shows that each of these holds for every input.

- Formulas are refused exactly when they allow an election quorum and a write quorum with no common
  server. The example is such a pair, with no server to spare (src/overlap.stet).
- The formulas built for `all`, `any` and `majority` need every part, one part and over half of the
  parts. The report's plain majority is over half of all the servers (src/formula.stet, src/designs.stet).
- Nobody leads, and nothing is decided, unless servers that satisfy the formula have really promised
  or accepted. A repeated reply adds nothing (src/paxos.stet, src/agreement.stet).
- No two servers decide different entries for a slot, and of any two logs, one is the start of the
  other. That holds however messages are lost, repeated or reordered, and whoever restarts. It's
  proved of the nodes that the program runs, and the simulated network is proved to hand them only
  messages that a node has sent (src/agreement.stet, src/node.stet, src/simulation.stet).
- A server's log only grows, and never has a command twice. A restart never takes back a ballot, a
  promise, a vote or a decision (src/command_log.stet, src/node.stet).
- A request's first three tries each choose the quorum that would answer soonest, with no server to spare.
  The choice uses the replies so far, and avoids other servers that have gone silent. A try is for the
  chosen servers that haven't replied, and for any that are late. If no such quorum is left, and from the
  fourth try on, it's for all who haven't replied. That each try is really sent is only tested
  (src/contacts.stet, src/quickest.stet, src/node.stet).
- A room failure is classed as "stops" exactly when no write quorum survives it, and as "goes on"
  exactly when both kinds of quorum do (src/room_failures.stet).
- A run's deadline is 200 heartbeat periods after `--for` is up, or after the last outage that ends in the
  hour after that. The period's length, and that the run keeps to the deadline, are only tested
  (src/simulation/ending.stet).
- A run records each command that's offered exactly once: as committed, as timed out or as still waiting
  (src/simulation.stet).
- No client waits longer than its timeout, or gives up sooner. Without a timeout, none gives up. That the
  wait is measured from the first offer, whoever leads, is only tested (src/simulation.stet).
- The counts in `risk` are exact, whichever servers are out of service. Rooms and Servers are each the
  fewest whose failure causes the outcome, and the example is the earliest set of that many servers that
  does. A count is missing only if no failures can cause the outcome (src/hazards.stet, src/smallest.stet,
  src/whole_rooms.stet).

### Where the proofs stop

- They start from the formulas as they were read, and end before anything is printed.
- They say what a node may never do, and not that it gets anything done. They don't rule out a panic
  or a run that never ends.
- They don't tie a run's counts to the servers' logs. That a waiting command counts as committed just when
  a log first takes it is only tested. One that counts as timed out may be in the log too.
- There's no real disk. A restart keeps what a disk would hold, and so assumes that each promise and
  vote was safely stored before it was sent.

## What's checked as it runs

Every simulated run panics if a server's log differs from the longest so far, or adds a command that
no client was waiting for or had withdrawn, or if a node's timer is still due after it has fired. Tests
show that all three checks work.

## What's only tested

`stet test --scripts` tries each of these on chosen or random cases, but nothing proves them.

- The cluster file and the options are read correctly, including which formula each word stands for, and the
  right text is printed.
- A node chooses servers by the right formula and its own round trips, sends each try, and notes the replies.
  Its timers, heartbeats and polls work, and a restart forgets what it should.
- The simulated network really loses, repeats, delays and cuts off messages as it's asked to.
- Commands do commit once faults end, and reach every log. This is tried on random formulas under random faults.
- A new command goes to the leader, and to none that's been replaced. This is tried under random faults.
- A leader's retries don't multiply as an outage goes on. If no message is lost, it finishes the commands that it
  already has within five heartbeat periods of being able to write. These are tried on random formulas and
  outages.
- An opening campaign that never won unseats nobody. This is tried on random formulas and cuts.
- A run keeps to its deadline, and so outlasts each outage that ends within the hour.
- Each outage starts before the run ends, or is named as not reached. This is tried on random runs that end with
  a commit, a timeout or a stall.
- A run's commit times, with its timeouts, cover all of each client's wait. This is tried under random faults.
- A commit at the last moment is in time, and a timeout that's never reached changes nothing. A command that
  timed out before it was proposed stays out of the log, and the `Stalled` line counts just the commands that
  are still waiting. These are tried under random faults too.
- The report lists the right failures, puts the leader where it says, and shows the right times. A row stalls
  just when the formulas say so, a leader without faults waits for just its nearest quorum, and a pause is the
  median of 51 runs. Those three are tried on random rooms, distances and formulas.
- The minutes in `risk` are right, and each figure is in the right row and column. These are compared with
  trying every set of failures, on random rooms, formulas, shares and servers out of service.

## Time and memory

On four cores, a report on nine servers takes under a second: 0.05 s in three rooms, and 0.5 s in nine.
Nine rooms take 1 to 2 seconds on one core, or with `--max-down 8`. A report on 105 servers in five
rooms takes 10 to 15 seconds.

Checking a majority of 301 servers takes under a second, and so does rows against columns on a 30 × 30
grid. The check is exact, so some shapes take exponential time. If both quorums are a whole row and a
whole column, it takes 2 seconds and 600 MB on 7 × 7, and over 7 GB on 8 × 8.

**Memory grows with the commits,** since logs are never compacted. A simulated hour with one client takes 300 to
450 MB, or about 500 MB with `--timeout 1h`. On the grid, `--clients 1000` takes 1.1 GB for the default ten
seconds.

While a leader is up but can't write, it keeps every command that has timed out, so a run's time, memory and
messages grow in proportion to that outage's length. On the grid with twenty clients and `--timeout 100ms`,
five minutes of it take 1 second and 300 MB, and an hour takes 10 seconds and 1.7 GB. Each leader that's
elected meanwhile proposes those commands again. An hour with no leader takes under a second.

`risk` takes under a second on nine servers, on a majority of majorities in 25 rooms of three, and on
whole rooms against whole columns on a 10 × 10 grid. A majority of 301 servers in three rooms takes
2 seconds and 250 MB. Other shapes may take exponential time. A grid's time and memory double with each
column, to 8 seconds and 220 MB on 14 × 14.
