# Reviews

## 2027-01-07, at c21eac3

### Bugs

**1. Cutting off the leader makes "Messages per commit" tens to thousands of times too high.**

    run examples/nested.quorums --cut east@2s

It prints `Messages per commit: 154.0.`, with no warning. The right answer is under 8. With `--down` in
place of `--cut`, the same 357 commands take 6.1 each. By NOTES.md a client always finds the leader, and
a3 leads from 2.321 s. There's one client and no timeout, so the cut strands just one command, whose
retries (six servers, ten times a second, for 8 s) would add about 1.4.

The figure grows with the run, though commits flow steadily: 1611.1 with `--for 1m`, and 3405.3 with
`--for 2m`. Even `--cut east@2s..5s` gives 24.9. `--cut west@2s --for 2m`, which spares the leader, gives 6.0.

**2. Cutting off the leader for a few simulated minutes takes real minutes.**

    run examples/grid.quorums --cut e1@2s --for 3m

It took 240 s. It should take under a second: with `--down e1@2s`, the same 17,234 commits take 0.08 s.
The time grows with the cube of the cut's length, from 1 s for `--for 30s` and 8 s for `--for 1m`, so ten
minutes would take hours. `run examples/nested.quorums --cut east@2s..5m --for 6m` took 99 s, against
0.06 s with `--down`. README.md warns of slow runs only for commands that time out, and these runs have
no `--timeout`.

### For the owner to decide

README.md or NOTES.md names each of these, but they could hurt a user.

- **A command that timed out can take a place in the log,** though the ticket says that it takes none
  (question 1 in NOTES.md). It's the usual case when the leader survives, and nothing printed shows it.
  In `run examples/grid.quorums --down e2,w1,a1@2s..3s --timeout 100ms`, all 9 timed-out commands reach
  the log. `run examples/nested.quorums --timeout 4ms --for 1s` shows 72 timeouts and no commits, and
  ends with 70 commands in the log. The logs were counted in a scratch copy with one debug print added.
- **`--timeout` is slow on the outages that it's meant to measure.**
  `run examples/grid.quorums --down e2,w1,a1@2s..5m --for 6m --clients 20 --timeout 100ms` took 119 s,
  and shows 2052.8 messages per commit. Without `--timeout`, it takes 0.5 s and shows 5.5.
- **With no leader ever, the waiting commands appear in no count,** though the ticket has each command
  counted once. `run examples/grid.quorums --down annex@0s --clients 3 --for 20s --timeout 15s` offers
  six. It says that three timed out, and then only `Stalled: no leader was elected by 30.000 s.`

### Tried, and found nothing wrong

- 600 random cluster files of up to 12 servers, some with CR LF or a byte-order mark. `check` agreed with
  a separate brute-force model. On the 476 that it accepted, so did every figure of `risk`, with random
  shares and `--without`, and the report's Progress and "stalls".
- 2,380 random runs on those files, with loss, repeats, and outages that overlap or start at 0s. None
  panicked, or stalled while both quorums were left. A timeout just over the longest commit changed
  nothing, and no commit time was over a shorter timeout.
- Timeouts of 1 µs, of a million hours, at the deadline, and with every server down. Malformed times
  and shares, 100% loss, repeats and jitter, and 1,000 clients.
- A file cut short at each byte, doubled, reached through a link or a pipe, not UTF-8, and nested 1,000
  and 1,001 deep.
- `check` on 30 × 30 grids and `risk` on 10 × 10 grids, each with the formulas swapped too. Both on 25
  rooms of three, and on a majority of 303. All took about the times in README.md, or less.

## 2027-01-07, second review, at 9a8358e

### Bugs

No new one was found. The code hasn't changed, so both bugs above are still open. The second doesn't need a
long run: at the default ten seconds, `run examples/grid.quorums --cut e1@2s --clients 100` took 61 s,
against 0.45 s with `--down`.

### For the owner to decide

None of these breaks a rule in README.md or NOTES.md, but each could mislead or hurt a user.

- **Healing a cut can stop a working cluster for good,** where the report says "while the leader lives".
  `run examples/grid.quorums --leader a3 --cut a3@0s..5s --down west@3s` commits under a2 until 5.004 s,
  and then stalls, though a2 and two whole rooms are up and connected. With `--cut a3@0s`, which never
  heals, it commits to the end. Of seeds 1 to 50, that holds for all 32 that elect a leader outside west.
  NOTES.md lets the first leader skip the poll. It was seen only with a `--leader` that's cut off from 0s.
- **An outage that starts after the run has finished is ignored, with no warning.**
  `run examples/grid.quorums --down east@1m..2m` prints just what a run with no faults does, since `--for`
  is 10s by default. It reads as if the grid had weathered the loss of a room.
- **A third dot makes an outage a hundred times shorter, with no warning.** `--down east@0s...15s` is taken
  to end at .15s. On the grid it shows a longest commit of 307.95 ms, where `0s..15s` shows 15043.83 ms.
- **A distant server that no formula names changes every pause.** Add `room backup = b1`, 150 ms from each
  room, to examples/nested.quorums. The pause for "east, yours" goes from 355.60 to 1590.17 ms, as the
  heartbeat follows the longest round trip. The report doesn't show the heartbeat period.
- **Many clients use up memory quickly.** `run examples/grid.quorums --clients 1000 --for 30s` took 3.4 GB.
  README.md gives the memory only for one client.

### Tried, and found nothing wrong

- `report` on 1,000 random files of up to 25 servers in five rooms, with round trips from 20 µs to 0.6 s, or
  all tied. Names included keywords, numbers and times, such as `all`, `write`, `2` and `4ms`. Every election
  and commit time was within the jitter of the quickest quorum's, by a separate model. Every pause was 3 to
  20 heartbeat periods, and "stalls" was right in each row.
- 8,000 runs on those files, with up to five overlapping outages and cuts, some of them for good, and a
  random `--leader`. Each finished if both quorums were left on one side of the cuts, and stalled if no
  write quorum was. Of 376 that left only a live leader with a write quorum, one stalled, and its `--leader`
  was cut off from 0s, as above.
- The build from before `--timeout` (5f5a444), given the same files with `downtime` lines added, printed
  the same as today's for 3,000 of those runs and 200 of the reports.
- Runs of an hour with 50% loss or repeats, with a leader that keeps changing, or with a room away for 59
  minutes. A leader that's elected after an hour away commits too, though messages per commit doubles.
- 1,000 to 5,000 clients through outages. The slowest was 37 s, for 1,000 that wait an hour to write.
- `report` on one server, 15 rooms, 105 servers, a formula nested 1,000 deep, and all 126 majorities of nine
  written out. `risk` on majorities of up to 15 racks that each span the three rooms, which took up to 9 s.
  `check` on an 8 × 8 row and column, and `risk` on 900 servers, were stopped at 5 GB. Both are past the sizes
  that README.md calls workable.
- A folder or an empty file as the cluster file, and a full disk for the output.
