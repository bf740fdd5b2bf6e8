# Reviews

## 2027-01-07, at c21eac3

### Bugs

**1. Cutting off the leader makes "Messages per commit" tens to thousands of times too high.**

    run examples/nested.quorums --cut east@2s

It prints `Messages per commit: 154.0.`, with no warning. The right answer is under 8. With `--down` in
place of `--cut`, the same 357 commands take 6.1 each. By NOTES.md a client always finds the leader, and
a3 leads from 2.321 s. There's one client and no timeout, so the cut strands just one command, whose
retries (six servers, ten times a second, for 8 s) would add about 1.4.

The figure grows with the run, though commits flow steadily: 1611.1 with `--for 1m`, and 3405.3 with
`--for 2m`. Even `--cut east@2s..5s` gives 24.9. `--cut west@2s --for 2m`, which spares the leader, gives 6.0.

**2. Cutting off the leader for a few simulated minutes takes real minutes.**

    run examples/grid.quorums --cut e1@2s --for 3m

It took 240 s. It should take under a second: with `--down e1@2s`, the same 17,234 commits take 0.08 s.
The time grows with the cube of the cut's length, from 1 s for `--for 30s` and 8 s for `--for 1m`, so ten
minutes would take hours. `run examples/nested.quorums --cut east@2s..5m --for 6m` took 99 s, against
0.06 s with `--down`. README.md warns of slow runs only for commands that time out, and these runs have
no `--timeout`.

### For the owner to decide

README.md or NOTES.md names each of these, but they could hurt a user.

- **A command that timed out can take a place in the log,** though the ticket says that it takes none
  (question 1 in NOTES.md). It's the usual case when the leader survives, and nothing printed shows it.
  In `run examples/grid.quorums --down e2,w1,a1@2s..3s --timeout 100ms`, all 9 timed-out commands reach
  the log. `run examples/nested.quorums --timeout 4ms --for 1s` shows 72 timeouts and no commits, and
  ends with 70 commands in the log. The logs were counted in a scratch copy with one debug print added.
- **`--timeout` is slow on the outages that it's meant to measure.**
  `run examples/grid.quorums --down e2,w1,a1@2s..5m --for 6m --clients 20 --timeout 100ms` took 119 s,
  and shows 2052.8 messages per commit. Without `--timeout`, it takes 0.5 s and shows 5.5.
- **With no leader ever, the waiting commands appear in no count,** though the ticket has each command
  counted once. `run examples/grid.quorums --down annex@0s --clients 3 --for 20s --timeout 15s` offers
  six. It says that three timed out, and then only `Stalled: no leader was elected by 30.000 s.`

### Tried, and found nothing wrong

- 600 random cluster files of up to 12 servers, some with CR LF or a byte-order mark. `check` agreed with
  a separate brute-force model. On the 476 that it accepted, so did every figure of `risk`, with random
  shares and `--without`, and the report's Progress and "stalls".
- 2,380 random runs on those files, with loss, repeats, and outages that overlap or start at 0s. None
  panicked, or stalled while both quorums were left. A timeout just over the longest commit changed
  nothing, and no commit time was over a shorter timeout.
- Timeouts of 1 µs, of a million hours, at the deadline, and with every server down. Malformed times
  and shares, 100% loss, repeats and jitter, and 1,000 clients.
- A file cut short at each byte, doubled, reached through a link or a pipe, not UTF-8, and nested 1,000
  and 1,001 deep.
- `check` on 30 × 30 grids and `risk` on 10 × 10 grids, each with the formulas swapped too. Both on 25
  rooms of three, and on a majority of 303. All took about the times in README.md, or less.
