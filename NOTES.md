# Notes

## Open questions
1. Is it enough that the five heartbeat periods of rule 18 cover the commands that the leader already has? If
   those have all timed out, the first commit is of a later one. That waits for `--pause`, and by rule 5 it
   may spend three tries on servers that have stopped unnoticed, so it can come after the five periods.
2. Should an outage with a dot too few be refused too? Most are, but `east@1m.30s` has one valid time, so it
   starts at 60.3 s and never ends. The ticket names only three dots in a row.

## Rules that must always hold
1. Formulas that allow an election quorum and a write quorum with no common server are refused, with a
   real example, and all other formulas are accepted.
2. No election is won and nothing is decided without replies that satisfy the actual formula. A repeated
   reply never counts twice.
3. No two servers ever disagree about an entry of the log, whatever is lost, repeated, delayed or restarted.
4. A command that was committed stays in the log, once.
5. A server first contacts the quickest sufficient set, and widens it when replies go missing.
6. A room failure is reported as stopping progress exactly when it does.
7. A run never gives up while an outage is still due to end within an hour after `--for` is up.
8. In `run`, a command's commit time covers all of its client's wait, with or without a leader.
9. The counts in `risk` are exact: the example causes its outcome, and no fewer servers, or rooms, can.
10. A server that's out of service is never up, and never counts among the failed.
11. `check`, `report` and `run` give the same results, as quickly, with or without valid `downtime` lines.
12. With `--timeout TIME`, no client waits longer than TIME for a command.
13. Each command that's offered is counted exactly once: as committed, as timed out, or as still waiting.
14. If no command times out, `run` gives the same answer with or without `--timeout`.
15. A replaced leader gets no new commands.
16. Every outage that's given either starts before the run ends, or is named as not reached.
17. A leader's retries don't multiply as an outage goes on.
18. Commits resume once faults end. If no message is lost, a leader that can write again finishes the commands
    that it has within five heartbeat periods.

## Other rules
- A reply is missing after twice the round trip of the slowest chosen server that hadn't yet replied, and
  at least 1 ms. The request then goes again to the late servers, and to the quickest that can stand in
  for them.
- Once everyone is being asked, the wait between tries doubles up to two heartbeat periods, but is never
  less than above.
- A leader takes it that it can't write once it has had unfinished writes for 20 heartbeat periods, and none
  has been decided. Very heavy loss can do that too. It then retries only the oldest, but still widens each
  other one until it has asked everyone. Any decision has it retry them all at once.
- A server that missed a reply is marked silent until it's heard from again, or until the server that
  asked it restarts or starts a poll.
- A leader sends a heartbeat every 50 ms, or twice the longest round trip between two servers if that's
  more. Followers learn of decisions by answering it.
- A follower seeks election after 5 to 10 silent heartbeat periods, and campaigns only if an election
  quorum hasn't heard from a leader for 3, or since restarting. The first leader skips that poll, so the
  report's Election leaves it out.
- The opening campaign ranks below every other, whichever server is the `--leader`. So promises to it hold up
  no other candidate, even if that server stopped mid-campaign.
- A server that comes back keeps its promises, votes, last ballot and decisions, and nothing else.
- A client always finds the leader, and offers its waiting command again to each new one. It never
  offers one that has timed out.
- A leader is replaced once a higher ballot has won, even if that came first or its owner has since stopped.
  It retries the commands that it had until it hears of that ballot.
- A command that would time out just at the run's deadline is still waiting, since nothing happens then.
- If no leader was ever elected and a client is still waiting, the `Stalled` line says that no leader was
  elected and gives no count, even after timeouts.
- Three dots in a row in an outage's times are a mistake, so an end of half a second is `..0.5s`. A start may
  be `.5s`, and a name may have any dots.
- An outage's start is compared with the run's exact end, which the `Not reached` line rounds to 1 ms. One
  that's given twice is named twice.
- A message is lost if its path is cut as it leaves or arrives, or its receiver is down as it arrives.
- A commit time is that of a client beside the leader, with no disk writes.
- Commit times are shown to 0.01 ms, so one under 5 µs shows as 0.00 ms.
- A repeated message comes up to 1 s after the original. A server's messages to itself take no time, are
  never lost, and aren't counted.
- Messages per commit counts only proposals and acceptances, and only those sent up to the last commit.
  So the retries during an outage count if a commit follows them, even those for commands that timed out,
  and those of a leader that's been replaced. It's not a commit when a timed-out command reaches the log.
- The report lists up to three rooms failing together, unless `--max-down` says otherwise. It leaves out
  the loss of every room, unless there's only one.
- A pause is the commit time of the command that's held up by a failure 20 heartbeat periods into a trial.
  The trials have the seeds 1 to 51, and the row says "stalls" if the first one stalls. Any other that
  stalls counts as lasting until it gave up.
- A cluster file is UTF-8. One byte-order mark at its start is ignored, also in an error's column.
- Names have ASCII letters, digits, `_`, `-` and `.`, and no room or server shares one.
- An item that `check` would spell the same way twice in one list is refused, as in `at_least(2, a, a, b)`.
  `at_least(2, a, any(a), b)` is accepted, and is checked and run as written. There are no weights.
- A round trip is from 1 µs to a year, and a formula nests at most 1,000 deep.
- A share has digits on both sides of any point, and no space before its `%`. So `.5%`, `5.%` and `5 %` are
  mistakes, and so is a share that's over 100 by however little. `downtime` can still name a room or a server.
- `risk` looks for a mistake in `--without` before it checks the overlap, as `run` does with its options.
- Minutes a year are calculated in floating point, so a figure that's halfway between two hundredths may
  show as either. One under 0.005 shows as 0.00.
- The check and `risk` may take exponential time, and logs are never compacted. The sizes in README.md are
  enough.
