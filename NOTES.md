# Notes

## Rules that must always hold
1. Formulas that allow an election quorum and a write quorum with no common server are refused, with a
   real example, and all other formulas are accepted.
2. No election is won and nothing is decided without replies that satisfy the actual formula. A repeated
   reply never counts twice.
3. No two servers ever disagree about an entry of the log, and a command that was committed stays there, once,
   whatever is lost, repeated, delayed or restarted.
4. A server first contacts the quickest sufficient set, and widens it when replies go missing.
5. Commands go only to the leader, which is the server with the highest ballot that has won, even if a lower
   one won later or that server has since stopped. A leader that's been replaced gets no new commands, though
   it retries those that it had until it hears of the higher ballot.
6. A leader's retries don't multiply as an outage goes on. Once it has had unfinished writes for 20 heartbeat
   periods with none decided, which very heavy loss can cause too, it retries only the oldest. It still widens
   each other one until it has asked everyone, and any decision has it retry them all at once.
7. Commits resume once faults end. If no message is lost, a leader that can write again finishes the commands
   that it already has within five heartbeat periods. A command that's offered later may take longer.
8. A run never gives up while an outage is still due to end within an hour after `--for` is up.
9. Every outage that's given either starts before the run ends, or is named as not reached.
10. Each command that's offered is counted exactly once: as committed, as timed out, or as still waiting.
11. In `run`, a command's commit time covers all of its client's wait, with or without a leader.
12. With `--timeout TIME`, no client waits longer than TIME for a command. If no command times out, the option
    makes no difference to the answer.
13. A room failure is reported as stopping progress exactly when it does.
14. The counts in `risk` are exact: the example causes its outcome, and no fewer servers, or rooms, can. A
    server that's out of service is never up, and never counts among the failed.
15. Valid `downtime` lines affect neither the results nor the speed of `check`, `report` and `run`.

## Other rules

### Servers
- A reply is missing after twice the round trip of the slowest chosen server that hadn't yet replied, and
  at least 1 ms. The request then goes again to the late servers, and to the quickest that can stand in
  for them. Once everyone is being asked, the wait doubles up to two heartbeat periods, but is never less
  than that time for a missing reply.
- A server that missed a reply is marked silent until it's heard from again, or until the server that
  asked it restarts or starts a poll.
- Followers learn of decisions by answering a heartbeat.
- A follower starts a poll after 5 to 10 silent heartbeat periods. A server supports it if it hasn't heard from
  a leader for 3, or since restarting.
- The opening campaign has no poll, so the report's Election includes none. It ranks below every other
  campaign, whichever server is the `--leader`, so promises to it hold up no other candidate.
- A server that comes back keeps its promises, votes, last ballot and decisions, and nothing else.

### The network and the clients
- A message is lost if its path is cut as it leaves or arrives, or its receiver is down as it arrives.
- A repeated message comes up to 1 s after the original. A server's messages to itself take no time, are
  never lost, and aren't counted.
- A client always finds the leader, and takes no time to reach it. It offers its waiting command again to each
  new leader.
- A command that would time out just at the run's deadline is still waiting, since nothing happens then.

### What's printed
- Messages per commit counts only proposals and acceptances, and only those sent up to the last commit.
  So the retries during an outage count if a commit follows them, even those of a leader that's been replaced.
- If no leader was ever elected and a client is still waiting, the `Stalled` line says that no leader was
  elected and gives no count, even after timeouts.
- An outage's start is compared with the run's exact end, which the `Not reached` line rounds to 1 ms. One
  that's given twice is named twice.
- The report lists up to three rooms failing together, unless `--max-down` says otherwise. It leaves out
  the loss of every room, unless there's only one.
- A pause is the commit time of the command that's held up by a failure 20 heartbeat periods into a trial.
  The trials have the seeds 1 to 51, and the row says "stalls" if the first one stalls. Any other that
  stalls counts as lasting until it gave up.
- Commit times are shown to 0.01 ms, and minutes a year to 0.01, so a small one shows as 0.00. The minutes are
  calculated in floating point, so a figure that's halfway between two hundredths may show as either.

### What's read
- A cluster file is UTF-8. One byte-order mark at its start is ignored, also in an error's column.
- Names have ASCII letters, digits, `_`, `-` and `.`, and no room or server shares one. A keyword can be a name.
- An item is refused just if `check` would spell it the same way twice in one list. So `at_least(2, a, a, b)`
  is refused, and `at_least(2, a, any(a), b)` isn't.
- A round trip is from 1 µs to a year, and a formula nests at most 1,000 deep.
- A share has digits on both sides of any point, and no space before its `%`. So `.5%`, `5.%` and `5 %` are
  mistakes, and so is a share that's over 100 by however little.
- Three dots in a row in an outage's times are a mistake, so an end of half a second is `..0.5s`. A single dot is
  a decimal point, so a start may be `.5s`, and `east@1m.30s` starts at 60.3 s and never ends.
- `run` and `risk` look for mistakes in their options before they check the overlap.
