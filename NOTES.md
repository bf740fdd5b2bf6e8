# Notes

## Open questions
- SPEC.md doesn't say whether a server may be named twice in one list, as in `at_least(2, a, a, b)`.
  That would let one reply count twice, so it's refused. A server may be in several lists, as a grid needs.
- SPEC.md doesn't say where a commit time starts and ends. It's taken to be the wait of a client that
  sits beside the leader, so it leaves out the client's own trip to the leader.

## Rules that must always hold
1. Formulas that allow an election quorum and a write quorum with no common server are refused, with a
   real example, and all other formulas are accepted.
2. No election is won and nothing is decided without replies that satisfy the actual formula. A repeated
   reply never counts twice.
3. No two servers ever disagree about an entry of the log, whatever is lost, repeated, delayed or restarted.
4. A command that was committed stays in the log, once.
5. A server first contacts the quickest sufficient set, and widens it when replies go missing.
6. A room failure is reported as stopping progress exactly when it does.
