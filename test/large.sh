#!/bin/sh
# Runs the built program on a cluster of 105 servers, on busy runs with faults, and on nine rooms.
set -e

rooms="r1 r2 r3 r4 r5"
for room in $rooms; do
  echo "room $room = $(seq -s ', ' -f "$room-%g" 21)"
done > rooms
for a in 1 2 3 4 5; do
  for b in $(seq $a 5); do echo "round_trip r$a r$b = $((1 + 3 * (b - a)))ms"; done
done >> rooms

nested="majority($(for room in $rooms; do printf 'majority(%s), ' $room; done))"
{ cat rooms; echo "election = $nested"; echo "write = $nested"; } > nested
{ cat rooms; echo "election = $nested"; echo "write = majority(r1, r2, r3, r4, r5)"; } > unsafe

"$PROGRAM" check nested | grep -q '^Every election quorum shares a server'

code=0
"$PROGRAM" check unsafe > out || code=$?
test $code = 1
grep -q '^Refused' out

"$PROGRAM" report nested --max-down 1 > out
test "$(grep -c 'goes on' out)" = 10
test "$(grep -c 'stalls' out)" = 0

"$PROGRAM" run nested --for 5s --clients 20 --loss 2 --repeats 5 --down r1@1s..3s --cut r2@2s..4s > out
grep -q '^Committed .* the last at [45]\.' out
test "$(grep -c 'Stalled' out)" = 0

# The leader is cut off for good, and never learns that it's been replaced.
cat > grid <<END
room east = e1, e2, e3
room west = w1, w2, w3
room annex = a1, a2, a3
round_trip east east = 400us
round_trip west west = 400us
round_trip annex annex = 400us
round_trip east west = 4ms
round_trip east annex = 20ms
round_trip west annex = 24ms
election = all(any(east), any(west), any(annex))
write = any(all(east), all(west), all(annex))
END
"$PROGRAM" run grid --jitter 0 --for 3m --cut e1@2s > out
grep -qxF 'Committed 12,883 commands, the last at 179.997 s.' out
test "$(tail -n 1 out)" = 'Messages per commit: 7.1.'

# The leader can't write for minutes, while twenty clients keep giving it commands that time out.
"$PROGRAM" run grid --jitter 0 --for 6m --clients 20 --down e2,w1,a1@2s --timeout 100ms --cut west@7m > out
grep -qxF 'Timed out: 65,100 commands, the last at 360.046 s.' out
test "$(tail -n 1 out)" = 'Not reached: --cut west@7m (the run ended at 360.046 s).'
"$PROGRAM" run grid --for 6m --clients 20 --down e2,w1,a1@2s..5m --timeout 100ms > out
grep -qxF 'Committed 118,868 commands, the last at 360.000 s.' out
grep -qxF 'Messages per commit: 12.8.' out

# The leader outlives its write quorums for a minute. Each client then loses a command every 110 ms,
# and the leader has all of those to finish before it can commit again.
{ echo "room near = n1, n2"; echo "room far = f1"; } > three
printf 'round_trip near near = 400us\nround_trip near far = 4ms\n' >> three
printf 'election = any(near, far)\nwrite = all(near, far)\n' >> three
"$PROGRAM" run three --for 70s --clients 20 --jitter 0 --down far@2s..62s --timeout 100ms > out
grep -qxF 'Committed 14,260 commands, the last at 69.996 s.' out
test "$(tail -n 1 out)" = 'Timed out: 10,900 commands, the last at 61.942 s.'

for a in $(seq 9); do
  echo "room r$a = s$a"
  for b in $(seq $((a - 1))); do echo "round_trip r$a r$b = $((3 * (a - b)))ms"; done
done > nine
everyone=$(seq -s ', ' -f 's%g' 9)
{ echo "election = at_least(7, $everyone)"; echo "write = at_least(3, $everyone)"; } >> nine

# Its trials run on several cores, and still give the same report. Only 84 sets of three rooms stall.
"$PROGRAM" report nine > out
"$PROGRAM" report nine | cmp - out
test "$(grep -c 'stalls$' out)" = 84
