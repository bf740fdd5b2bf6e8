#!/bin/sh
# Runs the built program's `risk` on the largest shapes that it has to handle in ten seconds.
# The minutes were worked out separately, from binomial sums in exact fractions.
set -e

# Declares a room of each of these sizes.
rooms() {
  a=0
  for size in "$@"; do
    a=$((a + 1))
    echo "room r$a = $(seq -s ', ' -f "r$a-%g" "$size")"
    for b in $(seq $a); do echo "round_trip r$a r$b = 1ms"; done
  done
}

# Takes the election and the write. The shares are high, so that no figure rounds to 0.00.
risk() {
  { cat rooms; echo "election = $1"; echo "write = $2"; } > cluster
  timeout 10 "$PROGRAM" risk cluster --server-downtime 30 --room-downtime 5 > out
}

has_row() { tr -s ' ' < out | grep -qxF "$1"; }

rooms 101 100 100 > rooms
risk "majority(r1, r2, r3)" "majority(r1, r2, r3)"
example="$(seq -s ', ' -f 'r1-%g' 101), $(seq -s ', ' -f 'r2-%g' 50)"
has_row "writes stop yours 70734.59 2 151 $example"
has_row "a write is lost majority - 2 151 $example"

rooms $(for _ in $(seq 25); do echo 3; done) > rooms
nested="majority($(seq -s ', ' -f 'majority(r%g)' 25))"
risk "$nested" "$nested"
pairs=$(for a in $(seq 12); do printf "r$a-1, r$a-2, "; done)
triples=$(for a in $(seq 12); do printf "r$a-1, r$a-2, r$a-3, "; done)
has_row "elections stop yours 2150.69 13 26 ${pairs}r13-1, r13-2"
has_row "elections stop majority 2108.85 13 38 ${triples}r13-1, r13-2"

rooms 10 10 10 10 10 10 10 10 10 10 > rooms
rows="any($(seq -s ', ' -f 'all(r%g)' 10))"
columns="any($(for b in $(seq 10); do printf 'all(%s), ' "$(seq -s ', ' -f "r%g-$b" 10)"; done))"
row=$(seq -s ', ' -f 'r1-%g' 10)
column=$(seq -s ', ' -f 'r%g-1' 10)
risk "$rows" "$columns"
has_row "writes stop yours 447195.29 1 10 $row"
has_row "elections stop yours 400423.45 10 10 $column"
has_row "a write is lost yours - 10 10 $column"
risk "$columns" "$rows"
has_row "writes stop yours 400423.45 10 10 $column"
has_row "a write is lost yours - 1 10 $row"

# These formulas nest as deeply as a file allows.
rooms 3 3 3 > rooms
deep="majority(r1, r2, r3)"
for _ in $(seq 999); do deep="all($deep)"; done
risk "$deep" "$deep"
has_row "writes stop yours 89593.72 2 5 r1-1, r1-2, r1-3, r2-1, r2-2"
