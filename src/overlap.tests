import random
import ./formula { all_of, any_of, dual, majority_of }
import ./shapes {
  any_column, any_row, first_servers, majority_of_majorities, random_formula, servers, set_of_bits,
}

fn split_of(election: Formula, write: Formula) -> Split? {
  _ = check(election, write) catch split { return split }
  none
}

test "grids and majorities of majorities overlap" {
  expect split_of(any_row(), any_column()) is none
  expect split_of(majority_of_majorities(), majority_of_majorities()) is none
}

test "two thresholds overlap when they add up to more than the cluster" {
  voters = each(1..=9)
  writers = each(1..=9)
  split = split_of(:at_least(voters, first_servers(9)), :at_least(writers, first_servers(9)))
  expect (split is none) == (voters + writers > 9)
}

test "a majority of majorities doesn't overlap a plain majority" {
  expect split_of(majority_of_majorities(), majority_of(first_servers(9)))
    == Split { election: Set.of([0, 1, 3, 4]), write: Set.of([2, 5, 6, 7, 8]) }
}

test "an example has no servers to spare" {
  expect split_of(any_row(), any_row())
    == Split { election: Set.of([0, 1, 2]), write: Set.of([6, 7, 8]) }
}

test "a large majority is checked without trying each subset" {
  expect split_of(majority_of(first_servers(61)), majority_of(first_servers(61))) is none
}

test "agrees with trying every way to divide the servers" (seed: u32) {
  var rng = random.new(seed)
  election = random_formula(edit rng, 6, 3)
  write = random_formula(edit rng, 6, 3)
  var can_split = false
  for bits in 0..64 {
    if election.is_met_by(set_of_bits(bits)) and write.is_met_by(set_of_bits(63 - bits)) {
      can_split = true
    }
  }

  expect (split_of(election, write) is not none) == can_split
}

// How many pairs of formulas it takes to show that these overlap. Each one stays in memory.
fn pairs_searched(election: Formula, write: Formula) -> Int {
  var overlapping = Set<(Formula, Formula)>()
  expect find_split(election, write, edit overlapping) is none
  overlapping.size
}

test "rows against columns are checked without trying each subset" {
  rows = List.filled_by(8, row => all_of(servers(List.filled_by(8, n => 8 * row + n))))
  columns = List.filled_by(8, column => all_of(servers(List.filled_by(8, n => 8 * n + column))))
  expect pairs_searched(any_of(rows), any_of(columns)) <= 2 * 64
}

test "an election that lists its quorums takes a step for each server that it names" (seed: u32) {
  var rng = random.new(seed), quorums = List<Formula>(), names = 0
  for _ in 0..=rng.below(8) {
    quorum = set_of_bits(1 + rng.below(0xffff))
    quorums.push(all_of(servers(quorum.keys())))
    names += quorum.size
  }

  election = any_of(quorums)
  expect pairs_searched(election, dual(election)) <= names + 1
}
