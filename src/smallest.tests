import random
import ./formula { all_of, any_of, majority_of }
import ./shapes {
  any_column, first_servers, majority_of_majorities, random_formula, servers, set_of_bits,
}

test "the smallest quorum of a grid, and of a majority of majorities" {
  expect smallest_quorum(any_column()) == Set.of([0, 3, 6])
  expect smallest_quorum(majority_of_majorities()) == Set.of([0, 1, 3, 4])
}

test "ties go to the earliest servers, however the formula is written" {
  choices: List<List<Server>> = [[2, 1], [9, 0], [8, 0], [3, 1]]
  pairs = any_of(choices.map(pair => all_of(servers(pair))))
  expect smallest_quorum(pairs) == Set.of([0, 8])
  expect smallest_quorum(any_of([pairs, :server(7)])) == Set.of([7])
}

test "a formula may need nobody, or have no quorum" {
  expect smallest_quorum(:at_least(0, first_servers(2))) == Set<Server>()
  expect smallest_quorum(:at_least(3, first_servers(2))) is none
}

test "agrees with trying every subset" (seed: u32) {
  var rng = random.new(seed), quorums = List<List<Server>>()
  formula = random_formula(edit rng, 7, 3)
  for bits in 0..128 {
    if formula.is_met_by(set_of_bits(bits)) { quorums.push(set_of_bits(bits).keys()) }
  }

  expect smallest_quorum(formula)?.keys().sorted() == quorums.sorted().min_by(quorum => quorum.size)
}

// Each of these stays in memory.
fn formulas_searched(formula: Formula) -> Int {
  var known = Map<Formula, Set<Server>>()
  expect search(formula, edit known) is not none
  known.size
}

test "majorities and columns are searched without trying each subset" {
  columns = List.filled_by(8, column => all_of(servers(List.filled_by(8, n => 8 * n + column))))
  expect formulas_searched(any_of(columns)) <= 64
  expect formulas_searched(majority_of(first_servers(61))) <= 31 * 31
}
