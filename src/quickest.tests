import random
import ./formula { majority_of }
import ./shapes {
  all_nine, any_row, first_servers, majority_of_majorities, random_formula, set_of_bits,
}

// As seen from server 4.
const delays: List<Duration> = [4ms, 4ms, 4ms, 1ms, 0s, 1ms, 24ms, 24ms, 24ms]

test "the nearest servers that satisfy the formula are chosen" {
  everyone = Set.of(all_nine)
  expect quickest_quorum(any_row(), everyone, delays) == Set.of([3, 4, 5])
  expect quickest_quorum(majority_of_majorities(), everyone, delays) == Set.of([0, 1, 3, 4])
  expect quickest_quorum(majority_of(first_servers(9)), everyone, delays) == Set.of([0, 1, 3, 4, 5])
}

test "servers that aren't available are passed over" {
  expect quickest_quorum(any_row(), Set.of([0, 1, 2, 3, 4, 6, 7, 8]), delays) == Set.of([0, 1, 2])
  expect quickest_quorum(any_row(), Set.of([0, 1, 3, 4, 6, 7]), delays) is none
}

fn slowest(servers: Set<Server>, times: [Duration]) -> Duration? {
  servers.map(server => times[server]).max()
}

test "is as quick as the best of all subsets, and has no server to spare" (seed: u32) {
  var rng = random.new(seed)
  formula = random_formula(edit rng, 6, 3)
  times = List.filled_by(6, _ => 1ms * rng.below(4))
  available = rng.below(64) | rng.below(64)

  var options = List<Duration>()
  for bits in 0..64 {
    subset = set_of_bits(bits & available)
    if formula.is_met_by(subset) and slowest(subset, times) is some(time) { options.push(time) }
  }

  chosen = quickest_quorum(formula, set_of_bits(available), times) else Set()
  expect slowest(chosen, times) == options.min()
  for server in chosen {
    expect not formula.is_met_by(chosen.difference(Set.of([server])))
  }
}
