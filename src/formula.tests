import random
import ./shapes { any_row, first_servers, majority_of_majorities, random_formula, set_of_bits }

test "all, any and majority need the right number of servers" {
  bits = each(0..16)
  size = bits.count_ones()
  expect all_of(first_servers(4)).is_met_by(set_of_bits(bits)) == (size == 4)
  expect any_of(first_servers(4)).is_met_by(set_of_bits(bits)) == (size >= 1)
  expect majority_of(first_servers(4)).is_met_by(set_of_bits(bits)) == (size >= 3)
}

test "it matters which servers reply, and not just how many" {
  expect majority_of_majorities().is_met_by(Set.of([0, 1, 3, 4]))
  expect not majority_of_majorities().is_met_by(Set.of([0, 1, 2, 3, 6]))
  expect any_row().is_met_by(Set.of([3, 4, 5]))
  expect not any_row().is_met_by(Set.of([0, 1, 3, 4, 6, 7]))
}

test "a trimmed quorum needs every server that's left" (seed: u32) {
  var rng = random.new(seed)
  formula = random_formula(edit rng, 6, 3)
  everyone = set_of_bits(63)
  quorum = formula.trim(everyone, everyone.keys())
  expect formula.is_met_by(quorum)
  for server in quorum {
    expect not formula.is_met_by(quorum.difference(Set.of([server])))
  }
}
