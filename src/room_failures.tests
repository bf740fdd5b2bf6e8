import ./formula { majority_of }
import ./overlap
import ./shapes { any_column, any_row, cluster_with, first_servers, majority_of_majorities }

fn impacts(election: Formula, write: Formula) -> List<Impact> {
  quorums = overlap.check(election, write)
  machines = cluster_with(election, write).machines
  combinations(3, 3).map(failed => impact(quorums, machines, failed))
}

test "majorities outlive one room of three, and not two" {
  formula = each(majority_of_majorities(), majority_of(first_servers(9)))
  expect impacts(formula, formula)
    == List.filled(3, Impact.harmless) + List.filled(4, Impact.no_writes)
}

test "a grid loses its elections or its writes with any room" {
  expect impacts(any_column(), any_row())
    == List.filled(6, Impact.no_elections) + [Impact.no_writes]
  expect impacts(any_row(), any_column()) == List.filled(7, Impact.no_writes)
}

test "each combination of rooms is listed once" {
  expect combinations(3, 2) == [[0], [1], [2], [0, 1], [0, 2], [1, 2]]
  expect combinations(1, 3) == [[0]]
  expect Set.of(combinations(6, 99)).size == 63 and combinations(6, 99).size == 63
}
