import ./formula { all_of, any_of }
import ./shapes { cluster_with, column, row, servers }

// Nine servers in three rooms. Without a line, a server has 25% and a room has 50%.
fn chance_with(trigger: Formula, lines: [(Text, Percent)] = []) -> F64 {
  cluster = Cluster { ..cluster_with(trigger, trigger), downtimes: Map.of_pairs(lines) }
  chance_of(trigger, cluster, DefaultShares { server: 25.0, room: 50.0 })
}

test "a server is up only if its room is up too" {
  expect chance_with(:server(0)) == 1.0 - 0.5 * 0.75
}

test "servers fail together with their room, and otherwise independently" {
  expect chance_with(all_of(row(1))) == 0.5 + 0.5 * 0.25.powi(3)
  expect chance_with(all_of(column(1))) == 0.625.powi(3)
}

test "a room's line leaves its servers' own shares alone" {
  expect chance_with(:server(0), [("east", 0.0)]) == 0.25
  expect chance_with(:server(0), [("e1", 0.0)]) == 0.5
  expect chance_with(:server(0), [("east", 100.0), ("e1", 0.0)]) == 1.0
}

test "a server that's named twice is still one server" {
  hub = any_of([all_of(servers([0, 3])), all_of(servers([0, 6]))])
  expect chance_with(hub) == 0.625 * (1.0 - 0.375.powi(2))
}
