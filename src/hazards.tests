import ./formula { all_of, any_of }
import ./shapes { all_nine, any_row, cluster_with, row, servers }

// The fewest rooms and the fewest servers, among nine servers in three rooms.
fn fewest(hazard: Hazard, write: Formula, without: [Server]) -> (Int?, List<Server>?) {
  quorums = overlap.check(dual(write), write)
  machines = cluster_with(dual(write), write).machines
  in_service = Set.of(all_nine).difference(Set.of(without))
  rooms = hazard.fewest_rooms(quorums, in_service, machines)
  (rooms?.size, hazard.fewest_servers(quorums, in_service)?.keys().sorted())
}

test "three servers stop a grid's writes, and one room stops its elections or loses a write" {
  expect fewest(:no_writes, any_row(), []) == (3, [0, 3, 6])
  expect fewest(:no_elections, any_row(), []) == (1, [0, 1, 2])
  expect fewest(:lost_write, any_row(), []) == (1, [0, 1, 2])
}

test "the fewest rooms needn't hold the fewest servers" {
  write = any_of([all_of(servers([0, 3])), all_of(row(2))])
  expect fewest(:lost_write, write, []) == (1, [0, 3])
}

test "a server that's out of service is never up" {
  expect fewest(:no_elections, any_row(), [4]) == (1, [3, 5])
  expect fewest(:no_writes, any_row(), [1, 3, 6]) == (0, [])
}

test "a server that's out of service keeps its disk, even if its room fails" {
  expect fewest(:lost_write, any_row(), [1]) == (1, [3, 4, 5])
  expect fewest(:lost_write, any_row(), [1, 3, 6]) == (none, none)
}
