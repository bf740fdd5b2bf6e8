import random
import ./overlap
import ./room_failures { impact }
import ./shapes { cluster_with, dual, random_formula }

test "a simulated failure stalls just when the formulas say that it will" (seed: u32) {
  set_time_limit(120s)
  var rng = random.new(seed)
  election = random_formula(edit rng, 9, 3)
  cluster = cluster_with(election, dual(election))
  quorums = overlap.check(cluster.election, cluster.write)
  failed = room_failures.combinations(3, 3)[rng.below(7)]
  leader = rng.below(9)

  goes_on = match impact(quorums, cluster.machines, failed) {
    :harmless => true
    :no_elections => not failed.has(cluster.machines[leader].room)
    :no_writes => false
  }

  expect (after_failure(cluster, quorums, leader, failed) is not none) == goes_on
}
