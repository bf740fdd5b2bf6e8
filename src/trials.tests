import random
import ./cluster_file
import ./overlap
import ./room_failures { impact }
import ./shapes { cluster_with_random_formulas }
import ./simulation { Commit }

test "a simulated failure stalls just when the formulas say that it will" (seed: u32) {
  set_time_limit(120s)
  var rng = random.new(seed)
  cluster = cluster_with_random_formulas(edit rng)
  quorums = overlap.check(cluster.election, cluster.write)
  failed = room_failures.combinations(3, 3)[rng.below(7)]
  leader = rng.below(9)

  goes_on = match impact(quorums, cluster.machines, failed) {
    :harmless => true
    :no_elections => not failed.has(cluster.machines[leader].room)
    :no_writes => false
  }

  expect (after_failure(cluster, quorums, leader, failed) is not none) == goes_on
}

// Trying the dead servers one at a time would outlast every poll.
test "an election gets past a large dead room to a farther one" {
  cluster = cluster_file.parse("""
    room home = h
    room near = {List.filled_by(30, n => "n{n}").join(", ")}
    room far = f
    round_trip home near = 40ms
    round_trip home far = 41ms
    round_trip near near = 1ms
    round_trip near far = 40ms
    election = at_least(2, h, f, any(near))
    write = all(h, f)
    """)
  quorums = overlap.check(cluster.election, cluster.write)
  expect after_failure(cluster, quorums, 1, [1]) is not none
}

test "a trial that stalls counts as a long pause, and not as its last quick commit" {
  commits: List<Commit> = [Commit { command: 0, offered_at: 990ms, at: 994ms }]
  expect pause_after(1s, Outcome { commits, ending: :stalled(1), ended_at: 11s }) == 10s
}
