import ../shapes { all_nine, cluster_with_random_formulas }

test "a run finishes as soon as its clients do, even in an outage" {
  outage = down([8], 1s, 1h)
  var simulation = start_on(grid(), calm([outage]))
  simulation.run_to_end()
  expect simulation.ending() == :finished and simulation.now < 2001ms
}

test "with every server down, the run ends with its clients waiting" {
  outage = down(all_nine, 0s)
  expect run_on(grid(), calm([outage])) == Outcome { ending: :stalled(1), ended_at: 12s }
}

test "a run stalls once a command has waited 200 heartbeat periods past the end" {
  set_time_limit(120s)

  // The first outage sets the end, and the second is too long to count. The write's row is back at
  // this time, and a retry takes at most 100 ms to find it.
  (until, ending) = each((1h + 11850ms, Ending.finished), (1h + 12s, Ending.stalled(1)))
  scenario = calm([down(all_nine, 1s, 1h + 2s), down([1], 1s, until)])
  expect run_on(east_alone(), scenario).ending == ending
}

test "a stalled run goes on up to its deadline, which only an outage within the hour puts off" {
  (until, deadline) = each((1500ms, 12s), (5s, 15s), (1h + 2s + 1us, 12s))
  scenario = calm([outage_of(each(:down, :cut), [8], 1s, until), down([1], 1s)])
  var simulation = start_on(east_alone(), scenario)
  simulation.run_to_end()
  expect simulation.ending() == :stalled(1) and simulation.deadline == deadline
  expect deadline - 50ms <= simulation.now < deadline
}

test "a run outlasts all outages that end within an hour after its time is up" (seed: u32) {
  set_time_limit(120s)
  var rng = random.new(seed)
  var cluster = cluster_with_random_formulas(edit rng)

  // A heartbeat period of 4 s makes an hour quick to simulate.
  for rooms in [(1, 2), (2, 1)] { cluster.round_trips[rooms] = 2s }

  var scenario = Scenario { ..calm(storm(edit rng).outages), seed }
  for edit outage in scenario.conditions.outages {
    outage.until = scenario.length + if rng.chance(0.1) { 1h } else { 1s * rng.below(3600) }
  }

  expect run_on(cluster, scenario).ending == :finished
}
