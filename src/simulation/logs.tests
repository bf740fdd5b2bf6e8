import ../shapes { cluster_with_random_formulas }

// The simulation itself panics if two logs disagree.
test "after any storm, on any shape of quorum, every log has every command once" (seed: u64) {
  set_time_limit(120s)
  var rng = random.new(seed)
  cluster = cluster_with_random_formulas(edit rng)
  scenario = Scenario {
    first_leader: rng.below(9),
    length: 3s,
    clients: 3,
    pause: 100ms,
    conditions: storm(edit rng),
    seed,
  }

  var simulation = start_on(cluster, scenario)
  simulation.run_to_end()
  expect simulation.ending() == :finished

  commands = simulation.commits.map(commit => commit.command)
  expect commands.sorted() == List.filled_by(simulation.command_count, n => Int(n))

  give_up = simulation.now + 10s
  while simulation.system.nodes.any(node => node.log.commands != commands) {
    _ = simulation.run_next()
    expect simulation.now < give_up
  }
}

test "several clients' commands all commit after outages that are long enough to shelve them" (
  seed: u32,
) {
  set_time_limit(120s)
  var rng = random.new(seed)
  cluster = cluster_with_random_formulas(edit rng)
  var scenario = Scenario { ..calm(), clients: 3, pause: 100ms, conditions: storm(edit rng), seed }
  for edit outage in scenario.conditions.outages {
    outage.until = outage.from + 1ms * rng.between(1000, 5000)
  }

  expect run_on(cluster, scenario).ending == :finished
}

// No real node can be made to disagree, so this changes the record of the leader's log instead.
test "a run stops if a server's log differs from the first one, in any place" {
  var simulation = start_on(grid(), calm())
  _ = simulation.run_until(50ms)
  expect simulation.system.nodes[0].log.commands == [0, 1, 2]
    and simulation.system.nodes[8].log.commands == []
  expect panic_in_rest_of(simulation) is none

  simulation.longest_log[each(0..3)] = 99
  expect panic_in_rest_of(simulation) == "two servers' logs disagree"
}

test "a run stops if a log has a command that no client offered" {
  var simulation = start_on(grid(), calm())
  _ = simulation.run_until(50ms)
  simulation.step(0, :submit(99))
  expect panic_in_rest_of(simulation) == "a log has a command that nobody awaits"
}
