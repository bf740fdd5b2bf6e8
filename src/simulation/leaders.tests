import ../network { OutageKind }
import ../paxos { no_ballot }
import ../shapes {
  any_column, any_row, cluster_with, cluster_with_random_formulas, majority_of_majorities,
}

// The servers that have this command among the proposals of their present ballot.
fn Simulation.proposers_of(self, command: Int) -> List<Server> {
  @system.nodes.filter_map(node => {
    has_it = node.proposer.latest.any((_, proposal) => proposal.entry == :command(command))
    if has_it { node.id } else { none }
  })
}

test "another room takes over from a leader's room that fails" {
  outage = outage_of(each(:down, :cut), east, 1s)
  outcome = run_on(same_for_both(majority_of_majorities()), calm([outage]))
  expect outcome.ending == :finished and outcome.victories.size == 2
  expect outcome.victories[1].leader >= 3 and 1200ms < outcome.victories[1].at < 1700ms
  expect waits(outcome).last() == 24ms
}

test "a leader that was down has to be elected again, and one that was cut off doesn't" {
  (kind, victories) = each((OutageKind.down, 2), (OutageKind.cut, 1))
  outage = outage_of(kind, [0], 500ms, 520ms)
  outcome = run_on(grid(), calm([outage]))
  expect outcome.victories.size == victories and outcome.ending == :finished
}

test "an opening campaign that never won unseats nobody, whoever is cut off with it" (seed: u32) {
  set_time_limit(120s)
  var rng = random.new(seed)

  // Draws cuts until one keeps the first leader from winning, and lets another server win.
  loop {
    cluster = cluster_with_random_formulas(edit rng)
    from = if rng.chance(0.5) { 0s } else { 1us * rng.below(24_000) }
    outage = cut(random_servers(edit rng), from, until: 2s)
    scenario = Scenario {
      ..calm([outage]),
      first_leader: rng.below(9),
      length: 4s,
      pause: 100ms,
      seed,
    }

    var simulation = start_on(cluster, scenario)
    simulation.run_before(2s)
    winners = simulation.victories.map(victory => victory.leader)
    if winners.has(scenario.first_leader) { continue }
    ballot = simulation.highest_won else continue

    simulation.run_to_end()
    expect simulation.system.nodes[ballot.owner].is_leading() and simulation.highest_won == ballot
    expect simulation.ending() == :finished
    return
  }
}

test "a server that wins after a higher ballot has won gets no commands" {
  // The east is cut off, and e1's first campaign can't win there until e2 is back.
  scenario = calm([cut(east, 0s), down([1], 0s, 1s)])
  var simulation = start_on(cluster_with(any_row(), any_column()), scenario)
  _ = simulation.run_until(2s)
  [first, late] = simulation.victories else panic("each side of the cut elects one")
  expect late.leader == 0 and simulation.proposers_of(0) == [first.leader]
}

test "in any storm, a new command goes to the leader, and to none that's been replaced" (
  seed: u32,
) {
  set_time_limit(120s)
  var rng = random.new(seed)
  cluster = cluster_with_random_formulas(edit rng)
  var simulation = start_on(cluster, impatient(edit rng))

  // A leader has been replaced once a higher ballot has won, even if that one's owner is now gone.
  var highest_won = no_ballot
  while simulation.events.peek() is some(next) and next.at < 4s {
    action = simulation.run_next()
    for node in simulation.system.nodes {
      if node.is_leading() { highest_won = max(highest_won, node.proposer.ballot) }
    }

    if action is not :offer { continue }
    leader = highest_won.owner
    is_there = simulation.system.nodes[leader].is_leading()
      and not simulation.scenario.conditions.is_down(leader, simulation.now)
    expected: List<Server> = if is_there { [leader] } else { [] }
    expect simulation.proposers_of(simulation.command_count - 1) == expected
  }
}
