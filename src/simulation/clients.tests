import ../shapes { cluster_with_random_formulas }

test "no command is offered once the time is up" {
  // The election takes 20 ms, the commit 0.4 ms, and the pause 10 ms.
  (length, commits) = each((30400us, 1), (30401us, 2))
  expect run_on(grid(), Scenario { ..calm(), length }).commits.size == commits
}

test "in any storm, commit times cover all of each client's time but its pauses" (seed: u32) {
  set_time_limit(120s)
  var rng = random.new(seed)
  cluster = cluster_with_random_formulas(edit rng)
  var scenario = Scenario { ..calm(), clients: 1 + rng.below(3), conditions: storm(edit rng), seed }
  for edit outage in scenario.conditions.outages {
    if rng.chance(0.3) { outage.from = 0s }
  }

  commits = run_on(cluster, scenario).commits
  ends_of_pauses = commits.map(commit => commit.at + scenario.pause)
  expect commits.map(commit => commit.offered_at).sorted()
    == List.filled(scenario.clients, 0s) + ends_of_pauses.filter(end => end < scenario.length)
}

test "a commit at the last moment is in time, and one just after it isn't" {
  (timeout, commits) = each((8ms, 1), (7999us, 0))
  var simulation = start_on(pair(), Scenario { ..calm(), length: 1ms, timeout })
  simulation.run_to_end()
  expect simulation.commits.size == commits
  expect simulation.timeouts.size == 1 - commits
  expect simulation.ending() == :finished and simulation.now == timeout
}

test "a new leader isn't offered a command that has timed out, and doesn't restart the clock" {
  // The election ends at 532 ms, and the write of the third command ends at 536 ms.
  var simulation = start_on(pair(), Scenario { ..calm([down([3], 0s, 500ms)]), timeout: 171ms })
  _ = simulation.run_until(550ms)
  expect simulation.victories == [Victory { leader: 0, at: 532ms }]
  expect simulation.timeouts.map(timeout => timeout.at) == [171ms, 352ms, 533ms]
  expect simulation.commits == [Commit { command: 3, offered_at: 543ms, at: 547ms }]

  // Only the third was proposed before it was withdrawn.
  expect simulation.system.nodes[0].log.commands == [2, 3]
}

test "a command that reaches the log after it timed out isn't counted again" {
  // w1 accepts command 1 at 20 ms, and then e1 stops or is cut off before it hears of that.
  outage = outage_of(each(:down, :cut), [0], 21ms, 200ms)
  var simulation = start_on(pair(), Scenario { ..calm([outage]), length: 20ms, timeout: 100ms })
  simulation.run_to_end()
  outcome = simulation.outcome()
  expect outcome.commits.size == 1 and outcome.write_messages == 2 and outcome.ending == :finished
  expect outcome.timeouts == [Timeout { command: 1, offered_at: 18ms, at: 118ms }]

  _ = simulation.run_until(2s)
  expect simulation.system.nodes.all(node => node.log.commands == [0, 1])
  expect simulation.outcome() == Outcome { ..outcome, victories: simulation.victories }
}

test "a command that would time out just at the deadline is still waiting" {
  (timeout, ending, timeouts) = each((12s - 1us, Ending.finished, 1), (12s, Ending.stalled(1), 0))
  var simulation = start_on(pair(), Scenario { ..calm([down([3], 0s)]), timeout })
  simulation.run_to_end()
  expect simulation.ending() == ending
  expect simulation.timeouts.size == timeouts
  expect simulation.deadline == 12s
}

test "in any storm, each command is counted once, and no client waits past its timeout" (
  seed: u32,
) {
  set_time_limit(120s)
  var rng = random.new(seed)
  cluster = cluster_with_random_formulas(edit rng)
  scenario = impatient(edit rng)
  timeout = scenario.timeout else panic("these clients have one")
  var simulation = start_on(cluster, scenario)
  simulation.run_to_end()
  outcome = simulation.outcome()

  expect outcome.commits.all(commit => commit.at - commit.offered_at <= timeout)
  expect outcome.timeouts.all(late => late.at - late.offered_at == timeout)
  expect outcome.timeouts.map(late => late.at).is_sorted()
  expect simulation.waiting.all((_, offered_at) => simulation.deadline - offered_at <= timeout)
  waiting = simulation.waiting.size
  expect outcome.ending == if waiting == 0 { :finished } else { :stalled(waiting) }

  ended = outcome.commits.map(commit => (commit.command, commit.offered_at, commit.at))
    + outcome.timeouts.map(late => (late.command, late.offered_at, late.at))
  expect (ended.map(end => end.0) + simulation.waiting.keys()).sorted()
    == List.filled_by(simulation.command_count, n => Int(n))

  // A client offers its next command one pause after the last one ended, in either way.
  ends_of_pauses = ended.map(end => end.2 + scenario.pause).sorted()
  expect (ended.map(end => end.1) + simulation.waiting.values()).sorted()
    == List.filled(scenario.clients, 0s) + ends_of_pauses.filter(end => end < scenario.length)
}

test "in any storm, a command that times out before it's proposed stays out of the log" (
  seed: u32,
) {
  set_time_limit(120s)
  var rng = random.new(seed)
  cluster = cluster_with_random_formulas(edit rng)
  var simulation = start_on(cluster, impatient(edit rng))

  // A command is proposed when it's offered to a leader that's up, or when one is elected.
  var proposed = Set<Int>()
  while simulation.events.peek() is some(next) and next.at < 4s {
    victories = simulation.victories.size
    action = simulation.run_next()
    has_leader = simulation.system.nodes.any(node => {
      node.is_leading() and not simulation.scenario.conditions.is_down(node.id, simulation.now)
    })

    if action is :offer and has_leader { proposed.add(simulation.command_count - 1) }
    if simulation.victories.size > victories { proposed.extend(simulation.waiting.keys()) }
  }

  // Apart from commands that timed out, the log has just the commits.
  log = simulation.system.nodes.max_by(node => node.log.commands.size)?.log.commands else []
  timed_out = Set.of(simulation.timeouts.map(late => late.command))
  expect log.all(command => proposed.has(command))
  expect log.filter(command => not timed_out.has(command))
    == simulation.commits.map(commit => commit.command)
}

test "in any storm, a timeout that's just long enough changes nothing" (seed: u32) {
  set_time_limit(120s)
  var rng = random.new(seed)
  cluster = cluster_with_random_formulas(edit rng)
  patient = Scenario { ..impatient(edit rng), timeout: none }
  var simulation = start_on(cluster, patient)
  simulation.run_to_end()
  outcome = simulation.outcome()

  stalls = simulation.waiting.map((_, offered_at) => simulation.deadline - offered_at)
  longest = (waits(outcome) + stalls).max() else panic("a command was offered")
  var timed = start_on(cluster, Scenario { ..patient, timeout: max(longest, 1us) })
  timed.run_to_end()
  expect timed.deadline == simulation.deadline and timed.outcome() == outcome
}
