import runtime
import sim
import tasks
import ./formula { Formula, all_of, any_of, dual, majority_of }
import ./network { Outage, OutageKind }
import ./overlap
import ./paxos { no_ballot }
import ./shapes {
  any_column, any_row, cluster_with, first_servers, majority_of_majorities, random_formula, row,
  servers, set_of_bits,
}

fn calm(outages: [Outage] = []) -> Scenario {
  Scenario {
    first_leader: 0,
    length: 2s,
    pause: 10ms,
    conditions: Conditions { jitter: 0.0, outages },
  }
}

fn run_with(election: Formula, write: Formula, scenario: Scenario) -> Outcome {
  run(cluster_with(election, write), overlap.check(election, write), scenario)
}

fn waits(outcome: Outcome) -> List<Duration> {
  var times = outcome.commits.map(commit => commit.at - commit.offered_at)
  times.dedup()
  times
}

test "a commit takes one round trip to the nearest write quorum, and involves nobody else" {
  majority = majority_of(first_servers(9))
  (election, write, election_time, commit_time, others) = each(
    (any_column(), any_row(), 20ms, 400us, 2),
    (any_row(), any_column(), 400us, 20ms, 2),
    (majority_of_majorities(), majority_of_majorities(), 4ms, 4ms, 3),
    (majority, majority, 4ms, 4ms, 4),
  )
  outcome = run_with(election, write, calm())
  expect outcome.victories == [Victory { leader: 0, at: election_time }]
  expect waits(outcome) == [election_time + commit_time, commit_time]
    and outcome.waiting_clients == 0
  expect outcome.write_messages == 2 * others * outcome.commits.size
}

test "only one commit waits for a dead server, and it's used again when it's back" {
  outage = Outage { kind: :down, servers: Set.of([1]), from: 500ms, until: 1s }
  expect waits(run_with(any_column(), any_row(), calm([outage])))
    == [20400us, 400us, 5ms, 4ms, 400us]
}

test "another room takes over from a leader's room that fails" {
  outage = Outage { kind: each(:down, :cut), servers: Set.of([0, 1, 2]), from: 1s, until: none }
  outcome = run_with(majority_of_majorities(), majority_of_majorities(), calm([outage]))
  expect outcome.waiting_clients == 0 and outcome.victories.size == 2
  expect outcome.victories[1].leader >= 3 and 1200ms < outcome.victories[1].at < 1700ms
  expect waits(outcome).last() == 24ms
}

test "with every server down, the run ends with its clients waiting" {
  outage = Outage { kind: :down, servers: set_of_bits(511), from: 0s, until: none }
  expect run_with(any_column(), any_row(), calm([outage]))
    == Outcome { waiting_clients: 1, deadline: 12s }
}

test "a leader that was down has to be elected again, and one that was cut off doesn't" {
  (kind, victories) = each((OutageKind.down, 2), (OutageKind.cut, 1))
  outage = Outage { kind, servers: Set.of([0]), from: 500ms, until: 520ms }
  outcome = run_with(any_column(), any_row(), calm([outage]))
  expect outcome.victories.size == victories and outcome.waiting_clients == 0
}

test "an outage loses a message that's on its way" {
  // The request reaches the annex at 10 ms and its reply is back at 20. A retry leaves at 40.
  (kind, from) = each((OutageKind.down, 5ms), (OutageKind.cut, 15ms))
  outage = Outage { kind, servers: Set.of([6]), from, until: from + 10ms }
  formula = all_of(servers([0, 6]))
  expect run_with(formula, formula, calm([outage])).victories == [Victory { leader: 0, at: 60ms }]
}

test "a run stalls once a command has waited 200 heartbeat periods past the end" {
  set_time_limit(120s)

  // The first outage sets the end, and the second is too long to count. The write's row is back at
  // this time, and a retry takes at most 100 ms to find it.
  (until, waiting_clients) = each((1h + 11850ms, 0), (1h + 12s, 1))
  scenario = calm([
    Outage { kind: :down, servers: set_of_bits(511), from: 1s, until: 1h + 2s },
    Outage { kind: :down, servers: Set.of([1]), from: 1s, until },
  ])
  expect run_with(any_of(row(0)), all_of(row(0)), scenario).waiting_clients == waiting_clients
}

test "a stalled run goes on up to its deadline, which only an outage within the hour puts off" {
  (until, deadline) = each((1500ms, 12s), (5s, 15s), (1h + 2s + 1us, 12s))
  scenario = calm([
    Outage { kind: each(:down, :cut), servers: Set.of([8]), from: 1s, until },
    Outage { kind: :down, servers: Set.of([1]), from: 1s, until: none },
  ])
  var simulation = simulation_with(any_of(row(0)), all_of(row(0)), scenario)
  simulation.run_to_end()
  expect simulation.outcome.waiting_clients == 1 and simulation.outcome.deadline == deadline
  expect deadline - 50ms <= simulation.now < deadline
}

test "a run finishes as soon as its clients do, even in an outage" {
  outage = Outage { kind: :down, servers: Set.of([8]), from: 1s, until: 1h }
  var simulation = simulation_with(any_column(), any_row(), calm([outage]))
  simulation.run_to_end()
  expect simulation.outcome.waiting_clients == 0 and simulation.now < 2001ms
}

test "no command is offered once the time is up" {
  // The election takes 20 ms, the commit 0.4 ms, and the pause 10 ms.
  (length, commits) = each((30400us, 1), (30401us, 2))
  expect run_with(any_column(), any_row(), Scenario { ..calm(), length }).commits.size == commits
}

test "a heartbeat period is 50 ms, or twice the longest round trip" {
  var cluster = cluster_with(any_column(), any_row())
  expect heartbeat_period(cluster) == 50ms

  for rooms in [(0, 2), (2, 0)] { cluster.round_trips[rooms] = 26ms }
  expect heartbeat_period(cluster) == 52ms
}

fn Simulation.run_next(edit self) -> Action {
  action = @events.peek()?.action else panic("a live node always has an alarm")
  @perform_next()
  action
}

// Runs the events that are due before `end`, and returns the messages that were handed over.
fn Simulation.run_until(edit self, end: Duration) -> List<Envelope> {
  var delivered = List<Envelope>()
  while @events.peek() is some(next) and next.at < end {
    if @run_next() is :deliver(envelope) { delivered.push(envelope) }
  }

  delivered
}

fn simulation_with(election: Formula, write: Formula, scenario: Scenario) -> Simulation {
  Simulation(cluster_with(election, write), overlap.check(election, write), scenario)
}

test "a repeated request is answered twice, and each answer arrives twice" {
  (repeats, copies) = each((0.0, 1), (100.0, 2))
  scenario = Scenario { ..calm(), length: 1ms, conditions: Conditions { repeats } }
  var simulation = simulation_with(all_of(servers([0, 1])), all_of(servers([0, 1])), scenario)
  delivered = simulation.run_until(3s)
  expect delivered.count(mail => mail.to == 1 and mail.message is :propose(_)) == copies
  expect delivered.count(mail => mail.from == 1 and mail.message is :accepted(_)) == copies * copies
  expect simulation.outcome.commits.size == 1
}

test "repeats from four servers never stand in for a fifth" {
  majority = majority_of(first_servers(9))
  from = each(0s, 500ms)
  outage = Outage { kind: :down, servers: Set.of([4, 5, 6, 7, 8]), from, until: none }
  conditions = Conditions { repeats: 100.0, jitter: 0.0, outages: [outage] }
  outcome = run_with(majority, majority, Scenario { ..calm(), conditions })
  expect outcome.victories.size == if from == 0s { 0 } else { 1 }

  // The last acceptance from the west takes 2 ms to arrive.
  expect outcome.commits.all(commit => commit.at <= from + 2ms) and outcome.waiting_clients == 1
}

// The message of the panic that stops the rest of the run, if one does.
fn panic_in_rest_of(simulation: Simulation) -> Text? {
  sim.allow_panics(1)
  tasks.isolated(() => {
    var rest = copy simulation
    _ = rest.run_until(1s)
  }) catch _ {
    return runtime.last_stop()?.message
  }

  none
}

// No real node can be made to disagree, so this changes the record of the leader's log instead.
test "a run stops if a server's log differs from the first one, in any place" {
  var simulation = simulation_with(any_column(), any_row(), calm())
  _ = simulation.run_until(50ms)
  expect simulation.system.nodes[0].log.commands == [0, 1, 2]
    and simulation.system.nodes[8].log.commands == []
  expect panic_in_rest_of(simulation) is none

  simulation.longest_log[each(0..3)] = 99
  expect panic_in_rest_of(simulation) == "two servers' logs disagree"
}

test "a run stops if a log has a command that no client offered" {
  var simulation = simulation_with(any_column(), any_row(), calm())
  _ = simulation.run_until(50ms)
  simulation.step(0, :submit(99))
  expect panic_in_rest_of(simulation) == "a log has a command that nobody awaits"
}

// With a heartbeat period of 0, a follower's next poll is due as soon as it has started one.
test "a run stops if a node's timer doesn't move on" {
  var simulation = simulation_with(:server(0), :server(0), calm())
  quorums = overlap.check(any_column(), any_row())
  simulation.system = System(quorums, List.filled(9, List.filled(9, 1ms)), 0s, 1)
  simulation.events = Heap()
  simulation.step(1, :tick)
  expect panic_in_rest_of(simulation) == "a node's timer hasn't moved on"
}

// Every quorum is e1 and w1, so the election and each write take 4 ms.
fn pair_with(scenario: Scenario) -> Simulation {
  simulation_with(all_of(servers([0, 3])), all_of(servers([0, 3])), scenario)
}

fn down(server: Server, from: Duration, until: Duration?) -> Outage {
  Outage { kind: :down, servers: Set.of([server]), from, until }
}

test "a commit at the last moment is in time, and one just after it isn't" {
  (timeout, commits) = each((8ms, 1), (7999us, 0))
  var simulation = pair_with(Scenario { ..calm(), length: 1ms, timeout })
  simulation.run_to_end()
  expect simulation.outcome.commits.size == commits
  expect simulation.outcome.timeouts.size == 1 - commits
  expect simulation.outcome.waiting_clients == 0 and simulation.now == timeout
}

test "a new leader isn't offered a command that has timed out, and doesn't restart the clock" {
  // The election ends at 532 ms, and the write of the third command ends at 536 ms.
  var simulation = pair_with(Scenario { ..calm([down(3, 0s, 500ms)]), timeout: 171ms })
  _ = simulation.run_until(550ms)
  expect simulation.outcome.victories == [Victory { leader: 0, at: 532ms }]
  expect simulation.outcome.timeouts.map(timeout => timeout.at) == [171ms, 352ms, 533ms]
  expect simulation.outcome.commits == [Commit { command: 3, offered_at: 543ms, at: 547ms }]

  // Only the third was proposed before it was withdrawn.
  expect simulation.system.nodes[0].log.commands == [2, 3]
}

test "a command that reaches the log after it timed out isn't counted again" {
  // w1 accepts command 1 at 20 ms, and then e1 stops or is cut off before it hears of that.
  outage = Outage { kind: each(:down, :cut), servers: Set.of([0]), from: 21ms, until: 200ms }
  var simulation = pair_with(Scenario { ..calm([outage]), length: 20ms, timeout: 100ms })
  simulation.run_to_end()
  outcome = copy simulation.outcome
  expect outcome.commits.size == 1 and outcome.write_messages == 2 and outcome.waiting_clients == 0
  expect outcome.timeouts == [Timeout { command: 1, offered_at: 18ms, at: 118ms }]

  _ = simulation.run_until(2s)
  expect simulation.system.nodes.all(node => node.log.commands == [0, 1])
  expect simulation.outcome == Outcome { ..outcome, victories: simulation.outcome.victories }
}

test "a command that would time out just at the deadline is still waiting" {
  (timeout, waiting_clients) = each((12s - 1us, 0), (12s, 1))
  var simulation = pair_with(Scenario { ..calm([down(3, 0s, none)]), timeout })
  simulation.run_to_end()
  expect simulation.outcome.waiting_clients == waiting_clients
  expect simulation.outcome.timeouts.size == 1 - waiting_clients
  expect simulation.outcome.deadline == 12s
}

test "an outage that's twice as long costs clients that time out at most twice the messages" {
  messages = [3s, 6s].map(length => {
    outage = Outage { kind: :down, servers: Set.of([1, 3, 6]), from: 1s, until: 1s + length }
    scenario = Scenario { ..calm([outage]), length: 2s + length, clients: 3, timeout: 100ms }
    outcome = run_with(dual(any_row()), any_row(), scenario)
    expect outcome.commits.last() is some(last) and last.at > 1s + length
    outcome.write_messages
  })

  expect messages[1] <= 2 * messages[0]
}

// The servers that have this command among the proposals of their present ballot.
fn Simulation.proposers_of(self, command: Int) -> List<Server> {
  @system.nodes.filter_map(node => {
    has_it = node.proposer.latest.any((_, proposal) => proposal.entry == :command(command))
    if has_it { node.id } else { none }
  })
}

test "a server that wins after a higher ballot has won gets no commands" {
  // The east is cut off, and e1's first campaign can't win there until e2 is back.
  cut = Outage { kind: :cut, servers: Set.of([0, 1, 2]), from: 0s, until: none }
  var simulation = simulation_with(any_row(), any_column(), calm([cut, down(1, 0s, 1s)]))
  _ = simulation.run_until(2s)
  [first, late] = simulation.outcome.victories else panic("each side of the cut elects one")
  expect late.leader == 0 and simulation.proposers_of(0) == [first.leader]
}

// Many outages, all within the first three seconds.
fn storm(edit rng: random.Rng) -> Conditions {
  var outages = List<Outage>()
  for _ in 0..rng.below(10) {
    from = 1ms * rng.below(2000)
    outages.push(Outage {
      kind: if rng.chance(0.5) { :down } else { :cut },
      servers: set_of_bits(rng.below(512)),
      from,
      until: from + 1ms * rng.between(1, 1000),
    })
  }

  Conditions { loss: rng.float() * 25.0, repeats: rng.float() * 50.0, jitter: 100.0, outages }
}

// The simulation itself panics if two logs disagree.
test "after any storm, on any shape of quorum, every log has every command once" (seed: u64) {
  set_time_limit(120s)
  var rng = random.new(seed)
  election = random_formula(edit rng, 9, 3)
  write = dual(election)
  scenario = Scenario {
    first_leader: rng.below(9),
    length: 3s,
    clients: 3,
    pause: 100ms,
    conditions: storm(edit rng),
    seed,
  }

  var simulation = simulation_with(election, write, scenario)
  simulation.run_to_end()
  expect simulation.outcome.waiting_clients == 0

  commands = simulation.outcome.commits.map(commit => commit.command)
  expect commands.sorted() == List.filled_by(simulation.command_count, n => Int(n))

  give_up = simulation.now + 10s
  while simulation.system.nodes.any(node => node.log.commands != commands) {
    _ = simulation.run_next()
    expect simulation.now < give_up
  }
}

test "several clients' commands all commit after outages that are long enough to shelve them" (
  seed: u32,
) {
  set_time_limit(120s)
  var rng = random.new(seed)
  election = random_formula(edit rng, 9, 3)
  var scenario = Scenario { ..calm(), clients: 3, pause: 100ms, conditions: storm(edit rng), seed }
  for edit outage in scenario.conditions.outages {
    outage.until = outage.from + 1ms * rng.between(1000, 5000)
  }

  expect run_with(election, dual(election), scenario).waiting_clients == 0
}

test "an opening campaign that never won unseats nobody, whoever is cut off with it" (seed: u32) {
  set_time_limit(120s)
  var rng = random.new(seed)

  // Draws cuts until one keeps the first leader from winning, and lets another server win.
  loop {
    election = random_formula(edit rng, 9, 3)
    from = if rng.chance(0.5) { 0s } else { 1us * rng.below(24_000) }
    cut = Outage { kind: :cut, servers: set_of_bits(rng.below(512)), from, until: 2s }
    scenario = Scenario {
      ..calm([cut]),
      first_leader: rng.below(9),
      length: 4s,
      pause: 100ms,
      seed,
    }

    var simulation = simulation_with(election, dual(election), scenario)
    simulation.run_before(2s)
    winners = simulation.outcome.victories.map(victory => victory.leader)
    if winners.has(scenario.first_leader) { continue }
    ballot = simulation.highest_won else continue

    simulation.run_to_end()
    expect simulation.system.nodes[ballot.owner].is_leading() and simulation.highest_won == ballot
    expect simulation.outcome.waiting_clients == 0
    return
  }
}

test "a run outlasts all outages that end within an hour after its time is up" (seed: u32) {
  set_time_limit(120s)
  var rng = random.new(seed)
  election = random_formula(edit rng, 9, 3)
  var cluster = cluster_with(election, dual(election))

  // A heartbeat period of 4 s makes an hour quick to simulate.
  for rooms in [(1, 2), (2, 1)] { cluster.round_trips[rooms] = 2s }

  var scenario = Scenario { ..calm(storm(edit rng).outages), seed }
  for edit outage in scenario.conditions.outages {
    outage.until = scenario.length + if rng.chance(0.1) { 1h } else { 1s * rng.below(3600) }
  }

  expect run(cluster, overlap.check(cluster.election, cluster.write), scenario).waiting_clients == 0
}

test "in any storm, commit times cover all of each client's time but its pauses" (seed: u32) {
  set_time_limit(120s)
  var rng = random.new(seed)
  election = random_formula(edit rng, 9, 3)
  var scenario = Scenario { ..calm(), clients: 1 + rng.below(3), conditions: storm(edit rng), seed }
  for edit outage in scenario.conditions.outages {
    if rng.chance(0.3) { outage.from = 0s }
  }

  commits = run_with(election, dual(election), scenario).commits
  ends_of_pauses = commits.map(commit => commit.at + scenario.pause)
  expect commits.map(commit => commit.offered_at).sorted()
    == List.filled(scenario.clients, 0s) + ends_of_pauses.filter(end => end < scenario.length)
}

// Several impatient clients in a storm, some of whose outages never end.
fn impatient(edit rng: random.Rng) -> Scenario {
  var conditions = storm(edit rng)
  for edit outage in conditions.outages {
    if rng.chance(0.1) { outage.until = none }
  }

  // Half have whole milliseconds and no jitter, so that commits and timeouts often coincide.
  if rng.chance(0.5) { conditions.jitter = 0.0 }
  timeouts = [4ms, 20ms, 24ms, 1ms * rng.between(1, 500), 1ms * rng.between(1, 20_000)]
  Scenario {
    ..calm(),
    clients: 1 + rng.below(3),
    pause: 50ms,
    timeout: timeouts[rng.below(timeouts.size)],
    conditions,
    seed: u64(rng.below(1000)),
  }
}

test "in any storm, each command is counted once, and no client waits past its timeout" (
  seed: u32,
) {
  set_time_limit(120s)
  var rng = random.new(seed)
  election = random_formula(edit rng, 9, 3)
  scenario = impatient(edit rng)
  timeout = scenario.timeout else panic("these clients have one")
  var simulation = simulation_with(election, dual(election), scenario)
  simulation.run_to_end()
  outcome = simulation.outcome

  expect outcome.commits.all(commit => commit.at - commit.offered_at <= timeout)
  expect outcome.timeouts.all(late => late.at - late.offered_at == timeout)
  expect outcome.timeouts.map(late => late.at).is_sorted()
  expect simulation.waiting.all((_, offered_at) => outcome.deadline - offered_at <= timeout)
  expect outcome.waiting_clients == simulation.waiting.size

  ended = outcome.commits.map(commit => (commit.command, commit.offered_at, commit.at))
    + outcome.timeouts.map(late => (late.command, late.offered_at, late.at))
  expect (ended.map(end => end.0) + simulation.waiting.keys()).sorted()
    == List.filled_by(simulation.command_count, n => Int(n))

  // A client offers its next command one pause after the last one ended, in either way.
  ends_of_pauses = ended.map(end => end.2 + scenario.pause).sorted()
  expect (ended.map(end => end.1) + simulation.waiting.values()).sorted()
    == List.filled(scenario.clients, 0s) + ends_of_pauses.filter(end => end < scenario.length)
}

test "in any storm, a command that times out before it's proposed stays out of the log" (
  seed: u32,
) {
  set_time_limit(120s)
  var rng = random.new(seed)
  election = random_formula(edit rng, 9, 3)
  var simulation = simulation_with(election, dual(election), impatient(edit rng))

  // A command is proposed when it's offered to a leader that's up, or when one is elected.
  var proposed = Set<Int>()
  while simulation.events.peek() is some(next) and next.at < 4s {
    victories = simulation.outcome.victories.size
    action = simulation.run_next()
    has_leader = simulation.system.nodes.any(node => {
      node.is_leading() and not simulation.scenario.conditions.is_down(node.id, simulation.now)
    })

    if action is :offer and has_leader { proposed.add(simulation.command_count - 1) }
    if simulation.outcome.victories.size > victories { proposed.extend(simulation.waiting.keys()) }
  }

  // Apart from commands that timed out, the log has just the commits.
  log = simulation.system.nodes.max_by(node => node.log.commands.size)?.log.commands else []
  timed_out = Set.of(simulation.outcome.timeouts.map(late => late.command))
  expect log.all(command => proposed.has(command))
  expect log.filter(command => not timed_out.has(command))
    == simulation.outcome.commits.map(commit => commit.command)
}

test "in any storm, a new command goes to the leader, and to none that's been replaced" (
  seed: u32,
) {
  set_time_limit(120s)
  var rng = random.new(seed)
  election = random_formula(edit rng, 9, 3)
  var simulation = simulation_with(election, dual(election), impatient(edit rng))

  // A leader has been replaced once a higher ballot has won, even if that one's owner is now gone.
  var highest_won = no_ballot
  while simulation.events.peek() is some(next) and next.at < 4s {
    action = simulation.run_next()
    for node in simulation.system.nodes {
      if node.is_leading() { highest_won = max(highest_won, node.proposer.ballot) }
    }

    if action is not :offer { continue }
    leader = highest_won.owner
    is_there = simulation.system.nodes[leader].is_leading()
      and not simulation.scenario.conditions.is_down(leader, simulation.now)
    expected: List<Server> = if is_there { [leader] } else { [] }
    expect simulation.proposers_of(simulation.command_count - 1) == expected
  }
}

test "in any storm, a timeout that's just long enough changes nothing" (seed: u32) {
  set_time_limit(120s)
  var rng = random.new(seed)
  election = random_formula(edit rng, 9, 3)
  patient = Scenario { ..impatient(edit rng), timeout: none }
  var simulation = simulation_with(election, dual(election), patient)
  simulation.run_to_end()
  outcome = simulation.outcome

  stalls = simulation.waiting.map((_, offered_at) => outcome.deadline - offered_at)
  longest = (waits(outcome) + stalls).max() else panic("a command was offered")
  expect run_with(election, dual(election), Scenario { ..patient, timeout: max(longest, 1us) })
    == outcome
}

// A random quorum of a formula that leaves out a3, with no server to spare.
fn random_quorum(edit rng: random.Rng, formula: Formula) -> Set<Server> {
  var order: List<Server> = [0, 1, 2, 3, 4, 5, 6, 7]
  rng.shuffle(edit order)
  formula.trim(Set.of(order), order)
}

// a3 leads, and clients that time out keep it supplied with commands.
fn busy(edit rng: random.Rng, outages: [Outage]) -> Scenario {
  Scenario {
    first_leader: 8,
    length: 5s,
    clients: 1 + rng.below(3),
    pause: 5ms,
    timeout: 1ms * rng.between(50, 500),
    conditions: Conditions { jitter: 100.0, outages },
    seed: u64(rng.below(1000)),
  }
}

test "late in any outage, only new commands and each leader's oldest cost messages" (seed: u32) {
  set_time_limit(120s)
  var rng = random.new(seed)
  election = random_formula(edit rng, 8, 3)

  // Every write quorum needs one of these servers.
  servers = random_quorum(edit rng, election)
  kind: OutageKind = if rng.chance(0.5) { :down } else { :cut }
  scenario = busy(edit rng, [Outage { kind, servers, from: 500ms, until: none }])
  var simulation = simulation_with(election, dual(election), scenario)
  simulation.run_before(3s)
  (messages, commands) = (simulation.write_messages, simulation.command_count)
  simulation.run_before(4s)

  // A try is at most 8 proposals and 8 acceptances, and a leader retries ten times a second.
  new_tries = simulation.command_count - commands + scenario.clients
  retries = 10 * simulation.system.nodes.count(node => node.is_leading())
  expect simulation.write_messages - messages <= 16 * new_tries + 8 * retries
}

test "within five heartbeat periods of being able to write, a leader catches up" (seed: u32) {
  set_time_limit(120s)
  var rng = random.new(seed)
  election = random_formula(edit rng, 8, 3)
  until = 1ms * rng.between(600, 4000)
  blockers = random_quorum(edit rng, election)
  var outages: List<Outage> = [Outage { kind: :down, servers: blockers, from: 500ms, until }]

  // All but one write quorum stop for good: with those, or so late that the leader may not notice.
  stop_late = rng.chance(0.5)
  for server in set_of_bits(255).difference(random_quorum(edit rng, dual(election))) {
    outages.push(down(server, if stop_late { until - 1ms * rng.below(500) } else { 500ms }, none))
  }

  var simulation = simulation_with(election, dual(election), busy(edit rng, outages))
  simulation.run_before(until)
  (commits, commands) = (simulation.outcome.commits.size, simulation.command_count)
  simulation.run_before(until + 50ms * 5)
  for command in 0..commands { expect simulation.system.nodes[8].log.has(command) }

  // If those had all timed out, the next may spend its first three tries on servers that stopped
  // late.
  expect simulation.outcome.commits.size > commits or stop_late
}

fn is_write_between_servers(action: Action) -> Bool {
  :deliver(mail) = action else return false
  mail.from != mail.to and mail.message is :propose(_) | :accepted(_)
}

test "whoever stops, a run counts just the messages that were sent up to its last commit" (
  seed: u32,
) {
  set_time_limit(120s)
  var rng = random.new(seed)
  election = random_formula(edit rng, 9, 3)
  var outages = storm(edit rng).outages.filter(outage => outage.kind == :down)
  for edit outage in outages {
    if rng.chance(0.5) { outage.until = none }
  }

  scenario = Scenario { ..calm(outages), clients: 1 + rng.below(3), pause: 50ms, seed }
  outcome = run_with(election, dual(election), scenario)

  // Nothing is cut or lost, so each message that was sent has arrived or is on its way.
  var replay = simulation_with(election, dual(election), scenario), arrived = 0
  while replay.outcome.commits.size < outcome.commits.size {
    if is_write_between_servers(replay.run_next()) { arrived += 1 }
  }

  on_their_way = replay.events.unordered().count(event => is_write_between_servers(event.action))
  expect outcome.write_messages == arrived + on_their_way
}

// A trial lasts a fixed number of heartbeat periods, so this bounds the time that a report takes.
test "nine servers need at most 1,000 events a heartbeat period, at any distances" (seed: u32) {
  var rng = random.new(seed)
  election = random_formula(edit rng, 9, 3)
  var cluster = cluster_with(election, dual(election))
  for room in 0..3 {
    for other in 0..=room {
      time = 1us * 10.pow(rng.below(14))  // up to 116 days
      cluster.round_trips[(room, other)] = time
      cluster.round_trips[(other, room)] = time
    }
  }

  beat = heartbeat_period(cluster)
  outage = Outage {
    kind: if rng.chance(0.5) { :down } else { :cut },
    servers: set_of_bits(rng.below(511)),
    from: beat * rng.below(5),
    until: none,
  }

  beats = 20
  scenario = Scenario { ..calm([outage]), length: beat * beats, pause: beat }
  var simulation = Simulation(cluster, overlap.check(cluster.election, cluster.write), scenario)
  while simulation.now < scenario.length {
    _ = simulation.run_next()
    expect simulation.event_count <= 1000 * beats
  }
}

test "runs that share their beginning end just as separate runs do" (seed: u32) {
  set_time_limit(120s)
  var rng = random.new(seed)
  election = random_formula(edit rng, 9, 3)
  cluster = cluster_with(election, dual(election))
  quorums = overlap.check(cluster.election, cluster.write)
  scenario = Scenario { ..calm(), pause: 100ms, conditions: storm(edit rng), seed }
  failures = List.filled_by(3, _ => set_of_bits(rng.below(512)))
  from = 1ms * rng.between(1, 2500)
  expect run_each_failure(cluster, quorums, scenario, failures, from) == failures.map(servers => {
    var separate = copy scenario
    separate.conditions.outages.push(Outage { kind: :down, servers, from, until: none })
    run(cluster, quorums, separate)
  })
}

test "a seed repeats a run" {
  var rng = random.new(5)
  scenario = Scenario { ..calm(), conditions: storm(edit rng) }
  outcome = run_with(any_column(), any_row(), scenario)
  expect run_with(any_column(), any_row(), scenario) == outcome
  expect run_with(any_column(), any_row(), Scenario { ..scenario, seed: 2 }) != outcome
}
