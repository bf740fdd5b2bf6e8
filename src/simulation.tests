import runtime
import sim
import tasks
import ./formula { Formula, all_of, any_of, dual, majority_of }
import ./network { Outage, OutageKind }
import ./overlap
import ./paxos { no_ballot }
import ./shapes {
  all_nine, any_column, any_row, cluster_with, cluster_with_random_formulas, first_servers,
  majority_of_majorities, row, servers, set_of_bits,
}

fn calm(outages: [Outage] = []) -> Scenario {
  Scenario {
    first_leader: 0,
    length: 2s,
    pause: 10ms,
    conditions: Conditions { jitter: 0.0, outages },
  }
}

const east: List<Server> = [0, 1, 2]

fn grid() -> Cluster { cluster_with(any_column(), any_row()) }

fn same_for_both(formula: Formula) -> Cluster { cluster_with(formula, formula) }

// Every quorum is e1 and w1, so the election and each write take 4 ms.
fn pair() -> Cluster { same_for_both(all_of(servers([0, 3]))) }

// Any server in the east can elect a leader, but a write needs all three.
fn east_alone() -> Cluster { cluster_with(any_of(row(0)), all_of(row(0))) }

fn quorums_of(cluster: Cluster) -> Quorums { overlap.check(cluster.election, cluster.write) }

fn run_on(cluster: Cluster, scenario: Scenario) -> Outcome {
  run(cluster, quorums_of(cluster), scenario)
}

fn waits(outcome: Outcome) -> List<Duration> {
  var times = outcome.commits.map(commit => commit.at - commit.offered_at)
  times.dedup()
  times
}

test "a commit takes one round trip to the nearest write quorum, and involves nobody else" {
  majority = majority_of(first_servers(9))
  (election, write, election_time, commit_time, others) = each(
    (any_column(), any_row(), 20ms, 400us, 2),
    (any_row(), any_column(), 400us, 20ms, 2),
    (majority_of_majorities(), majority_of_majorities(), 4ms, 4ms, 3),
    (majority, majority, 4ms, 4ms, 4),
  )
  outcome = run_on(cluster_with(election, write), calm())
  expect outcome.victories == [Victory { leader: 0, at: election_time }]
  expect waits(outcome) == [election_time + commit_time, commit_time]
    and outcome.waiting_clients == 0
  expect outcome.write_messages == 2 * others * outcome.commits.size
}

test "only one commit waits for a dead server, and it's used again when it's back" {
  outage = down([1], 500ms, 1s)
  expect waits(run_on(grid(), calm([outage]))) == [20400us, 400us, 5ms, 4ms, 400us]
}

test "another room takes over from a leader's room that fails" {
  outage = outage_of(each(:down, :cut), east, 1s)
  outcome = run_on(same_for_both(majority_of_majorities()), calm([outage]))
  expect outcome.waiting_clients == 0 and outcome.victories.size == 2
  expect outcome.victories[1].leader >= 3 and 1200ms < outcome.victories[1].at < 1700ms
  expect waits(outcome).last() == 24ms
}

test "with every server down, the run ends with its clients waiting" {
  outage = down(all_nine, 0s)
  expect run_on(grid(), calm([outage])) == Outcome { waiting_clients: 1, deadline: 12s }
}

test "a leader that was down has to be elected again, and one that was cut off doesn't" {
  (kind, victories) = each((OutageKind.down, 2), (OutageKind.cut, 1))
  outage = outage_of(kind, [0], 500ms, 520ms)
  outcome = run_on(grid(), calm([outage]))
  expect outcome.victories.size == victories and outcome.waiting_clients == 0
}

test "an outage loses a message that's on its way" {
  // The request reaches the annex at 10 ms and its reply is back at 20. A retry leaves at 40.
  (kind, from) = each((OutageKind.down, 5ms), (OutageKind.cut, 15ms))
  outage = outage_of(kind, [6], from, from + 10ms)
  cluster = same_for_both(all_of(servers([0, 6])))
  expect run_on(cluster, calm([outage])).victories == [Victory { leader: 0, at: 60ms }]
}

test "a run stalls once a command has waited 200 heartbeat periods past the end" {
  set_time_limit(120s)

  // The first outage sets the end, and the second is too long to count. The write's row is back at
  // this time, and a retry takes at most 100 ms to find it.
  (until, waiting_clients) = each((1h + 11850ms, 0), (1h + 12s, 1))
  scenario = calm([down(all_nine, 1s, 1h + 2s), down([1], 1s, until)])
  expect run_on(east_alone(), scenario).waiting_clients == waiting_clients
}

test "a stalled run goes on up to its deadline, which only an outage within the hour puts off" {
  (until, deadline) = each((1500ms, 12s), (5s, 15s), (1h + 2s + 1us, 12s))
  scenario = calm([outage_of(each(:down, :cut), [8], 1s, until), down([1], 1s)])
  var simulation = start_on(east_alone(), scenario)
  simulation.run_to_end()
  expect simulation.outcome.waiting_clients == 1 and simulation.outcome.deadline == deadline
  expect deadline - 50ms <= simulation.now < deadline
}

test "a run finishes as soon as its clients do, even in an outage" {
  outage = down([8], 1s, 1h)
  var simulation = start_on(grid(), calm([outage]))
  simulation.run_to_end()
  expect simulation.outcome.waiting_clients == 0 and simulation.now < 2001ms
}

test "no command is offered once the time is up" {
  // The election takes 20 ms, the commit 0.4 ms, and the pause 10 ms.
  (length, commits) = each((30400us, 1), (30401us, 2))
  expect run_on(grid(), Scenario { ..calm(), length }).commits.size == commits
}

test "a heartbeat period is 50 ms, or twice the longest round trip" {
  var cluster = grid()
  expect heartbeat_period(cluster) == 50ms

  for rooms in [(0, 2), (2, 0)] { cluster.round_trips[rooms] = 26ms }
  expect heartbeat_period(cluster) == 52ms
}

fn Simulation.run_next(edit self) -> Action {
  action = @events.peek()?.action else panic("a live node always has an alarm")
  @perform_next()
  action
}

// Runs the events that are due before `end`, and returns the messages that were handed over.
fn Simulation.run_until(edit self, end: Duration) -> List<Envelope> {
  var delivered = List<Envelope>()
  while @events.peek() is some(next) and next.at < end {
    if @run_next() is :deliver(envelope) { delivered.push(envelope) }
  }

  delivered
}

fn start_on(cluster: Cluster, scenario: Scenario) -> Simulation {
  Simulation(cluster, quorums_of(cluster), scenario)
}

test "a repeated request is answered twice, and each answer arrives twice" {
  (repeats, copies) = each((0.0, 1), (100.0, 2))
  scenario = Scenario { ..calm(), length: 1ms, conditions: Conditions { repeats } }
  var simulation = start_on(same_for_both(all_of(servers([0, 1]))), scenario)
  delivered = simulation.run_until(3s)
  expect delivered.count(mail => mail.to == 1 and mail.message is :propose(_)) == copies
  expect delivered.count(mail => mail.from == 1 and mail.message is :accepted(_)) == copies * copies
  expect simulation.outcome.commits.size == 1
}

test "repeats from four servers never stand in for a fifth" {
  majority = same_for_both(majority_of(first_servers(9)))
  from = each(0s, 500ms)
  outage = down([4, 5, 6, 7, 8], from)
  conditions = Conditions { repeats: 100.0, jitter: 0.0, outages: [outage] }
  outcome = run_on(majority, Scenario { ..calm(), conditions })
  expect outcome.victories.size == if from == 0s { 0 } else { 1 }

  // The last acceptance from the west takes 2 ms to arrive.
  expect outcome.commits.all(commit => commit.at <= from + 2ms) and outcome.waiting_clients == 1
}

// The message of the panic that stops the rest of the run, if one does.
fn panic_in_rest_of(simulation: Simulation) -> Text? {
  sim.allow_panics(1)
  tasks.isolated(() => {
    var rest = copy simulation
    _ = rest.run_until(1s)
  }) catch _ {
    return runtime.last_stop()?.message
  }

  none
}

// No real node can be made to disagree, so this changes the record of the leader's log instead.
test "a run stops if a server's log differs from the first one, in any place" {
  var simulation = start_on(grid(), calm())
  _ = simulation.run_until(50ms)
  expect simulation.system.nodes[0].log.commands == [0, 1, 2]
    and simulation.system.nodes[8].log.commands == []
  expect panic_in_rest_of(simulation) is none

  simulation.longest_log[each(0..3)] = 99
  expect panic_in_rest_of(simulation) == "two servers' logs disagree"
}

test "a run stops if a log has a command that no client offered" {
  var simulation = start_on(grid(), calm())
  _ = simulation.run_until(50ms)
  simulation.step(0, :submit(99))
  expect panic_in_rest_of(simulation) == "a log has a command that nobody awaits"
}

// With a heartbeat period of 0, a follower's next poll is due as soon as it has started one.
test "a run stops if a node's timer doesn't move on" {
  var simulation = start_on(same_for_both(:server(0)), calm())
  quorums = quorums_of(grid())
  simulation.system = System(quorums, List.filled(9, List.filled(9, 1ms)), 0s, 1)
  simulation.events = Heap()
  simulation.step(1, :tick)
  expect panic_in_rest_of(simulation) == "a node's timer hasn't moved on"
}

fn outage_of(
  kind: OutageKind,
  victims: [Server],
  from: Duration,
  until: Duration? = none,
) -> Outage {
  Outage { kind, servers: Set.of(victims), from, until }
}

fn down(victims: [Server], from: Duration, until: Duration? = none) -> Outage {
  outage_of(:down, victims, from, until)
}

fn cut(victims: [Server], from: Duration, until: Duration? = none) -> Outage {
  outage_of(:cut, victims, from, until)
}

fn random_kind(edit rng: random.Rng) -> OutageKind {
  if rng.chance(0.5) { :down } else { :cut }
}

// Any of the nine servers, from none to all.
fn random_servers(edit rng: random.Rng) -> List<Server> { set_of_bits(rng.below(1 << 9)).keys() }

test "a commit at the last moment is in time, and one just after it isn't" {
  (timeout, commits) = each((8ms, 1), (7999us, 0))
  var simulation = start_on(pair(), Scenario { ..calm(), length: 1ms, timeout })
  simulation.run_to_end()
  expect simulation.outcome.commits.size == commits
  expect simulation.outcome.timeouts.size == 1 - commits
  expect simulation.outcome.waiting_clients == 0 and simulation.now == timeout
}

test "a new leader isn't offered a command that has timed out, and doesn't restart the clock" {
  // The election ends at 532 ms, and the write of the third command ends at 536 ms.
  var simulation = start_on(pair(), Scenario { ..calm([down([3], 0s, 500ms)]), timeout: 171ms })
  _ = simulation.run_until(550ms)
  expect simulation.outcome.victories == [Victory { leader: 0, at: 532ms }]
  expect simulation.outcome.timeouts.map(timeout => timeout.at) == [171ms, 352ms, 533ms]
  expect simulation.outcome.commits == [Commit { command: 3, offered_at: 543ms, at: 547ms }]

  // Only the third was proposed before it was withdrawn.
  expect simulation.system.nodes[0].log.commands == [2, 3]
}

test "a command that reaches the log after it timed out isn't counted again" {
  // w1 accepts command 1 at 20 ms, and then e1 stops or is cut off before it hears of that.
  outage = outage_of(each(:down, :cut), [0], 21ms, 200ms)
  var simulation = start_on(pair(), Scenario { ..calm([outage]), length: 20ms, timeout: 100ms })
  simulation.run_to_end()
  outcome = copy simulation.outcome
  expect outcome.commits.size == 1 and outcome.write_messages == 2 and outcome.waiting_clients == 0
  expect outcome.timeouts == [Timeout { command: 1, offered_at: 18ms, at: 118ms }]

  _ = simulation.run_until(2s)
  expect simulation.system.nodes.all(node => node.log.commands == [0, 1])
  expect simulation.outcome == Outcome { ..outcome, victories: simulation.outcome.victories }
}

test "a command that would time out just at the deadline is still waiting" {
  (timeout, waiting_clients) = each((12s - 1us, 0), (12s, 1))
  var simulation = start_on(pair(), Scenario { ..calm([down([3], 0s)]), timeout })
  simulation.run_to_end()
  expect simulation.outcome.waiting_clients == waiting_clients
  expect simulation.outcome.timeouts.size == 1 - waiting_clients
  expect simulation.outcome.deadline == 12s
}

test "an outage that's twice as long costs clients that time out at most twice the messages" {
  messages = [3s, 6s].map(length => {
    outage = down([1, 3, 6], 1s, 1s + length)
    scenario = Scenario { ..calm([outage]), length: 2s + length, clients: 3, timeout: 100ms }
    outcome = run_on(cluster_with(dual(any_row()), any_row()), scenario)
    expect outcome.commits.last() is some(last) and last.at > 1s + length
    outcome.write_messages
  })

  expect messages[1] <= 2 * messages[0]
}

// The servers that have this command among the proposals of their present ballot.
fn Simulation.proposers_of(self, command: Int) -> List<Server> {
  @system.nodes.filter_map(node => {
    has_it = node.proposer.latest.any((_, proposal) => proposal.entry == :command(command))
    if has_it { node.id } else { none }
  })
}

test "a server that wins after a higher ballot has won gets no commands" {
  // The east is cut off, and e1's first campaign can't win there until e2 is back.
  scenario = calm([cut(east, 0s), down([1], 0s, 1s)])
  var simulation = start_on(cluster_with(any_row(), any_column()), scenario)
  _ = simulation.run_until(2s)
  [first, late] = simulation.outcome.victories else panic("each side of the cut elects one")
  expect late.leader == 0 and simulation.proposers_of(0) == [first.leader]
}

// Many outages, all within the first three seconds.
fn storm(edit rng: random.Rng) -> Conditions {
  var outages = List<Outage>()
  for _ in 0..rng.below(10) {
    from = 1ms * rng.below(2000)
    kind = random_kind(edit rng)
    victims = random_servers(edit rng)
    outages.push(outage_of(kind, victims, from, until: from + 1ms * rng.between(1, 1000)))
  }

  Conditions { loss: rng.float() * 25.0, repeats: rng.float() * 50.0, jitter: 100.0, outages }
}

// The simulation itself panics if two logs disagree.
test "after any storm, on any shape of quorum, every log has every command once" (seed: u64) {
  set_time_limit(120s)
  var rng = random.new(seed)
  cluster = cluster_with_random_formulas(edit rng)
  scenario = Scenario {
    first_leader: rng.below(9),
    length: 3s,
    clients: 3,
    pause: 100ms,
    conditions: storm(edit rng),
    seed,
  }

  var simulation = start_on(cluster, scenario)
  simulation.run_to_end()
  expect simulation.outcome.waiting_clients == 0

  commands = simulation.outcome.commits.map(commit => commit.command)
  expect commands.sorted() == List.filled_by(simulation.command_count, n => Int(n))

  give_up = simulation.now + 10s
  while simulation.system.nodes.any(node => node.log.commands != commands) {
    _ = simulation.run_next()
    expect simulation.now < give_up
  }
}

test "several clients' commands all commit after outages that are long enough to shelve them" (
  seed: u32,
) {
  set_time_limit(120s)
  var rng = random.new(seed)
  cluster = cluster_with_random_formulas(edit rng)
  var scenario = Scenario { ..calm(), clients: 3, pause: 100ms, conditions: storm(edit rng), seed }
  for edit outage in scenario.conditions.outages {
    outage.until = outage.from + 1ms * rng.between(1000, 5000)
  }

  expect run_on(cluster, scenario).waiting_clients == 0
}

test "an opening campaign that never won unseats nobody, whoever is cut off with it" (seed: u32) {
  set_time_limit(120s)
  var rng = random.new(seed)

  // Draws cuts until one keeps the first leader from winning, and lets another server win.
  loop {
    cluster = cluster_with_random_formulas(edit rng)
    from = if rng.chance(0.5) { 0s } else { 1us * rng.below(24_000) }
    outage = cut(random_servers(edit rng), from, until: 2s)
    scenario = Scenario {
      ..calm([outage]),
      first_leader: rng.below(9),
      length: 4s,
      pause: 100ms,
      seed,
    }

    var simulation = start_on(cluster, scenario)
    simulation.run_before(2s)
    winners = simulation.outcome.victories.map(victory => victory.leader)
    if winners.has(scenario.first_leader) { continue }
    ballot = simulation.highest_won else continue

    simulation.run_to_end()
    expect simulation.system.nodes[ballot.owner].is_leading() and simulation.highest_won == ballot
    expect simulation.outcome.waiting_clients == 0
    return
  }
}

test "a run outlasts all outages that end within an hour after its time is up" (seed: u32) {
  set_time_limit(120s)
  var rng = random.new(seed)
  var cluster = cluster_with_random_formulas(edit rng)

  // A heartbeat period of 4 s makes an hour quick to simulate.
  for rooms in [(1, 2), (2, 1)] { cluster.round_trips[rooms] = 2s }

  var scenario = Scenario { ..calm(storm(edit rng).outages), seed }
  for edit outage in scenario.conditions.outages {
    outage.until = scenario.length + if rng.chance(0.1) { 1h } else { 1s * rng.below(3600) }
  }

  expect run_on(cluster, scenario).waiting_clients == 0
}

test "in any storm, commit times cover all of each client's time but its pauses" (seed: u32) {
  set_time_limit(120s)
  var rng = random.new(seed)
  cluster = cluster_with_random_formulas(edit rng)
  var scenario = Scenario { ..calm(), clients: 1 + rng.below(3), conditions: storm(edit rng), seed }
  for edit outage in scenario.conditions.outages {
    if rng.chance(0.3) { outage.from = 0s }
  }

  commits = run_on(cluster, scenario).commits
  ends_of_pauses = commits.map(commit => commit.at + scenario.pause)
  expect commits.map(commit => commit.offered_at).sorted()
    == List.filled(scenario.clients, 0s) + ends_of_pauses.filter(end => end < scenario.length)
}

// Several impatient clients in a storm, some of whose outages never end.
fn impatient(edit rng: random.Rng) -> Scenario {
  var conditions = storm(edit rng)
  for edit outage in conditions.outages {
    if rng.chance(0.1) { outage.until = none }
  }

  // Half have whole milliseconds and no jitter, so that commits and timeouts often coincide.
  if rng.chance(0.5) { conditions.jitter = 0.0 }
  timeouts = [4ms, 20ms, 24ms, 1ms * rng.between(1, 500), 1ms * rng.between(1, 20_000)]
  Scenario {
    ..calm(),
    clients: 1 + rng.below(3),
    pause: 50ms,
    timeout: timeouts[rng.below(timeouts.size)],
    conditions,
    seed: u64(rng.below(1000)),
  }
}

test "in any storm, each command is counted once, and no client waits past its timeout" (
  seed: u32,
) {
  set_time_limit(120s)
  var rng = random.new(seed)
  cluster = cluster_with_random_formulas(edit rng)
  scenario = impatient(edit rng)
  timeout = scenario.timeout else panic("these clients have one")
  var simulation = start_on(cluster, scenario)
  simulation.run_to_end()
  outcome = simulation.outcome

  expect outcome.commits.all(commit => commit.at - commit.offered_at <= timeout)
  expect outcome.timeouts.all(late => late.at - late.offered_at == timeout)
  expect outcome.timeouts.map(late => late.at).is_sorted()
  expect simulation.waiting.all((_, offered_at) => outcome.deadline - offered_at <= timeout)
  expect outcome.waiting_clients == simulation.waiting.size

  ended = outcome.commits.map(commit => (commit.command, commit.offered_at, commit.at))
    + outcome.timeouts.map(late => (late.command, late.offered_at, late.at))
  expect (ended.map(end => end.0) + simulation.waiting.keys()).sorted()
    == List.filled_by(simulation.command_count, n => Int(n))

  // A client offers its next command one pause after the last one ended, in either way.
  ends_of_pauses = ended.map(end => end.2 + scenario.pause).sorted()
  expect (ended.map(end => end.1) + simulation.waiting.values()).sorted()
    == List.filled(scenario.clients, 0s) + ends_of_pauses.filter(end => end < scenario.length)
}

test "in any storm, a command that times out before it's proposed stays out of the log" (
  seed: u32,
) {
  set_time_limit(120s)
  var rng = random.new(seed)
  cluster = cluster_with_random_formulas(edit rng)
  var simulation = start_on(cluster, impatient(edit rng))

  // A command is proposed when it's offered to a leader that's up, or when one is elected.
  var proposed = Set<Int>()
  while simulation.events.peek() is some(next) and next.at < 4s {
    victories = simulation.outcome.victories.size
    action = simulation.run_next()
    has_leader = simulation.system.nodes.any(node => {
      node.is_leading() and not simulation.scenario.conditions.is_down(node.id, simulation.now)
    })

    if action is :offer and has_leader { proposed.add(simulation.command_count - 1) }
    if simulation.outcome.victories.size > victories { proposed.extend(simulation.waiting.keys()) }
  }

  // Apart from commands that timed out, the log has just the commits.
  log = simulation.system.nodes.max_by(node => node.log.commands.size)?.log.commands else []
  timed_out = Set.of(simulation.outcome.timeouts.map(late => late.command))
  expect log.all(command => proposed.has(command))
  expect log.filter(command => not timed_out.has(command))
    == simulation.outcome.commits.map(commit => commit.command)
}

test "in any storm, a new command goes to the leader, and to none that's been replaced" (
  seed: u32,
) {
  set_time_limit(120s)
  var rng = random.new(seed)
  cluster = cluster_with_random_formulas(edit rng)
  var simulation = start_on(cluster, impatient(edit rng))

  // A leader has been replaced once a higher ballot has won, even if that one's owner is now gone.
  var highest_won = no_ballot
  while simulation.events.peek() is some(next) and next.at < 4s {
    action = simulation.run_next()
    for node in simulation.system.nodes {
      if node.is_leading() { highest_won = max(highest_won, node.proposer.ballot) }
    }

    if action is not :offer { continue }
    leader = highest_won.owner
    is_there = simulation.system.nodes[leader].is_leading()
      and not simulation.scenario.conditions.is_down(leader, simulation.now)
    expected: List<Server> = if is_there { [leader] } else { [] }
    expect simulation.proposers_of(simulation.command_count - 1) == expected
  }
}

test "in any storm, a timeout that's just long enough changes nothing" (seed: u32) {
  set_time_limit(120s)
  var rng = random.new(seed)
  cluster = cluster_with_random_formulas(edit rng)
  patient = Scenario { ..impatient(edit rng), timeout: none }
  var simulation = start_on(cluster, patient)
  simulation.run_to_end()
  outcome = simulation.outcome

  stalls = simulation.waiting.map((_, offered_at) => outcome.deadline - offered_at)
  longest = (waits(outcome) + stalls).max() else panic("a command was offered")
  expect run_on(cluster, Scenario { ..patient, timeout: max(longest, 1us) }) == outcome
}

const all_but_a3: List<Server> = [0, 1, 2, 3, 4, 5, 6, 7]

// No formula names a3, so it can lead whichever quorum is lost.
fn cluster_without_a3(edit rng: random.Rng) -> Cluster {
  cluster_with_random_formulas(edit rng, all_but_a3.size)
}

// A random quorum of a formula that leaves out a3, with no server to spare.
fn random_quorum(edit rng: random.Rng, formula: Formula) -> List<Server> {
  var order = copy all_but_a3
  rng.shuffle(edit order)
  formula.trim(Set.of(order), order).keys()
}

// a3 leads, and clients that time out keep it supplied with commands.
fn busy(edit rng: random.Rng, outages: [Outage]) -> Scenario {
  Scenario {
    first_leader: 8,
    length: 5s,
    clients: 1 + rng.below(3),
    pause: 5ms,
    timeout: 1ms * rng.between(50, 500),
    conditions: Conditions { jitter: 100.0, outages },
    seed: u64(rng.below(1000)),
  }
}

test "late in any outage, only new commands and each leader's oldest cost messages" (seed: u32) {
  set_time_limit(120s)
  var rng = random.new(seed)
  cluster = cluster_without_a3(edit rng)

  // Every write quorum needs one of these servers.
  blockers = random_quorum(edit rng, cluster.election)
  outage = outage_of(random_kind(edit rng), blockers, 500ms)
  scenario = busy(edit rng, [outage])
  var simulation = start_on(cluster, scenario)
  simulation.run_before(3s)
  (messages, commands) = (simulation.write_messages, simulation.command_count)
  simulation.run_before(4s)

  // A try is at most 8 proposals and 8 acceptances, and a leader retries ten times a second.
  new_tries = simulation.command_count - commands + scenario.clients
  retries = 10 * simulation.system.nodes.count(node => node.is_leading())
  expect simulation.write_messages - messages <= 16 * new_tries + 8 * retries
}

test "within five heartbeat periods of being able to write, a leader catches up" (seed: u32) {
  set_time_limit(120s)
  var rng = random.new(seed)
  cluster = cluster_without_a3(edit rng)
  until = 1ms * rng.between(600, 4000)
  blockers = random_quorum(edit rng, cluster.election)
  var outages: List<Outage> = [down(blockers, 500ms, until)]

  // All but one write quorum stop for good: with those, or so late that the leader may not notice.
  stop_late = rng.chance(0.5)
  survivors = random_quorum(edit rng, cluster.write)
  for server in all_but_a3.filter(server => not survivors.has(server)) {
    outages.push(down([server], if stop_late { until - 1ms * rng.below(500) } else { 500ms }))
  }

  var simulation = start_on(cluster, busy(edit rng, outages))
  simulation.run_before(until)
  (commits, commands) = (simulation.outcome.commits.size, simulation.command_count)
  simulation.run_before(until + 50ms * 5)
  for command in 0..commands { expect simulation.system.nodes[8].log.has(command) }

  // If those had all timed out, the next may spend its first three tries on servers that stopped
  // late.
  expect simulation.outcome.commits.size > commits or stop_late
}

fn is_write_between_servers(action: Action) -> Bool {
  :deliver(mail) = action else return false
  mail.from != mail.to and mail.message is :propose(_) | :accepted(_)
}

test "whoever stops, a run counts just the messages that were sent up to its last commit" (
  seed: u32,
) {
  set_time_limit(120s)
  var rng = random.new(seed)
  cluster = cluster_with_random_formulas(edit rng)
  var outages = storm(edit rng).outages.filter(outage => outage.kind == :down)
  for edit outage in outages {
    if rng.chance(0.5) { outage.until = none }
  }

  scenario = Scenario { ..calm(outages), clients: 1 + rng.below(3), pause: 50ms, seed }
  outcome = run_on(cluster, scenario)

  // Nothing is cut or lost, so each message that was sent has arrived or is on its way.
  var replay = start_on(cluster, scenario), arrived = 0
  while replay.outcome.commits.size < outcome.commits.size {
    if is_write_between_servers(replay.run_next()) { arrived += 1 }
  }

  on_their_way = replay.events.unordered().count(event => is_write_between_servers(event.action))
  expect outcome.write_messages == arrived + on_their_way
}

// A trial lasts a fixed number of heartbeat periods, so this bounds the time that a report takes.
test "nine servers need at most 1,000 events a heartbeat period, at any distances" (seed: u32) {
  var rng = random.new(seed)
  var cluster = cluster_with_random_formulas(edit rng)
  for room in 0..3 {
    for other in 0..=room {
      time = 1us * 10.pow(rng.below(14))  // up to 116 days
      cluster.round_trips[(room, other)] = time
      cluster.round_trips[(other, room)] = time
    }
  }

  beat = heartbeat_period(cluster)
  kind = random_kind(edit rng)
  any_but_all_nine = set_of_bits(rng.below((1 << 9) - 1)).keys()
  outage = outage_of(kind, any_but_all_nine, from: beat * rng.below(5))

  beats = 20
  scenario = Scenario { ..calm([outage]), length: beat * beats, pause: beat }
  var simulation = start_on(cluster, scenario)
  while simulation.now < scenario.length {
    _ = simulation.run_next()
    expect simulation.event_count <= 1000 * beats
  }
}

test "runs that share their beginning end just as separate runs do" (seed: u32) {
  set_time_limit(120s)
  var rng = random.new(seed)
  cluster = cluster_with_random_formulas(edit rng)
  quorums = quorums_of(cluster)
  scenario = Scenario { ..calm(), pause: 100ms, conditions: storm(edit rng), seed }
  failures = List.filled_by(3, _ => Set.of(random_servers(edit rng)))
  from = 1ms * rng.between(1, 2500)
  expect run_each_failure(cluster, quorums, scenario, failures, from) == failures.map(servers => {
    var separate = copy scenario
    separate.conditions.outages.push(down(servers.keys(), from))
    run(cluster, quorums, separate)
  })
}

test "a seed repeats a run" {
  var rng = random.new(5)
  scenario = Scenario { ..calm(), conditions: storm(edit rng) }
  outcome = run_on(grid(), scenario)
  expect run_on(grid(), scenario) == outcome
  expect run_on(grid(), Scenario { ..scenario, seed: 2 }) != outcome
}
