import ../formula { Formula, all_of, dual, majority_of }
import ../network { OutageKind }
import ../shapes {
  any_column, any_row, cluster_with, cluster_with_random_formulas, first_servers,
  majority_of_majorities, servers,
}

const all_but_a3: List<Server> = [0, 1, 2, 3, 4, 5, 6, 7]

// No formula names a3, so it can lead whichever quorum is lost.
fn cluster_without_a3(edit rng: random.Rng) -> Cluster {
  cluster_with_random_formulas(edit rng, all_but_a3.size)
}

// A random quorum of a formula that leaves out a3, with no server to spare.
fn random_quorum(edit rng: random.Rng, formula: formula.Formula) -> List<Server> {
  var order = copy all_but_a3
  rng.shuffle(edit order)
  formula.trim(Set.of(order), order).keys()
}

// a3 leads, and clients that time out keep it supplied with commands.
fn busy(edit rng: random.Rng, outages: [Outage]) -> Scenario {
  Scenario {
    first_leader: 8,
    length: 5s,
    clients: 1 + rng.below(3),
    pause: 5ms,
    timeout: 1ms * rng.between(50, 500),
    conditions: Conditions { jitter: 100.0, outages },
    seed: u64(rng.below(1000)),
  }
}

fn is_write_between_servers(action: Action) -> Bool {
  :deliver(mail) = action else return false
  mail.from != mail.to and mail.message is :propose(_) | :accepted(_)
}

test "a commit takes one round trip to the nearest write quorum, and involves nobody else" {
  majority = majority_of(first_servers(9))
  (election, write, election_time, commit_time, others) = each(
    (any_column(), any_row(), 20ms, 400us, 2),
    (any_row(), any_column(), 400us, 20ms, 2),
    (majority_of_majorities(), majority_of_majorities(), 4ms, 4ms, 3),
    (majority, majority, 4ms, 4ms, 4),
  )
  outcome = run_on(cluster_with(election, write), calm())
  expect outcome.victories == [Victory { leader: 0, at: election_time }]
  expect waits(outcome) == [election_time + commit_time, commit_time]
    and outcome.ending == :finished
  expect outcome.write_messages == 2 * others * outcome.commits.size
}

test "only one commit waits for a dead server, and it's used again when it's back" {
  outage = down([1], 500ms, 1s)
  expect waits(run_on(grid(), calm([outage]))) == [20400us, 400us, 5ms, 4ms, 400us]
}

test "an outage loses a message that's on its way" {
  // The request reaches the annex at 10 ms and its reply is back at 20. A retry leaves at 40.
  (kind, from) = each((OutageKind.down, 5ms), (OutageKind.cut, 15ms))
  outage = outage_of(kind, [6], from, from + 10ms)
  cluster = same_for_both(all_of(servers([0, 6])))
  expect run_on(cluster, calm([outage])).victories == [Victory { leader: 0, at: 60ms }]
}

test "a repeated request is answered twice, and each answer arrives twice" {
  (repeats, copies) = each((0.0, 1), (100.0, 2))
  scenario = Scenario { ..calm(), length: 1ms, conditions: Conditions { repeats } }
  var simulation = start_on(same_for_both(all_of(servers([0, 1]))), scenario)
  delivered = simulation.run_until(3s)
  expect delivered.count(mail => mail.to == 1 and mail.message is :propose(_)) == copies
  expect delivered.count(mail => mail.from == 1 and mail.message is :accepted(_)) == copies * copies
  expect simulation.commits.size == 1
}

test "repeats from four servers never stand in for a fifth" {
  majority = same_for_both(majority_of(first_servers(9)))
  from = each(0s, 500ms)
  outage = down([4, 5, 6, 7, 8], from)
  conditions = Conditions { repeats: 100.0, jitter: 0.0, outages: [outage] }
  outcome = run_on(majority, Scenario { ..calm(), conditions })
  expect outcome.victories.size == if from == 0s { 0 } else { 1 }

  // The last acceptance from the west takes 2 ms to arrive.
  expect outcome.commits.all(commit => commit.at <= from + 2ms) and outcome.ending == :stalled(1)
}

test "whoever stops, a run counts just the messages that were sent up to its last commit" (
  seed: u32,
) {
  set_time_limit(120s)
  var rng = random.new(seed)
  cluster = cluster_with_random_formulas(edit rng)
  var outages = storm(edit rng).outages.filter(outage => outage.kind == :down)
  for edit outage in outages {
    if rng.chance(0.5) { outage.until = none }
  }

  scenario = Scenario { ..calm(outages), clients: 1 + rng.below(3), pause: 50ms, seed }
  outcome = run_on(cluster, scenario)

  // Nothing is cut or lost, so each message that was sent has arrived or is on its way.
  var replay = start_on(cluster, scenario), arrived = 0
  while replay.commits.size < outcome.commits.size {
    if is_write_between_servers(replay.run_next()) { arrived += 1 }
  }

  on_their_way = replay.events.unordered().count(event => is_write_between_servers(event.action))
  expect outcome.write_messages == arrived + on_their_way
}

test "an outage that's twice as long costs clients that time out at most twice the messages" {
  messages = [3s, 6s].map(length => {
    outage = down([1, 3, 6], 1s, 1s + length)
    scenario = Scenario { ..calm([outage]), length: 2s + length, clients: 3, timeout: 100ms }
    outcome = run_on(cluster_with(dual(any_row()), any_row()), scenario)
    expect outcome.commits.last() is some(last) and last.at > 1s + length
    outcome.write_messages
  })

  expect messages[1] <= 2 * messages[0]
}

test "late in any outage, only new commands and each leader's oldest cost messages" (seed: u32) {
  set_time_limit(120s)
  var rng = random.new(seed)
  cluster = cluster_without_a3(edit rng)

  // Every write quorum needs one of these servers.
  blockers = random_quorum(edit rng, cluster.election)
  outage = outage_of(random_kind(edit rng), blockers, 500ms)
  scenario = busy(edit rng, [outage])
  var simulation = start_on(cluster, scenario)
  simulation.run_before(3s)
  (messages, commands) = (simulation.write_messages, simulation.command_count)
  simulation.run_before(4s)

  // A try is at most 8 proposals and 8 acceptances, and a leader retries ten times a second.
  new_tries = simulation.command_count - commands + scenario.clients
  retries = 10 * simulation.system.nodes.count(node => node.is_leading())
  expect simulation.write_messages - messages <= 16 * new_tries + 8 * retries
}

test "within five heartbeat periods of being able to write, a leader catches up" (seed: u32) {
  set_time_limit(120s)
  var rng = random.new(seed)
  cluster = cluster_without_a3(edit rng)
  until = 1ms * rng.between(600, 4000)
  blockers = random_quorum(edit rng, cluster.election)
  var outages: List<Outage> = [down(blockers, 500ms, until)]

  // All but one write quorum stop for good: with those, or so late that the leader may not notice.
  stop_late = rng.chance(0.5)
  survivors = random_quorum(edit rng, cluster.write)
  for server in all_but_a3.filter(server => not survivors.has(server)) {
    outages.push(down([server], if stop_late { until - 1ms * rng.below(500) } else { 500ms }))
  }

  var simulation = start_on(cluster, busy(edit rng, outages))
  simulation.run_before(until)
  (commits, commands) = (simulation.commits.size, simulation.command_count)
  simulation.run_before(until + 50ms * 5)
  for command in 0..commands { expect simulation.system.nodes[8].log.has(command) }

  // If those had all timed out, the next may spend its first three tries on servers that stopped
  // late.
  expect simulation.commits.size > commits or stop_late
}
