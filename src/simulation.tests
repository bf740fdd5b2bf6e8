// The helpers that all of the simulation's tests share, and then the tests of its clock and events.
// The other tests are in simulation/:
//   clients.tests   commit times and timeouts
//   ending.tests    finishing, stalling and the deadline
//   leaders.tests   who takes over, and who gets the commands
//   logs.tests      that every command reaches every log, and the checks on that
//   messages.tests  who is asked, repeats, retries and the count of messages
import runtime
import sim
import tasks
import ./formula { Formula, all_of, any_of }
import ./network { OutageKind }
import ./overlap
import ./shapes {
  any_column, any_row, cluster_with, cluster_with_random_formulas, row, servers, set_of_bits,
}

const east: List<Server> = [0, 1, 2]

fn grid() -> Cluster { cluster_with(any_column(), any_row()) }

fn same_for_both(formula: Formula) -> Cluster { cluster_with(formula, formula) }

// Every quorum is e1 and w1, so the election and each write take 4 ms.
fn pair() -> Cluster { same_for_both(all_of(servers([0, 3]))) }

// Any server in the east can elect a leader, but a write needs all three.
fn east_alone() -> Cluster { cluster_with(any_of(row(0)), all_of(row(0))) }

fn outage_of(
  kind: OutageKind,
  victims: [Server],
  from: Duration,
  until: Duration? = none,
) -> Outage {
  Outage { kind, servers: Set.of(victims), from, until }
}

fn down(victims: [Server], from: Duration, until: Duration? = none) -> Outage {
  outage_of(:down, victims, from, until)
}

fn cut(victims: [Server], from: Duration, until: Duration? = none) -> Outage {
  outage_of(:cut, victims, from, until)
}

fn random_kind(edit rng: random.Rng) -> OutageKind {
  if rng.chance(0.5) { :down } else { :cut }
}

// Any of the nine servers, from none to all.
fn random_servers(edit rng: random.Rng) -> List<Server> { set_of_bits(rng.below(1 << 9)).keys() }

// Many outages, all within the first three seconds.
fn storm(edit rng: random.Rng) -> Conditions {
  var outages = List<Outage>()
  for _ in 0..rng.below(10) {
    from = 1ms * rng.below(2000)
    kind = random_kind(edit rng)
    victims = random_servers(edit rng)
    outages.push(outage_of(kind, victims, from, until: from + 1ms * rng.between(1, 1000)))
  }

  Conditions { loss: rng.float() * 25.0, repeats: rng.float() * 50.0, jitter: 100.0, outages }
}

fn calm(outages: [Outage] = []) -> Scenario {
  Scenario {
    first_leader: 0,
    length: 2s,
    pause: 10ms,
    conditions: Conditions { jitter: 0.0, outages },
  }
}

// Several impatient clients in a storm, some of whose outages never end.
fn impatient(edit rng: random.Rng) -> Scenario {
  var conditions = storm(edit rng)
  for edit outage in conditions.outages {
    if rng.chance(0.1) { outage.until = none }
  }

  // Half have whole milliseconds and no jitter, so that commits and timeouts often coincide.
  if rng.chance(0.5) { conditions.jitter = 0.0 }
  timeouts = [4ms, 20ms, 24ms, 1ms * rng.between(1, 500), 1ms * rng.between(1, 20_000)]
  Scenario {
    ..calm(),
    clients: 1 + rng.below(3),
    pause: 50ms,
    timeout: timeouts[rng.below(timeouts.size)],
    conditions,
    seed: u64(rng.below(1000)),
  }
}

fn quorums_of(cluster: Cluster) -> Quorums { overlap.check(cluster.election, cluster.write) }

fn run_on(cluster: Cluster, scenario: Scenario) -> Outcome {
  run(cluster, quorums_of(cluster), scenario)
}

fn start_on(cluster: Cluster, scenario: Scenario) -> Simulation {
  Simulation(cluster, quorums_of(cluster), scenario)
}

fn Simulation.run_next(edit self) -> Action {
  action = @events.peek()?.action else panic("a live node always has an alarm")
  @perform_next()
  action
}

// Runs the events that are due before `end`, and returns the messages that were handed over.
fn Simulation.run_until(edit self, end: Duration) -> List<Envelope> {
  var delivered = List<Envelope>()
  while @events.peek() is some(next) and next.at < end {
    if @run_next() is :deliver(envelope) { delivered.push(envelope) }
  }

  delivered
}

// The message of the panic that stops the rest of the run, if one does.
fn panic_in_rest_of(simulation: Simulation) -> Text? {
  sim.allow_panics(1)
  tasks.isolated(() => {
    var rest = copy simulation
    _ = rest.run_until(1s)
  }) catch _ {
    return runtime.last_stop()?.message
  }

  none
}

fn waits(outcome: Outcome) -> List<Duration> {
  var times = outcome.commits.map(commit => commit.at - commit.offered_at)
  times.dedup()
  times
}

test "a heartbeat period is 50 ms, or twice the longest round trip" {
  var cluster = grid()
  expect heartbeat_period(cluster) == 50ms

  for rooms in [(0, 2), (2, 0)] { cluster.round_trips[rooms] = 26ms }
  expect heartbeat_period(cluster) == 52ms
}

// With a heartbeat period of 0, a follower's next poll is due as soon as it has started one.
test "a run stops if a node's timer doesn't move on" {
  var simulation = start_on(same_for_both(:server(0)), calm())
  quorums = quorums_of(grid())
  simulation.system = System(quorums, List.filled(9, List.filled(9, 1ms)), 0s, 1)
  simulation.events = Heap()
  simulation.step(1, :tick)
  expect panic_in_rest_of(simulation) == "a node's timer hasn't moved on"
}

// A trial lasts a fixed number of heartbeat periods, so this bounds the time that a report takes.
test "nine servers need at most 1,000 events a heartbeat period, at any distances" (seed: u32) {
  var rng = random.new(seed)
  var cluster = cluster_with_random_formulas(edit rng)
  for room in 0..3 {
    for other in 0..=room {
      time = 1us * 10.pow(rng.below(14))  // up to 116 days
      cluster.round_trips[(room, other)] = time
      cluster.round_trips[(other, room)] = time
    }
  }

  beat = heartbeat_period(cluster)
  kind = random_kind(edit rng)
  any_but_all_nine = set_of_bits(rng.below((1 << 9) - 1)).keys()
  outage = outage_of(kind, any_but_all_nine, from: beat * rng.below(5))

  beats = 20
  scenario = Scenario { ..calm([outage]), length: beat * beats, pause: beat }
  var simulation = start_on(cluster, scenario)
  while simulation.now < scenario.length {
    _ = simulation.run_next()
    expect simulation.event_count <= 1000 * beats
  }
}

test "runs that share their beginning end just as separate runs do" (seed: u32) {
  set_time_limit(120s)
  var rng = random.new(seed)
  cluster = cluster_with_random_formulas(edit rng)
  quorums = quorums_of(cluster)
  scenario = Scenario { ..calm(), pause: 100ms, conditions: storm(edit rng), seed }
  failures = List.filled_by(3, _ => Set.of(random_servers(edit rng)))
  from = 1ms * rng.between(1, 2500)
  expect run_each_failure(cluster, quorums, scenario, failures, from) == failures.map(servers => {
    var separate = copy scenario
    separate.conditions.outages.push(down(servers.keys(), from))
    run(cluster, quorums, separate)
  })
}

test "a seed repeats a run" {
  var rng = random.new(5)
  scenario = Scenario { ..calm(), conditions: storm(edit rng) }
  outcome = run_on(grid(), scenario)
  expect run_on(grid(), scenario) == outcome
  expect run_on(grid(), Scenario { ..scenario, seed: 2 }) != outcome
}
