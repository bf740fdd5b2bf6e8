// Runs a node for each server on the simulated network, with clients that offer them commands.
// The same scenario always has the same outcome.
import random
import ./agreement { Stimulus, System }
import ./cluster { Cluster }
import ./formula { Server }
import ./network { Conditions, Outage }
import ./node { Envelope }
import ./overlap { Quorums }
import ./paxos { Ballot }

part simulation/clients, simulation/ending, simulation/leaders, simulation/logs, simulation/messages

const min_heartbeat_period = 50ms

pub type Span = Duration where it > 0s, "must be above 0"
pub type ClientCount = Int where it >= 1, "must be at least 1"

// When the clients offer their first commands.
pub type ClientStart = at_once | after_election

// Each client offers a command, waits for whoever leads to commit it, pauses, and goes on like that
// until `length` is up. It withdraws a command that isn't committed within `timeout`.
pub data Scenario {
  first_leader: Server,
  length: Span,
  clients: ClientCount = 1,
  client_start: ClientStart = :at_once,
  pause: Span,
  timeout: Span? = none,
  conditions: Conditions = Conditions {},
  seed: u64 = 1,
}

pub data Victory { leader: Server, at: Duration }
pub data Commit { command: Int, offered_at: Duration, at: Duration }
pub data Timeout { command: Int, offered_at: Duration, at: Duration }

// A run has stalled if any client is still waiting at its deadline.
pub type Ending = finished | stalled(waiting_clients: ClientCount)

pub data Outcome {
  victories: List<Victory> = [],
  commits: List<Commit> = [],    // in the order of the log
  timeouts: List<Timeout> = [],  // in the order that they happened
  write_messages: Int = 0,       // proposals and acceptances between servers, up to the last commit
  ending: Ending,
  ended_at: Duration,  // when the last client finished, or the deadline if the run stalled
}

type Action = deliver(Envelope) | wake(Server) | restart(Server) | offer | time_out(command: Int)

// Events at the same time happen in the order of their numbers, except that timeouts come last. So
// a commit at the last moment is in time.
type Event { at: Duration, number: Int, action: Action }

fn is_earlier(a: Event, b: Event) -> Bool {
  (a.at, a.action is :time_out(_), a.number) < (b.at, b.action is :time_out(_), b.number)
}

type Simulation {
  cluster: Cluster,
  scenario: Scenario,
  system: System,
  rng: random.Rng,
  now: Duration = 0s,
  events: Heap<Event> = Heap(),
  event_count: Int = 0,
  alarms: Map<Server, Duration> = Map(),  // each node's `wake` event; any other is out of date
  highest_won: Ballot? = none,            // its owner is the leader, and has replaced any other
  command_count: Int = 0,
  waiting: Map<Int, Duration> = Map(),  // when each command that a client awaits was offered
  withdrawn: Set<Int> = Set(),          // the commands that have timed out, and aren't in any log
  longest_log: List<Int> = [],
  unfinished_clients: Int,  // those that are waiting, resting or yet to start
  deadline: Duration,       // when the run gives up on them
  victories: List<Victory> = [],
  commits: List<Commit> = [],
  timeouts: List<Timeout> = [],
  write_messages: Int = 0,
  write_messages_at_last_commit: Int = 0,
}
  // The network delivers only what a node has sent, which is all that agreement asks of it.
  claim every event in @events.items() { is_possible(event.action, @system) }

  // Each command that's been offered is counted exactly once, and no other is counted.
  claim @command_count >= 0 and every command: Int {
    @commits.count(commit => commit.command == command)
        + @timeouts.count(timeout => timeout.command == command)
        + (if @waiting.has(command) { 1 } else { 0 })
      == if 0 <= command < @command_count { 1 } else { 0 }
  }

  // No client waits longer than its timeout, or gives up sooner.
  claim keeps_to_timeout(@commits, @timeouts, @scenario.timeout)
  claim if @scenario.timeout is some(timeout) {
    every command, offered_at in @waiting {
      @now <= offered_at + timeout and any event in @events.items() {
        event.action == :time_out(command) and event.at == offered_at + timeout
      }
    }
  }

  // That's because events come in order, and each timeout is set for just the right time.
  claim is_heap(@events.items(), is_earlier)
  claim every event in @events.items() {
    if event.action is :time_out(command) {
      command < @command_count
        and @scenario.timeout is some(timeout)
        and if @waiting.get(command) is some(offered_at) { event.at == offered_at + timeout }
    }
  }

spec fn keeps_to_timeout(commits: [Commit], timeouts: [Timeout], timeout: Span?) -> Bool {
  limit = timeout else return timeouts.is_empty()
  (every commit in commits { commit.at <= commit.offered_at + limit })
    and every late in timeouts { late.at == late.offered_at + limit }
}

spec fn is_possible(action: Action, system: System) -> Bool {
  if action is :deliver(envelope) { system.sent.has(envelope) }
}

// Long enough for a heartbeat to be answered from the farthest server before the next is sent.
pub fn heartbeat_period(cluster: Cluster) -> Duration {
  var period = min_heartbeat_period
  for from in 0..cluster.machines.size {
    for to in 0..from { period = max(period, cluster.round_trip(from, to) * 2) }
  }

  period
}

pub fn run(cluster: Cluster, quorums: Quorums, scenario: Scenario) -> Outcome {
  claim keeps_to_timeout(result.commits, result.timeouts, scenario.timeout)

  var simulation = Simulation(cluster, quorums, scenario)
  simulation.run_to_end()
  simulation.outcome()
}

// Gives what `run` would for each of these sets of servers, if that set went down for good at
// `from`. The runs are alike until then, so that part is only simulated once.
pub fn run_each_failure(
  cluster: Cluster,
  quorums: Quorums,
  scenario: Scenario,
  failures: [Set<Server>],
  from: Span,
) -> List<Outcome> {
  var beginning = Simulation(cluster, quorums, scenario)
  beginning.run_before(from)
  failures.map(servers => {
    var simulation = copy beginning
    simulation.scenario.conditions.outages.push(Outage { kind: :down, servers, from, until: none })
    simulation.run_to_end()
    simulation.outcome()
  })
}

fn Simulation.new(cluster: Cluster, quorums: Quorums, scenario: Scenario) -> Simulation {
  size = cluster.machines.size
  round_trips =
    List.filled_by(size, from => List.filled_by(size, to => cluster.round_trip(from, to)))
  beat = heartbeat_period(cluster)
  var simulation = Simulation {
    cluster,
    scenario,
    system: System(quorums, round_trips, beat, scenario.seed),
    rng: random.stream(scenario.seed, size),  // The nodes have the streams before this one.
    unfinished_clients: scenario.clients,
    deadline: scenario.deadline(beat),
  }

  for outage in scenario.conditions.outages {
    if outage.kind == :down and outage.until is some(until) {
      for server in outage.servers { simulation.schedule(until, :restart(server)) }
    }
  }

  // Nothing is due yet, so a tick only sets a node's alarm.
  for server in 0..size {
    simulation.step(server, if server == scenario.first_leader { :opening_campaign } else { :tick })
  }

  if scenario.client_start == :at_once { simulation.start_clients() }
  simulation
}

fn Simulation.schedule(edit self, at: Duration, take action: Action) {
  proved require is_possible(action, @system) and action is not :time_out(_)

  @events.push(Event { at, number: @event_count, action }, is_earlier)
  @event_count += 1
}

fn Simulation.perform_next(edit self) {
  event = @events.pop(is_earlier) else panic("there's a next event")
  now = event.at
  @now = now
  match event.action {
    :deliver(envelope) => if not @scenario.conditions.is_cut(envelope.from, envelope.to, now) {
      @step(envelope.to, :receive(envelope))
    }
    :wake(server) => if @alarms.get(server) == now {
      _ = @alarms.swap_remove(server)
      @step(server, :tick)

      // Otherwise it would be woken at this same time forever.
      if @alarms.get(server) is some(next) and next <= now {
        panic("a node's timer hasn't moved on")
      }
    }
    :restart(server) => @step(server, :restart)
    :offer => {
      command = @start_command()
      if @highest_won is some(ballot) { @step(ballot.owner, :submit(command)) }
    }
    :time_out(command) => if @waiting.swap_remove(command) is some(offered_at) {
      @timeouts.push(Timeout { command, offered_at, at: now })
      @withdrawn.add(command)
      @rest_client()
    }
  }
}

// Lets a node act, unless it's down, and deals with all that comes of that.
fn Simulation.step(edit self, server: Server, stimulus: Stimulus) {
  proved require @system.allows(stimulus)

  if @scenario.conditions.is_down(server, @now) { return }
  was_leading = @system.nodes[server].is_leading()
  old_log_size = @system.nodes[server].log.commands.size
  @system.act(server, stimulus, @now)

  @record_commits(server, old_log_size)
  if @system.nodes[server].is_leading() and not was_leading { @welcome_leader(server) }
  for envelope in @system.take_outbox(server) { @send(envelope) }

  deadline = @system.nodes[server].deadline()
  if not (@alarms.get(server) is some(alarm) and alarm <= deadline) {
    @alarms[server] = deadline
    @schedule(deadline, :wake(server))
  }
}
