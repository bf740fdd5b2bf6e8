// Runs a node for each server on the simulated network, with clients that offer them commands.
// The same scenario always has the same outcome.
import random
import ./agreement { Stimulus, System }
import ./cluster { Cluster }
import ./formula { Server }
import ./network { Conditions, Outage }
import ./node { Envelope }
import ./overlap { Quorums }
import ./paxos { Ballot }

const min_heartbeat_period = 50ms

// A run waits for an outage that ends up to this long after the clients' time is up.
const max_wait_for_outage = 1h

// After that time and those outages, commands have this many heartbeat periods to commit.
const beats_of_grace = 200

pub type Span = Duration where it > 0s, "must be above 0"
pub type ClientCount = Int where it >= 1, "must be at least 1"

// When the clients offer their first commands.
pub type ClientStart = at_once | after_election

// Each client offers a command, waits for whoever leads to commit it, pauses, and goes on like that
// until `length` is up. It withdraws a command that isn't committed within `timeout`.
pub data Scenario {
  first_leader: Server,
  length: Span,
  clients: ClientCount = 1,
  client_start: ClientStart = :at_once,
  pause: Span,
  timeout: Span? = none,
  conditions: Conditions = Conditions {},
  seed: u64 = 1,
}

pub data Victory { leader: Server, at: Duration }
pub data Commit { command: Int, offered_at: Duration, at: Duration }
pub data Timeout { command: Int, offered_at: Duration, at: Duration }

pub data Outcome {
  victories: List<Victory> = [],
  commits: List<Commit> = [],    // in the order of the log
  timeouts: List<Timeout> = [],  // in the order that they happened
  write_messages: Int = 0,       // proposals and acceptances between servers, up to the last commit
  waiting_clients: Int,          // how many were left waiting at the end
  deadline: Duration,            // when the run gave up on them, or would have
}

// When the last client finished, or the deadline if the run stalled.
pub fn Outcome.end(self) -> Duration {
  if @waiting_clients > 0 { return @deadline }
  max(@commits.last()?.at else 0s, @timeouts.last()?.at else 0s)
}

type Action = deliver(Envelope) | wake(Server) | restart(Server) | offer | time_out(command: Int)

// Events at the same time happen in the order of their numbers, except that timeouts come last. So
// a commit at the last moment is in time.
type Event { at: Duration, number: Int, action: Action }

fn is_earlier(a: Event, b: Event) -> Bool {
  (a.at, a.action is :time_out(_), a.number) < (b.at, b.action is :time_out(_), b.number)
}

type Simulation {
  cluster: Cluster,
  scenario: Scenario,
  system: System,
  rng: random.Rng,
  now: Duration = 0s,
  events: Heap<Event> = Heap(),
  event_count: Int = 0,
  alarms: Map<Server, Duration> = Map(),  // each node's `wake` event; any other is out of date
  highest_won: Ballot? = none,            // its owner is the leader, and has replaced any other
  command_count: Int = 0,
  waiting: Map<Int, Duration> = Map(),  // when each command that a client awaits was offered
  withdrawn: Set<Int> = Set(),          // the commands that have timed out, and aren't in any log
  longest_log: List<Int> = [],
  write_messages: Int = 0,  // all so far, which the outcome takes at each commit
  outcome: Outcome,
}
  // The network delivers only what a node has sent, which is all that agreement asks of it.
  claim every event in @events.items() { is_possible(event.action, @system) }

  // Each command that's been offered is counted exactly once, and no other is counted.
  claim @command_count >= 0 and every command: Int {
    @outcome.commits.count(commit => commit.command == command)
        + @outcome.timeouts.count(timeout => timeout.command == command)
        + (if @waiting.has(command) { 1 } else { 0 })
      == if 0 <= command < @command_count { 1 } else { 0 }
  }

  // No client waits longer than its timeout, or gives up sooner.
  claim keeps_to_timeout(@outcome, @scenario.timeout)
  claim if @scenario.timeout is some(timeout) {
    every command, offered_at in @waiting {
      @now <= offered_at + timeout and any event in @events.items() {
        event.action == :time_out(command) and event.at == offered_at + timeout
      }
    }
  }

  // That's because events come in order, and each timeout is set for just the right time.
  claim is_heap(@events.items(), is_earlier)
  claim every event in @events.items() {
    if event.action is :time_out(command) {
      command < @command_count
        and @scenario.timeout is some(timeout)
        and if @waiting.get(command) is some(offered_at) { event.at == offered_at + timeout }
    }
  }

spec fn keeps_to_timeout(outcome: Outcome, timeout: Span?) -> Bool {
  limit = timeout else return outcome.timeouts.is_empty()
  (every commit in outcome.commits { commit.at <= commit.offered_at + limit })
    and every late in outcome.timeouts { late.at == late.offered_at + limit }
}

spec fn is_possible(action: Action, system: System) -> Bool {
  if action is :deliver(envelope) { system.sent.has(envelope) }
}

// Long enough for a heartbeat to be answered from the farthest server before the next is sent.
pub fn heartbeat_period(cluster: Cluster) -> Duration {
  var period = min_heartbeat_period
  for from in 0..cluster.machines.size {
    for to in 0..from { period = max(period, cluster.round_trip(from, to) * 2) }
  }

  period
}

// When a run gives up on the commands that are still waiting.
fn Scenario.deadline(self, beat: Duration) -> Duration {
  // It's 200 beats after the latest of `length` and the ends that are within an hour after that.
  claim result >= @length + beat * 200
  claim every outage in @conditions.outages {
    if outage.until is some(until) and until - @length <= 1h { result >= until + beat * 200 }
  }

  claim result == @length + beat * 200 or any outage in @conditions.outages {
    outage.until is some(until) and until - @length <= 1h and result == until + beat * 200
  }

  var latest: Duration = @length
  for outage in @conditions.outages {
    if outage.until is some(until) and until <= @length + max_wait_for_outage {
      latest = max(latest, until)
    }
  }

  latest + beat * beats_of_grace
}

pub fn run(cluster: Cluster, quorums: Quorums, scenario: Scenario) -> Outcome {
  claim keeps_to_timeout(result, scenario.timeout)

  var simulation = Simulation(cluster, quorums, scenario)
  simulation.run_to_end()
  simulation.outcome
}

// Gives what `run` would for each of these sets of servers, if that set went down for good at
// `from`. The runs are alike until then, so that part is only simulated once.
pub fn run_each_failure(
  cluster: Cluster,
  quorums: Quorums,
  scenario: Scenario,
  failures: [Set<Server>],
  from: Span,
) -> List<Outcome> {
  var beginning = Simulation(cluster, quorums, scenario)
  beginning.run_before(from)
  failures.map(servers => {
    var simulation = copy beginning
    simulation.scenario.conditions.outages.push(Outage { kind: :down, servers, from, until: none })
    simulation.run_to_end()
    simulation.outcome
  })
}

fn Simulation.new(cluster: Cluster, quorums: Quorums, scenario: Scenario) -> Simulation {
  size = cluster.machines.size
  round_trips =
    List.filled_by(size, from => List.filled_by(size, to => cluster.round_trip(from, to)))
  beat = heartbeat_period(cluster)
  var simulation = Simulation {
    cluster,
    scenario,
    system: System(quorums, round_trips, beat, scenario.seed),
    rng: random.stream(scenario.seed, size),  // The nodes have the streams before this one.
    outcome: Outcome { waiting_clients: scenario.clients, deadline: scenario.deadline(beat) },
  }

  for outage in scenario.conditions.outages {
    if outage.kind == :down and outage.until is some(until) {
      for server in outage.servers { simulation.schedule(until, :restart(server)) }
    }
  }

  // Nothing is due yet, so a tick only sets a node's alarm.
  for server in 0..size {
    simulation.step(server, if server == scenario.first_leader { :campaign } else { :tick })
  }

  if scenario.client_start == :at_once { simulation.start_clients() }
  simulation
}

fn Simulation.start_clients(edit self) {
  for _ in 0..@scenario.clients { @schedule(@now, :offer) }
}

fn Simulation.run_to_end(edit self) { @run_before(@outcome.deadline) }

// Stops sooner if the clients finish, or if no event is left because every server is down for good.
fn Simulation.run_before(edit self, end: Duration) {
  require end <= @outcome.deadline

  // A command is left waiting only if it isn't due to time out before the end.
  claim if @outcome.waiting_clients > 0 and @scenario.timeout is some(timeout) {
    every _, offered_at in @waiting { end <= offered_at + timeout }
  }

  while @outcome.waiting_clients > 0 and @events.peek() is some(next) and next.at < end {
    @perform_next()
  }
}

fn Simulation.schedule(edit self, at: Duration, take action: Action) {
  proved require is_possible(action, @system) and action is not :time_out(_)

  @events.push(Event { at, number: @event_count, action }, is_earlier)
  @event_count += 1
}

fn Simulation.perform_next(edit self) {
  event = @events.pop(is_earlier) else panic("there's a next event")
  now = event.at
  @now = now
  match event.action {
    :deliver(envelope) => if not @scenario.conditions.is_cut(envelope.from, envelope.to, now) {
      @step(envelope.to, :receive(envelope))
    }
    :wake(server) => if @alarms.get(server) == now {
      _ = @alarms.swap_remove(server)
      @step(server, :tick)

      // Otherwise it would be woken at this same time forever.
      if @alarms.get(server) is some(next) and next <= now {
        panic("a node's timer hasn't moved on")
      }
    }
    :restart(server) => @step(server, :restart)
    :offer => {
      command = @start_command()
      if @highest_won is some(ballot) { @step(ballot.owner, :submit(command)) }
    }
    :time_out(command) => if @waiting.swap_remove(command) is some(offered_at) {
      @outcome.timeouts.push(Timeout { command, offered_at, at: now })
      @withdrawn.add(command)
      @rest_client()
    }
  }
}

// Numbers a new command, and starts its client's clock.
fn Simulation.start_command(edit self) -> Int {
  command = @command_count
  @command_count += 1
  @waiting[command] = @now

  // `schedule` can't be called yet, since the claims don't hold until this event is there.
  if @scenario.timeout is some(timeout) {
    event = Event { at: @now + timeout, number: @event_count, action: :time_out(command) }
    @events.push(event, is_earlier)
    @event_count += 1
  }

  command
}

// Lets a node act, unless it's down, and deals with all that comes of that.
fn Simulation.step(edit self, server: Server, stimulus: Stimulus) {
  proved require @system.allows(stimulus)

  if @scenario.conditions.is_down(server, @now) { return }
  was_leading = @system.nodes[server].is_leading()
  old_log_size = @system.nodes[server].log.commands.size
  @system.act(server, stimulus, @now)

  @record_commits(server, old_log_size)
  if @system.nodes[server].is_leading() and not was_leading { @welcome_leader(server) }
  for envelope in @system.take_outbox(server) { @send(envelope) }

  deadline = @system.nodes[server].deadline()
  if not (@alarms.get(server) is some(alarm) and alarm <= deadline) {
    @alarms[server] = deadline
    @schedule(deadline, :wake(server))
  }
}

fn Simulation.send(edit self, envelope: Envelope) {
  proved require @system.sent.has(envelope)

  if envelope.from != envelope.to and envelope.message is :propose(_) | :accepted(_) {
    @write_messages += 1
  }

  arrivals = @scenario.conditions.arrivals(@cluster, envelope.from, envelope.to, @now, edit @rng)
  for at in arrivals { @schedule(at, :deliver(envelope)) }
}

fn Simulation.welcome_leader(edit self, leader: Server) {
  if @scenario.client_start == :after_election and @outcome.victories.is_empty() {
    @start_clients()
  }

  @outcome.victories.push(Victory { leader, at: @now })

  // Election quorums needn't overlap, so a server can win when it's already been replaced.
  ballot = @system.nodes[leader].proposer.ballot
  if @highest_won is some(highest) and ballot < highest { return }
  @highest_won = ballot
  for command in @waiting.keys().sorted() { @system.act(leader, :submit(command), @now) }
}

// A command is committed when the first log takes it. Each other log is checked against that.
fn Simulation.record_commits(edit self, server: Server, first_index: Size) {
  for index in first_index..@system.nodes[server].log.commands.size {
    command = @system.nodes[server].log.commands[index]
    if @longest_log.get(index) is some(first) {
      if first != command { panic("two servers' logs disagree") }
      continue
    }

    @longest_log.push(command)

    // A proposal can't be taken back, since a write quorum may have accepted it. So a log can still
    // take a withdrawn command, but that's been counted already, and its client has gone on.
    if @withdrawn.swap_remove(command) { continue }

    offered_at = @waiting.swap_remove(command) else panic("a log has a command that nobody awaits")
    @outcome.commits.push(Commit { command, offered_at, at: @now })
    @outcome.write_messages = @write_messages
    @rest_client()
  }
}

// A client that's done with a command pauses, and then offers another unless its time is up.
fn Simulation.rest_client(edit self) {
  next_offer = @now + @scenario.pause
  if next_offer < @scenario.length {
    @schedule(next_offer, :offer)
  } else {
    @outcome.waiting_clients -= 1
  }
}
