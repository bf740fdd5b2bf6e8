// The rules that each server follows. A node has no clock or network of its own: it's told the
// time, and leaves what it wants to send in its outbox.
import random
import ./backlog { Backlog, Write }
import ./command_log { CommandLog }
import ./contacts { Canvass, Peers }
import ./formula { Server, satisfies }
import ./overlap { Quorums }
import ./paxos {
  Acceptance, Acceptor, Ballot, CampaignKind, Decision, Entry, Learner, Prepare, Promise, Proposal,
  Proposer, Slot, no_ballot,
}

// These count heartbeat periods. A server that hasn't heard from a leader for the first will
// support another's poll, and after a random time from one to two of the second, it starts its own.
const beats_before_doubt = 3
const beats_before_poll = 5

// A request that finds no quorum slows down to one try in this many heartbeat periods.
const beats_of_backoff = 2

pub type Message =
  | poll(started_at: Duration)  // asks whether the receiver has lost its leader too
  | support(started_at: Duration)
  | prepare(Prepare)
  | promise(Promise)
  | propose(Proposal)
  | accepted(Acceptance)
  | outbid(Ballot)  // refuses a request, since the sender knows of this higher ballot
  | heartbeat(Ballot)
  | alive(next_slot: Slot)  // answers a heartbeat, and says how far the sender's log goes
  | decisions(List<Decision>)

pub data Envelope { from: Server, to: Server, message: Message }

type Role = following | polling(Poll) | electing(Election) | leading(Leadership)

// Apart from the opening campaign, a server campaigns only once an election quorum agrees that the
// leader is gone. Otherwise it could depose a leader that can still write, at a time when no new
// one can be elected.
type Poll { started_at: Duration, supporters: Set<Server> = Set(), canvass: Canvass }

type Election { prepare: Prepare, canvass: Canvass }

type Leadership { next_slot: Slot, next_heartbeat: Duration, backlog: Backlog }

pub type Node {
  pub readonly id: Server,
  size: Size,
  pub readonly quorums: Quorums,
  heartbeat_period: Duration,
  pub readonly acceptor: Acceptor,
  pub readonly proposer: Proposer,
  pub readonly learner: Learner,
  pub readonly log: CommandLog = CommandLog(),
  peers: Peers,
  role: Role = :following,
  highest_ballot: Ballot = no_ballot,
  leader_heard_at: Duration? = none,
  election_deadline: Duration = 0s,
  outbox: Outbox,
  rng: random.Rng,
  pub readonly heard: ProofOnly<List<Message>> = proof_only([]),  // all that it has received
}
  // Its roles act in its own name, and use the formulas that were checked.
  claim @acceptor.id == @id and @proposer.ballot.owner == @id
  claim @proposer.election == @quorums.election and @learner.write == @quorums.write

  // Its roles are told only what it has really received.
  claim every proposal in @acceptor.accepted { @heard.has(:propose(proposal)) }
  claim every promise in @proposer.counted { @heard.has(:promise(promise)) }
  claim every acceptance in @learner.counted { @heard.has(:accepted(acceptance)) }
  claim every proposal in @learner.adopted {
    any message in @heard {
      message is :decisions(decisions) and decisions.has(Decision { proposal })
    }
  }

  // It sends only what its roles have really said.
  claim every envelope in @outbox.envelopes {
    has_said(envelope.message, @acceptor, @proposer, @learner)
  }
  claim if @role is :leading(leadership) {
    every proposal in leadership.backlog.added { @proposer.proposals.has(proposal) }
  }

  // It leads only while it holds promises that satisfy the election formula.
  claim if @role is :leading(_) { satisfies(@proposer.voters, @quorums.election) }

  // Its log has just what was decided, in the order of the slots.
  claim every slot, entry in @log.entries { @learner.decided.get(slot)?.entry == entry }

  // Nothing that it does, not even a restart, takes back a ballot, a promise, a vote or a decision.
  claim every method {
    @id == old @id
      and identical(@quorums, old @quorums)
      and @proposer.ballot >= old @proposer.ballot
      and @acceptor.promised >= old @acceptor.promised
      and (old @proposer.proposals).is_prefix_of(@proposer.proposals)
      and (old @acceptor.promises).is_prefix_of(@acceptor.promises)
      and (old @acceptor.accepted).is_prefix_of(@acceptor.accepted)
      and (every slot, proposal in old @learner.decided { @learner.decided.get(slot) == proposal })
      and (old @log.commands).is_prefix_of(@log.commands)
  }

  claim every method except [receive] { identical(@heard, old @heard) }

// Other kinds of message can't affect what's decided, so a node may send any of those.
pub spec fn has_said(
  message: Message,
  acceptor: Acceptor,
  proposer: Proposer,
  learner: Learner,
) -> Bool {
  match message {
    :promise(promise) => acceptor.promises.has(promise)
    :propose(proposal) => proposer.proposals.has(proposal)
    :accepted(acceptance) =>
      acceptance.from == acceptor.id and acceptor.accepted.has(acceptance.proposal)
    :decisions(decisions) => every decision in decisions {
      learner.decided.get(decision.proposal.slot) == decision.proposal
    }
    :poll(_) | :support(_) | :prepare(_) | :outbid(_) | :heartbeat(_) | :alive(_) => true
  }
}

type Outbox { from: Server, envelopes: List<Envelope> = [] }

fn Outbox.send(edit self, to: Server, take message: Message) {
  @envelopes.push(Envelope { from: @from, to, message })
}

fn Outbox.ask(edit self, canvass: Canvass, message: Message) {
  claim every envelope in @envelopes {
    (old @envelopes).has(envelope) or envelope.message == message
  }

  // The request goes to each awaited server, and to nobody else.
  claim (old @envelopes).is_prefix_of(@envelopes)
  claim every to: Server {
    @envelopes[old @envelopes.size..].has(Envelope { from: @from, to, message })
      == canvass.awaited.has(to)
  }

  for server in canvass.awaited.keys().sorted() { @send(server, message) }
}

// `round_trips` has the time from this server to each one and back.
pub fn Node.new(
  id: Server,
  quorums: Quorums,
  round_trips: [Duration],
  heartbeat_period: Duration,
  seed: u64,
) -> Node {
  claim result.id == id and identical(result.quorums, quorums) and result.heard.is_empty()

  var node = Node {
    id,
    size: round_trips.size,
    quorums,
    heartbeat_period,
    acceptor: Acceptor(id),
    proposer: Proposer(id, quorums.election),
    learner: Learner(quorums.write),
    peers: Peers(round_trips, max_backoff: heartbeat_period * beats_of_backoff),
    outbox: Outbox { from: id },
    rng: random.stream(seed, id),
  }

  node.restart(0s)
  node
}

// Forgets all that isn't on disk, which holds the acceptor, its own last ballot and the decisions.
pub fn Node.restart(edit self, now: Duration) {
  @follow(now)
  @highest_ballot = max(@acceptor.promised, @proposer.ballot)
  @leader_heard_at = none
  @peers.forget_silence()
}

pub fn Node.is_leading(self) -> Bool { @role is :leading(_) }

pub fn Node.take_outbox(edit self) -> List<Envelope> {
  claim every envelope in result { has_said(envelope.message, @acceptor, @proposer, @learner) }

  replace(edit @outbox.envelopes, [])
}

// Asks an election quorum to make this server the leader.
pub fn Node.campaign(edit self, kind: CampaignKind, now: Duration) {
  prepare = @proposer.campaign(kind, @highest_ballot, @log.next_slot)
  @highest_ballot = prepare.ballot
  canvass = @peers.canvass(@quorums.election, now)
  @outbox.ask(canvass, :prepare(prepare))
  @role = :electing(Election { prepare, canvass })
}

// Only a leader takes commands. A client has to offer its command again to each new leader.
pub fn Node.submit(edit self, command: Int, now: Duration) {
  if @log.has(command) { return }
  :leading(leadership) = edit @role else return
  slot = leadership.next_slot
  leadership.next_slot += 1
  @write(slot, :command(command), now)
}

pub fn Node.receive(edit self, from: Server, message: Message, now: Duration) {
  proved require if message is :promise(promise) { @proposer.can_be_sent(promise) }
  claim identical(@heard, old @heard + [message])

  @heard = proof_only(@heard + [message])
  @peers.heard_from(from)
  match message {
    :poll(started_at) => if @has_lost_leader(now) { @outbox.send(from, :support(started_at)) }
    :support(started_at) => @count_support(from, started_at, now)
    :prepare(prepare) => {
      @note_leader(prepare.ballot, now)
      promise = @acceptor.promise(prepare) else return @refuse(from)
      @outbox.send(from, :promise(promise))
    }
    :propose(proposal) => {
      @note_leader(proposal.ballot, now)
      acceptance = @acceptor.accept(proposal) else return @refuse(from)
      @outbox.send(from, :accepted(acceptance))
    }
    :promise(promise) => @count_promise(promise, now)
    :accepted(acceptance) => @count_acceptance(acceptance, now)
    :outbid(ballot) => @note_ballot(ballot, now)
    :heartbeat(ballot) => {
      @note_leader(ballot, now)
      if ballot < @highest_ballot { return @refuse(from) }
      @outbox.send(from, :alive(@log.next_slot))
    }
    :alive(next_slot) => @send_decisions(from, next_slot)
    :decisions(decisions) => for decision in decisions {
      @learner.adopt(decision)
      @finish(decision.proposal.slot, now)
    }
  }
}

// When `tick` next has to be called.
pub fn Node.deadline(self) -> Duration {
  match @role {
    :following => @election_deadline
    :polling(poll) => min(poll.canvass.deadline, @election_deadline)
    :electing(election) => election.canvass.deadline
    :leading(leadership) =>
      min(leadership.next_heartbeat, leadership.backlog.next_retry else leadership.next_heartbeat)
  }
}

// Does whatever is due.
pub fn Node.tick(edit self, now: Duration) {
  if @role is :following | :polling(_) and now >= @election_deadline { @start_poll(now) }
  match @role {
    :following => {}
    :polling(_) => @retry_poll(now)
    :electing(_) => @retry_election(now)
    :leading(_) => {
      @send_heartbeats(now)
      @retry_writes(now)
    }
  }
}

fn Node.retry_poll(edit self, now: Duration) {
  :polling(poll) = edit @role else panic("it's polling")
  if now < poll.canvass.deadline { return }
  @peers.widen(edit poll.canvass, @quorums.election, now)
  @outbox.ask(poll.canvass, :poll(poll.started_at))
}

fn Node.retry_election(edit self, now: Duration) {
  :electing(election) = edit @role else panic("it's campaigning")
  if now < election.canvass.deadline { return }
  @peers.widen(edit election.canvass, @quorums.election, now)
  @outbox.ask(election.canvass, :prepare(election.prepare))
}

fn Node.send_heartbeats(edit self, now: Duration) {
  :leading(leadership) = edit @role else panic("only a leader sends heartbeats")
  if now < leadership.next_heartbeat { return }
  leadership.next_heartbeat = now + @heartbeat_period
  for server in 0..@size {
    if server != @id { @outbox.send(server, :heartbeat(@proposer.ballot)) }
  }
}

fn Node.retry_writes(edit self, now: Duration) {
  :leading(leadership) = edit @role else panic("only a leader writes")
  due = leadership.backlog.retry(edit @peers, @quorums.write, @log.next_slot, now)
  for slot in due { @resend(slot) }
}

fn Node.resend(edit self, slot: Slot) {
  :leading(leadership) = edit @role else panic("only a leader writes")
  write = leadership.backlog.active.get(slot) else panic("only an active write is retried")
  @outbox.ask(write.canvass, :propose(write.proposal))
}

fn Node.refuse(edit self, server: Server) { @outbox.send(server, :outbid(@highest_ballot)) }

fn Node.note_ballot(edit self, ballot: Ballot, now: Duration) {
  if ballot <= @highest_ballot { return }
  @highest_ballot = ballot
  @follow(now)
}

// Gives way to another server that leads, or is about to, with the highest ballot.
fn Node.note_leader(edit self, ballot: Ballot, now: Duration) {
  if ballot < @highest_ballot or ballot.owner == @id { return }
  @highest_ballot = ballot
  @leader_heard_at = now
  @follow(now)
}

fn Node.follow(edit self, now: Duration) {
  @role = :following
  @proposer.resign()
  @learner.forget_tallies()
  @postpone_election(now)
}

fn Node.postpone_election(edit self, now: Duration) {
  timeout = @heartbeat_period * beats_before_poll
  @election_deadline = now + timeout + 1us * @rng.between(0, timeout.micros())
}

fn Node.has_lost_leader(self, now: Duration) -> Bool {
  if @role is :electing(_) | :leading(_) { return false }
  heard_at = @leader_heard_at else return true
  now - heard_at >= @heartbeat_period * beats_before_doubt
}

fn Node.start_poll(edit self, now: Duration) {
  @postpone_election(now)

  // A follower hears only from its leader, so what it knows of the others is out of date.
  @peers.forget_silence()
  canvass = @peers.canvass(@quorums.election, now)
  @outbox.ask(canvass, :poll(now))
  @role = :polling(Poll { started_at: now, canvass })
}

fn Node.count_support(edit self, from: Server, started_at: Duration, now: Duration) {
  :polling(poll) = edit @role else return
  if started_at != poll.started_at { return }
  poll.canvass.note_reply(from)
  poll.supporters.add(from)
  if @quorums.election.is_met_by(poll.supporters) { @campaign(:after_poll, now) }
}

fn Node.count_promise(edit self, promise: Promise, now: Duration) {
  proved require @heard.has(:promise(promise)) and @proposer.can_be_sent(promise)

  :electing(election) = edit @role else return
  if promise.prepare != election.prepare { return }
  election.canvass.note_reply(promise.from)
  @proposer.count(promise)
  if @proposer.phase == :elected { @lead(now) }
}

// Finishes each slot that an earlier leader may have started.
fn Node.lead(edit self, now: Duration) {
  proved require @proposer.phase == :elected

  first_slot = @proposer.first_slot
  next_slot = if @proposer.latest.keys().max() is some(last) { last + 1 } else { first_slot }
  @role =
    :leading(Leadership { next_slot, next_heartbeat: now, backlog: Backlog(@heartbeat_period) })
  for slot in first_slot..next_slot {
    if not @learner.decided.has(slot) { @write(slot, :no_op, now) }
  }
}

fn Node.write(edit self, slot: Slot, entry: Entry, now: Duration) {
  :leading(leadership) = edit @role else panic("only a leader writes")
  proposal = @proposer.propose(slot, entry) else panic("a leader is elected for its slots")
  canvass = @peers.canvass(@quorums.write, now)
  @outbox.ask(canvass, :propose(proposal))
  leadership.backlog.add(Write { proposal, canvass }, now)
}

fn Node.count_acceptance(edit self, acceptance: Acceptance, now: Duration) {
  proved require @heard.has(:accepted(acceptance))

  :leading(leadership) = edit @role else return
  is_awaited = leadership.backlog.note_reply(acceptance)
  if not is_awaited { return }
  @learner.count(acceptance)
  slot = acceptance.proposal.slot
  if @learner.decided.has(slot) { @finish(slot, now) }
}

fn Node.send_decisions(edit self, to: Server, first_slot: Slot) {
  var decisions = List<Decision>()
  for slot in first_slot..@log.next_slot {
    decisions.push(@learner.announce(slot) else panic("each slot in the log is decided"))
  }

  if not decisions.is_empty() { @outbox.send(to, :decisions(decisions)) }
}

// Stops writing to a slot that's been decided.
fn Node.finish(edit self, slot: Slot, now: Duration) {
  if edit @role is :leading(leadership) { leadership.backlog.note_decision(slot, now) }
  @extend_log()
}

// Commits each decided slot that has no gap before it.
fn Node.extend_log(edit self) {
  while @learner.decided.get(@log.next_slot) is some(proposal) { @log.apply(proposal.entry) }
}
