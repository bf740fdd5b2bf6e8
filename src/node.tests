import ./overlap
import ./shapes { any_column, any_row, set_of_bits }

// This is above any ballot that a test has used before it.
const rival = Ballot { round: 7, has_support: false, owner: 8 }

// Nine nodes on a grid, whose messages the test delivers by hand. Each row is a room. To choose a
// candidate without waiting for a poll, a test gives it an opening campaign.
type Bench { nodes: List<Node>, mail: List<Envelope> = [], now: Duration = 0s }

fn Bench.new() -> Bench {
  quorums = overlap.check(any_column(), any_row())
  Bench {
    nodes: List.filled_by(9, id => {
      Node(
        id,
        quorums,
        List.filled_by(9, to => 1ms * (to - id).abs()),
        heartbeat_period: 50ms,
        seed: 1,
      )
    }),
  }
}

fn Bench.collect(edit self) {
  for edit node in @nodes { @mail.append(node.take_outbox()) }
}

fn Bench.recipients(edit self) -> List<Server> {
  @collect()
  @mail.map(envelope => envelope.to)
}

// Delivers each message twice until none is left, and loses those for the servers in `deaf`.
fn Bench.settle(edit self, deaf: [Server] = []) {
  while not @recipients().is_empty() {
    envelope = @mail.remove(0)
    if deaf.has(envelope.to) { continue }
    for _ in 0..2 {
      @nodes[envelope.to].receive(envelope.from, envelope.message, @now)
    }
  }
}

fn Bench.wake(edit self, server: Server) {
  @now = @nodes[server].deadline()
  @nodes[server].tick(@now)
}

fn Bench.elect(edit self, server: Server, deaf: [Server] = []) {
  @nodes[server].campaign(:opening, @now)
  @settle(deaf)
  @wake(server)  // It sends its first heartbeats.
  @settle(deaf)
}

test "only the quickest quorum is contacted, for the election and for a write" {
  var bench = Bench()
  bench.nodes[0].campaign(:opening, 0s)
  expect bench.recipients() == [0, 3, 6]
  bench.settle()

  bench.nodes[0].submit(7, 0s)
  expect bench.recipients() == [0, 1, 2]
  bench.settle()
  expect bench.nodes[0].log.commands == [7]
}

test "an election widens when a promise goes missing" {
  var bench = Bench()
  bench.nodes[0].campaign(:opening, 0s)
  bench.settle(deaf: [3])
  expect not bench.nodes[0].is_leading()

  bench.wake(0)
  expect bench.recipients() == [1, 3, 4, 7]
  bench.settle(deaf: [3])
  expect bench.nodes[0].is_leading()
}

test "a write widens when a reply goes missing, and repeated replies don't make up for it" {
  var bench = Bench()
  bench.elect(0)
  bench.nodes[0].submit(7, 0s)
  bench.settle(deaf: [2])
  expect bench.nodes[0].log.commands == []

  bench.wake(0)
  expect bench.recipients() == [2, 3, 4, 5]
  bench.settle(deaf: [2])
  expect bench.nodes[0].log.commands == [7]
}

test "a new leader keeps what was written, and fills the gaps" {
  var bench = Bench()
  bench.elect(0)
  bench.nodes[0].submit(1, 0s)
  bench.settle()
  bench.nodes[0].submit(2, 0s)
  bench.settle(deaf: [0, 1, 2])
  bench.nodes[0].submit(3, 0s)
  bench.settle()
  expect bench.nodes[0].log.commands == [1]

  bench.elect(8)
  bench.nodes[8].submit(2, 0s)
  bench.settle()
  expect bench.nodes[8].log.commands == [1, 3, 2]
}

test "a leader that's been replaced commits nothing more, and steps down" {
  var bench = Bench()
  bench.elect(0)
  bench.elect(8, deaf: [0])
  expect bench.nodes[0].is_leading()

  bench.nodes[0].submit(7, 0s)
  bench.settle()
  expect bench.nodes[0].log.commands == [] and not bench.nodes[0].is_leading()
}

test "heartbeats bring every log up to date, and depose an old leader" {
  var bench = Bench()
  bench.elect(0)
  bench.elect(8, deaf: [0])
  for command in [1, 2] { bench.nodes[8].submit(command, bench.now) }
  bench.settle()
  expect bench.nodes[0].is_leading() and bench.nodes[0].log.commands == []

  while bench.now < 50ms { bench.wake(8) }
  bench.settle()
  expect not bench.nodes[0].is_leading()
  for node in bench.nodes { expect node.log.commands == [1, 2] }
}

test "a follower takes over once the leader has gone quiet" {
  var bench = Bench()
  bench.elect(0)
  bench.wake(4)
  expect 250ms <= bench.now <= 500ms
  bench.settle(deaf: [0])
  expect bench.nodes[4].is_leading()
}

test "a follower that alone has lost touch can't depose the leader" {
  var bench = Bench()
  bench.elect(0)
  while bench.now < bench.nodes[4].deadline() {
    bench.wake(0)
    bench.settle(deaf: [4])
  }

  bench.nodes[4].tick(bench.now)
  expect bench.recipients() == [1, 4, 7]
  bench.settle()
  expect bench.nodes[0].is_leading() and bench.nodes[4].role is :polling(_)
}

test "a restart ends a leadership, and keeps the promises, the votes and the log" {
  var bench = Bench()
  bench.elect(0)
  bench.nodes[0].submit(7, 0s)
  bench.settle()
  first_ballot = bench.nodes[0].proposer.ballot
  for edit node in bench.nodes { node.restart(0s) }
  expect not bench.nodes[0].is_leading() and bench.nodes[0].log.commands == [7]
  expect bench.nodes[3].acceptor.promised == first_ballot

  bench.elect(8)
  expect bench.nodes[8].log.commands == [7]
}

test "a server that restarts never uses a ballot again, even one that nobody heard of" {
  var bench = Bench()
  bench.nodes[0].campaign(:opening, 0s)
  first_ballot = bench.nodes[0].proposer.ballot
  bench.settle(deaf: [0, 3, 6])

  for _ in 0..each(1, 2) { bench.nodes[0].restart(0s) }
  expect bench.nodes[0].proposer.ballot == first_ballot

  bench.elect(0)
  expect bench.nodes[0].is_leading() and bench.nodes[0].proposer.ballot > first_ballot
}

fn Bench.answers(edit self, server: Server, from: Server, message: Message) -> List<Message> {
  @nodes[server].receive(from, message, @now)
  @nodes[server].take_outbox().map(envelope => envelope.message)
}

fn Bench.supports_a_poll(edit self, server: Server) -> Bool {
  @answers(server, 8, :poll(1ms)) == [:support(1ms)]
}

test "a follower supports a poll after three silent heartbeat periods, and a leader never does" {
  var bench = Bench()
  bench.elect(0)
  bench.now = 150ms - 1us
  expect not bench.supports_a_poll(4)

  bench.now = 150ms
  expect bench.supports_a_poll(4) and not bench.supports_a_poll(0)

  bench.nodes[4].campaign(:opening, bench.now)
  bench.collect()
  expect not bench.supports_a_poll(4)
}

test "a follower campaigns just when its supporters satisfy the election formula" {
  var bench = Bench()
  bench.wake(4)
  supporters = set_of_bits(each(0..512))
  for from in supporters { _ = bench.answers(4, from, :support(bench.now)) }
  expect (bench.nodes[4].role is :electing(_)) == any_column().is_met_by(supporters)
}

test "support for an earlier poll doesn't count" {
  var bench = Bench()
  bench.wake(4)
  bench.collect()
  for from in [1, 4, 7] {
    expect bench.answers(4, from, :support(bench.now - 1us)) == []
  }

  for from in [1, 1, 4] { expect bench.answers(4, from, :support(bench.now)) == [] }
  expect bench.answers(4, 7, :support(bench.now)).first() is some(:prepare(_))
}

test "a refusal deposes a leader only with a higher ballot, which its next campaign outbids" {
  var bench = Bench()
  bench.elect(0)
  for stale in [no_ballot, bench.nodes[0].proposer.ballot] {
    expect bench.answers(0, 3, :outbid(stale)) == [] and bench.nodes[0].is_leading()
  }

  expect bench.answers(0, 3, :outbid(rival)) == [] and not bench.nodes[0].is_leading()
  bench.nodes[0].campaign(:opening, 0s)
  expect bench.nodes[0].proposer.ballot > rival
}

test "a candidate refuses the old leader's heartbeat, even before it has its own promise" {
  var bench = Bench()
  bench.elect(0)
  bench.nodes[4].campaign(:opening, 0s)
  bench.collect()
  expect bench.answers(4, 0, :heartbeat(bench.nodes[0].proposer.ballot))
    == [:outbid(bench.nodes[4].proposer.ballot)]
}

test "a promise to an earlier campaign doesn't stop a request from going out again" {
  var bench = Bench()
  bench.nodes[0].campaign(:opening, 0s)
  earlier = Prepare { ballot: bench.nodes[0].proposer.ballot, first_slot: 0 }
  bench.nodes[0].campaign(:opening, 0s)
  bench.settle(deaf: [3])
  _ = bench.answers(0, 3, :promise(Promise { from: 3, prepare: earlier, votes: Map() }))

  bench.wake(0)
  expect bench.recipients() == [1, 3, 4, 7]
}

test "an acceptance of another proposal doesn't stop a write from going out again" {
  var bench = Bench()
  bench.elect(0)
  bench.nodes[0].submit(7, 0s)
  bench.settle(deaf: [2])
  proposal = Proposal { ballot: no_ballot, slot: 0, entry: :command(7) }
  _ = bench.answers(0, 2, :accepted(Acceptance { from: 2, proposal }))

  bench.wake(0)
  expect bench.recipients() == [2, 3, 4, 5] and bench.nodes[0].log.commands == []
}

test "each write widens at its own deadline" {
  var bench = Bench()
  bench.elect(0)
  for command in 0..3 { bench.nodes[0].submit(command, 1ms * command) }
  bench.settle(deaf: [2])

  for slot in 0..3 {
    bench.wake(0)
    expect bench.now == 4ms + 1ms * slot and bench.recipients() == [2, 3, 4, 5]
    expect bench.mail.all(mail => mail.message is :propose(proposal) and proposal.slot == slot)
    bench.settle(deaf: [2, 3])
  }
}

// Runs server 0 up to `end`, and returns the slot of each proposal that it sends to server 2.
fn Bench.retries_until(edit self, end: Duration, deaf: [Server]) -> List<Slot> {
  var slots = List<Slot>()
  @settle(deaf)
  while @nodes[0].deadline() < end {
    @wake(0)
    @collect()
    for mail in @mail {
      if mail.to == 2 and mail.message is :propose(proposal) { slots.push(proposal.slot) }
    }

    @settle(deaf)
  }

  @now = end
  slots
}

test "after 20 heartbeat periods of waiting, only the oldest write is retried until a decision" {
  var bench = Bench()
  bench.elect(0)

  // The time that it had nothing to write doesn't count.
  expect bench.retries_until(5s, deaf: []) == []
  for command in 0..3 { bench.nodes[0].submit(command, 5s) }
  _ = bench.retries_until(5.9s, deaf: [2, 3, 6])
  expect bench.retries_until(6s, deaf: [2, 3, 6]) == [0, 1, 2]
  expect bench.retries_until(6.3s, deaf: [2, 3, 6]) == [0, 0, 0]
  expect bench.retries_until(6.4s, deaf: []) == [0, 1, 2]
  expect bench.nodes[0].log.commands == [0, 1, 2]
}

test "a leader that can't write still widens a new write until it has asked everyone" {
  var bench = Bench()
  bench.elect(0)
  bench.nodes[0].submit(0, 0s)
  _ = bench.retries_until(2s, deaf: [2, 3, 6])

  // Server 3 is back for a moment, so its row is tried first.
  _ = bench.answers(0, 3, :alive(0))
  bench.nodes[0].submit(1, 2s)
  expect bench.recipients() == [3, 4, 5]
  expect bench.retries_until(3s, deaf: [2, 3, 6]).count(slot => slot == 1) == 1
}

test "a command that's in the log isn't written again" {
  var bench = Bench()
  bench.elect(0)
  bench.nodes[0].submit(7, 0s)
  bench.settle()
  bench.nodes[0].submit(7, 0s)
  expect bench.recipients() == []
}

// Server 0 leads, has found 3 silent, and has a write that 2 never answers.
fn troubled_bench() -> Bench {
  var bench = Bench()
  bench.nodes[0].campaign(:opening, 0s)
  bench.settle(deaf: [3])
  bench.wake(0)
  bench.settle(deaf: [3])
  bench.nodes[0].submit(7, bench.now)
  bench.settle(deaf: [2])
  bench
}

test "a restart forgets an election, a write's replies, and who was silent" {
  var bench = troubled_bench()
  expect bench.nodes[0].is_leading() and bench.nodes[0].learner.tallies.size == 1

  bench.nodes[0].restart(bench.now)
  expect bench.nodes[0].proposer.phase == :idle and bench.nodes[0].learner.tallies.is_empty()
  bench.nodes[0].campaign(:opening, bench.now)
  expect bench.recipients() == [0, 3, 6]
}

test "a restart forgets the leader, and any ballot that wasn't promised" {
  var bench = Bench()
  bench.elect(0)
  _ = bench.answers(3, 8, :heartbeat(rival))
  expect not bench.supports_a_poll(3)

  bench.nodes[3].restart(0s)
  expect bench.supports_a_poll(3)
  bench.nodes[3].campaign(:opening, 0s)
  expect bench.nodes[3].proposer.ballot == Ballot { round: 2, has_support: false, owner: 3 }
}

test "a poll starts with the quickest quorum, whoever was silent before" {
  var bench = troubled_bench()
  _ = bench.answers(0, 8, :outbid(rival))
  bench.wake(0)
  expect bench.recipients() == [0, 3, 6]
}
