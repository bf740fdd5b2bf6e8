// The nodes of a cluster, with the proof that they never disagree about the log.
//
// A System holds the real node of every server, and the simulation drives them only through it. A
// node may act at any moment, and a message that has been sent may be received by anyone, many
// times or never.
import ./command_log { more_entries_only_add_commands }
import ./formula { Formula, Server, satisfies }
import ./node { Envelope, Message, Node, has_said }
import ./overlap { Quorums }
import ./paxos { Promise, Proposal, Slot, is_backed_by, is_reported, is_true }

pub type System {
  quorums: Quorums,
  pub readonly nodes: List<Node>,
  pub readonly sent: ProofOnly<List<Envelope>> = proof_only([]),
}
  claim every id, node in @nodes { node.id == id and identical(node.quorums, @quorums) }

  // No message is made up, by a node or on its way.
  claim every envelope in @sent { is_genuine(envelope.message, @quorums.write, @nodes) }
  claim every node in @nodes {
    every message in node.heard { is_genuine(message, @quorums.write, @nodes) }
  }

  // A command that's in a log stays there, in the same place.
  claim every method {
    @nodes.size == old @nodes.size
      and every id, node in old @nodes { node.log.commands.is_prefix_of(@nodes[id].log.commands) }
  }

// All that can happen to a node.
pub type Stimulus = opening_campaign | submit(Int) | receive(Envelope) | tick | restart

// `round_trips` has the time from each server to each one and back.
pub fn System.new(
  quorums: Quorums,
  round_trips: [List<Duration>],
  heartbeat_period: Duration,
  seed: u64,
) -> System {
  nodes = List.filled_by(
    round_trips.size,
    id => Node(id, quorums, round_trips[id], heartbeat_period, seed),
  )
  System { quorums, nodes }
}

pub spec fn System.allows(self, stimulus: Stimulus) -> Bool {
  if stimulus is :receive(envelope) { @sent.has(envelope) }
}

pub fn System.act(edit self, server: Server, stimulus: Stimulus, now: Duration) {
  proved require @allows(stimulus)
  claim identical(@sent, old @sent)

  spec before = @nodes
  match stimulus {
    :opening_campaign => @nodes[server].campaign(:opening, now)
    :submit(command) => @nodes[server].submit(command, now)
    :receive(envelope) => {
      proof is_safe_to_receive(self, server, envelope.message)
      @nodes[server].receive(envelope.from, envelope.message, now)
    }
    :tick => @nodes[server].tick(now)
    :restart => @nodes[server].restart(now)
  }

  proof messages_stay_genuine(before, @nodes, @quorums.write)
}

pub fn System.take_outbox(edit self, server: Server) -> List<Envelope> {
  claim identical(@sent, old @sent + result)

  spec before = @nodes
  proof what_is_said_is_genuine(self, server)
  envelopes = @nodes[server].take_outbox()
  @sent = proof_only(@sent + envelopes)
  proof messages_stay_genuine(before, @nodes, @quorums.write)
  envelopes
}

// Of any two servers' logs, one is the start of the other.
pub proof fn logs_agree(system: System, first: Server, second: Server) {
  require first < system.nodes.size and second < system.nodes.size
  claim system.nodes[first].log.commands.is_prefix_of(system.nodes[second].log.commands)
    or system.nodes[second].log.commands.is_prefix_of(system.nodes[first].log.commands)

  one = system.nodes[first].log.entries
  other = system.nodes[second].log.entries
  prove every slot in 0..min(one.size, other.size) { one[slot] == other[slot] } by {
    servers_agree(system, first, second, slot)
  }

  if one.size <= other.size {
    more_entries_only_add_commands(one, other)
  } else {
    more_entries_only_add_commands(other, one)
  }
}

// Two servers that have both decided a slot have the same entry in it.
pub proof fn servers_agree(system: System, first: Server, second: Server, slot: Slot) {
  require first < system.nodes.size and second < system.nodes.size
  claim if system.nodes[first].learner.decided.get(slot) is some(one)
      and system.nodes[second].learner.decided.get(slot) is some(other) {
    one.entry == other.entry
  }

  // Both decisions were chosen, so the later one has kept the earlier one's entry.
  decisions_have_a_write_quorum(system, first)
  decisions_have_a_write_quorum(system, second)
  if system.nodes[first].learner.decided.get(slot) is some(one)
      and system.nodes[second].learner.decided.get(slot) is some(other) {
    if one.ballot <= other.ballot {
      a_chosen_entry_is_kept(system, one, other)
    } else {
      a_chosen_entry_is_kept(system, other, one)
    }
  }
}

// Nothing is decided unless servers that satisfy the write formula have really accepted it.
pub proof fn decisions_have_a_write_quorum(system: System, server: Server) {
  require server < system.nodes.size
  claim every _, proposal in system.nodes[server].learner.decided {
    is_chosen(proposal, system.quorums.write, system.nodes)
  }
}

// Nobody leads unless servers that satisfy the election formula have really promised its ballot.
pub proof fn leaders_have_an_election_quorum(system: System, server: Server) {
  require server < system.nodes.size and system.nodes[server].is_leading()
  claim satisfies(system.nodes[server].proposer.voters, system.quorums.election)
  claim every voter in system.nodes[server].proposer.voters {
    voter < system.nodes.size and any promise in system.nodes[voter].acceptor.promises {
      promise.prepare.ballot == system.nodes[server].proposer.ballot
    }
  }
}

// The heart of Paxos. The later proposal's election quorum shares a server with the chosen one's
// write quorum, so the proposal follows a vote that's at least as late as the chosen one.
proof fn a_chosen_entry_is_kept(system: System, chosen: Proposal, later: Proposal) {
  require is_chosen(chosen, system.quorums.write, system.nodes)
    and was_proposed(later, system.nodes)
  require later.slot == chosen.slot and later.ballot >= chosen.ballot
  claim later.entry == chosen.entry
  decreases (later.ballot.round, if later.ballot.has_support { 1 } else { 0 }, later.ballot.owner)

  if later.ballot > chosen.ballot {
    promises = system.nodes[later.ballot.owner].proposer.counted
    counted_promises_are_true(system, later.ballot.owner)
    prove every vote: Proposal {
      if is_reported(vote, promises)
          and vote.slot == chosen.slot
          and chosen.ballot <= vote.ballot < later.ballot {
        vote.entry == chosen.entry
      }
    } by {
      prove was_proposed(vote, system.nodes)
      a_chosen_entry_is_kept(system, chosen, vote)
    }

    prove every voter: Server {
      if has_accepted(voter, chosen, system.nodes) and is_backed_by(later, voter, promises) {
        later.entry == chosen.entry
      }
    }
  }
}

proof fn counted_promises_are_true(system: System, server: Server) {
  require server < system.nodes.size
  claim every promise in system.nodes[server].proposer.counted {
    promise.from < system.nodes.size
      and is_true(promise, system.nodes[promise.from].acceptor.accepted)
  }

  claim every vote: Proposal {
    if is_reported(vote, system.nodes[server].proposer.counted) { was_proposed(vote, system.nodes) }
  }

  prove every promise in system.nodes[server].proposer.counted {
    is_genuine(:promise(promise), system.quorums.write, system.nodes)
  }

  prove every node in system.nodes {
    every proposal in node.acceptor.accepted { was_proposed(proposal, system.nodes) }
  }
}

proof fn is_safe_to_receive(system: System, server: Server, message: Message) {
  require is_genuine(message, system.quorums.write, system.nodes)
  claim if server < system.nodes.size and message is :promise(promise) {
    system.nodes[server].proposer.can_be_sent(promise)
  }

  if message is :promise(promise) {
    prove every _, vote in promise.votes { was_proposed(vote, system.nodes) }
  }
}

proof fn what_is_said_is_genuine(system: System, server: Server) {
  claim every message: Message {
    if system.nodes.get(server) is some(node)
        and has_said(message, node.acceptor, node.proposer, node.learner) {
      is_genuine(message, system.quorums.write, system.nodes)
    }
  }

  if server < system.nodes.size { decisions_have_a_write_quorum(system, server) }
}

proof fn messages_stay_genuine(before: [Node], after: [Node], write: Formula) {
  require before.size == after.size
  require every id, node in before {
    node.proposer.proposals.is_prefix_of(after[id].proposer.proposals)
      and node.acceptor.promises.is_prefix_of(after[id].acceptor.promises)
      and node.acceptor.accepted.is_prefix_of(after[id].acceptor.accepted)
  }

  claim every message: Message {
    if is_genuine(message, write, before) { is_genuine(message, write, after) }
  }

  prove every proposal: Proposal {
    if is_chosen(proposal, write, before) { is_chosen(proposal, write, after) }
  }
}

spec fn is_genuine(message: Message, write: Formula, nodes: [Node]) -> Bool {
  match message {
    :promise(promise) =>
      promise.from < nodes.size and nodes[promise.from].acceptor.promises.has(promise)
    :propose(proposal) => was_proposed(proposal, nodes)
    :accepted(acceptance) => has_accepted(acceptance.from, acceptance.proposal, nodes)
    :decisions(decisions) => every decision in decisions {
      is_chosen(decision.proposal, write, nodes)
    }
    :poll(_) | :support(_) | :prepare(_) | :outbid(_) | :heartbeat(_) | :alive(_) => true
  }
}

spec fn was_proposed(proposal: Proposal, nodes: [Node]) -> Bool {
  proposal.ballot.owner < nodes.size
    and nodes[proposal.ballot.owner].proposer.proposals.has(proposal)
}

spec fn has_accepted(server: Server, proposal: Proposal, nodes: [Node]) -> Bool {
  server < nodes.size and nodes[server].acceptor.accepted.has(proposal)
}

// A write quorum has accepted the proposal.
spec fn is_chosen(proposal: Proposal, write: Formula, nodes: [Node]) -> Bool {
  was_proposed(proposal, nodes) and any writers: Set<Server> {
    satisfies(writers, write) and every server in writers { has_accepted(server, proposal, nodes) }
  }
}
