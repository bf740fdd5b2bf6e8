// The proof that servers which follow paxos.stet never disagree about a slot of the log.
//
// A System holds the real roles of every server, and every message that has ever been sent. Its
// methods are the steps that can happen, in any order: a message may be delivered to anyone, many
// times or never, and any server may campaign, propose or restart at any moment.
import ./formula { Formula, Server, satisfies }
import ./overlap { Quorums, always_overlap }
import ./paxos {
  Acceptance, Acceptor, Ballot, Decision, Entry, Learner, Prepare, Promise, Proposal, Proposer,
  Slot, covers,
}

pub type System {
  quorums: Quorums,
  acceptors: List<Acceptor> = [],
  proposers: List<Proposer> = [],
  learners: List<Learner> = [],
  promises: List<Promise> = [],
  proposals: List<Proposal> = [],
  acceptances: List<Acceptance> = [],
  decisions: List<Decision> = [],
}
  // Acceptors vote only for real proposals, and remember their votes.
  claim every id, acceptor in @acceptors {
    acceptor.id == id and are_from(acceptor.votes, @proposals)
  }
  claim every acceptance in @acceptances { is_remembered(acceptance, @acceptors) }
  claim every acceptance in @acceptances { @proposals.has(acceptance.proposal) }

  // A promise hides no earlier vote, and stays true.
  claim every promise in @promises {
    are_from(promise.votes, @proposals)
      and vouches(
        promise.from, promise.prepare.ballot, promise.prepare.first_slot, promise.votes, @acceptors,
        @acceptances,
      )
  }

  // Each voter that a proposer counts has really promised, and none of its votes is overlooked.
  claim every id, proposer in @proposers {
    proposer.ballot.owner == id
      and proposer.election == @quorums.election
      and are_from(proposer.latest, @proposals)
  }
  claim every proposer in @proposers {
    every voter in proposer.voters {
      vouches(
        voter, proposer.ballot, proposer.first_slot, proposer.latest, @acceptors, @acceptances,
      )
    }
  }

  // A proposal never conflicts with one of its own ballot, or with a lower one that could be
  // chosen.
  claim every proposal in @proposals { is_known_to_its_owner(proposal, @proposers) }
  claim has_one_entry_per_ballot(@proposals)
  claim every proposal in @proposals { is_safe(proposal, @quorums.write, @acceptors, @acceptances) }

  // Nothing is decided unless servers that satisfy the write formula have really accepted it.
  claim every learner in @learners {
    learner.write == @quorums.write and has_true_tallies(learner.tallies, @acceptances)
  }
  claim every learner in @learners {
    are_from(learner.decided, @proposals)
      and every _, proposal in learner.decided { is_chosen(proposal, @quorums.write, @acceptances) }
  }
  claim every decision in @decisions {
    @proposals.has(decision.proposal) and is_chosen(decision.proposal, @quorums.write, @acceptances)
  }

// Two servers that have both decided a slot have the same entry in it.
pub proof fn servers_agree(system: System, first: Server, second: Server, slot: Slot) {
  require first < system.learners.size and second < system.learners.size
  claim if system.learners[first].decided.get(slot) is some(one)
      and system.learners[second].decided.get(slot) is some(other) {
    one.entry == other.entry
  }
}

pub fn System.new(take quorums: Quorums, size: Size) -> System {
  System {
    acceptors: List.filled_by(size, id => Acceptor(id)),
    proposers: List.filled_by(size, id => Proposer(id, quorums.election)),
    learners: List.filled_by(size, _ => Learner(quorums.write)),
    quorums,
  }
}

pub fn System.campaign(edit self, server: Server, rival: Ballot, first_slot: Slot) -> Prepare {
  @proposers[server].campaign(rival, first_slot)
}

// Any Prepare at all may arrive, so they aren't recorded.
pub fn System.deliver_prepare(edit self, to: Server, prepare: Prepare) {
  if @acceptors[to].promise(prepare) is some(promise) { @promises.push(promise) }
}

pub fn System.deliver_promise(edit self, to: Server, index: Size) {
  @proposers[to].count(@promises[index])
}

pub fn System.propose(edit self, server: Server, slot: Slot, wanted: Entry) {
  proposal = @proposers[server].propose(slot, wanted) else return
  @proposals.push(proposal)
}

pub fn System.deliver_proposal(edit self, to: Server, index: Size) {
  if @acceptors[to].accept(@proposals[index]) is some(acceptance) { @acceptances.push(acceptance) }
}

pub fn System.deliver_acceptance(edit self, to: Server, index: Size) {
  @learners[to].count(@acceptances[index])
}

pub fn System.announce(edit self, server: Server, slot: Slot) {
  if @learners[server].announce(slot) is some(decision) { @decisions.push(decision) }
}

pub fn System.deliver_decision(edit self, to: Server, index: Size) {
  @learners[to].adopt(@decisions[index])
}

// A server that restarts takes both of these steps.
pub fn System.resign(edit self, server: Server) { @proposers[server].resign() }

pub fn System.forget_tallies(edit self, server: Server) { @learners[server].forget_tallies() }

// Each of these was really proposed, for the slot that it's filed under.
spec fn are_from(votes: Map<Slot, Proposal>, proposals: [Proposal]) -> Bool {
  every slot, vote in votes { vote.slot == slot and proposals.has(vote) }
}

spec fn has_accepted(server: Server, proposal: Proposal, acceptances: [Acceptance]) -> Bool {
  acceptances.has(Acceptance { from: server, proposal })
}

spec fn is_remembered(acceptance: Acceptance, acceptors: [Acceptor]) -> Bool {
  acceptance.from < acceptors.size and covers(acceptors[acceptance.from].votes, acceptance.proposal)
}

// The server has promised `ballot`, and `votes` covers all that it accepted below that ballot.
spec fn vouches(
  server: Server,
  ballot: Ballot,
  first_slot: Slot,
  votes: Map<Slot, Proposal>,
  acceptors: [Acceptor],
  acceptances: [Acceptance],
) -> Bool {
  server < acceptors.size
    and acceptors[server].promised >= ballot
    and every acceptance in acceptances {
      if acceptance.from == server
          and acceptance.proposal.ballot < ballot
          and acceptance.proposal.slot >= first_slot {
        covers(votes, acceptance.proposal)
      }
    }
}

// The proposal's owner has either given up that ballot for good, or still holds the proposal.
spec fn is_known_to_its_owner(proposal: Proposal, proposers: [Proposer]) -> Bool {
  if proposal.ballot.owner >= proposers.size { return false }
  owner = proposers[proposal.ballot.owner]
  if proposal.ballot != owner.ballot { return proposal.ballot < owner.ballot }
  owner.phase == :idle or (owner.phase == :elected and owner.latest.get(proposal.slot) == proposal)
}

spec fn has_one_entry_per_ballot(proposals: [Proposal]) -> Bool {
  every one in proposals {
    every other in proposals {
      if one.slot == other.slot and one.ballot == other.ballot { one.entry == other.entry }
    }
  }
}

// The server hasn't accepted the proposal, and has promised that it never will.
spec fn has_ruled_out(
  server: Server,
  proposal: Proposal,
  acceptors: [Acceptor],
  acceptances: [Acceptance],
) -> Bool {
  server < acceptors.size
    and acceptors[server].promised > proposal.ballot
    and not has_accepted(server, proposal, acceptances)
}

spec fn is_doomed(
  proposal: Proposal,
  write: Formula,
  acceptors: [Acceptor],
  acceptances: [Acceptance],
) -> Bool {
  every writers: Set<Server> {
    if satisfies(writers, write) {
      any server in writers { has_ruled_out(server, proposal, acceptors, acceptances) }
    }
  }
}

// No other entry has been chosen for the slot at a lower ballot, and none ever can be.
spec fn is_safe(
  proposal: Proposal,
  write: Formula,
  acceptors: [Acceptor],
  acceptances: [Acceptance],
) -> Bool {
  every rival: Proposal {
    if rival.slot == proposal.slot
        and rival.ballot < proposal.ballot
        and rival.entry != proposal.entry {
      is_doomed(rival, write, acceptors, acceptances)
    }
  }
}

spec fn has_true_tallies(tallies: Map<Proposal, Set<Server>>, acceptances: [Acceptance]) -> Bool {
  every proposal, writers in tallies {
    every server in writers { has_accepted(server, proposal, acceptances) }
  }
}

// A write quorum has accepted the proposal.
spec fn is_chosen(proposal: Proposal, write: Formula, acceptances: [Acceptance]) -> Bool {
  any writers: Set<Server> {
    satisfies(writers, write)
      and every server in writers { has_accepted(server, proposal, acceptances) }
  }
}
