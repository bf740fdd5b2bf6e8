// The three roles of Paxos, for a log of many slots, with separate election and write quorums.
//
// These are the rules that safety rests on. They know nothing of time or of whom to contact, so
// they hold however their messages are lost, repeated or delayed.
//
// Each role keeps a history of what it has been told and what it has said. Only proofs can read
// those, so they take no memory.
import ./formula { Formula, Server, more_servers_still_satisfy, satisfies }

// A position in the log, counted from 0.
pub type Slot = Size

// A new leader puts `no_op` in each gap that the old one left.
pub type Entry = command(Int) | no_op

// A run starts with the `opening` campaign of its first leader, which has nobody to replace and so
// holds no poll. Every other campaign comes after a poll that an election quorum supported.
pub type CampaignKind = opening | after_poll

// One attempt to lead. Ballots rank by their fields, so these have to stay in this order.
pub data Ballot {
  round: Size,
  has_support: Bool,  // whether its campaign came after a poll, which ranks it higher
  owner: Server,      // breaks ties, so that no two servers ever use the same ballot
}

pub Ballot is Ordered

// Whoever owns it, the opening campaign ranks below the rest of its round. Otherwise it could
// unseat a leader that was elected without ever hearing of it.
pub proof fn support_outranks_the_owner(opening: Ballot, polled: Ballot) {
  require opening.round == polled.round and not opening.has_support and polled.has_support
  claim opening < polled
}

pub const no_ballot = Ballot { round: 0, has_support: false, owner: 0 }

// Asks for a promise to accept nothing below `ballot`, and for the votes from `first_slot` on.
pub data Prepare { ballot: Ballot, first_slot: Slot }
pub data Promise { from: Server, prepare: Prepare, votes: Map<Slot, Proposal> }
pub data Proposal { ballot: Ballot, slot: Slot, entry: Entry }
pub data Acceptance { from: Server, proposal: Proposal }

// News that a write quorum has accepted a proposal.
pub data Decision { proposal: Proposal }

// All of an acceptor has to survive a restart.
pub type Acceptor {
  pub readonly id: Server,
  pub readonly promised: Ballot = no_ballot,
  pub readonly votes: Map<Slot, Proposal> = Map(),  // the latest that it accepted in each slot
  pub readonly accepted: ProofOnly<List<Proposal>> = proof_only([]),
  pub readonly promises: ProofOnly<List<Promise>> = proof_only([]),
}
  claim every slot, vote in @votes { vote.slot == slot and vote.ballot <= @promised }

  // It remembers its votes, and makes none up.
  claim are_from(@votes, @accepted) and every proposal in @accepted { covers(@votes, proposal) }

  // A promise hides no earlier vote, and stays true.
  claim every promise in @promises {
    promise.from == @id and promise.prepare.ballot <= @promised and is_true(promise, @accepted)
  }

// Each of these votes is one of the proposals, and is filed under its own slot.
pub spec fn are_from(votes: Map<Slot, Proposal>, proposals: [Proposal]) -> Bool {
  every slot, vote in votes { vote.slot == slot and proposals.has(vote) }
}

// The promise reports real votes, and covers all that was ever accepted below its ballot.
pub spec fn is_true(promise: Promise, accepted: [Proposal]) -> Bool {
  are_from(promise.votes, accepted)
    and (every _, vote in promise.votes { vote.ballot <= promise.prepare.ballot })
    and every proposal in accepted {
      if proposal.ballot < promise.prepare.ballot and proposal.slot >= promise.prepare.first_slot {
        covers(promise.votes, proposal)
      }
    }
}

pub fn Acceptor.new(id: Server) -> Acceptor { Acceptor { id } }

// Returns none if a higher ballot has been promised.
pub fn Acceptor.promise(edit self, prepare: Prepare) -> Promise? {
  claim (result is none) == (prepare.ballot < old @promised)

  if prepare.ballot < @promised { return none }
  @promised = prepare.ballot
  promise = Promise {
    from: @id,
    prepare,
    votes: @votes.filter((slot, _) => slot >= prepare.first_slot),
  }

  @promises = proof_only(@promises + [promise])
  promise
}

// Returns none if a higher ballot has been promised.
pub fn Acceptor.accept(edit self, proposal: Proposal) -> Acceptance? {
  claim (result is none) == (proposal.ballot < old @promised)

  if proposal.ballot < @promised { return none }
  @promised = proposal.ballot
  @votes[proposal.slot] = proposal
  @accepted = proof_only(@accepted + [proposal])
  Acceptance { from: @id, proposal }
}

pub type Phase = idle | electing | elected

// Only the ballot has to survive a restart, so that it's never used again.
pub type Proposer {
  pub readonly election: Formula,
  pub readonly ballot: Ballot,
  pub readonly phase: Phase = :idle,
  pub readonly first_slot: Slot = 0,
  pub readonly voters: Set<Server> = Set(),

  // The proposal with the highest ballot in each slot, among the voters' and its own.
  pub readonly latest: Map<Slot, Proposal> = Map(),
  pub readonly counted: ProofOnly<List<Promise>> = proof_only([]),
  pub readonly proposals: ProofOnly<List<Proposal>> = proof_only([]),
}
  // Nobody is elected without promises that satisfy the election formula.
  claim if @phase == :elected { satisfies(@voters, @election) }

  // Each voter has really promised, and none of its votes is overlooked.
  claim every voter in @voters {
    any promise in @counted {
      promise.from == voter
        and promise.prepare == Prepare { ballot: @ballot, first_slot: @first_slot }
        and every slot, vote in promise.votes { vote.slot == slot and covers(@latest, vote) }
    }
  }
  claim every slot, vote in @latest {
    vote.slot == slot
      and if vote.ballot < @ballot {
        is_reported(vote, @counted)
      } else {
        vote.ballot == @ballot and @proposals.has(vote)
      }
  }

  // It proposes under its own ballots, and never returns to one that it has given up.
  claim every proposal in @proposals {
    proposal.ballot.owner == @ballot.owner
      and (proposal.ballot < @ballot
        or (proposal.ballot == @ballot
          and (@phase == :idle or (@phase == :elected and @latest.get(proposal.slot) == proposal))))
  }

  // It never proposes two entries for a slot under one ballot.
  claim every one in @proposals {
    every other in @proposals {
      if one.slot == other.slot and one.ballot == other.ballot { one.entry == other.entry }
    }
  }

  claim every proposal in @proposals { is_justified(proposal, @election, @counted) }

pub spec fn is_reported(vote: Proposal, promises: [Promise]) -> Bool {
  any promise in promises { promise.votes.get(vote.slot) == vote }
}

// An election quorum promised the proposal's ballot, and the proposal respects all their votes.
pub spec fn is_justified(proposal: Proposal, election: Formula, promises: [Promise]) -> Bool {
  any voters: Set<Server> {
    satisfies(voters, election)
      and every voter in voters { is_backed_by(proposal, voter, promises) }
  }
}

pub spec fn is_backed_by(proposal: Proposal, voter: Server, promises: [Promise]) -> Bool {
  any promise in promises {
    promise.from == voter
      and promise.prepare.ballot == proposal.ballot
      and promise.prepare.first_slot <= proposal.slot
      and if promise.votes.get(proposal.slot) is some(vote) {
        follows_a_vote_since(proposal, vote.ballot, promises)
      }
  }
}

// The proposal has the entry of an earlier vote in its slot, whose ballot is at least `ballot`.
pub spec fn follows_a_vote_since(proposal: Proposal, ballot: Ballot, promises: [Promise]) -> Bool {
  any vote: Proposal {
    is_reported(vote, promises)
      and vote.slot == proposal.slot
      and vote.entry == proposal.entry
      and ballot <= vote.ballot < proposal.ballot
  }
}

pub fn Proposer.new(id: Server, take election: Formula) -> Proposer {
  Proposer { election, ballot: Ballot { ..no_ballot, owner: id } }
}

// Starts an election for the slots from `first_slot` on, with a new ballot that's above `rival`.
pub fn Proposer.campaign(
  edit self,
  kind: CampaignKind,
  rival: Ballot,
  first_slot: Slot,
) -> Prepare {
  claim result.ballot > rival and result.ballot > old @ballot
  claim @voters.is_empty()

  @resign()
  @ballot.round = max(@ballot.round, rival.round) + 1
  @ballot.has_support = kind == :after_poll
  @phase = :electing
  @first_slot = first_slot
  Prepare { ballot: @ballot, first_slot }
}

pub fn Proposer.resign(edit self) {
  @phase = :idle
  @voters.clear()
  @latest.clear()
}

pub fn Proposer.is_waiting_for(self, prepare: Prepare) -> Bool {
  @phase == :electing and prepare.ballot == @ballot and prepare.first_slot == @first_slot
}

// A promise that it's waiting for can only have earlier votes, since it hasn't proposed anything
// yet.
pub spec fn Proposer.can_be_sent(self, promise: Promise) -> Bool {
  if @is_waiting_for(promise.prepare) {
    every slot, vote in promise.votes { vote.slot == slot and vote.ballot < @ballot }
  }
}

pub fn Proposer.count(edit self, promise: Promise) {
  proved require @can_be_sent(promise)

  // A promise adds its sender and nobody else, so a repeat adds nobody.
  claim every server: Server {
    @voters.has(server)
      == ((old @voters).has(server)
        or (server == promise.from and (old self).is_waiting_for(promise.prepare)))
  }

  claim if (old self).is_waiting_for(promise.prepare) {
    (@phase == :elected) == satisfies(@voters, @election)
  }

  if not @is_waiting_for(promise.prepare) { return }
  keep_latest(edit @latest, promise.votes)
  @voters.add(promise.from)
  @counted = proof_only(@counted + [promise])
  if @election.is_met_by(@voters) { @phase = :elected }
}

// Whether `votes` has a proposal for this one's slot, with a ballot that's at least as high.
pub spec fn covers(votes: Map<Slot, Proposal>, proposal: Proposal) -> Bool {
  votes.get(proposal.slot) is some(vote) and vote.ballot >= proposal.ballot
}

fn keep_latest(edit latest: Map<Slot, Proposal>, votes: Map<Slot, Proposal>) {
  claim every slot, vote in latest { (old latest).get(slot) == vote or votes.get(slot) == vote }
  claim every proposal: Proposal {
    if covers(old latest, proposal) or covers(votes, proposal) { covers(latest, proposal) }
  }

  for slot, vote in votes {
    invariant every done, merged in votes {
      _rest.has(done) or (latest.get(done) is some(kept) and kept.ballot >= merged.ballot)
    }

    if latest.get(slot) is some(known) and known.ballot >= vote.ballot { continue }
    latest[slot] = vote
  }
}

// Proposes `wanted`, unless the slot may already have been decided, in which case it proposes that
// entry again. Returns none if it hasn't been elected for this slot.
pub fn Proposer.propose(edit self, slot: Slot, wanted: Entry) -> Proposal? {
  claim (result is not none) == (@phase == :elected and slot >= @first_slot)

  if @phase != :elected or slot < @first_slot { return none }
  proposal = Proposal { ballot: @ballot, slot, entry: @latest.get(slot)?.entry else wanted }

  // Either it has made this very proposal before, or `latest` has its voters' latest vote, if any.
  prove is_justified(proposal, @election, @counted) by {
    if @latest.get(slot) is some(known) and known.ballot == @ballot {
      prove @proposals.has(proposal)
    }
  }

  @latest[slot] = proposal
  @proposals = proof_only(@proposals + [proposal])
  proposal
}

// Only the decisions survive a restart.
pub type Learner {
  pub readonly write: Formula,
  pub readonly tallies: Map<Proposal, Set<Server>> = Map(),  // who has accepted what
  pub readonly decided: Map<Slot, Proposal> = Map(),
  pub readonly counted: ProofOnly<List<Acceptance>> = proof_only([]),
  pub readonly adopted: ProofOnly<List<Proposal>> = proof_only([]),
}
  claim every proposal, writers in @tallies {
    every from in writers { @counted.has(Acceptance { from, proposal }) }
  }

  // It decides only what a write quorum has accepted, or what it's told that another has decided.
  claim every slot, proposal in @decided {
    proposal.slot == slot
      and (@adopted.has(proposal) or has_write_quorum(proposal, @write, @counted))
  }

  // A decision is never changed or forgotten.
  claim every method {
    every slot, proposal in old @decided { @decided.get(slot) == proposal }
  }

pub spec fn has_write_quorum(
  proposal: Proposal,
  write: Formula,
  acceptances: [Acceptance],
) -> Bool {
  (any acceptance in acceptances { acceptance.proposal == proposal }) and any writers: Set<Server> {
    satisfies(writers, write)
      and every from in writers { acceptances.has(Acceptance { from, proposal }) }
  }
}

pub fn Learner.new(take write: Formula) -> Learner { Learner { write } }

pub fn Learner.count(edit self, acceptance: Acceptance) {
  // An open slot is decided just when the sender and the earlier senders satisfy the write formula.
  claim every senders: Set<Server> {
    if (old self).is_tally_with(acceptance, senders)
        and not (old @decided).has(acceptance.proposal.slot) {
      @decided.has(acceptance.proposal.slot) == satisfies(senders, @write)
    }
  }

  proposal = acceptance.proposal
  if @decided.has(proposal.slot) { return }

  var writers = @tallies.swap_remove(proposal) else Set()
  writers.add(acceptance.from)
  @counted = proof_only(@counted + [acceptance])
  prove every same: Set<Server> {
    if (old self).is_tally_with(acceptance, same) {
      satisfies(same, @write) == satisfies(writers, @write)
    }
  } by {
    more_servers_still_satisfy(same, writers, @write)
  }

  if @write.is_met_by(writers) {
    @decided[proposal.slot] = proposal
  } else {
    @tallies[proposal] = writers
  }
}

spec fn Learner.is_tally_with(self, acceptance: Acceptance, senders: Set<Server>) -> Bool {
  every server: Server {
    senders.has(server)
      == (server == acceptance.from
        or (@tallies.get(acceptance.proposal) is some(earlier) and earlier.has(server)))
  }
}

pub fn Learner.forget_tallies(edit self) { @tallies.clear() }

pub fn Learner.announce(self, slot: Slot) -> Decision? {
  Decision { proposal: try @decided.get(slot) }
}

pub fn Learner.adopt(edit self, decision: Decision) {
  slot = decision.proposal.slot
  @adopted = proof_only(@adopted + [decision.proposal])
  if not @decided.has(slot) { @decided[slot] = decision.proposal }
}
