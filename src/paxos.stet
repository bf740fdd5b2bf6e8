// The three roles of Paxos, for a log of many slots, with separate election and write quorums.
//
// These are the rules that safety rests on. They know nothing of time or of whom to contact, so
// they hold however their messages are lost, repeated or delayed.
import ./formula { Formula, Server, more_servers_still_satisfy, satisfies }

// A position in the log, counted from 0.
pub type Slot = Size

// A new leader puts `no_op` in each gap that the old one left.
pub type Entry = command(Int) | no_op

// One attempt to lead. The owner breaks ties, so no two servers ever use the same ballot.
pub data Ballot { round: Size, owner: Server }

pub Ballot is Ordered

pub const no_ballot = Ballot { round: 0, owner: 0 }

// Asks for a promise to accept nothing below `ballot`, and for the votes from `first_slot` on.
pub data Prepare { ballot: Ballot, first_slot: Slot }
pub data Promise { from: Server, prepare: Prepare, votes: Map<Slot, Proposal> }
pub data Proposal { ballot: Ballot, slot: Slot, entry: Entry }
pub data Acceptance { from: Server, proposal: Proposal }

// News that a write quorum has accepted a proposal.
pub data Decision { proposal: Proposal }

// All of an acceptor has to survive a restart.
pub type Acceptor {
  pub readonly id: Server,
  pub readonly promised: Ballot = no_ballot,
  pub readonly votes: Map<Slot, Proposal> = Map(),  // the latest that it accepted in each slot
}
  claim every slot, vote in @votes { vote.slot == slot and vote.ballot <= @promised }

pub fn Acceptor.new(id: Server) -> Acceptor { Acceptor { id } }

// Returns none if a higher ballot has been promised.
pub fn Acceptor.promise(edit self, prepare: Prepare) -> Promise? {
  claim (result is none) == (prepare.ballot < old @promised)

  if prepare.ballot < @promised { return none }
  @promised = prepare.ballot
  Promise { from: @id, prepare, votes: @votes.filter((slot, _) => slot >= prepare.first_slot) }
}

// Returns none if a higher ballot has been promised.
pub fn Acceptor.accept(edit self, proposal: Proposal) -> Acceptance? {
  claim (result is none) == (proposal.ballot < old @promised)

  if proposal.ballot < @promised { return none }
  @promised = proposal.ballot
  @votes[proposal.slot] = proposal
  Acceptance { from: @id, proposal }
}

pub type Phase = idle | electing | elected

// Only the ballot has to survive a restart, so that it's never used again.
pub type Proposer {
  pub readonly election: Formula,
  pub readonly ballot: Ballot,
  pub readonly phase: Phase = :idle,
  pub readonly first_slot: Slot = 0,
  pub readonly voters: Set<Server> = Set(),

  // The proposal with the highest ballot in each slot, among the voters' and its own.
  pub readonly latest: Map<Slot, Proposal> = Map(),
}
  // Nobody is elected without promises that satisfy the election formula.
  claim if @phase == :elected { satisfies(@voters, @election) }

pub fn Proposer.new(id: Server, take election: Formula) -> Proposer {
  Proposer { election, ballot: Ballot { round: 0, owner: id } }
}

// Starts an election for the slots from `first_slot` on, with a new ballot that's above `rival`.
pub fn Proposer.campaign(edit self, rival: Ballot, first_slot: Slot) -> Prepare {
  claim result.ballot > rival and result.ballot > old @ballot
  claim @voters.is_empty()

  @resign()
  @ballot.round = max(@ballot.round, rival.round) + 1
  @phase = :electing
  @first_slot = first_slot
  Prepare { ballot: @ballot, first_slot }
}

pub fn Proposer.resign(edit self) {
  @phase = :idle
  @voters.clear()
  @latest.clear()
}

pub fn Proposer.is_waiting_for(self, prepare: Prepare) -> Bool {
  @phase == :electing and prepare.ballot == @ballot and prepare.first_slot == @first_slot
}

pub fn Proposer.count(edit self, promise: Promise) {
  // A promise adds its sender and nobody else, so a repeat adds nobody.
  claim every server: Server {
    @voters.has(server)
      == ((old @voters).has(server)
        or (server == promise.from and (old self).is_waiting_for(promise.prepare)))
  }

  claim if (old self).is_waiting_for(promise.prepare) {
    (@phase == :elected) == satisfies(@voters, @election)
  }

  if not @is_waiting_for(promise.prepare) { return }
  keep_latest(edit @latest, promise.votes)
  @voters.add(promise.from)
  if @election.is_met_by(@voters) { @phase = :elected }
}

// Whether `votes` has a proposal for this one's slot, with a ballot that's at least as high.
pub spec fn covers(votes: Map<Slot, Proposal>, proposal: Proposal) -> Bool {
  votes.get(proposal.slot) is some(vote) and vote.ballot >= proposal.ballot
}

fn keep_latest(edit latest: Map<Slot, Proposal>, votes: Map<Slot, Proposal>) {
  claim every slot, vote in latest { (old latest).get(slot) == vote or votes.get(slot) == vote }
  claim every proposal: Proposal {
    if covers(old latest, proposal) or covers(votes, proposal) { covers(latest, proposal) }
  }

  for slot, vote in votes {
    invariant every done, merged in votes {
      _rest.has(done) or (latest.get(done) is some(kept) and kept.ballot >= merged.ballot)
    }

    if latest.get(slot) is some(known) and known.ballot >= vote.ballot { continue }
    latest[slot] = vote
  }
}

// Proposes `wanted`, unless the slot may already have been decided, in which case it proposes that
// entry again. Returns none if it hasn't been elected for this slot.
pub fn Proposer.propose(edit self, slot: Slot, wanted: Entry) -> Proposal? {
  claim (result is not none) == (@phase == :elected and slot >= @first_slot)

  if @phase != :elected or slot < @first_slot { return none }
  proposal = Proposal { ballot: @ballot, slot, entry: @latest.get(slot)?.entry else wanted }
  @latest[slot] = proposal
  proposal
}

// Only the decisions survive a restart.
pub type Learner {
  pub readonly write: Formula,
  pub readonly tallies: Map<Proposal, Set<Server>> = Map(),  // who has accepted what
  pub readonly decided: Map<Slot, Proposal> = Map(),
}
  // A decision is never changed or forgotten.
  claim every method {
    every slot, proposal in old @decided { @decided.get(slot) == proposal }
  }

pub fn Learner.new(take write: Formula) -> Learner { Learner { write } }

pub fn Learner.count(edit self, acceptance: Acceptance) {
  // An open slot is decided just when the sender and the earlier senders satisfy the write formula.
  claim every senders: Set<Server> {
    if (old self).is_tally_with(acceptance, senders)
        and not (old @decided).has(acceptance.proposal.slot) {
      @decided.has(acceptance.proposal.slot) == satisfies(senders, @write)
    }
  }

  proposal = acceptance.proposal
  if @decided.has(proposal.slot) { return }

  var writers = @tallies.swap_remove(proposal) else Set()
  writers.add(acceptance.from)
  prove every same: Set<Server> {
    if (old self).is_tally_with(acceptance, same) {
      satisfies(same, @write) == satisfies(writers, @write)
    }
  } by {
    more_servers_still_satisfy(same, writers, @write)
  }

  if @write.is_met_by(writers) {
    @decided[proposal.slot] = proposal
  } else {
    @tallies[proposal] = writers
  }
}

spec fn Learner.is_tally_with(self, acceptance: Acceptance, senders: Set<Server>) -> Bool {
  every server: Server {
    senders.has(server)
      == (server == acceptance.from
        or (@tallies.get(acceptance.proposal) is some(earlier) and earlier.has(server)))
  }
}

pub fn Learner.forget_tallies(edit self) { @tallies.clear() }

pub fn Learner.announce(self, slot: Slot) -> Decision? {
  Decision { proposal: try @decided.get(slot) }
}

pub fn Learner.adopt(edit self, decision: Decision) {
  slot = decision.proposal.slot
  if not @decided.has(slot) { @decided[slot] = decision.proposal }
}
