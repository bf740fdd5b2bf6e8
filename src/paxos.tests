import ./shapes { any_column, any_row }

fn ballot(round: Size) -> Ballot { Ballot { round, has_support: false, owner: 0 } }

fn proposal(round: Size, slot: Slot, command: Int) -> Proposal {
  Proposal { ballot: ballot(round), slot, entry: :command(command) }
}

fn promise(from: Server, prepare: Prepare, votes: [Proposal]) -> Promise {
  Promise { from, prepare, votes: Map.of(votes, vote => (vote.slot, vote)) }
}

test "an acceptor reports its votes, and keeps its promise" {
  var acceptor = Acceptor(4)
  for slot in 0..2 { expect acceptor.accept(proposal(1, slot, 7)) is not none }

  prepare = Prepare { ballot: ballot(3), first_slot: 1 }
  expect acceptor.promise(prepare) == promise(4, prepare, [proposal(1, 1, 7)])
  expect acceptor.promise(Prepare { ballot: ballot(2), first_slot: 0 }) is none
  expect acceptor.accept(proposal(2, 5, 7)) is none
  expect acceptor.accept(proposal(3, 5, 7)) == Acceptance { from: 4, proposal: proposal(3, 5, 7) }
}

test "an election needs the formula's own servers, however many others reply, and however often" {
  var proposer = Proposer(0, any_column())
  prepare = proposer.campaign(:opening, no_ballot, 0)
  for from in [0, 0, 0, 3, 3, 1, 2, 4, 5] { proposer.count(promise(from, prepare, [])) }
  expect proposer.propose(0, :no_op) is none

  proposer.count(promise(6, prepare, []))
  expect proposer.propose(0, :command(7)) == proposal(1, 0, 7)
}

test "promises to an earlier campaign don't count" {
  var proposer = Proposer(0, any_column())
  earlier = proposer.campaign(:opening, no_ballot, 0)
  proposer.count(promise(0, earlier, []))
  later = proposer.campaign(:opening, no_ballot, 0)
  proposer.count(promise(0, earlier, []))
  for from in [3, 6] { proposer.count(promise(from, later, [])) }
  expect proposer.phase == :electing
}

test "a new leader proposes the latest vote in a slot, and never changes its mind" {
  var proposer = Proposer(0, any_column())
  prepare = proposer.campaign(:opening, ballot(3), 1)
  proposer.count(promise(0, prepare, [proposal(1, 1, 10)]))
  proposer.count(promise(3, prepare, [proposal(3, 1, 30)]))
  proposer.count(promise(6, prepare, [proposal(2, 1, 20)]))

  expect proposer.propose(0, :no_op) is none
  expect proposer.propose(1, :command(99)) == proposal(4, 1, 30)
  expect proposer.propose(2, :command(40)) == proposal(4, 2, 40)
  expect proposer.propose(2, :command(41)) == proposal(4, 2, 40)
}

test "a decision needs the formula's own servers to accept the same proposal" {
  var learner = Learner(any_row())
  for from in [0, 0, 0, 1, 1, 3, 4, 6, 7] {
    learner.count(Acceptance { from, proposal: proposal(1, 0, 7) })
  }

  learner.count(Acceptance { from: 2, proposal: proposal(2, 0, 7) })
  expect learner.announce(0) is none

  learner.count(Acceptance { from: 2, proposal: proposal(1, 0, 7) })
  expect learner.announce(0) == Decision { proposal: proposal(1, 0, 7) }
}
