import ./overlap
import ./paxos { no_ballot }
import ./shapes { any_column, any_row }

fn System.elect(edit self, server: Server, rival: Ballot, voters: [Server]) -> Ballot {
  prepare = @campaign(server, rival, 0)
  for voter in voters {
    @deliver_prepare(voter, prepare)
    @deliver_promise(server, @promises.size - 1)
  }

  prepare.ballot
}

fn System.write(edit self, server: Server, entry: Entry, writers: [Server]) {
  @propose(server, 0, entry)
  for writer in writers {
    @deliver_proposal(writer, @proposals.size - 1)
    @deliver_acceptance(server, @acceptances.size - 1)
  }
}

// The proof would be empty if its steps could never reach a decision.
test "a second leader, who shares one server with the first, decides the first one's entry" {
  var system = System(overlap.check(any_column(), any_row()), 9)
  first = system.elect(0, no_ballot, [0, 3, 6])
  system.write(0, :command(1), [0, 1, 2])
  _ = system.elect(8, first, [2, 5, 8])
  system.write(8, :command(2), [6, 7, 8])
  system.announce(8, 0)
  system.deliver_decision(4, 0)

  for server in [0, 4, 8] {
    expect system.learners[server].decided.get(0)?.entry == :command(1)
  }
}
