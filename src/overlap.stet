// Decides whether every election quorum shares a server with every write quorum.
//
// The search gives one server at a time to the election or to the write, and simplifies both
// formulas. Many choices leave the same pair of formulas, which is then searched only once. So
// majorities and nested majorities take polynomial time. So do a grid's rows, since each choice in
// an election's `any` is searched by itself. But no method is fast for every formula.
import ./formula { Formula, Server, has_none_to_spare, satisfies }
import ./remainder { first_server, is_impossible, with_server, without_server }

// A pair of formulas that's safe to run Paxos on. Only `check` makes one.
pub type Quorums { pub readonly election: Formula, pub readonly write: Formula }
  claim always_overlap(@election, @write)

// An election quorum and a write quorum with no server in common.
pub data Split { election: Set<Server>, write: Set<Server> }

pub spec fn share_a_server(first: Set<Server>, second: Set<Server>) -> Bool {
  any server in first { second.has(server) }
}

pub spec fn always_overlap(election: Formula, write: Formula) -> Bool {
  every voters: Set<Server> {
    every writers: Set<Server> {
      if satisfies(voters, election) and satisfies(writers, write) {
        share_a_server(voters, writers)
      }
    }
  }
}

pub spec fn is_split_of(split: Split, election: Formula, write: Formula) -> Bool {
  satisfies(split.election, election)
    and satisfies(split.write, write)
    and not share_a_server(split.election, split.write)
}

// Fails with an example that has no server to spare, if the formulas don't always overlap.
pub fn check(election: Formula, write: Formula) -> Quorums {
  claim succeeds == always_overlap(election, write)
  claim if succeeds { result.election == election and result.write == write }
  claim if fails Split(split) { is_split_of(split, election, write) }
  claim if fails Split(split) {
    has_none_to_spare(split.election, election) and has_none_to_spare(split.write, write)
  }

  var overlapping = Set<(Formula, Formula)>()
  split = find_split(election, write, edit overlapping) else return Quorums { election, write }
  fail Split {
    election: election.trim(split.election, split.election.keys()),
    write: write.trim(split.write, split.write.keys()),
  }
}

spec fn all_overlap(pairs: Set<(Formula, Formula)>) -> Bool {
  every pair in pairs { always_overlap(pair.0, pair.1) }
}

// `overlapping` remembers the pairs that have been searched in vain.
fn find_split(
  election: Formula,
  write: Formula,
  edit overlapping: Set<(Formula, Formula)>,
) -> Split? {
  proved require all_overlap(overlapping)
  claim all_overlap(overlapping)
  claim if result is some(split) { is_split_of(split, election, write) }
  claim if result is none { always_overlap(election, write) }

  if is_impossible(election) or is_impossible(write) { return none }
  if overlapping.has((election, write)) { return none }

  // A choice among bare servers takes fewer steps in the search below.
  if election is :at_least(1, choices) and choices.any(choice => choice is not :server(_)) {
    for at, choice in choices {
      invariant all_overlap(overlapping)
      invariant every tried in choices[..at] { always_overlap(tried, write) }

      if find_split(choice, write, edit overlapping) is some(split) { return split }
    }

    overlapping.add((election, write))
    return none
  }

  server = first_server(election) else first_server(write) else {
    nobody = Set<Server>()
    is_split = election.is_met_by(nobody) and write.is_met_by(nobody)
    return if is_split { Split { election: nobody, write: nobody } } else { none }
  }

  if find_split(with_server(election, server), without_server(write, server), edit overlapping)
      is some(found) {
    var split = found
    split.election.add(server)
    split.write.swap_remove(server)
    return split
  }

  if find_split(without_server(election, server), with_server(write, server), edit overlapping)
      is some(found) {
    var split = found
    split.election.swap_remove(server)
    split.write.add(server)
    return split
  }

  overlapping.add((election, write))
  none
}
