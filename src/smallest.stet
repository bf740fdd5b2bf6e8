// Finds the quorum with the fewest servers.
//
// Like the overlap check, the search takes or leaves one server at a time, and searches each
// formula that's left only once. It goes in the formula's order, and not the cluster's, so that it
// has finished with one of a grid's columns before it starts on the next.
import ./formula { Formula, Server, is_subset, satisfies }
import ./remainder { completes, first_server, with_server, without_server }

// `servers` are no more than `rival`. If they're as many, they have the earliest server that's in
// just one of the two. So ties go to the earliest first server, then the earliest second, and so
// on.
pub spec fn is_no_worse(servers: Set<Server>, rival: Set<Server>) -> Bool {
  if servers.size != rival.size { return servers.size < rival.size }
  is_subset(rival, servers) or any own in servers {
    not rival.has(own) and every server in rival { server > own or servers.has(server) }
  }
}

pub spec fn is_smallest(quorum: Set<Server>, formula: Formula) -> Bool {
  satisfies(quorum, formula) and every rival: Set<Server> {
    if satisfies(rival, formula) { is_no_worse(quorum, rival) }
  }
}

pub spec fn has_no_quorum(formula: Formula) -> Bool {
  every servers: Set<Server> { not satisfies(servers, formula) }
}

pub fn smallest_quorum(formula: Formula) -> Set<Server>? {
  claim if result is some(quorum) { is_smallest(quorum, formula) } else { has_no_quorum(formula) }

  var known = Map<Formula, Set<Server>>()
  search(formula, edit known)
}

spec fn all_smallest(known: Map<Formula, Set<Server>>) -> Bool {
  every formula, quorum in known { is_smallest(quorum, formula) }
}

// `known` remembers the smallest quorums that have been found.
fn search(formula: Formula, edit known: Map<Formula, Set<Server>>) -> Set<Server>? {
  proved require all_smallest(known)
  claim all_smallest(known)
  claim if result is some(quorum) { is_smallest(quorum, formula) } else { has_no_quorum(formula) }

  if known.get(formula) is some(quorum) { return quorum }
  server = first_server(formula) else {
    nobody = Set<Server>()
    return if formula.is_met_by(nobody) { nobody } else { none }
  }

  // If there's no quorum with this server's help, there's none without it.
  var best = try search(with_server(formula, server), edit known)
  spec rest = best
  best.add(server)
  spec best_with = best
  prove satisfies(best, formula)
  prove every rival: Set<Server> {
    if satisfies(rival, formula) and rival.has(server) { is_no_worse(best, rival) }
  } by {
    adding_keeps_order(rest, best, rival, server)
  }

  if search(without_server(formula, server), edit known) is some(other) {
    // It doesn't have this server, or it would be smaller without it.
    prove completes(all_but(other, server), other, server, false)
    prove satisfies(all_but(other, server), formula)
    prove not other.has(server)
    prove satisfies(other, formula)

    spec best_without = other
    if is_better(other, best) { best = other }

    // A rival either has this server or doesn't, so one of the two is no worse than it.
    prove every rival: Set<Server> {
      if satisfies(rival, formula) { is_no_worse(best, rival) }
    } by {
      order_is_transitive(best, best_with, rival)
      order_is_transitive(best, best_without, rival)
    }
  }

  known[formula] = best
  best
}

fn is_better(servers: Set<Server>, rival: Set<Server>) -> Bool {
  claim if result { is_no_worse(servers, rival) } else { is_no_worse(rival, servers) }

  if servers.size != rival.size { return servers.size < rival.size }
  own = servers.keys().filter(server => not rival.has(server)).min() else return false
  rival.all(server => server > own or servers.has(server))
}

proof fn order_is_transitive(first: Set<Server>, second: Set<Server>, third: Set<Server>) {
  claim if is_no_worse(first, second) and is_no_worse(second, third) { is_no_worse(first, third) }
}

// Only the proofs use this.
fn all_but(servers: Set<Server>, server: Server) -> Set<Server> {
  claim never panics
  claim terminates
  claim result.size == servers.size - Int(servers.has(server))
  claim every other: Server {
    result.has(other) == (other != server and servers.has(other))
  }

  var rest = servers
  rest.swap_remove(server)
  rest
}

proof fn adding_keeps_order(
  rest: Set<Server>,
  whole: Set<Server>,
  rival: Set<Server>,
  server: Server,
) {
  require whole.size == rest.size + Int(not rest.has(server)), completes(whole, rest, server, true)
  require rival.has(server)
  claim if is_no_worse(rest, all_but(rival, server)) { is_no_worse(whole, rival) }
}
