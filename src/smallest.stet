// Finds the quorum with the fewest servers.
//
// Like the overlap check, the search takes or leaves one server at a time, and searches each
// formula that's left only once. It goes in the formula's order, and not the cluster's, so that it
// has finished with one of a grid's columns before it starts on the next.
import ./formula { Formula, Server }
import ./remainder { first_server, with_server, without_server }

// Ties go to the earliest first server, then the earliest second, and so on.
pub fn smallest_quorum(formula: Formula) -> Set<Server>? {
  var known = Map<Formula, Set<Server>>()
  search(formula, edit known)
}

// `known` remembers the smallest quorums that have been found.
fn search(formula: Formula, edit known: Map<Formula, Set<Server>>) -> Set<Server>? {
  if known.get(formula) is some(quorum) { return quorum }
  server = first_server(formula) else {
    nobody = Set<Server>()
    return if formula.is_met_by(nobody) { nobody } else { none }
  }

  // If there's no quorum with this server's help, there's none without it.
  var best = try search(with_server(formula, server), edit known)
  best.add(server)
  if search(without_server(formula, server), edit known) is some(other) and is_better(other, best) {
    best = other
  }

  known[formula] = best
  best
}

fn is_better(servers: Set<Server>, rival: Set<Server>) -> Bool {
  if servers.size != rival.size { return servers.size < rival.size }
  own = servers.keys().filter(server => not rival.has(server)).min() else return false
  rival.all(server => server > own or servers.has(server))
}
