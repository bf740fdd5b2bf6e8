// Quorum formulas, and what it means for a set of servers to satisfy one.

// A server's position in the cluster, counted from 0.
pub type Server = Size

// "All", "any" and "a majority" are each `at_least` with a particular count.
pub type Formula = server(Server) | at_least(Int, List<Formula>)

// The meaning of a formula. Every claim about quorums is stated in terms of this.
pub spec fn satisfies(servers: Set<Server>, formula: Formula) -> Bool {
  match formula {
    :server(server) => servers.has(server)
    :at_least(needed, parts) => parts.count(part => satisfies(servers, part)) >= needed
  }
}

pub spec fn is_subset(some_servers: Set<Server>, more_servers: Set<Server>) -> Bool {
  every server in some_servers { more_servers.has(server) }
}

// No part of these servers is a quorum, if it leaves out `server`.
pub spec fn is_needed(server: Server, servers: Set<Server>, formula: Formula) -> Bool {
  every fewer: Set<Server> {
    if is_subset(fewer, servers) and not fewer.has(server) { not satisfies(fewer, formula) }
  }
}

pub spec fn has_none_to_spare(servers: Set<Server>, formula: Formula) -> Bool {
  every server in servers { is_needed(server, servers, formula) }
}

pub spec fn names_only(formula: Formula, servers: Set<Server>) -> Bool {
  match formula {
    :server(server) => servers.has(server)
    :at_least(_, parts) => every part in parts { names_only(part, servers) }
  }
}

// Each of `everyone` is in just one of the two sets.
pub spec fn divides(everyone: Set<Server>, first: Set<Server>, second: Set<Server>) -> Bool {
  every server in everyone { first.has(server) != second.has(server) }
}

pub fn all_of(take parts: List<Formula>) -> Formula {
  claim every servers: Set<Server> {
    satisfies(servers, result) == every part in parts { satisfies(servers, part) }
  }

  :at_least(parts.size, parts)
}

pub fn any_of(take parts: List<Formula>) -> Formula {
  claim every servers: Set<Server> {
    satisfies(servers, result) == any part in parts { satisfies(servers, part) }
  }

  :at_least(1, parts)
}

pub fn majority_of(take parts: List<Formula>) -> Formula {
  claim every servers: Set<Server> {
    satisfies(servers, result) == (2 * parts.count(part => satisfies(servers, part)) > parts.size)
  }

  :at_least(parts.size / 2 + 1, parts)
}

// Its quorums are exactly the sets that meet each of `formula`'s, so the two only just overlap.
pub fn dual(formula: Formula) -> Formula {
  claim every everyone: Set<Server> {
    if names_only(formula, everyone) { names_only(result, everyone) }
  }

  claim every everyone: Set<Server> {
    every down: Set<Server> {
      every up: Set<Server> {
        if names_only(formula, everyone) and divides(everyone, down, up) {
          satisfies(down, result) != satisfies(up, formula)
        }
      }
    }
  }

  :at_least(needed, parts) = formula else return formula
  :at_least(parts.size - needed + 1, parts.map(part => dual(part)))
}

pub fn Formula.is_met_by(self, servers: Set<Server>) -> Bool {
  claim result == satisfies(servers, self)

  match self {
    :server(server) => servers.has(server)
    :at_least(needed, parts) => parts.count(part => part.is_met_by(servers)) >= needed
  }
}

// Adding servers to a quorum leaves it a quorum.
pub proof fn more_servers_still_satisfy(fewer: Set<Server>, more: Set<Server>, formula: Formula) {
  require is_subset(fewer, more)
  claim if satisfies(fewer, formula) { satisfies(more, formula) }

  if formula is :at_least(_, parts) {
    prove every part in parts {
      if satisfies(fewer, part) { satisfies(more, part) }
    } by {
      more_servers_still_satisfy(fewer, more, part)
    }
  }
}

// Leaves out each server that the quorum can do without, trying them in the order of `drop_first`.
pub fn Formula.trim(self, quorum: Set<Server>, drop_first: [Server]) -> Set<Server> {
  claim is_subset(result, quorum)
  claim if satisfies(quorum, self) { satisfies(result, self) }
  claim every server in result {
    if drop_first.has(server) { is_needed(server, result, self) }
  }

  var kept = quorum
  for at, server in drop_first {
    invariant every tried in kept {
      if drop_first[..at].has(tried) { is_needed(tried, kept, self) }
    }

    var fewer = kept
    _ = fewer.swap_remove(server)
    prove every part: Set<Server> {
      if is_subset(part, fewer) and satisfies(part, self) { satisfies(fewer, self) }
    } by {
      more_servers_still_satisfy(part, fewer, self)
    }

    if @is_met_by(fewer) { kept = fewer }
  }

  kept
}
