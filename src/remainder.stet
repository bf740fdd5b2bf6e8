// What's left of a formula as its servers are settled, for searches that take one server at a time.
import ./formula { Formula, Server, names_only, satisfies }

pub fn with_server(formula: Formula, server: Server) -> Formula { given(formula, server, true) }
pub fn without_server(formula: Formula, server: Server) -> Formula { given(formula, server, false) }

// What's left of a formula if no other servers can take part.
pub fn limited_to(formula: Formula, available: Set<Server>) -> Formula {
  claim names_only(result, available)
  claim every servers: Set<Server> {
    every usable: Set<Server> {
      if every server: Server {
        usable.has(server) == (servers.has(server) and available.has(server))
      } {
        satisfies(servers, result) == satisfies(usable, formula)
      }
    }
  }

  match formula {
    :server(server) => if available.has(server) { formula } else { constant(false) }
    :at_least(needed, parts) => :at_least(needed, parts.map(part => limited_to(part, available)))
  }
}

// What's left of a formula once it's known whether `server` takes part.
fn given(formula: Formula, server: Server, takes_part: Bool) -> Formula {
  // No quorum is lost, unless it had a server that doesn't take part.
  claim every servers: Set<Server> {
    if satisfies(servers, formula) and (takes_part or not servers.has(server)) {
      satisfies(servers, result)
    }
  }

  // A quorum of what's left is a quorum of the whole, once `server` is put in or taken out.
  claim every rest: Set<Server> {
    every whole: Set<Server> {
      if satisfies(rest, result) and completes(whole, rest, server, takes_part) {
        satisfies(whole, formula)
      }
    }
  }

  // What's left doesn't depend on `server` any more.
  claim every rest: Set<Server> {
    every whole: Set<Server> {
      if satisfies(whole, formula)
          and whole.has(server) == takes_part
          and completes(rest, whole, server, false) {
        satisfies(rest, result)
      }
    }
  }

  match formula {
    :server(named) => if named == server { constant(takes_part) } else { formula }
    :at_least(needed, parts) => {
      left = parts.map(part => given(part, server, takes_part))
      prove every rest: Set<Server> {
        every whole: Set<Server> {
          if completes(whole, rest, server, takes_part) {
            left.count(part => satisfies(rest, part)) <= parts.count(part => satisfies(whole, part))
          }
        }
      } by {
        count_in_step(left, rest, parts, whole)
      }

      simplified(needed, left)
    }
  }
}

proof fn count_in_step(
  parts: [Formula],
  servers: Set<Server>,
  others: [Formula],
  other_servers: Set<Server>,
) {
  require parts.size == others.size
  require every i in 0..parts.size {
    if satisfies(servers, parts[i]) { satisfies(other_servers, others[i]) }
  }

  claim parts.count(part => satisfies(servers, part))
    <= others.count(part => satisfies(other_servers, part))

  if parts.size > 0 {
    count_in_step(parts[1..], servers, others[1..], other_servers)
  }
}

pub spec fn completes(
  whole: Set<Server>,
  rest: Set<Server>,
  server: Server,
  takes_part: Bool,
) -> Bool {
  whole.has(server) == takes_part and every other in rest { other == server or whole.has(other) }
}

// `at_least(needed, parts)`, without the parts whose outcome is already settled.
fn simplified(needed: Int, take parts: List<Formula>) -> Formula {
  claim every servers: Set<Server> {
    satisfies(servers, result) == (parts.count(part => satisfies(servers, part)) >= needed)
  }

  certain = parts.count(part => is_certain(part))

  // `filter` would copy each part, which is quadratic in how deep the formula nests.
  var open = parts
  open.retain(part => not is_certain(part) and not is_impossible(part))
  if needed <= certain { return constant(true) }
  if needed - certain > open.size { return constant(false) }
  :at_least(needed - certain, open)
}

fn constant(is_met: Bool) -> Formula {
  :at_least(if is_met { 0 } else { 1 }, [])
}

fn is_certain(formula: Formula) -> Bool { formula is :at_least(needed, _) and needed <= 0 }

pub fn is_impossible(formula: Formula) -> Bool {
  formula is :at_least(needed, parts) and needed > parts.size
}

pub fn first_server(formula: Formula) -> Server? {
  claim if result is none {
    every first: Set<Server> {
      every second: Set<Server> { satisfies(first, formula) == satisfies(second, formula) }
    }
  }

  match formula {
    :server(server) => server
    :at_least(_, parts) => {
      for part in parts {
        if first_server(part) is some(server) { return server }
      }

      none
    }
  }
}
