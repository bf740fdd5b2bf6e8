// Chooses the quorum that will answer soonest, which is the one whose slowest server is quickest.
import ./formula {
  Formula, Server, has_none_to_spare, is_subset, more_servers_still_satisfy, satisfies,
}

// `delays` has each server's time to answer. Returns none if the available servers aren't a quorum.
pub fn quickest_quorum(
  formula: Formula,
  available: Set<Server>,
  delays: [Duration],
) -> Set<Server>? {
  require every server in available { server < delays.size }

  claim (result is not none) == satisfies(available, formula)
  claim if result is some(chosen) { satisfies(chosen, formula) and is_subset(chosen, available) }
  claim if result is some(chosen) { has_none_to_spare(chosen, formula) }
  claim if result is some(chosen) {
    every rival: Set<Server> {
      if satisfies(rival, formula) and is_subset(rival, available) {
        is_no_slower(chosen, rival, delays)
      }
    }
  }

  by_speed = available.keys().sorted_by(server => delays[server])
  var chosen = Set<Server>(), count = 0
  while not formula.is_met_by(chosen) {
    invariant every server: Server { chosen.has(server) == by_speed[..count].has(server) }
    invariant every rival: Set<Server> {
      if satisfies(rival, formula) and is_subset(rival, available) {
        is_no_slower(chosen, rival, delays)
      }
    }

    if count == by_speed.size {
      proof more_servers_still_satisfy(available, chosen, formula)
      return none
    }

    // What's been chosen isn't enough, so every quorum has a server that's no quicker than the
    // next.
    prove every rival: Set<Server> {
      if satisfies(rival, formula) { not is_subset(rival, chosen) }
    }

    chosen.add(by_speed[count])
    count += 1
  }

  proof more_servers_still_satisfy(chosen, available, formula)
  formula.trim(chosen, by_speed[..count].reversed())
}

spec fn is_no_slower(chosen: Set<Server>, rival: Set<Server>, delays: [Duration]) -> Bool {
  every server in chosen {
    any other in rival { (delays.get(other) else 0s) >= (delays.get(server) else 0s) }
  }
}
