// Works out from the formulas how few failures break a design.
import ./cluster { Machine, Room }
import ./formula { Formula, Server, dual }
import ./overlap { Quorums }
import ./remainder { limited_to }
import ./smallest { smallest_quorum }

pub table Hazard | outcome: Str {
  no_writes      | "writes stop"
  no_elections   | "elections stop"
  lost_write     | "a write is lost"
}

// The formula that the failed servers satisfy just when they cause the hazard.
pub fn Hazard.trigger(self, quorums: Quorums, in_service: Set<Server>) -> Formula {
  match self {
    :no_writes => dual(limited_to(quorums.write, in_service))
    :no_elections => dual(limited_to(quorums.election, in_service))
    :lost_write => limited_to(quorums.write, in_service)
  }
}

// Returns none if no failures can cause the hazard.
pub fn Hazard.fewest_servers(self, quorums: Quorums, in_service: Set<Server>) -> Set<Server>? {
  smallest_quorum(@trigger(quorums, in_service))
}

pub fn Hazard.fewest_rooms(
  self,
  quorums: Quorums,
  in_service: Set<Server>,
  machines: [Machine],
) -> Set<Room>? {
  smallest_quorum(by_room(@trigger(quorums, in_service), machines))
}

// A formula about whole rooms, which has each server's room in its place.
fn by_room(formula: Formula, machines: [Machine]) -> Formula {
  match formula {
    :server(server) => :server(machines[server].room)
    :at_least(needed, parts) => :at_least(needed, parts.map(part => by_room(part, machines)))
  }
}
