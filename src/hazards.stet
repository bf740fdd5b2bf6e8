// Works out from the formulas how few failures break a design.
import ./cluster { Machine, Room }
import ./formula { Formula, Server, divides, dual, names_only, satisfies }
import ./overlap { Quorums }
import ./remainder { limited_to }
import ./smallest { is_no_worse, smallest_quorum }
import ./whole_rooms { smallest_in_rooms, those_in }

pub table Hazard | outcome: Str {
  no_writes      | "writes stop"
  no_elections   | "elections stop"
  lost_write     | "a write is lost"
}

// A server that's out of service is never up, and never counts among the failed.
pub spec fn causes(
  failed: Set<Server>,
  hazard: Hazard,
  quorums: Quorums,
  in_service: Set<Server>,
) -> Bool {
  match hazard {
    :no_writes => not satisfies(in_service.difference(failed), quorums.write)
    :no_elections => not satisfies(in_service.difference(failed), quorums.election)
    :lost_write => satisfies(in_service.intersection(failed), quorums.write)
  }
}

// The formula that the failed servers satisfy just when they cause the hazard.
pub fn Hazard.trigger(self, quorums: Quorums, in_service: Set<Server>) -> Formula {
  claim names_only(result, in_service)
  claim every failed: Set<Server> {
    satisfies(failed, result) == causes(failed, self, quorums, in_service)
  }

  match self {
    :no_writes => dual(limited_to(quorums.write, in_service))
    :no_elections => dual(limited_to(quorums.election, in_service))
    :lost_write => limited_to(quorums.write, in_service)
  }
}

// Returns none if no failures can cause the hazard.
pub fn Hazard.fewest_servers(self, quorums: Quorums, in_service: Set<Server>) -> Set<Server>? {
  claim if result is some(example) { causes(example, self, quorums, in_service) }
  claim every rival: Set<Server> {
    if causes(rival, self, quorums, in_service) {
      result is some(example) and is_no_worse(example, rival)
    }
  }

  smallest_quorum(@trigger(quorums, in_service))
}

pub fn Hazard.fewest_rooms(
  self,
  quorums: Quorums,
  in_service: Set<Server>,
  machines: [Machine],
) -> Set<Room>? {
  claim if result is some(rooms) {
    causes(those_in(rooms, in_service, machines), self, quorums, in_service)
  }

  claim every rival: Set<Room> {
    if causes(those_in(rival, in_service, machines), self, quorums, in_service) {
      result is some(rooms) and rooms.size <= rival.size
    }
  }

  smallest_in_rooms(@trigger(quorums, in_service), in_service, machines)
}
