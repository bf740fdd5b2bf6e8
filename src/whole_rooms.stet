// Finds the fewest whole rooms whose servers satisfy a formula.
//
// A formula can name only servers. So one server in each room is made its delegate, and takes the
// place of all the others there. The smallest quorum of delegates then gives the fewest rooms.
import ./cluster { Machine, Room }
import ./formula { Formula, Server, names_only, satisfies }
import ./smallest { smallest_quorum }

spec fn stands_in(server: Server, rooms: Set<Room>, machines: [Machine]) -> Bool {
  server < machines.size and rooms.has(machines[server].room)
}

pub spec fn those_in(rooms: Set<Room>, servers: Set<Server>, machines: [Machine]) -> Set<Server> {
  servers.filter(server => stands_in(server, rooms, machines))
}

pub fn smallest_in_rooms(
  formula: Formula,
  in_service: Set<Server>,
  machines: [Machine],
) -> Set<Room>? {
  proved require names_only(formula, in_service)
  claim if result is some(rooms) { satisfies(those_in(rooms, in_service, machines), formula) }
  claim every rival: Set<Room> {
    if satisfies(those_in(rival, in_service, machines), formula) {
      result is some(rooms) and rooms.size <= rival.size
    }
  }

  delegates = choose_delegates(in_service, machines)
  delegated = by_delegate(formula, delegates, machines)
  smallest = smallest_quorum(delegated)

  // A rival's delegates are a quorum too, and there are no more of them than its rooms.
  prove every rival: Set<Room> {
    if satisfies(those_in(rival, in_service, machines), formula) {
      smallest is some(quorum) and quorum.size <= rival.size
    }
  } by {
    theirs = delegates_in(rival, in_service, delegates, machines)
    prove every room, delegate in delegates { theirs.has(delegate) or not rival.has(room) }
    prove satisfies(theirs, delegated)
  }

  rooms_of(try smallest, machines)
}

spec fn are_in_their_rooms(delegates: Map<Room, Server>, machines: [Machine]) -> Bool {
  every room, server in delegates { server < machines.size and machines[server].room == room }
}

// Any of a room's servers will do, so this takes the last.
fn choose_delegates(in_service: Set<Server>, machines: [Machine]) -> Map<Room, Server> {
  claim are_in_their_rooms(result, machines)
    and every _, server in result { in_service.has(server) }

  var delegates = Map<Room, Server>()
  for server in in_service { delegates[machines[server].room] = server }
  delegates
}

// Replaces each server with its room's delegate.
fn by_delegate(formula: Formula, delegates: Map<Room, Server>, machines: [Machine]) -> Formula {
  proved require are_in_their_rooms(delegates, machines)

  // If some servers satisfy it, then their whole rooms satisfy `formula`.
  claim every everyone: Set<Server> {
    every servers: Set<Server> {
      every rooms: Set<Room> {
        if names_only(formula, everyone)
            and satisfies(servers, result)
            and (every server in servers { stands_in(server, rooms, machines) }) {
          satisfies(those_in(rooms, everyone, machines), formula)
        }
      }
    }
  }

  // If some whole rooms satisfy `formula`, then their delegates satisfy it.
  claim every everyone: Set<Server> {
    every servers: Set<Server> {
      every rooms: Set<Room> {
        if satisfies(those_in(rooms, everyone, machines), formula)
            and (every room, delegate in delegates {
              servers.has(delegate) or not rooms.has(room)
            }) {
          satisfies(servers, result)
        }
      }
    }
  }

  match formula {
    :server(server) =>
      :server(delegates.get(machines[server].room) else panic("it names only servers in service"))
    :at_least(needed, parts) =>
      :at_least(needed, parts.map(part => by_delegate(part, delegates, machines)))
  }
}

fn rooms_of(servers: Set<Server>, machines: [Machine]) -> Set<Room> {
  claim result.size <= servers.size
  claim every server in servers { stands_in(server, result, machines) }

  Set.of(servers.map(server => machines[server].room))
}

// Only the proofs use this.
fn delegates_in(
  rooms: Set<Room>,
  in_service: Set<Server>,
  delegates: Map<Room, Server>,
  machines: [Machine],
) -> Set<Server> {
  claim never panics
  claim terminates
  claim result.size <= rooms.size
  claim every server: Server {
    result.has(server)
      == (in_service.has(server)
        and stands_in(server, rooms, machines)
        and delegates.get(machines[server].room) == server)
  }

  var kept = in_service
  kept.retain(
    server => machines.get(server) is some(machine)
      and rooms.has(machine.room)
      and delegates.get(machine.room) == server
  )
  proof pigeonhole(kept.keys(), server => machines.get(server)?.room else 0, rooms.keys())
  kept
}
