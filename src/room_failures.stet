// Works out from the formulas what happens when whole rooms fail.
import ./cluster { Machine, Room }
import ./formula { Formula, Server, more_servers_still_satisfy, satisfies }
import ./overlap { Quorums }

// With `no_elections`, a leader that survives can keep writing, but can't be replaced.
pub table Impact | progress: Str {
  harmless       | "goes on"
  no_elections   | "while the leader lives"
  no_writes      | "stops"
}

pub fn impact(quorums: Quorums, machines: [Machine], failed: [Room]) -> Impact {
  claim (result == :no_writes) == not some_quorum_survives(quorums.write, machines, failed)
  claim (result == :harmless)
    == (some_quorum_survives(quorums.write, machines, failed)
      and some_quorum_survives(quorums.election, machines, failed))

  if not can_reach_quorum(quorums.write, machines, failed) { return :no_writes }
  if can_reach_quorum(quorums.election, machines, failed) { :harmless } else { :no_elections }
}

spec fn survives(server: Server, machines: [Machine], failed: [Room]) -> Bool {
  server < machines.size and not failed.has(machines[server].room)
}

spec fn some_quorum_survives(formula: Formula, machines: [Machine], failed: [Room]) -> Bool {
  any quorum: Set<Server> {
    satisfies(quorum, formula) and every server in quorum { survives(server, machines, failed) }
  }
}

fn can_reach_quorum(formula: Formula, machines: [Machine], failed: [Room]) -> Bool {
  claim result == some_quorum_survives(formula, machines, failed)

  var survivors = Set<Server>()
  for index, machine in machines {
    invariant every server: Server {
      survivors.has(server) == (server < index and survives(server, machines, failed))
    }

    if not failed.has(machine.room) { survivors.add(index) }
  }

  prove every quorum: Set<Server> {
    if satisfies(quorum, formula)
        and (every server in quorum { survives(server, machines, failed) }) {
      satisfies(survivors, formula)
    }
  } by {
    more_servers_still_satisfy(quorum, survivors, formula)
  }

  formula.is_met_by(survivors)
}

// Every choice of 1 to `max_size` of the rooms, the smallest first.
pub fn combinations(room_count: Size, max_size: Int) -> List<List<Room>> {
  var found = List<List<Room>>(), previous: List<List<Room>> = [[]]
  for _ in 0..min(max_size, room_count) {
    var larger = List<List<Room>>()
    for rooms in previous {
      first_unused = if rooms.last() is some(last) { last + 1 } else { 0 }
      for room in first_unused..room_count { larger.push(rooms + [room]) }
    }

    found.extend(larger)
    previous = larger
  }

  found
}
