// The servers, the rooms that they stand in, and the formulas that the team wrote for them.
import ./formula { Formula, Server }

// A room's position in the cluster, counted from 0.
pub type Room = Size

pub type Percent = F64 where 0.0 <= it <= 100.0, "must be from 0 to 100"

pub data Machine { name: Text, room: Room }

pub data Cluster {
  rooms: List<Text>,
  machines: List<Machine>,                   // one for each Server
  round_trips: Map<(Room, Room), Duration>,  // has each pair of rooms in both orders
  election: Formula,
  write: Formula,
  downtimes: Map<Text, Percent> = Map(),  // by name, for the rooms and servers that have a line
}

// The servers that a name stands for, which is that of a server or of a room.
pub fn servers_named(name: Str, rooms: [Text], machines: [Machine]) -> List<Server>? {
  var servers = List<Server>()
  for server, machine in machines {
    if machine.name == name or rooms[machine.room] == name { servers.push(server) }
  }

  if servers.is_empty() { none } else { servers }
}

pub fn Cluster.servers_in(self, room: Room) -> List<Server> {
  var servers = List<Server>()
  for server, machine in @machines {
    if machine.room == room { servers.push(server) }
  }

  servers
}

pub fn Cluster.round_trip(self, from: Server, to: Server) -> Duration {
  if from == to { return 0s }
  rooms = (@machines[from].room, @machines[to].room)
  @round_trips.get(rooms) else panic("a cluster file gives every round trip")
}

pub fn Cluster.names(self, servers: Set<Server>) -> Text {
  servers.keys().sorted().map(server => @machines[server].name).join(", ")
}

// Writes a formula as a cluster file would, but with every server spelled out.
pub fn Cluster.spell(self, formula: Formula) -> Text {
  match formula {
    :server(server) => @machines[server].name
    :at_least(needed, parts) => {
      list = parts.map(part => @spell(part)).join(", ")
      if needed == parts.size { return "all({list})" }
      if needed == 1 { "any({list})" } else { "at_least({needed}, {list})" }
    }
  }
}
