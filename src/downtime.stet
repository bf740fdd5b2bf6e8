// Calculates how much of the time the servers that are down satisfy a formula.
//
// It settles a room, then each of its servers, then the next room, and keeps the chance of each
// formula that may be left. Once a room is done, nothing else depends on it, so the ways that leave
// the same formula can be added together.
import ./cluster { Cluster, Percent }
import ./formula { Formula, Server }
import ./remainder { with_server, without_server }

// The shares of time for the servers and rooms that have no downtime line.
pub data DefaultShares { server: Percent, room: Percent }

// The chance, from 0 to 1, that the servers that are down at any moment satisfy `trigger`.
pub fn chance_of(trigger: Formula, cluster: Cluster, defaults: DefaultShares) -> F64 {
  var chances = Map.of_pairs([(trigger, 1.0)])
  for room, name in cluster.rooms {
    room_down = share(cluster, name, defaults.room)
    var if_up = scaled(chances, 1.0 - room_down), if_down = scaled(chances, room_down)
    for server in cluster.servers_in(room) {
      if_up = settled(if_up, server, share(cluster, cluster.machines[server].name, defaults.server))
      if_down = settled(if_down, server, 1.0)
    }

    chances = if_up
    for left, chance in if_down { chances.get_or_insert(left, 0.0) += chance }
  }

  var total = 0.0
  for left, chance in chances {
    if left.is_met_by(Set()) { total += chance }
  }

  total
}

fn share(cluster: Cluster, name: Str, default_share: Percent) -> F64 {
  (cluster.downtimes.get(name) else default_share) / 100.0
}

fn scaled(chances: Map<Formula, F64>, factor: F64) -> Map<Formula, F64> {
  Map.of_pairs(chances.map((left, chance) => (left, chance * factor)))
}

// The chances of the formulas that are left once `server` is known to be down or up.
fn settled(chances: Map<Formula, F64>, server: Server, down: F64) -> Map<Formula, F64> {
  var next = Map<Formula, F64>()
  for left, chance in chances {
    if down > 0.0 {
      next.get_or_insert(with_server(left, server), 0.0) += chance * down
    }

    if down < 1.0 {
      next.get_or_insert(without_server(left, server), 0.0) += chance * (1.0 - down)
    }
  }

  next
}
