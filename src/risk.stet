// The `risk` command, which shows how few failures break a design, and for how long.
import cli
import unicode
import ./cluster { Cluster, Percent }
import ./designs { Design, beside_majority }
import ./downtime { DefaultShares, chance_of }
import ./formula { Server }
import ./hazards { Hazard }
import ./options { parse_names }
import ./overlap { Quorums }

const minutes_a_year = 525_600.0

pub data RiskOptions {
  server_downtime: Percent = 1.0,  // how much of the time a server is down, if the file doesn't say
  room_downtime: Percent = 0.1,    // how much of the time a room is down, if the file doesn't say
  without: List<Text>,             // take rooms or servers out of service, as in east,w2
}

pub RiskOptions is cli.Cli {
  server_downtime as "--server-downtime PERCENT",
  room_downtime as "--room-downtime PERCENT",
  without as "--without NAMES"
}

pub fn RiskOptions.default_shares(self) -> DefaultShares {
  DefaultShares { server: @server_downtime, room: @room_downtime }
}

pub fn RiskOptions.servers_in_service(self, cluster: Cluster) -> Set<Server> {
  var in_service = Set.of(List.filled_by(cluster.machines.size, server => Server(server)))
  for names in @without {
    in_service.remove_all(parse_names(names, cluster, "--without {names}", example: "east,w2"))
  }

  in_service
}

pub fn risk_table(
  cluster: Cluster,
  quorums: Quorums,
  in_service: Set<Server>,
  defaults: DefaultShares,
) -> Text {
  designs = beside_majority(cluster, quorums)
  var rows: List<List<Text>> = [
    ["Outcome", "Quorums", "Minutes a year", "Rooms", "Servers", "Example"],
  ]
  for hazard in Hazard.all {
    for design in designs {
      rows.push(risk_row(cluster, hazard, design, in_service, defaults))
    }
  }

  unicode.format_table(rows, [:left, :left, :right, :right, :right, :left])
}

fn risk_row(
  cluster: Cluster,
  hazard: Hazard,
  design: Design,
  in_service: Set<Server>,
  defaults: DefaultShares,
) -> List<Text> {
  servers = hazard.fewest_servers(design.quorums, in_service)
    else return [hazard.outcome, design.name, "-", "-", "-", "-"]
  rooms = hazard.fewest_rooms(design.quorums, in_service, cluster.machines)
    else panic("the rooms of those servers would do")

  // A lost write isn't a state that the cluster is in for part of the year.
  minutes: Text = if hazard == :lost_write {
    "-"
  } else {
    chance = chance_of(hazard.trigger(design.quorums, in_service), cluster, defaults)
    (chance * minutes_a_year).to_fixed(2)
  }

  example: Text = if servers.is_empty() { "-" } else { cluster.names(servers) }
  [hazard.outcome, design.name, minutes, "{rooms.size}", "{servers.size}", example]
}
