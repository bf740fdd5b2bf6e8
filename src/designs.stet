// The two designs that `report` and `risk` compare: the team's own, and a plain majority.
import ./cluster { Cluster }
import ./formula { Formula, Server, majority_of, satisfies }
import ./overlap { Quorums }

pub data Design { name: Text, quorums: Quorums }

pub fn beside_majority(cluster: Cluster, quorums: Quorums) -> List<Design> {
  [Design { name: "yours", quorums }, Design { name: "majority", quorums: plain_majority(cluster) }]
}

fn plain_majority(cluster: Cluster) -> Quorums {
  claim result.election == result.write
  claim every servers: Set<Server> {
    satisfies(servers, result.write)
      == (2 * range_list(0, cluster.machines.size).count(server => servers.has(server))
        > cluster.machines.size)
  }

  majority = majority_of(List.filled_by(cluster.machines.size, server => Formula.server(server)))
  overlap.check(majority, majority) catch _ { panic("two majorities always overlap") }
}
