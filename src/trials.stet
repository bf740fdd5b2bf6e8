// The standard simulated runs that a report is made of.
import ./cluster { Cluster, Room }
import ./formula { Server }
import ./network { Conditions, Outage }
import ./overlap { Quorums }
import ./simulation { Outcome, Scenario, heartbeat_period }
import ./summary { CommitTimes, commit_times }

// Times are counted in heartbeat periods, so that a trial suits rooms at any distance.
const beats_in_trial = 100
const beats_before_failure = 20
const pauses_per_beat = 5

// A report has a column for the first election, so its commit times leave that out.
fn scenario(cluster: Cluster, first_leader: Server) -> Scenario {
  beat = heartbeat_period(cluster)
  Scenario {
    first_leader,
    length: beat * beats_in_trial,
    client_start: :after_election,
    pause: beat / pauses_per_beat,
  }
}

pub fn without_faults(cluster: Cluster, quorums: Quorums, leader: Server) -> Outcome {
  simulation.run(cluster, quorums, scenario(cluster, leader))
}

// Elects `leader`, and then stops some rooms for good. Returns the times of the commits that came
// after that, or none if progress stalled.
pub fn after_failure(
  cluster: Cluster,
  quorums: Quorums,
  leader: Server,
  failed: [Room],
) -> CommitTimes? {
  from = heartbeat_period(cluster) * beats_before_failure
  servers = Set.of(failed.flat_map(room => cluster.servers_in(room)))
  conditions = Conditions { outages: [Outage { kind: :down, servers, from, until: none }] }
  var outcome =
    simulation.run(cluster, quorums, Scenario { ..scenario(cluster, leader), conditions })
  if outcome.waiting_clients > 0 { return none }

  outcome.commits.retain(commit => commit.at >= from)
  commit_times(outcome) else panic("the client keeps offering commands after the failure")
}
