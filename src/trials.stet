// The standard simulated runs that a report is made of.
import ./cluster { Cluster, Room }
import ./formula { Server }
import ./network { Conditions, Outage }
import ./overlap { Quorums }
import ./simulation { Outcome, Scenario, heartbeat_period }
import ./summary { CommitTimes, commit_times, percentile }

// Times are counted in heartbeat periods, so that a trial suits rooms at any distance.
const beats_in_trial = 100
const beats_before_failure = 20
const pauses_per_beat = 5

// The pause after a leader's death is mostly a random timeout, so it's tried with many seeds.
const pause_trials = 51

// A report has a column for the first election, so its commit times leave that out.
fn scenario(cluster: Cluster, first_leader: Server) -> Scenario {
  beat = heartbeat_period(cluster)
  Scenario {
    first_leader,
    length: beat * beats_in_trial,
    client_start: :after_election,
    pause: beat / pauses_per_beat,
  }
}

pub fn without_faults(cluster: Cluster, quorums: Quorums, leader: Server) -> Outcome {
  simulation.run(cluster, quorums, scenario(cluster, leader))
}

fn failure_of(cluster: Cluster, rooms: [Room]) -> Outage {
  servers = Set.of(rooms.flat_map(room => cluster.servers_in(room)))
  Outage {
    kind: :down,
    servers,
    from: heartbeat_period(cluster) * beats_before_failure,
    until: none,
  }
}

// Elects `leader`, and then stops some rooms for good. Returns the times of the commits that came
// after that, or none if progress stalled.
pub fn after_failure(
  cluster: Cluster,
  quorums: Quorums,
  leader: Server,
  failed: [Room],
) -> CommitTimes? {
  outage = failure_of(cluster, failed)
  conditions = Conditions { outages: [outage] }
  var outcome =
    simulation.run(cluster, quorums, Scenario { ..scenario(cluster, leader), conditions })
  if outcome.waiting_clients > 0 { return none }

  outcome.commits.retain(commit => commit.at >= outage.from)
  commit_times(outcome) else panic("the client keeps offering commands after the failure")
}

// The median time of the command that's held up when `leader` fails along with some rooms. Returns
// none if the first trial stalls.
pub fn median_pause(
  cluster: Cluster,
  quorums: Quorums,
  leader: Server,
  failed: [Room],
) -> Duration? {
  outage = failure_of(cluster, failed)
  usual = scenario(cluster, leader)

  // The client stops after the first command that commits after the failure.
  brief = Scenario {
    ..usual,
    length: outage.from + usual.pause,
    conditions: Conditions { outages: [outage] },
  }

  if simulation.run(cluster, quorums, brief).waiting_clients > 0 { return none }

  pauses = List.filled_by(pause_trials, trial => {
    pause_after(outage, simulation.run(cluster, quorums, Scenario {
      ..copy brief,
      seed: u64(trial + 1),
    }))
  })

  percentile(pauses.sorted(), 50)
}

// A trial that stalls by bad luck still counts, with all the time that it waited.
fn pause_after(outage: Outage, outcome: Outcome) -> Duration {
  if outcome.waiting_clients > 0 { return outcome.deadline - outage.from }
  last = outcome.commits.last() else panic("a client finishes with a commit")
  last.at - last.offered_at
}
