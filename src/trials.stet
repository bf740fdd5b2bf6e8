// The standard simulated runs that a report is made of.
import parallel
import ./cluster { Cluster, Room }
import ./formula { Server }
import ./network { Conditions, Outage }
import ./overlap { Quorums }
import ./simulation { Outcome, Scenario, Span, heartbeat_period }
import ./summary { CommitTimes, commit_times, percentile }

// Times are counted in heartbeat periods, so that a trial suits rooms at any distance.
const beats_in_trial = 100
const beats_before_failure = 20
const pauses_per_beat = 5

// The pause after a leader's death is mostly a random timeout, so it's tried with many seeds.
const pause_trials = 51

// A report has a column for the first election, so its commit times leave that out.
fn scenario(cluster: Cluster, first_leader: Server) -> Scenario {
  beat = heartbeat_period(cluster)
  Scenario {
    first_leader,
    length: beat * beats_in_trial,
    client_start: :after_election,
    pause: beat / pauses_per_beat,
  }
}

pub fn without_faults(cluster: Cluster, quorums: Quorums, leader: Server) -> Outcome {
  simulation.run(cluster, quorums, scenario(cluster, leader))
}

fn failure_time(cluster: Cluster) -> Span { heartbeat_period(cluster) * beats_before_failure }

fn servers_of(cluster: Cluster, rooms: [Room]) -> Set<Server> {
  Set.of(rooms.flat_map(room => cluster.servers_in(room)))
}

// Elects `leader`, and then stops some rooms for good. Returns the times of the commits that came
// after that, or none if progress stalled.
pub fn after_failure(
  cluster: Cluster,
  quorums: Quorums,
  leader: Server,
  failed: [Room],
) -> CommitTimes? {
  from = failure_time(cluster)
  servers = servers_of(cluster, failed)
  conditions = Conditions { outages: [Outage { kind: :down, servers, from, until: none }] }
  var outcome =
    simulation.run(cluster, quorums, Scenario { ..scenario(cluster, leader), conditions })
  if outcome.ending is :stalled(_) { return none }

  outcome.commits.retain(commit => commit.at >= from)
  commit_times(outcome) else panic("the client keeps offering commands after the failure")
}

// For each set of rooms that `leader` may fail with, the median time of the command that's held up.
// A failure is left out if its first trial stalls.
pub fn median_pauses(
  cluster: Cluster,
  quorums: Quorums,
  leader: Server,
  failures: [List<Room>],
) -> Map<List<Room>, Duration> {
  var survivable = List<List<Room>>()
  for at, outcome in until_recovery(cluster, quorums, leader, failures, seed: 1) {
    if outcome.ending is :finished { survivable.push(failures[at]) }
  }

  var medians = Map<List<Room>, Duration>()
  if survivable.is_empty() { return medians }

  from = failure_time(cluster)
  by_trial = parallel.filled_by(pause_trials, trial => {
    until_recovery(cluster, quorums, leader, survivable, seed: u64(trial + 1))
      .map(outcome => pause_after(from, outcome))
  })

  for at, failed in survivable {
    medians[failed] = percentile(by_trial.map(pauses => pauses[at]).sorted(), 50)
  }

  medians
}

// Makes one trial of each failure, which ends with the first commit after it.
fn until_recovery(
  cluster: Cluster,
  quorums: Quorums,
  leader: Server,
  failures: [List<Room>],
  seed: u64,
) -> List<Outcome> {
  from = failure_time(cluster)
  usual = scenario(cluster, leader)
  brief = Scenario { ..usual, length: from + usual.pause, seed }
  servers = failures.map(failed => servers_of(cluster, failed))
  simulation.run_each_failure(cluster, quorums, brief, servers, from)
}

// A trial that stalls by bad luck still counts, with all the time that it waited.
fn pause_after(failed_at: Duration, outcome: Outcome) -> Duration {
  if outcome.ending is :stalled(_) { return outcome.ended_at - failed_at }
  last = outcome.commits.last() else panic("a client finishes with a commit")
  last.at - last.offered_at
}
