// What the `run` command prints.
import ./cluster { Cluster }
import ./run_options { GivenOutage }
import ./simulation { Outcome }
import ./summary { commit_times, in_ms, messages_per_commit }

pub fn describe_run(cluster: Cluster, outages: [GivenOutage], outcome: Outcome) -> Text {
  lines = election_lines(cluster, outcome)
    + commit_lines(outcome)
    + timeout_lines(outcome)
    + not_reached_lines(outages, outcome)
    + stall_lines(outcome)
  lines.join("\n")
}

fn election_lines(cluster: Cluster, outcome: Outcome) -> List<Text> {
  outcome.victories.map(victory => {
    "{cluster.machines[victory.leader].name} was elected at {in_seconds(victory.at)}."
  })
}

fn commit_lines(outcome: Outcome) -> List<Text> {
  last = outcome.commits.last() else return []
  times = commit_times(outcome) else panic("there's a commit")
  [
    "Committed {commands(outcome.commits.size)}, the last at {in_seconds(last.at)}.",
    "Commit time: median {in_ms(times.median)}, p99 {in_ms(times.p99)}, longest {in_ms(times.longest)}.",
    "Messages per commit: {messages_per_commit(outcome)}.",
  ]
}

fn timeout_lines(outcome: Outcome) -> List<Text> {
  last = outcome.timeouts.last() else return []
  ["Timed out: {commands(outcome.timeouts.size)}, the last at {in_seconds(last.at)}."]
}

fn not_reached_lines(outages: [GivenOutage], outcome: Outcome) -> List<Text> {
  outages.filter(given => given.outage.from >= outcome.ended_at).map(given => {
    "Not reached: {given.option} (the run ended at {in_seconds(outcome.ended_at)})."
  })
}

fn stall_lines(outcome: Outcome) -> List<Text> {
  :stalled(waiting_clients) = outcome.ending else return []
  deadline = in_seconds(outcome.ended_at)
  if outcome.victories.is_empty() { return ["Stalled: no leader was elected by {deadline}."] }
  ["Stalled: {commands(waiting_clients)} still waiting at {deadline}."]
}

fn commands(count: Int) -> Text { count.with_noun("command", "commands") }

fn in_seconds(time: Duration) -> Text { "{time.float_seconds().to_fixed(3)} s" }
