// Sums up a simulated run for people.
import ./cluster { Cluster }
import ./network { Outage }
import ./simulation { Outcome }

pub data CommitTimes { median: Duration, p99: Duration, longest: Duration }

// Returns none if nothing was committed.
pub fn commit_times(outcome: Outcome) -> CommitTimes? {
  times = outcome.commits.map(commit => commit.at - commit.offered_at).sorted()
  longest = try times.last()
  CommitTimes { median: percentile(times, 50), p99: percentile(times, 99), longest }
}

// The shortest time that at least this share of the times don't exceed.
pub fn percentile(sorted_times: [Duration], percent: Int) -> Duration {
  sorted_times[(sorted_times.size * percent).ceil_div(100) - 1]
}

pub fn messages_per_commit(outcome: Outcome) -> Text {
  require not outcome.commits.is_empty()

  (F64(outcome.write_messages) / F64(outcome.commits.size)).to_fixed(1)
}

pub fn in_ms(time: Duration) -> Text { "{(F64(time.micros()) / 1000.0).to_fixed(2)} ms" }

fn in_seconds(time: Duration) -> Text { "{time.float_seconds().to_fixed(3)} s" }

pub fn describe_run(cluster: Cluster, outages: [Outage], outcome: Outcome) -> Text {
  var lines = outcome.victories.map(victory => {
    "{cluster.machines[victory.leader].name} was elected at {in_seconds(victory.at)}."
  })

  if outcome.commits.last() is some(last) and commit_times(outcome) is some(times) {
    lines.push(
      "Committed {outcome.commits.size.with_noun("command", "commands")}, the last at {in_seconds(last.at)}."
    )
    lines.push(
      "Commit time: median {in_ms(times.median)}, p99 {in_ms(times.p99)}, longest {in_ms(times.longest)}."
    )
    lines.push("Messages per commit: {messages_per_commit(outcome)}.")
  }

  if outcome.timeouts.last() is some(last) {
    lines.push(
      "Timed out: {outcome.timeouts.size.with_noun("command", "commands")}, the last at {in_seconds(last.at)}."
    )
  }

  end = outcome.end()
  for outage in outages {
    if outage.from >= end {
      lines.push("Not reached: {outage.option} (the run ended at {in_seconds(end)}).")
    }
  }

  if outcome.waiting_clients == 0 { return lines.join("\n") }

  deadline = in_seconds(outcome.deadline)
  if outcome.victories.is_empty() {
    lines.push("Stalled: no leader was elected by {deadline}.")
  } else {
    lines.push(
      "Stalled: {outcome.waiting_clients.with_noun("command", "commands")} still waiting at {deadline}."
    )
  }

  lines.join("\n")
}

expect percentile([1ms], 50) == 1ms and percentile([1ms, 2ms, 3ms, 4ms], 50) == 2ms
expect percentile(List.filled_by(200, n => 1ms * (n + 1)), 99) == 198ms
