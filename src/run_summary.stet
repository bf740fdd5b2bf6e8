// What the `run` command prints.
import ./cluster { Cluster }
import ./run_options { GivenOutage }
import ./simulation { Outcome }
import ./summary { commit_times, in_ms, messages_per_commit }

fn in_seconds(time: Duration) -> Text { "{time.float_seconds().to_fixed(3)} s" }

pub fn describe_run(cluster: Cluster, outages: [GivenOutage], outcome: Outcome) -> Text {
  var lines = outcome.victories.map(victory => {
    "{cluster.machines[victory.leader].name} was elected at {in_seconds(victory.at)}."
  })

  if outcome.commits.last() is some(last) and commit_times(outcome) is some(times) {
    lines.push(
      "Committed {outcome.commits.size.with_noun("command", "commands")}, the last at {in_seconds(last.at)}."
    )
    lines.push(
      "Commit time: median {in_ms(times.median)}, p99 {in_ms(times.p99)}, longest {in_ms(times.longest)}."
    )
    lines.push("Messages per commit: {messages_per_commit(outcome)}.")
  }

  if outcome.timeouts.last() is some(last) {
    lines.push(
      "Timed out: {outcome.timeouts.size.with_noun("command", "commands")}, the last at {in_seconds(last.at)}."
    )
  }

  end = outcome.end()
  for given in outages {
    if given.outage.from >= end {
      lines.push("Not reached: {given.option} (the run ended at {in_seconds(end)}).")
    }
  }

  if outcome.waiting_clients == 0 { return lines.join("\n") }

  deadline = in_seconds(outcome.deadline)
  if outcome.victories.is_empty() {
    lines.push("Stalled: no leader was elected by {deadline}.")
  } else {
    lines.push(
      "Stalled: {outcome.waiting_clients.with_noun("command", "commands")} still waiting at {deadline}."
    )
  }

  lines.join("\n")
}
