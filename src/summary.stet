// The figures that sum up a simulated run, in both `run` and `report`.
import ./simulation { Outcome }

pub data CommitTimes { median: Duration, p99: Duration, longest: Duration }

// Returns none if nothing was committed.
pub fn commit_times(outcome: Outcome) -> CommitTimes? {
  times = outcome.commits.map(commit => commit.at - commit.offered_at).sorted()
  longest = try times.last()
  CommitTimes { median: percentile(times, 50), p99: percentile(times, 99), longest }
}

// The shortest time that at least this share of the times don't exceed.
pub fn percentile(sorted_times: [Duration], percent: Int) -> Duration {
  sorted_times[(sorted_times.size * percent).ceil_div(100) - 1]
}

pub fn messages_per_commit(outcome: Outcome) -> Text {
  require not outcome.commits.is_empty()

  (F64(outcome.write_messages) / F64(outcome.commits.size)).to_fixed(1)
}

pub fn in_ms(time: Duration) -> Text { "{(F64(time.micros()) / 1000.0).to_fixed(2)} ms" }

expect percentile([1ms], 50) == 1ms and percentile([1ms, 2ms, 3ms, 4ms], 50) == 2ms
expect percentile(List.filled_by(200, n => 1ms * (n + 1)), 99) == 198ms
