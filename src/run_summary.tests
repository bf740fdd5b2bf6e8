import ./shapes { any_column, any_row, cluster_with }
import ./simulation { Commit, Victory }

test "a run's median, p99 and longest are taken from its commit times in any order" {
  // These take 200 ms, 199 ms and so on, down to 1 ms.
  commits = List.filled_by(200, n => Commit {
    command: n,
    offered_at: 1s * n,
    at: 1s * n + 1ms * (200 - n),
  })

  victories: List<Victory> = [Victory { leader: 0, at: 4ms }, Victory { leader: 4, at: 2301ms }]
  outcome = Outcome {
    victories,
    commits,
    write_messages: 1260,
    ending: :stalled(2),
    ended_at: 210s,
  }

  expect describe_run(cluster_with(any_column(), any_row()), [], outcome) == """
    e1 was elected at 0.004 s.
    w2 was elected at 2.301 s.
    Committed 200 commands, the last at 199.001 s.
    Commit time: median 100.00 ms, p99 198.00 ms, longest 200.00 ms.
    Messages per commit: 6.3.
    Stalled: 2 commands still waiting at 210.000 s.
    """
}
