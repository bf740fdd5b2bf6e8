// What `run` says when its clients have a `--timeout`.
import server/scenarios { CommandResult, run_command }
import ../main { with_examples }

test "run counts the commands that time out while a leader is replaced" with scenarios {
  stdout = """
    e1 was elected at 0.004 s.
    w3 was elected at 1.356 s.
    Committed 121 commands, the last at 3.012 s.
    Commit time: median 4.00 ms, p99 24.00 ms, longest 38.01 ms.
    Messages per commit: 6.2.
    Timed out: 3 commands, the last at 1.332 s.

    """
  with_examples(() => {
    expect run_command("run nested --jitter 0 --for 3s --down east@1005ms --timeout 100ms")
      == CommandResult { stdout }
  })
}

test "a commit just at the timeout is in time" with scenarios {
  stdout = """
    a was elected at 0.004 s.
    Committed 72 commands, the last at 1.002 s.
    Commit time: median 4.00 ms, p99 8.00 ms, longest 8.00 ms.
    Messages per commit: 2.0.

    """
  with_examples(() => {
    expect run_command("run pair --jitter 0 --for 1s --timeout 8ms") == CommandResult { stdout }
  })
}

test "a command's timeout runs from its first offer, with or without a leader" with scenarios {
  stdout = """
    a was elected at 0.524 s.
    Committed 34 commands, the last at 0.990 s.
    Commit time: median 4.00 ms, p99 88.00 ms, longest 88.00 ms.
    Messages per commit: 2.0.
    Timed out: 4 commands, the last at 0.430 s.

    """
  with_examples(() => {
    expect run_command("run pair --jitter 0 --for 1s --down b@0s..500ms --timeout 100ms")
      == CommandResult { stdout }
  })
}

test "commands that reach the log after they timed out aren't shown as committed" with scenarios {
  // Five commands time out, and the leader finishes the last of their slots at 1.562 s. That holds
  // up the command that was offered at 1.548 s. The five add 40 messages to the others' 206.
  stdout = """
    a was elected at 0.004 s.
    Committed 103 commands, the last at 1.996 s.
    Commit time: median 4.00 ms, p99 8.00 ms, longest 14.00 ms.
    Messages per commit: 2.4.
    Timed out: 5 commands, the last at 1.538 s.

    """
  with_examples(() => {
    expect run_command("run pair --jitter 0 --for 2s --down b@1s..1.5s --timeout 100ms")
      == CommandResult { stdout }
  })
}

test "clients that all time out leave nothing stalled" with scenarios {
  stdout = """
    e1 was elected at 0.020 s.
    Committed 573 commands, the last at 1.996 s.
    Commit time: median 0.40 ms, p99 0.40 ms, longest 20.40 ms.
    Messages per commit: 4.0.
    Timed out: 12 commands, the last at 3.036 s.

    """
  with_examples(() => {
    expect run_command(
      "run grid --jitter 0 --for 3s --clients 3 --down e2,w1,a1@2s --timeout 250ms"
    ) == CommandResult { stdout }
  })
}

test "a run with no leader stalls only if a client is still waiting" with scenarios {
  stalled = """
    Timed out: 1 command, the last at 15.000 s.
    Stalled: no leader was elected by 30.000 s.

    """
  with_examples(() => {
    expect run_command("run grid --for 930ms --down annex@0s --timeout 300ms")
      == CommandResult { stdout: "Timed out: 3 commands, the last at 0.920 s.\n" }
    expect run_command("run pair --for 20s --down a,b@0s --timeout 15s")
      == CommandResult { stdout: stalled }
  })
}

test "a timeout doesn't move the deadline" with scenarios {
  stdout = """
    a was elected at 0.004 s.
    Committed 71 commands, the last at 0.988 s.
    Commit time: median 4.00 ms, p99 8.00 ms, longest 8.00 ms.
    Messages per commit: 2.0.
    Timed out: 1 command, the last at 15.998 s.
    Stalled: 1 command still waiting at 30.000 s.

    """
  with_examples(() => {
    expect run_command("run pair --jitter 0 --for 20s --down b@1s --timeout 15s")
      == CommandResult { stdout }
  })
}
