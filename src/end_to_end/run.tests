// What `run` says about leaders, commit times and messages.
import server/scenarios { CommandResult, run_command }
import ../main { with_examples }

test "run reports the leader and the commit times" with scenarios {
  // The election and each write take 4 ms, and the next command is offered 6 ms later.
  stdout = """
    w2 was elected at 0.004 s.
    Committed 200 commands, the last at 0.998 s.
    Commit time: median 4.00 ms, p99 4.00 ms, longest 8.00 ms.
    Messages per commit: 6.0.

    """
  with_examples(() => {
    expect run_command("run nested --leader w2 --for 1s --pause 6ms --clients 2 --jitter 0")
      == CommandResult { stdout }
  })
}

test "healing the cut around a first leader that never won stops nothing" with scenarios {
  stdout = """
    e2 was elected at 0.330 s.
    Committed 930 commands, the last at 9.992 s.
    Commit time: median 0.40 ms, p99 0.40 ms, longest 330.68 ms.
    Messages per commit: 4.0.

    """
  cut = each("a3@0s", "a3@0s..5s")
  with_examples(() => {
    expect run_command("run grid --jitter 0 --seed 11 --leader a3 --cut {cut} --down west@3s")
      == CommandResult { stdout }
  })
}

test "the first commit time includes the first election" with scenarios {
  calm = """
    e1 was elected at 0.020 s.
    Committed 95 commands, the last at 0.998 s.
    Commit time: median 0.40 ms, p99 20.40 ms, longest 20.40 ms.
    Messages per commit: 4.0.

    """
  with_later_outage = """
    a was elected at 0.004 s.
    Committed 144 commands, the last at 30.030 s.
    Commit time: median 4.00 ms, p99 8.00 ms, longest 28024.00 ms.
    Messages per commit: 4.0.

    """
  with_examples(() => {
    expect run_command("run grid --jitter 0 --for 1s") == CommandResult { stdout: calm }
    expect run_command("run pair --jitter 0 --down b@2s..30s")
      == CommandResult { stdout: with_later_outage }
  })
}

test "the first commit time includes an outage at the start" with scenarios {
  stdout = """
    a was elected at 15.024 s.
    Committed 1 command, the last at 15.028 s.
    Commit time: median 15028.00 ms, p99 15028.00 ms, longest 15028.00 ms.
    Messages per commit: 2.0.

    """
  with_examples(() => {
    expect run_command("run pair --jitter 0 --down b@0s..15s") == CommandResult { stdout }
  })
}

test "repeats add messages, and speed up no commit" with scenarios {
  with_examples(() => {
    plain = run_command("run nested --for 1s --jitter 0").stdout
    expect plain.ends_with("Messages per commit: 6.0.\n")

    // Three repeated proposals are each answered again, unless the run has ended by then.
    expect run_command("run nested --for 1s --jitter 0 --repeats 100").stdout
      == plain.replace("commit: 6.0.", "commit: 7.4.")
  })
}

test "a stall adds nothing to the messages per commit" with scenarios {
  stdout = """
    e1 was elected at 0.020 s.
    Committed 573 commands, the last at 1.996 s.
    Commit time: median 0.40 ms, p99 0.40 ms, longest 20.40 ms.
    Messages per commit: 4.0.
    Stalled: 3 commands still waiting at 20.000 s.

    """
  with_examples(() => {
    expect run_command("run grid --jitter 0 --clients 3 --down e2,w1,a1@2s")
      == CommandResult { stdout }
  })
}

test "a leader that's cut off adds only the retries of the command that it had" with scenarios {
  victories = """
    e1 was elected at 0.004 s.
    a3 was elected at 2.321 s.
    """
  with_examples(() => {
    output = run_command("run nested --cut east@2s").stdout
    expect output.starts_with(victories)
    figure = output.cut_text("Messages per commit: ").1 else panic("it has commits")
    expect figure.trim_suffix(".\n").to_float() is some(messages) and messages < 8.0
  })
}
