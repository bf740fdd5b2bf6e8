// When `run` gives up, and which outages it says that it never reached.
import random
import server/scenarios { CommandResult, run_command, write_file }
import ../main { pair, with_examples }

// The time at the end of a line such as "Stalled: no leader was elected by 1.500 s.", in ms.
fn closing_ms(line: Str) -> Int {
  seconds = line.words().list().last_items(2)[0]
  seconds.replace(".", "").to_int() else panic("the line ends with a time")
}

test "run says when progress stalls" with scenarios {
  with_examples(() => {
    expect run_command("run nested --loss 100").stdout
      == "Stalled: no leader was elected by 20.000 s.\n"
    for faults in ["--down east@1s", "--cut e1,w1,a1@1s"] {
      expect run_command("run grid --for 2s {faults}").stdout
        .ends_with("Stalled: 1 command still waiting at 12.000 s.\n")
    }

    resumed = run_command("run grid --for 2s --down east@1s..1.5s").stdout
    expect resumed.contains("was elected at 1.5") and resumed.contains("the last at 1.99")
    expect not resumed.contains("Stalled")
  })
}

test "run waits for an outage that ends long after its time is up" with scenarios {
  with_examples(() => {
    expect run_command("run grid --down east@2s..30s").stdout.contains("the last at 30.")
  })
}

test "a stalled run gives its deadline, even if every server died earlier" with scenarios {
  set_time_limit(120s)
  (options, deadline) = each(
    ("grid --for 1s --down annex@0s --cut e3@1s..3601s", "3611.000"),
    ("pair --for 1s --down a,b@0s..3602s", "11.000"),
    ("pair --down a,b@0s", "20.000"),
  )
  with_examples(() => {
    expect run_command("run {options}")
      == CommandResult { stdout: "Stalled: no leader was elected by {deadline} s.\n" }
  })
}

test "run names each outage that it didn't reach, as it was typed" with scenarios {
  stdout = """
    e1 was elected at 0.020 s.
    Committed 960 commands, the last at 9.994 s.
    Commit time: median 0.40 ms, p99 0.40 ms, longest 20.40 ms.
    Messages per commit: 4.0.
    Not reached: --down east@1m..2m (the run ended at 9.994 s).
    Not reached: --cut w1,annex@10000ms (the run ended at 9.994 s).

    """
  with_examples(() => {
    expect run_command("run grid --jitter 0 --cut w1,annex@10000ms --down east@1m..2m")
      == CommandResult { stdout }
  })
}

test "a stalled run reaches the outages that start before its deadline" with scenarios {
  stdout = """
    a was elected at 0.004 s.
    Committed 36 commands, the last at 0.498 s.
    Commit time: median 4.00 ms, p99 8.00 ms, longest 8.00 ms.
    Messages per commit: 2.0.
    Not reached: --cut a@11s (the run ended at 11.000 s).
    Stalled: 1 command still waiting at 11.000 s.

    """
  with_examples(() => {
    expect run_command("run pair --jitter 0 --for 1s --down b@500ms --cut a@5s --cut a@11s")
      == CommandResult { stdout }
  })
}

test "however a run ends, each outage starts before that or is named" (seed: u32) with scenarios {
  // These end with a commit, a timeout or a stall, and always at a whole millisecond.
  var rng = random.new(seed)
  fault = ["", " --loss 100", " --down b@50ms"][rng.below(3)]
  timeout = ["", " --timeout 6ms", " --timeout 70ms"][rng.below(3)]
  command = "run pair --jitter 0 --for {rng.between(100, 200)}ms{fault}{timeout}"
  with_examples(() => {
    // No quorum needs c, so its outages change nothing else.
    write_file("pair", "{pair}room far = c\nround_trip one far = 4ms\nround_trip two far = 4ms")
    plain = run_command(command).stdout
    end = plain.lines().filter(line => line.ends_with(" s.")).map(closing_ms).max()
      else panic("a run says how it ended")
    ended = "the run ended at {end / 1000}.{(end % 1000).zero_pad(3)} s"

    var options = "", downs = "", cuts = ""
    for _ in 0..6 {
      from = [end - 1, end, end + 1, rng.below(2 * end)][rng.below(4)]
      is_down = rng.chance(0.5)
      option = if is_down { "--down c@{from}ms" } else { "--cut far@{from}000us..2h" }
      options.add(" {option}")
      edit named = if is_down { downs } else { cuts }
      if from >= end { named.add("Not reached: {option} ({ended}).\n") }
    }

    stall = plain.find_bytes("Stalled") else plain.size
    expect run_command("{command}{options}")
      == CommandResult { stdout: "{plain[..stall]}{downs}{cuts}{plain[stall..]}" }
  })
}
