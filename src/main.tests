// These tests run the real main on a simulated machine that has the examples.
import random
import server/scenarios { CommandResult, run_command, write_file }

const grid: [u8] = embed "../examples/grid.quorums"
const nested: [u8] = embed "../examples/nested.quorums"
const unsafe: [u8] = embed "../examples/unsafe.quorums"

const pair = """
  room one = a
  room two = b
  round_trip one two = 4ms
  election = all(a, b)
  write = all(a, b)

  """

fn with_examples(scene: fn()) {
  scenarios.run(main, autostart: false, () => {
    write_file("grid", grid)
    write_file("nested", nested)
    write_file("unsafe", unsafe)
    write_file("pair", pair)
    scene()
  })
}

test "check accepts formulas that overlap, and spells them out" with scenarios {
  stdout = """
    election = all(any(e1, e2, e3), any(w1, w2, w3), any(a1, a2, a3))
    write    = any(all(e1, e2, e3), all(w1, w2, w3), all(a1, a2, a3))
    Every election quorum shares a server with every write quorum.

    """
  with_examples(() => {
    expect run_command("check grid") == CommandResult { stdout }
    expect run_command("check nested").exit_code == 0
  })
}

test "formulas that don't overlap are refused, with an example" with scenarios {
  stdout = """
    Refused: these two quorums have no server in common, so a new leader could miss a write.
      election: e1, e2, w1, w2
      write:    e3, w3, a1, a2, a3

    """
  with_examples(() => {
    expect run_command(each("check unsafe", "report unsafe", "risk unsafe", "run unsafe"))
      == CommandResult { exit_code: 1, stdout }
  })
}

fn bad_input(message: Str) -> CommandResult {
  CommandResult { exit_code: 2, stderr: "quorums: {message}\n" }
}

test "a file that's missing or wrong exits with 2" with scenarios {
  with_examples(() => {
    write_file("typo", "room r = a\nwrite = all(b)")
    expect run_command("check typo") == bad_input("typo:2:13: no server or room above is named b")
    expect run_command("check gone") == bad_input("\"gone\": no such file or folder")
  })
}

test "a file is read as if one byte-order mark at its start weren't there" with scenarios {
  stdout = """
    election = all(a, b)
    write    = all(a, b)
    Every election quorum shares a server with every write quorum.

    """
  mark = "\u{FEFF}"
  no_keyword = "expected room, round_trip, election, write or downtime"
  (text, expected) = each(
    ("{mark}{pair}", CommandResult { stdout }),
    ("{mark}room r = a, a", bad_input("marked:1:13: the name a is already taken")),
    ("{mark}", bad_input("marked:1:1: the election formula is missing")),
    ("{mark}{mark}{pair}", bad_input("marked:1:1: {no_keyword}")),
    ("{pair}{mark}", bad_input("marked:6:1: {no_keyword}")),
  )
  with_examples(() => {
    write_file("marked", text)
    expect run_command("check marked") == expected
  })
}

test "check, report and run check downtime lines, but don't use them" with scenarios {
  command = each("check", "report --max-down 1", "run --for 1s --loss 5")
  with_examples(() => {
    write_file("shares", concat([grid, "downtime east = 100%\ndowntime e1 = 0%\n"]))
    expect run_command("{command} shares")
      == CommandResult { stdout: run_command("{command} grid").stdout }

    write_file("twice", concat([grid, "downtime annex = 2%\ndowntime annex = 3%\n"]))
    expect run_command("{command} twice")
      == bad_input("twice:16:10: the downtime of annex is given twice")
  })
}

test "run reports the leader and the commit times" with scenarios {
  // The election and each write take 4 ms, and the next command is offered 6 ms later.
  stdout = """
    w2 was elected at 0.004 s.
    Committed 200 commands, the last at 0.998 s.
    Commit time: median 4.00 ms, p99 4.00 ms, longest 8.00 ms.
    Messages per commit: 6.0.

    """
  with_examples(() => {
    expect run_command("run nested --leader w2 --for 1s --pause 6ms --clients 2 --jitter 0")
      == CommandResult { stdout }
  })
}

test "repeats add messages, and speed up no commit" with scenarios {
  with_examples(() => {
    plain = run_command("run nested --for 1s --jitter 0").stdout
    expect plain.ends_with("Messages per commit: 6.0.\n")

    // Three repeated proposals are each answered again, unless the run has ended by then.
    expect run_command("run nested --for 1s --jitter 0 --repeats 100").stdout
      == plain.replace("commit: 6.0.", "commit: 7.4.")
  })
}

test "run says when progress stalls" with scenarios {
  with_examples(() => {
    expect run_command("run nested --loss 100").stdout
      == "Stalled: no leader was elected by 20.000 s.\n"
    for faults in ["--down east@1s", "--cut e1,w1,a1@1s"] {
      expect run_command("run grid --for 2s {faults}").stdout
        .ends_with("Stalled: 1 command still waiting at 12.000 s.\n")
    }

    resumed = run_command("run grid --for 2s --down east@1s..1.5s").stdout
    expect resumed.contains("was elected at 1.5") and resumed.contains("the last at 1.99")
    expect not resumed.contains("Stalled")
  })
}

test "run waits for an outage that ends long after its time is up" with scenarios {
  with_examples(() => {
    expect run_command("run grid --down east@2s..30s").stdout.contains("the last at 30.")
  })
}

test "a stalled run gives its deadline, even if every server died earlier" with scenarios {
  set_time_limit(120s)
  (options, deadline) = each(
    ("grid --for 1s --down annex@0s --cut e3@1s..3601s", "3611.000"),
    ("pair --for 1s --down a,b@0s..3602s", "11.000"),
    ("pair --down a,b@0s", "20.000"),
  )
  with_examples(() => {
    expect run_command("run {options}")
      == CommandResult { stdout: "Stalled: no leader was elected by {deadline} s.\n" }
  })
}

test "the first commit time includes an outage at the start" with scenarios {
  stdout = """
    a was elected at 15.024 s.
    Committed 1 command, the last at 15.028 s.
    Commit time: median 15028.00 ms, p99 15028.00 ms, longest 15028.00 ms.
    Messages per commit: 2.0.

    """
  with_examples(() => {
    expect run_command("run pair --jitter 0 --down b@0s..15s") == CommandResult { stdout }
  })
}

test "the first commit time includes the first election" with scenarios {
  calm = """
    e1 was elected at 0.020 s.
    Committed 95 commands, the last at 0.998 s.
    Commit time: median 0.40 ms, p99 20.40 ms, longest 20.40 ms.
    Messages per commit: 4.0.

    """
  with_later_outage = """
    a was elected at 0.004 s.
    Committed 144 commands, the last at 30.030 s.
    Commit time: median 4.00 ms, p99 8.00 ms, longest 28024.00 ms.
    Messages per commit: 4.0.

    """
  with_examples(() => {
    expect run_command("run grid --jitter 0 --for 1s") == CommandResult { stdout: calm }
    expect run_command("run pair --jitter 0 --down b@2s..30s")
      == CommandResult { stdout: with_later_outage }
  })
}

test "a stall adds nothing to the messages per commit" with scenarios {
  stdout = """
    e1 was elected at 0.020 s.
    Committed 573 commands, the last at 1.996 s.
    Commit time: median 0.40 ms, p99 0.40 ms, longest 20.40 ms.
    Messages per commit: 4.0.
    Stalled: 3 commands still waiting at 20.000 s.

    """
  with_examples(() => {
    expect run_command("run grid --jitter 0 --clients 3 --down e2,w1,a1@2s")
      == CommandResult { stdout }
  })
}

test "a leader that's cut off adds only the retries of the command that it had" with scenarios {
  victories = """
    e1 was elected at 0.004 s.
    a3 was elected at 2.321 s.
    """
  with_examples(() => {
    output = run_command("run nested --cut east@2s").stdout
    expect output.starts_with(victories)
    figure = output.cut_text("Messages per commit: ").1 else panic("it has commits")
    expect figure.trim_suffix(".\n").to_float() is some(messages) and messages < 8.0
  })
}

test "healing the cut around a first leader that never won stops nothing" with scenarios {
  stdout = """
    e2 was elected at 0.330 s.
    Committed 930 commands, the last at 9.992 s.
    Commit time: median 0.40 ms, p99 0.40 ms, longest 330.68 ms.
    Messages per commit: 4.0.

    """
  cut = each("a3@0s", "a3@0s..5s")
  with_examples(() => {
    expect run_command("run grid --jitter 0 --seed 11 --leader a3 --cut {cut} --down west@3s")
      == CommandResult { stdout }
  })
}

test "run counts the commands that time out while a leader is replaced" with scenarios {
  stdout = """
    e1 was elected at 0.004 s.
    w3 was elected at 1.356 s.
    Committed 121 commands, the last at 3.012 s.
    Commit time: median 4.00 ms, p99 24.00 ms, longest 38.01 ms.
    Messages per commit: 6.2.
    Timed out: 3 commands, the last at 1.332 s.

    """
  with_examples(() => {
    expect run_command("run nested --jitter 0 --for 3s --down east@1005ms --timeout 100ms")
      == CommandResult { stdout }
  })
}

test "a commit just at the timeout is in time" with scenarios {
  stdout = """
    a was elected at 0.004 s.
    Committed 72 commands, the last at 1.002 s.
    Commit time: median 4.00 ms, p99 8.00 ms, longest 8.00 ms.
    Messages per commit: 2.0.

    """
  with_examples(() => {
    expect run_command("run pair --jitter 0 --for 1s --timeout 8ms") == CommandResult { stdout }
  })
}

test "a command's timeout runs from its first offer, with or without a leader" with scenarios {
  stdout = """
    a was elected at 0.524 s.
    Committed 34 commands, the last at 0.990 s.
    Commit time: median 4.00 ms, p99 88.00 ms, longest 88.00 ms.
    Messages per commit: 2.0.
    Timed out: 4 commands, the last at 0.430 s.

    """
  with_examples(() => {
    expect run_command("run pair --jitter 0 --for 1s --down b@0s..500ms --timeout 100ms")
      == CommandResult { stdout }
  })
}

test "clients that all time out leave nothing stalled" with scenarios {
  stdout = """
    e1 was elected at 0.020 s.
    Committed 573 commands, the last at 1.996 s.
    Commit time: median 0.40 ms, p99 0.40 ms, longest 20.40 ms.
    Messages per commit: 4.0.
    Timed out: 12 commands, the last at 3.036 s.

    """
  with_examples(() => {
    expect run_command(
      "run grid --jitter 0 --for 3s --clients 3 --down e2,w1,a1@2s --timeout 250ms"
    ) == CommandResult { stdout }
  })
}

test "a run with no leader stalls only if a client is still waiting" with scenarios {
  stalled = """
    Timed out: 1 command, the last at 15.000 s.
    Stalled: no leader was elected by 30.000 s.

    """
  with_examples(() => {
    expect run_command("run grid --for 930ms --down annex@0s --timeout 300ms")
      == CommandResult { stdout: "Timed out: 3 commands, the last at 0.920 s.\n" }
    expect run_command("run pair --for 20s --down a,b@0s --timeout 15s")
      == CommandResult { stdout: stalled }
  })
}

test "a timeout doesn't move the deadline" with scenarios {
  stdout = """
    a was elected at 0.004 s.
    Committed 71 commands, the last at 0.988 s.
    Commit time: median 4.00 ms, p99 8.00 ms, longest 8.00 ms.
    Messages per commit: 2.0.
    Timed out: 1 command, the last at 15.998 s.
    Stalled: 1 command still waiting at 30.000 s.

    """
  with_examples(() => {
    expect run_command("run pair --jitter 0 --for 20s --down b@1s --timeout 15s")
      == CommandResult { stdout }
  })
}

test "commands that reach the log after they timed out aren't shown as committed" with scenarios {
  // Five commands time out, and the leader finishes the last of their slots at 1.562 s. That holds
  // up the command that was offered at 1.548 s. The five add 40 messages to the others' 206.
  stdout = """
    a was elected at 0.004 s.
    Committed 103 commands, the last at 1.996 s.
    Commit time: median 4.00 ms, p99 8.00 ms, longest 14.00 ms.
    Messages per commit: 2.4.
    Timed out: 5 commands, the last at 1.538 s.

    """
  with_examples(() => {
    expect run_command("run pair --jitter 0 --for 2s --down b@1s..1.5s --timeout 100ms")
      == CommandResult { stdout }
  })
}

test "run names each outage that it didn't reach, as it was typed" with scenarios {
  stdout = """
    e1 was elected at 0.020 s.
    Committed 960 commands, the last at 9.994 s.
    Commit time: median 0.40 ms, p99 0.40 ms, longest 20.40 ms.
    Messages per commit: 4.0.
    Not reached: --down east@1m..2m (the run ended at 9.994 s).
    Not reached: --cut w1,annex@10000ms (the run ended at 9.994 s).

    """
  with_examples(() => {
    expect run_command("run grid --jitter 0 --cut w1,annex@10000ms --down east@1m..2m")
      == CommandResult { stdout }
  })
}

test "a stalled run reaches the outages that start before its deadline" with scenarios {
  stdout = """
    a was elected at 0.004 s.
    Committed 36 commands, the last at 0.498 s.
    Commit time: median 4.00 ms, p99 8.00 ms, longest 8.00 ms.
    Messages per commit: 2.0.
    Not reached: --cut a@11s (the run ended at 11.000 s).
    Stalled: 1 command still waiting at 11.000 s.

    """
  with_examples(() => {
    expect run_command("run pair --jitter 0 --for 1s --down b@500ms --cut a@5s --cut a@11s")
      == CommandResult { stdout }
  })
}

// The time at the end of a line such as "Stalled: no leader was elected by 1.500 s.", in ms.
fn closing_ms(line: Str) -> Int {
  seconds = line.words().list().last_items(2)[0]
  seconds.replace(".", "").to_int() else panic("the line ends with a time")
}

test "however a run ends, each outage starts before that or is named" (seed: u32) with scenarios {
  // These end with a commit, a timeout or a stall, and always at a whole millisecond.
  var rng = random.new(seed)
  fault = ["", " --loss 100", " --down b@50ms"][rng.below(3)]
  timeout = ["", " --timeout 6ms", " --timeout 70ms"][rng.below(3)]
  command = "run pair --jitter 0 --for {rng.between(100, 200)}ms{fault}{timeout}"
  with_examples(() => {
    // No quorum needs c, so its outages change nothing else.
    write_file("pair", "{pair}room far = c\nround_trip one far = 4ms\nround_trip two far = 4ms")
    plain = run_command(command).stdout
    end = plain.lines().filter(line => line.ends_with(" s.")).map(closing_ms).max()
      else panic("a run says how it ended")
    ended = "the run ended at {end / 1000}.{(end % 1000).zero_pad(3)} s"

    var options = "", downs = "", cuts = ""
    for _ in 0..6 {
      from = [end - 1, end, end + 1, rng.below(2 * end)][rng.below(4)]
      is_down = rng.chance(0.5)
      option = if is_down { "--down c@{from}ms" } else { "--cut far@{from}000us..2h" }
      options.add(" {option}")
      edit named = if is_down { downs } else { cuts }
      if from >= end { named.add("Not reached: {option} ({ended}).\n") }
    }

    stall = plain.find_bytes("Stalled") else plain.size
    expect run_command("{command}{options}")
      == CommandResult { stdout: "{plain[..stall]}{downs}{cuts}{plain[stall..]}" }
  })
}

test "only run takes a timeout, and it has to be above 0" with scenarios {
  with_examples(() => {
    expect run_command("run pair --timeout 0s")
      == bad_input("--timeout: must be above 0 (see --help)")
    expect run_command("run pair --timeout=-1ms")
      == bad_input("--timeout has to be a length of time, such as 250ms, 30s or 1h30m (see --help)")
    for command in ["check", "report", "risk"] {
      expect run_command("{command} pair --timeout 1s")
        == bad_input("unknown option --timeout (see --help)")
    }
  })
}

test "run refuses options that make no sense" with scenarios {
  with_examples(() => {
    for (option, problem) in [
      ("--leader east", "no server has that name"),
      ("--down north@1s", "no server or room is named north"),
      ("--cut east@2s..2s", "it has to end after it starts"),
      ("--down east", "write it like east@2s or e1,w1@2s..5s"),
      ("--down @1s", "write it like east@2s or e1,w1@2s..5s"),
      ("--down east@-1s", "write it like east@2s or e1,w1@2s..5s"),
      ("--down east@soon", "write it like east@2s or e1,w1@2s..5s"),
      ("--down east@1s..", "write it like east@2s or e1,w1@2s..5s"),
      ("--down east@0s...15s", "write it like east@2s or e1,w1@2s..5s"),
    ] {
      expect run_command("run grid {option}") == bad_input("{option}: {problem}")
    }

    expect run_command("run grid --loss 101")
      == bad_input("--loss: must be from 0 to 100 (see --help)")
    expect run_command("run grid --pause 0s") == bad_input("--pause: must be above 0 (see --help)")
  })
}

test "report sets a grid beside a plain majority" with scenarios {
  stdout = """
    Leader       Quorums   Election  Median commit  p99 commit  Messages per commit
    e1 in east   yours     21.45 ms        0.42 ms     0.44 ms                  4.0
    e1 in east   majority   4.26 ms        4.25 ms     4.39 ms                  8.0
    w1 in west   yours     25.75 ms        0.42 ms     0.44 ms                  4.0
    w1 in west   majority   4.24 ms        4.25 ms     4.38 ms                  8.0
    a1 in annex  yours     25.75 ms        0.42 ms     0.44 ms                  4.0
    a1 in annex  majority  21.18 ms       21.24 ms    21.96 ms                  8.0

    Rooms down  Quorums   Progress                Commit if leader lives  Pause if leader dies
    east        yours     while the leader lives                 0.42 ms                stalls
    east        majority  goes on                               25.47 ms             399.01 ms
    west        yours     while the leader lives                 0.42 ms                stalls
    west        majority  goes on                               21.25 ms             333.97 ms
    annex       yours     while the leader lives                 0.42 ms                stalls
    annex       majority  goes on                                4.25 ms             290.32 ms
    Raise --max-down to see more than 1 room fail together.

    """
  with_examples(() => {
    expect run_command("report grid --max-down 1") == CommandResult { stdout }
  })
}

test "the grid's pauses are near the medians of 400 runs" with scenarios {
  with_examples(() => {
    report = run_command("report grid --max-down 1").stdout
    rows = report.lines().filter(line => line.contains("goes on"))
    for at, median in [400.0, 328.0, 288.0] {
      pause = rows[at].words().list().last_items(2)[0]
      expect pause.to_float() is some(ms) and (ms - median).abs() < 20.0
    }
  })
}

test "report lists the pairs of rooms that stop progress" with scenarios {
  with_examples(() => {
    report = run_command("report nested").stdout
    stops = report.lines().filter(line => line.contains("yours") and line.contains("stops"))
    expect stops.map(line => line.cut_text("  ").0)
      == ["east + west", "east + annex", "west + annex"]
    expect not report.contains("--max-down")
    expect run_command("report nested --max-down 2").stdout == report
  })
}

// A quorum is any three whole rooms of the five.
fn five_uneven_rooms() -> Text {
  var text = "room a = a1\nroom b = b1, b2\nroom c = c1\nroom d = d1, d2, d3\nroom e = e1\n"
  rooms = ["a", "b", "c", "d", "e"]
  for at, from in rooms {
    for to in rooms[at..] { text.add("round_trip {from} {to} = 1ms\n") }
  }

  formula = "majority(all(a), all(b), all(c), all(d), all(e))"
  "{text}election = {formula}\nwrite = {formula}"
}

test "report fails up to three rooms together, whatever their sizes" with scenarios {
  set_time_limit(120s)
  with_examples(() => {
    write_file("five", five_uneven_rooms())
    report = run_command("report five").stdout
    expect report.ends_with("Raise --max-down to see more than 3 rooms fail together.\n")

    failures = report.cut_text("Rooms down").1 else panic("a report has two tables")
    rows = failures.lines().filter(line => line.contains("yours"))
    expect rows.size == 5 + 10 + 10
    for row in rows {
      expect row.contains(if row.count("+") == 2 { "stops" } else { "goes on" })

      // The leader really died, since the others waited four heartbeat periods or more.
      if row.words().list().last_items(2) is [pause, "ms"] {
        expect pause.to_float() is some(ms) and ms >= 200.0
      }
    }
  })
}

test "report copes with a single server" with scenarios {
  with_examples(() => {
    write_file("solo", "room r = a\nelection = a\nwrite = a")
    last_row = run_command("report solo").stdout.lines().last()?.words().list()
    expect last_row == ["r", "majority", "stops", "-", "stalls"]
  })
}

test "risk sets a grid beside a plain majority" with scenarios {
  stdout = """
    Outcome          Quorums   Minutes a year  Rooms  Servers  Example
    writes stop      yours              15.17      3        3  e1, w1, a1
    writes stop      majority            3.88      2        5  e1, e2, e3, w1, w2
    elections stop   yours            1576.80      1        3  e1, e2, e3
    elections stop   majority            3.88      2        5  e1, e2, e3, w1, w2
    a write is lost  yours                  -      1        3  e1, e2, e3
    a write is lost  majority               -      2        5  e1, e2, e3, w1, w2

    """
  with_examples(() => { expect run_command("risk grid") == CommandResult { stdout } })
}

test "risk takes shares of time from the file before the options" with scenarios {
  stdout = """
    Outcome          Quorums   Minutes a year  Rooms  Servers  Example
    writes stop      yours              33.73      2        4  e1, e2, w1, w2
    writes stop      majority           51.41      2        5  e1, e2, e3, w1, w2
    elections stop   yours              33.73      2        4  e1, e2, w1, w2
    elections stop   majority           51.41      2        5  e1, e2, e3, w1, w2
    a write is lost  yours                  -      2        4  e1, e2, w1, w2
    a write is lost  majority               -      2        5  e1, e2, e3, w1, w2

    """
  with_examples(() => {
    write_file("shares", concat([nested, "downtime annex = 2%\ndowntime w3 = 10%\n"]))
    expect run_command("risk shares --server-downtime 0.5") == CommandResult { stdout }
  })
}

test "risk counts a hub once, and lists servers in the order of the room lines" with scenarios {
  hub = """
    room south = z, downtime
    room north = hub, b
    room attic = spare
    round_trip south south = 400us
    round_trip north north = 400us
    round_trip south north = 4ms
    round_trip south attic = 4ms
    round_trip north attic = 4ms
    election = any(hub, all(b, downtime, z))
    write = any(all(hub, b), all(hub, downtime), all(hub, z))

    """
  stdout = """
    Outcome          Quorums   Minutes a year  Rooms  Servers  Example
    writes stop      yours           53033.04      1        1  hub
    writes stop      majority         4499.14      2        3  z, downtime, hub
    elections stop   yours           14243.76      1        2  z, hub
    elections stop   majority         4499.14      2        3  z, downtime, hub
    a write is lost  yours                  -      1        2  z, hub
    a write is lost  majority               -      2        3  z, downtime, hub

    """
  with_examples(() => {
    write_file("hub", hub)
    expect run_command("risk hub --server-downtime 10 --room-downtime 0")
      == CommandResult { stdout }
  })
}

test "downtime changes only the minutes, from none of the year to all of it" with scenarios {
  (options, minutes) = each(
    ("--server-downtime 0 --room-downtime 0", "0.00"),
    ("--server-downtime -0 --room-downtime -0", "0.00"),
    ("--server-downtime 100", "525600.00"),
    ("--room-downtime 100", "525600.00"),
  )
  with_examples(() => {
    row = run_command("risk grid {options}").stdout.lines()[1].words().list().join(" ")
    expect row == "writes stop yours {minutes} 3 3 e1, w1, a1"
  })
}

test "risk refuses shares that make no sense" with scenarios {
  with_examples(() => {
    for option in ["--server-downtime", "--room-downtime"] {
      expect run_command("risk grid {option} 101")
        == bad_input("{option}: must be from 0 to 100 (see --help)")
    }

    write_file("twice", concat([grid, "downtime annex = 2%\ndowntime annex = 3%\n"]))
    expect run_command("risk twice")
      == bad_input("twice:16:10: the downtime of annex is given twice")
  })
}

test "risk takes rooms and servers out of service, and their names may overlap" with scenarios {
  stdout = """
    Outcome          Quorums   Minutes a year  Rooms  Servers  Example
    writes stop      yours           11642.41      1        1  w1
    writes stop      majority        26758.81      1        1  w1
    elections stop   yours           11642.41      1        1  w1
    elections stop   majority        26758.81      1        1  w1
    a write is lost  yours                  -      2        4  w1, w3, a1, a2
    a write is lost  majority               -      2        5  w1, w3, a1, a2, a3

    """
  with_examples(() => {
    expect run_command("risk nested --without east,w2 --without e1") == CommandResult { stdout }
  })
}

test "risk shows an outcome that already holds, and a write that can't be lost" with scenarios {
  stdout = """
    Outcome          Quorums   Minutes a year  Rooms  Servers  Example
    writes stop      yours          525600.00      0        0  -
    writes stop      majority         2340.53      1        2  e1, e3
    elections stop   yours            1732.42      1        2  e1, e3
    elections stop   majority         2340.53      1        2  e1, e3
    a write is lost  yours                  -      -        -  -
    a write is lost  majority               -      3        5  e1, e3, w2, w3, a2

    """
  with_examples(() => {
    expect run_command("risk grid --without e2,w1,a1") == CommandResult { stdout }
  })
}

test "risk refuses an unknown or empty name, before it checks the overlap" with scenarios {
  file = each("grid", "unsafe")
  with_examples(() => {
    expect run_command("risk {file} --without east --without w1,north")
      == bad_input("--without w1,north: no server or room is named north")
    for names in ["", "e1,", ",e1", "e1,,w1"] {
      expect run_command("risk {file} --without={names}")
        == bad_input("--without {names}: write it like east,w2")
    }
  })
}
