// What `report` prints.
import server/scenarios { CommandResult, run_command, write_file }
import ../main { with_examples }

// A quorum is any three whole rooms of the five.
fn five_uneven_rooms() -> Text {
  var text = "room a = a1\nroom b = b1, b2\nroom c = c1\nroom d = d1, d2, d3\nroom e = e1\n"
  rooms = ["a", "b", "c", "d", "e"]
  for at, from in rooms {
    for to in rooms[at..] { text.add("round_trip {from} {to} = 1ms\n") }
  }

  formula = "majority(all(a), all(b), all(c), all(d), all(e))"
  "{text}election = {formula}\nwrite = {formula}"
}

test "report sets a grid beside a plain majority" with scenarios {
  stdout = """
    Leader       Quorums   Election  Median commit  p99 commit  Messages per commit
    e1 in east   yours     21.45 ms        0.42 ms     0.44 ms                  4.0
    e1 in east   majority   4.26 ms        4.25 ms     4.39 ms                  8.0
    w1 in west   yours     25.75 ms        0.42 ms     0.44 ms                  4.0
    w1 in west   majority   4.24 ms        4.25 ms     4.38 ms                  8.0
    a1 in annex  yours     25.75 ms        0.42 ms     0.44 ms                  4.0
    a1 in annex  majority  21.18 ms       21.24 ms    21.96 ms                  8.0

    Rooms down  Quorums   Progress                Commit if leader lives  Pause if leader dies
    east        yours     while the leader lives                 0.42 ms                stalls
    east        majority  goes on                               25.47 ms             399.01 ms
    west        yours     while the leader lives                 0.42 ms                stalls
    west        majority  goes on                               21.25 ms             333.97 ms
    annex       yours     while the leader lives                 0.42 ms                stalls
    annex       majority  goes on                                4.25 ms             290.32 ms
    Raise --max-down to see more than 1 room fail together.

    """
  with_examples(() => {
    expect run_command("report grid --max-down 1") == CommandResult { stdout }
  })
}

test "the grid's pauses are near the medians of 400 runs" with scenarios {
  with_examples(() => {
    report = run_command("report grid --max-down 1").stdout
    rows = report.lines().filter(line => line.contains("goes on"))
    for at, median in [400.0, 328.0, 288.0] {
      pause = rows[at].words().list().last_items(2)[0]
      expect pause.to_float() is some(ms) and (ms - median).abs() < 20.0
    }
  })
}

test "report lists the pairs of rooms that stop progress" with scenarios {
  with_examples(() => {
    report = run_command("report nested").stdout
    stops = report.lines().filter(line => line.contains("yours") and line.contains("stops"))
    expect stops.map(line => line.cut_text("  ").0)
      == ["east + west", "east + annex", "west + annex"]
    expect not report.contains("--max-down")
    expect run_command("report nested --max-down 2").stdout == report
  })
}

test "report fails up to three rooms together, whatever their sizes" with scenarios {
  set_time_limit(120s)
  with_examples(() => {
    write_file("five", five_uneven_rooms())
    report = run_command("report five").stdout
    expect report.ends_with("Raise --max-down to see more than 3 rooms fail together.\n")

    failures = report.cut_text("Rooms down").1 else panic("a report has two tables")
    rows = failures.lines().filter(line => line.contains("yours"))
    expect rows.size == 5 + 10 + 10
    for row in rows {
      expect row.contains(if row.count("+") == 2 { "stops" } else { "goes on" })

      // The leader really died, since the others waited four heartbeat periods or more.
      if row.words().list().last_items(2) is [pause, "ms"] {
        expect pause.to_float() is some(ms) and ms >= 200.0
      }
    }
  })
}

test "report copes with a single server" with scenarios {
  with_examples(() => {
    write_file("solo", "room r = a\nelection = a\nwrite = a")
    last_row = run_command("report solo").stdout.lines().last()?.words().list()
    expect last_row == ["r", "majority", "stops", "-", "stalls"]
  })
}
