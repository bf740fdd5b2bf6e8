// What `risk` prints.
import server/scenarios { CommandResult, run_command, write_file }
import ../main { nested, with_examples }

test "risk sets a grid beside a plain majority" with scenarios {
  stdout = """
    Outcome          Quorums   Minutes a year  Rooms  Servers  Example
    writes stop      yours              15.17      3        3  e1, w1, a1
    writes stop      majority            3.88      2        5  e1, e2, e3, w1, w2
    elections stop   yours            1576.80      1        3  e1, e2, e3
    elections stop   majority            3.88      2        5  e1, e2, e3, w1, w2
    a write is lost  yours                  -      1        3  e1, e2, e3
    a write is lost  majority               -      2        5  e1, e2, e3, w1, w2

    """
  with_examples(() => { expect run_command("risk grid") == CommandResult { stdout } })
}

test "risk takes shares of time from the file before the options" with scenarios {
  stdout = """
    Outcome          Quorums   Minutes a year  Rooms  Servers  Example
    writes stop      yours              33.73      2        4  e1, e2, w1, w2
    writes stop      majority           51.41      2        5  e1, e2, e3, w1, w2
    elections stop   yours              33.73      2        4  e1, e2, w1, w2
    elections stop   majority           51.41      2        5  e1, e2, e3, w1, w2
    a write is lost  yours                  -      2        4  e1, e2, w1, w2
    a write is lost  majority               -      2        5  e1, e2, e3, w1, w2

    """
  with_examples(() => {
    write_file("shares", concat([nested, "downtime annex = 2%\ndowntime w3 = 10%\n"]))
    expect run_command("risk shares --server-downtime 0.5") == CommandResult { stdout }
  })
}

test "downtime changes only the minutes, from none of the year to all of it" with scenarios {
  (options, minutes) = each(
    ("--server-downtime 0 --room-downtime 0", "0.00"),
    ("--server-downtime -0 --room-downtime -0", "0.00"),
    ("--server-downtime 100", "525600.00"),
    ("--room-downtime 100", "525600.00"),
  )
  with_examples(() => {
    row = run_command("risk grid {options}").stdout.lines()[1].words().list().join(" ")
    expect row == "writes stop yours {minutes} 3 3 e1, w1, a1"
  })
}

test "risk counts a hub once, and lists servers in the order of the room lines" with scenarios {
  hub = """
    room south = z, downtime
    room north = hub, b
    room attic = spare
    round_trip south south = 400us
    round_trip north north = 400us
    round_trip south north = 4ms
    round_trip south attic = 4ms
    round_trip north attic = 4ms
    election = any(hub, all(b, downtime, z))
    write = any(all(hub, b), all(hub, downtime), all(hub, z))

    """
  stdout = """
    Outcome          Quorums   Minutes a year  Rooms  Servers  Example
    writes stop      yours           53033.04      1        1  hub
    writes stop      majority         4499.14      2        3  z, downtime, hub
    elections stop   yours           14243.76      1        2  z, hub
    elections stop   majority         4499.14      2        3  z, downtime, hub
    a write is lost  yours                  -      1        2  z, hub
    a write is lost  majority               -      2        3  z, downtime, hub

    """
  with_examples(() => {
    write_file("hub", hub)
    expect run_command("risk hub --server-downtime 10 --room-downtime 0")
      == CommandResult { stdout }
  })
}

test "risk takes rooms and servers out of service, and their names may overlap" with scenarios {
  stdout = """
    Outcome          Quorums   Minutes a year  Rooms  Servers  Example
    writes stop      yours           11642.41      1        1  w1
    writes stop      majority        26758.81      1        1  w1
    elections stop   yours           11642.41      1        1  w1
    elections stop   majority        26758.81      1        1  w1
    a write is lost  yours                  -      2        4  w1, w3, a1, a2
    a write is lost  majority               -      2        5  w1, w3, a1, a2, a3

    """
  with_examples(() => {
    expect run_command("risk nested --without east,w2 --without e1") == CommandResult { stdout }
  })
}

test "risk shows an outcome that already holds, and a write that can't be lost" with scenarios {
  stdout = """
    Outcome          Quorums   Minutes a year  Rooms  Servers  Example
    writes stop      yours          525600.00      0        0  -
    writes stop      majority         2340.53      1        2  e1, e3
    elections stop   yours            1732.42      1        2  e1, e3
    elections stop   majority         2340.53      1        2  e1, e3
    a write is lost  yours                  -      -        -  -
    a write is lost  majority               -      3        5  e1, e3, w2, w3, a2

    """
  with_examples(() => {
    expect run_command("risk grid --without e2,w1,a1") == CommandResult { stdout }
  })
}
