// Options that make no sense are refused with a message, and exit with 2.
import server/scenarios { run_command, write_file }
import ../main { bad_input, grid, with_examples }

test "run refuses options that make no sense" with scenarios {
  with_examples(() => {
    for (option, problem) in [
      ("--leader east", "no server has that name"),
      ("--down north@1s", "no server or room is named north"),
      ("--cut east@2s..2s", "it has to end after it starts"),
      ("--down east", "write it like east@2s or e1,w1@2s..5s"),
      ("--down @1s", "write it like east@2s or e1,w1@2s..5s"),
      ("--down east@-1s", "write it like east@2s or e1,w1@2s..5s"),
      ("--down east@soon", "write it like east@2s or e1,w1@2s..5s"),
      ("--down east@1s..", "write it like east@2s or e1,w1@2s..5s"),
      ("--down east@0s...15s", "write it like east@2s or e1,w1@2s..5s"),
    ] {
      expect run_command("run grid {option}") == bad_input("{option}: {problem}")
    }

    expect run_command("run grid --loss 101")
      == bad_input("--loss: must be from 0 to 100 (see --help)")
    expect run_command("run grid --pause 0s") == bad_input("--pause: must be above 0 (see --help)")
  })
}

test "only run takes a timeout, and it has to be above 0" with scenarios {
  with_examples(() => {
    expect run_command("run pair --timeout 0s")
      == bad_input("--timeout: must be above 0 (see --help)")
    expect run_command("run pair --timeout=-1ms")
      == bad_input("--timeout has to be a length of time, such as 250ms, 30s or 1h30m (see --help)")
    for command in ["check", "report", "risk"] {
      expect run_command("{command} pair --timeout 1s")
        == bad_input("unknown option --timeout (see --help)")
    }
  })
}

test "risk refuses shares that make no sense" with scenarios {
  with_examples(() => {
    for option in ["--server-downtime", "--room-downtime"] {
      expect run_command("risk grid {option} 101")
        == bad_input("{option}: must be from 0 to 100 (see --help)")
    }

    write_file("twice", concat([grid, "downtime annex = 2%\ndowntime annex = 3%\n"]))
    expect run_command("risk twice")
      == bad_input("twice:16:10: the downtime of annex is given twice")
  })
}

test "risk refuses an unknown or empty name, before it checks the overlap" with scenarios {
  file = each("grid", "unsafe")
  with_examples(() => {
    expect run_command("risk {file} --without east --without w1,north")
      == bad_input("--without w1,north: no server or room is named north")
    for names in ["", "e1,", ",e1", "e1,,w1"] {
      expect run_command("risk {file} --without={names}")
        == bad_input("--without {names}: write it like east,w2")
    }
  })
}
