// These tests run the real main on a simulated machine that has the examples. Those here are about
// `check` and the cluster file, which every command reads. The rest are in end_to_end/.
import server/scenarios { CommandResult, run_command, write_file }

pub const grid: [u8] = embed "../examples/grid.quorums"
pub const nested: [u8] = embed "../examples/nested.quorums"
const unsafe: [u8] = embed "../examples/unsafe.quorums"

pub const pair = """
  room one = a
  room two = b
  round_trip one two = 4ms
  election = all(a, b)
  write = all(a, b)

  """

pub fn with_examples(scene: fn()) {
  scenarios.run(main, autostart: false, () => {
    write_file("grid", grid)
    write_file("nested", nested)
    write_file("unsafe", unsafe)
    write_file("pair", pair)
    scene()
  })
}

pub fn bad_input(message: Str) -> CommandResult {
  CommandResult { exit_code: 2, stderr: "quorums: {message}\n" }
}

test "check accepts formulas that overlap, and spells them out" with scenarios {
  stdout = """
    election = all(any(e1, e2, e3), any(w1, w2, w3), any(a1, a2, a3))
    write    = any(all(e1, e2, e3), all(w1, w2, w3), all(a1, a2, a3))
    Every election quorum shares a server with every write quorum.

    """
  with_examples(() => {
    expect run_command("check grid") == CommandResult { stdout }
    expect run_command("check nested").exit_code == 0
  })
}

test "formulas that don't overlap are refused, with an example" with scenarios {
  stdout = """
    Refused: these two quorums have no server in common, so a new leader could miss a write.
      election: e1, e2, w1, w2
      write:    e3, w3, a1, a2, a3

    """
  with_examples(() => {
    expect run_command(each("check unsafe", "report unsafe", "risk unsafe", "run unsafe"))
      == CommandResult { exit_code: 1, stdout }
  })
}

test "a file that's missing or wrong exits with 2" with scenarios {
  with_examples(() => {
    write_file("typo", "room r = a\nwrite = all(b)")
    expect run_command("check typo") == bad_input("typo:2:13: no server or room above is named b")
    expect run_command("check gone") == bad_input("\"gone\": no such file or folder")
  })
}

test "a file is read as if one byte-order mark at its start weren't there" with scenarios {
  stdout = """
    election = all(a, b)
    write    = all(a, b)
    Every election quorum shares a server with every write quorum.

    """
  mark = "\u{FEFF}"
  no_keyword = "expected room, round_trip, election, write or downtime"
  (text, expected) = each(
    ("{mark}{pair}", CommandResult { stdout }),
    ("{mark}room r = a, a", bad_input("marked:1:13: the name a is already taken")),
    ("{mark}", bad_input("marked:1:1: the election formula is missing")),
    ("{mark}{mark}{pair}", bad_input("marked:1:1: {no_keyword}")),
    ("{pair}{mark}", bad_input("marked:6:1: {no_keyword}")),
  )
  with_examples(() => {
    write_file("marked", text)
    expect run_command("check marked") == expected
  })
}

test "check, report and run check downtime lines, but don't use them" with scenarios {
  command = each("check", "report --max-down 1", "run --for 1s --loss 5")
  with_examples(() => {
    write_file("shares", concat([grid, "downtime east = 100%\ndowntime e1 = 0%\n"]))
    expect run_command("{command} shares")
      == CommandResult { stdout: run_command("{command} grid").stdout }

    write_file("twice", concat([grid, "downtime annex = 2%\ndowntime annex = 3%\n"]))
    expect run_command("{command} twice")
      == bad_input("twice:16:10: the downtime of annex is given twice")
  })
}
