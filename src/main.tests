// These tests run the real main on a simulated machine that has the examples.
import server/scenarios { CommandResult, run_command, write_file }

const grid: [u8] = embed "../examples/grid.quorums"
const nested: [u8] = embed "../examples/nested.quorums"
const unsafe: [u8] = embed "../examples/unsafe.quorums"

fn with_examples(scene: fn()) {
  scenarios.run(main, autostart: false, () => {
    write_file("grid", grid)
    write_file("nested", nested)
    write_file("unsafe", unsafe)
    scene()
  })
}

test "check accepts formulas that overlap, and spells them out" with scenarios {
  stdout = """
    election = all(any(e1, e2, e3), any(w1, w2, w3), any(a1, a2, a3))
    write    = any(all(e1, e2, e3), all(w1, w2, w3), all(a1, a2, a3))
    Every election quorum shares a server with every write quorum.

    """
  with_examples(() => {
    expect run_command("check grid") == CommandResult { stdout }
    expect run_command("check nested").exit_code == 0
  })
}

test "formulas that don't overlap are refused, with an example" with scenarios {
  stdout = """
    Refused: these two quorums have no server in common, so a new leader could miss a write.
      election: e1, e2, w1, w2
      write:    e3, w3, a1, a2, a3

    """
  with_examples(() => {
    expect run_command("check unsafe") == CommandResult { exit_code: 1, stdout }
  })
}

fn bad_input(message: Str) -> CommandResult {
  CommandResult { exit_code: 2, stderr: "quorums: {message}\n" }
}

test "a file that's missing or wrong exits with 2" with scenarios {
  with_examples(() => {
    write_file("typo", "room r = a\nwrite = all(b)")
    expect run_command("check typo") == bad_input("typo:2:13: no server or room above is named b")
    expect run_command("check gone") == bad_input("\"gone\": no such file or folder")
  })
}
