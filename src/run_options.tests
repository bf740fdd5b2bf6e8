import ./options { InvalidOption }
import ./shapes { any_column, any_row, cluster_with }

test "every option reaches the scenario" {
  options = RunOptions {
    leader: "w2",
    length: 3s,
    clients: 4,
    pause: 5ms,
    timeout: 70ms,
    loss: 6.0,
    repeats: 7.0,
    jitter: 8.0,
    down: ["east@0s", "w1,annex@2s..5s"],
    cut: ["e2@1s..1.5s"],
    seed: 9,
  }

  outages: List<Outage> = [
    Outage { kind: :down, servers: Set.of([0, 1, 2]), from: 0s, until: none },
    Outage { kind: :down, servers: Set.of([3, 6, 7, 8]), from: 2s, until: 5s },
    Outage { kind: :cut, servers: Set.of([1]), from: 1s, until: 1500ms },
  ]
  plan = options.plan(cluster_with(any_column(), any_row()))
  expect plan.outages.map(given => given.outage) == outages
  expect plan.outages.map(given => given.option)
    == ["--down east@0s", "--down w1,annex@2s..5s", "--cut e2@1s..1.5s"]
  expect plan.scenario == Scenario {
    first_leader: 4,
    length: 3s,
    clients: 4,
    pause: 5ms,
    timeout: 70ms,
    conditions: Conditions { loss: 6.0, repeats: 7.0, jitter: 8.0, outages },
    seed: 9,
  }
}

test "an outage's times are read with two dots between them, and refused with any more" {
  (start, from) = each(("0s", 0s), (".5s", 500ms), ("1.5s", 1500ms))
  (end, until) = each(("15s", 15s), ("2.5s", 2500ms), ("5m", 5m), ("1m30s", 90s))
  dots = each(2..6)

  // Dots in a name don't count.
  var cluster = cluster_with(any_column(), any_row())
  cluster.rooms[0] = "far...east"
  text = "far...east@{start}{".".repeat(dots)}{end}"
  kind = each(OutageKind.all)
  if dots == 2 {
    outage = parse_outage(kind, text, cluster).outage
    expect outage.from == from and outage.until == until
  } else {
    expect parse_outage(kind, text, cluster) fails InvalidOption { .. }
  }
}
