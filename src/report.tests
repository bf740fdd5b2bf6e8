import random
import ./cluster { Machine }
import ./cluster_file
import ./formula { Formula, Server, dual }
import ./network { Conditions, Outage }
import ./shapes { random_formula, three_rooms }
import ./simulation { Scenario, heartbeat_period }

fn own_design(cluster: Cluster) -> Design {
  Design { name: "yours", quorums: overlap.check(cluster.election, cluster.write) }
}

fn row_for(cluster: Cluster, design: Design, take failed: List<Room>) -> List<Text> {
  failure_rows(cluster, design, [failed])[0]
}

// Five rooms of two servers, in which only the first server votes and the second is far from it.
// The distances all differ, so the times show where a trial has put the leader.
fn uneven_cluster() -> Cluster {
  rooms = ["a", "b", "c", "d", "e"]
  var text = ""
  for room in rooms { text.add("room {room} = {room}1, {room}2\n") }
  for from in 0..5 {
    for to in from..5 {
      millis = if from == to { 20 } else { (1 << to) - (1 << from) }
      text.add("round_trip {rooms[from]} {rooms[to]} = {millis}ms\n")
    }
  }

  formula = "majority(a1, b1, c1, d1, e1)"
  cluster_file.parse("{text}election = {formula}\nwrite = {formula}")
}

test "the leader is the first server of the first room that survives, or that fails" {
  set_time_limit(120s)
  cluster = uneven_cluster()
  quorums = overlap.check(cluster.election, cluster.write)
  (first, last, name, survivor, victim) = each((0, 3, "a + d", 2, 0), (1, 4, "b + e", 0, 2))
  failed: List<Room> = [first, last]
  by_leader = List.filled_by(10, leader => {
    trials.after_failure(cluster, quorums, leader, failed) else panic("three rooms are a quorum")
  })

  median = in_ms(by_leader[survivor].median)
  pause = plain_pause(cluster, victim, failed)
  expect row_for(cluster, Design { name: "yours", quorums }, failed)
    == [name, "yours", "goes on", median, pause]

  // A leader on any other server would have shown.
  for leader, times in by_leader {
    if leader != survivor { expect in_ms(times.median) != median }

    if leader != victim { expect plain_pause(cluster, leader, failed) != pause }
  }
}

// Two to four rooms of one to four servers, at distances from 1 µs to 900 ms in any pattern.
fn random_cluster(edit rng: random.Rng) -> Cluster {
  rooms = List.filled_by(2 + rng.below(3), room => "r{room}")
  var machines = List<Machine>(), round_trips = Map<(Room, Room), Duration>()
  for room in 0..rooms.size {
    for _ in 0..=rng.below(4) { machines.push(Machine { name: "s{machines.size}", room }) }
    for other in 0..=room {
      time = 1us * (rng.between(1, 9) * 10.pow(rng.below(6)))
      round_trips[(room, other)] = time
      round_trips[(other, room)] = time
    }
  }

  election = random_formula(edit rng, machines.size, 3)
  Cluster { rooms, machines, round_trips, election, write: dual(election) }
}

test "on any cluster, a row's verdict and its stalls are what the survivors allow" (seed: u32) {
  set_time_limit(120s)
  var rng = random.new(seed)
  cluster = random_cluster(edit rng)
  choices = combinations(cluster.rooms.size, cluster.rooms.size - 1)
  failed = choices[rng.below(choices.size)]

  var survivors = Set<Size>()
  for server, machine in cluster.machines {
    if not failed.has(machine.room) { survivors.add(server) }
  }

  can_write = cluster.write.is_met_by(survivors)
  can_elect = cluster.election.is_met_by(survivors)
  row = row_for(cluster, own_design(cluster), failed)
  expect row[2]
    == if not can_write {
      "stops"
    } else if can_elect {
      "goes on"
    } else {
      "while the leader lives"
    }

  expect (row[3] != "stalls") == can_write
  expect (row[4] != "stalls") == (can_write and can_elect)
}

// A slow model of the last column, which makes one whole run for each of 51 seeds.
fn plain_pause(cluster: Cluster, leader: Server, failed: [Room]) -> Text {
  quorums = own_design(cluster).quorums
  beat = heartbeat_period(cluster)
  servers = Set.of(failed.flat_map(room => cluster.servers_in(room)))
  outage = Outage { kind: :down, servers, from: beat * 20, until: none }
  scenario = Scenario {
    first_leader: leader,
    length: beat * 21,
    client_start: :after_election,
    pause: beat / 5,
    conditions: Conditions { outages: [outage] },
  }

  var pauses = List<Duration>()
  for seed in 1..=51 {
    outcome = simulation.run(cluster, quorums, Scenario { ..scenario, seed: u64(seed) })
    if outcome.ending is :stalled(_) { return "stalls" }
    pauses.push(commit_times(outcome)?.longest else panic("the client has finished"))
  }

  in_ms(pauses.sorted()[25])
}

test "on any cluster, a row's pause is the median of 51 runs" (seed: u32) {
  set_time_limit(120s)
  var rng = random.new(seed)
  cluster = random_cluster(edit rng)
  choices = combinations(cluster.rooms.size, cluster.rooms.size - 1)
  failed = choices[rng.below(choices.size)]
  expect row_for(cluster, own_design(cluster), failed)[4]
    == plain_pause(cluster, cluster.servers_in(failed[0])[0], failed)
}

test "failures that are tried together each get their own pause" {
  set_time_limit(120s)
  cluster = uneven_cluster()
  failures: List<List<Room>> = [[0, 1, 2], [0], [1], [0, 2, 3], [1, 4], [0, 3]]
  pauses = failure_rows(cluster, own_design(cluster), failures).map(row => row[4])
  expect pauses == failures.map(failed => plain_pause(cluster, 2 * failed[0], failed))
  expect pauses[0] == "stalls" and Set.of(pauses).size == 5
}

// The shortest round trip from the leader that takes in a quorum, in milliseconds.
fn nearest_quorum(cluster: Cluster, leader: Server, formula: Formula) -> F64 {
  everyone = List.filled_by(cluster.machines.size, server => Server(server))
  trips = everyone.map(server => cluster.round_trip(leader, server))
  enough = trips.filter(reach => {
    formula.is_met_by(Set.of(everyone.filter(server => trips[server] <= reach)))
  })

  (enough.min() else panic("everyone is a quorum")).float_seconds() * 1000.0
}

// Jitter adds up to a tenth, and a cell is rounded to 0.01 ms.
fn is_about(cell: Str, ms: F64) -> Bool {
  cell.to_float() is some(shown) and ms - 0.01 <= shown <= ms * 1.1 + 0.01
}

test "on any cluster, each room's first server waits for just its nearest quorums" (seed: u32) {
  set_time_limit(120s)
  var rng = random.new(seed)
  cluster = random_cluster(edit rng)
  table = commit_time_table(cluster, [own_design(cluster)])
  expect table.lines().size == 1 + cluster.rooms.size
  for room, row in table.lines()[1..] {
    [name, "in", _, "yours", election, "ms", median, "ms", p99, "ms", _] =
      row.words().list() else panic("a row has these cells")
    leader = cluster.machines.count(machine => machine.room < room)
    expect name == "s{leader}"
    expect is_about(election, nearest_quorum(cluster, leader, cluster.election))

    commit = nearest_quorum(cluster, leader, cluster.write)
    expect is_about(median, commit) and is_about(p99, commit)
  }
}

test "a report ends, even on the longest round trip that a file may give" {
  rooms = three_rooms.replace("24ms", "365d")
  cluster = cluster_file.parse("{rooms}election = any(e1, w1)\nwrite = all(e1, w1)")
  report = compare(cluster, overlap.check(cluster.election, cluster.write), 1)
  expect report.lines().any(line => {
    line.words().list() == ["west", "yours", "stops", "stalls", "stalls"]
  })
}

test "a round trip within a room of one server doesn't lengthen the pause when a leader dies" {
  text = """
    room a = a1
    room b = b1, b2
    round_trip a b = 1ms
    round_trip b b = 1ms
    election = majority(a, b)
    write = majority(a, b)
    """
  pauses = [text, "{text}\nround_trip a a = 1s"].map(file => {
    cluster = cluster_file.parse(file)
    row_for(cluster, own_design(cluster), [0])[4]
  })

  expect pauses[0] == pauses[1]
}

test "on any cluster, a report's times depend only on the trips between servers" (seed: u32) {
  set_time_limit(120s)
  var rng = random.new(seed)
  cluster = random_cluster(edit rng)
  var padded = copy cluster
  for room in 0..cluster.rooms.size {
    if cluster.servers_in(room).size == 1 { padded.round_trips[(room, room)] = 10s }
  }

  failed: List<Room> = [rng.below(cluster.rooms.size)]
  design = own_design(cluster)
  expect commit_time_table(padded, [design]) == commit_time_table(cluster, [design])
  expect row_for(padded, design, failed) == row_for(cluster, design, failed)
}
