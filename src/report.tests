import ./cluster_file

// Five rooms of two servers, in which only the first server votes and the second is far from it.
// The distances all differ, so the times show where a trial has put the leader.
fn uneven_cluster() -> Cluster {
  rooms = ["a", "b", "c", "d", "e"]
  var text = ""
  for room in rooms { text.add("room {room} = {room}1, {room}2\n") }
  for from in 0..5 {
    for to in from..5 {
      millis = if from == to { 20 } else { (1 << to) - (1 << from) }
      text.add("round_trip {rooms[from]} {rooms[to]} = {millis}ms\n")
    }
  }

  formula = "majority(a1, b1, c1, d1, e1)"
  cluster_file.parse("{text}election = {formula}\nwrite = {formula}")
}

test "the leader is the first server of the first room that survives, or that fails" {
  cluster = uneven_cluster()
  quorums = overlap.check(cluster.election, cluster.write)
  (first, last, name, survivor, victim) = each((0, 3, "a + d", 2, 0), (1, 4, "b + e", 0, 2))
  failed: List<Room> = [first, last]
  by_leader = List.filled_by(10, leader => {
    trials.after_failure(cluster, quorums, leader, failed) else panic("three rooms are a quorum")
  })

  median = in_ms(by_leader[survivor].median)
  pause = in_ms(by_leader[victim].longest)
  expect failure_row(cluster, Design { name: "yours", quorums }, failed)
    == [name, "yours", "goes on", median, pause]

  // A leader on any other server would have shown.
  for leader, times in by_leader {
    if leader != survivor { expect in_ms(times.median) != median }

    if leader != victim { expect in_ms(times.longest) != pause }
  }
}
