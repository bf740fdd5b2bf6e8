import ./shapes { any_column, any_row, cluster_with }

// Sends a thousand messages at 1s.
fn send_many(conditions: Conditions, from: Server, to: Server) -> List<Duration> {
  cluster = cluster_with(any_column(), any_row())
  var rng = random.new(1), arrivals = List<Duration>()
  for _ in 0..1000 {
    arrivals.append(conditions.arrivals(cluster, from, to, 1s, edit rng))
  }

  arrivals
}

test "a message takes half a round trip, plus jitter" {
  expect send_many(Conditions { jitter: 0.0 }, 0, 3) == List.filled(1000, 1002ms)

  arrivals = send_many(Conditions { jitter: 50.0 }, 0, 3).sorted()
  expect 1002ms <= arrivals[0] < 1002.1ms and 1002.9ms < arrivals[999] <= 1003ms
}

test "messages are lost and repeated at the given rates, except a server's to itself" {
  expect 750 < send_many(Conditions { loss: 20.0 }, 0, 3).size < 850
  expect 1150 < send_many(Conditions { repeats: 20.0 }, 0, 3).size < 1250
  expect send_many(Conditions { loss: 100.0 }, 0, 3) == []
  expect send_many(Conditions { loss: 100.0 }, 0, 0) == List.filled(1000, 1s)
}

test "a repeat comes up to a second after the original" {
  arrivals = send_many(Conditions { repeats: 100.0, jitter: 0.0 }, 0, 3).sorted()
  expect arrivals.size == 2000 and arrivals[..1000] == List.filled(1000, 1002ms)
  expect arrivals[1000] < 1012ms and 1992ms < arrivals[1999] <= 2002ms
  expect send_many(Conditions { repeats: 100.0 }, 0, 0) == List.filled(1000, 1s)
}

test "an outage covers its start and not its end" {
  outage = Outage { kind: :down, servers: Set.of([1]), from: 1s, until: 2s }
  conditions = Conditions { outages: [outage] }
  expect [999ms, 1s, 1999ms, 2s].map(now => conditions.is_down(1, now))
    == [false, true, true, false]
  expect not conditions.is_down(0, 1s) and not conditions.is_cut(0, 1, 1s)
}

test "servers that are cut off reach only one another" {
  outage = Outage { kind: :cut, servers: Set.of([0, 1]), from: 0s, until: none }
  conditions = Conditions { outages: [outage] }
  expect send_many(conditions, 0, 2) == [] and send_many(conditions, 2, 0) == []
  expect send_many(conditions, 0, 1).size == 1000 and send_many(conditions, 2, 3).size == 1000
  expect not conditions.is_down(0, 1s)
}
