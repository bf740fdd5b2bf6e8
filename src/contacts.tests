import ./formula { all_of, any_of }
import ./shapes { any_row, majority_of_majorities, servers }

// As seen from server 0.
fn new_peers() -> Peers {
  Peers([0s, 400us, 400us, 4ms, 4ms, 4ms, 20ms, 20ms, 20ms], max_backoff: 100ms)
}

test "the quickest quorum is asked first, and given twice its round trip" {
  canvass = new_peers().canvass(majority_of_majorities(), 1s)
  expect canvass.awaited == Set.of([0, 1, 3, 4]) and canvass.deadline == 1008ms
}

test "widening keeps the replies so far, and adds only what's needed" {
  var peers = new_peers(), canvass = peers.canvass(majority_of_majorities(), 0s)
  for server in [0, 1, 3] { canvass.note_reply(server) }
  peers.widen(edit canvass, majority_of_majorities(), 8ms)
  expect canvass.awaited == Set.of([4, 5]) and canvass.deadline == 16ms

  peers.widen(edit canvass, majority_of_majorities(), 16ms)
  expect canvass.awaited == Set.of([4, 5, 6, 7]) and canvass.deadline == 56ms
}

test "a reply that's already here is free, however far it came" {
  formula = any_of([all_of(servers([6, 3])), all_of(servers([6, 1])), all_of(servers([4, 5, 1]))])
  var peers = Peers([0s, 2ms, 0s, 1ms, 3ms, 3ms, 20ms], max_backoff: 100ms)
  var canvass = Canvass { awaited: Set.of([3, 6]) }
  canvass.note_reply(6)

  // Counting 6's round trip again would choose 1, 4 and 5, or wait 40 ms.
  peers.widen(edit canvass, formula, 1s)
  expect canvass.awaited == Set.of([1, 3]) and canvass.deadline == 1004ms
}

test "a reply counts even if its server has since missed another" {
  formula = majority_of_majorities()
  var peers = new_peers(), first = peers.canvass(formula, 0s), second = peers.canvass(formula, 0s)
  for server in [0, 1, 3] { first.note_reply(server) }
  peers.widen(edit second, formula, 8ms)
  peers.widen(edit first, formula, 8ms)
  expect first.awaited == Set.of([4, 5])
}

test "a reply isn't missing before a millisecond has passed" {
  expect new_peers().canvass(any_row(), 1s).deadline == 1001ms
}

test "later requests avoid a silent server until it's heard from" {
  var peers = new_peers(), canvass = peers.canvass(any_row(), 0s)
  for server in [0, 1] { canvass.note_reply(server) }
  peers.widen(edit canvass, any_row(), 1ms)
  expect peers.canvass(any_row(), 2ms).awaited == Set.of([3, 4, 5])

  peers.heard_from(2)
  expect peers.canvass(any_row(), 3ms).awaited == Set.of([0, 1, 2])
}

test "with no quorum in reach, everyone is asked, less and less often" {
  formula = all_of(servers([0, 1]))
  var peers = new_peers(), canvass = peers.canvass(formula, 0s), waits = List<Duration>()
  canvass.note_reply(0)
  for _ in 0..4 {
    peers.widen(edit canvass, formula, 0s)
    waits.push(canvass.deadline)
  }

  expect canvass.awaited == Set.of([1, 2, 3, 4, 5, 6, 7, 8])
  expect waits == [40ms, 80ms, 100ms, 100ms]
}

test "everyone is asked on the fourth try" {
  formula = any_of(servers([3, 4, 5, 6, 7, 8]))
  var peers = new_peers(), canvass = peers.canvass(formula, 0s)
  var sizes: List<Int> = [canvass.awaited.size]
  for _ in 0..3 {
    peers.widen(edit canvass, formula, 0s)
    sizes.push(canvass.awaited.size)
  }

  expect sizes == [1, 2, 3, 9]
}
