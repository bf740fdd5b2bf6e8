import ./formula { all_of, any_of }
import ./shapes { any_row, majority_of_majorities, servers }

// As seen from server 0.
fn new_peers() -> Peers { Peers([0s, 400us, 400us, 4ms, 4ms, 4ms, 20ms, 20ms, 20ms]) }

test "the quickest quorum is asked first, and given twice its round trip" {
  canvass = new_peers().canvass(majority_of_majorities(), 1s)
  expect canvass.awaited == Set.of([0, 1, 3, 4]) and canvass.deadline == 1008ms
}

test "widening keeps the replies so far, and adds only what's needed" {
  var peers = new_peers(), canvass = peers.canvass(majority_of_majorities(), 0s)
  for server in [0, 1, 3] { canvass.note_reply(server) }
  peers.widen(edit canvass, majority_of_majorities(), 8ms)
  expect canvass.awaited == Set.of([4, 5]) and canvass.deadline == 16ms

  peers.widen(edit canvass, majority_of_majorities(), 16ms)
  expect canvass.awaited == Set.of([4, 5, 6, 7]) and canvass.deadline == 56ms
}

test "later requests avoid a silent server until it's heard from" {
  var peers = new_peers(), canvass = peers.canvass(any_row(), 0s)
  for server in [0, 1] { canvass.note_reply(server) }
  peers.widen(edit canvass, any_row(), 1ms)
  expect peers.canvass(any_row(), 2ms).awaited == Set.of([3, 4, 5])

  peers.heard_from(2)
  expect peers.canvass(any_row(), 3ms).awaited == Set.of([0, 1, 2])
}

test "with no quorum in reach, everyone is asked, less and less often" {
  formula = all_of(servers([0, 1]))
  var peers = new_peers(), canvass = peers.canvass(formula, 0s), waits = List<Duration>()
  canvass.note_reply(0)
  for _ in 0..4 {
    peers.widen(edit canvass, formula, 0s)
    waits.push(canvass.deadline)
  }

  expect canvass.awaited == Set.of([1, 2, 3, 4, 5, 6, 7, 8])
  expect waits == [40ms, 80ms, 100ms, 100ms]
}

test "everyone is asked on the fourth try" {
  formula = any_of(servers([3, 4, 5, 6, 7, 8]))
  var peers = new_peers(), canvass = peers.canvass(formula, 0s)
  var sizes: List<Int> = [canvass.awaited.size]
  for _ in 0..3 {
    peers.widen(edit canvass, formula, 0s)
    sizes.push(canvass.awaited.size)
  }

  expect sizes == [1, 2, 3, 9]
}
