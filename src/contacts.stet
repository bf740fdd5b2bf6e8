// Decides which servers to ask for a quorum, and when to ask more of them.
//
// Nothing here affects safety. Whether the replies make a quorum is decided in paxos.stet.
import ./formula { Formula, Server }
import ./quickest { quickest_quorum }

// A reply counts as missing after twice its round trip, but never sooner than this.
const min_wait = 1ms

// After this many tries, everyone is asked. Otherwise a large room that's down could be tried one
// server at a time, for longer than node.stet lets a poll last.
const max_narrow_tries = 3

// Once everyone is being asked, the wait between tries doubles up to this.
const max_backoff = 100ms

// What one server knows about the others.
pub type Peers {
  round_trips: List<Duration>,

  // The servers that have missed a reply, and haven't been heard from since.
  silent: Set<Server> = Set(),
}

// One request's search for a quorum.
pub type Canvass {
  pub readonly awaited: Set<Server> = Set(),  // asked, but haven't replied
  replied: Set<Server> = Set(),
  tries: Size = 0,
  wait: Duration = 0s,
  pub readonly deadline: Duration = 0s,
}

pub fn Peers.new(take round_trips: List<Duration>) -> Peers { Peers { round_trips } }

pub fn Peers.heard_from(edit self, server: Server) { @silent.swap_remove(server) }

pub fn Peers.forget_silence(edit self) { @silent.clear() }

// The caller sends its request to the `awaited` servers, here and after each `widen`.
pub fn Peers.canvass(self, formula: Formula, now: Duration) -> Canvass {
  var canvass = Canvass {}
  @plan(edit canvass, formula, now)
  canvass
}

// Gives up on the missing replies, and adds the quickest servers that can stand in for them. The
// late servers stay in `awaited`, since it may only have been a message that was lost.
pub fn Peers.widen(edit self, edit canvass: Canvass, formula: Formula, now: Duration) {
  @silent.add_all(canvass.awaited)
  @plan(edit canvass, formula, now)
}

pub fn Canvass.note_reply(edit self, server: Server) {
  if @awaited.swap_remove(server) { @replied.add(server) }
}

fn Peers.plan(self, edit canvass: Canvass, formula: Formula, now: Duration) {
  // A reply that's already here costs nothing.
  var delays = copy @round_trips
  for server in canvass.replied { delays[server] = 0s }

  var everyone = Set<Server>()
  for server in 0..delays.size { everyone.add(server) }
  responsive = everyone.difference(@silent).union(canvass.replied)

  canvass.tries += 1
  if canvass.tries <= max_narrow_tries
      and quickest_quorum(formula, responsive, delays) is some(quorum) {
    canvass.awaited.add_all(quorum.difference(canvass.replied))
    canvass.wait = patience(quorum, delays)
  } else {
    canvass.awaited = everyone.difference(canvass.replied)
    canvass.wait = max(patience(everyone, delays), min(canvass.wait * 2, max_backoff))
  }

  canvass.deadline = now + canvass.wait
}

fn patience(servers: Set<Server>, delays: [Duration]) -> Duration {
  var wait = min_wait
  for server in servers { wait = max(wait, delays[server] * 2) }
  wait
}
