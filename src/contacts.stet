// Decides which servers to ask for a quorum, and when to ask more of them.
//
// Nothing here affects safety. Whether the replies make a quorum is decided in paxos.stet.
import ./formula {
  Formula, Server, has_none_to_spare, is_subset, more_servers_still_satisfy, satisfies,
}
import ./quickest { quickest_quorum }

// A reply counts as missing after twice its round trip, but never sooner than this.
const min_wait = 1ms

// After this many tries, everyone is asked. Otherwise a large room that's down could be tried one
// server at a time, for longer than node.stet lets a poll last.
const max_narrow_tries = 3

// What one server knows about the others.
pub type Peers {
  round_trips: List<Duration>,

  // Once everyone is being asked, the wait between tries doubles up to this.
  max_backoff: Duration,

  // The servers that have missed a reply, and haven't been heard from since.
  silent: Set<Server> = Set(),
}

// One request's search for a quorum.
pub type Canvass {
  pub readonly awaited: Set<Server> = Set(),  // asked, but haven't replied
  replied: Set<Server> = Set(),
  tries: Size = 0,
  wait: Duration = 0s,
  pub readonly deadline: Duration = 0s,
}

pub fn Peers.new(take round_trips: List<Duration>, max_backoff: Duration) -> Peers {
  Peers { round_trips, max_backoff }
}

pub fn Peers.heard_from(edit self, server: Server) {
  claim every other: Server {
    @silent.has(other) == ((old @silent).has(other) and other != server)
  }

  @silent.swap_remove(server)
}

pub fn Peers.forget_silence(edit self) { @silent.clear() }

// The caller sends its request to the `awaited` servers, here and after each `widen`.
pub fn Peers.canvass(self, formula: Formula, now: Duration) -> Canvass {
  claim result.replied.is_empty() and result.tries == 1
  claim @has_asked_the_right_servers(result, Set(), formula)

  var canvass = Canvass {}
  @plan(edit canvass, formula, now)
  canvass
}

// Gives up on the missing replies, and adds the quickest servers that can stand in for them. The
// late servers stay in `awaited`, since it may only have been a message that was lost.
pub fn Peers.widen(edit self, edit canvass: Canvass, formula: Formula, now: Duration) {
  claim every server: Server {
    @silent.has(server) == ((old @silent).has(server) or (old canvass.awaited).has(server))
  }

  claim identical(canvass.replied, old canvass.replied) and canvass.tries == old canvass.tries + 1
  claim @has_asked_the_right_servers(canvass, old canvass.awaited, formula)

  @silent.add_all(canvass.awaited)
  @plan(edit canvass, formula, now)
}

// If so, another try can only repeat the request.
pub fn Peers.has_asked_everyone(self, canvass: Canvass) -> Bool {
  canvass.awaited.size + canvass.replied.size == @round_trips.size
}

pub fn Canvass.note_reply(edit self, server: Server) {
  claim every other: Server {
    @awaited.has(other) == ((old @awaited).has(other) and other != server)
      and @replied.has(other)
        == ((old @replied).has(other) or (other == server and (old @awaited).has(other)))
  }

  if @awaited.swap_remove(server) { @replied.add(server) }
}

fn Peers.plan(self, edit canvass: Canvass, formula: Formula, now: Duration) {
  claim @has_asked_the_right_servers(canvass, old canvass.awaited, formula)

  // It never waits for replies that couldn't add up to a quorum, unless there's no such thing.
  claim every quorum: Set<Server> {
    if satisfies(quorum, formula) and (every server in quorum { server < @round_trips.size }) {
      any enough: Set<Server> {
        satisfies(enough, formula)
          and every server in enough { canvass.awaited.has(server) or canvass.replied.has(server) }
      }
    }
  }

  // A reply that's already here costs nothing.
  var delays = copy @round_trips
  for server in canvass.replied {
    invariant delays.size == @round_trips.size
    invariant every other in canvass.replied { _rest.has(other) or other < delays.size }

    delays[server] = 0s
  }

  prove every server: Server {
    (delays.get(server) else 0s) == @time_to_answer(server, canvass.replied)
  }

  var everyone = Set<Server>()
  for server in 0..delays.size {
    invariant every other: Server { everyone.has(other) == (other < server) }

    everyone.add(server)
  }

  responsive = everyone.difference(@silent).union(canvass.replied)
  prove every quorum: Set<Server> {
    @may_answer(quorum, canvass.replied, formula)
      == (satisfies(quorum, formula) and is_subset(quorum, responsive))
  }

  prove every quorum: Set<Server> {
    if @may_answer(quorum, canvass.replied, formula) { satisfies(responsive, formula) }
  } by {
    more_servers_still_satisfy(quorum, responsive, formula)
  }

  canvass.tries += 1
  if canvass.tries <= max_narrow_tries
      and quickest_quorum(formula, responsive, delays) is some(quorum) {
    prove @is_quickest(quorum, canvass.replied, formula)
    canvass.awaited.add_all(quorum.difference(canvass.replied))
    canvass.wait = patience(quorum, delays)
  } else {
    canvass.awaited = everyone.difference(canvass.replied)
    canvass.wait = max(patience(everyone, delays), min(canvass.wait * 2, @max_backoff))
  }

  canvass.deadline = now + canvass.wait
}

fn patience(servers: Set<Server>, delays: [Duration]) -> Duration {
  var wait = min_wait
  for server in servers { wait = max(wait, delays[server] * 2) }
  wait
}

// The rule for each try, where `late` is the servers that were still awaited before it. The first
// three ask the quickest quorum that may answer, if there's one. Otherwise everyone is asked.
spec fn Peers.has_asked_the_right_servers(
  self,
  canvass: Canvass,
  late: Set<Server>,
  formula: Formula,
) -> Bool {
  if canvass.tries <= 3
      and any quorum: Set<Server> { @may_answer(quorum, canvass.replied, formula) } {
    any chosen: Set<Server> {
      @is_quickest(chosen, canvass.replied, formula) and every server: Server {
        canvass.awaited.has(server)
          == (late.has(server) or (chosen.has(server) and not canvass.replied.has(server)))
      }
    }
  } else {
    every server: Server {
      canvass.awaited.has(server)
        == (server < @round_trips.size and not canvass.replied.has(server))
    }
  }
}

// This is a quorum, and each of its servers has replied already or isn't known to be silent.
spec fn Peers.may_answer(
  self,
  quorum: Set<Server>,
  replied: Set<Server>,
  formula: Formula,
) -> Bool {
  satisfies(quorum, formula) and every server in quorum {
    server < @round_trips.size and (replied.has(server) or not @silent.has(server))
  }
}

spec fn Peers.is_quickest(
  self,
  chosen: Set<Server>,
  replied: Set<Server>,
  formula: Formula,
) -> Bool {
  @may_answer(chosen, replied, formula)
    and has_none_to_spare(chosen, formula)
    and every rival: Set<Server> {
      if @may_answer(rival, replied, formula) {
        every server in chosen {
          any other in rival {
            @time_to_answer(other, replied) >= @time_to_answer(server, replied)
          }
        }
      }
    }
}

spec fn Peers.time_to_answer(self, server: Server, replied: Set<Server>) -> Duration {
  if replied.has(server) { 0s } else { @round_trips.get(server) else 0s }
}
