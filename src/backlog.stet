// A leader's unfinished writes, and when each of them is retried.
//
// A write is retried at its own deadline until its slot is decided, with one exception. A leader
// that has waited too long for any decision takes it that it can't write. It then keeps retrying
// only its oldest write, which the log is waiting for, and shelves each other one once everyone has
// been asked for it. The next decision brings them all back.
import ./contacts { Canvass, Peers }
import ./formula { Formula }
import ./paxos { Acceptance, Proposal, Slot }

// This many heartbeat periods is too long. Lost messages alone seldom cause such a wait.
const beats_before_shelving = 20

pub data Write { proposal: Proposal, canvass: Canvass }

pub type Backlog {
  pub readonly active: Map<Slot, Write> = Map(),
  shelved: List<Write> = [],

  // No active write's deadline is earlier than this.
  pub readonly next_retry: Duration? = none,

  // Since this time, it has had unfinished writes and none has been decided.
  waiting_since: Duration = 0s,
  wait_before_shelving: Duration,
  pub readonly added: ProofOnly<List<Proposal>> = proof_only([]),  // all that it has been given
}
  // It makes up no write.
  claim every _, write in @active { @added.has(write.proposal) }
  claim every write in @shelved { @added.has(write.proposal) }

pub fn Backlog.new(heartbeat_period: Duration) -> Backlog {
  Backlog { wait_before_shelving: heartbeat_period * beats_before_shelving }
}

// Takes a write whose first try has just been sent.
pub fn Backlog.add(edit self, take write: Write, now: Duration) {
  deadline = write.canvass.deadline
  @next_retry = min(@next_retry else deadline, deadline)
  if @active.is_empty() { @waiting_since = now }
  @added = proof_only(@added + [write.proposal])
  @active[write.proposal.slot] = write
}

// Returns false unless it's the acceptance of an active write.
pub fn Backlog.note_reply(edit self, acceptance: Acceptance) -> Bool {
  edit write = @active.get(acceptance.proposal.slot) else return false
  if acceptance.proposal != write.proposal { return false }
  write.canvass.note_reply(acceptance.from)
  true
}

// Ends the slot's active write, if it has one.
pub fn Backlog.note_decision(edit self, slot: Slot, now: Duration) {
  if not @active.has(slot) { return }
  _ = @active.swap_remove(slot)
  @waiting_since = now

  // Their deadlines have passed, so they're retried at once.
  for write in take replace(edit @shelved, []) {
    @active[write.proposal.slot] = write
    @next_retry = now
  }
}

// Widens each write that's due, and returns their slots for the caller to send them again. `oldest`
// is the log's next slot.
pub fn Backlog.retry(
  edit self,
  edit peers: Peers,
  formula: Formula,
  oldest: Slot,
  now: Duration,
) -> List<Slot> {
  if now - @waiting_since >= @wait_before_shelving { @shelve(peers, oldest, now) }
  var due = List<Slot>()
  for slot, edit write in @active {
    if now < write.canvass.deadline { continue }
    peers.widen(edit write.canvass, formula, now)
    due.push(slot)
  }

  @next_retry = @active.map((_, write) => write.canvass.deadline).min()
  due
}

fn Backlog.shelve(edit self, peers: Peers, oldest: Slot, now: Duration) {
  due = @active.filter_map((slot, write) => {
    is_due = now >= write.canvass.deadline and peers.has_asked_everyone(write.canvass)
    if is_due and slot > oldest { slot } else { none }
  })

  for slot in due {
    @shelved.push(@active.swap_remove(slot) else panic("it was just found"))
  }
}
