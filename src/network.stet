// The simulated network, which delays, loses and repeats messages, and has outages.
import random
import ./cluster { Cluster, Percent }
import ./formula { Server }

pub const default_jitter: Percent = 10.0

// Servers that are `down` do nothing, and restart afterward. Those that are `cut` keep running,
// and can reach only one another.
pub type OutageKind = down | cut

pub data Outage {
  kind: OutageKind,
  servers: Set<Server>,
  from: Duration,
  until: Duration?,  // none if it lasts for good
}

pub data Conditions {
  loss: Percent = 0.0,
  repeats: Percent = 0.0,
  jitter: Percent = default_jitter,  // a trip takes up to this much longer than usual
  outages: List<Outage> = [],
}

// A repeat comes up to this long after the original, so it often outlives its election or write.
const max_repeat_delay = 1s

fn Outage.is_on(self, now: Duration) -> Bool {
  now >= @from and not (@until is some(until) and now >= until)
}

pub fn Conditions.is_down(self, server: Server, now: Duration) -> Bool {
  @outages.any(outage => outage.kind == :down and outage.is_on(now) and outage.servers.has(server))
}

pub fn Conditions.is_cut(self, from: Server, to: Server, now: Duration) -> Bool {
  @outages.any(outage => {
    outage.kind == :cut and outage.is_on(now) and outage.servers.has(from) != outage.servers.has(to)
  })
}

// When each copy of a message that's sent now will arrive. A server reaches itself at once.
pub fn Conditions.arrivals(
  self,
  cluster: Cluster,
  from: Server,
  to: Server,
  now: Duration,
  edit rng: random.Rng,
) -> List<Duration> {
  if from == to { return [now] }
  if @is_cut(from, to, now) or rng.chance(@loss / 100.0) { return [] }

  usual = cluster.round_trip(from, to).micros().ceil_div(2)
  extra = (F64(usual) * rng.float() * @jitter / 100.0).to_int() else panic("it's at most `usual`")
  arrival = now + 1us * (usual + extra)
  if not rng.chance(@repeats / 100.0) { return [arrival] }
  [arrival, arrival + 1us * rng.between(0, max_repeat_delay.micros())]
}
