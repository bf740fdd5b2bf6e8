// Puts the messages that nodes send on the network, and counts those that are for writes.
part of simulation

fn Simulation.send(edit self, envelope: Envelope) {
  proved require @system.sent.has(envelope)

  if envelope.from != envelope.to and envelope.message is :propose(_) | :accepted(_) {
    @write_messages += 1
  }

  arrivals = @scenario.conditions.arrivals(@cluster, envelope.from, envelope.to, @now, edit @rng)
  for at in arrivals { @schedule(at, :deliver(envelope)) }
}
