import ./overlap
import ./shapes { any_column, any_row }

// Delivers messages among these servers until none is left, and loses all the others.
fn System.settle(edit self, among: [Server]) {
  loop {
    var mail = List<Envelope>()
    for server in among { mail.append(@take_outbox(server)) }
    if mail.is_empty() { return }
    for envelope in mail {
      if among.has(envelope.to) { @act(envelope.to, :receive(envelope), 0s) }
    }
  }
}

fn System.lead(edit self, server: Server, command: Int, among: [Server]) {
  steps: List<Stimulus> = [:opening_campaign, :submit(command), :tick]
  for stimulus in steps {
    @act(server, stimulus, 0s)
    @settle(among)
  }
}

// The proof would be empty if its steps could never reach a decision.
test "a second leader, who shares one server with the first one's write, decides that entry" {
  round_trips = List.filled_by(9, from => List.filled_by(9, to => 1ms * (to - from).abs()))
  var system = System(overlap.check(any_column(), any_row()), round_trips, 50ms, 1)
  system.lead(0, 1, among: [0, 1, 2, 3, 6])
  system.lead(8, 2, among: [2, 4, 5, 6, 7, 8])

  for server in [0, 4, 8] {
    expect system.nodes[server].learner.decided.get(0)?.entry == :command(1)
  }

  expect system.nodes[0].log.commands == [1] and system.nodes[4].log.commands == [1, 2]
}
