// Which server the clients take to be the leader.
part of simulation

fn Simulation.welcome_leader(edit self, leader: Server) {
  if @scenario.client_start == :after_election and @victories.is_empty() { @start_clients() }

  @victories.push(Victory { leader, at: @now })

  // Election quorums needn't overlap, so a server can win when it's already been replaced.
  ballot = @system.nodes[leader].proposer.ballot
  if @highest_won is some(highest) and ballot < highest { return }
  @highest_won = ballot
  for command in @waiting.keys().sorted() { @system.act(leader, :submit(command), @now) }
}
