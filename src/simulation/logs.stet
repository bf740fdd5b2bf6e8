// Watches the servers' logs, to record each commit and to check that they agree.
part of simulation

// A command is committed when the first log takes it. Each other log is checked against that.
fn Simulation.record_commits(edit self, server: Server, first_index: Size) {
  for index in first_index..@system.nodes[server].log.commands.size {
    command = @system.nodes[server].log.commands[index]
    if @longest_log.get(index) is some(first) {
      if first != command { panic("two servers' logs disagree") }
      continue
    }

    @longest_log.push(command)

    // A proposal can't be taken back, since a write quorum may have accepted it. So a log can still
    // take a withdrawn command, but that's been counted already, and its client has gone on.
    if @withdrawn.swap_remove(command) { continue }

    offered_at = @waiting.swap_remove(command) else panic("a log has a command that nobody awaits")
    @commits.push(Commit { command, offered_at, at: @now })
    @write_messages_at_last_commit = @write_messages
    @rest_client()
  }
}
