// The clients, which offer commands, wait for them and rest.
part of simulation

fn Simulation.start_clients(edit self) {
  for _ in 0..@scenario.clients { @schedule(@now, :offer) }
}

// Numbers a new command, and starts its client's clock.
fn Simulation.start_command(edit self) -> Int {
  command = @command_count
  @command_count += 1
  @waiting[command] = @now

  // `schedule` can't be called yet, since the claims don't hold until this event is there.
  if @scenario.timeout is some(timeout) {
    event = Event { at: @now + timeout, number: @event_count, action: :time_out(command) }
    @events.push(event, is_earlier)
    @event_count += 1
  }

  command
}

// A client that's done with a command pauses, and then offers another unless its time is up.
fn Simulation.rest_client(edit self) {
  next_offer = @now + @scenario.pause
  if next_offer < @scenario.length {
    @schedule(next_offer, :offer)
  } else {
    @unfinished_clients -= 1
  }
}
