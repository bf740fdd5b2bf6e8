// When a run ends: as soon as its clients finish, or else at its deadline.
part of simulation

// A run waits for an outage that ends up to this long after the clients' time is up.
const max_wait_for_outage = 1h

// After that time and those outages, commands have this many heartbeat periods to commit.
const beats_of_grace = 200

// When a run gives up on the commands that are still waiting.
fn Scenario.deadline(self, beat: Duration) -> Duration {
  // It's 200 beats after the latest of `length` and the ends that are within an hour after that.
  claim result >= @length + beat * 200
  claim every outage in @conditions.outages {
    if outage.until is some(until) and until - @length <= 1h { result >= until + beat * 200 }
  }

  claim result == @length + beat * 200 or any outage in @conditions.outages {
    outage.until is some(until) and until - @length <= 1h and result == until + beat * 200
  }

  var latest: Duration = @length
  for outage in @conditions.outages {
    if outage.until is some(until) and until <= @length + max_wait_for_outage {
      latest = max(latest, until)
    }
  }

  latest + beat * beats_of_grace
}

fn Simulation.run_to_end(edit self) { @run_before(@deadline) }

// Stops sooner if the clients finish, or if no event is left because every server is down for good.
fn Simulation.run_before(edit self, end: Duration) {
  require end <= @deadline

  // A command is left waiting only if it isn't due to time out before the end.
  claim if @unfinished_clients > 0 and @scenario.timeout is some(timeout) {
    every _, offered_at in @waiting { end <= offered_at + timeout }
  }

  while @unfinished_clients > 0 and @events.peek() is some(next) and next.at < end {
    @perform_next()
  }
}

// This and `outcome` are for a run that has been run to its end.
fn Simulation.ending(self) -> Ending {
  if @unfinished_clients == 0 { :finished } else { :stalled(@unfinished_clients) }
}

fn Simulation.outcome(take self) -> Outcome {
  // It has just the commits and timeouts that the run counted.
  claim result.commits == old @commits and result.timeouts == old @timeouts

  ending = @ending()
  ended_at = match ending {
    :finished => max(@commits.last()?.at else 0s, @timeouts.last()?.at else 0s)
    :stalled(_) => @deadline
  }

  Outcome {
    victories: @victories,
    commits: @commits,
    timeouts: @timeouts,
    write_messages: @write_messages_at_last_commit,
    ending,
    ended_at,
  }
}
