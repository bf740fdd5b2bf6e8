// The options of the `run` command, and the scenario that they describe.
import cli
import time
import ./cluster { Cluster, Percent }
import ./network { Conditions, Outage, OutageKind, default_jitter }
import ./options { invalid, misspelled, parse_names }
import ./simulation { ClientCount, Scenario, Span }

pub data RunOptions {
  leader: Text?,  // the server that campaigns first, if not the first in the file
  length: Span = 10s,  // how long the clients keep offering commands
  clients: ClientCount = 1,  // how many clients offer commands at once
  pause: Span = 10ms,  // how long a client rests after each commit or timeout
  timeout: Span?,  // how long a client waits for a command before it withdraws it
  loss: Percent = 0.0,  // the share of messages that are lost
  repeats: Percent = 0.0,  // the share of messages that arrive twice
  jitter: Percent = default_jitter,  // how much longer than usual a trip may take
  down: List<Text>,  // stop rooms or servers, as in east@2s or e1,w1@2s..5s
  cut: List<Text>,  // cut rooms or servers off from the rest, written like --down
  seed: u64 = 1,  // the same seed gives the same run
}

pub RunOptions is cli.Cli {
  leader as "--leader SERVER",
  length as "--for TIME",
  pause as "--pause TIME",
  timeout as "--timeout TIME",
  loss as "--loss PERCENT",
  repeats as "--repeats PERCENT",
  jitter as "--jitter PERCENT",
  down as "--down OUTAGE",
  cut as "--cut OUTAGE"
}

// An outage, and the `--down` or `--cut` option that gave it, as that was typed.
pub data GivenOutage { option: Text, outage: Outage }

pub data RunPlan { scenario: Scenario, outages: List<GivenOutage> }

pub fn RunOptions.plan(self, cluster: Cluster) -> RunPlan {
  first_leader = if @leader is some(name) {
    cluster.machines.find_where(machine => machine.name == name)
      else fail invalid("--leader {name}", "no server has that name")
  } else {
    0
  }

  outages = @down.map(text => parse_outage(:down, text, cluster))
    + @cut.map(text => parse_outage(:cut, text, cluster))
  conditions = Conditions {
    loss: @loss,
    repeats: @repeats,
    jitter: @jitter,
    outages: outages.map(given => given.outage),
  }

  scenario = Scenario {
    first_leader,
    length: @length,
    clients: @clients,
    pause: @pause,
    timeout: @timeout,
    conditions,
    seed: @seed,
  }

  RunPlan { scenario, outages }
}

// Reads NAMES@FROM or NAMES@FROM..UNTIL.
fn parse_outage(kind: OutageKind, text: Str, cluster: Cluster) -> GivenOutage {
  option = "--{kind.name} {text}"
  example = "east@2s or e1,w1@2s..5s"
  (names, some(times)) = text.cut('@') else fail misspelled(option, example)
  servers = parse_names(names, cluster, option, example)

  // A third dot would be read as a decimal point, and turn 15s into .15s.
  if times.contains("...") { fail misspelled(option, example) }

  (start, end) = times.cut_text("..")
  from = time.parse_duration(start) else fail misspelled(option, example)
  if from < 0s { fail misspelled(option, example) }
  var outage = Outage { kind, servers, from, until: none }
  if end is some(end_text) {
    until = time.parse_duration(end_text) else fail misspelled(option, example)
    if until <= from { fail invalid(option, "it has to end after it starts") }
    outage.until = until
  }

  GivenOutage { option, outage }
}
