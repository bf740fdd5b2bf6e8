// Compares the table with a slow model, which tries every set of rooms and of servers.
import random
import ./cluster { Machine }
import ./formula { Formula, dual }
import ./shapes { first_servers, random_formula, set_of_bits }

// In the model, a set of rooms or servers is a number with a bit for each.
type Model { cluster: Cluster, in_service: Int, defaults: DefaultShares }

fn random_share(edit rng: random.Rng) -> Percent {
  shares: List<Percent> = [0.0, 0.1, 1.0, 2.5, 10.0, 33.3, 50.0, 100.0]
  shares[rng.below(shares.size)]
}

// Up to seven servers in up to four uneven rooms. Some have lines, and some are out of service.
fn random_model(edit rng: random.Rng) -> Model {
  var rooms = List<Text>(), machines = List<Machine>(), in_service = 0
  for server in 0..=rng.below(7) {
    if server == 0 or (rooms.size < 4 and rng.chance(0.5)) { rooms.push("r{rooms.size}") }
    machines.push(Machine { name: "s{9 - server}", room: rooms.size - 1 })
    if rng.chance(0.85) { in_service |= 1 << server }
  }

  var downtimes = Map<Text, Percent>()
  for name in rooms + machines.map(machine => machine.name) {
    if rng.chance(0.4) { downtimes[name] = random_share(edit rng) }
  }

  // A write may need more servers than the overlap calls for.
  election = random_formula(edit rng, machines.size, 3)
  extra = random_formula(edit rng, machines.size, 2)
  write: Formula = if rng.chance(0.5) {
    dual(election)
  } else {
    :at_least(2, [extra, dual(election)])
  }

  Model {
    cluster: Cluster { rooms, machines, round_trips: Map(), election, write, downtimes },
    in_service,
    defaults: DefaultShares { server: random_share(edit rng), room: random_share(edit rng) },
  }
}

fn Model.servers_of(self, rooms: Int) -> Int {
  var servers = 0
  for server, machine in @cluster.machines { servers |= ((rooms >> machine.room) & 1) << server }
  servers
}

// The chance that just these, of all the named rooms or servers, are down by themselves.
fn Model.chance(self, down: Int, names: [Text], default_share: Percent) -> F64 {
  var product = 1.0
  for at, name in names {
    share = (@cluster.downtimes.get(name) else default_share) / 100.0
    product *= if (down >> at) & 1 == 1 { share } else { 1.0 - share }
  }

  product
}

// `holds` says, for each set of failed servers, whether it causes the outcome.
fn Model.minutes(self, holds: [Bool]) -> F64 {
  names = @cluster.machines.map(machine => machine.name)
  var total = 0.0
  for servers in 0..holds.size {
    chance = @chance(servers, names, @defaults.server)
    for rooms in 0..1 << @cluster.rooms.size {
      if holds[servers | @servers_of(rooms)] {
        total += chance * @chance(rooms, @cluster.rooms, @defaults.room)
      }
    }
  }

  total * 365.0 * 24.0 * 60.0
}

// The last three columns.
fn Model.counts(self, holds: [Bool]) -> List<Text> {
  var room_counts = List<Int>(), examples = List<List<Server>>()
  for rooms in 0..1 << @cluster.rooms.size {
    if holds[@servers_of(rooms)] { room_counts.push(rooms.count_ones()) }
  }

  for servers, is_cause in holds {
    if is_cause { examples.push(set_of_bits(servers).keys()) }
  }

  example = examples.sorted().min_by(servers => servers.size) else return ["-", "-", "-"]
  names = example.map(server => @cluster.machines[server].name).join(", ")
  ["{room_counts.sorted()[0]}", "{example.size}", if example.is_empty() { "-" } else { names }]
}

test "on any cluster, every row agrees with trying each set of failures" (seed: u32) {
  var rng = random.new(seed)
  model = random_model(edit rng)
  cluster = model.cluster
  quorums = overlap.check(cluster.election, cluster.write)
  rows = risk_table(cluster, quorums, set_of_bits(model.in_service), model.defaults)
  expect rows.lines().size == 7

  size = cluster.machines.size
  majority = Formula.at_least(size / 2 + 1, first_servers(size))
  for at, (outcome, design, formula) in [
    ("writes stop", "yours", cluster.write),
    ("writes stop", "majority", majority),
    ("elections stop", "yours", cluster.election),
    ("elections stop", "majority", majority),
    ("a write is lost", "yours", cluster.write),
    ("a write is lost", "majority", majority),
  ] {
    is_loss = outcome == "a write is lost"
    holds = List.filled_by(1 << size, failed => {
      if is_loss {
        return formula.is_met_by(set_of_bits(model.in_service & failed))
      }

      not formula.is_met_by(set_of_bits(model.in_service & ~failed))
    })

    cells: List<Text> = rows.lines()[at + 1]
      .split_text("  ")
      .filter(cell => not cell.is_empty())
      .map(cell => "{cell.trim()}")
    expect cells[0] == outcome and cells[1] == design
    expect cells[3..] == model.counts(holds)
    if is_loss {
      expect cells[2] == "-"
    } else {
      expect cells[2].to_float() is some(shown) and (shown - model.minutes(holds)).abs() < 0.005001
    }
  }
}
