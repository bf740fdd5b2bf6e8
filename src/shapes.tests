// Formulas that several modules' tests share. Most are for nine servers in three rows of three.
import random
import ./cluster { Cluster }
import ./cluster_file
import ./formula { Formula, Server, all_of, any_of, dual, majority_of }

pub const all_nine: List<Server> = [0, 1, 2, 3, 4, 5, 6, 7, 8]

pub fn servers(numbers: [Server]) -> List<Formula> { numbers.map(n => Formula.server(n)) }

pub fn first_servers(count: Size) -> List<Formula> { List.filled_by(count, n => Formula.server(n)) }

pub fn row(n: Size) -> List<Formula> { servers([3 * n, 3 * n + 1, 3 * n + 2]) }

pub fn column(n: Size) -> List<Formula> { servers([n, n + 3, n + 6]) }

pub fn any_row() -> Formula { any_of(List.filled_by(3, n => all_of(row(n)))) }

pub fn any_column() -> Formula { any_of(List.filled_by(3, n => all_of(column(n)))) }

pub fn majority_of_majorities() -> Formula {
  majority_of(List.filled_by(3, n => majority_of(row(n))))
}

// The servers whose bits are set.
pub fn set_of_bits(bits: Int) -> Set<Server> {
  var set = Set<Server>()
  for server in 0..16 {
    if (bits >> server) & 1 == 1 { set.add(server) }
  }

  set
}

// A formula over the first `size` servers, which may name a server many times.
pub fn random_formula(edit rng: random.Rng, size: Size, depth: Int) -> Formula {
  if depth == 0 or rng.chance(0.15) { return :server(rng.below(size)) }
  count = rng.between(1, 4)
  var parts = List<Formula>()
  for _ in 0..count { parts.push(random_formula(edit rng, size, depth - 1)) }
  :at_least(1 + rng.below(count), parts)
}

// The start of a cluster file, which lacks only its formulas.
pub const three_rooms = """
  room east = e1, e2, e3
  room west = w1, w2, w3
  room annex = a1, a2, a3
  round_trip east east = 400us
  round_trip west west = 400us
  round_trip annex annex = 400us
  round_trip east west = 4ms
  round_trip east annex = 20ms
  round_trip west annex = 24ms

  """

pub fn cluster_with(election: Formula, write: Formula) -> Cluster {
  Cluster { ..cluster_file.parse("{three_rooms}election = e1\nwrite = e1"), election, write }
}

// Its writes only just overlap its elections, whose formula is over the first `size` servers.
pub fn cluster_with_random_formulas(edit rng: random.Rng, size: Size = 9) -> Cluster {
  election = random_formula(edit rng, size, 3)
  cluster_with(election, dual(election))
}
