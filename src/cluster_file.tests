import random
import ./shapes { any_row, first_servers, majority_of_majorities, random_formula, three_rooms }

fn election_of(formula: Str) -> Formula {
  parse("{three_rooms}election = {formula}\nwrite = e1").election
}

fn problem(text: Str) -> Text {
  _ = parse(text) catch e { return "{e.line}:{e.column}: {e.message}" }
  "none"
}

test "rooms and round trips" {
  cluster = parse("{three_rooms}election = e1  # a comment\nwrite = a3")
  expect cluster.rooms == ["east", "west", "annex"]
  expect cluster.machines[4] == Machine { name: "w2", room: 1 }
  expect cluster.write == :server(8)
  expect cluster.round_trip(0, 0) == 0s and cluster.round_trip(0, 1) == 400us
  expect cluster.round_trip(3, 8) == 24ms and cluster.round_trip(8, 3) == 24ms
}

test "a room's name stands for each of its servers" {
  expect election_of("majority(east, west, annex)") == :at_least(5, first_servers(9))
  expect election_of("at_least(2, east, w1)") == :at_least(2, first_servers(4))
  expect election_of("any(all(east), all(west),\n  all(a1, a2, a3),\n)") == any_row()
  expect election_of("majority(majority(east), majority(west), majority(annex))")
    == majority_of_majorities()
}

test "all, any and majority ask for the right count, in a list of any length" {
  size = each(1..=9)
  list = ["e1", "e2", "e3", "w1", "w2", "w3", "a1", "a2", "a3"][..size].join(", ")
  over_half = [1, 2, 2, 3, 3, 4, 4, 5, 5][size - 1]
  expect election_of("all({list})") == :at_least(size, first_servers(size))
  expect election_of("any({list})") == :at_least(1, first_servers(size))
  expect election_of("majority({list})") == :at_least(over_half, first_servers(size))
}

test "a room with one server needs no round trip of its own" {
  expect problem("room r = a\nelection = a\nwrite = a") == "none"
}

fn repeats_an_item(formula: Formula) -> Bool {
  :at_least(_, parts) = formula else return false
  Set.of(parts).size < parts.size or parts.any(part => repeats_an_item(part))
}

test "a formula that's spelled out reads back the same, unless it repeats an item" (seed: u32) {
  var rng = random.new(seed)
  formula = random_formula(edit rng, 9, 3)
  spelled = parse("{three_rooms}election = e1\nwrite = e1").spell(formula)
  if repeats_an_item(formula) {
    expect election_of(spelled) fails ParseError { .. }
  } else {
    expect election_of(spelled) == formula
  }
}

test "a mistake in a formula is reported where it is" {
  (formula, expected) = each(
    (
      "at_least(2, e1, e1, w1)",
      "10:25: this repeats an earlier item, so one reply would count twice",
    ),
    ("majority(e2, east)", "10:22: this repeats an earlier item, so one reply would count twice"),
    ("at_least(4, east)", "10:18: expected a count from 1 to 3"),
    ("at_least(0, east)", "10:18: expected a count from 1 to 3"),
    ("at_least(two, east)", "10:18: expected a count from 1 to 3"),
    ("all()", "10:13: expected a server, a room or a formula"),
    ("all(e1 e2)", "10:16: expected a comma or a closing parenthesis"),
    ("all(e4)", "10:13: no server or room above is named e4"),
    ("most(east)", "10:9: expected all, any, majority or at_least"),
    ("east", "10:9: say how many of the room are needed, as in all(east)"),
    ("e1 write = e2", "10:12: the write formula is given twice"),
    ("e1", "10:11: the election formula is missing"),
  )
  expect problem("{three_rooms}write = {formula}") == expected
}

test "a mistake in the rooms is reported where it is" {
  (text, expected) = each(
    ("rooms r = a", "1:1: expected room, round_trip, election, write or downtime"),
    ("room r = a, a", "1:13: the name a is already taken"),
    ("room r = r", "1:10: the name r is already taken"),
    ("room r =", "1:9: expected a server's name"),
    ("room r = a\nround_trip r s = 1ms", "2:14: no room above is named s"),
    ("room r = a\nround_trip r r = 0ms", "2:18: expected a time from 1us to a year, such as 4ms"),
    ("room r = a\nround_trip r r = 366d", "2:18: expected a time from 1us to a year, such as 4ms"),
    ("room r = a\nround_trip r r = 4", "2:18: expected a time from 1us to a year, such as 4ms"),
    (
      "room r = a\nround_trip r r = 1ms\nround_trip r r = 1ms",
      "3:12: this round trip is given twice",
    ),
    ("room r = a, b\nelection = a\nwrite = a", "3:10: round_trip r r is missing"),
    ("room r = a\nroom s = b\nelection = a\nwrite = a", "4:10: round_trip r s is missing"),
  )
  expect problem(text) == expected
}

test "the ends of each range are accepted" {
  expect election_of("at_least(1, east)") == :at_least(1, first_servers(3))
  expect election_of("at_least(3, east)") == :at_least(3, first_servers(3))
  for time in ["1us", "365d"] {
    expect problem("room r = a, b\nround_trip r r = {time}\nelection = a\nwrite = a") == "none"
  }
}

const plain_file = "{three_rooms}election = e1\nwrite = e1\n"

test "downtime lines are kept by name, and change nothing else" {
  cluster = parse("{plain_file}downtime annex = 2%\ndowntime a1=0.5% # old\ndowntime w3 = 10%")
  expect cluster.downtimes == Map.of_pairs([("annex", 2.0), ("a1", 0.5), ("w3", 10.0)])
  expect Cluster { ..cluster, downtimes: Map() } == parse(plain_file)
}

test "a share is digits with an optional decimal part, from 0 to 100" {
  zeros = "0".repeat(400)
  for (text, share) in [
    ("0", 0.0),
    ("100", 100.0),
    ("99.75", 99.75),
    ("{zeros}7.50", 7.5),
    ("100.{zeros}", 100.0),
    ("0.{zeros}1", 0.0),
  ] {
    expect parse("{plain_file}downtime e1 = {text}%").downtimes.get("e1") == share
  }
}

test "any other share is a mistake" {
  zeros = "0".repeat(400)
  share = each(
    "",
    "%",
    "5",
    "5 %",
    ".5%",
    "5.%",
    "1.2.3%",
    "-0%",
    "+1%",
    "1e1%",
    "1.0e1%",
    "1_0%",
    "0,5%",
    "nan%",
    "101%",
    "100.01%",
    "100.{zeros}1%",
    "{zeros}100.{zeros}1%",
    "1{zeros}%",
  )
  expect problem("{plain_file}downtime e1 = {share}")
    == "12:15: expected a share from 0% to 100%, such as 0.5%"
}

test "a downtime line needs a name that's declared above, and has no line yet" {
  (lines, expected) = each(
    ("downtime = 1%", "2:10: expected a server or a room"),
    ("downtime b = 1%\nroom s = b", "2:10: no server or room above is named b"),
    ("downtime r = 1%\ndowntime r = 1%", "3:10: the downtime of r is given twice"),
    ("downtime a = 0%\ndowntime a = 2%", "3:10: the downtime of a is given twice"),
  )
  expect problem("room r = a\n{lines}") == expected
}

test "a room or a server can still be named downtime" {
  text = each(
    "room downtime = a\nelection = a\nwrite = all(downtime)",
    "room r =\ndowntime\nelection = downtime\nwrite =\ndowntime",
  )
  expect parse(text).downtimes.is_empty()
  expect parse("{text}\ndowntime downtime = 3%").downtimes.get("downtime") == 3.0
}

test "a formula nests at most 1,000 deep" {
  (depth, expected) = each((1000, "none"), (1001, "3:4013: the formula is nested too deeply"))
  formula = "all(".repeat(depth) + "a" + ")".repeat(depth)
  expect problem("room r = a\nelection = a\nwrite = {formula}") == expected
}

test "runaway nesting is refused" {
  expect problem("write = " + "all(".repeat(100_000)).ends_with("the formula is nested too deeply")
}

test "a damaged file is read or refused, without a panic" (position: u16, new_byte: u8?) {
  var bytes = concat([
    three_rooms,
    "election = at_least(2, any(east), w1, a1)\nwrite = all(west)",
    "\ndowntime w1 = 0.5%",
  ])
  index = Int(position) % bytes.size
  if new_byte is some(byte) { bytes[index] = byte } else { bytes.truncate(index) }
  _ = problem(bytes.utf8_lossy())
}
