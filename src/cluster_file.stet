// Reads a cluster file. README.md describes the format.
import scan { ParseError, Scanner }
import time
import ./cluster { Cluster, Machine, Percent, Room, servers_named }
import ./formula { Formula, Server, all_of, any_of, majority_of }

const word_bytes = ascii_set_where(c => c is 'a'..='z' | 'A'..='Z' | '0'..='9' | '_' | '-' | '.')

// Some editors start a file with this, and don't show it.
const byte_order_mark = "\u{FEFF}"

// A simulation lasts for hundreds of round trips, which have to fit in a Duration.
const max_round_trip = 24h * 365

type Operator = all | any | majority | at_least

// A word of the file, and where it starts.
type Word { text: Text, offset: Size }

type Parser {
  input: Scanner,
  rooms: List<Text> = [],
  machines: List<Machine> = [],
  round_trips: Map<(Room, Room), Duration> = Map(),
  election: Formula? = none,
  write: Formula? = none,
  downtimes: Map<Text, Percent> = Map(),
}

pub fn parse(text: Str) -> Cluster fails ParseError {
  source = text.trim_prefix(byte_order_mark)
  var parser = Parser { input: scan.new(source, scan.Comments { line: "#" }) }
  while parser.input.skip_to_token() is not none {
    parser.statement() catch TooDeep {} {
      fail parser.input.error("the formula is nested too deeply")
    }
  }

  parser.finish()
}

fn Parser.statement(edit self) {
  expected = "room, round_trip, election, write or downtime"
  keyword = @word(expected)
  match keyword.text {
    "room" => @room()
    "round_trip" => @round_trip()
    "election" => @election = @definition(keyword, is_defined: @election is not none)
    "write" => @write = @definition(keyword, is_defined: @write is not none)
    "downtime" => @downtime()
    else => fail @error(keyword, "expected {expected}")
  }
}

// room east = e1, e2, e3
fn Parser.room(edit self) {
  room = @rooms.size
  @rooms.push(@new_name("a room's name"))
  @input.expect_token("=")
  loop {
    @machines.push(Machine { name: @new_name("a server's name"), room })
    if not @input.eat_token(",") { return }
  }
}

fn Parser.new_name(edit self, expected: Str) -> Text {
  name = @word(expected)
  if @rooms.has(name.text) or @machines.any(machine => machine.name == name.text) {
    fail @error(name, "the name {name.text} is already taken")
  }

  name.text
}

// round_trip east west = 4ms
fn Parser.round_trip(edit self) {
  first = @word("a room's name")
  from = @find_room(first)
  to = @find_room(@word("a room's name"))
  if @round_trips.has((from, to)) { fail @error(first, "this round trip is given twice") }
  @input.expect_token("=")

  expected = "a time from 1us to a year, such as 4ms"
  length = @word(expected)
  duration = time.parse_duration(length.text) else fail @error(length, "expected {expected}")
  if not (0s < duration <= max_round_trip) { fail @error(length, "expected {expected}") }
  @round_trips[(from, to)] = duration
  @round_trips[(to, from)] = duration
}

fn Parser.find_room(self, name: Word) -> Room {
  @rooms.find(name.text) else fail @error(name, "no room above is named {name.text}")
}

// election = majority(east)
fn Parser.definition(edit self, keyword: Word, is_defined: Bool) -> Formula {
  if is_defined {
    fail @error(keyword, "the {keyword.text} formula is given twice")
  }

  @input.expect_token("=")
  head = @word("a formula")
  if @input.eat_token("(") { return @call(head) }
  if @rooms.has(head.text) {
    fail @error(head, "say how many of the room are needed, as in all({head.text})")
  }

  :server(@find_servers(head)[0])
}

// Reads the rest of `head(…)`, from just after its opening parenthesis.
fn Parser.call(edit self, head: Word) -> Formula {
  max_depth 1000  // This keeps a runaway file from overflowing the stack.

  operator =
    Operator.from_name(head.text) else fail @error(head, "expected all, any, majority or at_least")
  match operator {
    :all => all_of(@parts())
    :any => any_of(@parts())
    :majority => majority_of(@parts())
    :at_least => {
      count = @word("a count")
      @input.expect_token(",")
      parts = @parts()
      if count.text.to_int() is some(needed) and 1 <= needed <= parts.size {
        return :at_least(needed, parts)
      }

      fail @error(count, "expected a count from 1 to {parts.size}")
    }
  }
}

// Reads a list and its closing parenthesis. A room's name stands for each of its servers.
fn Parser.parts(edit self) -> List<Formula> {
  var parts = List<Formula>()
  loop {
    head = @word("a server, a room or a formula")
    items: List<Formula> = if @input.eat_token("(") {
      [@call(head)]
    } else {
      @find_servers(head).map(server => Formula.server(server))
    }

    for item in items {
      if parts.has(item) {
        fail @error(head, "this repeats an earlier item, so one reply would count twice")
      }

      parts.push(item)
    }

    has_comma = @input.eat_token(",")
    if @input.eat_token(")") { return parts }
    if not has_comma {
      fail @input.error("expected a comma or a closing parenthesis")
    }
  }
}

fn Parser.find_servers(self, name: Word) -> List<Server> {
  servers_named(name.text, @rooms, @machines)
    else fail @error(name, "no server or room above is named {name.text}")
}

// downtime annex = 2%
fn Parser.downtime(edit self) {
  name = @word("a server or a room")
  _ = @find_servers(name)
  if @downtimes.has(name.text) {
    fail @error(name, "the downtime of {name.text} is given twice")
  }

  @input.expect_token("=")

  expected = "a share from 0% to 100%, such as 0.5%"
  number = @word(expected)
  share = parse_share(number.text) else fail @error(number, "expected {expected}")
  if not @input.eat("%") { fail @error(number, "expected {expected}") }
  @downtimes[name.text] = share
}

// Reads digits with an optional decimal part, from 0 to 100.
fn parse_share(text: Str) -> Percent? {
  (whole, after_point) = text.cut('.')
  decimals = after_point else "0"
  if not is_digits(whole) or not is_digits(decimals) { return none }

  // A number that's barely over 100 would be rounded down to it.
  if whole.to_int() == 100 and decimals.bytes.any(digit => digit != '0') { return none }
  Percent.of(try text.to_float())
}

fn is_digits(text: Str) -> Bool {
  not text.is_empty() and text.bytes.all(byte => byte.is_digit())
}

fn Parser.finish(self) -> Cluster {
  election = @election else fail @input.error("the election formula is missing")
  write = @write else fail @input.error("the write formula is missing")
  for from, from_name in @rooms {
    for to, to_name in @rooms {
      is_needed = from != to or @machines.count(machine => machine.room == from) > 1
      if is_needed and not @round_trips.has((from, to)) {
        fail @input.error("round_trip {from_name} {to_name} is missing")
      }
    }
  }

  Cluster {
    rooms: @rooms,
    machines: @machines,
    round_trips: @round_trips,
    election,
    write,
    downtimes: @downtimes,
  }
}

fn Parser.word(edit self, expected: Str) -> Word {
  _ = @input.skip_to_token()
  offset = @input.offset()
  text = @input.eat_word(word_bytes)
  if text.is_empty() { fail @input.error("expected {expected}") }
  Word { text, offset }
}

fn Parser.error(self, word: Word, message: Str) -> ParseError {
  @input.error_at(word.offset, message)
}
