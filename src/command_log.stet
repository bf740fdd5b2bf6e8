// Turns decided slots, taken in order, into the list of committed commands.
//
// A client offers its command again to each new leader, so it may be decided in several slots. Only
// the first of them counts.
import ./paxos { Entry, Slot }

pub type CommandLog {
  pub readonly next_slot: Slot = 0,
  pub readonly commands: List<Int> = [],
  seen: Set<Int> = Set(),
  pub readonly entries: ProofOnly<List<Entry>> = proof_only([]),  // all that it has applied
}
  claim @entries.size == @next_slot and @commands == commands_in(@entries)
  claim every command: Int { @seen.has(command) == @commands.has(command) }

  // No command is in the log twice.
  claim every command in @commands { @commands.count_of(command) == 1 }

  // What's in the log stays there, in the same place.
  claim every method { (old @commands).is_prefix_of(@commands) }

// Each command in these entries, in the order that they first appear.
pub spec fn commands_in(entries: [Entry]) -> [Int] {
  last = entries.last() else return []
  earlier = commands_in(entries[..entries.size - 1])
  if last is :command(command) and not earlier.has(command) { earlier + [command] } else { earlier }
}

pub proof fn more_entries_only_add_commands(fewer: [Entry], more: [Entry]) {
  require fewer.is_prefix_of(more)
  claim commands_in(fewer).is_prefix_of(commands_in(more))

  if fewer.size < more.size { more_entries_only_add_commands(fewer, more[..more.size - 1]) }
}

pub fn CommandLog.new() -> CommandLog { CommandLog {} }

pub fn CommandLog.has(self, command: Int) -> Bool { @seen.has(command) }

// Applies the entry that was decided for `next_slot`.
pub fn CommandLog.apply(edit self, entry: Entry) {
  claim every command: Int {
    @commands.has(command) == ((old @commands).has(command) or entry == :command(command))
  }

  @next_slot += 1
  @entries = proof_only(@entries + [entry])
  if entry is :command(command) and not @seen.has(command) {
    @seen.add(command)
    @commands.push(command)
  }
}

test "gaps and repeats use up a slot, and add no command" {
  var log = CommandLog()
  entries: List<Entry> = [:command(7), :no_op, :command(3), :command(7)]
  for entry in entries { log.apply(entry) }
  expect log.commands == [7, 3] and log.next_slot == 4
}
