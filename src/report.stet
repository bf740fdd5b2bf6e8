// Compares a team's quorums with a plain majority of the same servers.
import parallel
import unicode
import ./cluster { Cluster, Room }
import ./designs { Design, beside_majority }
import ./overlap { Quorums }
import ./room_failures { combinations, impact }
import ./summary { commit_times, in_ms, messages_per_commit }
import ./trials

// `max_down` is the most rooms that fail together.
pub fn compare(cluster: Cluster, quorums: Quorums, max_down: Int) -> Text {
  designs = beside_majority(cluster, quorums)
  commit_time_table(cluster, designs) + "\n" + failure_table(cluster, designs, max_down)
}

fn commit_time_table(cluster: Cluster, designs: [Design]) -> Text {
  var rows: List<List<Text>> = [
    ["Leader", "Quorums", "Election", "Median commit", "p99 commit", "Messages per commit"],
  ]
  for room, room_name in cluster.rooms {
    leader = cluster.servers_in(room)[0]
    for design in designs {
      outcome = trials.without_faults(cluster, design.quorums, leader)
      times = commit_times(outcome) else panic("a run without faults commits")
      rows.push([
        "{cluster.machines[leader].name} in {room_name}",
        design.name,
        in_ms(outcome.victories[0].at),
        in_ms(times.median),
        in_ms(times.p99),
        messages_per_commit(outcome),
      ])
    }
  }

  unicode.format_table(rows, [:left, :left, :right, :right, :right, :right])
}

fn failure_table(cluster: Cluster, designs: [Design], max_down: Int) -> Text {
  // Nobody needs to be told about losing every room, unless there's only one.
  most_of_interest = max(cluster.rooms.size - 1, 1)
  var rows: List<List<Text>> = [
    ["Rooms down", "Quorums", "Progress", "Commit if leader lives", "Pause if leader dies"],
  ]
  failures = combinations(cluster.rooms.size, min(max_down, most_of_interest))
  by_design = designs.map(design => failure_rows(cluster, design, failures))
  for at in 0..failures.size {
    for design_rows in by_design { rows.push(design_rows[at]) }
  }

  table = unicode.format_table(rows, [:left, :left, :left, :right, :right])
  if max_down >= most_of_interest { return table }
  "{table}Raise --max-down to see more than {max_down.with_noun("room", "rooms")} fail together.\n"
}

fn failure_rows(cluster: Cluster, design: Design, failures: [List<Room>]) -> List<List<Text>> {
  // Failures that kill the same leader are tried together, since their trials begin alike.
  var pauses = Map<List<Room>, Duration>()
  for victim, fatal in failures.group_by(failed => cluster.servers_in(failed[0])[0]) {
    for failed, pause in trials.median_pauses(cluster, design.quorums, victim, fatal) {
      pauses[failed] = pause
    }
  }

  parallel.map(failures, failed => failure_row(cluster, design, failed, pauses.get(failed)))
}

fn failure_row(cluster: Cluster, design: Design, failed: [Room], pause: Duration?) -> List<Text> {
  if_leader_lives = if cluster.machines.find_where(machine => not failed.has(machine.room))
      is some(survivor) {
    time_or_stall(trials.after_failure(cluster, design.quorums, survivor, failed)?.median)
  } else {
    "-"
  }

  [
    failed.map(room => cluster.rooms[room]).join(" + "),
    design.name,
    impact(design.quorums, cluster.machines, failed).progress,
    if_leader_lives,
    time_or_stall(pause),
  ]
}

fn time_or_stall(time: Duration?) -> Text {
  if time is some(known) { in_ms(known) } else { "stalls" }
}
