// The command line. It exits with 1 for formulas that are refused, and 2 for any other mistake.
import cli
import io
import system
import ./cluster { Cluster }
import ./cluster_file
import ./overlap { Quorums }
import ./report
import ./risk { RiskOptions, risk_table }
import ./run_options { RunOptions }
import ./run_summary { describe_run }
import ./simulation

// Checks the quorum formulas in a cluster file, and simulates Paxos on them.
type Command =
  | check(file: cli.File)  // check that elections and writes always overlap
  // compare commit times and room failures with a majority's
  | report(file: cli.File, ReportOptions)
  | risk(file: cli.File, RiskOptions)  // show how few failures break a design, and for how long
  | run(file: cli.File, RunOptions)    // simulate one run, with the faults that you choose

data ReportOptions {
  max_down: RoomCount = 3,  // the most rooms that fail together
}

type RoomCount = Int where it >= 1, "must be at least 1"

Command is cli.Cli
ReportOptions is cli.Cli

type Failure = refused(Text) | bad_input(Text)

fn load(file: cli.File) -> Cluster {
  text = io.read_text(file.path()) catch e { fail Failure.bad_input("{e}") }
  cluster_file.parse(text) catch e {
    fail Failure.bad_input("{file.text()}:{e.line}:{e.column}: {e.message}")
  }
}

fn checked_quorums(cluster: Cluster) -> Quorums {
  overlap.check(cluster.election, cluster.write) catch split {
    fail Failure.refused("""
      Refused: these two quorums have no server in common, so a new leader could miss a write.
        election: {cluster.names(split.election)}
        write:    {cluster.names(split.write)}
      """)
  }
}

fn check(cluster: Cluster) {
  quorums = checked_quorums(cluster)
  Console.print("election = {cluster.spell(quorums.election)}")
  Console.print("write    = {cluster.spell(quorums.write)}")
  Console.print("Every election quorum shares a server with every write quorum.")
}

fn compare(cluster: Cluster, options: ReportOptions) {
  Console.print(report.compare(cluster, checked_quorums(cluster), options.max_down).trim_end())
}

fn assess(cluster: Cluster, options: RiskOptions) {
  in_service = options.servers_in_service(cluster) catch e { fail Failure.bad_input(e.message) }
  table = risk_table(cluster, checked_quorums(cluster), in_service, options.default_shares())
  Console.print(table.trim_end())
}

fn run(cluster: Cluster, options: RunOptions) {
  plan = options.plan(cluster) catch e { fail Failure.bad_input(e.message) }
  outcome = simulation.run(cluster, checked_quorums(cluster), plan.scenario)
  Console.print(describe_run(cluster, plan.outages, outcome))
}

fn main() -> u8 {
  command = cli.read<Command>("quorums") catch e { return cli.report(e) }
  match command {
    :check(file) => check(load(file))
    :report(file, options) => compare(load(file), options)
    :risk(file, options) => assess(load(file), options)
    :run(file, options) => run(load(file), options)
  } catch failure {
    match failure {
      :refused(explanation) => {
        Console.print(explanation)
        return 1
      }
      :bad_input(message) => return io.report(2, "quorums: {system.unquoted_line(message)}")
    }
  }

  0
}
