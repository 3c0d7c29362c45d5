// The command. It reads a scenario from its options, runs it and prints what happens.
import cli
import ./chances { Percent }
import ./clusters { Cluster, Event, Scenario }
import ./customers { KeyCount, Workload }
import ./machines { Risks }
import ./narration
import ./network { Conditions, Delay }
import ./plans { PauseFiles }
import ./statistics { Statistics }

type OwnerCount = Int where 1 <= it <= 65_535

// Simulates database nodes that send the merging of their sorted files to unreliable helpers.
data Options {
  seed: Int = 1,  // the same seed and options give the same run
  owners: OwnerCount = 2,  // nodes that each own a table
  helpers: u16 = 4,  // nodes that merge for them; owners times helpers may be at most 1000000
  ticks: u32 = 2000,  // how long new writes keep arriving
  writes: u16 = 4,  // writes for each owner in each tick; it can take 8, or 3 while it merges
  keys: KeyCount = 10_000,  // different keys in each table
  deletes: Percent = 20,  // percent of writes that delete their key
  snapshots: u16 = 2,  // snapshots that are open on each table at a time
  crashes: Percent = 5,  // percent of parts during which the helper crashes
  stalls: Percent = 10,  // percent of the other parts during which it stalls
  delay: Delay = 3,  // the most ticks that a message can take
  loss: Percent = 2,  // percent of messages that are lost
  repeats: Percent = 2,  // percent of the other messages that arrive twice
  pause: PauseFiles = 8,  // pause writers while level 0 has N files
  backup: u32?,  // also give a part to another worker once it has overrun by more than N ticks
  costs: Bool,  // also show what the helpers' time bought, and how many backups won
  verbose: Bool,  // also show each plan, and who is given each part
  quiet: Bool,  // leave out the events, and show only the tables
}
  where owners * helpers <= clusters.max_pairs, "--owners times --helpers may be at most 1000000",
    not (verbose and quiet), "--verbose and --quiet can't be used together"

Options is cli.Cli { verbose as "-v --verbose", quiet as "-q --quiet" }

fn Options.scenario(self) -> Scenario {
  Scenario {
    seed: @seed,
    owner_count: @owners,
    helper_count: @helpers,
    write_ticks: @ticks,
    workload: Workload {
      writes_per_tick: @writes,
      keys: @keys,
      deletes: @deletes,
      snapshots: @snapshots,
    },
    risks: Risks { crashes: @crashes, stalls: @stalls },
    conditions: Conditions { max_delay: @delay, loss: @loss, repeats: @repeats },
    backups: if @backup is some(ticks) { :after(ticks) } else { :off },
    pause_files: @pause,
  }
}

fn Options.shows(self, event: Event) -> Bool {
  @verbose or not (@quiet or narration.is_routine(event))
}

fn main() -> u8 {
  options = cli.read<Options>("mergefarm") catch e { return cli.report(e) }
  run_to_end(Cluster(options.scenario()), options)
}

// Prints the run's events and tables, and returns the exit code.
fn run_to_end(take cluster: Cluster, options: Options) -> u8 {
  var statistics = Statistics(options.owners, options.keys)

  if not options.quiet { Console.print(narration.heading) }
  while not cluster.is_finished() {
    now = cluster.now
    happened = cluster.step()
    statistics.watch(cluster, happened)
    for event in happened {
      if options.shows(event) { Console.print(narration.line(now, event)) }
    }
  }

  cluster.check_all()
  if not options.quiet { Console.print("") }
  Console.print(statistics.timeline())
  Console.print(statistics.totals(cluster))
  Console.print(statistics.conclusion(cluster))
  if options.costs { Console.print(statistics.costs(cluster)) }
  if cluster.wrong_answers() == 0 { 0 } else { 1 }
}
