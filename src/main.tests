// These tests run the real main on a simulated machine.
import server/scenarios { run_command }
import ./printouts { column, owner_rows, timeline_rows }

fn with_tool(scene: fn()) { scenarios.run(main, autostart: false, scene) }

const golden_files = embed "golden/"

fn golden(name: Str) -> Text {
  (_, contents) = golden_files.first_where(file => file.0 == name) else panic("no golden/{name}")
  contents.utf8_lossy()
}

fn expect_output(arguments: Str, golden_name: Str) {
  with_tool(() => {
    run = run_command(arguments)
    expect run.exit_code == 0 and run.stderr == "" and run.stdout == golden(golden_name)
  })
}

// ---- Options, and --help ----

test "each option reaches its own place in the scenario" {
  options = Options {
    seed: 11,
    owners: 12,
    helpers: 13,
    ticks: 14,
    writes: 15,
    keys: 16,
    deletes: 17,
    snapshots: 18,
    crashes: 19,
    stalls: 20,
    delay: 21,
    loss: 22,
    repeats: 23,
    backup: 24,
    pause: 25,
    costs: false,
    verbose: false,
    quiet: false,
  }

  expect options.scenario() == Scenario {
    seed: 11,
    owner_count: 12,
    helper_count: 13,
    write_ticks: 14,
    workload: Workload { writes_per_tick: 15, keys: 16, deletes: 17, snapshots: 18 },
    risks: Risks { crashes: 19, stalls: 20 },
    conditions: Conditions { max_delay: 21, loss: 22, repeats: 23 },
    backups: :after(24),
    pause_files: 25,
  }
}

test "--crashes and --stalls each cause just their own kind of trouble" with scenarios {
  with_tool(() => {
    crashing = run_command("--ticks 300 --crashes 100 --stalls 0").stdout
    expect crashing.contains("crashed") and not crashing.contains(" stalled")

    stalling = run_command("--ticks 300 --crashes 0 --stalls 100").stdout
    expect stalling.contains(" stalled") and not stalling.contains("crashed")
  })
}

// The one helper offers itself to both owners at ticks 0 and 5.
test "--loss loses messages, and --repeats repeats them" with scenarios {
  with_tool(() => {
    expect run_command("--ticks 10 --helpers 1 --loss 100 --repeats 0").stdout
      .contains("Messages sent: 4. Lost: 4. Repeated: 0.\n")
    expect run_command("--ticks 10 --helpers 1 --loss 0 --repeats 100").stdout
      .contains("Messages sent: 4. Lost: 0. Repeated: 4.\n")
  })
}

test "the longest --backup changes nothing, since no part is that late" with scenarios {
  with_tool(() => {
    expect run_command("-v --stalls 60 --backup 4294967295") == run_command("-v --stalls 60")
  })
}

test "--pause is 8 by default, and --help says so" with scenarios {
  with_tool(() => {
    expect run_command("-q --costs --pause 8").stdout == golden("default_costs.txt")
    expect run_command("-v --pause 8") == run_command("-v")
    expect run_command("--help").stdout.contains("level 0 has N files (1 to 100) (8 by default)\n")
  })
}

test "--help describes every option" with scenarios { expect_output("--help", "help.txt") }

test "--help gives the limit on owners times helpers" with scenarios {
  with_tool(() => {
    expect run_command("--help").stdout.contains("owners times helpers may be at most 1000000 ")
  })
}

// ---- Options that are refused ----

test "a number that's out of range is refused" with scenarios {
  with_tool(() => {
    for arguments in [
      "--owners 0",
      "--keys 0",
      "--delay 0",
      "--loss 101",
      "--ticks -1",
      "--seed x",
      "--backup=-1",
      "--backup 4294967296",
      "--backup 1.5",
      "--pause=0",
      "--pause=101",
      "--pause 1.5",
    ] {
      run = run_command(arguments)
      expect run.exit_code == 2
        and run.stdout == ""
        and run.stderr.contains(arguments.cut(' ').0.cut('=').0)
    }
  })
}

test "too many owners are refused with the range that's allowed" with scenarios {
  with_tool(() => {
    expect run_command("--owners 65536").stderr.contains("1 to 65535")
  })
}

// With both -q and -v, a number that's allowed gets as far as that refusal, and starts no run.
test "a range in a refusal is just the one that's allowed, for every option" with scenarios {
  with_tool(() => {
    out_of_range = each(-1, 1 << 32)
    help = run_command("--help").stdout
    options = help.lines()
      .filter_map(line => line.trim().cut_text(" N ").1.map(_ => line.trim().cut(' ').0))
    expect options.size == 15

    for option in options.filter(name => name != "--seed") {
      refusal = run_command("{option} {out_of_range}").stderr
      [low, high] =
        refusal.words().filter_map(word => word.to_int()) else panic("no range in {refusal}")
      for number in [low - 1, low, high, high + 1] {
        is_allowed =
          run_command("{option} {number} -q -v").stderr.contains("can't be used together")
        expect (option, number, is_allowed) == (option, number, low <= number <= high)
      }
    }
  })
}

test "--quiet and --verbose are refused together" with scenarios {
  with_tool(() => {
    run = run_command("-q -v")
    expect run.exit_code == 2 and run.stdout == "" and run.stderr.contains("can't be used together")
  })
}

fn is_refused_as_too_large(arguments: Str) -> Bool {
  run = run_command(arguments)
  run.exit_code == 2
    and run.stdout == ""
    and ["--owners", "--helpers", " 1000000 "].all(text => run.stderr.contains(text))
}

test "more than a million pairs of an owner and a helper are refused" with scenarios {
  with_tool(() => {
    expect is_refused_as_too_large("-q --owners 65535 --helpers 65535 --ticks 0")
    expect is_refused_as_too_large("-q --owners 16 --helpers 62501 --ticks 1")
  })
}

// Here too, -q with -v keeps a cluster that's allowed from being run.
test "a cluster is refused for its size just if owners times helpers is over a million" (
  owner_count: OwnerCount,
  any_count: u16,
) with scenarios {
  with_tool(() => {
    most = 1_000_000 / owner_count
    for helper_count in [Int(any_count), most, most + 1].filter(count => count <= 65_535) {
      expect is_refused_as_too_large("-q -v --owners {owner_count} --helpers {helper_count}")
        == (helper_count > most)
    }
  })
}

// ---- The events that are printed ----

test "a run shows installs, rejections and the helpers' troubles" with scenarios {
  with_tool(() => {
    run = run_command("")
    expect run.exit_code == 0 and run.stderr == ""
    for text in ["installed merge 1 in level 1", "REJECTED", "crashed", " stalled"] {
      expect run.stdout.contains(text)
    }

    expect not run.stdout.contains("planned")
  })
}

test "too few helpers lead to pauses" with scenarios {
  with_tool(() => {
    output = run_command("--helpers 1 --writes 8").stdout
    expect output.contains("PAUSED writers") and output.contains("resumed writers after")
  })
}

test "--verbose adds the plans and who has each part" with scenarios {
  with_tool(() => {
    output = run_command("--ticks 300 --verbose").stdout
    expect output.contains(
      "   255  owner 1    planned merge 1 into level 1, in 2 parts: #1 #2 #3 #4\n"
    )
    expect output.contains("gave merge 1 part 2 to helper")
  })
}

test "--quiet prints just the tables" with scenarios {
  with_tool(() => {
    quiet = run_command("--quiet").stdout
    expect not quiet.contains("installed merge") and run_command("").stdout.ends_with("\n\n{quiet}")
    expect quiet.ends_with("Wrong answers: 0.\n")
    expect run_command("-q -v").exit_code == 2
  })
}

test "backups are shown unless the run is quiet, and only happen with --backup" with scenarios {
  with_tool(() => {
    expect run_command("--backup 10").stdout.contains("backed up merge")
    expect not run_command(each("-v", "-q --backup 10")).stdout.contains("backed up")
  })
}

// ---- The tables and --costs ----

test "the tables agree with the events and with each other" with scenarios {
  with_tool(() => {
    output =
      run_command(each("", "--helpers 1 --writes 8", "--helpers 0 --owners 3", "--backup 0")).stdout
    timeline = timeline_rows(output)
    totals = owner_rows(output)

    expect column(timeline, "installed").sum() == output.count("installed merge")
    expect column(totals, "installed").sum() == output.count("installed merge")
    expect column(timeline, "rejected").sum() == output.count("REJECTED")
    expect column(totals, "rejected").sum()
      == output.lines().count(line => line.contains("REJECTED") and not line.contains(" part "))
    expect column(totals, "rejected").sum() + column(totals, "answers rejected").sum()
      == output.count("REJECTED")
    expect column(totals, "abandoned").sum() == output.count("abandoned merge")
    expect column(totals, "pauses").sum() == output.count("PAUSED")

    pauses =
      output.lines().filter_map(line => (try line.cut_text("writers after ").1).cut(' ').0.to_int())
    expect column(timeline, "ticks paused").sum() == pauses.sum()
      and column(totals, "ticks paused").sum() == pauses.sum()

    changes = column(timeline, "change")
    expect changes.any(change => change > 0) and changes.sum() == 0
    expect column(timeline, "backlog").last() == 0
      and column(timeline, "writes waiting").last() == 0
  })
}

test "the timeline is short and ends with the last tick, however long the run" with scenarios {
  with_tool(() => {
    ticks = each(1, 1600, 1601, 1650, 3200, 3299, 9000)
    rows = timeline_rows(run_command("-q --writes 0 --helpers 0 --ticks {ticks}").stdout)
    expect rows.size <= 32 and column(rows, "tick").last() == ticks
  })
}

// Three files of 256 random keys each cover nearly all of the keys, but not key 0.
test "files/read samples the whole range of --keys" with scenarios {
  with_tool(() => {
    rows = timeline_rows(run_command("-q --ticks 200 --keys 1000000").stdout)
    expect rows.last() is some(row)
      and row.text("files/read").to_float() is some(files)
      and 2.8 < files <= 3.0
  })
}

// The numbers in sentences such as "Backups: 9. Won: 4.", with their signs.
fn counts_in(line: Str) -> List<Int> {
  line.words().filter_map(word => word.trim_suffix(".").to_int())
}

test "--costs only adds two lines, which account for every tick of every helper" with scenarios {
  with_tool(() => {
    helpers = each(0, 1, 6)
    options = each(
      "--ticks 0",
      "--ticks 600 --stalls 50 --repeats 50 --delay 30",
      "--ticks 600 --writes 8 --stalls 50 --backup 0",
    )
    plain = run_command("--helpers {helpers} {options}").stdout
    output = run_command("--helpers {helpers} {options} --costs").stdout
    added = output.strip_prefix(plain) else panic("--costs changed the run")
    [time, backups] = added.lines().map(line => counts_in(line)) else panic("it added {added}")

    length = counts_in(plain.lines().last_items(3)[0])[0]
    expect time.size == 4 and time.all(ticks => ticks >= 0) and time.sum() == helpers * length
    expect backups is [given, won] and given == plain.count("backed up") and 0 <= won <= given
  })
}

// ---- How a run ends ----

test "a run of no length has nothing to report" with scenarios {
  with_tool(() => {
    run = run_command("--ticks 0")
    expect run.exit_code == 0 and run.stdout.contains("The run ended at tick 0.")
  })
}

test "a run ends with every write taken, even if writers are paused before four files"
    with scenarios {
  with_tool(() => {
    limit = each(1, 2, 3)
    run = run_command("--ticks 500 --pause {limit}")
    expect run.exit_code == 0 and run.stdout.contains("PAUSED writers: level 0 has {limit} file")
    expect column(owner_rows(run.stdout), "writes") == [2000, 2000]

    backlogs = column(timeline_rows(run.stdout), "backlog")
    expect backlogs.any(entries => entries >= 256 * limit) and backlogs.last() == 0
  })
}

// Each of 2 owners has 3 readers, who read one key in each of 50 ticks, and all 5 keys at the end.
test "a run ends by reading back every key" with scenarios {
  with_tool(() => {
    expect run_command("--ticks 50 --keys 5 --snapshots 2").stdout
      .ends_with("Reads checked: {2 * 3 * (50 + 5)}. Wrong answers: 0.\n")
  })
}

// The damage is done after the last tick, so only the closing read can find it.
test "the exit code is 1 if any owner gives a wrong answer, however many there are" {
  options = Options {
    ticks: 200,
    writes: 8,
    keys: 300,
    snapshots: 0,
    backup: none,
    costs: false,
    verbose: false,
    quiet: true,
  }

  var cluster = Cluster(options.scenario())
  while not cluster.is_finished() { _ = cluster.step() }

  site = each(0, 1)
  wrong = each(0, 1, 256)
  db = copy cluster.sites[site].owner.db
  written = List.filled_by(300, key => key).filter(key => db.find(key, db.latest) is not none)
  for key in written[..wrong] { clusters.corrupt(edit cluster, site, key) }

  expect run_to_end(cluster, options) == if wrong == 0 { 0 } else { 1 }
  expect Console.print.calls.any(call => call.args.t.ends_with("Wrong answers: {wrong}."))
}

// ---- Whole runs, compared with the files in golden/ ----

// These options make a run easy to follow by hand. An owner that isn't merging or paused makes a
// file every 32 ticks, nothing is deleted or held by a snapshot, and every message takes one tick.
const easy_to_follow = "--writes 8 --deletes 0 --snapshots 0 --delay 1 --loss 0 --repeats 0"

test "a run of no length prints its headings, and zeros" with scenarios {
  expect_output("--ticks 0 --costs", "no_ticks.txt")
}

test "of three merges of the same files, one is installed, one abandoned and one rejected"
    with scenarios {
  expect_output(
    "--owners 1 --writes 8 --ticks 260 --stalls 50 --helpers 4 --seed 464",
    "overdue_merges.txt",
  )
}

test "with no helpers, an owner does every part itself, down to level 2" with scenarios {
  expect_output(
    "--owners 1 --helpers 0 --writes 8 --ticks 400 --keys 1000000 --deletes 0 -v --costs",
    "no_helpers.txt",
  )
}

test "if every message is lost, the owner waits for help and then merges by itself" with scenarios {
  expect_output("--owners 1 --helpers 1 --loss 100 --ticks 260 -v --costs", "all_lost.txt")
}

test "if every message is repeated, each second answer is rejected" with scenarios {
  expect_output(
    "--owners 1 --helpers 2 --repeats 100 --loss 0 --crashes 0 --stalls 0 --ticks 300 -v --costs",
    "all_repeated.txt",
  )
}

test "over a thousand dropped markers are printed as plain digits" with scenarios {
  expect_output(
    "--seed 146468 --owners 1 --ticks 256 --writes 9 --deletes 100 --snapshots 0 --stalls 100 --delay 1",
    "many_markers.txt",
  )
}

test "--costs works without --backup" with scenarios {
  expect_output("-q --costs", "default_costs.txt")
}

// ---- Whole runs with --backup ----

test "a backup overtakes a hung helper" with scenarios {
  expect_output(
    "{easy_to_follow} --owners 1 --keys 1 --crashes 0 "
      + "--helpers 2 --ticks 128 --stalls 50 --seed 11 --backup 10 -v --costs",
    "backup_wins.txt",
  )
}

test "a backup that loses is stopped" with scenarios {
  expect_output(
    "{easy_to_follow} --owners 1 --keys 1 --crashes 0 "
      + "--helpers 2 --ticks 200 --stalls 0 --backup 0 --costs",
    "backup_loses.txt",
  )
}

test "a part outlives two crashes" with scenarios {
  expect_output(
    "{easy_to_follow} --owners 1 --keys 1 --crashes 30 "
      + "--helpers 3 --ticks 128 --stalls 50 --seed 37 --backup 10 -v --costs",
    "two_crashes.txt",
  )
}

test "a stalled loser finishes before it heeds its stop" with scenarios {
  expect_output(
    "{easy_to_follow} --owners 1 --keys 10000 --crashes 0 "
      + "--helpers 3 --ticks 128 --stalls 50 --seed 1467 --backup 0 -v --costs",
    "stop_after_stall.txt",
  )
}

test "a part whose three workers hang gets no fourth" with scenarios {
  expect_output(
    "{easy_to_follow} --owners 1 --keys 1 --crashes 0 "
      + "--helpers 5 --ticks 128 --stalls 70 --seed 63 --backup 5 -v --costs",
    "three_hang.txt",
  )
}

test "a paused owner backs up a part itself" with scenarios {
  expect_output(
    "{easy_to_follow} --owners 1 --keys 1 --crashes 0 "
      + "--helpers 1 --ticks 256 --stalls 100 --seed 146 --backup 10 -v --costs",
    "owner_backs_up.txt",
  )
}

// ---- Whole runs with --pause ----

test "--pause 1 pauses writers and merges at every file" with scenarios {
  expect_output(
    "--owners 1 --helpers 1 --pause 1 --ticks 130 --crashes 0 --stalls 0 -v",
    "pause_1.txt",
  )
}

test "--pause 4 pauses writers as soon as a merge is due" with scenarios {
  expect_output(
    "{easy_to_follow} --owners 1 --keys 1 --crashes 0 --stalls 0 "
      + "--helpers 1 --ticks 160 --pause 4 -v",
    "pause_4.txt",
  )
}

test "with --pause 5, the owner backs up a part at the fifth file" with scenarios {
  expect_output(
    "{easy_to_follow} --owners 1 --keys 1 --crashes 0 --stalls 100 "
      + "--helpers 1 --ticks 192 --pause 5 --backup 10 --costs -v",
    "pause_5_backup.txt",
  )
}

test "a lower limit makes writes wait longer" with scenarios {
  expect_output("-q --pause 6", "pause_6.txt")
}

test "with --pause 12, the owner merges by itself at the twelfth file" with scenarios {
  expect_output(
    "{easy_to_follow} --owners 1 --keys 1 --crashes 0 --stalls 70 "
      + "--helpers 2 --ticks 416 --pause 12 --seed 144 -v",
    "pause_12.txt",
  )
}

test "an overload doesn't reach the highest limit" with scenarios {
  expect_output("-q --pause 100 --helpers 1 --writes 8", "pause_100.txt")
}

// ---- Whole runs in which owners take turns ----

test "of two owners that ask together, the loser wins the next tie" with scenarios {
  expect_output(
    "{easy_to_follow} --owners 2 --keys 1 --crashes 0 --stalls 0 --helpers 1 --ticks 256 -v",
    "two_owners.txt",
  )
}

test "three owners take turns at one helper" with scenarios {
  expect_output(
    "{easy_to_follow} --owners 3 --keys 1 --crashes 0 --stalls 0 --helpers 1 --ticks 384 -v",
    "three_owners.txt",
  )
}

test "owners take turns while their parts are backed up" with scenarios {
  expect_output(
    "-q --owners 4 --helpers 12 --stalls 60 --backup 5 --costs",
    "four_owners_backup.txt",
  )
}
