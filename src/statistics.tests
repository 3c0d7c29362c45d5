import ./clusters { Scenario }
import ./customers { Workload }
import ./machines { Risks }
import ./network { Conditions }
import ./printouts { owner_rows, timeline_rows }

// Three owners with no helpers. Each can take 8 of the 10 writes that arrive in a tick.
const overloaded = Scenario {
  seed: 1,
  owner_count: 3,
  helper_count: 0,
  write_ticks: 128,
  workload: Workload { writes_per_tick: 10, keys: 1, deletes: 0, snapshots: 0 },
  risks: Risks { crashes: 0, stalls: 0 },
  conditions: Conditions { max_delay: 1, loss: 0, repeats: 0 },
  backups: :off,
  pause_files: 8,
}

fn watch_until(scenario: Scenario, tick: Tick) -> (Statistics, Cluster) {
  var cluster = Cluster(scenario)
  var statistics = Statistics(scenario.owner_count, scenario.workload.keys)
  while cluster.now < tick and not cluster.is_finished() {
    happened = cluster.step()
    statistics.watch(cluster, happened)
  }

  (statistics, cluster)
}

// Each owner's fourth file is made at tick 127. From then on it's merging, and takes 3 writes a
// tick, so at tick 150 it has taken 128 * 8 + 22 * 3 = 1090 of its 1280.
test "the timeline adds up the owners' backlogs and waiting writes, and averages files/read" {
  (statistics, _) = watch_until(overloaded, 150)
  expect timeline_rows(statistics.timeline()).map(row => row.cells.values()) == [
    ["50", "0", "0", "0", "{3 * 100}", "1.0", "0", "0", ""],
    ["100", "0", "0", "0", "{3 * 200}", "3.0", "0", "0", ""],
    ["150", "0", "0", "0", "{3 * 190}", "4.0", "{3 * 1024}", "+{3 * 1024}", "#".repeat(30)],
  ]
}

// In 4 ticks, 40 writes arrive. The ones left over after each tick are 2, 4, 6, 8 and 0, which
// makes 20 ticks of waiting. There are only 5 reads.
test "mean wait is the ticks waited for each write" {
  (statistics, cluster) = watch_until(Scenario { ..overloaded, write_ticks: 4 }, 1000)
  rows = owner_rows(statistics.totals(cluster))
  expect rows.map(row => row.text("owner")) == ["owner 1", "owner 2", "owner 3"]
  expect rows.all(row => row.text("writes") == "40" and row.text("mean wait") == "0.5")
}

test "there's no mean wait without writes" {
  (statistics, cluster) = watch_until(Scenario { ..overloaded, write_ticks: 0 }, 1000)
  expect owner_rows(statistics.totals(cluster)).all(row => row.text("mean wait") == "-")
}

// One key makes a merge of one part, with 1,024 entries, which takes 41 ticks.
test "ticks merging counts the time that an owner spends on its own parts" {
  (statistics, cluster) = watch_until(overloaded, 1000)
  expect owner_rows(statistics.totals(cluster)).all(row => row.text("ticks merging") == "41")
}

// The owners differ here, and so do the keys, so a row can't come from just some of either.
test "each row and each owner's totals agree with a plain count, in a rough run" {
  var cluster = Cluster(Scenario {
    ..overloaded,
    helper_count: 5,
    write_ticks: 700,
    workload: Workload { writes_per_tick: 8, keys: 3000, deletes: 30, snapshots: 0 },
    risks: Risks { crashes: 10, stalls: 30 },
    conditions: Conditions { max_delay: 3, loss: 5, repeats: 10 },
  })

  var statistics = Statistics(3, 3000), expected = Map<Text, List<Text>>()
  var story = List<Event>(), ticks_paused = [0; 3], ticks_merging = [0; 3]
  while not cluster.is_finished() {
    happened = cluster.step()
    statistics.watch(cluster, happened)
    story.extend(happened)

    var waiting = 0, backlog = 0, searched = 0
    for id, site in cluster.sites {
      if site.owner.paused_since is not none { ticks_paused[id] += 1 }
      if site.owner.write_capacity() == 3 { ticks_merging[id] += 1 }
      if cluster.now % 50 != 0 and not cluster.is_finished() { continue }

      waiting += 8 * min(cluster.now, 700) - site.owner.db.latest
      backlog += site.owner.backlog()
      for key in 0..3000 by 30 { searched += site.owner.db.read_cost(key) }
    }

    expected["{cluster.now}"] = ["{waiting}", (F64(searched) / 300.0).to_fixed(1), "{backlog}"]
  }

  rows = timeline_rows(statistics.timeline())
  expect rows.size > 16
  peak = rows.map(row => row.number("backlog")).max() else panic("there are rows")
  for row in rows {
    expect ["writes waiting", "files/read", "backlog"].map(heading => row.text(heading))
      == expected[row.text("tick")]
    expect row.text("bar") == "#".repeat((30 * row.number("backlog")).ceil_div(peak))
  }

  for id, row in owner_rows(statistics.totals(cluster)) {
    own = story.filter_map(event => if event is :owner(owner, what) and Int(owner) == id {
      what
    } else {
      none
    })

    counts = [
      ("pauses", own.count(event => event is :paused(_))),
      ("ticks paused", ticks_paused[id]),
      ("ticks merging", ticks_merging[id]),
      ("installed", own.count(event => event is :installed(_))),
      ("rejected", own.count(event => event is :merge_rejected(_, _))),
      ("abandoned", own.count(event => event is :abandoned(_))),
      ("answers rejected", own.count(event => event is :answer_rejected(_, _, _))),
    ]

    for (heading, count) in counts { expect (heading, row.text(heading)) == (heading, "{count}") }
  }

  markers = story.sum(event => if event is :owner(_, :installed(merge)) {
    merge.markers_dropped
  } else {
    0
  })

  expect markers > 0 and statistics.conclusion(cluster).contains("markers dropped: {markers}.\n")
}
