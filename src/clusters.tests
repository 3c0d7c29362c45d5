import ./chances { Percent }
import ./helpers { Task }
import ./jobs
import ./messages { Message, Ticket }
import ./runs { Key }
import ./tables { Table }
import ./parts

const usual = Scenario {
  seed: 1,
  owner_count: 2,
  helper_count: 4,
  write_ticks: 1500,
  workload: Workload { writes_per_tick: 4, keys: 5000, deletes: 20, snapshots: 2 },
  risks: Risks { crashes: 5, stalls: 10 },
  conditions: Conditions { max_delay: 3, loss: 2, repeats: 2 },
  backups: :off,
  pause_files: 8,
}

// Changes a value behind the customers' backs, as a bug in an owner might.
pub fn corrupt(edit cluster: Cluster, site: Size, key: Key) {
  cluster.sites[site].owner.write(key, -1, cluster.now)
}

fn expect_good_shape(db: Table) {
  deeper = db.files
    .filter(file => file.level > 0)
    .sorted_by(file => (file.level, file.run.summary.first_key))
  for at in 1..deeper.size {
    (left, right) = (deeper[at - 1], deeper[at])
    expect left.level < right.level or left.run.summary.last_key < right.run.summary.first_key
  }
}

// Runs a scenario to its end, and expects every rule to hold on the way. Every key is read back
// after each install.
fn run(scenario: Scenario) -> (Cluster, List<Event>) {
  var cluster = Cluster(scenario), story = List<Event>()
  while not cluster.is_finished() {
    expect cluster.now < 50_000
    machines_before = copy cluster.machines
    happened = cluster.step()
    expect_only_losers_stopped(machines_before, cluster)
    for event in happened {
      if event is :owner(id, :installed(_)) {
        edit site = cluster.sites[Int(id)]
        site.customers.check_all(site.owner.db)
        expect_good_shape(site.owner.db)
      }

      if event is :owner(id, :paused(_)) { expect_good_shape(cluster.sites[Int(id)].owner.db) }
      story.push(event)
    }

    for site in cluster.sites {
      level_0 = site.owner.db.files.count(file => file.level == 0)
      is_paused = site.owner.paused_since is not none
      expect level_0 <= scenario.pause_files and is_paused == (level_0 == scenario.pause_files)

      // An owner with nothing under way has nothing due, and is never left paused and idle.
      if site.owner.is_settled() { expect site.owner.backlog() == 0 and not is_paused }
    }
  }

  cluster.check_all()
  for site in cluster.sites {
    expect site.customers.counts.wrong_answers == 0
    expect site.owner.db.latest == scenario.write_ticks * scenario.workload.writes_per_tick
    expect site.owner.backlog() == 0 and site.owner.paused_since is none
  }

  expect_no_answer_from_replaced_helper(story)
  expect_no_needless_rejection(story)
  (cluster, story)
}

// The task that a machine gave up in one tick, other than by finishing it or crashing.
fn dropped_task(before: Machine, after: Machine) -> Task? {
  task = try before.helper.task
  is_kept = after.helper.task is some(now)
    and now.owner == task.owner
    and now.work.ticket == task.work.ticket
  if is_kept or task.work.ticks_left == 1 or after.trouble?.fault == :crash { none } else { task }
}

// Whether the ticket's part has its answer, or its merge is over.
fn is_past(owner: Owner, ticket: Ticket) -> Bool {
  part = jobs.part_for(owner.jobs, ticket) else return true
  part.answer is not none
}

// A helper only gives up a part halfway if it has crashed, or if the part has no more need of it.
fn expect_only_losers_stopped(before: [Machine], cluster: Cluster) {
  for id, machine in cluster.machines {
    if dropped_task(before[id], machine) is some(task) {
      expect is_past(cluster.sites[Int(task.owner)].owner, task.work.ticket)
    }
  }
}

// Each part of an installed merge was done by the last worker to be given it or by a backup since,
// who wasn't then lost.
fn expect_no_answer_from_replaced_helper(story: [Event]) {
  var holders = Map<(Int, Int, Int), List<parts.Worker>>()
  for event in story {
    match event {
      :owner(id, :assigned(ticket, worker)) =>
        holders[(Int(id), ticket.merge, ticket.part)] = [worker]
      :owner(id, :backed_up(ticket, worker)) =>
        holders[(Int(id), ticket.merge, ticket.part)].push(worker)
      :owner(id, :helper_lost(ticket, lost)) =>
        holders[(Int(id), ticket.merge, ticket.part)].retain(worker => worker != :helper(lost))
      :owner(id, :installed(merge)) => for part, worker in merge.workers {
        expect holders[(Int(id), merge.merge, part)].has(worker)
      }
      else => {}
    }
  }
}

// A merge is only rejected because another one was installed while it was under way.
fn expect_no_needless_rejection(story: [Event]) {
  var undisturbed = Set<(Int, Int)>()
  for event in story {
    match event {
      :owner(id, :planned(plan)) => undisturbed.add((Int(id), plan.merge))
      :owner(id, :installed(_)) => undisturbed.retain(((owner, _)) => owner != Int(id))
      :owner(id, :merge_rejected(merge, misfit)) => {
        expect misfit is :inputs_replaced | :marker_needed
        expect not undisturbed.has((Int(id), merge))
      }
      else => {}
    }
  }
}

test "with sound helpers, owners never merge, nothing is rejected and no write waits" {
  (cluster, story) = run(Scenario {
    ..usual,
    risks: Risks { crashes: 0, stalls: 0 },
    conditions: Conditions { max_delay: 1, loss: 0, repeats: 0 },
  })

  expect cluster.sites.all(site => site.customers.counts.ticks_waited == 0)
  expect story.all(
    event => event is :owner(_, :planned(_) | :assigned(_, :helper(_)) | :installed(_))
  )
}

test "with no helpers, merging takes time from the customers" {
  (cluster, story) = run(Scenario { ..usual, helper_count: 0 })
  expect story.any(event => event is :owner(_, :assigned(_, :owner)))
  expect cluster.sites.all(site => site.customers.counts.ticks_waited > 0)
}

test "a rough run has every kind of trouble, and keeps every rule" {
  (_, story) = run(Scenario {
    ..usual,
    helper_count: 8,
    workload: Workload { ..usual.workload, writes_per_tick: 8 },
    risks: Risks { crashes: 10, stalls: 30 },
    conditions: Conditions { max_delay: 5, loss: 5, repeats: 10 },
  })

  for fault in machines.Fault.all {
    expect story.any(event => event is :helper(_, trouble) and trouble.fault == fault)
  }

  for unwanted in events.Unwanted.all {
    expect story.any(event => event is :owner(_, :answer_rejected(_, _, why)) and why == unwanted)
  }

  expect story.any(event => event is :owner(_, :merge_rejected(_, :inputs_replaced)))
  expect story.any(event => event is :owner(_, :abandoned(_)))
  expect story.any(event => event is :owner(_, :resumed(_)))
  expect story.any(event => event is :owner(_, :installed(merge)) and merge.markers_dropped > 0)
}

// The owners' tickets look alike, and stops are often repeated or long delayed.
test "every rule holds while several owners' workers race on a bad network" {
  (_, story) = run(Scenario {
    ..usual,
    seed: each(1..=3),
    owner_count: 3,
    helper_count: 8,
    write_ticks: 800,
    workload: Workload { ..usual.workload, writes_per_tick: 8 },
    risks: Risks { crashes: 5, stalls: 30 },
    conditions: Conditions { max_delay: each(3, 15), loss: 5, repeats: 50 },
    backups: :after(0),
  })

  expect story.any(event => event is :owner(_, :backed_up(_, :helper(_))))
}

test "the backlog clears even if the helpers or the network never work" {
  scenario = each(
    Scenario { ..usual, risks: Risks { crashes: 100, stalls: 0 } },
    Scenario { ..usual, risks: Risks { crashes: 0, stalls: 100 } },
    Scenario { ..usual, conditions: Conditions { ..usual.conditions, loss: 100 } },
    Scenario { ..usual, conditions: Conditions { ..usual.conditions, repeats: 100 } },
    Scenario { ..usual, conditions: Conditions { ..usual.conditions, max_delay: 200 } },
  )

  _ = run(scenario)
  _ = run(Scenario { ..scenario, backups: :after(0) })
}

test "every rule holds while each owner is paused at a low or a high limit" {
  limit = each(1, 2, 3, 4, 12)
  (_, story) = run(Scenario {
    ..usual,
    write_ticks: 800,
    workload: Workload { ..usual.workload, writes_per_tick: 8, keys: each(1, 5000) },
    risks: Risks { crashes: 5, stalls: 100 },
    backups: each(Backups.off, :after(100)),
    pause_files: limit,
  })

  for id in 0..2 { expect story.has(:owner(OwnerId(id), :paused(limit))) }
}

test "merges stay small under a long overload" {
  workload = Workload { ..usual.workload, writes_per_tick: 8, keys: 4_000_000_000 }
  var cluster =
    Cluster(Scenario { ..usual, owner_count: 1, helper_count: 1, write_ticks: 4000, workload })
  while not cluster.is_finished() {
    for event in cluster.step() {
      // That's 8 files in level 0, and twice level 1's share.
      if event is :owner(_, :installed(merge)) and merge.output_level == 1 {
        expect merge.entries_in <= 2048 + 4096
      }
    }
  }
}

test "the same scenario gives the same run, and another seed a different one" {
  expect run(usual).1 == run(usual).1
  expect run(usual).1 != run(Scenario { ..usual, seed: 2 }).1
}

test "each owner has its own writes, and each helper its own troubles" {
  (cluster, story) =
    run(Scenario { ..usual, write_ticks: 300, risks: Risks { crashes: 100, stalls: 0 } })
  expect cluster.sites[0].owner.db.memory != cluster.sites[1].owner.db.memory

  first_outages = List.filled_by(4, helper => {
    story
      .filter_map(event => if event is :helper(id, trouble) and Int(id) == helper {
        trouble.until - trouble.from
      } else {
        none
      })
      .first()
  })

  expect not first_outages.has(none) and Set.of(first_outages).size == 4
}

test "another seed loses other messages, even with nothing else to vary" {
  idle = Scenario {
    ..usual,
    workload: Workload { ..usual.workload, writes_per_tick: 0 },
    conditions: Conditions { ..usual.conditions, loss: 50 },
  }

  expect run(idle).0.network.lost != run(Scenario { ..idle, seed: 2 }).0.network.lost
}

test "a seed ends with the same data, whatever the helpers do" {
  busy = Scenario {
    ..usual,
    write_ticks: 800,
    workload: Workload { ..usual.workload, writes_per_tick: 8 },
  }

  site = each(0, 1)
  helped = run(busy).0.sites[site].owner.db
  alone = run(Scenario { ..busy, helper_count: 0 }).0.sites[site].owner.db
  for key in 0..5000 {
    expect helped.get(key, helped.latest) == alone.get(key, alone.latest)
  }
}

type Few = Int where 0 <= it <= 4
type Spread = one_key | crowded | sparse

test "every rule holds in any small cluster" (
  seed: Int,
  helper_count: Few,
  snapshots: Few,
  spread: Spread,
  deletes: Percent,
  risks: Risks,
  conditions: Conditions,
  grace_ticks: u8,
  pause_files: PauseFiles,
) {
  set_time_limit(120s)
  keys = match spread {
    :one_key => 1
    :crowded => 300
    :sparse => 20_000
  }

  workload = Workload { writes_per_tick: 8, keys, deletes, snapshots: u16(snapshots) }
  _ = run(Scenario {
    seed,
    owner_count: 2,
    helper_count,
    write_ticks: 520,
    workload,
    risks,
    conditions,
    backups: each(Backups.off, :after(grace_ticks)),
    pause_files: each(8, pause_files),
  })
}

// Several busy owners, on a network that delivers every message at the next tick, in order.
fn rivalry(owner_count: Size, helper_count: Size) -> Scenario {
  Scenario {
    ..usual,
    owner_count,
    helper_count,
    write_ticks: 700,
    workload: Workload { writes_per_tick: 8, keys: 300, deletes: 20, snapshots: 0 },
    conditions: Conditions { max_delay: 1, loss: 0, repeats: 0 },
  }
}

// The messages that will arrive in the next step.
fn Cluster.arriving(self) -> List<Message> {
  var network = copy @network
  network.deliver(@now)
}

type Rivals = Int where 2 <= it <= 6
type Helpers = Int where 1 <= it <= 8

test "an owner is never first ahead of a rival twice, unless the rival was first in between" (
  seed: Int,
  owner_count: Rivals,
  helper_count: Helpers,
  risks: Risks,
  grace_ticks: u8?,
) {
  set_time_limit(120s)
  var cluster = Cluster(Scenario {
    ..rivalry(owner_count, helper_count),
    seed,
    risks,
    backups: if grace_ticks is some(ticks) { :after(ticks) } else { :off },
  })

  var has_beaten = Set<(OwnerId, OwnerId)>()
  while not cluster.is_finished() {
    _ = cluster.step()
    askers = Set.of(cluster.arriving().filter_map(message => {
      if message is :to_helper(_, owner, :order(_, _)) { owner } else { none }
    })).keys()

    if askers.size < 2 { continue }
    first = askers[0]
    has_beaten.retain(((_, loser)) => loser != first)
    for rival in askers[1..] {
      expect not has_beaten.has((first, rival))
      has_beaten.add((first, rival))
    }
  }
}

// With one key and no faults, every merge is alike, so luck can't hide a bias or explain one.
test "owners with the same workload get about the same share of too few helpers" {
  (owner_count, helper_count) = each((4, 1), (5, 1), (7, 2), (11, 3))
  var cluster = Cluster(Scenario {
    ..rivalry(owner_count, helper_count),
    write_ticks: 5000,
    workload: Workload { writes_per_tick: 8, keys: 1, deletes: 0, snapshots: 0 },
    risks: Risks { crashes: 0, stalls: 0 },
    backups: each(Backups.off, :after(0)),
  })

  var shares = List.filled(owner_count, 0)
  while cluster.now < 5000 {
    for event in cluster.step() {
      if event is :owner(id, :installed(merge)) { shares[Int(id)] += merge.helper_ticks }
    }
  }

  mean = shares.sum() / owner_count
  for share in shares { expect (share - mean).abs() < mean / 5 }
}
