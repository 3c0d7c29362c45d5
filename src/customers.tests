const workload = Workload { writes_per_tick: 8, keys: 50, deletes: 20, snapshots: 2 }

// The owner never ticks here, so it never merges.
fn serve(asked: Workload, ticks: Int) -> (Customers, Owner) {
  var customers = Customers(asked, random.new(1))
  var owner = owners.without_helpers()
  for now in 0..ticks {
    customers.bring_writes()
    customers.tick(edit owner, now)
  }

  (customers, owner)
}

test "customers write, hold snapshots and get the right answers" {
  (customers, owner) = serve(workload, 100)
  expect customers.counts == Counts { writes: 800, reads: 300 }
  expect owner.db.latest == 800 and owner.db.snapshots.size == 2
}

test "writes wait when there are too many to take" {
  (customers, _) = serve(Workload { ..workload, writes_per_tick: 10 }, 3)
  expect customers.counts == Counts { writes: 24, waiting: 6, ticks_waited: 2 + 4 + 6, reads: 9 }
}

test "writes wait while writers are paused" {
  (customers, owner) = serve(workload, 300)
  expect owner.paused_since == 255
  expect customers.counts.writes == 2048 and customers.counts.waiting == 352
}

test "a wrong answer is noticed, by a current reader and by a snapshot" {
  var (customers, _) = serve(Workload { ..workload, deletes: 0, snapshots: 0 }, 100)
  customers.check_all(Table())
  expect customers.counts.wrong_answers == 50

  customers.snapshots.push(Snapshot { as_of: 800, writes_seen: 800, closes_at: 200 })
  customers.check_all(Table())
  expect customers.counts.wrong_answers == 50 + 100
}

test "writes are spread over all of the keys, and as many delete as were asked to" {
  (customers, _) = serve(Workload { ..workload, keys: 4_000_000_000 }, 250)
  written = customers.history.keys()
  for quarter in 0..4 {
    expect 420 < written.count(key => key / 1_000_000_000 == quarter) < 580
  }

  expect 340 < customers.history.count((_, writes) => writes[0].value is none) < 460
}

// Just one of the 50 keys is wrong, so about 1 read in 50 should find it.
test "the read in each tick can find a wrong answer at any key" {
  var (customers, owner) = serve(Workload { ..workload, snapshots: 0 }, 100)
  owner.write(each(0, 25, 49), -1, 100)
  for now in 100..2100 { customers.tick(edit owner, now) }
  expect 20 < customers.counts.wrong_answers < 60
}

test "a snapshot is replaced within 600 ticks" {
  var (customers, owner) = serve(Workload { ..workload, snapshots: 100 }, 1)
  customers.bring_writes()
  for now in 1..=500 { customers.tick(edit owner, now) }
  expect owner.db.snapshots.has(8)

  for now in 501..=600 { customers.tick(edit owner, now) }
  expect owner.db.snapshots == List.filled(100, 16)
}
