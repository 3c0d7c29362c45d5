import ./messages { OwnerId }

const workload = Workload { writes_per_tick: 8, keys: 50, deletes: 20, snapshots: 2 }

// The owner never ticks here, so it never merges.
fn serve(asked: Workload, ticks: Int) -> (Customers, Owner) {
  var customers = Customers(asked, random.new(1))
  var owner = Owner(OwnerId(0), false), outbox = Outbox {}
  for now in 0..ticks {
    customers.bring_writes()
    customers.tick(edit owner, now, edit outbox)
  }

  (customers, owner)
}

test "customers write, hold snapshots and get the right answers" {
  (customers, owner) = serve(workload, 100)
  expect customers.counts == Counts { writes: 800, reads: 300 }
  expect owner.db.latest == 800 and owner.db.snapshots.size == 2
}

test "writes wait when there are too many to take" {
  (customers, _) = serve(Workload { ..workload, writes_per_tick: 10 }, 3)
  expect customers.counts == Counts { writes: 24, waiting: 6, ticks_waited: 2 + 4 + 6, reads: 9 }
}

test "writes wait while writers are paused" {
  (customers, owner) = serve(workload, 300)
  expect owner.paused_since == 255
  expect customers.counts.writes == 2048 and customers.counts.waiting == 352
}

test "a wrong answer is noticed, by a current reader and by a snapshot" {
  var (customers, _) = serve(Workload { ..workload, deletes: 0, snapshots: 0 }, 100)
  customers.check_all(Table())
  expect customers.counts.wrong_answers == 50

  customers.snapshots.push(Snapshot { as_of: 800, writes_seen: 800, closes_at: 200 })
  customers.check_all(Table())
  expect customers.counts.wrong_answers == 50 + 100
}
