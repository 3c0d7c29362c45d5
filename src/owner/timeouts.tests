// ---- Silent helpers ----

test "a silent helper is replaced, and its late answer is rejected" {
  var owner = with_merge_due()
  silent = owner.must_use(1, 0)
  steady = owner.must_use(2, 0)
  owner.receive(steady.helper, :working(steady.ticket), 15)
  expect owner.offer([3], 20).is_empty()

  stand_in = owner.must_use(3, 21)
  expect stand_in.ticket == Ticket { ..silent.ticket, attempt: 2 }
  expect owner.outbox.events.filter(event => event is :helper_lost(_, _))
    == [:helper_lost(silent.ticket, silent.helper)]

  owner.answer(steady, 22)
  owner.answer(silent, 23)
  expect owner.outbox.events.last()
    == :answer_rejected(silent.ticket, :helper(silent.helper), :replaced)
  expect owner.levels() == [0, 0, 0, 0]

  owner.answer(stand_in, 24)
  expect owner.levels() == [1, 1]
}

// ---- Overdue merges ----

// With one key, 12 files make a single part, which takes 123 ticks.
test "a merge isn't overdue while the owner itself is working on it" {
  var owner = without_helpers()
  for _ in 0..12 {
    for _ in 0..256 { owner.db.write(0, 1) }
    owner.db.flush()
  }

  owner.plan_merges(0)
  for now in 0..=123 { owner.tick(now) }
  expect owner.outbox.events is [:planned(_), :assigned(_, :owner), :installed(_)]
}

fn Owner.finish_merge_2(edit self) {
  for _ in 0..2 { @answer(@must_use(3, 121), 121) }
  expect @outbox.events.has(:overdue(1))
  expect @outbox.events.last() is :installed(events.Installed { merge: 2, .. })
}

test "an overdue merge is rejected on return if another has replaced its inputs" {
  var (owner, hung) = with_hung_helper()
  owner.finish_merge_2()
  files = copy owner.db.files

  owner.answer(hung, 130)
  expect owner.outbox.events.last() == :merge_rejected(1, :inputs_replaced)
  expect owner.db.files == files and owner.is_settled()
}

test "an overdue merge is installed if it still comes first, and its rival is abandoned" {
  var (owner, hung) = with_hung_helper()
  expect owner.must_use(3, 121).ticket.merge == 2

  owner.answer(hung, 122)
  expect owner.outbox.events.last() is :installed(events.Installed { merge: 1, .. })
  expect owner.offer([4], 122).is_empty()
  expect owner.outbox.events.last() == :abandoned(2) and owner.is_settled()
}

// ---- Abandoned merges ----

test "an outdated merge is abandoned when its last helper goes silent" {
  var (owner, _) = with_hung_helper()
  owner.finish_merge_2()
  owner.tick(141)
  expect owner.outbox.events.last() == :abandoned(1) and owner.is_settled()
}

// Nobody offers to help with merge 2, so the owner starts on it at tick 271. It has 21 ticks to go.
fn with_own_work_on_merge_2() -> (Owner, Sent) {
  var (owner, hung) = with_hung_helper()
  owner.offers.clear()
  for now in 121..=271 {
    owner.receive(hung.helper, :working(hung.ticket), now)
    owner.tick(now)
  }

  expect owner.own_work?.ticket == Ticket { merge: 2, part: 0, attempt: 1 }
  (owner, hung)
}

test "an owner stops work on its own part of a merge that it abandons" {
  var (owner, hung) = with_own_work_on_merge_2()
  owner.answer(hung, 272)
  owner.tick(272)
  expect owner.outbox.events.last() == :abandoned(2)
  expect owner.write_capacity() == 8 and owner.is_settled()
}

test "an owner carries on with its own part when it abandons another merge" {
  var (owner, _) = with_hung_helper()
  owner.finish_merge_2()
  owner.fill(8, 122)
  owner.tick(140)
  own = owner.own_work?.ticket else panic("a paused owner merges by itself")

  owner.tick(141)
  expect owner.outbox.events.last() == :abandoned(1) and owner.own_work?.ticket == own
}
