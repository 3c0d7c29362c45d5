// ---- Which helper is asked ----

test "a part that a busy helper turns down goes to the next" {
  var owner = with_merge_due()
  first = owner.must_use(1, 0)
  owner.receive(first.helper, :busy(first.ticket), 2)
  expect owner.must_use(2, 2).ticket == Ticket { ..first.ticket, attempt: 2 }
}

test "an old offer isn't taken up" {
  var owner = with_helpers()
  owner.receive(HelperId(1), :idle, 0)
  owner.fill(4, 11)
  owner.tick(11)
  expect owner.outbox.messages.is_empty()
}

test "an offer lasts ten ticks, and the newest is taken first" {
  var owner = with_merge_due()
  for (helper, now) in [(1, 0), (2, 10)] { owner.receive(HelperId(helper), :idle, now) }

  expect owner.offer([], 10).map(sent => Int(sent.helper)) == [2, 1]
  expect owner.outbox.messages.is_empty()
}

test "a helper that's busy or working has withdrawn its offer" {
  var owner = with_merge_due()
  long_over = Ticket { merge: 0, part: 0, attempt: 1 }
  owner.receive(HelperId(1), :idle, 0)
  owner.receive(HelperId(1), each(Report.busy(long_over), :working(long_over)), 0)
  owner.tick(0)
  expect owner.outbox.messages.is_empty()
}

// ---- When the owner does a part itself ----

test "the owner merges by itself once no helper has come for a while" {
  var owner = with_merge_due()
  owner.tick(149)
  expect owner.own_work is none
  owner.tick(150)
  expect owner.own_work is not none
}

test "the owner merges by itself at once if its writers are paused" {
  var owner = with_merge_due()
  owner.fill(4, 1)
  owner.tick(1)
  expect owner.own_work is not none
}

test "the owner waits for a helper until its own limit is reached" {
  limit = each(2, 5, 12)
  var owner = with_helpers(pause_files: limit)
  for files in 1..=limit {
    owner.fill(1, files)
    owner.tick(files)
    expect (owner.own_work is not none) == (files == limit)
  }
}

test "the owner keeps a part that has lost three helpers" {
  var owner = with_merge_due()
  for lost in 0..3 { expect owner.must_use(lost, 21 * lost).ticket.part == 0 }

  expect owner.must_use(3, 63).ticket.part == 1
  expect owner.own_work?.ticket == Ticket { merge: 1, part: 0, attempt: 4 }
}

test "the owner keeps a part that has been turned down fifty times" {
  var owner = with_merge_due()
  for _ in 0..50 {
    sent = owner.must_use(1, 0)
    expect sent.ticket.part == 0
    owner.receive(sent.helper, :busy(sent.ticket), 0)
  }

  expect owner.must_use(1, 0).ticket.part == 1
  expect owner.own_work?.ticket == Ticket { merge: 1, part: 0, attempt: 51 }
}

test "the owner keeps a merge that has been overdue three times" {
  var owner = with_merge_due(), hung = Map<HelperId, Ticket>()
  for now in 0..=3 * 121 {
    owner.tick_among(List.filled(10, Habit.hangs), edit hung, now)
  }

  expect hung.values().map(ticket => ticket.merge) == [1, 1, 2, 2, 3, 3]
  expect owner.own_work?.ticket == Ticket { merge: 4, part: 0, attempt: 1 }

  // It's only that merge. Once it's installed, the next one goes to the helpers again.
  for now in 364..=405 {
    owner.tick_among(List.filled(10, Habit.hangs), edit hung, now)
  }

  owner.fill(4, 406)
  expect owner.offer([10], 406).map(sent => sent.ticket.merge) == [5, 5]
}
