// ---- Which parts are backed up, and on whom ----

test "late parts are backed up in order, until each has three workers" {
  var (owner, _) = with_parts_out()
  expect owner.offer_with_heartbeats([3], 21).is_empty()

  // The newest offer is taken first.
  backups = owner.offer_with_heartbeats([4], 22)
  expect placings(backups) == [(1, 0, 4), (1, 1, 3)]
  expect owner.outbox.events[2..]
    == backups.map(sent => OwnerEvent.backed_up(sent.ticket, :helper(sent.helper)))

  expect owner.offer_with_heartbeats([5], 43).is_empty()
  expect placings(owner.offer_with_heartbeats([6], 44)) == [(1, 0, 6), (1, 1, 5)]
  expect owner.offer_with_heartbeats([7], 100).is_empty()
}

test "a helper isn't given a part that it has, but may back up another" {
  var (owner, _) = with_parts_out()
  expect placings(owner.offer_with_heartbeats([1], 22)) == [(1, 1, 1)]
}

test "a merge whose inputs have been replaced gets no backups" {
  var (owner, _) = with_parts_out()
  for sent in owner.offer_with_heartbeats([3, 4], 121) { owner.answer(sent, 122) }
  expect owner.offer_with_heartbeats([5], 122).is_empty() and not owner.is_settled()
}

test "the owner backs up a part only if writers are paused and no helper is idle" {
  var (owner, _) = with_parts_out()
  expect owner.offer_with_heartbeats([], 22).is_empty() and owner.own_work is none

  owner.fill(4, 22)
  expect placings(owner.offer_with_heartbeats([3], 23)) == [(1, 0, 3)]
  own = Ticket { merge: 1, part: 1, attempt: 2 }
  expect owner.outbox.events.last() == :backed_up(own, :owner) and owner.own_work?.ticket == own
}

test "the owner backs up a part once its own limit is reached" {
  limit = each(5, 12)
  var owner = with_helpers(backups: :after(0), pause_files: limit)
  owner.fill(4, 0)
  expect owner.offer_with_heartbeats([1, 2], 0).size == 2
  for files in 5..=limit {
    owner.fill(1, 22)
    expect owner.offer_with_heartbeats([], 22).is_empty()
    expect (owner.own_work is not none) == (files == limit)
  }
}

test "an owner that's merging backs up nothing else" {
  var (owner, _) = with_parts_out()
  owner.fill(4, 0)
  for now in 22..30 { _ = owner.offer_with_heartbeats([], now) }
  expect owner.outbox.events.filter(event => event is :backed_up(_, _))
    == [:backed_up(Ticket { merge: 1, part: 0, attempt: 2 }, :owner)]
}

// ---- Silences and limits ----

test "a silent helper loses the part, and its backup carries on" {
  var (owner, first) = with_parts_out()
  backup = owner.offer_with_heartbeats([3], 22)[0]
  owner.answer(first[1], 30)
  owner.receive(backup.helper, :working(backup.ticket), 30)
  expect owner.offer([4], 43).is_empty()
  expect owner.outbox.events.last() == :helper_lost(first[0].ticket, first[0].helper)

  owner.answer(backup, 44)
  expect owner.levels() == [1, 1] and owner.outbox.messages.is_empty()
}

test "backups count toward a part's fifty attempts, and then only a paused owner backs it up" {
  var (owner, first) = with_parts_out()
  owner.answer(first[1], 21)
  for _ in 0..49 {
    sent = owner.offer_with_heartbeats([3], 22)[0]
    owner.receive(sent.helper, :busy(sent.ticket), 22)
  }

  expect owner.offer_with_heartbeats([3], 22).is_empty() and owner.own_work is none
  owner.fill(4, 22)
  expect owner.offer_with_heartbeats([3], 23).is_empty()
  expect owner.own_work?.ticket == Ticket { merge: 1, part: 0, attempt: 51 }
}

test "no more helpers back up a part that has lost three" {
  var (owner, first) = with_parts_out()
  owner.answer(first[1], 21)
  for now in [22, 43, 64, 85] {
    owner.receive(first[0].helper, :working(first[0].ticket), now)
    expect owner.offer([3], now).is_empty() == (now == 85)
  }
}

test "one helper makes a merge overdue, however new its backup" {
  var (owner, _) = with_parts_out()
  expect owner.offer_with_heartbeats([3, 4], 120).size == 2
    and not owner.outbox.events.has(:overdue(1))
  _ = owner.offer_with_heartbeats([], 121)
  expect owner.outbox.events.has(:overdue(1))
}

// ---- Winners, losers and stops ----

fn stop_for(sent: Sent) -> Message { :to_helper(sent.helper, OwnerId(0), :stop(sent.ticket)) }

test "the first of three answers is kept, and each loser is stopped once and then rejected" {
  var (owner, first) = with_parts_out()
  var racers: List<Sent> = [first[0]]
  for now in [22, 44] { racers.push(owner.offer_with_heartbeats([now], now)[0]) }

  winner = racers.remove(each(0..3))
  owner.answer(winner, 45)
  expect owner.outbox.messages.take() == racers.map(loser => stop_for(loser))

  for loser in racers {
    owner.answer(loser, 46)
    expect owner.outbox.events.last()
      == :answer_rejected(loser.ticket, :helper(loser.helper), :replaced)
  }

  owner.answer(winner, 46)
  expect owner.outbox.events.last()
    == :answer_rejected(winner.ticket, :helper(winner.helper), :repeated)

  owner.answer(first[1], 47)
  expect owner.outbox.events.last() is :installed(merge)
    and merge.workers == [:helper(winner.helper), :helper(first[1].helper)]
  expect owner.outbox.messages.is_empty()
}

test "an owner that wins stops the helper" {
  var (owner, first) = with_own_backup()
  owner.tick(43)
  expect owner.outbox.messages == [stop_for(first[0])]
}

test "an owner drops its own work if it loses, but not for another part's answer" {
  var (owner, first) = with_own_backup()
  part = each(0, 1)
  owner.answer(first[part], 43)
  expect (owner.own_work is none) == (part == 0) and owner.outbox.messages.is_empty()

  owner.tick(43)
  expect not owner.outbox.events.any(event => event is :answer_rejected(_, _, _))
}

test "a replaced helper's answer stops nobody" {
  var (owner, first) = with_own_backup()
  owner.receive(first[0].helper, :busy(first[0].ticket), 43)
  owner.answer(first[0], 43)
  expect owner.own_work is not none and owner.outbox.messages.is_empty()
}

test "no stop is sent for a merge that's abandoned" {
  var (owner, first) = with_parts_out()
  expect owner.offer_with_heartbeats([3], 22).size == 1
  for sent in owner.offer_with_heartbeats([4, 5], 121) { owner.answer(sent, 122) }
  owner.receive(first[1].helper, :busy(first[1].ticket), 122)
  owner.tick(122)
  expect owner.outbox.events.last() == :abandoned(1) and owner.outbox.messages.is_empty()
}

test "a backup has won once its answer is kept, even if its merge is then rejected" {
  var (owner, first) = with_parts_out()
  backups = owner.offer_with_heartbeats([3, 4], 22)
  for sent in owner.offer_with_heartbeats([5, 6], 121) { owner.answer(sent, 122) }
  expect owner.backup_counts.won == 0

  for sent in [backups[0], backups[0], first[1], backups[1]] { owner.answer(sent, 123) }

  expect owner.outbox.events.has(:merge_rejected(1, :inputs_replaced))
    and owner.backup_counts.won == 1
}
