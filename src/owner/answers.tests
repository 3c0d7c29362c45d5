test "a divided merge is installed only when its last part is back, and newer files stay" {
  var owner = with_merge_due()
  first = owner.must_use(1, 0)
  second = owner.must_use(2, 0)
  expect owner.offer([3], 0).is_empty() and owner.write_capacity() == 8

  owner.fill(1, 5)
  owner.answer(second, 10)
  expect owner.levels() == [0, 0, 0, 0, 0]
  owner.answer(first, 11)
  expect owner.levels() == [0, 1, 1] and owner.db.get(0, owner.db.latest) == 1025
}

test "a repeated answer is rejected, before and after the merge is installed" {
  var owner = with_merge_due()
  first = owner.must_use(1, 0)
  second = owner.must_use(2, 0)
  for sent in [first, first] { owner.answer(sent, 1) }
  expect owner.outbox.events.last() is :answer_rejected(_, _, :repeated)

  for sent in [second, second] { owner.answer(sent, 2) }
  expect owner.outbox.events.last() is :answer_rejected(_, _, :merge_is_over)
  expect owner.levels() == [1, 1]
}

test "a replaced helper's answer isn't called a repeat once its stand-in has answered" {
  var owner = with_merge_due()
  silent = owner.must_use(1, 0)
  owner.answer(owner.must_use(2, 21), 22)
  owner.answer(silent, 23)
  expect owner.outbox.events.last()
    == :answer_rejected(silent.ticket, :helper(silent.helper), :replaced)
}

test "an install counts the markers that all of its parts dropped" {
  var owner = without_helpers()
  owner.fill(3, 0)
  for key in 0..256 { owner.write(key, none, 0) }
  for now in 0..=42 { owner.tick(now) }
  expect owner.outbox.events.last()
    is :installed(events.Installed { markers_dropped: 256, files_out: 0, .. })
}

test "an install counts the helpers' time, and not the owner's" {
  var (owner, first) = with_own_backup()
  owner.answer(first[1], 43)
  owner.tick(43)
  expect owner.outbox.events.any(event => event is :installed(merge) and merge.helper_ticks == 21)
}
