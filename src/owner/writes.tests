test "an owner with no helpers merges by itself, and has less time for writes meanwhile" {
  var owner = without_helpers()
  owner.fill(4, 0)
  expect owner.write_capacity() == 8

  for now in 0..42 { owner.tick(now) }
  expect owner.write_capacity() == 3 and owner.levels() == [0, 0, 0, 0]

  owner.tick(42)
  expect owner.write_capacity() == 8 and owner.is_settled()
  expect owner.levels() == [1, 1] and owner.db.get(0, owner.db.latest) == 769
  expect owner.outbox.events.last() == :installed(events.Installed {
    merge: 1,
    output_level: 1,
    workers: [:owner, :owner],
    helper_ticks: 0,
    files_in: 4,
    files_out: 2,
    entries_in: 1024,
    entries_out: 256,
    markers_dropped: 0,
  })
}

test "writers are paused from the eighth file in level 0 until a merge makes room" {
  var owner = without_helpers()
  owner.fill(7, 0)
  expect owner.paused_since is none

  owner.fill(1, 10)
  expect owner.paused_since == 10 and owner.outbox.events.has(:paused(8))

  for now in 10..=52 { owner.tick(now) }
  expect owner.paused_since is none and owner.outbox.events.has(:resumed(42))
}

test "whatever the limit, a pause lasts from the file that reaches it until the first install" {
  limit = each(1, 2, 3, 4, 5, 20, 100)
  var owner = without_helpers(pause_files: limit)
  owner.fill(limit - 1, 0)
  expect owner.paused_since is none and owner.is_settled() == (limit <= 4)

  owner.fill(1, 0)
  for now in 0..=42 {
    is_installed = owner.outbox.events.any(event => event is :installed(_))
    expect (owner.paused_since is none) == is_installed
    owner.tick(now)
  }

  expect owner.paused_since is none
  expect owner.outbox.events.filter(event => event is :paused(_)) == [:paused(limit)]
}
