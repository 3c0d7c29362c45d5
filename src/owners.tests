// Writes enough to make this many files in level 0. Each has the same keys, and so 4 of them make a
// merge of 2 parts, which take 21 ticks each.
fn Owner.fill(edit self, file_count: Int, now: Tick, edit outbox: Outbox) {
  for _ in 0..file_count {
    for key in 0..memory_entries { @write(key, @db.latest + 1, now, edit outbox) }
  }
}

fn Owner.levels(self) -> List<Size> { @db.files.map(file => file.level) }

test "an owner with no helpers merges by itself, and has less time for writes meanwhile" {
  var owner = Owner(OwnerId(0)), outbox = Outbox {}
  owner.fill(4, 0, edit outbox)
  expect owner.write_capacity() == 8

  for now in 0..42 { owner.tick(now, edit outbox) }
  expect owner.write_capacity() == 3 and owner.levels() == [0, 0, 0, 0]

  owner.tick(42, edit outbox)
  expect owner.write_capacity() == 8 and owner.is_settled()
  expect owner.levels() == [1, 1] and owner.db.get(0, owner.db.latest) == 769
  expect outbox.events.last() == :installed(events.Installed {
    merge: 1,
    output_level: 1,
    workers: [:owner, :owner],
    files_in: 4,
    files_out: 2,
    entries_in: 1024,
    entries_out: 256,
    markers_dropped: 0,
  })
}

test "writers are paused from the eighth file in level 0 until a merge makes room" {
  var owner = Owner(OwnerId(0)), outbox = Outbox {}
  owner.fill(7, 0, edit outbox)
  expect owner.paused_since is none

  owner.fill(1, 10, edit outbox)
  expect owner.paused_since == 10 and outbox.events.has(:paused)

  for now in 10..=52 { owner.tick(now, edit outbox) }
  expect owner.paused_since is none and outbox.events.has(:resumed(42))
}
