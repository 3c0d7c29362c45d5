// Customers' writes and snapshots, and the pauses that hold writers back.
part of owners

pub const memory_entries = 256

const writes_per_tick = 8
const writes_per_tick_while_merging = 3

// How many writes it has time for in one tick.
pub fn Owner.write_capacity(self) -> Int {
  if @own_work is none { writes_per_tick } else { writes_per_tick_while_merging }
}

// Sets a key's value, or deletes the key if the value is none.
pub fn Owner.write(edit self, key: Key, value: Int?, now: Tick) {
  require @paused_since is none

  // A current reader finds the new value, and nothing else changes for anyone.
  claim @db.get(key, @db.latest) == value
  claim every other: Key {
    if other != key {
      @db.get(other, @db.latest) == (old @db).get(other, old @db.latest)
    }
  }

  claim @db.snapshots == old @db.snapshots
  claim every any_key: Key, snapshot: Sequence {
    if @db.snapshots.has(snapshot) {
      @db.get(any_key, snapshot) == (old @db).get(any_key, snapshot)
    }
  }

  // It may add one file to level 0.
  claim tables.is_at_most_flushed(old @db.files, @db.files)

  @db.write(key, value)
  if @db.memory.size < memory_entries { return }
  @db.flush()
  @update_pause(now)
  @plan_merges(now)
}

// The snapshot starts out with a current reader's answers.
pub fn Owner.open_snapshot(edit self) -> Sequence {
  claim result == @db.latest and @db.snapshots == old @db.snapshots + [result]
  claim tables.same_contents(old @db, @db)

  @db.open_snapshot()
}

// Every other reader's snapshot stays open, even if it has the same number.
pub fn Owner.close_snapshot(edit self, snapshot: Sequence) {
  claim tables.same_contents(old @db, @db)
  claim every other: Sequence {
    @db.snapshots.count_of(other)
      == (old @db.snapshots).count_of(other) - if other == snapshot { 1 } else { 0 }
  }

  @db.close_snapshot(snapshot)
}

fn Owner.update_pause(edit self, now: Tick) {
  is_crowded = @db.files.count(file => file.level == 0) >= @pause_files
  if @paused_since is some(since) {
    if is_crowded { return }
    @paused_since = none
    @outbox.events.push(:resumed(now - since))
  } else if is_crowded {
    @paused_since = now
    @outbox.events.push(:paused(@pause_files))
  }
}
