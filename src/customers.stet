// One owner's simulated customers. They write and read at random, and check every answer against
// their own plain record of what they wrote.
import random
import ./chances { Percent, happens }
import ./messages { Tick }
import ./owners { Owner }
import ./runs { Key, Sequence }
import ./tables { Table }

pub type KeyCount = Int where 1 <= it <= 4_294_967_295

pub data Workload { writes_per_tick: u16, keys: KeyCount, deletes: Percent, snapshots: u16 }

const max_snapshot_ticks = 600

data Write { number: Int, value: Int? }
data Snapshot { as_of: Sequence, writes_seen: Int, closes_at: Tick }

pub data Counts {
  writes: Int = 0,
  waiting: Int = 0,       // Writes that have arrived and not yet been taken.
  ticks_waited: Int = 0,  // The total for all writes.
  reads: Int = 0,
  wrong_answers: Int = 0,
}

pub type Customers {
  workload: Workload,
  write_rng: random.Rng,  // This is apart, so that a pause delays the writes without changing them.
  read_rng: random.Rng,
  history: Map<Key, List<Write>> = Map(),
  snapshots: List<Snapshot> = [],
  pub readonly counts: Counts = Counts {},
}

pub fn Customers.new(workload: Workload, rng: random.Rng) -> Customers {
  var read_rng = rng
  write_rng = random.new(read_rng.next())
  Customers { workload, write_rng, read_rng }
}

pub fn Customers.bring_writes(edit self) { @counts.waiting += @workload.writes_per_tick }

pub fn Customers.tick(edit self, edit owner: Owner, now: Tick) {
  for _ in 0..min(@counts.waiting, owner.write_capacity()) {
    if owner.paused_since is not none { break }
    @write_one(edit owner, now)
  }

  @counts.ticks_waited += @counts.waiting
  @renew_snapshots(edit owner, now)
  key = @read_rng.below(@workload.keys)
  @check_key(owner.db, key)
}

fn Customers.write_one(edit self, edit owner: Owner, now: Tick) {
  @counts.waiting -= 1
  @counts.writes += 1
  key = @write_rng.below(@workload.keys)
  value: Int? = if happens(edit @write_rng, @workload.deletes) { none } else { @counts.writes }
  owner.write(key, value, now)
  @history.get_or_insert(key, []).push(Write { number: @counts.writes, value })
}

fn Customers.renew_snapshots(edit self, edit owner: Owner, now: Tick) {
  while @snapshots.find_where(snapshot => snapshot.closes_at <= now) is some(at) {
    owner.close_snapshot(@snapshots.remove(at).as_of)
  }

  while @snapshots.size < @workload.snapshots {
    closes_at = now + @read_rng.between(1, max_snapshot_ticks)
    @snapshots.push(Snapshot {
      as_of: owner.open_snapshot(),
      writes_seen: @counts.writes,
      closes_at,
    })
  }
}

// Checks every key that has ever been written.
pub fn Customers.check_all(edit self, db: Table) {
  for key in @history.keys() { @check_key(db, key) }
}

// Reads the key as a current reader, and from each open snapshot.
fn Customers.check_key(edit self, db: Table, key: Key) {
  @counts.reads += 1 + @snapshots.size
  if db.get(key, db.latest) != @expected(key, @counts.writes) { @counts.wrong_answers += 1 }
  @counts.wrong_answers += @snapshots.count(snapshot => {
    db.get(key, snapshot.as_of) != @expected(key, snapshot.writes_seen)
  })
}

fn Customers.expected(self, key: Key, writes_seen: Int) -> Int? {
  writes = try @history.get(key)
  (try writes.last_where(write => write.number <= writes_seen)).value
}
