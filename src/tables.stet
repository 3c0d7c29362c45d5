// An owner's table: recent writes in memory, older ones in sorted files, and the open snapshots.
import ./runs { Entry, Key, Run, Sequence }

// Flushes make files in level 0, and merges move their entries to deeper levels. Levels only guide
// the choice of merges. A read goes by sequence numbers, so no choice can make it wrong.
pub data File { id: Int, level: Size, run: Run }

pub spec fn in_files(files: [File], entry: Entry) -> Bool {
  any file in files { file.run.entries.has(entry) }
}

pub type Table {
  pub readonly memory: List<Entry> = [],
  pub readonly files: List<File> = [],
  pub readonly snapshots: List<Sequence> = [],
  pub readonly latest: Sequence = 0,
  flushed: Sequence = 0,  // The last write that has left memory.
  next_file_id: Int = 1,
}
  claim @flushed <= @latest
  claim every entry in @memory { @flushed < entry.sequence <= @latest }
  claim every entry: Entry {
    if in_files(@files, entry) { entry.sequence <= @flushed }
  }

  // A sequence number stands for one write.
  claim every a in @memory, b in @memory {
    if a.sequence == b.sequence { a == b }
  }
  claim every a: Entry, b: Entry {
    if in_files(@files, a) and in_files(@files, b) and a.sequence == b.sequence { a == b }
  }

pub fn Table.new() -> Table {
  claim every key: Key, as_of: Sequence { result.get(key, as_of) is none }

  Table {}
}

pub spec fn Table.holds(self, entry: Entry) -> Bool {
  @memory.has(entry) or in_files(@files, entry)
}

// Returns the key's newest entry as of that sequence number, which may be a deletion marker.
pub fn Table.find(self, key: Key, as_of: Sequence) -> Entry? {
  claim if result is some(found) { @holds(found) and found.is_visible(key, as_of) }
  claim every entry: Entry {
    if @holds(entry) and entry.is_visible(key, as_of) {
      result is some(found) and entry.sequence <= found.sequence
    }
  }

  var newest: Entry? = none
  for entry in @memory {
    if entry.is_visible(key, as_of) { newest = newer(newest, entry) }
  }

  for file in @files {
    if file.run.find(key, as_of) is some(entry) { newest = newer(newest, entry) }
  }

  newest
}

fn newer(so_far: Entry?, entry: Entry) -> Entry {
  if so_far is some(found) and found.sequence >= entry.sequence { found } else { entry }
}

// Answers a reader. A current one passes `latest`, and any other passes its snapshot.
pub fn Table.get(self, key: Key, as_of: Sequence) -> Int? { (try @find(key, as_of)).value }

// How many files a read of this key has to search. Merging is meant to keep this small.
pub fn Table.read_cost(self, key: Key) -> Size {
  @files.count(file => file.run.summary.covers(key))
}

// Sets a key's value, or deletes the key if the value is none.
pub fn Table.write(edit self, key: Key, value: Int?) {
  claim @latest == old @latest + 1 and @snapshots == old @snapshots
  claim @get(key, @latest) == value
  claim every other: Key {
    if other != key { @get(other, @latest) == (old self).get(other, old @latest) }
  }

  claim every any_key: Key, as_of: Sequence {
    if as_of <= old @latest { @get(any_key, as_of) == (old self).get(any_key, as_of) }
  }

  @latest += 1
  @memory.push(Entry { key, sequence: @latest, value })
}

// Moves the writes that are in memory to a new file in level 0.
pub fn Table.flush(edit self) {
  claim @latest == old @latest and @snapshots == old @snapshots and @memory.is_empty()
  claim every key: Key, as_of: Sequence { @get(key, as_of) == (old self).get(key, as_of) }

  if @memory.is_empty() { return }
  @files.push(File { id: @next_file_id, level: 0, run: Run(@memory.take()) })
  @next_file_id += 1
  @flushed = @latest
}

pub fn Table.open_snapshot(edit self) -> Sequence {
  claim result == @latest
  claim identical(self, Table { ..old self, snapshots: old @snapshots + [result] })

  @snapshots.push(@latest)
  @latest
}

// Several readers may have the same snapshot, and this closes it for just one of them.
pub fn Table.close_snapshot(edit self, snapshot: Sequence) {
  require @snapshots.has(snapshot)
  claim identical(self, Table { ..old self, snapshots: @snapshots })
  claim every other: Sequence {
    @snapshots.count_of(other)
      == (old @snapshots).count_of(other) - if other == snapshot { 1 } else { 0 }
  }

  at = @snapshots.find(snapshot) else panic("the snapshot is open")
  @snapshots.remove(at)
}
