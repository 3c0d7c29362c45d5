// Entries, and the sorted runs of them that files hold.

pub const key_limit = 1 << 32

pub type Key = Int where 0 <= it < key_limit

// A table numbers its writes from 1. Reading as of a sequence number ignores the later ones.
pub type Sequence = Size

// One write. An entry with no value is a deletion marker.
pub data Entry { key: Key, sequence: Sequence, value: Int? }

pub fn Entry.is_marker(self) -> Bool { @value is none }

pub fn Entry.is_visible(self, key: Key, as_of: Sequence) -> Bool {
  @key == key and @sequence <= as_of
}

// Files are sorted by key, and each key's newest entry comes first.
pub spec fn in_file_order(entries: [Entry]) -> Bool {
  every i in 0..entries.size {
    every j in i..entries.size {
      entries[i].key < entries[j].key
        or (entries[i].key == entries[j].key and entries[i].sequence >= entries[j].sequence)
    }
  }
}

pub fn sort_in_file_order(edit entries: List<Entry>) {
  claim in_file_order(entries) and entries.size == old entries.size
  claim every entry: Entry { entries.has(entry) == (old entries).has(entry) }

  entries.sort_by(entry => (entry.key, -entry.sequence))
}

// What can be known about a run without reading it.
pub data Summary { first_key: Key, last_key: Key, oldest: Sequence, newest: Sequence }

pub fn Summary.covers(self, key: Key) -> Bool { @first_key <= key <= @last_key }

// The contents of a file, which never change. A copy shares the entries, so a run in a message
// stands for a reference to storage that every node can read.
pub type Run { pub readonly summary: Summary, pub readonly entries: Frozen<List<Entry>> }
  claim @entries.size > 0 and in_file_order(@entries.value)
  claim every entry in @entries.value {
    @summary.covers(entry.key) and @summary.oldest <= entry.sequence <= @summary.newest
  }
  claim any entry in @entries.value { entry.sequence == @summary.newest }

pub fn Run.new(take entries: List<Entry>) -> Run {
  require entries.size > 0
  claim every entry: Entry { result.entries.has(entry) == (old entries).has(entry) }
  claim any entry in result.entries.value { entry.sequence == result.summary.oldest }

  sort_in_file_order(edit entries)
  var oldest = entries[0].sequence, newest = entries[0].sequence
  for entry in entries {
    oldest = min(oldest, entry.sequence)
    newest = max(newest, entry.sequence)
  }

  first_key = entries[0].key
  last_key = entries[entries.size - 1].key
  Run { summary: Summary { first_key, last_key, oldest, newest }, entries: Frozen.of(entries) }
}

// Returns the key's newest entry as of that sequence number.
pub fn Run.find(self, key: Key, as_of: Sequence) -> Entry? {
  claim if result is some(found) { @entries.has(found) and found.is_visible(key, as_of) }
  claim every entry in @entries.value {
    if entry.is_visible(key, as_of) { result is some(found) and entry.sequence <= found.sequence }
  }

  if not @summary.covers(key) { return none }
  at = @entries.partition_point(
    entry => entry.key < key or (entry.key == key and entry.sequence > as_of)
  )
  entry = try @entries.get(at)
  if entry.key == key { entry } else { none }
}
