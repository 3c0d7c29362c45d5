// Merging one key range of some files. This is the work that a helper does, or else the owner.
import ./runs { Entry, Key, Run, Sequence, Summary }
import ./tables { File, in_files }

// The keys from `from` up to, but not including, `to`.
pub data KeyRange { from: Int, to: Int }

pub const all_keys = KeyRange { from: 0, to: runs.key_limit }

pub fn KeyRange.has(self, key: Key) -> Bool { @from <= key < @to }

pub fn KeyRange.meets(self, file: Summary) -> Bool {
  @from <= file.last_key and file.first_key < @to
}

// Each range begins where the last one ended, from the lowest key to the highest.
pub spec fn divides_all_keys(ranges: [KeyRange]) -> Bool {
  ranges.size > 0
    and ranges[0].from == 0
    and ranges[ranges.size - 1].to == runs.key_limit
    and (every range in ranges { range.from <= range.to })
    and every i in 1..ranges.size { ranges[i].from == ranges[i - 1].to }
}

pub type FileSize = Size where it >= 1

// All that's needed to do one part of a merge, as the owner saw it when it gave out that part.
pub data Order {
  inputs: List<File>,
  range: KeyRange,
  snapshots: List<Sequence>,
  other_files: List<Summary>,  // The table's other files that may share keys with this part.
  file_size: FileSize,         // An output file ends at the first new key after this many entries.
}

// Whether every reader who could see `older` would see `newer` as well.
pub fn hides(newer: Entry, older: Entry, snapshots: [Sequence]) -> Bool {
  newer.key == older.key
    and newer.sequence >= older.sequence
    and not snapshots.any(snapshot => older.sequence <= snapshot < newer.sequence)
}

// Whether a file might hold a value that would come back if this marker were gone.
pub fn may_hold_older(file: Summary, marker: Entry) -> Bool {
  file.covers(marker.key) and file.oldest < marker.sequence
}

pub spec fn in_runs(outputs: [Run], entry: Entry) -> Bool {
  any run in outputs { run.entries.has(entry) }
}

// The result of an order. It names what it was made from and which markers it dropped, so that the
// owner can tell whether it still fits without reading the outputs.
pub type Piece {
  pub readonly inputs: List<File>,
  pub readonly range: KeyRange,
  pub readonly snapshots: List<Sequence>,
  pub readonly outputs: List<Run>,
  pub readonly dropped_markers: List<Entry>,
}
  // Nothing is made up.
  claim every entry: Entry {
    if in_runs(@outputs, entry) or @dropped_markers.has(entry) {
      in_files(@inputs, entry) and @range.has(entry.key)
    }
  }

  // An entry is only left out if another one hides it, or if it's listed as dropped.
  claim every entry: Entry {
    if in_files(@inputs, entry) and @range.has(entry.key) {
      any cover: Entry {
        (in_runs(@outputs, cover) or @dropped_markers.has(cover))
          and hides(cover, entry, @snapshots)
      }
    }
  }

  // A dropped marker leaves nothing older in the outputs.
  claim every marker in @dropped_markers {
    marker.is_marker() and every entry: Entry {
      if in_runs(@outputs, entry) and entry.key == marker.key { entry.sequence > marker.sequence }
    }
  }

// What an owner can count on in the result of an order.
pub spec fn Piece.follows(self, order: Order) -> Bool {
  @inputs == order.inputs
    and @range == order.range
    and @snapshots == order.snapshots
    and every marker in @dropped_markers, file in order.other_files {
      not may_hold_older(file, marker)
    }
}

pub spec fn make_up_merge(pieces: [Piece], inputs: [File]) -> Bool {
  divides_all_keys(pieces.map(piece => piece.range))
    and every piece in pieces { piece.inputs == inputs }
}

// Whether the pieces are all made from these inputs, and cover every key once, in order.
pub fn is_whole(pieces: [Piece], inputs: [File]) -> Bool {
  claim result == make_up_merge(pieces, inputs)
  claim if result {
    every piece in pieces { piece.inputs == inputs }
  }

  claim if result {
    every key: Key {
      any piece in pieces { piece.range.has(key) }
    }
  }

  claim if result {
    every i in 0..pieces.size {
      every j in 0..i { pieces[j].range.to <= pieces[i].range.from }
    }
  }

  var next_key = all_keys.from
  for at, piece in pieces {
    invariant every key: Key {
      if key < next_key {
        any done in pieces[..at] { done.range.has(key) }
      }
    }

    if piece.inputs != inputs or piece.range.from != next_key or piece.range.to < next_key {
      return false
    }

    next_key = piece.range.to
  }

  next_key == all_keys.to
}

// How many entries have to be read to merge this range of the inputs.
pub fn size_within(inputs: [File], range: KeyRange) -> Int {
  inputs.sum(file => within(file.run, range).size)
}

pub fn Order.carry_out(self) -> Piece {
  claim result.follows(self)

  visible = without_hidden(gather(@inputs, @range), @snapshots)
  Piece {
    inputs: @inputs,
    range: @range,
    snapshots: @snapshots,
    outputs: cut_into_runs(visible.filter(entry => not @can_drop(entry)), @file_size),
    dropped_markers: visible.filter(entry => @can_drop(entry)),
  }
}

// A snapshot from before a marker may keep an older value in the outputs, and another file may have
// one too. In either case the marker has to stay.
fn Order.can_drop(self, entry: Entry) -> Bool {
  entry.is_marker()
    and not @snapshots.any(snapshot => snapshot < entry.sequence)
    and not @other_files.any(file => may_hold_older(file, entry))
}

fn within(run: Run, range: KeyRange) -> [Entry] {
  claim every entry: Entry {
    result.has(entry) == (run.entries.has(entry) and range.has(entry.key))
  }

  rest = run.entries[run.entries.partition_point(entry => entry.key < range.from)..]
  rest[..rest.partition_point(entry => entry.key < range.to)]
}

fn gather(inputs: [File], range: KeyRange) -> List<Entry> {
  claim runs.in_file_order(result)
  claim every entry: Entry {
    result.has(entry) == (in_files(inputs, entry) and range.has(entry.key))
  }

  var entries = List<Entry>()
  for file in inputs { entries.extend(within(file.run, range)) }
  runs.sort_in_file_order(edit entries)
  entries
}

fn without_hidden(entries: [Entry], snapshots: [Sequence]) -> List<Entry> {
  proved require runs.in_file_order(entries)
  claim every entry in result { entries.has(entry) }
  claim every entry in entries {
    any cover in result { hides(cover, entry, snapshots) }
  }

  claim every a in result, b in result {
    if hides(a, b, snapshots) { a == b }
  }

  var visible = List<Entry>()
  for entry in entries {
    if visible.last() is some(previous) and hides(previous, entry, snapshots) { continue }
    visible.push(entry)
  }

  visible
}

// A key's entries all go in one run, so that the runs don't overlap.
fn cut_into_runs(entries: [Entry], file_size: FileSize) -> List<Run> {
  claim every entry: Entry { in_runs(result, entry) == entries.has(entry) }

  var outputs = List<Run>(), start = 0
  while start < entries.size {
    var end = min(start + file_size, entries.size)
    while end < entries.size and entries[end].key == entries[end - 1].key { end += 1 }
    outputs.push(Run(copy entries[start..end]))
    start = end
  }

  outputs
}
