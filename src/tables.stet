// An owner's table: recent writes in memory, older ones in sorted files, and the open snapshots.
part install_proof

import ./merges { Piece, in_runs }
import ./runs { Entry, Key, Run, Sequence }
import ./shelves { Shelves }

// Flushes make files in level 0, and merges move their entries to deeper levels. Levels only guide
// the choice of merges. A read goes by sequence numbers, so no choice can make it wrong.
pub data File { id: Int, level: Size, run: Run }

pub spec fn in_files(files: [File], entry: Entry) -> Bool {
  any file in files { file.run.entries.has(entry) }
}

pub type Table {
  pub readonly memory: List<Entry> = [],
  pub readonly files: List<File> = [],
  pub readonly snapshots: List<Sequence> = [],
  pub readonly latest: Sequence = 0,
  flushed: Sequence = 0,  // The last write that has left memory.
  next_file_id: Int = 1,
  shelves: Shelves = Shelves(),  // The same files, arranged for reads.
}
  claim every file: File { @shelves.has(file) == @files.has(file) }
  claim @flushed <= @latest
  claim every snapshot in @snapshots { snapshot <= @latest }
  claim every file in @files { file.id < @next_file_id }
  claim every a in @files, b in @files {
    if a.id == b.id { a == b }
  }
  claim every entry in @memory { @flushed < entry.sequence <= @latest }
  claim every entry: Entry {
    if in_files(@files, entry) { entry.sequence <= @flushed }
  }

  // A sequence number stands for one write.
  claim every a in @memory, b in @memory {
    if a.sequence == b.sequence { a == b }
  }
  claim every a: Entry, b: Entry {
    if in_files(@files, a) and in_files(@files, b) and a.sequence == b.sequence { a == b }
  }

  // A file that has been replaced never comes back.
  claim every method {
    every file: File {
      if (old self).has_retired(file) { @has_retired(file) }
    }
  }

  claim every method {
    every file: File {
      if (old self).has_issued(file) { @has_issued(file) }
    }
  }

  // Only another merge can spoil one that's under way.
  claim every method except [install] { spoils_no_merge(old self, self) }

pub fn Table.new() -> Table {
  claim every key: Key, as_of: Sequence { result.get(key, as_of) is none }

  Table {}
}

// No new file will be given this one's id.
pub spec fn Table.has_issued(self, file: File) -> Bool { file.id < @next_file_id }

pub spec fn Table.has_retired(self, file: File) -> Bool {
  @has_issued(file) and not @files.has(file)
}

pub spec fn Table.holds(self, entry: Entry) -> Bool {
  @memory.has(entry) or in_files(@files, entry)
}

// Returns the key's newest entry as of that sequence number, which may be a deletion marker.
pub fn Table.find(self, key: Key, as_of: Sequence) -> Entry? {
  claim if result is some(found) { @holds(found) and found.is_visible(key, as_of) }
  claim every entry: Entry {
    if @holds(entry) and entry.is_visible(key, as_of) {
      result is some(found) and entry.sequence <= found.sequence
    }
  }

  var newest: Entry? = none
  for entry in @memory {
    if entry.is_visible(key, as_of) { newest = newer(newest, entry) }
  }

  candidates = @shelves.covering(key)
  for at, file in candidates {
    invariant every entry: Entry {
      if (@memory.has(entry) or in_files(candidates[..at], entry))
          and entry.is_visible(key, as_of) {
        newest is some(found) and entry.sequence <= found.sequence
      }
    }

    if file.run.find(key, as_of) is some(entry) { newest = newer(newest, entry) }
  }

  newest
}

fn newer(so_far: Entry?, entry: Entry) -> Entry {
  if so_far is some(found) and found.sequence >= entry.sequence { found } else { entry }
}

// Answers a reader. A current one passes `latest`, and any other passes its snapshot.
pub fn Table.get(self, key: Key, as_of: Sequence) -> Int? { (try @find(key, as_of)).value }

// How many files a read of this key has to search. Merging is meant to keep this small.
pub fn Table.read_cost(self, key: Key) -> Size { @shelves.covering(key).size }

// Sets a key's value, or deletes the key if the value is none.
pub fn Table.write(edit self, key: Key, value: Int?) {
  claim @latest == old @latest + 1 and @snapshots == old @snapshots
  claim @get(key, @latest) == value
  claim every other: Key {
    if other != key { @get(other, @latest) == (old self).get(other, old @latest) }
  }

  claim every any_key: Key, as_of: Sequence {
    if as_of <= old @latest { @get(any_key, as_of) == (old self).get(any_key, as_of) }
  }

  @latest += 1
  @memory.push(Entry { key, sequence: @latest, value })
}

// Moves the writes that are in memory to a new file in level 0.
pub fn Table.flush(edit self) {
  claim @latest == old @latest and @snapshots == old @snapshots and @memory.is_empty()
  claim is_at_most_flushed(old @files, @files)
  claim every key: Key, as_of: Sequence { @get(key, as_of) == (old self).get(key, as_of) }

  if @memory.is_empty() { return }
  file = File { id: @next_file_id, level: 0, run: Run(@memory.take()) }
  @shelves.add(file)
  @files.push(file)
  @next_file_id += 1
  @flushed = @latest
}

pub fn Table.open_snapshot(edit self) -> Sequence {
  claim result == @latest
  claim identical(self, Table { ..old self, snapshots: old @snapshots + [result] })

  prove every file in @files { file.run.summary.newest <= @latest }

  @snapshots.push(@latest)
  @latest
}

// Several readers may have the same snapshot, and this closes it for just one of them.
pub fn Table.close_snapshot(edit self, snapshot: Sequence) {
  claim identical(self, Table { ..old self, snapshots: @snapshots })
  claim every other: Sequence {
    @snapshots.count_of(other)
      == (old @snapshots).count_of(other) - if other == snapshot { 1 } else { 0 }
  }

  at = @snapshots.find(snapshot) else panic("only an open snapshot is closed")
  @snapshots.remove(at)
}

// Why a finished merge can't be installed.
pub table Misfit  | reason: Str {
  inputs_replaced | "another merge has replaced its inputs"
  incomplete      | "its parts don't make up the whole merge"
  snapshot_missed | "it didn't allow for an open snapshot"
  marker_needed   | "it dropped a deletion marker that may still be needed"
}

pub fn Table.has_all(self, inputs: [File]) -> Bool {
  claim result == every input in inputs { @files.has(input) }

  inputs.all(input => @shelves.covering(input.run.summary.first_key).has(input))
}

// Judges a merge by the table as it is now, and takes nothing on trust from when it was planned.
pub fn Table.misfit(self, inputs: [File], pieces: [Piece]) -> Misfit? {
  claim (result is none) == @fits(inputs, pieces)

  if not @has_all(inputs) { return :inputs_replaced }
  if not merges.is_whole(pieces, inputs) { return :incomplete }
  if not pieces.all(piece => @allows_for_snapshots(piece)) { return :snapshot_missed }
  if pieces.any(piece => @needs_dropped_marker(piece)) { return :marker_needed }
  none
}

// A snapshot that's newer than all of the inputs sees in them what a current reader does.
fn Table.allows_for_snapshots(self, piece: Piece) -> Bool {
  @snapshots.all(snapshot => {
    piece.snapshots.has(snapshot) or piece.inputs.all(input => input.run.summary.newest <= snapshot)
  })
}

// Memory needs no check, since it's newer than every file.
fn Table.needs_dropped_marker(self, piece: Piece) -> Bool {
  claim result == any file in @files, marker in piece.dropped_markers {
    not piece.inputs.has(file) and merges.may_hold_older(file.run.summary, marker)
  }

  piece.dropped_markers.any(marker => {
    @shelves.covering(marker.key).any(file => {
      not piece.inputs.has(file) and merges.may_hold_older(file.run.summary, marker)
    })
  })
}

// The piece's inputs are current, and it has kept all that the snapshots and the other files need.
pub spec fn Table.suits(self, piece: Piece) -> Bool {
  (every input in piece.inputs { @files.has(input) })
    and (every snapshot in @snapshots, input in piece.inputs {
      piece.snapshots.has(snapshot) or input.run.summary.newest <= snapshot
    })
    and every file in @files, marker in piece.dropped_markers {
      piece.inputs.has(file) or not merges.may_hold_older(file.run.summary, marker)
    }
}

pub spec fn Table.fits(self, inputs: [File], pieces: [Piece]) -> Bool {
  merges.make_up_merge(pieces, inputs) and every piece in pieces { @suits(piece) }
}

pub spec fn spoils_no_merge(before: Table, after: Table) -> Bool {
  every piece: Piece {
    if before.suits(piece) { after.suits(piece) }
  }
}

pub spec fn Table.is_reader(self, as_of: Sequence) -> Bool {
  as_of == @latest or @snapshots.has(as_of)
}

pub spec fn same_answers(before: Table, after: Table) -> Bool {
  after.latest == before.latest
    and after.snapshots == before.snapshots
    and every key: Key, as_of: Sequence {
      if before.is_reader(as_of) { after.get(key, as_of) == before.get(key, as_of) }
    }
}

// At most the snapshots differ.
pub spec fn same_contents(before: Table, after: Table) -> Bool {
  after.latest == before.latest
    and after.memory == before.memory
    and after.files == before.files
    and every key: Key, as_of: Sequence { after.get(key, as_of) == before.get(key, as_of) }
}

// All of the inputs were there and are gone. The other files stay, and after them come the outputs
// of all of the pieces, in the given level.
pub spec fn is_replaced(
  before: [File],
  after: [File],
  inputs: [File],
  pieces: [Piece],
  level: Size,
) -> Bool {
  kept = before.filter(file => not inputs.has(file))
  (every input in inputs { before.has(input) and not after.has(input) })
    and kept.is_prefix_of(after)
    and after[kept.size..].map(file => file.run) == pieces.flat_map(piece => piece.outputs)
    and every file in after[kept.size..] { file.level == level }
}

// There's at most one more file, in level 0, and the rest are as they were.
pub spec fn is_at_most_flushed(before: [File], after: [File]) -> Bool {
  after == before
    or (after.size == before.size + 1
      and before.is_prefix_of(after)
      and after[before.size].level == 0)
}

// Replaces the inputs with the outputs of all of the pieces, which go in the given level.
pub fn Table.install(edit self, inputs: [File], pieces: [Piece], level: Size) fails Misfit {
  // A merge that fits is never rejected.
  claim succeeds == (old self).fits(inputs, pieces)

  // No answer changes for a current reader or an open snapshot.
  claim same_answers(old self, self) and @memory == old @memory

  // If a marker that some reader relied on is gone, so is every older value of its key.
  claim every key: Key, as_of: Sequence, entry: Entry {
    if @is_reader(as_of) and (old self).find(key, as_of) is some(marker) and marker.is_marker() {
      if @holds(entry) and entry.key == key and entry.sequence < marker.sequence { @holds(marker) }
    }
  }

  // The inputs are replaced all at once or not at all, and only if they are all still current.
  claim if fails { identical(self, old self) }
  claim if succeeds { is_replaced(old @files, @files, inputs, pieces, level) }

  // A merge into a deeper level adds nothing to level 0.
  claim if level > 0 {
    @files.count(file => file.level == 0) <= (old @files).count(file => file.level == 0)
  }

  if @misfit(inputs, pieces) is some(misfit) { fail misfit }

  outputs = pieces.flat_map(piece => piece.outputs)
  added =
    List.filled_by(outputs.size, at => File { id: @next_file_id + at, level, run: outputs[at] })
  spec before = self
  @files.retain(file => not inputs.has(file))
  @files.append(added)
  @shelves.replace(inputs, added)
  @next_file_id += added.size

  proof contents_after_install(before.files, inputs, pieces, added)
  proof nothing_is_added(before.files, @files, inputs, pieces)
  prove every key: Key, as_of: Sequence {
    if @is_reader(as_of) { keeps_answer(before, self, key, as_of) }
  } by {
    answer_is_kept(before, self, inputs, pieces, key, as_of)
  }
}
