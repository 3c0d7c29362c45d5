// Choosing which files to merge, and dividing a large merge by key range. A bad choice here can
// waste time but can't change an answer, since the table checks every merge as it's installed.
import ./merges { KeyRange, all_keys }
import ./runs { Key }
import ./tables { File }

// Level 0 is merged once it has this many files, since a read has to search all of them.
pub const level_0_merge_files = 4

// Writers are paused while level 0 has this many files. It can't grow then, so it's due even if
// that's fewer than `level_0_merge_files`.
pub type PauseFiles = Int where 1 <= it <= 100

// A deeper level is merged once it has more than its share of entries, which grows with each level.
const level_1_entries = 2048
const level_growth = 4

// Nothing is merged into a level that has more than this many times its share. Otherwise a busy
// owner would keep rewriting an ever larger level 1, and never get around to emptying it.
const max_overfill = 2

const part_entries = 512
const sample_spacing = 16

pub data Plan { inputs: List<File>, output_level: Size, ranges: List<KeyRange> }

pub fn entry_count(files: [File]) -> Int {
  claim (result > 0) == (files.size > 0)

  files.sum(file => file.run.entries.size)
}

// How many entries are due to move down a level. It's 0 just when no merge is due.
pub fn backlog(files: [File], pause_files: PauseFiles) -> Int {
  var total = 0
  for level in 0..level_count(files) { total += excess(in_level(files, level), level, pause_files) }
  total
}

// Returns the shallowest merge that's due and needs none of the reserved files.
pub fn choose(files: [File], reserved: Set<Int>, pause_files: PauseFiles) -> Plan? {
  claim if result is some(plan) {
    plan.output_level > 0 and merges.divides_all_keys(plan.ranges)
  }

  claim if result is some(plan) {
    every input in plan.inputs { files.has(input) }
  }

  // If writers are paused, only a merge that's under way can keep another from being chosen.
  claim if reserved.is_empty() and files.count(file => file.level == 0) >= pause_files {
    result is not none
  }

  spec must_choose = reserved.is_empty() and files.count(file => file.level == 0) >= pause_files
  for level in 0..level_count(files) {
    // A level that's due is only passed over because the next one is due too.
    invariant if must_choose {
      any file in files { file.level == level }
    }

    invariant if must_choose and level > 0 {
      files.filter(file => file.level == level).sum(file => file.run.entries.size)
        > level_1_entries * level_growth.power(level - 1)
    }

    free = files.filter(file => file.level == level and not reserved.has(file.id))
    prove if must_choose { free == files.filter(file => file.level == level) }
    if excess(free, level, pause_files) == 0 { continue }

    prove free.size > 0
    next_level = in_level(files, level + 1)
    if entry_count(next_level) > max_overfill * share(level + 1) { continue }

    for at, group in groups(files, free, level) {
      invariant if must_choose { at == 0 }

      inputs = group + overlapping(next_level, group)
      prove every input in inputs { files.has(input) }
      if not inputs.any(file => reserved.has(file.id)) {
        return Plan { inputs, output_level: level + 1, ranges: divide(inputs) }
      }
    }
  }

  none
}

// Level 0's files overlap, so they go down together. In a deeper level any one file can go, and
// taking the one with the oldest entry gives each key range its turn.
fn groups(files: [File], free: [File], level: Size) -> List<List<File>> {
  claim if free.size > 0 { result.size > 0 }
  claim every group in result, file in group { files.has(file) or free.has(file) }

  if level == 0 { return [in_level(files, 0)] }
  free.sorted_by(file => file.run.summary.oldest).map(file => [file])
}

fn level_count(files: [File]) -> Int { files.map(file => file.level + 1).max() else 0 }

fn in_level(files: [File], level: Size) -> List<File> { files.filter(file => file.level == level) }

fn excess(files: [File], level: Size, pause_files: PauseFiles) -> Int {
  claim if level == 0 and files.size >= pause_files { result > 0 }

  if level == 0 {
    return if files.size >= min(level_0_merge_files, pause_files) { entry_count(files) } else { 0 }
  }

  max(entry_count(files) - share(level), 0)
}

fn share(level: Size) -> Int {
  claim result > 0

  level_1_entries * level_growth.pow(level - 1)
}

// Returns the files that reach in between the group's lowest and highest keys. Merging all of those
// that a level has keeps it free of overlaps.
pub fn overlapping(files: [File], group: [File]) -> List<File> {
  files.filter(file => {
    group.any(member => member.run.summary.first_key <= file.run.summary.last_key)
      and group.any(member => member.run.summary.last_key >= file.run.summary.first_key)
  })
}

// Cuts the keys into ranges that hold about the same number of the inputs' entries.
fn divide(inputs: [File]) -> List<KeyRange> {
  claim merges.divides_all_keys(result)

  samples = inputs.flat_map(file => sample_keys(file)).sorted()
  part_count = entry_count(inputs) / part_entries

  var ranges = List<KeyRange>(), from = all_keys.from
  for part in 1..part_count {
    to = samples[samples.size * part / part_count]

    // One key may have enough entries for several parts, but it can't be split.
    if to > max(from, samples[0]) {
      ranges.push(KeyRange { from, to })
      from = to
    }
  }

  ranges + [KeyRange { ..all_keys, from }]
}

fn sample_keys(file: File) -> List<Key> {
  var keys = List<Key>()
  for at in 0..file.run.entries.size by sample_spacing { keys.push(file.run.entries[at].key) }
  keys
}
