// Finds the files that may hold a key, without looking at all of the others.
import ./runs { Key }
import ./tables { File }

// Files of one level that don't overlap, in the order of their keys.
type Shelf { level: Size, files: List<File> }
  claim every i in 0..@files.size, j in 0..i {
    @files[j].run.summary.last_key < @files[i].run.summary.first_key
  }

// Returns the position of the first file that ends at or after the key.
fn Shelf.seek(self, key: Key) -> Size {
  claim result <= @files.size
  claim every at in 0..@files.size { (@files[at].run.summary.last_key < key) == (at < result) }

  @files.partition_point(file => file.run.summary.last_key < key)
}

fn Shelf.covering(self, key: Key) -> File? {
  claim every file: File {
    (result == file) == (@files.has(file) and file.run.summary.covers(key))
  }

  file = try @files.get(@seek(key))
  if file.run.summary.covers(key) { file } else { none }
}

// Returns false if the file belongs to another level, or overlaps one that's here.
fn Shelf.add(edit self, added: File) -> Bool {
  claim every file: File {
    @files.has(file) == ((old @files).has(file) or (result and file == added))
  }

  if added.level != @level { return false }
  at = @seek(added.run.summary.first_key)
  if @files.get(at) is some(next) and next.run.summary.first_key <= added.run.summary.last_key {
    return false
  }

  @files.insert(at, added)
  true
}

fn Shelf.remove(edit self, removed: File) {
  claim every file: File {
    @files.has(file) == ((old @files).has(file) and file != removed)
  }

  at = @seek(removed.run.summary.first_key)
  if at < @files.size and @files[at] == removed { _ = @files.remove(at) }
}

// Any files can be shelved. Level 0 needs a shelf for each of its few files, and the planner keeps
// every other level free of overlaps, so that it needs just one.
pub type Shelves { shelves: List<Shelf> = [] }

pub spec fn Shelves.has(self, file: File) -> Bool {
  any shelf in @shelves { shelf.files.has(file) }
}

pub fn Shelves.new() -> Shelves {
  claim every file: File { not result.has(file) }

  Shelves {}
}

pub fn Shelves.covering(self, key: Key) -> List<File> {
  claim every file: File {
    result.has(file) == (@has(file) and file.run.summary.covers(key))
  }

  @shelves.filter_map(shelf => shelf.covering(key))
}

pub fn Shelves.add(edit self, added: File) {
  claim every file: File { @has(file) == ((old self).has(file) or file == added) }

  for edit shelf in @shelves {
    if shelf.add(added) { return }
  }

  @shelves.push(Shelf { level: added.level, files: [added] })
}

fn Shelves.remove(edit self, removed: File) {
  claim every file: File { @has(file) == ((old self).has(file) and file != removed) }

  for edit shelf in @shelves { shelf.remove(removed) }
}

pub fn Shelves.replace(edit self, removed: [File], added: [File]) {
  claim every file: File {
    @has(file) == (((old self).has(file) and not removed.has(file)) or added.has(file))
  }

  for file in removed { @remove(file) }
  for file in added { @add(file) }
}
