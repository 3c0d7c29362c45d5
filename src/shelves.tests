import ./samples { file, put }

// A file with just two entries, at its first key and its last.
fn file_with_ends(id: Int, level: Size, first_key: Key, last_key: Key) -> File {
  file(id, level, [put(first_key, 2 * id), put(last_key, 2 * id + 1)])
}

fn Shelves.ids(self, key: Key) -> List<Int> { @covering(key).map(found => found.id).sorted() }

test "a key finds each file that covers it, up to both of the file's ends" {
  var shelves = Shelves()
  shelves.replace(
    [],
    [
      file_with_ends(1, 1, 6, 8),
      file_with_ends(2, 1, 1, 2),
      file_with_ends(3, 1, 2, 6),
      file_with_ends(4, 2, 8, 8),
    ],
  )
  expect List.filled_by(10, key => shelves.ids(key))
    == [[], [2], [2, 3], [3], [3], [3], [1, 3], [1], [1, 4], []]
}

test "removing a file leaves another that has the same keys" {
  var shelves = Shelves()
  shelves.replace([], [file_with_ends(1, 0, 3, 5), file_with_ends(2, 0, 3, 5)])
  shelves.replace([file_with_ends(2, 0, 3, 5)], [])
  expect shelves.ids(4) == [1]
}

// Each shelf costs a search in every read.
test "a level whose files don't overlap stays on one shelf, however often they're replaced" {
  var shelves = Shelves(), files = List<File>()
  for round in 0..20 {
    added = List.filled_by(
      30,
      at => file_with_ends(30 * round + at, at % 3, 10 * at + round, 10 * at + 29),
    )
    shelves.replace(files, added)
    files = added
  }

  expect shelves.shelves.map(shelf => (shelf.level, shelf.files.size))
    == [(0, 10), (1, 10), (2, 10)]
}
