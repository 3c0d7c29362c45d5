// Why installing a merge that fits changes no answer.
part of tables

spec fn in_other_files(files: [File], inputs: [File], entry: Entry) -> Bool {
  any file in files { not inputs.has(file) and file.run.entries.has(entry) }
}

spec fn in_pieces(pieces: [Piece], entry: Entry) -> Bool {
  any piece in pieces { in_runs(piece.outputs, entry) }
}

spec fn is_installed(before: [File], after: [File], inputs: [File], pieces: [Piece]) -> Bool {
  every entry: Entry {
    in_files(after, entry) == (in_other_files(before, inputs, entry) or in_pieces(pieces, entry))
  }
}

proof fn contents_after_install(files: [File], inputs: [File], pieces: [Piece], added: [File]) {
  require added.map(file => file.run) == pieces.flat_map(piece => piece.outputs)
  claim is_installed(files, files.filter(file => not inputs.has(file)) + added, inputs, pieces)
}

proof fn nothing_is_added(before: [File], after: [File], inputs: [File], pieces: [Piece]) {
  require is_installed(before, after, inputs, pieces)
  require every input in inputs { before.has(input) }
  require every piece in pieces { piece.inputs == inputs }
  claim every entry: Entry {
    if in_files(after, entry) { in_files(before, entry) }
  }
}

// The reader finds the same entry as before, or else found a marker and now finds nothing at all.
spec fn keeps_answer(before: Table, after: Table, key: Key, as_of: Sequence) -> Bool {
  after.find(key, as_of) == before.find(key, as_of)
    or (after.find(key, as_of) is none and before.get(key, as_of) is none)
}

proof fn answer_is_kept(
  before: Table,
  after: Table,
  inputs: [File],
  pieces: [Piece],
  key: Key,
  as_of: Sequence,
) {
  require before.misfit(inputs, pieces) is none and before.is_reader(as_of)
  require after.memory == before.memory and is_installed(before.files, after.files, inputs, pieces)
  claim keeps_answer(before, after, key, as_of)

  nothing_is_added(before.files, after.files, inputs, pieces)
  if before.find(key, as_of) is some(newest) and not after.holds(newest) {
    if pieces.first_where(piece => piece.range.has(key)) is some(piece) {
      newest_is_not_hidden(before, piece, newest, as_of)

      // The entry is gone, so it was a marker that this piece dropped.
      prove piece.dropped_markers.has(newest)
      prove every entry: Entry {
        if entry.key == key and in_pieces(pieces, entry) { in_runs(piece.outputs, entry) }
      }

      // The table checked that no other file holds an older value.
      prove every entry: Entry {
        if entry.key == key and in_other_files(before.files, inputs, entry) {
          entry.sequence >= newest.sequence
        }
      }

      // So nothing older is left for the reader to find.
      prove every entry: Entry {
        if entry.key == key and after.holds(entry) { entry.sequence > newest.sequence }
      }
    }
  }
}

// If another entry hid the one that a reader finds, the reader would have found that instead.
proof fn newest_is_not_hidden(db: Table, piece: Piece, newest: Entry, as_of: Sequence) {
  require db.is_reader(as_of) and db.has_all(piece.inputs) and db.allows_for_snapshots(piece)
  require db.find(newest.key, as_of) == newest
  require in_files(piece.inputs, newest) and piece.range.has(newest.key)
  claim in_runs(piece.outputs, newest) or piece.dropped_markers.has(newest)
}
