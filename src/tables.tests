import ./merges { KeyRange, Order, all_keys }

test "a read finds the newest write, in memory or in any file" {
  var db = Table()
  db.write(1, 10)
  db.write(2, 20)
  db.flush()
  db.write(1, 11)
  db.flush()
  db.write(2, none)

  expect db.get(1, db.latest) == 11 and db.get(2, db.latest) is none
  expect db.get(3, db.latest) is none
  expect db.read_cost(1) == 2 and db.read_cost(2) == 1 and db.read_cost(3) == 0
}

test "a snapshot doesn't see later writes" {
  var db = Table()
  db.write(1, 10)
  snapshot = db.open_snapshot()
  db.write(1, none)
  db.write(2, 20)
  db.flush()

  expect db.get(1, snapshot) == 10 and db.get(2, snapshot) is none
}

test "a snapshot stays open until each of its readers has closed it" {
  var db = Table()
  first = db.open_snapshot()
  second = db.open_snapshot()
  db.close_snapshot(first)
  expect db.snapshots == [second]
  db.close_snapshot(second)
  expect db.snapshots.is_empty()
}

test "flushing an empty memory makes no file" {
  var db = Table()
  db.flush()
  expect db.files.is_empty()
}

// File 1 gives values to keys 1 and 5. File 2 deletes key 1, and file 3 changes key 5.
fn three_files() -> Table {
  var db = Table()
  db.write(1, 10)
  db.write(5, 50)
  db.flush()
  db.write(1, none)
  db.flush()
  db.write(5, 51)
  db.flush()
  db
}

fn Table.order(self, inputs: [File], range: KeyRange = all_keys) -> Order {
  other_files = @files.filter(file => not inputs.has(file)).map(file => file.run.summary)
  Order { inputs, range, snapshots: @snapshots, other_files, file_size: 2 }
}

fn Table.halves(self, inputs: [File], middle: Key) -> List<Piece> {
  ranges = [KeyRange { ..all_keys, to: middle }, KeyRange { ..all_keys, from: middle }]
  ranges.map(range => @order(inputs, range).carry_out())
}

test "a divided merge fits a table that has had writes, flushes and snapshots since" {
  var db = three_files()
  inputs = copy db.files
  pieces = db.halves(inputs, 3)
  snapshot = db.open_snapshot()
  db.write(1, 12)
  db.flush()

  db.install(inputs, pieces, 1)
  expect db.files.map(file => (file.id, file.level, file.run.entries.size))
    == [(4, 0, 1), (5, 1, 1)]
  expect db.get(1, db.latest) == 12 and db.get(1, snapshot) is none and db.get(5, snapshot) == 51
}

test "a merge is rejected if another has replaced even one of its inputs" {
  var db = three_files()
  inputs = copy db.files
  pieces = db.halves(inputs, 3)
  db.install(inputs[2..], db.halves(inputs[2..], 3), 1)
  expect db.install(inputs, pieces, 1) fails :inputs_replaced
}

test "a merge is rejected if a part is missing, repeated or from another merge" {
  var db = three_files()
  inputs = copy db.files
  [low, high] = db.halves(inputs, 3) else panic("there are two halves")
  [_, foreign] = db.halves(inputs[1..], 3) else panic("there are two halves")
  [_, overlapping] = db.halves(inputs, 2) else panic("there are two halves")

  expect db.install(inputs, [], 1) fails :incomplete
  expect db.install(inputs, [each(low, high)], 1) fails :incomplete
  expect db.install(inputs, [low, each(low, foreign, overlapping)], 1) fails :incomplete
  expect db.install(inputs, [low, high, high], 1) fails :incomplete
}

test "a merge is rejected if it overlooked a snapshot" {
  var db = three_files()
  snapshot = db.open_snapshot()
  db.write(5, 52)
  db.flush()
  inputs = copy db.files
  piece = Order { ..db.order(inputs), snapshots: [] }.carry_out()

  expect db.install(inputs, [piece], 1) fails :snapshot_missed
  db.close_snapshot(snapshot)
  db.install(inputs, [piece], 1)
}

test "a merge is rejected if it dropped a marker that another file needs" {
  var db = three_files()
  inputs = copy db.files[1..]
  piece = Order { ..db.order(inputs), other_files: [] }.carry_out()

  expect db.install(inputs, [piece], 1) fails :marker_needed
  db.install(inputs, [db.order(inputs).carry_out()], 1)
  expect db.get(1, db.latest) is none
}

// This takes a moment. If each read looked at every file, it would go far past a test's limit.
test "a table of 100,000 files can be read back" {
  var db = Table()
  for key in 0..100_000 { db.write(key, key) }
  db.flush()
  inputs = copy db.files
  db.install(inputs, [Order { ..db.order(inputs), file_size: 1 }.carry_out()], 1)

  expect db.files.size == 100_000
  for key in 0..100_000 { expect db.get(key, db.latest) == key }
}

type FewKeys = Int where 0 <= it < 4

type Step =
  | set(FewKeys)
  | delete(FewKeys)
  | flush
  | open
  | close(u8)
  | start(choice: u8, middle: FewKeys, is_careless: Bool)
  | finish(u8)

// The model keeps a whole copy of the data for each reader. A merge takes any group of files, and a
// careless one is told of no snapshots and no other files.
test "every reader agrees with a plain copy, whatever is merged and whenever it returns" (
  rounds: List<[Step; 8]>,
) {
  var db = Table(), current = List<Int?>.filled(4, none)
  var readers = List<(Sequence, List<Int?>)>(), pending = List<(List<File>, List<Piece>)>()
  for number, step in rounds.flat_map(round => copy round[..]) {
    match step {
      :set(key) => {
        db.write(key, number)
        current[key] = number
      }
      :delete(key) => {
        db.write(key, none)
        current[key] = none
      }
      :flush => db.flush()
      :open => readers.push((db.open_snapshot(), current))
      :close(n) => if readers.size > 0 {
        db.close_snapshot(readers.remove(Int(n) % readers.size).0)
      }
      :start(choice, middle, is_careless) => {
        inputs = db.files.filter(file => ((choice >> (file.id % 8)) & 1) == 0)
        careless = Order { ..db.order(inputs), snapshots: [], other_files: [] }
        pending.push(
          (inputs, if is_careless { [careless.carry_out()] } else { db.halves(inputs, middle) })
        )
      }
      :finish(n) => if pending.size > 0 {
        (inputs, pieces) = pending.remove(Int(n) % pending.size)
        db.install(inputs, pieces, 1) catch misfit { expect misfit != :incomplete }
      }
    }

    for key in 0..4 {
      expect db.get(key, db.latest) == current[key]
      for (snapshot, saved) in readers { expect db.get(key, snapshot) == saved[key] }
    }
  }
}
