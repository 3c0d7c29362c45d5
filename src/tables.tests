test "a read finds the newest write, in memory or in any file" {
  var db = Table()
  db.write(1, 10)
  db.write(2, 20)
  db.flush()
  db.write(1, 11)
  db.flush()
  db.write(2, none)

  expect db.get(1, db.latest) == 11 and db.get(2, db.latest) is none
  expect db.get(3, db.latest) is none
  expect db.read_cost(1) == 2 and db.read_cost(2) == 1 and db.read_cost(3) == 0
}

test "a snapshot doesn't see later writes" {
  var db = Table()
  db.write(1, 10)
  snapshot = db.open_snapshot()
  db.write(1, none)
  db.write(2, 20)
  db.flush()

  expect db.get(1, snapshot) == 10 and db.get(2, snapshot) is none
}

test "a snapshot stays open until each of its readers has closed it" {
  var db = Table()
  first = db.open_snapshot()
  second = db.open_snapshot()
  db.close_snapshot(first)
  expect db.snapshots == [second]
  db.close_snapshot(second)
  expect db.snapshots.is_empty()
}

test "flushing an empty memory makes no file" {
  var db = Table()
  db.flush()
  expect db.files.is_empty()
}
