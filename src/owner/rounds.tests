// A helper goes through these for each deletion marker, and a large table has thousands.
test "an order lists only the other files that reach into its own part" {
  var db = Table()
  for (first_key, last_key) in [(0, 99), (5, 9), (5, 10), (19, 30), (20, 30)] {
    db.write(first_key, 1)
    db.write(last_key, 1)
    db.flush()
  }

  order = order_for(db, db.files[..1], KeyRange { from: 10, to: 20 })
  expect order.other_files.map(file => (file.first_key, file.last_key)) == [(5, 10), (19, 30)]
}

test "the oldest merge gets the next helper" {
  var (owner, hung) = with_hung_helper()
  expect owner.must_use(3, 121).ticket.merge == 2
  owner.receive(hung.helper, :busy(hung.ticket), 122)
  expect owner.must_use(4, 122).ticket == Ticket { ..hung.ticket, attempt: 2 }
}

test "parts that nobody has go out before backups, and the oldest merge is backed up first" {
  var (owner, _) = with_parts_out()
  expect placings(owner.offer_with_heartbeats([3, 4], 121)).map(placing => placing.0) == [2, 2]
  expect placings(owner.offer_with_heartbeats([5, 6, 7], 143))
      .map(((merge, part, _)) => (merge, part))
    == [(1, 0), (1, 1), (2, 0)]
}
