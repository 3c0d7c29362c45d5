import ./samples { file, marker, plain_order, put }

fn order_for(take newer: List<Entry>, take older: List<Entry>) -> Order {
  plain_order([file(1, 1, older), file(2, 0, newer)])
}

fn kept(order: Order) -> List<Entry> {
  order.carry_out().outputs.flat_map(run => copy run.entries.value)
}

test "only each key's newest entry is kept" {
  order = order_for([put(2, 4), put(3, 5), put(2, 6)], [put(1, 1), put(2, 2)])
  expect size_within(order.inputs, order.range) == 5
  expect kept(order) == [put(1, 1), put(2, 6), put(3, 5)]
}

test "each snapshot keeps the entry that it sees" {
  order = order_for([put(1, 7), put(1, 9)], [put(1, 1), put(1, 3), put(1, 5)])
  expect kept(Order { ..order, snapshots: [3] }) == [put(1, 9), put(1, 3)]
  expect kept(Order { ..order, snapshots: [8, 2, 8] }) == [put(1, 9), put(1, 7), put(1, 1)]
  expect kept(Order { ..order, snapshots: [0, 9] }) == [put(1, 9)]
}

test "a marker goes, along with what it deleted" {
  piece = order_for([marker(1, 5)], [put(1, 1)]).carry_out()
  expect piece.outputs.is_empty() and piece.dropped_markers == [marker(1, 5)]
}

test "a marker stays while a snapshot sees what it deleted" {
  order = order_for([marker(1, 5)], [put(1, 1)])
  expect kept(Order { ..order, snapshots: [4] }) == [marker(1, 5), put(1, 1)]
  expect kept(Order { ..order, snapshots: [5] }).is_empty()
}

test "a marker stays while another file may hold an older value" {
  order = order_for([marker(4, 5)], [put(4, 3)])
  older = Summary { first_key: 4, last_key: 4, oldest: 1, newest: 1 }
  newer = Summary { ..older, oldest: 6, newest: 6 }
  elsewhere = Summary { ..older, first_key: 5, last_key: 9 }

  expect kept(Order { ..order, other_files: [newer, older] }) == [marker(4, 5)]
  expect kept(Order { ..order, other_files: [newer, elsewhere] }).is_empty()
}

test "a part reads just its own key range" {
  whole = order_for([put(2, 5), put(4, 6)], [put(1, 1), put(3, 2)])
  part = Order { ..whole, range: KeyRange { from: 2, to: 4 } }
  expect size_within(part.inputs, part.range) == 2 and kept(part) == [put(2, 5), put(3, 2)]
  expect kept(Order { ..whole, range: KeyRange { from: 5, to: 9 } }).is_empty()
}

test "outputs are cut by size, but never inside a key" {
  order = order_for([put(2, 5), put(3, 6), put(4, 7), put(5, 8)], [put(1, 1), put(2, 2)])
  piece = Order { ..order, snapshots: [2], file_size: 2 }.carry_out()
  expect piece.outputs.map(run => run.entries.map(entry => entry.key)) == [[1, 2, 2], [3, 4], [5]]
}
