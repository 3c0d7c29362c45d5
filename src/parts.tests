import ./merges { Order, all_keys }

fn piece() -> Piece {
  Order { inputs: [], range: all_keys, snapshots: [], other_files: [], file_size: 1 }.carry_out()
}

test "an answer is accepted once" {
  var part = Part(all_keys)
  attempt = part.assign(:helper(HelperId(0)), 0)
  expect part.accept(attempt, piece()) and not part.accept(attempt, piece())
  expect part.state == :done(:helper(HelperId(0)), piece())
}

test "a replaced attempt can't answer, renew or refuse, even if the same helper has the part again" {
  var part = Part(all_keys)
  first = part.assign(:helper(HelperId(0)), 0)
  part.give_up()
  expect not part.accept(first, piece())

  second = part.assign(:helper(HelperId(0)), 30)
  expect not part.accept(first, piece())
  part.renew(first, 35)
  part.take_back(first)
  expect part.state == :leased(Lease { worker: :helper(HelperId(0)), started: 30, last_heard: 30 })

  part.renew(second, 40)
  expect part.state is :leased(Lease { last_heard: 40, .. })
  expect part.accept(second, piece()) and part.helpers_lost == 1
}

test "a busy helper doesn't count as a lost one" {
  var part = Part(all_keys)
  part.take_back(part.assign(:helper(HelperId(0)), 0))
  expect part.state is :waiting and part.helpers_lost == 0
}
