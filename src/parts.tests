import ./merges { all_keys }
import ./samples { plain_order }

fn piece() -> Piece { plain_order([]).carry_out() }

test "an answer is accepted once" {
  var part = Part(all_keys, 41)
  attempt = part.assign(:helper(HelperId(0)), 0)
  expect part.accept(attempt, piece()) and not part.accept(attempt, piece())
  expect part.answer?.lease.worker == :helper(HelperId(0)) and part.answer?.piece == piece()
}

test "a replaced attempt can't answer, renew or refuse, even if the same helper has the part again" {
  var part = Part(all_keys, 41)
  first = part.assign(:helper(HelperId(0)), 0)
  _ = part.give_up_on_silent(1)
  expect not part.accept(first, piece())

  second = part.assign(:helper(HelperId(0)), 30)
  expect not part.accept(first, piece())
  part.renew(first, 35)
  part.take_back(first)
  expect part.leases == [
    Lease {
      attempt: second,
      worker: :helper(HelperId(0)),
      is_backup: false,
      started: 30,
      last_heard: 30,
    },
  ]

  part.renew(second, 40)
  expect part.leases is [Lease { last_heard: 40, .. }]
  expect part.accept(second, piece()) and part.helpers_lost == 1
}

test "a busy helper doesn't count as a lost one" {
  var part = Part(all_keys, 41)
  part.take_back(part.assign(:helper(HelperId(0)), 0))
  expect part.is_waiting() and part.helpers_lost == 0
}

// Attempts 1 to 3 are with helpers 1 to 3, who were given the part at ticks 10, 20 and 30.
fn with_three_helpers() -> Part {
  var part = Part(all_keys, 41)
  for id in 1..=3 { _ = part.assign(:helper(HelperId(id)), 10 * id) }
  part
}

test "whichever of three workers answers first, no other answer is accepted" {
  var part = with_three_helpers()
  winner = each(1..=3)
  expect part.accept(winner, piece()) and not part.accept(each(1..=3), piece())
  expect part.answer?.lease.worker == :helper(HelperId(winner))
  expect part.leases.is_empty() and not part.is_waiting() and not part.has_room()
}

test "each of a part's workers is renewed or lost by itself" {
  var part = with_three_helpers()
  expect not part.has_room()

  part.renew(2, 40)
  expect part.leases.map(lease => lease.last_heard) == [10, 40, 30]

  expect part.give_up_on_silent(30).map(lease => lease.attempt) == [1]
  part.take_back(3)
  expect part.leases.map(lease => lease.attempt) == [2] and part.helpers_lost == 1
  expect part.has_room() and not part.is_waiting()
}

test "a part is late once every one of its helpers has overrun the grace period" {
  part = with_three_helpers()
  grace = each(0, 10, u32.max_value())
  expect not part.is_late(grace, 30 + 41 + grace) and part.is_late(grace, 30 + 41 + grace + 1)
}

test "a part isn't late if nobody has it, if the owner has it or if it's done" {
  var part = Part(all_keys, 41)
  expect not part.is_late(0, 1000)

  _ = part.assign(:helper(HelperId(0)), 0)
  own = part.assign(:owner, 0)
  expect not part.is_late(0, 1000)
  expect part.accept(own, piece()) and not part.is_late(0, 1000)
}

test "helpers that fall silent together each count as lost, and the owner never does" {
  var part = with_three_helpers()
  part.take_back(2)
  own = part.assign(:owner, 30)
  expect part.give_up_on_silent(100).map(lease => lease.attempt) == [1, 3]
  expect part.helpers_lost == 2 and part.leases.map(lease => lease.attempt) == [own]
}
