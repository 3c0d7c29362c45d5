import ./messages { HelperId, OwnerId }

// Sends 1,000 numbered messages at tick 10, and returns the tick and number of each that arrives.
fn arrivals(conditions: Conditions) -> List<(Tick, Int)> {
  var network = Network(conditions, random.new(1)), arrived = List<(Tick, Int)>()
  for number in 0..1000 {
    network.send(:to_owner(OwnerId(0), HelperId(number), :idle), 10)
  }

  for now in 10..30 {
    for message in network.deliver(now) {
      if message is :to_owner(_, helper, _) { arrived.push((now, Int(helper))) }
    }
  }

  expect network.sent == 1000 and arrived.size == 1000 - network.lost + network.repeated
  arrived
}

const perfect = Conditions { max_delay: 1, loss: 0, repeats: 0 }

test "a perfect network delivers everything at the next tick" {
  expect arrivals(perfect) == List.filled_by(1000, number => (11, number))
}

test "delays stay within their limit, and let messages overtake each other" {
  arrived = arrivals(Conditions { ..perfect, max_delay: 3 })
  expect Set.of(arrived.map(((tick, _)) => tick)) == Set.of([11, 12, 13])
  expect not arrived.map(((_, number)) => number).is_sorted()
}

test "messages are lost and repeated as often as asked" {
  expect arrivals(Conditions { ..perfect, loss: 100 }).is_empty()
  expect arrivals(Conditions { ..perfect, repeats: 100 }).size == 2000
  expect 700 < arrivals(Conditions { ..perfect, loss: 25 }).size < 800
}
