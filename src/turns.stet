// The queue in which owners take turns at being first. A helper serves the first order to arrive,
// so of the orders that travel together, the one that went onto the network first wins.
import ./messages { Message }
import ./owners { Outbox }

// The owners' numbers, from the front to the back.
pub type Queue { ids: List<Int> }
  // Every owner is in it just once.
  claim is_permutation(@ids, range_list(0, @ids.size))

pub fn Queue.new(owner_count: Size) -> Queue {
  claim result.ids == range_list(0, owner_count)

  Queue { ids: List.filled_by(owner_count, id => id) }
}

// Call this once in each tick, with the outboxes by owner number. It returns their messages in the
// order that they go onto the network.
pub fn Queue.line_up(edit self, outboxes: [Outbox]) -> List<Message> {
  require outboxes.size == @ids.size

  claim result == (old @ids).flat_map(id => outboxes[id].messages)

  // The foremost owner that sent an order moves to the back, just if it had a rival.
  claim if outboxes.count(outbox => has_order(outbox)) >= 2 {
    any at in 0..@ids.size {
      has_order(outboxes[(old @ids)[at]])
        and (old @ids)[..at].all(id => not has_order(outboxes[id]))
        and @ids == (old @ids)[..at] + (old @ids)[at + 1..] + [(old @ids)[at]]
    }
  } else {
    @ids == old @ids
  }

  // Nobody is kept waiting for a turn: an owner whose order went out behind another's moves up.
  claim every at in 0..@ids.size, ahead in 0..at {
    if has_order(outboxes[(old @ids)[at]]) and has_order(outboxes[(old @ids)[ahead]]) {
      @ids[at - 1] == (old @ids)[at]
    }
  }

  // And an owner never loses its place without having sent an order.
  claim every at, id in old @ids { has_order(outboxes[id]) or @ids[..at + 1].has(id) }

  lined_up = @ids.flat_map(id => outboxes[id].messages)
  if outboxes.count(outbox => has_order(outbox)) >= 2 {
    first = @ids.find_where(id => has_order(outboxes[id])) else panic("every owner is in the queue")
    @ids.push(@ids.remove(first))
  }

  lined_up
}

fn has_order(outbox: Outbox) -> Bool {
  outbox.messages.any(message => message is :to_helper(_, _, :order(_, _)))
}
