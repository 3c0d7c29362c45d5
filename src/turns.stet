// The queue in which owners take turns at being first. A helper serves the first order to arrive,
// so of the orders that travel together, the one that went onto the network first wins.
import ./messages { Message }
import ./owners { Outbox }

// The owners' numbers, from the front to the back.
pub type Queue { ids: List<Int> }

pub fn Queue.new(owner_count: Size) -> Queue {
  Queue { ids: List.filled_by(owner_count, id => id) }
}

// Call this once in each tick, with the outboxes by owner number. It returns their messages in the
// order that they go onto the network.
pub fn Queue.line_up(edit self, outboxes: [Outbox]) -> List<Message> {
  lined_up = @ids.flat_map(id => outboxes[id].messages)
  if outboxes.count(outbox => has_order(outbox)) >= 2 {
    first = @ids.find_where(id => has_order(outboxes[id])) else panic("every owner is in the queue")
    @ids.push(@ids.remove(first))
  }

  lined_up
}

fn has_order(outbox: Outbox) -> Bool {
  outbox.messages.any(message => message is :to_helper(_, _, :merge(_, _)))
}
