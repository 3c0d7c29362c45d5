// The time that it takes a node to do one part of a merge.
import ./merges { Order, Piece }
import ./messages { Ticket }

const entries_per_tick = 25

pub type Work { pub readonly ticket: Ticket, order: Order, pub readonly ticks_left: Int }

pub fn Work.new(ticket: Ticket, take order: Order) -> Work {
  Work { ticket, ticks_left: 1 + order.size() / entries_per_tick, order }
}

// Works for one tick, and returns the result if that was the last.
pub fn Work.advance(edit self) -> Piece? {
  @ticks_left -= 1
  if @ticks_left > 0 { none } else { @order.carry_out() }
}
