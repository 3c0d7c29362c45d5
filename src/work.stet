// The time that it takes a node to do one part of a merge.
import ./merges { Order, Piece }
import ./messages { Ticket }

const entries_per_tick = 25

pub type Work {
  pub readonly ticket: Ticket,
  pub readonly order: Order,
  pub readonly ticks_left: Int,
}

pub fn Work.new(ticket: Ticket, take order: Order) -> Work {
  claim result.ticket == ticket and result.order == old order

  Work { ticket, ticks_left: 1 + order.size() / entries_per_tick, order }
}

// Works for one tick, and returns the result if that was the last.
pub fn Work.advance(edit self) -> Piece? {
  claim identical(self, Work { ..old self, ticks_left: old @ticks_left - 1 })
  claim if @ticks_left > 0 {
    result is none
  } else {
    result is some(piece) and piece.follows(@order)
  }

  @ticks_left -= 1
  if @ticks_left > 0 { none } else { @order.carry_out() }
}
