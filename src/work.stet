// The time that it takes a node to do one part of a merge.
import ./merges { KeyRange, Order, Piece }
import ./messages { Ticket }
import ./tables { File }

const entries_per_tick = 25

pub fn ticks_to_merge(inputs: [File], range: KeyRange) -> Int {
  1 + merges.size_within(inputs, range) / entries_per_tick
}

pub type Work {
  pub readonly ticket: Ticket,
  pub readonly order: Order,
  pub readonly ticks_left: Int,
}

pub fn Work.new(ticket: Ticket, take order: Order) -> Work {
  claim result.ticket == ticket and result.order == old order

  Work { ticket, ticks_left: ticks_to_merge(order.inputs, order.range), order }
}

// Works for one tick, and returns the result if that was the last.
pub fn Work.advance(edit self) -> Piece? {
  claim identical(self, Work { ..old self, ticks_left: old @ticks_left - 1 })
  claim if @ticks_left > 0 {
    result is none
  } else {
    result is some(piece) and piece.follows(@order)
  }

  @ticks_left -= 1
  if @ticks_left > 0 { none } else { @order.carry_out() }
}
