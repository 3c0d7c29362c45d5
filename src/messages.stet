// What owners and helpers say to each other. Any message may be lost, repeated or overtaken.
import ./merges { Order, Piece }

// Simulated time, counted from 0.
pub type Tick = Int

// Each kind of node is numbered from 0.
pub type OwnerId = distinct Int
pub type HelperId = distinct Int

// A helper that's alive reports at least this often.
pub const heartbeat_ticks = 5

// Names one attempt at one part of one of an owner's merges.
pub data Ticket { merge: Int, part: Size, attempt: Size }

pub fn Ticket.is_for_same_part(self, other: Ticket) -> Bool {
  @merge == other.merge and @part == other.part
}

// What an owner asks of a helper.
pub type Request =
  | order(Ticket, Order)  // Do this part of a merge.
  | stop(Ticket)          // Drop this attempt, since another worker has answered first.

// What a helper tells an owner.
pub type Report =
  | idle                 // I'm free to take a part.
  | busy(Ticket)         // I can't take this part, since I've taken another.
  | working(Ticket)      // I still have this part.
  | done(Ticket, Piece)  // Here's the result.

pub type Message = to_helper(HelperId, OwnerId, Request) | to_owner(OwnerId, HelperId, Report)
