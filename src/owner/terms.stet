// The terms that an owner's claims are written in. None of this runs.
part of owners

// The attempt has been started, or else its merge is over and it never will be.
spec fn Owner.has_given_out(self, ticket: Ticket) -> Bool {
  ticket.merge <= @merges_planned and every job in @jobs {
    if job.is_named_by(ticket) { ticket.attempt <= job.parts[ticket.part].attempts }
  }
}

// The attempt has its part now.
spec fn Owner.is_waiting_for(self, ticket: Ticket) -> Bool {
  any job in @jobs {
    job.is_named_by(ticket) and job.parts[ticket.part].is_live(ticket.attempt)
  }
}

// The attempt has answered or been taken back, or its merge is over.
spec fn Owner.has_ended(self, ticket: Ticket) -> Bool {
  ticket.merge <= @merges_planned and every job in @jobs {
    if job.is_named_by(ticket) { job.parts[ticket.part].has_ended(ticket.attempt) }
  }
}

// The attempt has ended, or else it's with this worker.
spec fn Owner.is_closed_to_others(self, ticket: Ticket, worker: Worker) -> Bool {
  ticket.merge <= @merges_planned and every job in @jobs {
    if job.is_named_by(ticket) {
      job.parts[ticket.part].is_closed_to_others(ticket.attempt, worker)
    }
  }
}

// The ticket's part holds this answer, or else its merge is over.
spec fn Owner.has_kept(self, ticket: Ticket, piece: Piece) -> Bool {
  ticket.merge <= @merges_planned and every job in @jobs {
    if job.is_named_by(ticket) { job.parts[ticket.part].answer?.piece == piece }
  }
}

// The merge of these inputs is under way, or else one of them has been replaced.
spec fn Owner.sees_through(self, merge: Int, inputs: [File]) -> Bool {
  (any job in @jobs { job.id == merge and job.inputs == inputs })
    or any input in inputs { @db.has_retired(input) }
}

// The merge with this number is over, or else it has this plan's inputs, level and ranges.
spec fn Owner.keeps_to(self, merge: Int, plan: Plan) -> Bool {
  merge <= @merges_planned and every job in @jobs {
    if job.id == merge { job.keeps_to(plan) }
  }
}

// The worker has the ticket, the order is for just the part that it names, and the order's result
// would suit the table.
spec fn Owner.has_placed(self, worker: Worker, ticket: Ticket, order: Order) -> Bool {
  opaque

  @is_closed_to_others(ticket, worker)
    and (any job in @jobs {
      job.is_named_by(ticket)
        and job.parts[ticket.part].is_live(ticket.attempt)
        and order.inputs == job.inputs
        and order.range == job.parts[ticket.part].range
    })
    and every piece: Piece {
      if @db.has_all(order.inputs) and piece.follows(order) { @db.suits(piece) }
    }
}

// Each new message but a stop is a sound order with a ticket that hadn't been used, and so is any
// new work of the owner's own.
spec fn gave_out_only_new_orders(before: Owner, after: Owner) -> Bool {
  (every message in after.outbox.messages {
    before.outbox.messages.has(message)
      or message is :to_helper(_, _, :stop(_))
      or (message is :to_helper(helper, owner, :order(ticket, order))
        and owner == after.id
        and not before.has_given_out(ticket)
        and after.has_placed(:helper(helper), ticket, order))
  })
    and if after.own_work is some(work) {
      (before.own_work is some(earlier)
          and earlier.ticket == work.ticket
          and earlier.order == work.order)
        or (not before.has_given_out(work.ticket)
          and after.has_placed(:owner, work.ticket, work.order))
    }
}

// Both attempts have the same part now, so an answer from one makes a loser of the other.
spec fn Owner.beats(self, winner: Ticket, loser: Ticket) -> Bool {
  loser.merge == winner.merge
    and loser.part == winner.part
    and loser.attempt != winner.attempt
    and @is_waiting_for(winner)
    and @is_waiting_for(loser)
}

spec fn Owner.has_ended_losers(self, before: Owner, winner: Ticket) -> Bool {
  every loser: Ticket {
    if before.beats(winner, loser) { @has_ended(loser) }
  }
}

// The new messages are a stop for each helper that the winner beats, with that helper's own ticket.
spec fn Owner.stops_just_losers(
  self,
  winner: Ticket,
  sent_before: [Message],
  sent: [Message],
) -> Bool {
  every message: Message {
    sent.has(message)
      == (sent_before.has(message)
        or (message is :to_helper(helper, owner, :stop(loser))
          and owner == @id
          and @beats(winner, loser)
          and @is_closed_to_others(loser, :helper(helper))))
  }
}

spec fn stops(sent: [Message]) -> [Message] {
  sent.filter(message => message is :to_helper(_, _, :stop(_)))
}

// The owner's own work goes on unless this answer settles the same part.
spec fn Owner.own_work_after(self, answered: Ticket) -> Work? {
  work = try @own_work
  is_same_part = work.ticket.merge == answered.merge and work.ticket.part == answered.part
  if is_same_part and @is_waiting_for(answered) { none } else { work }
}

// It may have reported something, but nothing else has changed.
spec fn Owner.is_same_but_for_events(self, before: Owner) -> Bool {
  identical(self, Owner { ..before, outbox: Outbox { ..before.outbox, events: @outbox.events } })
}

// If this is the last answer that a merge was waiting for, the table judges the whole merge. Any
// other answer leaves the table alone.
spec fn Owner.leads_to(self, ticket: Ticket, piece: Piece, after: Table) -> Bool {
  if @jobs.first_where(job => job.awaits_only(ticket)) is some(job) {
    is_judged(@db, after, job.inputs, job.pieces_with(piece), job.output_level)
  } else {
    after == @db
  }
}

// A merge that fits is installed whole, and any other changes nothing.
spec fn is_judged(
  before: Table,
  after: Table,
  inputs: [File],
  pieces: [Piece],
  level: Size,
) -> Bool {
  opaque

  if before.fits(inputs, pieces) {
    tables.is_replaced(before.files, after.files, inputs, pieces, level)
  } else {
    after == before
  }
}

spec fn Owner.is_paused_just_if_crowded(self) -> Bool {
  level_0 = @db.files.count(file => file.level == 0)
  level_0 <= @pause_files and (@paused_since is not none) == (level_0 == @pause_files)
}

// If writers are paused, a merge is under way, and it isn't one that has been found outdated.
spec fn Owner.is_merging_if_paused(self) -> Bool {
  if @paused_since is not none {
    any job in @jobs { job.standing is not :outdated }
  }
}

// Any work that the owner is doing is for an attempt that's still live.
spec fn Owner.wants_own_work(self) -> Bool {
  if @own_work is some(work) {
    @is_waiting_for(work.ticket) and @is_closed_to_others(work.ticket, :owner)
  }
}

// The rest is a step in the proof of `run_round`: giving out a part spoils no earlier order.
spec fn keeps_orders(before: Owner, after: Owner) -> Bool {
  before.id == after.id and every worker: Worker, ticket: Ticket, order: Order {
    if before.has_placed(worker, ticket, order) { after.has_placed(worker, ticket, order) }
  }
}

proof fn orders_add_up(a: Owner, b: Owner, c: Owner) {
  require gave_out_only_new_orders(a, b)
  require gave_out_only_new_orders(b, c) and keeps_orders(b, c)
  require every ticket: Ticket {
    if a.has_given_out(ticket) { b.has_given_out(ticket) }
  }

  claim gave_out_only_new_orders(a, c)
}
