// The terms that an owner's claims are written in. None of this runs.
part of owners

// The attempt has its part now.
spec fn Owner.is_waiting_for(self, ticket: Ticket) -> Bool {
  any job in @jobs {
    job.is_named_by(ticket) and job.parts[ticket.part].is_live(ticket.attempt)
  }
}

// The attempt has answered or been taken back, or its merge is over.
spec fn Owner.has_ended(self, ticket: Ticket) -> Bool {
  ticket.merge <= @merges_planned and every job in @jobs {
    if job.is_named_by(ticket) { job.parts[ticket.part].has_ended(ticket.attempt) }
  }
}

// The attempt has ended, or else it's with this worker.
spec fn Owner.is_closed_to_others(self, ticket: Ticket, worker: Worker) -> Bool {
  ticket.merge <= @merges_planned and every job in @jobs {
    if job.is_named_by(ticket) {
      job.parts[ticket.part].is_closed_to_others(ticket.attempt, worker)
    }
  }
}

// The merge with this number is over, or else it has this plan's inputs, level and ranges.
spec fn Owner.keeps_to(self, merge: Int, plan: Plan) -> Bool {
  merge <= @merges_planned and every job in @jobs {
    if job.id == merge { job.keeps_to(plan) }
  }
}
