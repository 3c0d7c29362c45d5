// Keeping or rejecting each part's answer, and installing a merge once it has them all.
part of owners

fn Owner.take_answer(edit self, worker: Worker, ticket: Ticket, piece: Piece, now: Tick) {
  claim (old self).stops_just_losers(ticket, old @outbox.messages, @outbox.messages)
  claim @own_work == (old self).own_work_after(ticket) and @has_ended_losers(old self, ticket)
  claim if (old self).is_waiting_for(ticket) {
    @has_kept(ticket, piece)
  } else {
    @is_same_but_for_events(old self)
  }

  claim (old self).leads_to(ticket, piece, @db)

  at = @jobs.find_where(job => job.id == ticket.merge) else {
    @outbox.events.push(:answer_rejected(ticket, worker, :merge_is_over))
    return
  }

  edit part = @jobs[at].parts[ticket.part]
  rivals = part.leases.filter(lease => lease.attempt != ticket.attempt)
  if not part.accept(ticket.attempt, piece) {
    is_repeat = part.answer?.lease.attempt == ticket.attempt
    why: Unwanted = if is_repeat { :repeated } else { :replaced }
    @outbox.events.push(:answer_rejected(ticket, worker, why))
    return
  }

  if part.answer?.lease.is_backup == true { @backup_counts.won += 1 }
  if @own_work is some(work) and work.ticket.is_for_same_part(ticket) { @own_work = none }
  send_stops(@id, ticket, rivals, edit @outbox.messages)
  if @jobs[at].is_finished() { @finish(@jobs.remove(at), now) }
}

fn Owner.finish(edit self, job: Job, now: Tick) {
  proved require job.output_level > 0
  claim if (old self).is_paused_just_if_crowded() { @is_merging_if_paused() }
  claim is_judged(old @db, @db, job.inputs, job.pieces(), job.output_level)

  event: OwnerEvent = {
    @db.install(job.inputs, job.pieces(), job.output_level)
    OwnerEvent.installed(job.outcome())
  } catch misfit {
    OwnerEvent.merge_rejected(job.id, misfit)
  }

  @outbox.events.push(event)
  for edit other in @jobs {
    if not @db.has_all(other.inputs) { other.standing = :outdated }
  }

  @update_pause(now)
  @plan_merges(now)
}
