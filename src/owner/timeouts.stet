// What an owner gives up on as time passes: silent helpers, and merges that are overdue or
// outdated.
part of owners

// A helper is replaced after this long a silence, and its offer of help lapses sooner.
const lease_ticks = 4 * heartbeat_ticks
const offer_ticks = 2 * heartbeat_ticks

fn Owner.replace_silent_helpers(edit self, now: Tick) {
  for at in 0..@jobs.size {
    for number in 0..@jobs[at].parts.size { @take_from_silent(at, number, now) }
  }
}

fn Owner.take_from_silent(edit self, at: Size, number: Size, now: Tick) {
  edit job = @jobs[at]
  for lease in job.parts[number].give_up_on_silent(now - lease_ticks) {
    :helper(helper) = lease.worker else continue
    ticket = Ticket { merge: job.id, part: number, attempt: lease.attempt }
    @outbox.events.push(:helper_lost(ticket, helper))
  }
}

fn Owner.release_overdue_merges(edit self, now: Tick) {
  var released_any = false
  for edit job in @jobs {
    if job.standing is :reserving and job.has_stuck_helper(now) {
      job.standing = :overdue
      @outbox.events.push(:overdue(job.id))
      released_any = true
    }
  }

  if released_any { @plan_merges(now) }
}

fn Owner.abandon_outdated_merges(edit self) {
  claim @outbox.messages == old @outbox.messages
    and (@own_work is none or @own_work == old @own_work)

  while @jobs.find_where(job => job.should_be_abandoned()) is some(at) {
    id = @jobs.remove(at).id
    if @own_work?.ticket.merge == id { @own_work = none }
    @outbox.events.push(:abandoned(id))
  }
}
