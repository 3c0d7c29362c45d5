// Choosing a worker for a part that nobody has: an idle helper, or else the owner itself.
part of owners

// The owner does a part itself if no helper is idle this long after the merge was planned, or if
// the part has lost this many helpers.
const patience_ticks = 150
const max_helpers_lost = 3

// Being turned down is quick and common, but without a limit it could go on for ever.
const max_helpers_asked = 50

// So could planning a merge again each time that it's overdue, since its parts start afresh.
const max_overdue_tries = 3

// Merging takes time from customers, so the owner is the last resort. But once they're paused it
// has nothing better to do.
fn Owner.choose_first_worker(self, job: Job, part: Part, now: Tick) -> Worker? {
  claim if result is not none { part.is_waiting() }

  if not part.is_waiting() { return none }
  helpers_may_try = @may_ask_helpers(job, part)
  if helpers_may_try and @idle_helper_for(part) is some(helper) { return :helper(helper) }

  can_wait = helpers_may_try and @paused_since is none and now - job.planned_at < patience_ticks
  if can_wait or @own_work is not none { none } else { :owner }
}

fn Owner.may_ask_helpers(self, job: Job, part: Part) -> Bool {
  @has_helpers
    and part.helpers_lost < max_helpers_lost
    and part.attempts < max_helpers_asked
    and @jobs.count(earlier => job.stands_in_for(earlier)) < max_overdue_tries
}

// The newest offer is the likeliest to be still open. A helper that has the part may have made one
// too, if its order was slow or lost.
fn Owner.idle_helper_for(self, part: Part) -> HelperId? {
  offers = @offers.entry_list().filter(offer => not part.is_with(:helper(offer.key)))
  offers.max_by(offer => offer.value)?.key
}
