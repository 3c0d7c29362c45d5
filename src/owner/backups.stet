// Racing a late part on another worker, and stopping the helpers that lose.
part of owners

// Whether a part that has overrun is also given to another worker.
pub type Backups =
  | off
  | after(grace_ticks: u32)  // It is, once it has overrun by more than this.

// The owner counts these itself, since no event tells a watcher that a backup has won.
pub data BackupCounts {
  given: Int = 0,
  won: Int = 0,  // Those whose answer was kept.
}

// A late part's helpers may yet answer, so the owner only joins them if its writers are paused.
fn Owner.choose_backup(self, job: Job, part: Part, grace_ticks: u32, now: Tick) -> Worker? {
  claim if result is some(worker) { part.has_room() and not part.is_with(worker) }

  if job.standing is :outdated or not part.has_room() or not part.is_late(grace_ticks, now) {
    return none
  }

  if @may_ask_helpers(job, part) and @idle_helper_for(part) is some(helper) {
    return :helper(helper)
  }

  if @paused_since is not none and @own_work is none { :owner } else { none }
}

fn send_stops(owner: OwnerId, winner: Ticket, losers: [Lease], edit sent: List<Message>) {
  claim every message: Message {
    sent.has(message)
      == ((old sent).has(message)
        or (message is :to_helper(helper, from, :stop(loser))
          and from == owner
          and loser.is_for_same_part(winner)
          and any lease in losers {
            lease.attempt == loser.attempt and lease.worker == :helper(helper)
          }))
  }

  for lease in losers {
    :helper(helper) = lease.worker else continue
    sent.push(:to_helper(helper, owner, :stop(Ticket { ..winner, attempt: lease.attempt })))
  }
}
