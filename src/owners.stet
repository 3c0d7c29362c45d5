// The rules that an owner follows: it takes writes, plans merges, sees that their parts get done
// and installs the results. This file has its state, the claims that every step keeps, and what it
// does with a message and in a tick. Each of those steps is in a file in owner/.
part owner/writes, owner/planning, owner/rounds, owner/workers, owner/backups
part owner/timeouts, owner/answers, owner/terms

import ./events { OwnerEvent, Planned, Unwanted }
import ./jobs { Job }
import ./merges { KeyRange, Order, Piece }
import ./messages { HelperId, Message, OwnerId, Report, Tick, Ticket, heartbeat_ticks }
import ./parts { Lease, Part, Worker }
import ./plans { PauseFiles, Plan }
import ./runs { Entry, Key, Sequence }
import ./tables { File, Table }
import ./work { Work }

pub data Outbox { messages: List<Message> = [], events: List<OwnerEvent> = [] }

pub type Owner {
  pub readonly id: OwnerId,
  pub readonly db: Table = Table(),
  pub readonly paused_since: Tick? = none,
  pub readonly own_work: Work? = none,
  pub readonly jobs: List<Job> = [],
  pub readonly backup_counts: BackupCounts = BackupCounts {},
  has_helpers: Bool,
  backups: Backups,
  pause_files: PauseFiles,              // Writers are paused while level 0 has this many files.
  offers: Map<HelperId, Tick> = Map(),  // When each idle helper last said so.
  merges_planned: Int = 0,
  outbox: Outbox = Outbox {},  // What it has sent and reported since this was last taken.
}
  // No two merges have the same number.
  claim every job in @jobs { job.id <= @merges_planned }
  claim every i in 0..@jobs.size, j in 0..i { @jobs[j].id < @jobs[i].id }

  // Every merge's parts make up the whole of it.
  claim every job in @jobs { merges.divides_all_keys(job.parts.map(part => part.range)) }

  // No merge adds to level 0.
  claim every job in @jobs { job.output_level > 0 }

  // Without backups, no part ever has two workers, so nobody loses a race or is stopped.
  claim if @backups is :off {
    every job in @jobs, part in job.parts { part.leases.size <= 1 }
  }

  // A merge is outdated only once one of its inputs is gone for good.
  claim every job in @jobs {
    every input in job.inputs { @db.has_issued(input) }
  }
  claim every job in @jobs {
    if job.standing is :outdated {
      any input in job.inputs { @db.has_retired(input) }
    }
  }

  // A helper that's reported as lost really has been given up.
  claim every event in @outbox.events {
    if event is :helper_lost(ticket, _) { @has_ended(ticket) }
  }

  // Writers are paused just while level 0 is at the limit, and it never goes over.
  claim every method { @pause_files == old @pause_files }
  claim every method {
    if (old self).is_paused_just_if_crowded() { @is_paused_just_if_crowded() }
  }

  // Whatever the limit, they're never left paused with no merge to wait for.
  claim every method except [update_pause] {
    if (old self).is_paused_just_if_crowded() and (old self).is_merging_if_paused() {
      @is_merging_if_paused()
    }
  }

  // It never goes on working at a part that it has lost, or one of an abandoned merge.
  claim every method except [receive] {
    if (old self).wants_own_work() { @wants_own_work() }
  }

  // A ticket names the same work and the same worker for good, and once it ends it stays ended.
  claim every method {
    every merge: Int, plan: Plan {
      if (old self).keeps_to(merge, plan) { @keeps_to(merge, plan) }
    }
  }

  claim every method {
    every ticket: Ticket, worker: Worker {
      if (old self).is_closed_to_others(ticket, worker) { @is_closed_to_others(ticket, worker) }
    }
  }

  claim every method {
    every ticket: Ticket {
      if (old self).has_given_out(ticket) { @has_given_out(ticket) }
    }
  }

  claim every method {
    every ticket: Ticket {
      if (old self).has_ended(ticket) { @has_ended(ticket) }
    }
  }

  // An answer that has been accepted is kept for as long as its merge lasts.
  claim every method {
    every ticket: Ticket, piece: Piece {
      if (old self).has_kept(ticket, piece) { @has_kept(ticket, piece) }
    }
  }

  // Until its last answer comes in, a merge is given up only if one of its inputs has been
  // replaced.
  claim every method except [receive, tick, take_answer] {
    every merge: Int, inputs: List<File> {
      if (old self).sees_through(merge, inputs) { @sees_through(merge, inputs) }
    }
  }

  // The other methods send nothing and leave its own work alone. So a write may plan merges but
  // can't give out their parts, and the exceptions say for themselves what they send.
  claim every method except [
    receive,
    tick,
    take_answer,
    run_round,
    start_attempt,
    abandon_outdated_merges,
    take_outbox,
  ] {
    @outbox.messages == old @outbox.messages and @own_work == old @own_work
  }

  // Only a customer's own request changes what any reader is told.
  claim every method except [write, open_snapshot, close_snapshot] {
    tables.same_answers(old @db, @db)
  }

  // The files change only by a flush, or when the last answer to a merge comes in.
  claim every method except [
    write,
    open_snapshot,
    close_snapshot,
    receive,
    tick,
    take_answer,
    finish,
  ] { @db == old @db }

  // Customers never spoil a merge that's under way, however much they write.
  claim every method except [receive, tick, take_answer, finish] {
    tables.spoils_no_merge(old @db, @db)
  }

pub fn Owner.new(
  id: OwnerId,
  has_helpers: Bool,
  backups: Backups,
  pause_files: PauseFiles,
) -> Owner {
  claim every key: Key, as_of: Sequence { result.db.get(key, as_of) is none }
  claim result.pause_files == pause_files and result.is_merging_if_paused()
  claim result.is_paused_just_if_crowded() and result.wants_own_work()

  Owner { id, has_helpers, backups, pause_files }
}

pub fn Owner.is_settled(self) -> Bool { @jobs.is_empty() and @own_work is none }

pub fn Owner.backlog(self) -> Int { plans.backlog(@db.files, @pause_files) }

// Returns the messages and events since the last call.
pub fn Owner.take_outbox(edit self) -> Outbox {
  claim result == old @outbox and identical(self, Owner { ..old self, outbox: Outbox {} })

  replace(edit @outbox, Outbox {})
}

pub fn Owner.receive(edit self, helper: HelperId, report: Report, now: Tick) {
  // Only `tick` gives out parts. An answer that's kept stops the others who have its part.
  claim if report is :done(ticket, _) {
    (old self).stops_just_losers(ticket, old @outbox.messages, @outbox.messages)
      and @own_work == (old self).own_work_after(ticket)
  } else {
    @outbox.messages == old @outbox.messages and @own_work == old @own_work
  }

  // Its own work is still wanted, unless a helper has refused a ticket that was never sent out.
  claim if (old self).wants_own_work() and not @wants_own_work() {
    report is :busy(ticket) and @own_work?.ticket == ticket
  }

  // The table changes only if this is the last answer to a merge that fits, and then it does.
  claim if report is :done(ticket, piece) {
    (old self).leads_to(ticket, piece, @db)
  } else {
    @db == old @db
  }

  // An answer is used just if it's from the attempt that has its part now.
  claim if report is :done(ticket, piece) and (old self).is_waiting_for(ticket) {
    @has_kept(ticket, piece)
  }

  claim if report is :done(ticket, _) and not (old self).is_waiting_for(ticket) {
    @is_same_but_for_events(old self)
  }

  // An answer that's kept ends its rivals' attempts, so a loser's answer is never used.
  claim if report is :done(ticket, _) { @has_ended_losers(old self, ticket) }

  match report {
    :idle => @offers[helper] = now
    :busy(ticket) => {
      _ = @offers.swap_remove(helper)
      if edit jobs.part_for(edit @jobs, ticket) is some(part) { part.take_back(ticket.attempt) }
    }
    :working(ticket) => {
      _ = @offers.swap_remove(helper)
      if edit jobs.part_for(edit @jobs, ticket) is some(part) { part.renew(ticket.attempt, now) }
    }
    :done(ticket, piece) => @take_answer(:helper(helper), ticket, piece, now)
  }
}

pub fn Owner.tick(edit self, now: Tick) {
  // The owner's own result is treated like any helper's, and time alone changes no file.
  claim if old @own_work is some(work) and work.ticks_left <= 1 {
    any piece: Piece {
      piece.follows(work.order)
        and (old self).leads_to(work.ticket, piece, @db)
        and if (old self).is_waiting_for(work.ticket) { @has_kept(work.ticket, piece) }
    }
  } else {
    @db == old @db
  }

  // Each order is for the part that its ticket names, and no ticket is given out again.
  claim gave_out_only_new_orders(old self, self)

  // The only stops are for the helpers that its own result has beaten.
  claim if old @own_work is some(work) and work.ticks_left <= 1 {
    (old self).stops_just_losers(work.ticket, stops(old @outbox.messages), stops(@outbox.messages))
      and @has_ended_losers(old self, work.ticket)
  } else {
    stops(@outbox.messages) == stops(old @outbox.messages)
  }

  if edit @own_work is some(work) and work.advance() is some(piece) {
    ticket = work.ticket
    @own_work = none
    @take_answer(:owner, ticket, piece, now)
  }

  @offers.retain((_, heard) => now - heard <= offer_ticks)
  @replace_silent_helpers(now)
  @release_overdue_merges(now)
  @abandon_outdated_merges()
  @run_round(:first_workers, now)
  if @backups is :after(grace_ticks) { @run_round(:backups(grace_ticks), now) }
}
