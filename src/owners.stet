// The rules that an owner follows: it takes writes, plans merges, sees that their parts get done
// and installs the results.
part owner_terms

import ./events { OwnerEvent, Planned, Unwanted }
import ./jobs { Job }
import ./merges { KeyRange, Order, Piece }
import ./messages { HelperId, Message, OwnerId, Report, Tick, Ticket, heartbeat_ticks }
import ./parts { Lease, Part, Worker }
import ./runs { Entry, Key, Sequence }
import ./tables { File, Table }
import ./work { Work }
import ./plans { PauseFiles, Plan }

pub const memory_entries = 256
const file_entries = 256

const writes_per_tick = 8
const writes_per_tick_while_merging = 3

// A helper is replaced after this long a silence, and its offer of help lapses sooner.
const lease_ticks = 4 * heartbeat_ticks
const offer_ticks = 2 * heartbeat_ticks

// The owner does a part itself if no helper is idle this long after the merge was planned, or if
// the part has lost this many helpers.
const patience_ticks = 150
const max_helpers_lost = 3

// Being turned down is quick and common, but without a limit it could go on for ever.
const max_helpers_asked = 50

// So could planning a merge again each time that it's overdue, since its parts start afresh.
const max_overdue_tries = 3

// Whether a part that has overrun is also given to another worker.
pub type Backups =
  | off
  | after(grace_ticks: u32)  // It is, once it has overrun by more than this.

// The owner counts these itself, since no event tells a watcher that a backup has won.
pub data BackupCounts {
  given: Int = 0,
  won: Int = 0,  // Those whose answer was kept.
}

pub data Outbox { messages: List<Message> = [], events: List<OwnerEvent> = [] }

pub type Owner {
  pub readonly id: OwnerId,
  pub readonly db: Table = Table(),
  pub readonly paused_since: Tick? = none,
  pub readonly own_work: Work? = none,
  pub readonly jobs: List<Job> = [],
  pub readonly backup_counts: BackupCounts = BackupCounts {},
  has_helpers: Bool,
  backups: Backups,
  pause_files: PauseFiles,              // Writers are paused while level 0 has this many files.
  offers: Map<HelperId, Tick> = Map(),  // When each idle helper last said so.
  merges_planned: Int = 0,
  outbox: Outbox = Outbox {},  // What it has sent and reported since this was last taken.
}
  // No two merges have the same number.
  claim every job in @jobs { job.id <= @merges_planned }
  claim every i in 0..@jobs.size, j in 0..i { @jobs[j].id < @jobs[i].id }

  // Every merge's parts make up the whole of it.
  claim every job in @jobs { merges.divides_all_keys(job.parts.map(part => part.range)) }

  // No merge adds to level 0.
  claim every job in @jobs { job.output_level > 0 }

  // Without backups, no part ever has two workers, so nobody loses a race or is stopped.
  claim if @backups is :off {
    every job in @jobs, part in job.parts { part.leases.size <= 1 }
  }

  // A merge is outdated only once one of its inputs is gone for good.
  claim every job in @jobs {
    every input in job.inputs { @db.has_issued(input) }
  }
  claim every job in @jobs {
    if job.standing is :outdated {
      any input in job.inputs { @db.has_retired(input) }
    }
  }

  // A helper that's reported as lost really has been given up.
  claim every event in @outbox.events {
    if event is :helper_lost(ticket, _) { @has_ended(ticket) }
  }

  // Writers are paused just while level 0 is at the limit, and it never goes over.
  claim every method { @pause_files == old @pause_files }
  claim every method {
    if (old self).is_paused_just_if_crowded() { @is_paused_just_if_crowded() }
  }

  // Whatever the limit, they're never left paused with no merge to wait for.
  claim every method except [update_pause] {
    if (old self).is_paused_just_if_crowded() and (old self).is_merging_if_paused() {
      @is_merging_if_paused()
    }
  }

  // It never goes on working at a part that it has lost, or one of an abandoned merge.
  claim every method except [receive] {
    if (old self).wants_own_work() { @wants_own_work() }
  }

  // A ticket names the same work and the same worker for good, and once it ends it stays ended.
  claim every method {
    every merge: Int, plan: Plan {
      if (old self).keeps_to(merge, plan) { @keeps_to(merge, plan) }
    }
  }

  claim every method {
    every ticket: Ticket, worker: Worker {
      if (old self).is_closed_to_others(ticket, worker) { @is_closed_to_others(ticket, worker) }
    }
  }

  claim every method {
    every ticket: Ticket {
      if (old self).has_given_out(ticket) { @has_given_out(ticket) }
    }
  }

  claim every method {
    every ticket: Ticket {
      if (old self).has_ended(ticket) { @has_ended(ticket) }
    }
  }

  // An answer that has been accepted is kept for as long as its merge lasts.
  claim every method {
    every ticket: Ticket, piece: Piece {
      if (old self).has_kept(ticket, piece) { @has_kept(ticket, piece) }
    }
  }

  // Until its last answer comes in, a merge is given up only if one of its inputs has been
  // replaced.
  claim every method except [receive, tick, take_answer] {
    every merge: Int, inputs: List<File> {
      if (old self).sees_through(merge, inputs) { @sees_through(merge, inputs) }
    }
  }

  // The other methods send nothing and leave its own work alone. So a write may plan merges but
  // can't give out their parts, and the exceptions say for themselves what they send.
  claim every method except [
    receive,
    tick,
    take_answer,
    run_round,
    start_attempt,
    abandon_outdated_merges,
    take_outbox,
  ] {
    @outbox.messages == old @outbox.messages and @own_work == old @own_work
  }

  // Only a customer's own request changes what any reader is told.
  claim every method except [write, open_snapshot, close_snapshot] {
    tables.same_answers(old @db, @db)
  }

  // The files change only by a flush, or when the last answer to a merge comes in.
  claim every method except [
    write,
    open_snapshot,
    close_snapshot,
    receive,
    tick,
    take_answer,
    finish,
  ] { @db == old @db }

  // Customers never spoil a merge that's under way, however much they write.
  claim every method except [receive, tick, take_answer, finish] {
    tables.spoils_no_merge(old @db, @db)
  }

pub fn Owner.new(
  id: OwnerId,
  has_helpers: Bool,
  backups: Backups,
  pause_files: PauseFiles,
) -> Owner {
  claim every key: Key, as_of: Sequence { result.db.get(key, as_of) is none }
  claim result.pause_files == pause_files and result.is_merging_if_paused()
  claim result.is_paused_just_if_crowded() and result.wants_own_work()

  Owner { id, has_helpers, backups, pause_files }
}

pub fn Owner.is_settled(self) -> Bool { @jobs.is_empty() and @own_work is none }

pub fn Owner.backlog(self) -> Int { plans.backlog(@db.files, @pause_files) }

// Returns the messages and events since the last call.
pub fn Owner.take_outbox(edit self) -> Outbox {
  claim result == old @outbox and identical(self, Owner { ..old self, outbox: Outbox {} })

  replace(edit @outbox, Outbox {})
}

// How many writes it has time for in one tick.
pub fn Owner.write_capacity(self) -> Int {
  if @own_work is none { writes_per_tick } else { writes_per_tick_while_merging }
}

// Sets a key's value, or deletes the key if the value is none.
pub fn Owner.write(edit self, key: Key, value: Int?, now: Tick) {
  require @paused_since is none

  // A current reader finds the new value, and nothing else changes for anyone.
  claim @db.get(key, @db.latest) == value
  claim every other: Key {
    if other != key {
      @db.get(other, @db.latest) == (old @db).get(other, old @db.latest)
    }
  }

  claim @db.snapshots == old @db.snapshots
  claim every any_key: Key, snapshot: Sequence {
    if @db.snapshots.has(snapshot) {
      @db.get(any_key, snapshot) == (old @db).get(any_key, snapshot)
    }
  }

  // It may add one file to level 0.
  claim tables.is_at_most_flushed(old @db.files, @db.files)

  @db.write(key, value)
  if @db.memory.size < memory_entries { return }
  @db.flush()
  @update_pause(now)
  @plan_merges(now)
}

// The snapshot starts out with a current reader's answers.
pub fn Owner.open_snapshot(edit self) -> Sequence {
  claim result == @db.latest and @db.snapshots == old @db.snapshots + [result]
  claim tables.same_contents(old @db, @db)

  @db.open_snapshot()
}

// Every other reader's snapshot stays open, even if it has the same number.
pub fn Owner.close_snapshot(edit self, snapshot: Sequence) {
  claim tables.same_contents(old @db, @db)
  claim every other: Sequence {
    @db.snapshots.count_of(other)
      == (old @db.snapshots).count_of(other) - if other == snapshot { 1 } else { 0 }
  }

  @db.close_snapshot(snapshot)
}

pub fn Owner.receive(edit self, helper: HelperId, report: Report, now: Tick) {
  // Only `tick` gives out parts. An answer that's kept stops the others who have its part.
  claim if report is :done(ticket, _) {
    (old self).stops_just_losers(ticket, old @outbox.messages, @outbox.messages)
      and @own_work == (old self).own_work_after(ticket)
  } else {
    @outbox.messages == old @outbox.messages and @own_work == old @own_work
  }

  // Its own work is still wanted, unless a helper has refused a ticket that was never sent out.
  claim if (old self).wants_own_work() and not @wants_own_work() {
    report is :busy(ticket) and @own_work?.ticket == ticket
  }

  // The table changes only if this is the last answer to a merge that fits, and then it does.
  claim if report is :done(ticket, piece) {
    (old self).leads_to(ticket, piece, @db)
  } else {
    @db == old @db
  }

  // An answer is used just if it's from the attempt that has its part now.
  claim if report is :done(ticket, piece) and (old self).is_waiting_for(ticket) {
    @has_kept(ticket, piece)
  }

  claim if report is :done(ticket, _) and not (old self).is_waiting_for(ticket) {
    @is_same_but_for_events(old self)
  }

  // An answer that's kept ends its rivals' attempts, so a loser's answer is never used.
  claim if report is :done(ticket, _) { @has_ended_losers(old self, ticket) }

  match report {
    :idle => @offers[helper] = now
    :busy(ticket) => {
      _ = @offers.swap_remove(helper)
      if edit jobs.part_for(edit @jobs, ticket) is some(part) { part.take_back(ticket.attempt) }
    }
    :working(ticket) => {
      _ = @offers.swap_remove(helper)
      if edit jobs.part_for(edit @jobs, ticket) is some(part) { part.renew(ticket.attempt, now) }
    }
    :done(ticket, piece) => @take_answer(:helper(helper), ticket, piece, now)
  }
}

pub fn Owner.tick(edit self, now: Tick) {
  // The owner's own result is treated like any helper's, and time alone changes no file.
  claim if old @own_work is some(work) and work.ticks_left <= 1 {
    any piece: Piece {
      piece.follows(work.order)
        and (old self).leads_to(work.ticket, piece, @db)
        and if (old self).is_waiting_for(work.ticket) { @has_kept(work.ticket, piece) }
    }
  } else {
    @db == old @db
  }

  // Each order is for the part that its ticket names, and no ticket is given out again.
  claim gave_out_only_new_orders(old self, self)

  // The only stops are for the helpers that its own result has beaten.
  claim if old @own_work is some(work) and work.ticks_left <= 1 {
    (old self).stops_just_losers(work.ticket, stops(old @outbox.messages), stops(@outbox.messages))
      and @has_ended_losers(old self, work.ticket)
  } else {
    stops(@outbox.messages) == stops(old @outbox.messages)
  }

  if edit @own_work is some(work) and work.advance() is some(piece) {
    ticket = work.ticket
    @own_work = none
    @take_answer(:owner, ticket, piece, now)
  }

  @offers.retain((_, heard) => now - heard <= offer_ticks)
  @replace_silent_helpers(now)
  @release_overdue_merges(now)
  @abandon_outdated_merges()
  @run_round(:first_workers, now)
  if @backups is :after(grace_ticks) { @run_round(:backups(grace_ticks), now) }
}

fn Owner.update_pause(edit self, now: Tick) {
  is_crowded = @db.files.count(file => file.level == 0) >= @pause_files
  if @paused_since is some(since) {
    if is_crowded { return }
    @paused_since = none
    @outbox.events.push(:resumed(now - since))
  } else if is_crowded {
    @paused_since = now
    @outbox.events.push(:paused(@pause_files))
  }
}

fn Owner.plan_merges(edit self, now: Tick) {
  claim if @is_paused_just_if_crowded() { @is_merging_if_paused() }

  while plans.choose(@db.files, @reserved_files(), @pause_files) is some(plan) {
    @merges_planned += 1
    @outbox.events.push(:planned(Planned {
      merge: @merges_planned,
      input_ids: plan.inputs.map(file => file.id),
      output_level: plan.output_level,
      part_count: plan.ranges.size,
    }))

    @jobs.push(Job(@merges_planned, plan, now))
  }
}

fn Owner.reserved_files(self) -> Set<Int> {
  claim result.is_empty() or any job in @jobs { job.standing is :reserving }

  var reserved = Set<Int>()
  for job in @jobs {
    if job.standing is :reserving { reserved.extend(job.inputs.map(file => file.id)) }
  }

  reserved
}

fn Owner.replace_silent_helpers(edit self, now: Tick) {
  for at in 0..@jobs.size {
    for number in 0..@jobs[at].parts.size { @take_from_silent(at, number, now) }
  }
}

fn Owner.take_from_silent(edit self, at: Size, number: Size, now: Tick) {
  edit job = @jobs[at]
  for lease in job.parts[number].give_up_on_silent(now - lease_ticks) {
    :helper(helper) = lease.worker else continue
    ticket = Ticket { merge: job.id, part: number, attempt: lease.attempt }
    @outbox.events.push(:helper_lost(ticket, helper))
  }
}

fn Owner.release_overdue_merges(edit self, now: Tick) {
  var released_any = false
  for edit job in @jobs {
    if job.standing is :reserving and job.has_stuck_helper(now) {
      job.standing = :overdue
      @outbox.events.push(:overdue(job.id))
      released_any = true
    }
  }

  if released_any { @plan_merges(now) }
}

fn Owner.abandon_outdated_merges(edit self) {
  claim @outbox.messages == old @outbox.messages
    and (@own_work is none or @own_work == old @own_work)

  while @jobs.find_where(job => job.should_be_abandoned()) is some(at) {
    id = @jobs.remove(at).id
    if @own_work?.ticket.merge == id { @own_work = none }
    @outbox.events.push(:abandoned(id))
  }
}

// Each tick has a round for the parts that nobody has. If backups are on, a round for the late
// parts follows, so that a backup never takes a helper from a part that has no worker at all.
type Round = first_workers | backups(grace_ticks: u32)

// Goes through every part, oldest merge first, and starts an attempt at each one for which this
// round can find a worker.
fn Owner.run_round(edit self, round: Round, now: Tick) {
  proved require round is :first_workers or @backups is not :off
  claim gave_out_only_new_orders(old self, self)
  claim stops(@outbox.messages) == stops(old @outbox.messages)
  claim keeps_orders(old self, self)

  for at in 0..@jobs.size {
    for number in 0..@jobs[at].parts.size {
      choice = match round {
        :first_workers => @choose_first_worker(@jobs[at], @jobs[at].parts[number], now)
        :backups(grace) => @choose_backup(@jobs[at], @jobs[at].parts[number], grace, now)
      }

      worker = choice else continue
      spec before = self
      @start_attempt(at, number, worker, now)
      proof orders_add_up(old self, before, self)
    }
  }
}

// Gives one part to one worker, under a new ticket.
fn Owner.start_attempt(edit self, at: Size, number: Size, worker: Worker, now: Tick) {
  proved require at < @jobs.size and number < @jobs[at].parts.size
  proved require @jobs[at].parts[number].has_room() and not @jobs[at].parts[number].is_with(worker)
  proved require @backups is not :off or @jobs[at].parts[number].is_waiting()
  claim gave_out_only_new_orders(old self, self)
  claim stops(@outbox.messages) == stops(old @outbox.messages)
  claim keeps_orders(old self, self)

  edit job = @jobs[at]
  is_backup = not job.parts[number].is_waiting()
  ticket = Ticket { merge: job.id, part: number, attempt: job.parts[number].assign(worker, now) }
  order = order_for(@db, job.inputs, job.parts[number].range)
  if is_backup {
    @backup_counts.given += 1
    @outbox.events.push(:backed_up(ticket, worker))
  } else {
    @outbox.events.push(:assigned(ticket, worker))
  }

  match worker {
    :owner => @own_work = Work(ticket, order)
    :helper(helper) => {
      _ = @offers.swap_remove(helper)
      @outbox.messages.push(:to_helper(helper, @id, :order(ticket, order)))
    }
  }
}

// Merging takes time from customers, so the owner is the last resort. But once they're paused it
// has nothing better to do.
fn Owner.choose_first_worker(self, job: Job, part: Part, now: Tick) -> Worker? {
  claim if result is not none { part.is_waiting() }

  if not part.is_waiting() { return none }
  helpers_may_try = @may_ask_helpers(job, part)
  if helpers_may_try and @idle_helper_for(part) is some(helper) { return :helper(helper) }

  can_wait = helpers_may_try and @paused_since is none and now - job.planned_at < patience_ticks
  if can_wait or @own_work is not none { none } else { :owner }
}

// A late part's helpers may yet answer, so the owner only joins them if its writers are paused.
fn Owner.choose_backup(self, job: Job, part: Part, grace_ticks: u32, now: Tick) -> Worker? {
  claim if result is some(worker) { part.has_room() and not part.is_with(worker) }

  if job.standing is :outdated or not part.has_room() or not part.is_late(grace_ticks, now) {
    return none
  }

  if @may_ask_helpers(job, part) and @idle_helper_for(part) is some(helper) {
    return :helper(helper)
  }

  if @paused_since is not none and @own_work is none { :owner } else { none }
}

fn Owner.may_ask_helpers(self, job: Job, part: Part) -> Bool {
  @has_helpers
    and part.helpers_lost < max_helpers_lost
    and part.attempts < max_helpers_asked
    and @jobs.count(earlier => job.stands_in_for(earlier)) < max_overdue_tries
}

// The newest offer is the likeliest to be still open. A helper that has the part may have made one
// too, if its order was slow or lost.
fn Owner.idle_helper_for(self, part: Part) -> HelperId? {
  offers = @offers.entry_list().filter(offer => not part.is_with(:helper(offer.key)))
  offers.max_by(offer => offer.value)?.key
}

fn order_for(db: Table, inputs: [File], range: KeyRange) -> Order {
  claim result.inputs == inputs and result.range == range

  // The order leaves out nothing that the table will ask about on return.
  claim every piece: Piece {
    if db.has_all(inputs) and piece.follows(result) { db.suits(piece) }
  }

  nearby = plans.overlapping(db.files, inputs).filter(file => {
    range.meets(file.run.summary) and not inputs.any(input => input.id == file.id)
  })

  // Any other file that covers one of this part's keys is among them.
  prove every file in db.files, entry: Entry {
    if tables.in_files(inputs, entry)
        and range.has(entry.key)
        and file.run.summary.covers(entry.key) {
      nearby.has(file) or inputs.any(input => input.id == file.id)
    }
  }

  Order {
    inputs,
    range,
    snapshots: db.snapshots,
    other_files: nearby.map(file => file.run.summary),
    file_size: file_entries,
  }
}

fn Owner.take_answer(edit self, worker: Worker, ticket: Ticket, piece: Piece, now: Tick) {
  claim (old self).stops_just_losers(ticket, old @outbox.messages, @outbox.messages)
  claim @own_work == (old self).own_work_after(ticket) and @has_ended_losers(old self, ticket)
  claim if (old self).is_waiting_for(ticket) {
    @has_kept(ticket, piece)
  } else {
    @is_same_but_for_events(old self)
  }

  claim (old self).leads_to(ticket, piece, @db)

  at = @jobs.find_where(job => job.id == ticket.merge) else {
    @outbox.events.push(:answer_rejected(ticket, worker, :merge_is_over))
    return
  }

  edit part = @jobs[at].parts[ticket.part]
  rivals = part.leases.filter(lease => lease.attempt != ticket.attempt)
  if not part.accept(ticket.attempt, piece) {
    is_repeat = part.answer?.lease.attempt == ticket.attempt
    why: Unwanted = if is_repeat { :repeated } else { :replaced }
    @outbox.events.push(:answer_rejected(ticket, worker, why))
    return
  }

  if part.answer?.lease.is_backup == true { @backup_counts.won += 1 }
  if @own_work is some(work) and work.ticket.is_for_same_part(ticket) { @own_work = none }
  send_stops(@id, ticket, rivals, edit @outbox.messages)
  if @jobs[at].is_finished() { @finish(@jobs.remove(at), now) }
}

fn send_stops(owner: OwnerId, winner: Ticket, losers: [Lease], edit sent: List<Message>) {
  claim every message: Message {
    sent.has(message)
      == ((old sent).has(message)
        or (message is :to_helper(helper, from, :stop(loser))
          and from == owner
          and loser.is_for_same_part(winner)
          and any lease in losers {
            lease.attempt == loser.attempt and lease.worker == :helper(helper)
          }))
  }

  for lease in losers {
    :helper(helper) = lease.worker else continue
    sent.push(:to_helper(helper, owner, :stop(Ticket { ..winner, attempt: lease.attempt })))
  }
}

fn Owner.finish(edit self, job: Job, now: Tick) {
  proved require job.output_level > 0
  claim if (old self).is_paused_just_if_crowded() { @is_merging_if_paused() }
  claim is_judged(old @db, @db, job.inputs, job.pieces(), job.output_level)

  event: OwnerEvent = {
    @db.install(job.inputs, job.pieces(), job.output_level)
    OwnerEvent.installed(job.outcome())
  } catch misfit {
    OwnerEvent.merge_rejected(job.id, misfit)
  }

  @outbox.events.push(event)
  for edit other in @jobs {
    if not @db.has_all(other.inputs) { other.standing = :outdated }
  }

  @update_pause(now)
  @plan_merges(now)
}
