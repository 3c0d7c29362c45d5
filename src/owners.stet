// The rules that an owner follows: it takes writes, plans merges, sees that their parts get done
// and installs the results.
import ./events { OwnerEvent, Planned }
import ./jobs { Job }
import ./merges { KeyRange, Order, Piece }
import ./messages { OwnerId, Tick, Ticket }
import ./runs { Key, Sequence }
import ./tables { File, Table }
import ./work { Work }
import ./plans

pub const memory_entries = 256
const file_entries = 256

// Writers are paused while level 0 has this many files.
pub const level_0_pause_files = 8

const writes_per_tick = 8
const writes_per_tick_while_merging = 3

pub data Outbox { events: List<OwnerEvent> = [] }

pub type Owner {
  pub readonly id: OwnerId,
  pub readonly db: Table = Table(),
  pub readonly paused_since: Tick? = none,
  pub readonly own_work: Work? = none,
  jobs: List<Job> = [],
  merges_planned: Int = 0,
}

pub fn Owner.new(id: OwnerId) -> Owner { Owner { id } }

pub fn Owner.is_settled(self) -> Bool { @jobs.is_empty() and @own_work is none }

// How many writes it has time for in one tick.
pub fn Owner.write_capacity(self) -> Int {
  if @own_work is none { writes_per_tick } else { writes_per_tick_while_merging }
}

// Sets a key's value, or deletes the key if the value is none.
pub fn Owner.write(edit self, key: Key, value: Int?, now: Tick, edit outbox: Outbox) {
  require @paused_since is none

  @db.write(key, value)
  if @db.memory.size < memory_entries { return }
  @db.flush()
  @update_pause(now, edit outbox)
  @plan_merges(now, edit outbox)
}

pub fn Owner.open_snapshot(edit self) -> Sequence { @db.open_snapshot() }

pub fn Owner.close_snapshot(edit self, snapshot: Sequence) { @db.close_snapshot(snapshot) }

pub fn Owner.tick(edit self, now: Tick, edit outbox: Outbox) {
  claim tables.same_answers(old @db, @db)

  if edit @own_work is some(work) and work.advance() is some(piece) {
    ticket = work.ticket
    @own_work = none
    @take_answer(ticket, piece, now, edit outbox)
  }

  @hand_out_parts(now, edit outbox)
}

fn Owner.update_pause(edit self, now: Tick, edit outbox: Outbox) {
  is_crowded = @db.files.count(file => file.level == 0) >= level_0_pause_files
  if @paused_since is some(since) {
    if is_crowded { return }
    @paused_since = none
    outbox.events.push(:resumed(now - since))
  } else if is_crowded {
    @paused_since = now
    outbox.events.push(:paused)
  }
}

fn Owner.plan_merges(edit self, now: Tick, edit outbox: Outbox) {
  while plans.choose(@db.files, @reserved_files()) is some(plan) {
    @merges_planned += 1
    outbox.events.push(:planned(Planned {
      merge: @merges_planned,
      input_ids: plan.inputs.map(file => file.id),
      output_level: plan.output_level,
      part_count: plan.ranges.size,
    }))

    @jobs.push(Job(@merges_planned, plan, now))
  }
}

fn Owner.reserved_files(self) -> Set<Int> {
  Set.of(@jobs.flat_map(job => job.inputs.map(file => file.id)))
}

// The oldest merge goes first.
fn Owner.hand_out_parts(edit self, now: Tick, edit outbox: Outbox) {
  for edit job in @jobs {
    for number, edit part in job.parts {
      if part.state is not :waiting or @own_work is not none { continue }
      ticket = Ticket { merge: job.id, part: number, attempt: part.assign(:owner, now) }
      @own_work = Work(ticket, order_for(@db, job.inputs, part.range))
      outbox.events.push(:assigned(ticket, :owner))
    }
  }
}

fn order_for(db: Table, inputs: [File], range: KeyRange) -> Order {
  nearby =
    plans.overlapping(db.files, inputs).filter(file => not inputs.any(input => input.id == file.id))
  Order {
    inputs,
    range,
    snapshots: db.snapshots,
    other_files: nearby.map(file => file.run.summary),
    file_size: file_entries,
  }
}

fn Owner.take_answer(edit self, ticket: Ticket, piece: Piece, now: Tick, edit outbox: Outbox) {
  claim tables.same_answers(old @db, @db)

  at = @jobs.find_where(job => job.id == ticket.merge) else return
  if @jobs[at].parts[ticket.part].accept(ticket.attempt, piece) and @jobs[at].is_finished() {
    @finish(@jobs.remove(at), now, edit outbox)
  }
}

fn Owner.finish(edit self, job: Job, now: Tick, edit outbox: Outbox) {
  claim tables.same_answers(old @db, @db)

  event: OwnerEvent = {
    @db.install(job.inputs, job.pieces(), job.output_level)
    OwnerEvent.installed(job.outcome())
  } catch misfit {
    OwnerEvent.merge_rejected(job.id, misfit)
  }

  outbox.events.push(event)
  @update_pause(now, edit outbox)
  @plan_merges(now, edit outbox)
}
