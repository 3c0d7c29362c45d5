// Handing out parts. Who gets each one is chosen in workers.stet, or for a backup in backups.stet.
part of owners

const file_entries = 256

// Each tick has a round for the parts that nobody has. If backups are on, a round for the late
// parts follows, so that a backup never takes a helper from a part that has no worker at all.
type Round = first_workers | backups(grace_ticks: u32)

// Goes through every part, oldest merge first, and starts an attempt at each one for which this
// round can find a worker.
fn Owner.run_round(edit self, round: Round, now: Tick) {
  proved require round is :first_workers or @backups is not :off
  claim gave_out_only_new_orders(old self, self)
  claim stops(@outbox.messages) == stops(old @outbox.messages)
  claim keeps_orders(old self, self)

  for at in 0..@jobs.size {
    for number in 0..@jobs[at].parts.size {
      choice = match round {
        :first_workers => @choose_first_worker(@jobs[at], @jobs[at].parts[number], now)
        :backups(grace) => @choose_backup(@jobs[at], @jobs[at].parts[number], grace, now)
      }

      worker = choice else continue
      spec before = self
      @start_attempt(at, number, worker, now)
      proof orders_add_up(old self, before, self)
    }
  }
}

// Gives one part to one worker, under a new ticket.
fn Owner.start_attempt(edit self, at: Size, number: Size, worker: Worker, now: Tick) {
  proved require at < @jobs.size and number < @jobs[at].parts.size
  proved require @jobs[at].parts[number].has_room() and not @jobs[at].parts[number].is_with(worker)
  proved require @backups is not :off or @jobs[at].parts[number].is_waiting()
  claim gave_out_only_new_orders(old self, self)
  claim stops(@outbox.messages) == stops(old @outbox.messages)
  claim keeps_orders(old self, self)

  edit job = @jobs[at]
  is_backup = not job.parts[number].is_waiting()
  ticket = Ticket { merge: job.id, part: number, attempt: job.parts[number].assign(worker, now) }
  order = order_for(@db, job.inputs, job.parts[number].range)
  if is_backup {
    @backup_counts.given += 1
    @outbox.events.push(:backed_up(ticket, worker))
  } else {
    @outbox.events.push(:assigned(ticket, worker))
  }

  match worker {
    :owner => @own_work = Work(ticket, order)
    :helper(helper) => {
      _ = @offers.swap_remove(helper)
      @outbox.messages.push(:to_helper(helper, @id, :order(ticket, order)))
    }
  }
}

fn order_for(db: Table, inputs: [File], range: KeyRange) -> Order {
  claim result.inputs == inputs and result.range == range

  // The order leaves out nothing that the table will ask about on return.
  claim every piece: Piece {
    if db.has_all(inputs) and piece.follows(result) { db.suits(piece) }
  }

  nearby = plans.overlapping(db.files, inputs).filter(file => {
    range.meets(file.run.summary) and not inputs.any(input => input.id == file.id)
  })

  // Any other file that covers one of this part's keys is among them.
  prove every file in db.files, entry: Entry {
    if tables.in_files(inputs, entry)
        and range.has(entry.key)
        and file.run.summary.covers(entry.key) {
      nearby.has(file) or inputs.any(input => input.id == file.id)
    }
  }

  Order {
    inputs,
    range,
    snapshots: db.snapshots,
    other_files: nearby.map(file => file.run.summary),
    file_size: file_entries,
  }
}
