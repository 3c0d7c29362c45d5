// An owner's record of one part of a merge: who has it now, and whose answer may be used.
import ./merges { KeyRange, Piece }
import ./messages { HelperId, Tick }

const max_workers = 3

pub type Worker = owner | helper(HelperId)

// One worker's attempt at a part. Attempts are numbered from 1.
pub data Lease { attempt: Size, worker: Worker, is_backup: Bool, started: Tick, last_heard: Tick }

pub data Answer { lease: Lease, piece: Piece }

pub type Part {
  pub readonly range: KeyRange,
  pub readonly merge_ticks: Int,          // How long it takes a worker that has no trouble.
  pub readonly leases: List<Lease> = [],  // The live attempts, oldest first.
  pub readonly answer: Answer? = none,
  pub readonly attempts: Size = 0,
  pub readonly helpers_lost: Size = 0,
}
  // At most three workers have a part at once, and none has it twice.
  claim @leases.size <= 3
  claim every lease in @leases { lease.attempt <= @attempts }
  claim every i in 0..@leases.size, j in 0..i {
    @leases[j].attempt < @leases[i].attempt and @leases[j].worker != @leases[i].worker
  }

  // The answer that's kept ends every attempt, and no other answer ever takes its place.
  claim if @answer is not none { @leases.is_empty() }
  claim every method {
    if old @answer is not none { @answer == old @answer }
  }

  // An attempt that has ended never comes back, whatever happens to the part.
  claim every method {
    every attempt: Size {
      if (old self).has_ended(attempt) { @has_ended(attempt) }
    }
  }

  // An attempt never passes from one worker to another.
  claim every method {
    every attempt: Size, worker: Worker {
      if (old self).is_closed_to_others(attempt, worker) { @is_closed_to_others(attempt, worker) }
    }
  }

pub fn Part.new(range: KeyRange, merge_ticks: Int) -> Part { Part { range, merge_ticks } }

pub fn Part.is_waiting(self) -> Bool { @answer is none and @leases.is_empty() }

pub fn Part.has_room(self) -> Bool { @answer is none and @leases.size < max_workers }

pub fn Part.is_with(self, worker: Worker) -> Bool { @leases.any(lease => lease.worker == worker) }

// Whether only helpers have it, and each has overrun by more than the grace period.
pub fn Part.is_late(self, grace_ticks: u32, now: Tick) -> Bool {
  not @leases.is_empty() and @leases.all(lease => {
    lease.worker is :helper(_) and now - lease.started > grace_ticks + @merge_ticks
  })
}

pub spec fn Part.is_live(self, attempt: Size) -> Bool {
  any lease in @leases { lease.attempt == attempt }
}

pub spec fn Part.has_ended(self, attempt: Size) -> Bool {
  attempt <= @attempts and not @is_live(attempt)
}

pub spec fn Part.is_closed_to_others(self, attempt: Size, worker: Worker) -> Bool {
  attempt <= @attempts and every lease in @leases {
    if lease.attempt == attempt { lease.worker == worker }
  }
}

// Returns the number of the new attempt. Any others carry on.
pub fn Part.assign(edit self, worker: Worker, now: Tick) -> Size {
  proved require @has_room() and not @is_with(worker)
  claim @is_live(result)

  is_backup = not @is_waiting()
  @attempts += 1
  @leases.push(Lease { attempt: @attempts, worker, is_backup, started: now, last_heard: now })
  @attempts
}

pub fn Part.renew(edit self, attempt: Size, now: Tick) {
  if edit @leases.first_where(lease => lease.attempt == attempt) is some(lease) {
    lease.last_heard = now
  }
}

// Takes the part back from a helper that turned out to be busy.
pub fn Part.take_back(edit self, attempt: Size) {
  @leases.retain(lease => lease.attempt != attempt)
}

// Gives up on each helper that hasn't been heard from since that tick, and returns their leases.
pub fn Part.give_up_on_silent(edit self, since: Tick) -> List<Lease> {
  claim every lease in result { @has_ended(lease.attempt) }
  claim every lease in old @leases {
    if lease.worker is :owner { @leases.has(lease) }
  }

  silent = @leases.filter(lease => lease.has_lapsed(since))
  @leases.retain(lease => not lease.has_lapsed(since))
  @helpers_lost += silent.size
  silent
}

fn Lease.has_lapsed(self, since: Tick) -> Bool { @worker is :helper(_) and @last_heard < since }

// Keeps the answer and returns true, if it's from a live attempt. That ends the others too.
pub fn Part.accept(edit self, attempt: Size, piece: Piece) -> Bool {
  claim result == (old self).is_live(attempt)
  claim if result { @answer?.piece == piece } else { identical(self, old self) }
  claim if (old self).has_ended(attempt) { not result }

  winner = @leases.first_where(lease => lease.attempt == attempt) else return false
  @answer = Answer { lease: winner, piece }
  @leases.clear()
  true
}
