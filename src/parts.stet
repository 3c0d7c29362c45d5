// An owner's record of one part of a merge: who has it now, and whose answer may be used.
import ./merges { KeyRange, Piece }
import ./messages { HelperId, Tick }

pub type Worker = owner | helper(HelperId)

pub data Lease { worker: Worker, started: Tick, last_heard: Tick }

pub type State = waiting | leased(Lease) | done(Worker, Piece)

// Attempts are numbered from 1, and only the latest can be live.
pub type Part {
  pub readonly range: KeyRange,
  pub readonly state: State = :waiting,
  pub readonly attempts: Size = 0,
  pub readonly helpers_lost: Size = 0,
}
  // An attempt that has ended never comes back, whatever happens to the part.
  claim every method {
    every attempt: Size {
      if (old self).has_ended(attempt) { @has_ended(attempt) }
    }
  }

  // An attempt never passes from one worker to another.
  claim every method {
    every attempt: Size, worker: Worker {
      if (old self).is_closed_to_others(attempt, worker) { @is_closed_to_others(attempt, worker) }
    }
  }

pub fn Part.new(range: KeyRange) -> Part { Part { range } }

pub fn Part.is_live(self, attempt: Size) -> Bool { @state is :leased(_) and attempt == @attempts }

pub spec fn Part.has_ended(self, attempt: Size) -> Bool {
  attempt <= @attempts and not @is_live(attempt)
}

pub spec fn Part.is_closed_to_others(self, attempt: Size, worker: Worker) -> Bool {
  @has_ended(attempt)
    or (attempt == @attempts and @state is :leased(lease) and lease.worker == worker)
}

// Returns the number of the new attempt.
pub fn Part.assign(edit self, worker: Worker, now: Tick) -> Size {
  require @state is :waiting
  claim @is_live(result)

  @state = :leased(Lease { worker, started: now, last_heard: now })
  @attempts += 1
  @attempts
}

pub fn Part.renew(edit self, attempt: Size, now: Tick) {
  if attempt == @attempts and edit @state is :leased(lease) { lease.last_heard = now }
}

// Takes the part back from a helper that turned out to be busy.
pub fn Part.take_back(edit self, attempt: Size) {
  if @is_live(attempt) { @state = :waiting }
}

// Gives up on the helper that has the part.
pub fn Part.give_up(edit self) {
  require @state is :leased(_)
  claim @has_ended(old @attempts)

  @state = :waiting
  @helpers_lost += 1
}

// Keeps the answer and returns true, if it's from the live attempt.
pub fn Part.accept(edit self, attempt: Size, piece: Piece) -> Bool {
  claim result == (old self).is_live(attempt)
  claim if result { @state is :done(_, kept) and kept == piece } else { identical(self, old self) }
  claim if (old self).has_ended(attempt) { not result }

  :leased(lease) = @state else return false
  if attempt != @attempts { return false }
  @state = :done(lease.worker, piece)
  true
}
