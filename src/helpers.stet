// The rules that a helper follows. It serves every owner, one part at a time, and keeps nothing
// between parts, so a crashed one simply starts again as a new one.
import ./merges { Order }
import ./messages { HelperId, Message, OwnerId, Tick, Ticket, heartbeat_ticks }
import ./work { Work }

pub data Task { owner: OwnerId, work: Work }

pub type Helper {
  pub readonly id: HelperId,
  pub readonly task: Task? = none,
  owner_count: Size,
  next_heartbeat: Tick = 0,
}

pub fn Helper.new(id: HelperId, owner_count: Size) -> Helper { Helper { id, owner_count } }

// Several owners may answer the same offer. The first gets the helper, and the rest are told so.
pub fn Helper.receive(
  edit self,
  owner: OwnerId,
  ticket: Ticket,
  order: Order,
  edit outbox: List<Message>,
) {
  if @task is none {
    @task = Task { owner, work: Work(ticket, order) }
  } else if not @is_working_on(owner, ticket) {
    outbox.push(:to_owner(owner, @id, :busy(ticket)))
  }
}

// Drops the part and returns true, if it's the very attempt that the stop was sent for. Each owner
// numbers its own tickets, so the ticket alone doesn't tell.
pub fn Helper.stop(edit self, owner: OwnerId, ticket: Ticket, now: Tick) -> Bool {
  claim result == (old @task is some(task) and task.owner == owner and task.work.ticket == ticket)
  claim if result { @task is none } else { identical(self, old self) }

  if not @is_working_on(owner, ticket) { return false }
  @become_idle(now)
  true
}

// Merges for one tick, and sends the result if it's ready.
pub fn Helper.work(edit self, now: Tick, edit outbox: List<Message>) {
  edit task = @task else return
  piece = task.work.advance() else return
  outbox.push(:to_owner(task.owner, @id, :done(task.work.ticket, piece)))
  @become_idle(now)
}

// When it's due, tells its owner that it's still working, or every owner that it's idle.
pub fn Helper.send_heartbeat(edit self, now: Tick, edit outbox: List<Message>) {
  if now < @next_heartbeat { return }
  @next_heartbeat = now + heartbeat_ticks

  if @task is some(task) {
    outbox.push(:to_owner(task.owner, @id, :working(task.work.ticket)))
  } else {
    for owner in 0..@owner_count { outbox.push(:to_owner(OwnerId(owner), @id, :idle)) }
  }
}

fn Helper.is_working_on(self, owner: OwnerId, ticket: Ticket) -> Bool {
  @task is some(task) and task.owner == owner and task.work.ticket == ticket
}

// It offers itself in this same tick.
fn Helper.become_idle(edit self, now: Tick) {
  @task = none
  @next_heartbeat = now
}
