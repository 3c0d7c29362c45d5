// The simulated machine that a helper runs on, and the ways that it goes wrong.
import random
import ./chances { Percent, happens }
import ./helpers { Helper }
import ./messages { HelperId, Message, OwnerId, Request, Tick }

pub type Fault =
  | crash   // It loses its part and its messages, and restarts later.
  | freeze  // It does nothing at all for a while, and then carries on where it was.
  | hang    // It doesn't merge or heed a stop for a while, but still answers and sends heartbeats.

// The chances of each kind of trouble, for each part that's taken on. Half of the stalls are
// freezes, and half are hangs.
pub data Risks { crashes: Percent, stalls: Percent }

const min_fault_ticks = 30
const max_fault_ticks = 400

pub data Trouble { fault: Fault, from: Tick, until: Tick }

pub data Delivery { owner: OwnerId, request: Request }

// How a helper's ticks were spent. Each is counted once.
pub data Time { merging: Int = 0, down: Int = 0, idle: Int = 0 }

pub type Machine {
  pub readonly time: Time = Time {},
  pub readonly helper: Helper,
  pub readonly trouble: Trouble? = none,  // It may not have begun yet.
  owner_count: Size,
  risks: Risks,
  rng: random.Rng,
  inbox: List<Delivery> = [],
}

pub fn Machine.new(id: HelperId, owner_count: Size, risks: Risks, rng: random.Rng) -> Machine {
  Machine { helper: Helper(id, owner_count), owner_count, risks, rng }
}

pub fn Machine.deliver(edit self, take delivery: Delivery) { @inbox.push(delivery) }

// Runs the helper for one tick, and returns any trouble that began in it.
pub fn Machine.tick(edit self, now: Tick, edit outbox: List<Message>) -> Trouble? {
  claim @time.merging + @time.down + @time.idle == old (@time.merging + @time.down + @time.idle) + 1

  if @trouble?.until == now { @trouble = none }
  @count_tick(now)

  match @fault_at(now) {
    none => {
      @helper.work(now, edit outbox)
      @communicate(now, edit outbox)
    }
    :hang => @communicate(now, edit outbox)
    :freeze => {}
    :crash => {
      @helper = Helper(@helper.id, @owner_count)
      @inbox.clear()
    }
  }

  if @trouble?.from == now { @trouble } else { none }
}

fn Machine.count_tick(edit self, now: Tick) {
  if @fault_at(now) is not none {
    @time.down += 1
  } else if @helper.task is not none {
    @time.merging += 1
  } else {
    @time.idle += 1
  }
}

fn Machine.fault_at(self, now: Tick) -> Fault? {
  trouble = try @trouble
  if trouble.from <= now { trouble.fault } else { none }
}

fn Machine.communicate(edit self, now: Tick, edit outbox: List<Message>) {
  is_hung = @fault_at(now) is :hang
  for delivery in @inbox.take() {
    match delivery.request {
      :order(ticket, order) => {
        was_idle = @helper.task is none
        @helper.receive(delivery.owner, ticket, order, edit outbox)
        if was_idle and @helper.task is some(task) {
          @trouble = draw_trouble(edit @rng, @risks, now, task.work.ticks_left)
        }
      }
      :stop(_) if is_hung => @inbox.push(delivery)
      :stop(ticket) => if @helper.stop(delivery.owner, ticket, now) { @trouble = none }
    }
  }

  @helper.send_heartbeat(now, edit outbox)
}

// Any trouble begins before the work would have ended.
fn draw_trouble(edit rng: random.Rng, risks: Risks, now: Tick, work_ticks: Int) -> Trouble? {
  fault = try draw_fault(edit rng, risks)
  from = now + rng.between(1, work_ticks)
  Trouble { fault, from, until: from + rng.between(min_fault_ticks, max_fault_ticks) }
}

fn draw_fault(edit rng: random.Rng, risks: Risks) -> Fault? {
  if happens(edit rng, risks.crashes) { return :crash }
  if not happens(edit rng, risks.stalls) { return none }
  if happens(edit rng, 50) { :freeze } else { :hang }
}
