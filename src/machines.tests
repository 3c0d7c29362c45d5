import ./messages { Report, Ticket }
import ./samples { seven_tick_order }

data Story { trouble: Trouble?, reports: List<(Tick, Report)> }

const first = Ticket { merge: 1, part: 0, attempt: 1 }
const second = Ticket { merge: 2, part: 0, attempt: 1 }

fn delivery(ticket: Ticket = first) -> Delivery {
  Delivery { owner: OwnerId(0), request: :order(ticket, seven_tick_order()) }
}

// Gives a machine its work at tick 0, and watches it for longer than any fault lasts.
fn story(risks: Risks, seed: Int) -> Story {
  var machine = Machine(HelperId(0), 1, risks, random.new(seed))
  machine.watch(0, [(0, delivery())])
}

fn Machine.watch(edit self, from: Tick, arrivals: [(Tick, Delivery)]) -> Story {
  var seen = Story { trouble: none, reports: [] }
  for now in from..500 {
    for (tick, arrival) in arrivals {
      if tick == now { @deliver(arrival) }
    }

    var outbox = List<Message>()
    if @tick(now, edit outbox) is some(trouble) { seen.trouble = trouble }
    for message in outbox {
      if message is :to_owner(_, _, report) { seen.reports.push((now, report)) }
    }
  }

  seen
}

fn Story.answered_at(self) -> Tick? {
  (try @reports.first_where(((_, report)) => report is :done(_, _))).0
}

fn Story.is_silent_during(self, trouble: Trouble) -> Bool {
  not @reports.any(((tick, _)) => trouble.from <= tick < trouble.until)
}

test "a sound machine answers on time" {
  seen = story(Risks { crashes: 0, stalls: 0 }, 1)
  expect seen.trouble is none and seen.answered_at() == 7
}

test "a crashed helper never answers, and comes back idle" {
  seen = story(Risks { crashes: 100, stalls: 0 }, each(0..20))
  crash = seen.trouble else panic("it always crashes")
  expect crash.fault is :crash and seen.answered_at() is none
  expect seen.is_silent_during(crash) and seen.reports.has((crash.until, :idle))
}

test "a stalled helper answers late, and is silent meanwhile only if it's frozen" {
  seen = story(Risks { crashes: 0, stalls: 100 }, each(0..20))
  stall = seen.trouble else panic("it always stalls")
  expect seen.answered_at() == 7 + stall.until - stall.from
  expect seen.is_silent_during(stall) == (stall.fault is :freeze)
}

test "a fault lasts 30 to 400 ticks, and half of the stalls are silent" {
  var rng = random.new(1), troubles = List<Trouble>()
  for _ in 0..10_000 {
    troubles.push(draw_trouble(edit rng, Risks { crashes: 0, stalls: 100 }, 0, 7) else continue)
  }

  lengths = troubles.map(trouble => trouble.until - trouble.from)
  expect troubles.size == 10_000 and lengths.min() == 30 and lengths.max() == 400
  expect 4800 < troubles.count(trouble => trouble.fault is :freeze) < 5200
}

test "an order that arrives during a crash is lost, and one during a stall is kept" {
  fault = each(Fault.all)
  var machine = Machine(HelperId(0), 1, Risks { crashes: 0, stalls: 0 }, random.new(1))
  machine.trouble = Trouble { fault, from: 0, until: 30 }
  machine.deliver(delivery())

  var outbox = List<Message>()
  for now in 0..50 { _ = machine.tick(now, edit outbox) }
  expect outbox.any(message => message is :to_owner(_, _, :done(_, _))) == (fault != :crash)
}

fn stop(ticket: Ticket) -> Delivery { Delivery { owner: OwnerId(0), request: :stop(ticket) } }

// A machine that took its first part at tick 0, and has this trouble to come in it.
fn at_work(trouble: Trouble?) -> Machine {
  var machine = Machine(HelperId(0), 1, Risks { crashes: 0, stalls: 0 }, random.new(1))
  var outbox = List<Message>()
  machine.deliver(delivery())
  _ = machine.tick(0, edit outbox)
  machine.trouble = trouble
  machine
}

fn Story.offered_at(self) -> Tick? {
  (try @reports.first_where(((_, report)) => report is :idle)).0
}

test "a stop is heeded after that tick's merging" {
  var machine = at_work(none)
  arrives = each(6, 7)
  seen = machine.watch(1, [(arrives, stop(first))])
  expect (seen.answered_at() is none) == (arrives == 6) and seen.offered_at() == arrives
}

test "a stop calls off a fault that's still to come, unless it's for other work" {
  var machine = at_work(Trouble { fault: each(Fault.all), from: 4, until: 40 })
  stopped = each(first, second)
  expect (machine.watch(1, [(3, stop(stopped))]).trouble is none) == (stopped == first)
}

test "a stalled helper heeds a stop in its first tick after the stall" {
  var machine = at_work(Trouble { fault: each(Fault.freeze, :hang), from: 4, until: 40 })
  seen = machine.watch(1, [(each(4, 20, 39), stop(first))])
  expect seen.answered_at() is none and seen.offered_at() == 40
}

test "a hung helper turns down orders while a stop waits" {
  var machine = at_work(Trouble { fault: :hang, from: 4, until: 40 })
  expect machine.watch(1, [(10, stop(first)), (11, delivery(second))]).reports
    .has((11, :busy(second)))
}

test "a part that's taken just after a stop has its own risks" {
  var machine = at_work(none)
  machine.risks = Risks { crashes: 100, stalls: 0 }
  expect machine.watch(1, [(3, stop(first)), (3, delivery(second))]).trouble?.fault == :crash
}

test "a repeated stop leaves the next part alone" {
  var machine = at_work(none)
  seen = machine.watch(1, [(3, stop(first)), (4, delivery(second)), (5, stop(first))])
  expect seen.answered_at() == 11
}

test "a stop and an order that arrive together are taken in turn" {
  var machine = at_work(none)
  seen = machine.watch(1, [(3, delivery(second)), (3, stop(first))])
  expect seen.reports[..2] == [(3, :busy(second)), (3, :idle)]
}

test "each tick is spent merging, down or idle, and the one that takes an order is idle" {
  var machine = at_work(Trouble { fault: each(Fault.all), from: 4, until: 40 })
  is_crash = machine.trouble?.fault == :crash
  _ = machine.watch(1, [])
  merging = if is_crash { 3 } else { 7 }
  expect machine.time == Time { merging, down: 36, idle: 500 - 36 - merging }
}
