import ./merges { all_keys }
import ./messages { Report }
import ./samples { file, put }

data Story { trouble: Trouble?, reports: List<(Tick, Report)> }

// This is 7 ticks of work.
fn delivery() -> Delivery {
  input = file(1, 0, List.filled_by(150, at => put(at, at + 1)))
  order = Order { inputs: [input], range: all_keys, snapshots: [], other_files: [], file_size: 100 }
  Delivery { owner: OwnerId(0), ticket: Ticket { merge: 1, part: 0, attempt: 1 }, order }
}

// Gives a machine its work at tick 0, and watches it for longer than any fault lasts.
fn story(risks: Risks, seed: Int) -> Story {
  var machine = Machine(HelperId(0), 1, risks, random.new(seed))
  machine.deliver(delivery())

  var seen = Story { trouble: none, reports: [] }
  for now in 0..500 {
    var outbox = List<Message>()
    if machine.tick(now, edit outbox) is some(trouble) { seen.trouble = trouble }
    for message in outbox {
      if message is :to_owner(_, _, report) { seen.reports.push((now, report)) }
    }
  }

  seen
}

fn Story.answered_at(self) -> Tick? {
  (try @reports.first_where(((_, report)) => report is :done(_, _))).0
}

fn Story.is_silent_during(self, trouble: Trouble) -> Bool {
  not @reports.any(((tick, _)) => trouble.from <= tick < trouble.until)
}

test "a sound machine answers on time" {
  seen = story(Risks { crashes: 0, stalls: 0 }, 1)
  expect seen.trouble is none and seen.answered_at() == 7
}

test "a crashed helper never answers, and comes back idle" {
  seen = story(Risks { crashes: 100, stalls: 0 }, each(0..20))
  crash = seen.trouble else panic("it always crashes")
  expect crash.fault is :crash and seen.answered_at() is none
  expect seen.is_silent_during(crash) and seen.reports.has((crash.until, :idle))
}

test "a stalled helper answers late, and is silent meanwhile only if it's frozen" {
  seen = story(Risks { crashes: 0, stalls: 100 }, each(0..20))
  stall = seen.trouble else panic("it always stalls")
  expect seen.answered_at() == 7 + stall.until - stall.from
  expect seen.is_silent_during(stall) == (stall.fault is :freeze)
}

test "a fault lasts 30 to 400 ticks, and half of the stalls are silent" {
  var rng = random.new(1), troubles = List<Trouble>()
  for _ in 0..10_000 {
    troubles.push(draw_trouble(edit rng, Risks { crashes: 0, stalls: 100 }, 0, 7) else continue)
  }

  lengths = troubles.map(trouble => trouble.until - trouble.from)
  expect troubles.size == 10_000 and lengths.min() == 30 and lengths.max() == 400
  expect 4800 < troubles.count(trouble => trouble.fault is :freeze) < 5200
}

test "an order that arrives during a crash is lost, and one during a stall is kept" {
  fault = each(Fault.all)
  var machine = Machine(HelperId(0), 1, Risks { crashes: 0, stalls: 0 }, random.new(1))
  machine.trouble = Trouble { fault, from: 0, until: 30 }
  machine.deliver(delivery())

  var outbox = List<Message>()
  for now in 0..50 { _ = machine.tick(now, edit outbox) }
  expect outbox.any(message => message is :to_owner(_, _, :done(_, _))) == (fault != :crash)
}
