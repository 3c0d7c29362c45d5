// The helpers that the tests in owner/ share, and then the tests that need all of an owner's rules.

// ---- Making and driving an owner ----

pub fn without_helpers(pause_files: PauseFiles = 8) -> Owner {
  Owner(OwnerId(0), has_helpers: false, backups: :off, pause_files: pause_files)
}

fn with_helpers(backups: Backups = :off, pause_files: PauseFiles = 8) -> Owner {
  Owner(OwnerId(0), has_helpers: true, backups: backups, pause_files: pause_files)
}

// Writes enough to make this many files in level 0. Each has the same keys, and so 4 of them make a
// merge of 2 parts, which take 21 ticks each.
fn Owner.fill(edit self, file_count: Int, now: Tick) {
  for _ in 0..file_count {
    for key in 0..memory_entries { @write(key, @db.latest + 1, now) }
  }
}

fn Owner.levels(self) -> List<Size> { @db.files.map(file => file.level) }

// An order that the owner has sent, and a helper that holds it until the test lets it answer.
data Sent { helper: HelperId, ticket: Ticket, order: Order }

// Runs a tick in which these helpers offer themselves, and takes out the orders that the owner
// sends. Any stops stay in the outbox.
fn Owner.offer(edit self, idle: [Int], now: Tick) -> List<Sent> {
  for helper in idle { @receive(HelperId(helper), :idle, now) }
  @tick(now)

  var orders = List<Sent>()
  for message in @outbox.messages.take() {
    if message is :to_helper(helper, _, :order(ticket, order)) {
      orders.push(Sent { helper, ticket, order })
    } else {
      @outbox.messages.push(message)
    }
  }

  orders
}

// An offer that has to get just one order.
fn Owner.must_use(edit self, helper: Int, now: Tick) -> Sent {
  [sent] = @offer([helper], now) else panic("the owner has one part for the helper")
  sent
}

// Like `offer`, but every helper that has a part is heard from first, so that none is replaced. No
// stop may have been sent.
fn Owner.offer_with_heartbeats(edit self, idle: [Int], now: Tick) -> List<Sent> {
  for edit job in @jobs {
    for edit part in job.parts {
      for attempt in 1..=part.attempts { part.renew(attempt, now) }
    }
  }

  orders = @offer(idle, now)
  expect @outbox.messages.is_empty()
  orders
}

fn Owner.answer(edit self, sent: Sent, now: Tick) {
  @receive(sent.helper, :done(sent.ticket, sent.order.carry_out()), now)
}

// The merge, the part and the helper of each order.
fn placings(orders: [Sent]) -> List<(Int, Int, Int)> {
  orders.map(sent => (sent.ticket.merge, sent.ticket.part, Int(sent.helper)))
}

// What a helper does with every order that it's sent.
type Habit = answers | ignores | refuses | hangs

// Runs the owner for a tick, among helpers that reply at once. Each offers itself unless it's hung.
fn Owner.tick_among(edit self, habits: [Habit], edit hung: Map<HelperId, Ticket>, now: Tick) {
  for helper, ticket in hung { @receive(helper, :working(ticket), now) }
  idle = List.filled_by(habits.size, id => id).filter(id => not hung.has(HelperId(id)))
  for sent in @offer(idle, now) {
    Sent { helper, ticket, .. } = sent
    match habits[Int(helper)] {
      :answers => @answer(sent, now)
      :ignores => {}
      :refuses => @receive(helper, :busy(ticket), now)
      :hangs => hung[helper] = ticket
    }
  }

  // None of these helpers heeds a stop, and without backups none is sent.
  expect @take_outbox().messages.is_empty() or @backups is not :off
}

// ---- Owners partway through a merge ----

// Merge 1 is planned, and neither of its 2 parts has been handed out.
fn with_merge_due(backups: Backups = :off) -> Owner {
  var owner = with_helpers(backups)
  owner.fill(4, 0)
  _ = owner.take_outbox()
  owner
}

// Merge 1 has one part done and one with a helper that hangs, so merge 2 has the same inputs.
fn with_hung_helper() -> (Owner, Sent) {
  var owner = with_merge_due()
  hung = owner.must_use(1, 0)
  owner.answer(owner.must_use(2, 0), 21)
  owner.receive(hung.helper, :working(hung.ticket), 120)
  expect owner.offer([3], 120).is_empty()
  (owner, hung)
}

// Backups are on. Helpers 1 and 2 were given the parts at tick 0, and both are late from tick 22.
fn with_parts_out() -> (Owner, List<Sent>) {
  var owner = with_merge_due(backups: :after(0))
  orders = owner.offer_with_heartbeats([1, 2], 0)
  (owner, orders)
}

// At tick 22 the owner joins the helper that has the first part, and would be done at tick 43.
fn with_own_backup() -> (Owner, List<Sent>) {
  var (owner, first) = with_parts_out()
  owner.fill(4, 0)
  for now in 22..43 { expect owner.offer_with_heartbeats([], now).is_empty() }
  (owner, first)
}

// ---- Writers are never paused for good ----

// A simulated fault ends within 400 ticks, but these helpers never change their ways.
fn expect_pause_to_end(habits: [Habit], pause_files: PauseFiles) {
  var owner = with_helpers(each(Backups.off, :after(0)), pause_files)
  var hung = Map<HelperId, Ticket>()
  owner.fill(pause_files, 0)
  expect owner.paused_since == 0

  for now in 0..1000 { owner.tick_among(habits, edit hung, now) }
  expect owner.paused_since is none and owner.backlog() == 0
}

test "writers are resumed and the backlog clears, whatever three helpers keep doing" {
  expect_pause_to_end([each(Habit.all), each(Habit.all), each(Habit.all)], pause_files: 8)
}

test "writers are resumed at any limit, whatever the helpers keep doing" {
  expect_pause_to_end(List.filled(3, each(Habit.all)), pause_files: each(1, 3, 4, 20))
}

// The helper is sound, and offers itself again after each part. It's the network that's at fault.
test "writers are resumed even if every answer is lost and old heartbeats keep arriving" {
  var owner = with_merge_due(each(Backups.off, :after(0)))
  var heartbeats = List<Report>()
  owner.fill(4, 0)

  for now in 0..2000 {
    for report in heartbeats { owner.receive(HelperId(1), report, now) }
    for sent in owner.offer([1], now) { heartbeats.push(:working(sent.ticket)) }
  }

  expect owner.paused_since is none and owner.backlog() == 0
}

// What becomes of one order: its heartbeats arrive for a while, and then it ends in some way.
data Fate { ticks: FateTicks, ending: Ending }
type FateTicks = Int where 0 <= it <= 200
type Ending = answer | refusal | silence | more_heartbeats
type Fates = List<Fate> where it.size > 0

data Pending { sent: Sent, ends_at: Tick, ending: Ending }

// Tells the owner what it hears of the order in this tick. Returns false once there's no more.
fn Owner.hear_of(edit self, pending: Pending, now: Tick) -> Bool {
  Sent { helper, ticket, .. } = pending.sent
  if now < pending.ends_at or pending.ending is :more_heartbeats {
    if now % heartbeat_ticks == 0 { @receive(helper, :working(ticket), now) }
    return true
  }

  if pending.ending is :answer { @answer(pending.sent, now) }
  if pending.ending is :refusal { @receive(helper, :busy(ticket), now) }
  false
}

// The helpers never run out, and the orders meet the fates in turn, for ever. The writes are all to
// different keys, and there are enough to need merges out of level 1 as well.
test "every write is taken and the backlog clears, whatever becomes of each order" (fates: Fates) {
  set_time_limit(120s)
  write_count = 20 * memory_entries
  var owner = with_helpers(each(Backups.off, :after(0))), pending = List<Pending>()
  var now = 0, orders_sent = 0, last_install = 0
  while owner.db.latest < write_count or owner.backlog() > 0 {
    _ = owner.take_outbox()
    while owner.db.latest < write_count and owner.paused_since is none {
      owner.write(owner.db.latest * 31 % write_count, 1, now)
    }

    pending.retain(order => owner.hear_of(order, now))
    for sent in owner.offer([orders_sent], now) {
      Fate { ticks, ending } = fates[orders_sent % fates.size]
      pending.push(Pending { sent, ends_at: now + ticks, ending })
      orders_sent += 1
    }

    // The longest fair wait is for 50 attempts at a part, which each last just under 120 ticks.
    if owner.outbox.events.any(event => event is :installed(_)) { last_install = now }
    expect now - last_install < 7000
    now += 1
  }

  expect owner.paused_since is none
}
