pub fn without_helpers(pause_files: PauseFiles = 8) -> Owner {
  Owner(OwnerId(0), has_helpers: false, backups: :off, pause_files: pause_files)
}

fn with_helpers(backups: Backups = :off, pause_files: PauseFiles = 8) -> Owner {
  Owner(OwnerId(0), has_helpers: true, backups: backups, pause_files: pause_files)
}

// Writes enough to make this many files in level 0. Each has the same keys, and so 4 of them make a
// merge of 2 parts, which take 21 ticks each.
fn Owner.fill(edit self, file_count: Int, now: Tick) {
  for _ in 0..file_count {
    for key in 0..memory_entries { @write(key, @db.latest + 1, now) }
  }
}

fn Owner.levels(self) -> List<Size> { @db.files.map(file => file.level) }

test "an owner with no helpers merges by itself, and has less time for writes meanwhile" {
  var owner = without_helpers()
  owner.fill(4, 0)
  expect owner.write_capacity() == 8

  for now in 0..42 { owner.tick(now) }
  expect owner.write_capacity() == 3 and owner.levels() == [0, 0, 0, 0]

  owner.tick(42)
  expect owner.write_capacity() == 8 and owner.is_settled()
  expect owner.levels() == [1, 1] and owner.db.get(0, owner.db.latest) == 769
  expect owner.outbox.events.last() == :installed(events.Installed {
    merge: 1,
    output_level: 1,
    workers: [:owner, :owner],
    helper_ticks: 0,
    files_in: 4,
    files_out: 2,
    entries_in: 1024,
    entries_out: 256,
    markers_dropped: 0,
  })
}

test "an install counts the markers that all of its parts dropped" {
  var owner = without_helpers()
  owner.fill(3, 0)
  for key in 0..256 { owner.write(key, none, 0) }
  for now in 0..=42 { owner.tick(now) }
  expect owner.outbox.events.last()
    is :installed(events.Installed { markers_dropped: 256, files_out: 0, .. })
}

// With one key, 12 files make a single part, which takes 123 ticks.
test "a merge isn't overdue while the owner itself is working on it" {
  var owner = without_helpers()
  for _ in 0..12 {
    for _ in 0..256 { owner.db.write(0, 1) }
    owner.db.flush()
  }

  owner.plan_merges(0)
  for now in 0..=123 { owner.tick(now) }
  expect owner.outbox.events is [:planned(_), :assigned(_, :owner), :installed(_)]
}

test "writers are paused from the eighth file in level 0 until a merge makes room" {
  var owner = without_helpers()
  owner.fill(7, 0)
  expect owner.paused_since is none

  owner.fill(1, 10)
  expect owner.paused_since == 10 and owner.outbox.events.has(:paused(8))

  for now in 10..=52 { owner.tick(now) }
  expect owner.paused_since is none and owner.outbox.events.has(:resumed(42))
}

test "whatever the limit, a pause lasts from the file that reaches it until the first install" {
  limit = each(1, 2, 3, 4, 5, 20, 100)
  var owner = without_helpers(pause_files: limit)
  owner.fill(limit - 1, 0)
  expect owner.paused_since is none and owner.is_settled() == (limit <= 4)

  owner.fill(1, 0)
  for now in 0..=42 {
    is_installed = owner.outbox.events.any(event => event is :installed(_))
    expect (owner.paused_since is none) == is_installed
    owner.tick(now)
  }

  expect owner.paused_since is none
  expect owner.outbox.events.filter(event => event is :paused(_)) == [:paused(limit)]
}

test "a higher limit doesn't put off merging, and all of level 0 goes down together" {
  var owner = without_helpers(pause_files: 20)
  owner.fill(19, 0)
  for now in 0..=42 { owner.tick(now) }
  expect owner.outbox.events.filter_map(event => if event is :planned(plan) {
    plan.input_ids.size
  } else {
    none
  }) == [4, 15 + 2]
}

// An order that the owner has sent, and a helper that holds it until the test lets it answer.
data Sent { helper: HelperId, ticket: Ticket, order: Order }

// Runs a tick in which these helpers offer themselves, and takes out the orders that the owner
// sends. Any stops stay in the outbox.
fn Owner.offer(edit self, idle: [Int], now: Tick) -> List<Sent> {
  for helper in idle { @receive(HelperId(helper), :idle, now) }
  @tick(now)

  var orders = List<Sent>()
  for message in @outbox.messages.take() {
    if message is :to_helper(helper, _, :order(ticket, order)) {
      orders.push(Sent { helper, ticket, order })
    } else {
      @outbox.messages.push(message)
    }
  }

  orders
}

// An offer that has to get just one order.
fn Owner.must_use(edit self, helper: Int, now: Tick) -> Sent {
  [sent] = @offer([helper], now) else panic("the owner has one part for the helper")
  sent
}

fn Owner.answer(edit self, sent: Sent, now: Tick) {
  @receive(sent.helper, :done(sent.ticket, sent.order.carry_out()), now)
}

fn with_merge_due(backups: Backups = :off) -> Owner {
  var owner = with_helpers(backups)
  owner.fill(4, 0)
  _ = owner.take_outbox()
  owner
}

test "a divided merge is installed only when its last part is back, and newer files stay" {
  var owner = with_merge_due()
  first = owner.must_use(1, 0)
  second = owner.must_use(2, 0)
  expect owner.offer([3], 0).is_empty() and owner.write_capacity() == 8

  owner.fill(1, 5)
  owner.answer(second, 10)
  expect owner.levels() == [0, 0, 0, 0, 0]
  owner.answer(first, 11)
  expect owner.levels() == [0, 1, 1] and owner.db.get(0, owner.db.latest) == 1025
}

// A helper goes through these for each deletion marker, and a large table has thousands.
test "an order lists only the other files that reach into its own part" {
  var db = Table()
  for (first_key, last_key) in [(0, 99), (5, 9), (5, 10), (19, 30), (20, 30)] {
    db.write(first_key, 1)
    db.write(last_key, 1)
    db.flush()
  }

  order = order_for(db, db.files[..1], KeyRange { from: 10, to: 20 })
  expect order.other_files.map(file => (file.first_key, file.last_key)) == [(5, 10), (19, 30)]
}

test "a silent helper is replaced, and its late answer is rejected" {
  var owner = with_merge_due()
  silent = owner.must_use(1, 0)
  steady = owner.must_use(2, 0)
  owner.receive(steady.helper, :working(steady.ticket), 15)
  expect owner.offer([3], 20).is_empty()

  stand_in = owner.must_use(3, 21)
  expect stand_in.ticket == Ticket { ..silent.ticket, attempt: 2 }
  expect owner.outbox.events.filter(event => event is :helper_lost(_, _))
    == [:helper_lost(silent.ticket, silent.helper)]

  owner.answer(steady, 22)
  owner.answer(silent, 23)
  expect owner.outbox.events.last()
    == :answer_rejected(silent.ticket, :helper(silent.helper), :replaced)
  expect owner.levels() == [0, 0, 0, 0]

  owner.answer(stand_in, 24)
  expect owner.levels() == [1, 1]
}

test "a repeated answer is rejected, before and after the merge is installed" {
  var owner = with_merge_due()
  first = owner.must_use(1, 0)
  second = owner.must_use(2, 0)
  for sent in [first, first] { owner.answer(sent, 1) }
  expect owner.outbox.events.last() is :answer_rejected(_, _, :repeated)

  for sent in [second, second] { owner.answer(sent, 2) }
  expect owner.outbox.events.last() is :answer_rejected(_, _, :merge_is_over)
  expect owner.levels() == [1, 1]
}

test "a replaced helper's answer isn't called a repeat once its stand-in has answered" {
  var owner = with_merge_due()
  silent = owner.must_use(1, 0)
  owner.answer(owner.must_use(2, 21), 22)
  owner.answer(silent, 23)
  expect owner.outbox.events.last()
    == :answer_rejected(silent.ticket, :helper(silent.helper), :replaced)
}

test "a part that a busy helper turns down goes to the next" {
  var owner = with_merge_due()
  first = owner.must_use(1, 0)
  owner.receive(first.helper, :busy(first.ticket), 2)
  expect owner.must_use(2, 2).ticket == Ticket { ..first.ticket, attempt: 2 }
}

test "an old offer isn't taken up" {
  var owner = with_helpers()
  owner.receive(HelperId(1), :idle, 0)
  owner.fill(4, 11)
  owner.tick(11)
  expect owner.outbox.messages.is_empty()
}

test "an offer lasts ten ticks, and the newest is taken first" {
  var owner = with_merge_due()
  for (helper, now) in [(1, 0), (2, 10)] { owner.receive(HelperId(helper), :idle, now) }

  expect owner.offer([], 10).map(sent => Int(sent.helper)) == [2, 1]
  expect owner.outbox.messages.is_empty()
}

test "a helper that's busy or working has withdrawn its offer" {
  var owner = with_merge_due()
  long_over = Ticket { merge: 0, part: 0, attempt: 1 }
  owner.receive(HelperId(1), :idle, 0)
  owner.receive(HelperId(1), each(Report.busy(long_over), :working(long_over)), 0)
  owner.tick(0)
  expect owner.outbox.messages.is_empty()
}

test "the owner merges by itself once no helper has come for a while" {
  var owner = with_merge_due()
  owner.tick(149)
  expect owner.own_work is none
  owner.tick(150)
  expect owner.own_work is not none
}

test "the owner merges by itself at once if its writers are paused" {
  var owner = with_merge_due()
  owner.fill(4, 1)
  owner.tick(1)
  expect owner.own_work is not none
}

test "the owner waits for a helper until its own limit is reached" {
  limit = each(2, 5, 12)
  var owner = with_helpers(pause_files: limit)
  for files in 1..=limit {
    owner.fill(1, files)
    owner.tick(files)
    expect (owner.own_work is not none) == (files == limit)
  }
}

test "the owner keeps a part that has lost three helpers" {
  var owner = with_merge_due()
  for lost in 0..3 { expect owner.must_use(lost, 21 * lost).ticket.part == 0 }

  expect owner.must_use(3, 63).ticket.part == 1
  expect owner.own_work?.ticket == Ticket { merge: 1, part: 0, attempt: 4 }
}

test "the owner keeps a part that has been turned down fifty times" {
  var owner = with_merge_due()
  for _ in 0..50 {
    sent = owner.must_use(1, 0)
    expect sent.ticket.part == 0
    owner.receive(sent.helper, :busy(sent.ticket), 0)
  }

  expect owner.must_use(1, 0).ticket.part == 1
  expect owner.own_work?.ticket == Ticket { merge: 1, part: 0, attempt: 51 }
}

test "the owner keeps a merge that has been overdue three times" {
  var owner = with_merge_due(), hung = Map<HelperId, Ticket>()
  for now in 0..=3 * 121 {
    owner.tick_among(List.filled(10, Habit.hangs), edit hung, now)
  }

  expect hung.values().map(ticket => ticket.merge) == [1, 1, 2, 2, 3, 3]
  expect owner.own_work?.ticket == Ticket { merge: 4, part: 0, attempt: 1 }

  // It's only that merge. Once it's installed, the next one goes to the helpers again.
  for now in 364..=405 {
    owner.tick_among(List.filled(10, Habit.hangs), edit hung, now)
  }

  owner.fill(4, 406)
  expect owner.offer([10], 406).map(sent => sent.ticket.merge) == [5, 5]
}

// Merge 1 has one part done and one with a helper that hangs, so merge 2 has the same inputs.
fn race() -> (Owner, Sent) {
  var owner = with_merge_due()
  hung = owner.must_use(1, 0)
  owner.answer(owner.must_use(2, 0), 21)
  owner.receive(hung.helper, :working(hung.ticket), 120)
  expect owner.offer([3], 120).is_empty()
  (owner, hung)
}

fn Owner.finish_merge_2(edit self) {
  for _ in 0..2 { @answer(@must_use(3, 121), 121) }
  expect @outbox.events.has(:overdue(1))
  expect @outbox.events.last() is :installed(events.Installed { merge: 2, .. })
}

test "an overdue merge is rejected on return if another has replaced its inputs" {
  var (owner, hung) = race()
  owner.finish_merge_2()
  files = copy owner.db.files

  owner.answer(hung, 130)
  expect owner.outbox.events.last() == :merge_rejected(1, :inputs_replaced)
  expect owner.db.files == files and owner.is_settled()
}

test "an overdue merge is installed if it still comes first, and its rival is abandoned" {
  var (owner, hung) = race()
  expect owner.must_use(3, 121).ticket.merge == 2

  owner.answer(hung, 122)
  expect owner.outbox.events.last() is :installed(events.Installed { merge: 1, .. })
  expect owner.offer([4], 122).is_empty()
  expect owner.outbox.events.last() == :abandoned(2) and owner.is_settled()
}

test "the oldest merge gets the next helper" {
  var (owner, hung) = race()
  expect owner.must_use(3, 121).ticket.merge == 2
  owner.receive(hung.helper, :busy(hung.ticket), 122)
  expect owner.must_use(4, 122).ticket == Ticket { ..hung.ticket, attempt: 2 }
}

test "an outdated merge is abandoned when its last helper goes silent" {
  var (owner, _) = race()
  owner.finish_merge_2()
  owner.tick(141)
  expect owner.outbox.events.last() == :abandoned(1) and owner.is_settled()
}

// Nobody offers to help with merge 2, so the owner starts on it at tick 271. It has 21 ticks to go.
fn race_with_own_work() -> (Owner, Sent) {
  var (owner, hung) = race()
  owner.offers.clear()
  for now in 121..=271 {
    owner.receive(hung.helper, :working(hung.ticket), now)
    owner.tick(now)
  }

  expect owner.own_work?.ticket == Ticket { merge: 2, part: 0, attempt: 1 }
  (owner, hung)
}

test "an owner stops work on its own part of a merge that it abandons" {
  var (owner, hung) = race_with_own_work()
  owner.answer(hung, 272)
  owner.tick(272)
  expect owner.outbox.events.last() == :abandoned(2)
  expect owner.write_capacity() == 8 and owner.is_settled()
}

test "an owner carries on with its own part when it abandons another merge" {
  var (owner, _) = race()
  owner.finish_merge_2()
  owner.fill(8, 122)
  owner.tick(140)
  own = owner.own_work?.ticket else panic("a paused owner merges by itself")

  owner.tick(141)
  expect owner.outbox.events.last() == :abandoned(1) and owner.own_work?.ticket == own
}

// What a helper does with every order that it's sent.
type Habit = answers | ignores | refuses | hangs

// Runs the owner for a tick, among helpers that reply at once. Each offers itself unless it's hung.
fn Owner.tick_among(edit self, habits: [Habit], edit hung: Map<HelperId, Ticket>, now: Tick) {
  for helper, ticket in hung { @receive(helper, :working(ticket), now) }
  idle = List.filled_by(habits.size, id => id).filter(id => not hung.has(HelperId(id)))
  for sent in @offer(idle, now) {
    Sent { helper, ticket, .. } = sent
    match habits[Int(helper)] {
      :answers => @answer(sent, now)
      :ignores => {}
      :refuses => @receive(helper, :busy(ticket), now)
      :hangs => hung[helper] = ticket
    }
  }

  // None of these helpers heeds a stop, and without backups none is sent.
  expect @take_outbox().messages.is_empty() or @backups is not :off
}

// A simulated fault ends within 400 ticks, but these helpers never change their ways.
fn expect_pause_to_end(habits: [Habit], pause_files: PauseFiles) {
  var owner = with_helpers(each(Backups.off, :after(0)), pause_files)
  var hung = Map<HelperId, Ticket>()
  owner.fill(pause_files, 0)
  expect owner.paused_since == 0

  for now in 0..1000 { owner.tick_among(habits, edit hung, now) }
  expect owner.paused_since is none and owner.backlog() == 0
}

test "writers are resumed and the backlog clears, whatever three helpers keep doing" {
  expect_pause_to_end([each(Habit.all), each(Habit.all), each(Habit.all)], pause_files: 8)
}

test "writers are resumed at any limit, whatever the helpers keep doing" {
  expect_pause_to_end(List.filled(3, each(Habit.all)), pause_files: each(1, 3, 4, 20))
}

// The helper is sound, and offers itself again after each part. It's the network that's at fault.
test "writers are resumed even if every answer is lost and old heartbeats keep arriving" {
  var owner = with_merge_due(each(Backups.off, :after(0)))
  var heartbeats = List<Report>()
  owner.fill(4, 0)

  for now in 0..2000 {
    for report in heartbeats { owner.receive(HelperId(1), report, now) }
    for sent in owner.offer([1], now) { heartbeats.push(:working(sent.ticket)) }
  }

  expect owner.paused_since is none and owner.backlog() == 0
}

// What becomes of one order: its heartbeats arrive for a while, and then it ends in some way.
data Fate { ticks: FateTicks, ending: Ending }
type FateTicks = Int where 0 <= it <= 200
type Ending = answer | refusal | silence | more_heartbeats
type Fates = List<Fate> where it.size > 0

data Pending { sent: Sent, ends_at: Tick, ending: Ending }

// Tells the owner what it hears of the order in this tick. Returns false once there's no more.
fn Owner.hear_of(edit self, pending: Pending, now: Tick) -> Bool {
  Sent { helper, ticket, .. } = pending.sent
  if now < pending.ends_at or pending.ending is :more_heartbeats {
    if now % heartbeat_ticks == 0 { @receive(helper, :working(ticket), now) }
    return true
  }

  if pending.ending is :answer { @answer(pending.sent, now) }
  if pending.ending is :refusal { @receive(helper, :busy(ticket), now) }
  false
}

// The helpers never run out, and the orders meet the fates in turn, for ever. The writes are all to
// different keys, and there are enough to need merges out of level 1 as well.
test "every write is taken and the backlog clears, whatever becomes of each order" (fates: Fates) {
  set_time_limit(120s)
  write_count = 20 * memory_entries
  var owner = with_helpers(each(Backups.off, :after(0))), pending = List<Pending>()
  var now = 0, orders_sent = 0, last_install = 0
  while owner.db.latest < write_count or owner.backlog() > 0 {
    _ = owner.take_outbox()
    while owner.db.latest < write_count and owner.paused_since is none {
      owner.write(owner.db.latest * 31 % write_count, 1, now)
    }

    pending.retain(order => owner.hear_of(order, now))
    for sent in owner.offer([orders_sent], now) {
      Fate { ticks, ending } = fates[orders_sent % fates.size]
      pending.push(Pending { sent, ends_at: now + ticks, ending })
      orders_sent += 1
    }

    // The longest fair wait is for 50 attempts at a part, which each last just under 120 ticks.
    if owner.outbox.events.any(event => event is :installed(_)) { last_install = now }
    expect now - last_install < 7000
    now += 1
  }

  expect owner.paused_since is none
}

// Like `offer`, but every helper that has a part is heard from first, so that none is replaced. No
// stop may have been sent.
fn Owner.offer_with_heartbeats(edit self, idle: [Int], now: Tick) -> List<Sent> {
  for edit job in @jobs {
    for edit part in job.parts {
      for attempt in 1..=part.attempts { part.renew(attempt, now) }
    }
  }

  orders = @offer(idle, now)
  expect @outbox.messages.is_empty()
  orders
}

// The merge, the part and the helper of each order.
fn placings(orders: [Sent]) -> List<(Int, Int, Int)> {
  orders.map(sent => (sent.ticket.merge, sent.ticket.part, Int(sent.helper)))
}

// Helpers 1 and 2 were given the parts at tick 0, and both are late from tick 22.
fn with_parts_out() -> (Owner, List<Sent>) {
  var owner = with_merge_due(backups: :after(0))
  orders = owner.offer_with_heartbeats([1, 2], 0)
  (owner, orders)
}

test "late parts are backed up in order, until each has three workers" {
  var (owner, _) = with_parts_out()
  expect owner.offer_with_heartbeats([3], 21).is_empty()

  // The newest offer is taken first.
  backups = owner.offer_with_heartbeats([4], 22)
  expect placings(backups) == [(1, 0, 4), (1, 1, 3)]
  expect owner.outbox.events[2..]
    == backups.map(sent => OwnerEvent.backed_up(sent.ticket, :helper(sent.helper)))

  expect owner.offer_with_heartbeats([5], 43).is_empty()
  expect placings(owner.offer_with_heartbeats([6], 44)) == [(1, 0, 6), (1, 1, 5)]
  expect owner.offer_with_heartbeats([7], 100).is_empty()
}

test "a helper isn't given a part that it has, but may back up another" {
  var (owner, _) = with_parts_out()
  expect placings(owner.offer_with_heartbeats([1], 22)) == [(1, 1, 1)]
}

test "parts that nobody has go out before backups, and the oldest merge is backed up first" {
  var (owner, _) = with_parts_out()
  expect placings(owner.offer_with_heartbeats([3, 4], 121)).map(placing => placing.0) == [2, 2]
  expect placings(owner.offer_with_heartbeats([5, 6, 7], 143))
      .map(((merge, part, _)) => (merge, part))
    == [(1, 0), (1, 1), (2, 0)]
}

test "a merge whose inputs have been replaced gets no backups" {
  var (owner, _) = with_parts_out()
  for sent in owner.offer_with_heartbeats([3, 4], 121) { owner.answer(sent, 122) }
  expect owner.offer_with_heartbeats([5], 122).is_empty() and not owner.is_settled()
}

test "the owner backs up a part only if writers are paused and no helper is idle" {
  var (owner, _) = with_parts_out()
  expect owner.offer_with_heartbeats([], 22).is_empty() and owner.own_work is none

  owner.fill(4, 22)
  expect placings(owner.offer_with_heartbeats([3], 23)) == [(1, 0, 3)]
  own = Ticket { merge: 1, part: 1, attempt: 2 }
  expect owner.outbox.events.last() == :backed_up(own, :owner) and owner.own_work?.ticket == own
}

test "the owner backs up a part once its own limit is reached" {
  limit = each(5, 12)
  var owner = with_helpers(backups: :after(0), pause_files: limit)
  owner.fill(4, 0)
  expect owner.offer_with_heartbeats([1, 2], 0).size == 2
  for files in 5..=limit {
    owner.fill(1, 22)
    expect owner.offer_with_heartbeats([], 22).is_empty()
    expect (owner.own_work is not none) == (files == limit)
  }
}

test "an owner that's merging backs up nothing else" {
  var (owner, _) = with_parts_out()
  owner.fill(4, 0)
  for now in 22..30 { _ = owner.offer_with_heartbeats([], now) }
  expect owner.outbox.events.filter(event => event is :backed_up(_, _))
    == [:backed_up(Ticket { merge: 1, part: 0, attempt: 2 }, :owner)]
}

test "a silent helper loses the part, and its backup carries on" {
  var (owner, first) = with_parts_out()
  backup = owner.offer_with_heartbeats([3], 22)[0]
  owner.answer(first[1], 30)
  owner.receive(backup.helper, :working(backup.ticket), 30)
  expect owner.offer([4], 43).is_empty()
  expect owner.outbox.events.last() == :helper_lost(first[0].ticket, first[0].helper)

  owner.answer(backup, 44)
  expect owner.levels() == [1, 1] and owner.outbox.messages.is_empty()
}

test "backups count toward a part's fifty attempts, and then only a paused owner backs it up" {
  var (owner, first) = with_parts_out()
  owner.answer(first[1], 21)
  for _ in 0..49 {
    sent = owner.offer_with_heartbeats([3], 22)[0]
    owner.receive(sent.helper, :busy(sent.ticket), 22)
  }

  expect owner.offer_with_heartbeats([3], 22).is_empty() and owner.own_work is none
  owner.fill(4, 22)
  expect owner.offer_with_heartbeats([3], 23).is_empty()
  expect owner.own_work?.ticket == Ticket { merge: 1, part: 0, attempt: 51 }
}

test "no more helpers back up a part that has lost three" {
  var (owner, first) = with_parts_out()
  owner.answer(first[1], 21)
  for now in [22, 43, 64, 85] {
    owner.receive(first[0].helper, :working(first[0].ticket), now)
    expect owner.offer([3], now).is_empty() == (now == 85)
  }
}

test "one helper makes a merge overdue, however new its backup" {
  var (owner, _) = with_parts_out()
  expect owner.offer_with_heartbeats([3, 4], 120).size == 2
    and not owner.outbox.events.has(:overdue(1))
  _ = owner.offer_with_heartbeats([], 121)
  expect owner.outbox.events.has(:overdue(1))
}

fn stop_for(sent: Sent) -> Message { :to_helper(sent.helper, OwnerId(0), :stop(sent.ticket)) }

test "the first of three answers is kept, and each loser is stopped once and then rejected" {
  var (owner, first) = with_parts_out()
  var racers: List<Sent> = [first[0]]
  for now in [22, 44] { racers.push(owner.offer_with_heartbeats([now], now)[0]) }

  winner = racers.remove(each(0..3))
  owner.answer(winner, 45)
  expect owner.outbox.messages.take() == racers.map(loser => stop_for(loser))

  for loser in racers {
    owner.answer(loser, 46)
    expect owner.outbox.events.last()
      == :answer_rejected(loser.ticket, :helper(loser.helper), :replaced)
  }

  owner.answer(winner, 46)
  expect owner.outbox.events.last()
    == :answer_rejected(winner.ticket, :helper(winner.helper), :repeated)

  owner.answer(first[1], 47)
  expect owner.outbox.events.last() is :installed(merge)
    and merge.workers == [:helper(winner.helper), :helper(first[1].helper)]
  expect owner.outbox.messages.is_empty()
}

// At tick 22 the owner joins the helper that has the first part, and would be done at tick 43.
fn with_own_backup() -> (Owner, List<Sent>) {
  var (owner, first) = with_parts_out()
  owner.fill(4, 0)
  for now in 22..43 { expect owner.offer_with_heartbeats([], now).is_empty() }
  (owner, first)
}

test "an owner that wins stops the helper" {
  var (owner, first) = with_own_backup()
  owner.tick(43)
  expect owner.outbox.messages == [stop_for(first[0])]
}

test "an owner drops its own work if it loses, but not for another part's answer" {
  var (owner, first) = with_own_backup()
  part = each(0, 1)
  owner.answer(first[part], 43)
  expect (owner.own_work is none) == (part == 0) and owner.outbox.messages.is_empty()

  owner.tick(43)
  expect not owner.outbox.events.any(event => event is :answer_rejected(_, _, _))
}

test "a replaced helper's answer stops nobody" {
  var (owner, first) = with_own_backup()
  owner.receive(first[0].helper, :busy(first[0].ticket), 43)
  owner.answer(first[0], 43)
  expect owner.own_work is not none and owner.outbox.messages.is_empty()
}

test "no stop is sent for a merge that's abandoned" {
  var (owner, first) = with_parts_out()
  expect owner.offer_with_heartbeats([3], 22).size == 1
  for sent in owner.offer_with_heartbeats([4, 5], 121) { owner.answer(sent, 122) }
  owner.receive(first[1].helper, :busy(first[1].ticket), 122)
  owner.tick(122)
  expect owner.outbox.events.last() == :abandoned(1) and owner.outbox.messages.is_empty()
}

test "a backup has won once its answer is kept, even if its merge is then rejected" {
  var (owner, first) = with_parts_out()
  backups = owner.offer_with_heartbeats([3, 4], 22)
  for sent in owner.offer_with_heartbeats([5, 6], 121) { owner.answer(sent, 122) }
  expect owner.backup_counts.won == 0

  for sent in [backups[0], backups[0], first[1], backups[1]] { owner.answer(sent, 123) }

  expect owner.outbox.events.has(:merge_rejected(1, :inputs_replaced))
    and owner.backup_counts.won == 1
}

test "an install counts the helpers' time, and not the owner's" {
  var (owner, first) = with_own_backup()
  owner.answer(first[1], 43)
  owner.tick(43)
  expect owner.outbox.events.any(event => event is :installed(merge) and merge.helper_ticks == 21)
}
