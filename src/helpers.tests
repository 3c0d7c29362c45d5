import ./messages { Report }
import ./samples { seven_tick_order }

const ticket = Ticket { merge: 1, part: 0, attempt: 1 }

fn report(owner: Int, take what: Report) -> Message { :to_owner(OwnerId(owner), HelperId(3), what) }

fn Helper.run(edit self, from: Tick, to: Tick) -> List<Message> {
  var outbox = List<Message>()
  for now in from..to {
    @work(now, edit outbox)
    @send_heartbeat(now, edit outbox)
  }

  outbox
}

test "an idle helper offers itself to every owner at each heartbeat" {
  var helper = Helper(HelperId(3), 2)
  expect helper.run(0, 5) == [report(0, :idle), report(1, :idle)]
  expect helper.run(5, 6) == [report(0, :idle), report(1, :idle)]
}

test "a helper reports while it works, then answers and offers itself at once" {
  var helper = Helper(HelperId(3), 2), outbox = List<Message>()
  helper.receive(OwnerId(1), ticket, seven_tick_order(), edit outbox)

  expect helper.run(0, 6) == [report(1, :working(ticket)), report(1, :working(ticket))]
  expect helper.run(6, 7) == [
    report(1, :done(ticket, seven_tick_order().carry_out())),
    report(0, :idle),
    report(1, :idle),
  ]
}

test "a busy helper ignores a repeat of its order, and turns down any other" {
  var helper = Helper(HelperId(3), 2), outbox = List<Message>()
  retry = Ticket { ..ticket, attempt: 2 }
  for (owner, sent) in [(1, ticket), (1, ticket), (0, ticket), (1, retry)] {
    helper.receive(OwnerId(owner), sent, seven_tick_order(), edit outbox)
  }

  expect outbox == [report(0, :busy(ticket)), report(1, :busy(retry))]
  expect helper.task?.owner == OwnerId(1)
}

test "a stopped helper drops its part, and offers itself at once" {
  var helper = Helper(HelperId(3), 2), outbox = List<Message>()
  helper.receive(OwnerId(1), ticket, seven_tick_order(), edit outbox)
  _ = helper.run(0, 2)

  expect helper.stop(OwnerId(1), ticket, 2)
  expect helper.run(2, 3) == [report(0, :idle), report(1, :idle)]

  // A repeat of the stop doesn't bring the next offer forward.
  expect not helper.stop(OwnerId(1), ticket, 3) and helper.run(3, 7).is_empty()
}

test "a helper ignores a stop for another owner, merge, part or attempt" {
  var helper = Helper(HelperId(3), 2), outbox = List<Message>()
  helper.receive(OwnerId(1), ticket, seven_tick_order(), edit outbox)
  (owner, stopped) = each(
    (0, ticket),
    (1, Ticket { ..ticket, merge: 2 }),
    (1, Ticket { ..ticket, part: 1 }),
    (1, Ticket { ..ticket, attempt: 2 }),
  )

  expect not helper.stop(OwnerId(owner), stopped, 0)
  expect helper.run(0, 7).has(report(1, :done(ticket, seven_tick_order().carry_out())))
}
