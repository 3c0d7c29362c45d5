import ./messages { HelperId, OwnerId, Request, Ticket }
import ./samples { plain_order }

// Plays one tick, in which each owner sends an order for each "o" in its text, and a stop for each
// "s". Each asks a different helper. Returns who sent what, in the order that it went out.
fn Queue.play(edit self, sends: [Str]) -> Text {
  ticket = Ticket { merge: 1, part: 0, attempt: 1 }
  order = plain_order([])
  outboxes = List.filled_by(sends.size, id => Outbox {
    messages: sends[id].bytes.map(letter => {
      request: Request = if letter == 'o' { :order(ticket, order) } else { :stop(ticket) }
      Message.to_helper(HelperId(id), OwnerId(id), request)
    }),
  })

  @line_up(outboxes)
    .map(message => {
      :to_helper(_, owner, request) = message else panic("owners only write to helpers")
      "{Int(owner) + 1}{if request is :stop(_) { "s" } else { "o" }}"
    })
    .join(" ")
}

test "the queue starts in order of number, and each owner's messages keep their order" {
  var queue = Queue(3)
  expect queue.play(["so", "os", "oo"]) == "1s 1o 2o 2s 3o 3o"
  expect queue.play(["so", "os", "oo"]) == "2o 2s 3o 3o 1s 1o"
}

test "only the foremost of those that sent an order moves to the back" {
  var queue = Queue(4)
  expect queue.play(["s", "o", "", "o"]) == "1s 2o 4o"
  expect queue.play(["o", "o", "o", "o"]) == "1o 3o 4o 2o"
  expect queue.play(["o", "o", "", ""]) == "2o 1o"
  expect queue.play(["s", "s", "s", "s"]) == "3s 4s 1s 2s"
}

test "stops, and one owner's orders, leave the queue as it is" {
  var queue = Queue(3)
  _ = queue.play(each(["", "", ""], ["oo", "", ""], ["s", "s", "s"], ["o", "s", "s"]))
  expect queue.play(["o", "o", "o"]) == "1o 2o 3o"
}
