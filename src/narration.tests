const ticket = Ticket { merge: 7, part: 1, attempt: 2 }

test "a line has the tick, the node and what happened" {
  expect line(42, :owner(OwnerId(0), :paused(8)))
    == "    42  owner 1    PAUSED writers: level 0 has 8 files"
  expect line(9, :helper(HelperId(2), Trouble { fault: :crash, from: 9, until: 50 }))
    == "     9  helper 3   crashed, and is down until tick 50"
}

test "a pause gives the limit" {
  expect owner_event(:paused(12)) == "PAUSED writers: level 0 has 12 files"
  expect owner_event(:paused(1)) == "PAUSED writers: level 0 has 1 file"
}

test "a rejection says what was rejected and why" {
  expect owner_event(:answer_rejected(ticket, :helper(HelperId(0)), :replaced))
    == "REJECTED merge 7 part 2 from helper 1: the helper had been replaced"
  expect owner_event(:merge_rejected(7, :inputs_replaced))
    == "REJECTED merge 7: another merge has replaced its inputs"
}

test "an install says what went in and what came out" {
  merge = Installed {
    merge: 7,
    output_level: 2,
    workers: [:helper(HelperId(0)), :owner],
    helper_ticks: 18,
    files_in: 5,
    files_out: 3,
    entries_in: 900,
    entries_out: 700,
    markers_dropped: 1,
  }

  expect installed(merge)
    == "installed merge 7 in level 2: 2 parts (1 by itself), 5 -> 3 files, 900 -> 700 entries, 1 marker dropped"
}

test "every other event names its merge, part and helper" {
  expect owner_event(:assigned(ticket, :owner)) == "gave merge 7 part 2 to itself"
  expect owner_event(:helper_lost(ticket, HelperId(2)))
    == "took merge 7 part 2 back from helper 3, having heard nothing of it"
  expect owner_event(:overdue(7)) == "released the inputs of merge 7, which is overdue"
  expect owner_event(:abandoned(7)) == "abandoned merge 7: another merge has replaced its inputs"
}

test "a stall says what kind it is, and when it ends" {
  expect helper_trouble(Trouble { fault: :freeze, from: 9, until: 50 })
    == "stalled in silence until tick 50"
  expect helper_trouble(Trouble { fault: :hang, from: 9, until: 50 })
    == "stalled until tick 50, but still sends heartbeats"
}

test "a backup says who has it, and isn't routine" {
  expect owner_event(:backed_up(ticket, :helper(HelperId(1))))
    == "backed up merge 7 part 2 on helper 2"
  expect owner_event(:backed_up(ticket, :owner)) == "backed up merge 7 part 2 on itself"
  expect not is_routine(:owner(OwnerId(0), :backed_up(ticket, :owner)))
}

test "a pause of over a thousand ticks is printed as plain digits" {
  expect owner_event(:resumed(3937)) == "resumed writers after 3937 ticks"
}

// What a script finds if it takes each run of digits for a number.
fn digit_runs(text: Str) -> List<Int> {
  text.bytes.split_where(byte => not byte.is_digit()).filter_map(digits => digits.to_int())
}

type Large = Int where 1000 <= it <= 1_000_000_000_000

test "a script reads every number in every kind of line whole" (n: Large) {
  (owner, helper) = (OwnerId(n - 1), HelperId(n - 1))
  attempt = Ticket { merge: n, part: n - 1, attempt: n }
  part_count = min(n, 2000)
  owner_events: List<OwnerEvent> = [
    :planned(events.Planned { merge: n, input_ids: [n, n], output_level: n, part_count: n }),
    :assigned(attempt, :helper(helper)),
    :backed_up(attempt, :helper(helper)),
    :helper_lost(attempt, helper),
    :answer_rejected(attempt, :helper(helper), :replaced),
    :overdue(n),
    :abandoned(n),
    :installed(Installed {
      merge: n,
      output_level: n,
      workers: List.filled(part_count, Worker.owner),
      helper_ticks: n,
      files_in: n,
      files_out: n,
      entries_in: n,
      entries_out: n,
      markers_dropped: n,
    }),
    :merge_rejected(n, :inputs_replaced),
    :paused(n),
    :resumed(n),
  ]

  happened = owner_events.map(event => Event.owner(owner, event))
    + machines.Fault.all.map(fault => Event.helper(helper, Trouble { fault, from: n, until: n }))
  for event in happened {
    numbers = digit_runs(line(n, event).replace("level 0", "level zero"))
    expect numbers.size >= 3 and numbers.all(number => number == n or number == part_count)
  }
}
