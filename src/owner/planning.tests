test "a higher limit doesn't put off merging, and all of level 0 goes down together" {
  var owner = without_helpers(pause_files: 20)
  owner.fill(19, 0)
  for now in 0..=42 { owner.tick(now) }
  expect owner.outbox.events.filter_map(event => if event is :planned(plan) {
    plan.input_ids.size
  } else {
    none
  }) == [4, 15 + 2]
}
