fn sample() -> Run {
  Run([
    Entry { key: 7, sequence: 2, value: 20 },
    Entry { key: 3, sequence: 4, value: 40 },
    Entry { key: 7, sequence: 9, value: none },
    Entry { key: 7, sequence: 5, value: 50 },
  ])
}

test "a run is sorted by key, with the newest entry first" {
  expect sample().entries.map(entry => entry.sequence) == [4, 9, 5, 2]
  expect sample().summary == Summary { first_key: 3, last_key: 7, oldest: 2, newest: 9 }
}

test "a lookup finds the newest entry that isn't too new" {
  run = sample()
  expect run.find(7, 9)?.sequence == 9 and run.find(7, 8)?.sequence == 5
  expect run.find(7, 2)?.sequence == 2 and run.find(7, 1) is none
  expect run.find(3, 3) is none
  expect run.find(each(2, 5, 8), 9) is none
}
