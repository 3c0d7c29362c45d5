import ./merges { Order }
import ./samples { file, plain_order, put }

// A file with one entry for each key from `from` up to, but not including, `to`. A higher id means
// newer entries.
fn full_file(id: Int, level: Size, from: Int, to: Int) -> File {
  file(id, level, List.filled_by(to - from, at => put(from + at, id * 10_000 + at)))
}

fn chosen_ids(files: [File], reserved: [Int], pause_files: PauseFiles = 8) -> List<Int>? {
  (try choose(files, Set.of(reserved), pause_files)).inputs.map(input => input.id)
}

fn crowded_level_0() -> List<File> {
  level_1: List<File> = [
    full_file(1, 1, 0, 10),
    full_file(2, 1, 25, 30),
    full_file(3, 1, 49, 60),
    full_file(4, 1, 60, 70),
  ]
  level_1 + [
    full_file(5, 0, 10, 20),
    full_file(6, 0, 10, 20),
    full_file(7, 0, 40, 50),
    full_file(8, 0, 40, 50),
  ]
}

test "nothing is due in an empty table, or with three files in level 0" {
  files = crowded_level_0()[..each(0, 7)]
  expect backlog(files, 8) == 0 and chosen_ids(files, []) is none
}

test "level 0 goes down together, with all of level 1 that lies within its keys" {
  expect backlog(crowded_level_0(), 8) == 40
  expect chosen_ids(crowded_level_0(), []) == [5, 6, 7, 8, 2, 3]
  expect choose(crowded_level_0(), Set(), 8)?.output_level == 1
}

test "level 0 is due at four files, or with fewer if they pause the writers" {
  (pause_files, due_at) = each((1, 1), (2, 2), (3, 3), (4, 4), (5, 4), (20, 4), (100, 4))
  for count in 0..=pause_files {
    files = List.filled_by(count, id => full_file(id, 0, 0, 10))
    if count < due_at {
      expect backlog(files, pause_files) == 0 and chosen_ids(files, [], pause_files) is none
    } else {
      expect backlog(files, pause_files) == 10 * count
      expect chosen_ids(files, [], pause_files) == files.map(input => input.id)
    }
  }
}

test "a merge waits for a reserved file that it needs" {
  expect chosen_ids(crowded_level_0(), [each(2, 5)]) is none
  expect chosen_ids(crowded_level_0() + [full_file(9, 0, 10, 20)], [5]) is none
  expect chosen_ids(crowded_level_0(), [1, 4]) is not none
}

test "a full level sends down its oldest file that's free to go" {
  files = [
    full_file(1, 2, 0, 100),
    full_file(4, 1, 1000, 2000),
    full_file(2, 1, 0, 1000),
    full_file(3, 1, 2000, 2100),
  ]
  expect backlog(files, 8) == 52
  expect chosen_ids(files, []) == [2, 1]
  expect chosen_ids(files, [1]) == [3]

  // What's already on its way down will make enough room.
  expect chosen_ids(files, [3]) is none
}

test "each level's share is four times the last" {
  (level, entries) = each((1, 2048), (2, 8192), (3, 32_768))
  expect backlog([full_file(1, level, 0, entries)], 8) == 0
  expect backlog([full_file(1, level, 0, entries + 1)], 8) == 1
}

test "level 0 waits while level 1 has more than twice its share" {
  level_0 = crowded_level_0().filter(file => file.level == 0)
  expect chosen_ids(level_0 + [full_file(1, 1, 0, 4096)], []) == [5, 6, 7, 8, 1]
  expect chosen_ids(level_0 + [full_file(1, 1, 0, 4097)], []) == [1]
}

fn part_sizes(inputs: [File]) -> List<Int> {
  orders = divide(inputs).map(range => Order { ..plain_order(inputs), range, file_size: 1 })

  expect merges.is_whole(orders.map(order => order.carry_out()), inputs)
  orders.map(order => merges.size_within(order.inputs, order.range))
}

test "a large merge is divided evenly, and a small one isn't divided" {
  expect part_sizes([full_file(1, 0, 0, 1024), full_file(2, 0, 512, 1536)]) == [512, 512, 512, 512]
  expect part_sizes([full_file(1, 0, 0, 1000)]) == [1000]
}

test "a merge of one busy key isn't divided" {
  key = each(0, 7)
  expect part_sizes([file(1, 0, List.filled_by(2000, at => put(key, at + 1)))]) == [2000]
}
