import ./merges { all_keys }
import ./samples { file, put }

fn job(id: Int, input_ids: [Int], output_level: Size, standing: Standing) -> Job {
  inputs = input_ids.map(input_id => file(input_id, 1, [put(input_id, input_id)]))
  Job { ..Job(id, Plan { inputs, output_level, ranges: [all_keys] }, 0), standing }
}

test "a merge stands in for an earlier, overdue one that moves some of its files to its level" {
  second = job(2, [1, 2], 2, :reserving)
  expect second.stands_in_for(job(1, [2, 3], 2, :overdue))

  expect not second.stands_in_for(job(each(2, 3), [2, 3], 2, :overdue))
  expect not second.stands_in_for(job(1, [3, 4], 2, :overdue))
  expect not second.stands_in_for(job(1, [2, 3], 1, :overdue))
  expect not second.stands_in_for(job(1, [2, 3], 2, each(Standing.reserving, :outdated)))
}
