// Shorthand that the tests of several modules share.
import ./merges { Order, all_keys }
import ./runs { Entry, Key, Run, Sequence }
import ./tables { File }

pub fn put(key: Key, sequence: Sequence) -> Entry { Entry { key, sequence, value: sequence * 10 } }
pub fn marker(key: Key, sequence: Sequence) -> Entry { Entry { key, sequence, value: none } }

pub fn file(id: Int, level: Size, take entries: List<Entry>) -> File {
  File { id, level, run: Run(entries) }
}

// An order to merge all of the inputs' keys, in a table with no snapshots and no other files.
pub fn plain_order(inputs: [File]) -> Order {
  Order { inputs, range: all_keys, snapshots: [], other_files: [], file_size: 100 }
}

// Its 150 entries take a worker 7 ticks.
pub fn seven_tick_order() -> Order {
  plain_order([file(1, 0, List.filled_by(150, at => put(at, at + 1)))])
}
