// Shorthand that the tests of several modules share.
import ./runs { Entry, Key, Run, Sequence }
import ./tables { File }

pub fn put(key: Key, sequence: Sequence) -> Entry { Entry { key, sequence, value: sequence * 10 } }
pub fn marker(key: Key, sequence: Sequence) -> Entry { Entry { key, sequence, value: none } }

pub fn file(id: Int, level: Size, take entries: List<Entry>) -> File {
  File { id, level, run: Run(entries) }
}
