// Shorthand that the tests of several modules share.
import ./runs { Entry, Key, Run, Sequence }
import ./tables { File }

pub fn put(key: Key, sequence: Sequence) -> Entry { Entry { key, sequence, value: sequence * 10 } }
pub fn marker(key: Key, sequence: Sequence) -> Entry { Entry { key, sequence, value: none } }

pub fn file(id: Int, level: Size, take entries: List<Entry>) -> File {
  File { id, level, run: Run(entries) }
}

// Returns the cells of each row below the heading of a table in the output.
pub fn table_rows(output: Str, heading: Str) -> List<List<Text>> {
  section =
    output.split_text("\n\n").first_where(text => text.contains(heading)) else panic("no {heading}")
  section.lines()[1..].map(line => line.words().map(word => copy word))
}
