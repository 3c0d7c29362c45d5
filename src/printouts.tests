// Reads the tables that a run prints, so that a test can ask for a cell by its column's heading.

// The cells are in the order that they were printed.
pub data Row { cells: Map<Text, Text> }

pub fn Row.text(self, heading: Str) -> Text { @cells.get(heading) else panic("no {heading}") }

pub fn Row.number(self, heading: Str) -> Int {
  @text(heading).to_int() else panic("{heading} isn't a whole number")
}

pub fn column(rows: [Row], heading: Str) -> List<Int> { rows.map(row => row.number(heading)) }

// The last column has no printed heading, and is called "bar" here. It's "" if a row has no bar.
pub fn timeline_rows(output: Str) -> List<Row> {
  lines = table_with(output, "backlog")
  headings = cells(lines[0]) + ["bar"]
  lines[1..].map(
    line => row(headings, if line.ends_with("#") { cells(line) } else { cells(line) + [""] })
  )
}

// The first column has no printed heading, and is called "owner" here.
pub fn owner_rows(output: Str) -> List<Row> {
  lines = table_with(output, "mean wait")
  headings = cells("owner  {lines[0]}")
  lines[1..].map(line => row(headings, cells(line)))
}

fn table_with(output: Str, heading: Str) -> List<Str> {
  section =
    output.split_text("\n\n").first_where(text => text.contains(heading)) else panic("no {heading}")
  section.lines()
}

// Columns are at least two spaces apart, while a cell such as "owner 1" may have one inside it.
fn cells(line: Str) -> List<Text> {
  line.split_text("  ").filter(cell => not cell.is_blank()).map(cell => copy cell.trim())
}

fn row(headings: [Text], texts: [Text]) -> Row {
  expect texts.size == headings.size
  Row { cells: Map.of_pairs(List.filled_by(texts.size, at => (headings[at], texts[at]))) }
}
