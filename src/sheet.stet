// Reads the rows of a CSV file. A mistake never quotes a cell, which could hold a surname.
import csv
import unicode

pub data Mistake { line: Int, reason: Text }

pub type Row { line: Int, cells: Map<Text, Text> }

// Returns the rows that aren't blank.
pub fn rows(text: Str, required_columns: [Str]) -> List<Row> {
  read_rows(text, required_columns) catch csv.ParseError { line, kind } {
    fail Mistake { line, reason: "{kind.message()}" }
  }
}

fn read_rows(text: Str, required_columns: [Str]) -> List<Row> {
  var reader = csv.named_reader(text, ','), found = List<Row>()
  reader.rename_columns(name => unicode.trim(name).lower_ascii().replace(" ", "_"))
  for column in required_columns {
    if not reader.names.has(column) {
      fail Mistake { line: 1, reason: "no column is named {column}" }
    }
  }

  while reader.next() {
    if reader.row.all(cell => unicode.trim(cell).is_empty()) { continue }
    var cells = Map<Text, Text>()
    for at, name in reader.names { cells[name] = unicode.trim(reader.row[at]) }
    found.push(Row { line: reader.line, cells })
  }

  found
}

// A column that the file leaves out is blank.
pub fn Row.cell(self, column: Str) -> Str { @cells.get(column) else "" }

pub fn Row.mistake(self, reason: Str) -> Mistake { Mistake { line: @line, reason } }

test "columns are found by name, as a spreadsheet writes them" {
  found = rows("\u{feff}Card,First Name\r\n,\r\n1,\" Mia \"\r\n", ["first_name"])
  expect found.map(row => (row.line, row.cell("first_name"), row.cell("family")))
    == [(3, "Mia", "")]
}

expect rows("a\u{a0}\n\u{a0}\n\u{2009}1\u{a0}\n", ["a"]).map(row => row.cell("a")) == ["1"]
expect rows(each("", "b\n"), ["a"]) fails Mistake { line: 1, reason: "no column is named a" }
expect rows(each("a\n1,2\n", "a\n\"1\n"), ["a"]) fails Mistake { line: 2, .. }
