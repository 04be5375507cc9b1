// Reads the rows of a revision's CSV file.
import csv
import unicode
import ./rejection { Rejection }

// A row as it was sent. Its key may be empty or repeated, and its amount may not be a number.
pub data Row { line: Size, key: Text, amount: Text, details: Map<Text, Text> = Map() }

const required_columns: List<Text> = ["key", "amount"]

pub fn read(contents: [u8]) -> List<Row> {
  text = contents.utf8() else fail Rejection.of(:not_utf8)
  read_csv(text) catch csv.ParseError(error) { fail Rejection.of(:not_csv(error)) }
}

fn read_csv(text: Str) -> List<Row> {
  var reader = csv.named_reader(text, ','), rows = List<Row>()
  reader.rename_columns(name => unicode.lower(unicode.trim(name)))
  for name in required_columns {
    if not reader.names.has(name) { fail Rejection.of(:missing_column(name)) }
  }

  while reader.next() {
    // A spreadsheet saves a blank row as a row of empty cells.
    if reader.row.any(cell => not cell.is_empty()) { rows.push(current_row(reader)) }
  }

  rows
}

fn current_row(reader: csv.Reader) -> Row {
  var row = Row { line: reader.line, key: "", amount: "" }
  for index, cell in reader.row {
    if cell.is_empty() { continue }
    match reader.names[index] {
      "key" => row.key = unicode.trim(cell)  // A stray space mustn't hide a repeated key.
      "amount" => row.amount = unicode.trim(cell)
      "" => fail Rejection.of(:unnamed_column(reader.line))
      column => row.details[column] = cell
    }
  }

  row
}
