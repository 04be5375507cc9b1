// Reads the rows of a revision's CSV file.
import csv
import unicode
import ./rejection { Rejection }

// A row as it was sent. Its key may be empty or repeated, and its amount may not be a number.
pub data Row { line: Size, key: Text, amount: Text, details: Map<Text, Text> = Map() }

const required_columns: List<Text> = ["key", "amount"]

pub fn read(contents: [u8]) -> List<Row> {
  text = contents.utf8() else fail Rejection.of(:not_utf8)
  read_csv(text) catch csv.ParseError(error) { fail Rejection.of(:not_csv(error)) }
}

// This doesn't use csv.named_reader, which would take a blank row at the top for the header.
fn read_csv(text: Str) -> List<Row> {
  var reader = csv.reader(text, ','), rows = List<Row>()
  names = read_header(edit reader)
  for name in required_columns {
    if not names.has(name) { fail Rejection.of(:missing_column(name)) }
  }

  while reader.next() {
    if reader.row.size != names.size {
      fail csv.ParseError { line: reader.line, kind: :wrong_cell_count }
    }

    if not is_blank(reader.row) { rows.push(row_of(names, reader.row, reader.line)) }
  }

  rows
}

// A spreadsheet saves a blank row as a row of empty cells.
fn is_blank(cells: [Text]) -> Bool { cells.all(cell => cell.is_empty()) }

// Returns the column names, from the first row that isn't blank.
fn read_header(edit reader: csv.Reader) -> List<Text> {
  while reader.next() {
    if not is_blank(reader.row) { return column_names(reader.row, reader.line) }
  }

  []
}

fn column_names(header: [Text], line: Size) -> List<Text> {
  names = header.map(name => unicode.lower(unicode.trim(name)))
  var seen = Set<Text>()
  for name in names {
    if not name.is_empty() and seen.has(name) {
      fail csv.ParseError { line, kind: :duplicate_column }
    }

    seen.add(name)
  }

  names
}

fn row_of(names: [Text], cells: [Text], line: Size) -> Row {
  require cells.size == names.size

  var row = Row { line, key: "", amount: "" }
  for index, cell in cells {
    if cell.is_empty() { continue }
    match names[index] {
      "key" => row.key = unicode.trim(cell)  // A stray space mustn't hide a repeated key.
      "amount" => row.amount = unicode.trim(cell)
      "" => fail Rejection.of(:unnamed_column(line))
      column => row.details[column] = cell
    }
  }

  row
}
