// Reads the rows of a revision's CSV file.
import csv
import unicode
import ./rejection { Rejection }

// A row as it was sent. Its key may be empty or repeated, and its amount may not be a number.
pub data Row {
  line: Size,
  key: Text,
  amount: Text,
  currency: Text = "",
  details: Map<Text, Text> = Map(),
}

// Every real text meets the limit on size in these two, but a proof's texts have none.
spec fn is_trimmed(field: Text, cell: Text) -> Bool {
  cell.size <= Size.max_items() and field == unicode.trim(cell)
}

spec fn is_name_for(name: Text, heading: Text) -> Bool {
  heading.size <= Size.max_items()
    and unicode.lower(unicode.trim(heading)) returns _
    and name == unicode.lower(unicode.trim(heading))
}

// Whether the row has this cell in the place that its column calls for.
spec fn Row.holds(self, column: Text, cell: Text) -> Bool {
  match column {
    "key" => is_trimmed(@key, cell)
    "amount" => is_trimmed(@amount, cell)
    "currency" => is_trimmed(@currency, cell)
    "" => cell.is_empty()
    else => if cell.is_empty() { not @details.has(column) } else { @details.get(column) == cell }
  }
}

// Every cell is under its own column, and no field is made up.
spec fn Row.stands_for(self, names: [Text], cells: [Text]) -> Bool {
  cells.size == names.size
    and (every index in 0..names.size { @holds(names[index], cells[index]) })
    and (@currency.is_empty() or names.has("currency"))
    and (every column, _ in @details {
      names.has(column) and column is not "key" | "amount" | "currency"
    })
}

spec fn are_names_in(names: [Text], header: [Text]) -> Bool {
  names.size == header.size
    and every index in 0..names.size { is_name_for(names[index], header[index]) }
}

// The records that have anything but spaces in them.
spec fn filled(records: [List<Text>]) -> [List<Text>] {
  records.filter(cells => any cell in cells { not is_trimmed("", cell) })
}

spec fn are_rows_of(rows: [Row], names: [Text], records: [List<Text>]) -> Bool {
  records.size == rows.size + 1
    and are_names_in(names, records[0])
    and names.has("key")
    and names.has("amount")
    and every index in 0..rows.size { rows[index].stands_for(names, records[index + 1]) }
}

// A file's records, with its header and its blank rows, and the names that its header gives.
spec data Table { records: List<List<Text>>, names: List<Text> }

spec fn Table.explains(self, text: [u8], rows: [Row]) -> Bool {
  csv.has_same_cells(@records, csv.table_of(csv.without_bom(text, true), ','))
    and are_rows_of(rows, @names, filled(@records))
}

pub fn read(contents: [u8]) -> List<Row> {
  // After the header, each record that isn't blank becomes one row, in order.
  claim if succeeds {
    any table: Table { table.explains(contents, result) }
  }

  text = contents.utf8() else fail Rejection.of(:not_utf8)
  read_csv(text) catch csv.ParseError(error) { fail Rejection.of(:not_csv(error)) }
}

// This doesn't use csv.named_reader, which would take a blank row at the top for the header.
fn read_csv(text: Str) -> List<Row> {
  claim if succeeds {
    any table: Table { table.explains(text, result) }
  }

  var reader = csv.reader(text, ','), names = List<Text>(), rows = List<Row>()
  var lines = LineFinder { rest: text }
  spec whole = csv.table_of(csv.without_bom(text, true), ',')
  spec var records = List<List<Text>>()
  while reader.next() {
    invariant whole[records.size..] == csv.table_of(reader.remaining(), ',')

    // The records so far are the start of the file's, and the reader has the rest.
    invariant csv.has_same_cells(records, whole[..records.size])
    invariant if names.is_empty() {
      filled(records).is_empty() and rows.is_empty()
    } else {
      are_rows_of(rows, names, filled(records))
    }

    spec records = records + [reader.row]

    // Even a blank row has to be as wide as the header above it, unless it's a line of spaces.
    is_misfit = not names.is_empty() and reader.row.size != names.size
    if is_blank(reader.row) and (not is_misfit or lines.has_only_spaces(reader.line)) { continue }
    if is_misfit {
      fail csv.ParseError { line: reader.line, kind: :wrong_cell_count }
    }

    if names.is_empty() {
      names = column_names(reader.row, reader.line)
    } else {
      rows.push(row_of(names, reader.row, reader.line))
    }
  }

  if names.is_empty() { fail Rejection.of(:missing_column("key")) }
  prove Table { records, names }.explains(text, rows)
  rows
}

// Str.is_blank would also allow invisible characters, which a key doesn't lose.
fn is_spaces(text: Str) -> Bool { unicode.trim(text).is_empty() }

// A spreadsheet saves a blank row as a row of empty cells, and some tools pad those.
fn is_blank(cells: [Text]) -> Bool { cells.all(cell => is_spaces(cell)) }

// The CSV reader gives the same cell for a line of spaces as for `" "`, which is a narrow row, so
// only the text tells them apart. `rest` starts at line `number`.
type LineFinder { rest: Str, number: Size = 1 }

// It only moves forward, so the text is searched once at most.
fn LineFinder.has_only_spaces(edit self, line: Size) -> Bool {
  while @number < line {
    @rest = @rest.cut('\n').1 else return false
    @number += 1
  }

  is_spaces(@rest.cut('\n').0)
}

fn column_names(header: [Text], line: Size) -> List<Text> {
  claim if succeeds {
    are_names_in(result, header) and csv.are_nonempty_names_unique(result)
  }

  claim if succeeds { result.has("key") and result.has("amount") }

  var names = List<Text>(), seen = Set<Text>()
  for heading in header {
    invariant every name in names { seen.has(name) }

    name = unicode.lower(unicode.trim(heading))
    if not name.is_empty() and seen.has(name) {
      fail csv.ParseError { line, kind: :duplicate_column }
    }

    seen.add(name)
    names.push(name)
  }

  if not names.has("key") { fail Rejection.of(:missing_column("key")) }
  if not names.has("amount") { fail Rejection.of(:missing_column("amount")) }
  names
}

fn row_of(names: [Text], cells: [Text], line: Size) -> Row {
  require cells.size == names.size
  proved require csv.are_nonempty_names_unique(names)
  claim if succeeds { result.stands_for(names, cells) }

  var row = Row { line, key: "", amount: "" }
  for index, cell in cells {
    invariant every done in 0..index { row.holds(names[done], cells[done]) }
    invariant every column, _ in row.details {
      names[..index].has(column) and column is not "key" | "amount" | "currency"
    }

    invariant row.key.is_empty() or names[..index].has("key")
    invariant row.amount.is_empty() or names[..index].has("amount")
    invariant row.currency.is_empty() or names[..index].has("currency")

    if cell.is_empty() { continue }
    match names[index] {
      "key" => row.key = unicode.trim(cell)  // A stray space mustn't hide a repeated key.
      "amount" => row.amount = unicode.trim(cell)
      "currency" => row.currency = unicode.trim(cell)
      "" => fail Rejection.of(:unnamed_column(line))
      column => row.details[column] = cell
    }
  }

  row
}
