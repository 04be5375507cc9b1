// How a file's header and rows are read, and which rows are skipped as blank.
import ./intake
import ./intake_helpers { comparison_in, cut_off, entries, problems_in, send, send_file }

fn why_rejected(contents: [u8]) -> Text {
  _ = read(contents) catch rejection { return rejection.problems[0].message() }
  "accepted"
}

test "a spreadsheet's export is read" {
  rows = read("\u{feff}Payee, Amount ,KEY,\r\n\"Acme,\nInc\", 12.5, P1\u{a0},\r\n,,,\r\n\r\n,3,P2,")
  expect rows == [
    Row { line: 2, key: "P1", amount: "12.5", details: Map.of_pairs([("payee", "Acme,\nInc")]) },
    Row { line: 6, key: "P2", amount: "3" },
  ]
}

test "blank rows above the header are skipped" {
  expect read(",\n\"\",\"\"\n\nkey,amount\nP1,1\n") == [Row { line: 5, key: "P1", amount: "1" }]
  expect why_rejected(",\n,\n") == "there's no column named key"
}

test "spaces in the other fields are kept" {
  expect read("key,amount,payee\nP1,1, Acme \n")[0].details["payee"] == " Acme "
}

test "a header alone is a batch with no payments" { expect read("key,amount\n").is_empty() }

test "a file that isn't a table of payments is rejected" {
  expect why_rejected([0xff]) == "the file isn't UTF-8 text"
  expect why_rejected("") == "there's no column named key"
  expect why_rejected("key,sum\n") == "there's no column named amount"
  expect why_rejected("key,amount,\nP1,1,200\n") == "line 2 has a value in a column with no name"
}

test "a file that isn't valid CSV is rejected" {
  expect why_rejected("key,amount\nP1,1,200\n")
    == "the file isn't valid CSV: a row has a different number of cells than the header, on line 2"
  expect read("key,amount\nP1,\"1\n") fails Rejection {
    problems: [:not_csv(csv.ParseError { kind: :unclosed_quote, .. })],
  }

  expect read("key,amount,Amount\n") fails Rejection {
    problems: [:not_csv(csv.ParseError { kind: :duplicate_column, .. })],
  }
}

test "a row that's too short or too long is rejected, and so is a repeated column" {
  expect read("key,amount,payee\nP1,1,Ann\n{each("P2,2", "P2,2,Bo,", ",")}\n") fails Rejection {
    problems: [:not_csv(csv.ParseError { line: 3, kind: :wrong_cell_count })],
  }

  expect read("\nkey,amount,note,{each("note", " NOTE", "Key")}\n") fails Rejection {
    problems: [:not_csv(csv.ParseError { line: 2, kind: :duplicate_column })],
  }
}

test "a row of spaces has to be as wide as the header, like a row of empty cells" {
  row = each(`""`, `" "`, "\"\n\"", "\" \r\n \"", " , ", " , , , ")
  expect read("key,amount,payee\nP1,1,\"x\n\"\n \n{row}\n") fails Rejection {
    problems: [:not_csv(csv.ParseError { line: 5, kind: :wrong_cell_count })],
  }
}

test "an invisible character that a key would keep isn't a space" {
  expect read("key,amount\n\u{200b},\n") == [Row { line: 2, key: "\u{200b}", amount: "" }]
}

test "lines and rows of spaces are skipped, but a payment's own spaces are kept" with intake {
  send_file("rent.r1.csv", "  \nkey,amount,payee\nA,1,\"x\n  \ny\"\n, , \n\t\nB,2, \n")
  expect entries() == "0001-r1-accepted"
  expect comparison_in("0001-r1-accepted").lines()[..6] == [
    "Payments: 0 -> 2 (+2)",
    "Total: 0.00 -> 3.00 (+3.00)",
    "",
    "Added: 2 payments (+3.00)",
    `  A  1.00  payee="x\u{a}  \u{a}y"`,
    `  B  2.00  payee=" "`,
  ]
}

test "a skipped line is still counted, and a row that's narrow or has a value isn't skipped"
    with intake {
  send("rent.r1.csv", "A,1\n   \nA,2\n")
  send("rent.r2.csv", "A,1\n  ")
  send_file("rent.r3.csv", "key,amount,payee\nA,1,x\n, \n")
  send_file("rent.r4.csv", "key,amount,payee\nA,1,x\n , ,y\n")
  expect problems_in("0001-r1-rejected") == ["key A is repeated, on lines 2, 4"]
  expect problems_in("0002-r2-rejected") == [cut_off]
  expect problems_in("0003-r3-rejected") == [
    "the file isn't valid CSV: a row has a different number of cells than the header, on line 3",
  ]

  expect problems_in("0004-r4-rejected")
    == ["line 3 has no key", `line 3 has "" where an amount such as 1250.00 belongs`]
}

test "column names that only match in capitals are different columns" with intake {
  send_file("rent.r1.csv", "key,amount,Straße\nA,1,Ring\n")
  send_file("rent.r2.csv", "key,amount,STRASSE\nA,1,Ring\n")
  expect comparison_in("0002-r2-accepted").ends_with("""
    Amended: 1 payment (0.00)
      A
        strasse: "" -> "Ring"
        "straße": "Ring" -> ""

    Unchanged: 0 payments (0.00)
    """)
}

test "two ditto marks swallow a row, and a lone CR is invalid even among spaces" with intake {
  send_file("rent.r1.csv", "key,amount,payee\nA,1,Acme\nB,2,\"\nA,3,\"\n")
  send("rent.r2.csv", "A,1\n \r \nB,2\n")
  expect comparison_in("0001-r1-accepted").lines()[..6] == [
    "Payments: 0 -> 2 (+2)",
    "Total: 0.00 -> 3.00 (+3.00)",
    "",
    "Added: 2 payments (+3.00)",
    `  A  1.00  payee="Acme"`,
    `  B  2.00  payee="\u{a}A,3,"`,
  ]

  expect problems_in("0002-r2-rejected") == [
    "the file isn't valid CSV: a CR isn't followed by an LF, on line 3 (a line has to end in LF or CRLF)",
  ]
}

// The rest of this file draws a CSV file, writes it without the library, and reads it back.
table Column | header: Str            | read_as: Str {
  key        | "key"                  | "key"
  amount     | "amount"               | "amount"
  currency   | "currency"             | "currency"
  payee      | "payee"                | "payee"
  due        | "due, \"local\"\ndate" | "due, \"local\"\ndate"
  keyword    | "Überweisungs-Key"     | "überweisungs-key"
  unnamed    | ""                     | ""
  spare      | " "                    | ""
}

type Piece = plain(Char) | space | no_break_space | comma | quote | lf | crlf | cr
type Pieces = List<Piece> where it.size <= 4
data Cell { pieces: Pieces, is_quoted: Bool }

// A column comes before those with a higher rank.
data Heading { rank: u8, is_left_out: Bool, is_shouted: Bool, is_padded: Bool, is_quoted: Bool }

table Space | text: Str {
  nothing   | ""
  spaces    | "  "
  tab       | "\t"
  unusual   | "\u{a0}\u{b}\u{85}\u{3000}"
}

type Blank = line(Space) | cells(first: Space, others: Space) | quoted_cells(Space)
type Blanks = List<Blank> where it.size <= 2
data Line { blanks_above: Blanks, cells: [Cell; 6], ends_in_crlf: Bool }
type Lines = List<Line> where it.size <= 6

data CsvFile {
  has_byte_order_mark: Bool,
  blanks_above: Blanks,
  headings: [Heading; 8],
  lines: Lines,
  blanks_below: Blanks,
  has_last_line_break: Bool,
}

fn Cell.value(self) -> Text {
  @pieces
    .map(piece => match piece {
      :plain(char) => "{char}"
      :space => " "
      :no_break_space => "\u{a0}"
      :comma => ","
      :quote => "\""
      :lf => "\n"
      :crlf => "\r\n"
      :cr => "\r"
    })
    .join("")
}

fn written(value: Str, is_quoted: Bool) -> Text {
  needs_quotes = value.bytes.any(byte => byte is ',' | '"' | '\r' | '\n')
  if is_quoted or needs_quotes { "\"{value.replace("\"", "\"\"")}\"" } else { value }
}

fn without_spaces_around(value: Str) -> Text {
  chars = value.char_list()
  first = chars.find_where(char => not char.is_space()) else return ""
  last = chars.find_last_where(char => not char.is_space()) else first
  chars[first..last + 1].map(char => "{char}").join("")
}

fn CsvFile.columns(self) -> List<Column> {
  Column.all
    .filter(column => column is :key | :amount or not @headings[Int(column)].is_left_out)
    .sorted_by(column => @headings[Int(column)].rank)
}

fn CsvFile.header(self) -> Text {
  @columns()
    .map(column => {
      heading = @headings[Int(column)]
      name: Text = if heading.is_shouted { column.header.upper_ascii() } else { column.header }
      written(if heading.is_padded { "\u{a0}{name} " } else { name }, heading.is_quoted)
    })
    .join(",")
}

fn CsvFile.blank_rows(self, blanks: [Blank], line_break: Str) -> Text {
  commas = ",".repeat(@columns().size - 1)
  blanks
    .map(blank => match blank {
      :line(space) => "{space.text}{line_break}"
      :cells(first, others) => "{first.text}{commas.replace(",", ",{others.text}")}{line_break}"
      :quoted_cells(space) => "\"{space.text}\"{commas.replace(",", ",\"\"")}{line_break}"
    })
    .join("")
}

// Returns the file, and the rows that it stands for.
fn CsvFile.text_and_rows(self) -> (Text, List<Row>) {
  var file = if @has_byte_order_mark { "\u{feff}" } else { "" }, rows = List<Row>()
  file.add("{@blank_rows(@blanks_above, "\n")}{@header()}")
  for line in @lines {
    line_break = if line.ends_in_crlf { "\r\n" } else { "\n" }
    file.add("{line_break}{@blank_rows(line.blanks_above, line_break)}")
    var row = Row { line: file.count("\n") + 1, key: "", amount: "" }
    var cells = List<Text>(), is_blank = true
    for column in @columns() {
      cell = line.cells.get(Int(column)) else Cell { pieces: [], is_quoted: false }
      value = cell.value()
      cells.push(written(value, cell.is_quoted))
      if value.is_empty() { continue }
      if not without_spaces_around(value).is_empty() { is_blank = false }
      match column {
        :key => row.key = without_spaces_around(value)
        :amount => row.amount = without_spaces_around(value)
        :currency => row.currency = without_spaces_around(value)
        else => row.details[column.read_as] = value
      }
    }

    file.add(cells.join(","))
    if not is_blank { rows.push(row) }
  }

  file.add("\n{@blank_rows(@blanks_below, "\n")}")
  if not @has_last_line_break { _ = file.pop() }
  (file, rows)
}

test "every row and cell that was sent arrives under its key and its column" (drawn: CsvFile) {
  (file, rows) = drawn.text_and_rows()
  expect read(file) == rows
}
