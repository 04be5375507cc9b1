fn why_rejected(contents: [u8]) -> Text {
  _ = read(contents) catch rejection { return rejection.problems[0].message() }
  "accepted"
}

test "a spreadsheet's export is read" {
  rows = read("\u{feff}Payee, Amount ,KEY,\r\n\"Acme,\nInc\", 12.5, P1\u{a0},\r\n,,,\r\n\r\n,3,P2,")
  expect rows == [
    Row { line: 2, key: "P1", amount: "12.5", details: Map.of_pairs([("payee", "Acme,\nInc")]) },
    Row { line: 6, key: "P2", amount: "3" },
  ]
}

test "spaces in the other fields are kept" {
  expect read("key,amount,payee\nP1,1, Acme \n")[0].details["payee"] == " Acme "
}

test "a header alone is a batch with no payments" { expect read("key,amount\n").is_empty() }

test "a file that isn't a table of payments is rejected" {
  expect why_rejected([0xff]) == "the file isn't UTF-8 text"
  expect why_rejected("") == "there's no column named key"
  expect why_rejected("key,sum\n") == "there's no column named amount"
  expect why_rejected("key,amount,\nP1,1,200\n") == "line 2 has a value in a column with no name"
}

test "a file that isn't valid CSV is rejected" {
  expect why_rejected("key,amount\nP1,1,200\n")
    == "the file isn't valid CSV: a row has a different number of cells than the header, on line 2"
  expect read("key,amount\nP1,\"1\n") fails Rejection {
    problems: [:not_csv(csv.ParseError { kind: :unclosed_quote, .. })],
  }

  expect read("key,amount,Amount\n") fails Rejection {
    problems: [:not_csv(csv.ParseError { kind: :duplicate_column, .. })],
  }
}
