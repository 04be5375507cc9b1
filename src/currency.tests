test "a code is three letters from A to Z, in either case" {
  expect Currency.read(each("EUR", "eur", "eUr")) == :code("EUR")
  cell = each("Euro", "EU", "E R", "978", "€", "ÉU", "ıSK", "EU@", "EU[", "eu`", "???")
  expect Currency.read(cell) == :other(cell)
}

test "no cell can pass for a missing currency, or add a line to a report" {
  expect Currency.read("").shown() == "???"
  expect Currency.read("???").shown() == `"???"`
  expect Currency.read("E\nR").shown() == `"E\u{a}R"`
}
