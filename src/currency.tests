test "a code is three letters from A to Z, in either case" {
  expect Currency.read(each("EUR", "eur", "eUr")) == :code("EUR")
  cell = each("Euro", "EU", "E R", "978", "€", "ÉU", "ıSK", "EU@", "EU[", "eu`", "???")
  expect Currency.read(cell) == :other(cell)
}

test "no cell can pass for a missing currency, or add a line to a report" {
  expect Currency.read("").shown() == "???"
  expect Currency.read("???").shown() == `"???"`
  expect Currency.read("E\nR").shown() == `"E\u{a}R"`
}

test "just the listed codes have no decimals or three" {
  letters = "ABCDEFGHIJKLMNOPQRSTUVWXYZ".char_list()
  codes = letters.flat_map(a => letters.flat_map(b => letters.map(c => "{a}{b}{c}")))
  by_places = codes.group_by(code => Currency.read(code).places())
  expect by_places.size == 3 and by_places.has(2)
  expect by_places[0].join(", ")
    == "BIF, CLP, DJF, GNF, ISK, JPY, KMF, KRW, PYG, RWF, UGX, VND, VUV, XAF, XOF, XPF"
  expect by_places[3].join(", ") == "BHD, IQD, JOD, KWD, LYD, OMR, TND"
  expect Currency.read(each("", "JPY.")).places() == 2
}
