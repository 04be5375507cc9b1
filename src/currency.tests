// Which codes are good, and how a batch with currencies is totaled, reported and logged.
import ./intake
import ./intake_helpers { comparison_in, problems_in, send, send_file, send_with_currencies }
import ./verdict { reasons_against }

test "a code is three letters from A to Z, in either case" {
  expect Currency.read(each("EUR", "eur", "eUr")) == :code("EUR")
  cell = each("Euro", "EU", "E R", "978", "€", "ÉU", "ıSK", "EU@", "EU[", "eu`", "???")
  expect Currency.read(cell) == :other(cell)
}

test "no cell can pass for a missing currency, or add a line to a report" {
  expect Currency.read("").shown() == "???"
  expect Currency.read("???").shown() == `"???"`
  expect Currency.read("E\nR").shown() == `"E\u{a}R"`
}

test "just the listed codes have no decimals or three" {
  letters = "ABCDEFGHIJKLMNOPQRSTUVWXYZ".char_list()
  codes = letters.flat_map(a => letters.flat_map(b => letters.map(c => "{a}{b}{c}")))
  by_places = codes.group_by(code => Currency.read(code).places())
  expect by_places.size == 3 and by_places.has(2)
  expect by_places[0].join(", ")
    == "BIF, CLP, DJF, GNF, ISK, JPY, KMF, KRW, PYG, RWF, UGX, VND, VUV, XAF, XOF, XPF"
  expect by_places[3].join(", ") == "BHD, IQD, JOD, KWD, LYD, OMR, TND"
  expect Currency.read(each("", "JPY.")).places() == 2
}

test "if any row has a currency, every row needs a good one" {
  expect reasons_against("key,amount,currency\nA,1,\nB,1, \n").is_empty()
  expect reasons_against("key,amount, Currency\nA,1, eur\u{a0}\nB,1,XYZ\n").is_empty()
  expect reasons_against("key,amount,currency\nA,1, \nB,1,EUR\n,x, Euro\n") == [
    `line 2 has "" where a currency such as EUR belongs`,
    "line 4 has no key",
    `line 4 has "x" where an amount such as 1250.00 belongs`,
    `line 4 has "Euro" where a currency such as EUR belongs`,
  ]

  expect reasons_against("key,amount,currency\nA,1,€\nB,1,\n") == [
    `line 2 has "€" where a currency such as EUR belongs`,
    `line 3 has "" where a currency such as EUR belongs`,
  ]
}

test "a line's bad currency comes after its bad amount, whose example suits the currency"
    with intake {
  send_with_currencies(
    "rent.r1.csv",
    "P1,5,Euro\nP2,x,\nP1,0.5,JPY\nP4,1.000,JPY\nP5,1.2345,KWD\nP6,12.500,EUR\nP7,12.500,KWD",
  )
  expect problems_in("0001-r1-rejected").join("\n") == """
    key P1 is repeated, on lines 2, 4
    line 2 has "Euro" where a currency such as EUR belongs
    line 3 has "x" where an amount such as 1250.00 belongs
    line 3 has "" where a currency such as EUR belongs
    line 4 has "0.5" where an amount such as 1250 belongs
    line 5 has "1.000" where an amount such as 1250 belongs
    line 6 has "1.2345" where an amount such as 1250.000 belongs
    line 7 has "12.500" where an amount such as 1250.00 belongs
    the file doesn't end with a line break, so it may be cut off
    """
}

test "a batch can start to give currencies, and stop again" with intake {
  send("rent.r1.csv", "P1,100\n")
  send_with_currencies("rent.r2.csv", "P1,100,{each("", " ")}\n")
  expect comparison_in("0002-r2-accepted") == """
    Payments: 1 -> 1 (0)
    Total: 100.00 -> 100.00 (0.00)

    Added: 0 payments (0.00)

    Removed: 0 payments (0.00)

    Amended: 0 payments (0.00)

    Unchanged: 1 payment (0.00)
      P1  100.00
    """

  send_with_currencies("rent.r3.csv", "P1,100,EUR\n")
  expect comparison_in("0003-r3-accepted") == """
    Payments: 1 -> 1 (0)
    Total ???: 100.00 -> 0.00 (-100.00)
    Total EUR: 0.00 -> 100.00 (+100.00)

    Added: 0 payments

    Removed: 0 payments

    Amended: 1 payment (-100.00 ???, +100.00 EUR)
      P1
        currency: ??? -> EUR (-100.00 ???, +100.00 EUR)

    Unchanged: 0 payments
    """

  send_with_currencies("rent.r4.csv", "")
  expect comparison_in("0004-r4-accepted") == """
    Payments: 1 -> 0 (-1)
    Total EUR: 100.00 -> 0.00 (-100.00)

    Added: 0 payments

    Removed: 1 payment (-100.00 EUR)
      P1  100.00 EUR

    Amended: 0 payments

    Unchanged: 0 payments
    """

  send_with_currencies("rent.r5.csv", "")
  expect Log.lines.map(line => copy line.cut_text(" unchanged, ").1 else "") == [
    `total +100.00"`,
    `total 0.00"`,
    `total -100.00 ???, +100.00 EUR"`,
    `total -100.00 EUR"`,
    `total 0.00"`,
  ]
}

test "changes in different currencies don't cancel out" with intake {
  send_with_currencies("rent.r1.csv", "P1,1000,EUR\nP2,150000,JPY\nP3,500,USD\nP4,12.505,KWD\n")
  send_with_currencies("rent.r2.csv", "P1,1000,GBP\nP2,140000,JPY\nP3,10500,USD\nP4,12.505,KWD\n")
  expect Log.lines[1].ends_with(
    `reason="0 added, 0 removed, 3 amended, 1 unchanged, total -1000.00 EUR, +1000.00 GBP, -10000 JPY, 0.000 KWD, +10000.00 USD"`
  )
  expect comparison_in("0002-r2-accepted") == """
    Payments: 4 -> 4 (0)
    Total EUR: 1000.00 -> 0.00 (-1000.00)
    Total GBP: 0.00 -> 1000.00 (+1000.00)
    Total JPY: 150000 -> 140000 (-10000)
    Total KWD: 12.505 -> 12.505 (0.000)
    Total USD: 500.00 -> 10500.00 (+10000.00)

    Added: 0 payments

    Removed: 0 payments

    Amended: 3 payments (-1000.00 EUR, +1000.00 GBP, -10000 JPY, +10000.00 USD)
      P1
        currency: EUR -> GBP (-1000.00 EUR, +1000.00 GBP)
      P2
        amount: 150000 JPY -> 140000 JPY (-10000 JPY)
      P3
        amount: 500.00 USD -> 10500.00 USD (+10000.00 USD)

    Unchanged: 1 payment (0.000 KWD)
      P4  12.505 KWD
    """
}

test "a heading gives its effect on each of its currencies, even if that's zero" with intake {
  header = "key,amount,currency,payee\n"
  send_file("rent.r1.csv", "{header}P1,100,EUR,Acme\nP2,7,USD,Bolt\n")
  send_file(
    "rent.r2.csv",
    "{header}P1,100.0, eur,Acme\nP3,5000.00,jpy,Cole\nP4,40,EUR,Dunn\nP5,-40,EUR,Dunn\n",
  )
  expect comparison_in("0002-r2-accepted") == """
    Payments: 2 -> 4 (+2)
    Total EUR: 100.00 -> 100.00 (0.00)
    Total JPY: 0 -> 5000 (+5000)
    Total USD: 7.00 -> 0.00 (-7.00)

    Added: 3 payments (0.00 EUR, +5000 JPY)
      P3  5000 JPY  payee="Cole"
      P4  40.00 EUR  payee="Dunn"
      P5  -40.00 EUR  payee="Dunn"

    Removed: 1 payment (-7.00 USD)
      P2  7.00 USD  payee="Bolt"

    Amended: 0 payments

    Unchanged: 1 payment (0.00 EUR)
      P1  100.00 EUR
    """
}

test "a payment that changes currency leaves one total and joins another" with intake {
  send_file("rent.r1.csv", "key,iban,amount,currency\nP1,DE11,100,EUR\nP2,DE22,5,CHF\n")
  send_file("rent.r2.csv", "key,iban,amount,currency\nP1,JP99,16000,JPY\nP2,DE33,5,CHF\n")
  expect comparison_in("0002-r2-accepted").ends_with("""
    Amended: 2 payments (0.00 CHF, -100.00 EUR, +16000 JPY)
      P1
        amount: 100.00 EUR -> 16000 JPY
        currency: EUR -> JPY (-100.00 EUR, +16000 JPY)
        iban: "DE11" -> "JP99"
      P2
        iban: "DE22" -> "DE33"

    Unchanged: 0 payments
    """)
}

test "the log gives every currency's change, however many there are" with intake {
  letters = "ABCDEFGHIJKLMNOPQRSTUVWXYZ".char_list()
  codes = "QZ".char_list().flat_map(a => letters.flat_map(b => letters.map(c => "{a}{b}{c}")))
  send_with_currencies("rent.r1.csv", codes.reversed().map(code => "{code},1,{code}\n").join(""))
  expect Log.lines[0].ends_with("total {codes.map(code => "+1.00 {code}").join(", ")}\"")
}

test "a column with another name isn't the currency, and a mistyped code is one" with intake {
  send_file("rent.r1.csv", "key,amount,Currency Code\nA,100,EUR\nB,5000,JPY\n")
  send_with_currencies("rent.r2.csv", "A,100,EUT\nB,5000,JPY\n")
  expect comparison_in("0001-r1-accepted")
    .starts_with("Payments: 0 -> 2 (+2)\nTotal: 0.00 -> 5100.00 (+5100.00)\n\n")
  expect comparison_in("0002-r2-accepted").contains("""
    Amended: 2 payments (-5100.00 ???, +100.00 EUT, +5000 JPY)
      A
        currency: ??? -> EUT (-100.00 ???, +100.00 EUT)
        "currency code": "EUR" -> ""
      B
    """)
}
