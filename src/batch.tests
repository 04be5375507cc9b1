import tasks

fn reasons_against(contents: [u8]) -> List<Text> {
  _ = read(contents) catch rejection { return rejection.problems.map(problem => problem.message()) }
  []
}

test "payments are found by their keys" {
  payments = read("key,amount,payee\nP2,10,Acme\np2,-0.5,\n")
  expect payments["P2"] == Payment {
    money: Money { amount: 10_000, currency: :unknown },
    details: Map.of_pairs([("payee", "Acme")]),
  }

  expect payments["p2"] == Payment { money: Money { amount: -500, currency: :unknown } }
}

test "a repeated key is rejected, even if the rows are the same or the key has spaces around it" {
  again = each("P1,10", "P1,99", " P1 ,10", "\"P1\",10")
  expect reasons_against("key,amount\nP1,10\nP2,5\n{again}\n")
    == ["key P1 is repeated, on lines 2, 4"]
}

test "a number is repeated whatever its leading zeros, and is named as it's first spelled" {
  expect reasons_against("key,amount\n007,1\n0,1\n7,2\n70,1\n 07 ,1\n000,1\n,1\nP7,1\nP07,1\n") == [
    "key 007 is repeated, on lines 2, 4, 6",
    "key 0 is repeated, on lines 3, 7",
    "line 8 has no key",
  ]
}

test "a baseline may spell one number in two ways, but can't have one spelling twice" {
  expect read("key,amount\n007,1\n7,2\n", :lenient).keys() == ["007", "7"]
  expect read("key,amount\n007,1\n007,2\n", :lenient) fails _
}

test "every problem is listed, and the repeated keys come first" {
  expect reasons_against("key,amount\n,1\nA,1.005\nB,1\nA,1\n,2\nB,\nB,1\n") == [
    "key A is repeated, on lines 3, 5",
    "key B is repeated, on lines 4, 7, 8",
    "line 2 has no key",
    `line 3 has "1.005" where an amount such as 1250.00 belongs`,
    "line 6 has no key",
    `line 7 has "" where an amount such as 1250.00 belongs`,
  ]
}

test "a zero byte's line counts every line break, even in a quoted cell" {
  (file, line) =
    each(("key,amount,no\0te\n", 1), ("\r\nkey,amount,note\r\n\r\nA,1,\"x\ny\0\"\r\nB,2,\0\r\n", 5))
  expect reasons_against(file) == ["line {line} has a zero byte, so the file may be damaged"]
}

test "a damaged file is read or rejected, and never crashes or hangs" (
  position: u16,
  new_byte: u8?,
) {
  var contents = copy "key,amount,payee,\r\nP1,-12.50,\"Müller, \"\"AG\"\"\",\r\nP2,3,,\n".bytes
  index = Int(position) % contents.size
  if new_byte is some(byte) { contents[index] = byte } else { contents.truncate(index) }
  _ = tasks.isolated(
    limits: tasks.Limits { cpu: :total(1s), memory: 1 << 28 },
    () => reasons_against(contents),
  )
}

test "a file whose rows can't be read has one problem, with or without its last line break" {
  file = each("key,sum\nA,1", "key,amount,\nA,1,2", "key,amount\nA,\"1", "key,amount\nA,1\nB")
  expect reasons_against(file).size == 1 and reasons_against(file) == reasons_against("{file}\n")
  expect reasons_against(concat(["key,amount\n", [0xc3]])) == ["the file isn't UTF-8 text"]
}

type Whole = Int where -2_000_000 <= it <= 2_000_000
type Hundredths = Int where 0 <= it <= 99

table Notation  | between_groups: Str | point: Str {
  plain         | ""                  | "."
  decimal_comma | ""                  | ","
  english       | ","                 | "."
  german        | "."                 | ","
  french        | " "                 | ","
  swiss         | "'"                 | "."
}

test "however a unit groups its digits, an amount is read as it was meant or is rejected" (
  notation: Notation,
  whole: Whole,
  hundredths: Hundredths?,
) {
  // Round amounts are the likeliest to be misread.
  for step in [1, 10, 1000] {
    rounded = whole / step * step
    var written = rounded.with_commas().replace(",", notation.between_groups)
    if hundredths is some(digits) { written.add("{notation.point}{digits.zero_pad(2)}") }
    meant = rounded * 1000 + (hundredths else 0) * (if rounded < 0 { -10 } else { 10 })
    found: i128? = read("key,amount\nP1,\"{written}\"\n")["P1"].money.amount catch _ { none }
    expect found == i128(meant) or (found is none and notation != :plain)
  }
}

test "only exactly three digits after the point make an exact amount a bad one" {
  (whole, zeros) = (each("", "0", "12", "-12", "+1234"), each(1..=6))
  amount = "{whole}.{"0".repeat(zeros)}"
  expected: List<Text> = if zeros == 3 {
    ["line 2 has \"{amount}\" where an amount such as 1250.00 belongs"]
  } else {
    []
  }

  expect reasons_against("key,amount\nP1,{each("", " ")}{amount}{each("", " ")}\n") == expected
}

test "if any row has a currency, every row needs a good one" {
  expect reasons_against("key,amount,currency\nA,1,\nB,1, \n").is_empty()
  expect reasons_against("key,amount, Currency\nA,1, eur\u{a0}\nB,1,XYZ\n").is_empty()
  expect reasons_against("key,amount,currency\nA,1, \nB,1,EUR\n,x, Euro\n") == [
    `line 2 has "" where a currency such as EUR belongs`,
    "line 4 has no key",
    `line 4 has "x" where an amount such as 1250.00 belongs`,
    `line 4 has "Euro" where a currency such as EUR belongs`,
  ]

  expect reasons_against("key,amount,currency\nA,1,€\nB,1,\n") == [
    `line 2 has "€" where a currency such as EUR belongs`,
    `line 3 has "" where a currency such as EUR belongs`,
  ]
}

test "a baseline isn't refused for its currencies" {
  payments = read("key,amount,currency\nA,1, Euro\nB,1,\nC,1,usd\n", :lenient)
  expect payments.map((_, held) => held.money.currency.shown()) == [`"Euro"`, "???", "USD"]
}

test "an amount may have extra zeros, but no more decimals than its currency" {
  (code, example, good, bad) = each(
    ("JPY", "1250", "5 5. 5.0 5.00 5.0000 92233720368547758", "5.5 5.01 5.000 92233720368547759"),
    ("EUR", "1250.00", "5 5.5 5.01 5.0100", "5.010 5.001 5.0010"),
    ("kwd", "1250.000", "5 5.5 5.000 5.001 5.0010", "5.0001 92233720368547758.071"),
  )
  for amount in good.words() {
    expect reasons_against("key,amount,currency\nA,{amount},{code}\n").is_empty()
  }

  for amount in bad.words() {
    expect reasons_against("key,amount,currency\nA,{amount},{code}\n")
      == ["line 2 has \"{amount}\" where an amount such as {example} belongs"]
  }
}

test "with no currency, a fraction of a cent is refused, even in a baseline" {
  expect read("key,amount\nA,{each("1.005", "1.0050")}\n", each(Rules.all)) fails _
}
