test "an amount is read exactly" {
  expect parse("1200")?.units == 120_000
  expect parse("12.5")?.units == 1250
  expect parse("-0.75")?.units == -75
  expect parse("92233720368547758.07")?.units == Int.max_value()
}

test "what isn't an exact amount is refused" {
  text =
    each("", "-", ".", "ten", "1.005", "1,200.00", "$5", "1.23E+11", "1e2", "92233720368547758.08")
  expect parse(text) is none
}

test "an amount is written as it's read" (amount: Amount) {
  expect format(amount.units) == amount.text()
  expect parse(format(amount.units)) == amount
}

test "a total may be larger than any amount" {
  expect format(i128(Int.max_value()) * 10) == "922337203685477580.70"
  expect format(i128.min_value()) == "-1701411834604692317316873037158841057.28"
}

test "a change shows its direction" {
  expect format_change(5) == "+0.05"
  expect format_change(0) == "0.00"
  expect format_change(-5) == "-0.05"
}

type Sign = unsigned | plus | minus
type Digit = Int where 0 <= it <= 9
type Fraction = List<Digit> where it.size <= 4

test "an amount is read only if it's whole cents that fit, and is never rounded" (
  sign: Sign,
  whole: u64,
  fraction: Fraction,
) {
  prefix = match sign {
    :unsigned => ""
    :plus => "+"
    :minus => "-"
  }

  point = if fraction.is_empty() { "" } else { "." }
  size = i128(whole) * 100 + (fraction.get(0) else 0) * 10 + (fraction.get(1) else 0)
  is_whole_cents = (fraction.get(2) else 0) == 0 and (fraction.get(3) else 0) == 0
  expected = if is_whole_cents {
    Int.of(if sign == :minus { -size } else { size })
  } else {
    none
  }

  expect parse("{prefix}{whole}{point}{fraction.map(digit => "{digit}").join("")}")?.units
    == expected
}
