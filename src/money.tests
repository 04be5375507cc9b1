// Which amounts are good, and how they're read and written.
import ./batch
import ./intake
import ./intake_helpers {
  comparison_in, entries, problems_in, report_in, send, send_with_currencies,
}
import ./verdict { reasons_against }

test "an amount is read exactly" {
  expect parse("1200") == 1_200_000
  expect parse("12.5") == 12_500
  expect parse("-0.75") == -750
  expect parse("12.505") == 12_505
  expect parse("92233720368547758.07") == i128(Int.max_value()) * 10
  expect parse("-92233720368547758.08") == i128(Int.min_value()) * 10
}

test "what isn't an exact amount is refused" {
  text = each("", "-", ".", "ten", "1.0005", "1,200.00", "$5", "1.23E+11", "1e2")
  expect parse(text) is none
}

test "an amount that's just out of range is refused" {
  expect parse(each("92233720368547758.08", "92233720368547758.071", "-92233720368547758.081"))
    is none
}

type Cents = Decimal(2)

test "an amount in cents is written as it's read" (cents: Cents) {
  amount = i128(cents.units) * 10
  expect format(amount, 2) == cents.text()
  expect parse(cents.text()) == amount
}

test "whatever places are asked for, no amount is rounded" (amount: Amount, places: Places) {
  expect parse(format(amount, places)) == amount
}

// Earlier versions read an amount as a Decimal(2), and their baselines have to be read the same
// way.
test "any spelling of whole cents is read as it always was" {
  zeros = "0".repeat(each(0, 1, 2000))
  (whole, fraction) =
    (each("", "7", "92233720368547758", "7 ", "-"), each("", "5", "08", "005", "."))
  text = "{each("", "+", "-")}{zeros}{whole}{each("", ".")}{fraction}{each("", zeros)}"
  in_cents: i128? = if parse(text) is some(amount) and fits(amount, 2) { amount / 10 } else { none }
  expect in_cents == Cents.read(text).map(cents => i128(cents.units))
}

test "a total may be larger than any amount" {
  expect format(i128(Int.max_value()) * 100, 2) == "922337203685477580.70"
  expect format(i128.min_value(), 3) == "-170141183460469231731687303715884105.728"
}

test "a change shows its direction" {
  expect format_change(50, 2) == "+0.05"
  expect format_change(0, 2) == "0.00"
  expect format_change(-50, 2) == "-0.05"
}

type Sign = unsigned | plus | minus
type Digit = Int where 0 <= it <= 9
type Fraction = List<Digit> where it.size <= 4

test "an amount is read only if it's whole thousandths that fit, and is never rounded" (
  sign: Sign,
  whole: u64,
  fraction: Fraction,
) {
  prefix = match sign {
    :unsigned => ""
    :plus => "+"
    :minus => "-"
  }

  point = if fraction.is_empty() { "" } else { "." }
  size = i128(whole) * 1000
    + (fraction.get(0) else 0) * 100
    + (fraction.get(1) else 0) * 10
    + (fraction.get(2) else 0)
  signed = if sign == :minus { -size } else { size }
  is_in_range = i128(Int.min_value()) * 10 <= signed <= i128(Int.max_value()) * 10
  expected: i128? = if is_in_range and (fraction.get(3) else 0) == 0 { signed } else { none }
  expect parse("{prefix}{whole}{point}{fraction.map(digit => "{digit}").join("")}") == expected
}

type Whole = Int where -2_000_000 <= it <= 2_000_000

type Hundredths = Int where 0 <= it <= 99

table Notation  | between_groups: Str | point: Str {
  plain         | ""                  | "."
  decimal_comma | ""                  | ","
  english       | ","                 | "."
  german        | "."                 | ","
  french        | " "                 | ","
  swiss         | "'"                 | "."
}

test "however a unit groups its digits, an amount is read as it was meant or is rejected" (
  notation: Notation,
  whole: Whole,
  hundredths: Hundredths?,
) {
  // Round amounts are the likeliest to be misread.
  for step in [1, 10, 1000] {
    rounded = whole / step * step
    var written = rounded.with_commas().replace(",", notation.between_groups)
    if hundredths is some(digits) { written.add("{notation.point}{digits.zero_pad(2)}") }
    meant = rounded * 1000 + (hundredths else 0) * (if rounded < 0 { -10 } else { 10 })
    found: i128? = batch.read("key,amount\nP1,\"{written}\"\n")["P1"].money.amount catch _ { none }
    expect found == i128(meant) or (found is none and notation != :plain)
  }
}

test "only exactly three digits after the point make an exact amount a bad one" {
  (whole, zeros) = (each("", "0", "12", "-12", "+1234"), each(1..=6))
  amount = "{whole}.{"0".repeat(zeros)}"
  expected: List<Text> = if zeros == 3 {
    ["line 2 has \"{amount}\" where an amount such as 1250.00 belongs"]
  } else {
    []
  }

  expect reasons_against("key,amount\nP1,{each("", " ")}{amount}{each("", " ")}\n") == expected
}

test "an amount with three digits after its point is rejected, and one with four isn't"
    with intake {
  send("rent.r1.csv", "P1,12.500\nP2,100.0000\nP3,-1.000\n")
  send("rent.r2.csv", "P1,12.5\nP2,100.0000\n")
  expect entries() == "0001-r1-rejected 0002-r2-accepted"
  expect problems_in("0001-r1-rejected") == [
    `line 2 has "12.500" where an amount such as 1250.00 belongs`,
    `line 4 has "-1.000" where an amount such as 1250.00 belongs`,
  ]

  expect report_in("0002-r2-accepted").contains("Total: 0.00 -> 112.50 (+112.50)")
}

test "an amount may have extra zeros, but no more decimals than its currency" {
  (code, example, good, bad) = each(
    ("JPY", "1250", "5 5. 5.0 5.00 5.0000 92233720368547758", "5.5 5.01 5.000 92233720368547759"),
    ("EUR", "1250.00", "5 5.5 5.01 5.0100", "5.010 5.001 5.0010"),
    ("kwd", "1250.000", "5 5.5 5.000 5.001 5.0010", "5.0001 92233720368547758.071"),
  )
  for amount in good.words() {
    expect reasons_against("key,amount,currency\nA,{amount},{code}\n").is_empty()
  }

  for amount in bad.words() {
    expect reasons_against("key,amount,currency\nA,{amount},{code}\n")
      == ["line 2 has \"{amount}\" where an amount such as {example} belongs"]
  }
}

test "a currency with three decimals has the same range as any other" with intake {
  send_with_currencies(
    "rent.r1.csv",
    "P1,92233720368547758.07,KWD\nP2,92233720368547758.07,KWD\nP3,0.001,KWD\n",
  )
  send_with_currencies("rent.r2.csv", "P1,92233720368547758.08,KWD\n")
  expect comparison_in("0001-r1-accepted").lines()[1]
    == "Total KWD: 0.000 -> 184467440737095516.141 (+184467440737095516.141)"
  expect problems_in("0002-r2-rejected")
    == [`line 2 has "92233720368547758.08" where an amount such as 1250.000 belongs`]
}

test "with no currency, a fraction of a cent is refused, even in a baseline" {
  expect batch.read("key,amount\nA,{each("1.005", "1.0050")}\n", each(batch.Rules.all)) fails _
}
