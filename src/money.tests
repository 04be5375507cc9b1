test "an amount is read exactly" {
  expect parse("1200") == 1_200_000
  expect parse("12.5") == 12_500
  expect parse("-0.75") == -750
  expect parse("12.505") == 12_505
  expect parse("92233720368547758.07") == i128(Int.max_value()) * 10
  expect parse("-92233720368547758.08") == i128(Int.min_value()) * 10
}

test "what isn't an exact amount is refused" {
  text = each("", "-", ".", "ten", "1.0005", "1,200.00", "$5", "1.23E+11", "1e2")
  expect parse(text) is none
}

test "an amount that's just out of range is refused" {
  expect parse(each("92233720368547758.08", "92233720368547758.071", "-92233720368547758.081"))
    is none
}

type Cents = Decimal(2)

test "an amount in cents is written as it's read" (cents: Cents) {
  amount = i128(cents.units) * 10
  expect format(amount, 2) == cents.text()
  expect parse(cents.text()) == amount
}

test "whatever places are asked for, no amount is rounded" (amount: Amount, places: Places) {
  expect parse(format(amount, places)) == amount
}

// Earlier versions read an amount as a Decimal(2), and their baselines have to be read the same
// way.
test "any spelling of whole cents is read as it always was" {
  zeros = "0".repeat(each(0, 1, 2000))
  (whole, fraction) =
    (each("", "7", "92233720368547758", "7 ", "-"), each("", "5", "08", "005", "."))
  text = "{each("", "+", "-")}{zeros}{whole}{each("", ".")}{fraction}{each("", zeros)}"
  in_cents: i128? = if parse(text) is some(amount) and fits(amount, 2) { amount / 10 } else { none }
  expect in_cents == Cents.read(text).map(cents => i128(cents.units))
}

test "a total may be larger than any amount" {
  expect format(i128(Int.max_value()) * 100, 2) == "922337203685477580.70"
  expect format(i128.min_value(), 3) == "-170141183460469231731687303715884105.728"
}

test "a change shows its direction" {
  expect format_change(50, 2) == "+0.05"
  expect format_change(0, 2) == "0.00"
  expect format_change(-50, 2) == "-0.05"
}

type Sign = unsigned | plus | minus
type Digit = Int where 0 <= it <= 9
type Fraction = List<Digit> where it.size <= 4

test "an amount is read only if it's whole thousandths that fit, and is never rounded" (
  sign: Sign,
  whole: u64,
  fraction: Fraction,
) {
  prefix = match sign {
    :unsigned => ""
    :plus => "+"
    :minus => "-"
  }

  point = if fraction.is_empty() { "" } else { "." }
  size = i128(whole) * 1000
    + (fraction.get(0) else 0) * 100
    + (fraction.get(1) else 0) * 10
    + (fraction.get(2) else 0)
  signed = if sign == :minus { -size } else { size }
  is_in_range = i128(Int.min_value()) * 10 <= signed <= i128(Int.max_value()) * 10
  expected: i128? = if is_in_range and (fraction.get(3) else 0) == 0 { signed } else { none }
  expect parse("{prefix}{whole}{point}{fraction.map(digit => "{digit}").join("")}") == expected
}
