// Amounts of money, and totals of them.

pub type Amount = Decimal(2)

// A total or a difference, in cents. It's wider than an Amount, so that no batch can overflow it.
pub type Cents = i128

// Reads an amount such as 1200, 12.5 or -0.75, and never rounds it. An exponent is refused, because
// a spreadsheet that writes 1.23E+11 has already dropped digits.
pub fn parse(text: Str) -> Amount? {
  if text.has('e') or text.has('E') { return none }
  Amount.read(text)
}

// A unit that groups digits with a point writes 12.500 for twelve and a half thousand.
pub fn may_be_grouped(text: Str) -> Bool { text.cut('.') is (_, some(digits)) and digits.size == 3 }

pub fn format(cents: Cents) -> Text {
  sign = if cents < 0 { "-" } else { "" }
  "{sign}{(cents / 100).abs()}.{Int((cents % 100).abs()).zero_pad(2)}"
}

// Like `format`, but a rise has a plus sign.
pub fn format_change(cents: Cents) -> Text {
  if cents > 0 { "+{format(cents)}" } else { format(cents) }
}
