// Amounts of money, and totals of them.
import decimal

// An amount, a total or a difference, in thousandths of a unit. It's much wider than an Amount, so
// that no batch can overflow it.
pub type Thousandths = i128

// The range is that of 64 bits of cents, whatever the currency.
pub type Amount = Thousandths where -92_233_720_368_547_758_080 <= it <= 92_233_720_368_547_758_070

// How many digits a figure has after its point.
pub type Places = Int where 0 <= it <= 3

table thousandths_in_last(places: Places) -> Int {
  0    => 1000
  1    => 100
  2    => 10
  else => 1
}

// Whether that many places hold the figure without rounding.
pub fn fits(figure: Thousandths, places: Places) -> Bool {
  figure % thousandths_in_last(places) == 0
}

// Reads an amount such as 1200, 12.5 or -0.75, and never rounds it. An exponent is refused, because
// a spreadsheet that writes 1.23E+11 has already dropped digits.
pub fn parse(text: Str) -> Amount? {
  if text.has('e') or text.has('E') { return none }
  written = try decimal.split(text)

  // The two parts are read apart, since the largest amounts have more thousandths than an Int
  // holds.
  whole = if written.whole.is_empty() { 0 } else { try written.whole.parse_digits(10) }
  size = Thousandths(whole) * 1000 + try decimal.read("0.{written.fraction}", 3)
  Amount.of(if written.is_negative { -size } else { size })
}

// A unit that groups digits with a point writes 12.500 for twelve and a half thousand.
pub fn may_be_grouped(text: Str) -> Bool { text.cut('.') is (_, some(digits)) and digits.size == 3 }

// Returns the digits to show, and how many come after the point. That's more than it's asked for if
// the figure needs them, as an old baseline's 0.50 JPY does.
fn digits_of(figure: Thousandths, places: Places) -> (i128, Places) {
  // No figure is ever rounded.
  claim result.0 * 10.pow(3 - result.1) == figure

  shown: Places = if fits(figure, places) { places } else if fits(figure, 2) { 2 } else { 3 }
  (figure / thousandths_in_last(shown), shown)
}

pub fn format(figure: Thousandths, places: Places) -> Text {
  (digits, shown) = digits_of(figure, places)
  decimal.text(digits, shown)
}

// Like `format`, but a rise has a plus sign.
pub fn format_change(figure: Thousandths, places: Places) -> Text {
  if figure > 0 { "+{format(figure, places)}" } else { format(figure, places) }
}
