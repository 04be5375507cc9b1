// The reasons for which a revision is rejected.
import csv
import ./money { Places }
import ./quote

pub type Problem =
  | repeated_key(key: Text, lines: List<Size>)
  | missing_key(line: Size)
  | bad_amount(line: Size, amount: Text, places: Places)
  | bad_currency(line: Size, currency: Text)
  | zero_byte(line: Size)
  | cut_off
  | not_utf8
  | not_csv(csv.ParseError)
  | missing_column(name: Text)
  | unnamed_column(line: Size)
  | superseded(by_revision: Int)

pub data Rejection { problems: List<Problem> } where not problems.is_empty()

pub fn Rejection.of(take problem: Problem) -> Rejection { Rejection { problems: [problem] } }

pub fn Problem.message(self) -> Text {
  match self {
    :repeated_key(key, lines) =>
      "key {quote.if_needed(key)} is repeated, on lines {lines.map(line => "{line}").join(", ")}"
    :missing_key(line) => "line {line} has no key"
    :bad_amount(line, amount, places) => {
      example = money.format(1_250_000, places)
      "line {line} has {quote.always(amount)} where an amount such as {example} belongs"
    }
    :bad_currency(line, cell) =>
      "line {line} has {quote.always(cell)} where a currency such as EUR belongs"
    :zero_byte(line) => "line {line} has a zero byte, so the file may be damaged"
    :cut_off => "the file doesn't end with a line break, so it may be cut off"
    :not_utf8 => "the file isn't UTF-8 text"
    :not_csv(error) => "the file isn't valid CSV: {error}"
    :missing_column(name) => "there's no column named {quote.if_needed(name)}"
    :unnamed_column(line) => "line {line} has a value in a column with no name"
    :superseded(later) => "the later revision {later} has already been accepted"
  }
}

// One line for the log. The report has the whole list.
pub fn Rejection.summary(self) -> Text {
  first = @problems[0].message()
  others = @problems.size - 1
  if others == 0 {
    first
  } else {
    "{first} (and {others.with_noun("more problem", "more problems")})"
  }
}
