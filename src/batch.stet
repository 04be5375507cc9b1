// Turns a revision's rows into payments by key, or rejects the whole revision.
import ./currency { Currency }
import ./money { Amount, Places }
import ./payment { Money, Payment, Payments }
import ./rejection { Problem, Rejection }
import ./rows { Row }

// A file that arrives is read strictly. A baseline is read leniently, because an earlier version of
// the differ may have accepted it without a last line break, with an amount such as 12.500 EUR or
// 0.50 JPY, or with anything at all for a currency.
pub type Rules = strict | lenient

pub fn read(contents: [u8], rules: Rules = :strict) -> Payments {
  claim if rows.read(contents) fails _ { fails }
  claim if rows.read(contents) returns sent {
    succeeds == (is_acceptable(sent, rules) and (rules == :lenient or contents.last() == '\n'))
      and (if succeeds { are_payments_of(result, sent) })
      and (if fails Rejection(rejection) { names_repeats(rejection.problems, sent) })
  }

  is_cut_off = rules == :strict and contents.last() != '\n'
  by_key(rows.read(contents), rules, is_cut_off)
}

// What was accepted is read back as the same payments when it's the baseline.
pub proof fn lenient_reading_agrees(contents: [u8]) {
  claim if read(contents, :strict) returns accepted {
    read(contents, :lenient) returns reread and reread == accepted
  }

  if rows.read(contents) returns sent
      and read(contents, :strict) returns accepted
      and read(contents, :lenient) returns reread {
    rows_decide_payments(sent, accepted, reread)
  }
}

proof fn rows_decide_payments(sent: [Row], one: Payments, other: Payments) {
  require are_payments_of(one, sent), are_payments_of(other, sent)
  claim one == other

  prove every key, _ in one {
    any row in sent { row.key == key }
  }
}

pub spec fn is_repeated(sent: [Row], key: Text) -> Bool {
  not key.is_empty() and sent.count(row => row.key == key) > 1
}

pub spec fn names(problems: [Problem], key: Text) -> Bool {
  any problem in problems { problem is :repeated_key(named, _) and named == key }
}

pub spec fn names_repeats(problems: [Problem], sent: [Row]) -> Bool {
  every key: Text { names(problems, key) == is_repeated(sent, key) }
}

spec fn has_currencies(sent: [Row]) -> Bool {
  any row in sent { not row.currency.is_empty() }
}

spec fn has_good_amount(row: Row, rules: Rules) -> Bool {
  places = Currency.read(row.currency).places()
  money.parse(row.amount) is some(amount)
    and (money.fits(amount, places) or (rules == :lenient and money.fits(amount, 2)))
    and (rules == :lenient or places == 3 or not money.may_be_grouped(row.amount))
}

spec fn is_complete(row: Row, rules: Rules, needs_currency: Bool) -> Bool {
  not row.key.is_empty()
    and (rules == :lenient or not needs_currency or Currency.read(row.currency) is :code(_))
    and has_good_amount(row, rules)
}

// Nothing in the rows but a repeated key or an incomplete row rejects them, and those always do.
pub spec fn is_acceptable(sent: [Row], rules: Rules) -> Bool {
  every row in sent {
    is_complete(row, rules, has_currencies(sent)) and not is_repeated(sent, row.key)
  }
}

spec fn holds(payments: Payments, row: Row) -> Bool {
  payments.get(row.key) is some(held)
    and money.parse(row.amount) == held.money.amount
    and Currency.read(row.currency) == held.money.currency
    and identical(held.details, row.details)
}

// No payment is dropped, merged with another or made up.
pub spec fn are_payments_of(payments: Payments, sent: [Row]) -> Bool {
  payments.size == sent.size
    and (every row in sent { holds(payments, row) })
    and (every key, _ in payments { sent.count(row => row.key == key) > 0 })
    and every currency: Currency {
      payment.exact_total(payments, currency) == total_of(sent, currency)
    }
}

pub spec fn total_of(sent: [Row], currency: Currency) -> Int {
  sent.sum(row => if Currency.read(row.currency) == currency {
    money.parse(row.amount) else 0
  } else {
    0
  })
}

fn repeated_keys(sent: [Row]) -> List<Problem> {
  claim every key: Text { names(result, key) == is_repeated(sent, key) }
  claim result.is_empty() == every row in sent { not is_repeated(sent, row.key) }

  var lines_by_key = Map<Text, List<Size>>()
  for done, row in sent {
    invariant every key: Text {
      (lines_by_key.get(key)?.size else 0) == sent[..done].count(each => each.key == key)
    }

    lines_by_key.get_or_insert(row.key, []).push(row.line)
  }

  var problems = List<Problem>()
  for key, lines in lines_by_key {
    invariant every other: Text {
      names(problems, other) == (is_repeated(sent, other) and not _rest.has(other))
    }

    invariant every problem in problems {
      problem is :repeated_key(named, _) and is_repeated(sent, named)
    }

    if not key.is_empty() and lines.size > 1 { problems.push(:repeated_key(key, lines)) }
  }

  problems
}

fn read_amount(text: Str, places: Places, rules: Rules) -> Amount? {
  amount = try money.parse(text)
  is_good = match rules {
    :strict => money.fits(amount, places) and (places == 3 or not money.may_be_grouped(text))
    :lenient => money.fits(amount, max(places, 2))
  }

  if is_good { amount } else { none }
}

// A rejection lists every problem, with the repeated keys first and a missing line break last.
fn by_key(sent: [Row], rules: Rules, is_cut_off: Bool) -> Payments {
  claim succeeds == (is_acceptable(sent, rules) and not is_cut_off)
  claim if succeeds { are_payments_of(result, sent) }
  claim if fails Rejection(rejection) { names_repeats(rejection.problems, sent) }

  var problems = repeated_keys(sent), payments = Payments()
  needs_currency = rules == :strict and sent.any(row => not row.currency.is_empty())
  spec has_no_repeats = problems.is_empty()
  for done, row in sent {
    invariant problems.is_empty()
      == (has_no_repeats
        and every each in sent[..done] { is_complete(each, rules, has_currencies(sent)) })
    invariant if problems.is_empty() {
      payments.size == done and every each in sent[..done] { holds(payments, each) }
    }

    invariant if problems.is_empty() {
      every currency: Currency {
        payment.exact_total(payments, currency) == total_of(sent[..done], currency)
      }
    }

    invariant every key, _ in payments { sent[..done].count(each => each.key == key) > 0 }

    if row.key.is_empty() { problems.push(:missing_key(row.line)) }
    currency = Currency.read(row.currency)
    if read_amount(row.amount, currency.places(), rules) is some(amount) {
      prove if problems.is_empty() { not payments.has(row.key) }
      payments[row.key] = Payment { money: Money { amount, currency }, details: row.details }
    } else {
      problems.push(:bad_amount(row.line, row.amount, currency.places()))
    }

    if needs_currency and currency is not :code(_) {
      problems.push(:bad_currency(row.line, row.currency))
    }
  }

  if is_cut_off { problems.push(:cut_off) }
  if not problems.is_empty() { fail Rejection { problems } }
  payments
}
