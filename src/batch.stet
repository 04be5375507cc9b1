// Turns a revision's rows into payments by key, or rejects the whole revision.
import ./currency { Currency }
import ./keys
import ./money { Amount, Places }
import ./payment { Money, Payment, Payments }
import ./rejection { Problem, Rejection }
import ./rows { Row }

// A file that arrives is read strictly. A baseline is read leniently, because an earlier version of
// the differ may have accepted it with an amount such as 12.500 EUR or 0.50 JPY, with anything at
// all for a currency, or with both 007 and 7 for keys.
pub type Rules = strict | lenient

// Two rows repeat a key if this is the same for both.
pub fn Rules.identity(self, key: Str) -> Str {
  match self {
    :strict => keys.shortest(key)
    :lenient => key
  }
}

// This only judges the rows. A file that arrives has to pass all of verdict.judge.
pub fn read(contents: [u8], rules: Rules = :strict) -> Payments {
  claim if rows.read(contents) fails _ { fails }
  claim if rows.read(contents) returns sent {
    succeeds == is_acceptable(sent, rules)
      and (if succeeds { are_payments_of(result, sent) })
      and (if fails Rejection(rejection) { names_repeats(rejection.problems, sent, rules) })
  }

  claim if succeeds and rules == :strict { payment.has_distinct_keys(result) }

  by_key(rows.read(contents), rules)
}

// What was accepted is read back as the same payments when it's the baseline.
pub proof fn lenient_reading_agrees(contents: [u8]) {
  claim if read(contents, :strict) returns accepted {
    read(contents, :lenient) returns reread and reread == accepted
  }

  if rows.read(contents) returns sent
      and read(contents, :strict) returns accepted
      and read(contents, :lenient) returns reread {
    rows_decide_payments(sent, accepted, reread)
  }
}

proof fn rows_decide_payments(sent: [Row], one: Payments, other: Payments) {
  require are_payments_of(one, sent), are_payments_of(other, sent)
  claim one == other

  prove every key, _ in one {
    any row in sent { row.key == key }
  }
}

spec fn rows_with(sent: [Row], identity: Text, rules: Rules) -> Int {
  sent.count(row => rules.identity(row.key) == identity)
}

pub spec fn is_repeated(sent: [Row], identity: Text, rules: Rules) -> Bool {
  not identity.is_empty() and rows_with(sent, identity, rules) > 1
}

pub spec fn names(problems: [Problem], identity: Text, rules: Rules) -> Bool {
  any problem in problems {
    problem is :repeated_key(named, _) and rules.identity(named) == identity
  }
}

pub spec fn names_repeats(problems: [Problem], sent: [Row], rules: Rules) -> Bool {
  every identity: Text {
    names(problems, identity, rules) == is_repeated(sent, identity, rules)
  }
}

spec fn has_currencies(sent: [Row]) -> Bool {
  any row in sent { not row.currency.is_empty() }
}

spec fn has_good_amount(row: Row, rules: Rules) -> Bool {
  places = Currency.read(row.currency).places()
  money.parse(row.amount) is some(amount)
    and (money.fits(amount, places) or (rules == :lenient and money.fits(amount, 2)))
    and (rules == :lenient or places == 3 or not money.may_be_grouped(row.amount))
}

spec fn is_complete(row: Row, rules: Rules, needs_currency: Bool) -> Bool {
  not row.key.is_empty()
    and (rules == :lenient or not needs_currency or Currency.read(row.currency) is :code(_))
    and has_good_amount(row, rules)
}

// Nothing in the rows but a repeated key or an incomplete row rejects them, and those always do.
pub spec fn is_acceptable(sent: [Row], rules: Rules) -> Bool {
  every row in sent {
    is_complete(row, rules, has_currencies(sent))
      and not is_repeated(sent, rules.identity(row.key), rules)
  }
}

spec fn holds(payments: Payments, row: Row) -> Bool {
  payments.get(row.key) is some(held)
    and money.parse(row.amount) == held.money.amount
    and Currency.read(row.currency) == held.money.currency
    and identical(held.details, row.details)
}

// No payment is dropped, merged with another or made up.
pub spec fn are_payments_of(payments: Payments, sent: [Row]) -> Bool {
  payments.size == sent.size
    and (every row in sent { holds(payments, row) })
    and (every key, _ in payments { sent.count(row => row.key == key) > 0 })
    and every currency: Currency {
      payment.exact_total(payments, currency) == total_of(sent, currency)
    }
}

pub spec fn total_of(sent: [Row], currency: Currency) -> Int {
  sent.sum(row => if Currency.read(row.currency) == currency {
    money.parse(row.amount) else 0
  } else {
    0
  })
}

// The lines that have one key, and how the first of them spells it.
data Uses { spelling: Str, lines: List<Size> = [] }

fn repeated_keys(sent: [Row], rules: Rules) -> List<Problem> {
  claim names_repeats(result, sent, rules)
  claim result.is_empty()
    == every row in sent { not is_repeated(sent, rules.identity(row.key), rules) }

  var found = Map<Text, Uses>()
  for done, row in sent {
    invariant every identity: Text {
      (found.get(identity)?.lines.size else 0) == rows_with(sent[..done], identity, rules)
    }

    invariant every identity, used in found { rules.identity(used.spelling) == identity }

    found.get_or_insert(rules.identity(row.key), Uses { spelling: row.key }).lines.push(row.line)
  }

  var problems = List<Problem>()
  for identity, used in found {
    invariant every other: Text {
      names(problems, other, rules) == (is_repeated(sent, other, rules) and not _rest.has(other))
    }

    invariant every problem in problems {
      problem is :repeated_key(named, _) and is_repeated(sent, rules.identity(named), rules)
    }

    if not identity.is_empty() and used.lines.size > 1 {
      problems.push(:repeated_key(used.spelling, used.lines))
    }
  }

  problems
}

fn read_amount(text: Str, places: Places, rules: Rules) -> Amount? {
  amount = try money.parse(text)
  is_good = match rules {
    :strict => money.fits(amount, places) and (places == 3 or not money.may_be_grouped(text))
    :lenient => money.fits(amount, max(places, 2))
  }

  if is_good { amount } else { none }
}

// A rejection lists every problem, with the repeated keys first, and then each line's own.
pub fn by_key(sent: [Row], rules: Rules) -> Payments {
  claim succeeds == is_acceptable(sent, rules)
  claim if succeeds { are_payments_of(result, sent) }
  claim if succeeds and rules == :strict { payment.has_distinct_keys(result) }
  claim if fails Rejection(rejection) { names_repeats(rejection.problems, sent, rules) }

  var problems = repeated_keys(sent, rules), payments = Payments()
  needs_currency = rules == :strict and sent.any(row => not row.currency.is_empty())
  spec has_no_repeats = problems.is_empty()
  for done, row in sent {
    invariant problems.is_empty()
      == (has_no_repeats
        and every each in sent[..done] { is_complete(each, rules, has_currencies(sent)) })
    invariant if problems.is_empty() {
      payments.size == done and every each in sent[..done] { holds(payments, each) }
    }

    invariant if problems.is_empty() {
      every currency: Currency {
        payment.exact_total(payments, currency) == total_of(sent[..done], currency)
      }
    }

    invariant every key, _ in payments { sent[..done].count(each => each.key == key) > 0 }
    invariant every key, _ in payments { rows_with(sent[..done], rules.identity(key), rules) > 0 }
    invariant if problems.is_empty() and rules == :strict { payment.has_distinct_keys(payments) }

    if row.key.is_empty() { problems.push(:missing_key(row.line)) }
    currency = Currency.read(row.currency)
    if read_amount(row.amount, currency.places(), rules) is some(amount) {
      prove if problems.is_empty() { rows_with(sent[..done], rules.identity(row.key), rules) == 0 }
      prove if problems.is_empty() { not payments.has(row.key) }
      payments[row.key] = Payment { money: Money { amount, currency }, details: row.details }
    } else {
      problems.push(:bad_amount(row.line, row.amount, currency.places()))
    }

    if needs_currency and currency is not :code(_) {
      problems.push(:bad_currency(row.line, row.currency))
    }
  }

  if not problems.is_empty() { fail Rejection { problems } }
  payments
}
