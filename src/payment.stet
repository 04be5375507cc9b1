// A payment, and how two versions of one differ.
import ./currency { Currency }
import ./keys
import ./money { Amount }
import ./totals { Totals }

pub data Money { amount: Amount, currency: Currency }

// How much this adds to the total of a currency.
pub spec fn Money.part_in(self, currency: Currency) -> Int {
  if @currency == currency { @amount } else { 0 }
}

// `details` has the other fields, by column name. An empty cell has no entry, so it's the same as a
// column that the file doesn't have.
pub data Payment { money: Money, details: Map<Text, Text> = Map() }

// The payments of one revision, by key as it spells them.
pub type Payments = Map<Text, Payment>

// Only an old baseline can have one key twice, under different spellings.
pub spec fn has_distinct_keys(payments: Payments) -> Bool {
  every one, _ in payments {
    every other, _ in payments { one == other or keys.shortest(one) != keys.shortest(other) }
  }
}

pub spec fn has_any_spelling(payments: Payments, key: Text) -> Bool {
  any other, _ in payments { keys.shortest(other) == keys.shortest(key) }
}

pub spec fn exact_total(payments: Payments, currency: Currency) -> Int {
  payments.values().sum(payment => payment.money.part_in(currency))
}

pub spec fn has_currency(payments: Payments, currency: Currency) -> Bool {
  any _, payment in payments { payment.money.currency == currency }
}

// Each currency that a payment is in has a sum, to which only its own payments add.
pub spec fn are_totals_of(found: Totals, payments: Payments) -> Bool {
  every currency: Currency {
    found.sum_in(currency) == exact_total(payments, currency)
      and found.sums.has(currency) == has_currency(payments, currency)
  }
}

pub fn total(payments: Payments) -> Totals {
  claim are_totals_of(result, payments)

  var found = Totals()
  for _, payment in payments {
    invariant every currency: Currency {
      found.sum_in(currency) + _rest.entry_list().sum(entry => entry.value.money.part_in(currency))
        == exact_total(payments, currency)
    }

    invariant every currency, _ in found.sums { has_currency(payments, currency) }
    invariant every key, each in payments { _rest.has(key) or found.sums.has(each.money.currency) }

    found.add(payment.money.currency, payment.money.amount)
  }

  found
}

pub data Change<T> { before: T, after: T }

// How a payment differs between two revisions. `details` has only the fields that differ, but
// `money` is there even if it doesn't, since a heading names the currencies of all its payments.
pub data Amendment { money: Change<Money>, details: Map<Text, Change<Text?>> }

pub fn Amendment.lists_amount(self) -> Bool { @money.before.amount != @money.after.amount }
pub fn Amendment.lists_currency(self) -> Bool { @money.before.currency != @money.after.currency }

// How much the amendment adds to the total of a currency.
pub spec fn Amendment.effect_on(self, currency: Currency) -> Int {
  @money.after.part_in(currency) - @money.before.part_in(currency)
}

// Whether a field is reported correctly: with both of its values if they differ, and otherwise not
// at all.
spec fn reports<T: Equal>(listed: Change<T>?, before: T, after: T) -> Bool {
  match listed {
    some(change) => before != after and change.before == before and change.after == after
    none => before == after
  }
}

pub spec fn Amendment.describes(self, before: Payment, after: Payment) -> Bool {
  @money.before == before.money
    and @money.after == after.money
    and @lists_amount() == (before.money.amount != after.money.amount)
    and @lists_currency() == (before.money.currency != after.money.currency)
    and every column: Text {
      reports(@details.get(column), before.details.get(column), after.details.get(column))
    }
}

pub fn Amendment.is_empty(self) -> Bool {
  not @lists_amount() and not @lists_currency() and @details.is_empty()
}

pub fn compare(before: Payment, after: Payment) -> Amendment {
  claim result.describes(before, after)
  claim result.is_empty() == (before == after)

  var details = Map<Text, Change<Text?>>()
  for column, value in after.details {
    invariant every name: Text {
      if after.details.has(name) and not _rest.has(name) {
        reports(details.get(name), before.details.get(name), after.details.get(name))
      } else {
        not details.has(name)
      }
    }

    earlier = before.details.get(column)
    if earlier != value { details[column] = Change { before: earlier, after: value } }
  }

  for column, value in before.details {
    invariant every name: Text {
      if after.details.has(name) or not _rest.has(name) {
        reports(details.get(name), before.details.get(name), after.details.get(name))
      } else {
        not details.has(name)
      }
    }

    if not after.details.has(column) { details[column] = Change { before: value, after: none } }
  }

  Amendment { money: Change { before: before.money, after: after.money }, details }
}
