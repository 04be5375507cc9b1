// A payment, and how two versions of one differ.
import ./money { Amount, Thousandths }

// `details` has the other fields, by column name. An empty cell has no entry, so it's the same as a
// column that the file doesn't have.
pub data Payment { amount: Amount, details: Map<Text, Text> = Map() }

// The payments of one revision, by key.
pub type Payments = Map<Text, Payment>

pub spec fn exact_total(payments: Payments) -> Int {
  payments.values().sum(payment => payment.amount)
}

pub fn total(payments: Payments) -> Thousandths {
  claim result == exact_total(payments)

  var sum: Thousandths = 0
  for _, payment in payments { sum += payment.amount }
  sum
}

pub data Change<T> { before: T, after: T }

// The fields of a payment that differ between two revisions.
pub data Amendment { amount: Change<Amount>?, details: Map<Text, Change<Text?>> }

// How much the amendment adds to the batch's total.
pub fn Amendment.amount_difference(self) -> Thousandths {
  change = @amount else return 0
  change.after - change.before
}

// Whether a field is reported correctly: with both of its values if they differ, and otherwise not
// at all.
spec fn reports<T: Equal>(listed: Change<T>?, before: T, after: T) -> Bool {
  match listed {
    some(change) => before != after and change.before == before and change.after == after
    none => before == after
  }
}

pub spec fn Amendment.describes(self, before: Payment, after: Payment) -> Bool {
  reports(@amount, before.amount, after.amount) and every column: Text {
    reports(@details.get(column), before.details.get(column), after.details.get(column))
  }
}

pub fn Amendment.is_empty(self) -> Bool { @amount is none and @details.is_empty() }

pub fn compare(before: Payment, after: Payment) -> Amendment {
  claim result.describes(before, after)
  claim result.is_empty() == (before == after)
  claim result.amount_difference() == after.amount - before.amount

  var details = Map<Text, Change<Text?>>()
  for column, value in after.details {
    invariant every name: Text {
      if after.details.has(name) and not _rest.has(name) {
        reports(details.get(name), before.details.get(name), after.details.get(name))
      } else {
        not details.has(name)
      }
    }

    earlier = before.details.get(column)
    if earlier != value { details[column] = Change { before: earlier, after: value } }
  }

  for column, value in before.details {
    invariant every name: Text {
      if after.details.has(name) or not _rest.has(name) {
        reports(details.get(name), before.details.get(name), after.details.get(name))
      } else {
        not details.has(name)
      }
    }

    if not after.details.has(column) { details[column] = Change { before: value, after: none } }
  }

  amount = if before.amount != after.amount {
    Change { before: before.amount, after: after.amount }
  } else {
    none
  }

  Amendment { amount, details }
}
