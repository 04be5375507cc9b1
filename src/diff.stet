// Compares two revisions of a batch, matching their payments by key.
import ./money { Cents }
import ./payment { Amendment, Change, Payment, Payments }

pub data Diff {
  added: Payments,
  removed: Payments,
  amended: Map<Text, Amendment>,
  unchanged: Payments,
  total: Change<Cents>,
  count: Change<Size>,
}

// How much the amended payments add to the batch's total.
pub fn Diff.amended_difference(self) -> Cents {
  claim result == @amended.values().sum(amendment => amendment.amount_difference())

  var difference: Cents = 0
  for _, amendment in @amended { difference += amendment.amount_difference() }
  difference
}

spec fn Diff.classes_with(self, key: Text) -> Int {
  [@added.has(key), @removed.has(key), @amended.has(key), @unchanged.has(key)].count(has => has)
}

// Whether a key is in the class that its old and new payments call for.
spec fn Diff.classifies(self, key: Text, before: Payment?, after: Payment?) -> Bool {
  match (before, after) {
    (none, none) => true
    (none, some(added)) => @added.get(key) == added
    (some(removed), none) => @removed.get(key) == removed
    (some(was), some(now)) => if was == now {
      @unchanged.get(key) == now
    } else {
      @amended.get(key) is some(amendment) and amendment.describes(was, now)
    }
  }
}

pub fn compare(before: Payments, after: Payments) -> Diff {
  // Every key in either revision is in exactly one class, which is the right one.
  claim every key: Text {
    result.classes_with(key) == if before.has(key) or after.has(key) { 1 } else { 0 }
  }

  claim every key: Text { result.classifies(key, before.get(key), after.get(key)) }
  claim every _, amendment in result.amended { not amendment.is_empty() }

  // The totals and the counts are those of the two revisions, and the classes explain the change.
  claim result.total.before == before.values().sum(each => each.amount.units)
  claim result.total.after == after.values().sum(each => each.amount.units)
  claim result.total.after - result.total.before
    == payment.total(result.added) - payment.total(result.removed) + result.amended_difference()
  claim result.count.before == before.size and result.count.after == after.size
  claim after.size - before.size == result.added.size - result.removed.size

  // The old payments count as removed until the new revision is found to have them.
  var diff = Diff {
    added: Map(),
    removed: before,
    amended: Map(),
    unchanged: Map(),
    total: Change { before: payment.total(before), after: payment.total(after) },
    count: Change { before: before.size, after: after.size },
  }

  for key, now in after {
    invariant every other: Text {
      if after.has(other) and not _rest.has(other) {
        diff.classes_with(other) == 1
          and diff.classifies(other, before.get(other), after.get(other))
      } else {
        not (diff.added.has(other) or diff.amended.has(other) or diff.unchanged.has(other))
          and identical(diff.removed.get(other), before.get(other))
      }
    }

    invariant diff.total.after - diff.total.before
      == payment.total(diff.added)
        - payment.total(diff.removed)
        + diff.amended.values().sum(amendment => amendment.amount_difference())
        + _rest.entry_list().sum(entry => entry.value.amount.units)
    invariant after.size - before.size == diff.added.size - diff.removed.size + _rest.size()

    was = diff.removed.swap_remove(key) else {
      diff.added[key] = now
      continue
    }

    amendment = payment.compare(was, now)
    if amendment.is_empty() { diff.unchanged[key] = now } else { diff.amended[key] = amendment }
  }

  diff
}
