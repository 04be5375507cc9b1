// Compares two revisions of a batch, matching their payments by key.
import ./money { Thousandths }
import ./payment { Amendment, Change, Payment, Payments }

pub data Diff {
  added: Payments,
  removed: Payments,
  amended: Map<Text, Amendment>,
  unchanged: Payments,
  total: Change<Thousandths>,
  count: Change<Size>,
}

// How much the amended payments add to the batch's total.
pub fn Diff.amended_difference(self) -> Thousandths {
  claim result == @amended.values().sum(amendment => amendment.amount_difference())

  var difference: Thousandths = 0
  for _, amendment in @amended { difference += amendment.amount_difference() }
  difference
}

spec fn Diff.classes_with(self, key: Text) -> Int {
  [@added.has(key), @removed.has(key), @amended.has(key), @unchanged.has(key)].count(has => has)
}

// Whether a key is in the class that its old and new payments call for.
spec fn Diff.classifies(self, key: Text, before: Payment?, after: Payment?) -> Bool {
  match (before, after) {
    (none, none) => true
    (none, some(added)) => @added.get(key) == added
    (some(removed), none) => @removed.get(key) == removed
    (some(was), some(now)) => if was == now {
      @unchanged.get(key) == now
    } else {
      @amended.get(key) is some(amendment) and amendment.describes(was, now)
    }
  }
}

// Every key in either revision is in exactly one class, which is the right one.
pub spec fn Diff.classifies_all(self, before: Payments, after: Payments) -> Bool {
  (every key: Text {
    @classes_with(key) == if before.has(key) or after.has(key) { 1 } else { 0 }
  })
    and (every key: Text { @classifies(key, before.get(key), after.get(key)) })
    and (every _, amendment in @amended { not amendment.is_empty() })
}

// The totals and the counts are those of the two revisions, and the classes explain the change.
pub spec fn Diff.reconciles(self, before: Payments, after: Payments) -> Bool {
  @total.before == payment.exact_total(before)
    and @total.after == payment.exact_total(after)
    and @total.after - @total.before
      == payment.exact_total(@added)
        - payment.exact_total(@removed)
        + @amended.values().sum(amendment => amendment.amount_difference())
    and @count.before == before.size
    and @count.after == after.size
    and after.size - before.size == @added.size - @removed.size
}

pub fn compare(before: Payments, after: Payments) -> Diff {
  claim result.classifies_all(before, after)
  claim result.reconciles(before, after)

  // The old payments count as removed until the new revision is found to have them.
  var diff = Diff {
    added: Map(),
    removed: before,
    amended: Map(),
    unchanged: Map(),
    total: Change { before: payment.total(before), after: payment.total(after) },
    count: Change { before: before.size, after: after.size },
  }

  for key, now in after {
    invariant every other: Text {
      if after.has(other) and not _rest.has(other) {
        diff.classes_with(other) == 1
          and diff.classifies(other, before.get(other), after.get(other))
      } else {
        not (diff.added.has(other) or diff.amended.has(other) or diff.unchanged.has(other))
          and identical(diff.removed.get(other), before.get(other))
      }
    }

    invariant diff.total.after - diff.total.before
      == payment.exact_total(diff.added)
        - payment.exact_total(diff.removed)
        + diff.amended.values().sum(amendment => amendment.amount_difference())
        + _rest.entry_list().sum(entry => entry.value.amount)
    invariant after.size - before.size == diff.added.size - diff.removed.size + _rest.size()

    was = diff.removed.swap_remove(key) else {
      diff.added[key] = now
      continue
    }

    amendment = payment.compare(was, now)
    if amendment.is_empty() { diff.unchanged[key] = now } else { diff.amended[key] = amendment }
  }

  diff
}
