// Compares two revisions of a batch, matching their payments by key.
import ./currency { Currency }
import ./keys
import ./payment { Amendment, Change, Payment, Payments }
import ./totals { Totals }

// A removed payment is under the baseline's spelling of its key, and any other under the new one.
pub data Diff {
  added: Payments,
  removed: Payments,
  amended: Map<Text, Amendment>,
  unchanged: Payments,
  respelled: Respellings,
  total: Change<Totals>,
  count: Change<Size>,
}

// For each key that has gained or lost leading zeros, the baseline's spelling by the new one.
pub type Respellings = Map<Text, Text>

pub fn Diff.total_change(self) -> Totals { @total.after.minus(@total.before) }

// A class's effect is what it adds to the total of each currency that its payments have.
pub fn Diff.added_effect(self) -> Totals { payment.total(@added) }
pub fn Diff.removed_effect(self) -> Totals { Totals().minus(payment.total(@removed)) }

pub fn Diff.amended_effect(self) -> Totals {
  claim every currency: Currency { result.sum_in(currency) == @amended_effect_on(currency) }

  var effect = Totals()
  for _, amendment in @amended {
    invariant every currency: Currency {
      effect.sum_in(currency) + _rest.entry_list().sum(entry => entry.value.effect_on(currency))
        == @amended_effect_on(currency)
    }

    Change { before, after } = amendment.money
    effect.add(before.currency, -before.amount)
    effect.add(after.currency, after.amount)
  }

  effect
}

// These move no total, but their heading still gives a zero for each of their currencies.
pub fn Diff.unchanged_effect(self) -> Totals {
  claim every currency: Currency { result.sum_in(currency) == 0 }

  var effect = Totals()
  for _, kept in @unchanged { effect.add(kept.money.currency, 0) }

  effect
}

spec fn Diff.amended_effect_on(self, currency: Currency) -> Int {
  @amended.values().sum(amendment => amendment.effect_on(currency))
}

spec fn Diff.classes_with(self, key: Text) -> Int {
  [@added.has(key), @removed.has(key), @amended.has(key), @unchanged.has(key)].count(has => has)
}

// Whether a key is in the class that its old and new payments call for.
spec fn Diff.classifies(self, key: Text, before: Payment?, after: Payment?) -> Bool {
  match (before, after) {
    (none, none) => true
    (none, some(added)) => @added.get(key) == added
    (some(removed), none) => @removed.get(key) == removed
    (some(was), some(now)) => if was == now {
      @unchanged.get(key) == now
    } else {
      @amended.get(key) is some(amendment) and amendment.describes(was, now)
    }
  }
}

// Each pair is one key, whose spellings only their own revisions have. No payment is in two pairs.
spec fn are_respellings(found: Respellings, before: Payments, after: Payments) -> Bool {
  (every new_key, old_key in found {
    keys.shortest(new_key) == keys.shortest(old_key)
      and after.has(new_key)
      and not before.has(new_key)
      and before.has(old_key)
      and not after.has(old_key)
  })
    and every one, old_key in found {
      every other, other_old_key in found { one == other or old_key != other_old_key }
    }
}

spec fn Diff.is_former_spelling(self, key: Text) -> Bool {
  any _, old_key in @respelled { old_key == key }
}

// The baseline's payment for a key, as the report spells it.
pub spec fn Diff.earlier(self, key: Text, before: Payments) -> Payment? {
  if @is_former_spelling(key) { none } else { before.get(@respelled.get(key) else key) }
}

// Every payment in either revision is in exactly one class, which is the right one.
pub spec fn Diff.classifies_all(self, before: Payments, after: Payments) -> Bool {
  are_respellings(@respelled, before, after)
    and (every key: Text {
      @classes_with(key)
        == if after.has(key) or (before.has(key) and not @is_former_spelling(key)) { 1 } else { 0 }
    })
    and (every key: Text { @classifies(key, @earlier(key, before), after.get(key)) })
    and (every _, amendment in @amended { not amendment.is_empty() })
}

// The totals and the counts are those of the two revisions, and the classes explain the change.
pub spec fn Diff.reconciles(self, before: Payments, after: Payments) -> Bool {
  payment.are_totals_of(@total.before, before)
    and payment.are_totals_of(@total.after, after)
    and (every currency: Currency {
      @total.after.sum_in(currency) - @total.before.sum_in(currency)
        == payment.exact_total(@added, currency)
          - payment.exact_total(@removed, currency)
          + @amended_effect_on(currency)
    })
    and @count.before == before.size
    and @count.after == after.size
    and after.size - before.size == @added.size - @removed.size
}

// The figures that a report's headings give add up to the change that its totals and the log give.
pub proof fn headings_add_up(changes: Diff, before: Payments, after: Payments, currency: Currency) {
  require changes.reconciles(before, after)
  claim changes.total_change().sum_in(currency)
    == changes.added_effect().sum_in(currency)
      + changes.removed_effect().sum_in(currency)
      + changes.amended_effect().sum_in(currency)
  claim changes.unchanged_effect().sum_in(currency) == 0
}

fn respellings(before: Payments, after: Payments) -> Respellings {
  claim are_respellings(result, before, after)
  claim if payment.has_distinct_keys(after) {
    every key, _ in after {
      before.has(key) or result.has(key) or not payment.has_any_spelling(before, key)
    }
  }

  var new_spellings = Map<Text, Text>()
  for key, _ in after {
    invariant every short, new_key in new_spellings {
      keys.shortest(new_key) == short and after.has(new_key) and not before.has(new_key)
    }

    invariant every done, _ in after {
      _rest.has(done)
        or before.has(done)
        or not keys.is_number(done)
        or new_spellings.has(keys.shortest(done))
    }

    if keys.is_number(key) and not before.has(key) { new_spellings[keys.shortest(key)] = key }
  }

  var found = Respellings()
  for key, was in before {
    invariant every new_key, old_key in found {
      new_spellings.get(keys.shortest(old_key)) == new_key
        and before.has(old_key)
        and not after.has(old_key)
    }

    invariant every done, _ in before {
      if not _rest.has(done)
          and not after.has(done)
          and new_spellings.get(keys.shortest(done)) is some(new_key) {
        found.has(new_key)
      }
    }

    new_key = new_spellings.get(keys.shortest(key)) else continue
    if after.has(key) { continue }

    // An old baseline may have both 007 and 07. One that's unchanged wins, or else the first.
    if found.get(new_key) is some(rival) {
      now = after[new_key]
      if (before[rival] != now, rival[..]) < (was != now, key[..]) { continue }
    }

    found[new_key] = key
  }

  found
}

pub fn compare(before: Payments, after: Payments) -> Diff {
  claim result.classifies_all(before, after)
  claim result.reconciles(before, after)
  claim if payment.has_distinct_keys(after) {
    every key, _ in after {
      result.added.has(key) == not payment.has_any_spelling(before, key)
    }
  }

  // A payment whose key is still there is only removed if the baseline has that key twice.
  claim if payment.has_distinct_keys(before) and payment.has_distinct_keys(after) {
    every key, _ in before {
      result.removed.has(key) == not payment.has_any_spelling(after, key)
    }
  }

  // The old payments count as removed until the new revision is found to have them.
  var diff = Diff {
    added: Map(),
    removed: before,
    amended: Map(),
    unchanged: Map(),
    respelled: respellings(before, after),
    total: Change { before: payment.total(before), after: payment.total(after) },
    count: Change { before: before.size, after: after.size },
  }

  for key, now in after {
    invariant every other: Text {
      if after.has(other) and not _rest.has(other) {
        diff.classes_with(other) == 1
          and diff.classifies(
            other,
            before.get(diff.respelled.get(other) else other),
            after.get(other),
          )
      } else {
        not (diff.added.has(other) or diff.amended.has(other) or diff.unchanged.has(other))
          and if any new_key, old_key in diff.respelled {
            old_key == other and not _rest.has(new_key)
          } {
            not diff.removed.has(other)
          } else {
            identical(diff.removed.get(other), before.get(other))
          }
      }
    }

    invariant every currency: Currency {
      payment.exact_total(after, currency) - payment.exact_total(before, currency)
        == payment.exact_total(diff.added, currency)
          - payment.exact_total(diff.removed, currency)
          + diff.amended_effect_on(currency)
          + _rest.entry_list().sum(entry => entry.value.money.part_in(currency))
    }

    invariant after.size - before.size == diff.added.size - diff.removed.size + _rest.size()

    was = diff.removed.swap_remove(diff.respelled.get(key) else key) else {
      diff.added[key] = now
      continue
    }

    amendment = payment.compare(was, now)
    if amendment.is_empty() { diff.unchanged[key] = now } else { diff.amended[key] = amendment }
  }

  diff
}
