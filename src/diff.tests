import ./money { Amount }
import ./payment { Money }

fn batch(rows: [(Str, Amount, Str)]) -> Payments {
  Map.of(
    rows,
    ((key, amount, payee)) => (
      copy key,
      Payment {
        money: Money { amount, currency: :unknown },
        details: Map.of_pairs([("payee", payee)]),
      },
    ),
  )
}

test "each payment lands in its class, and the classes explain the total" {
  diff = compare(
    batch([("kept", 1, "Ann"), ("gone", 20, "Bo"), ("raised", 300, "Cy"), ("moved", 7, "Di")]),
    batch([("moved", 7, "Ed"), ("new", 4000, "Flo"), ("raised", 305, "Cy"), ("kept", 1, "Ann")]),
  )
  expect diff.added.keys() == ["new"] and diff.removed.keys() == ["gone"]
  expect diff.amended.keys() == ["moved", "raised"] and diff.unchanged.keys() == ["kept"]
  expect diff.total.before.sum_in(:unknown) == 328 and diff.total.after.sum_in(:unknown) == 4313
  expect diff.count == Change<Size> { before: 4, after: 4 }
  expect diff.amended_effect().sum_in(:unknown) == 5
}

test "against an empty revision, everything is added or removed" {
  payments = batch([("a", 1, "Ann"), ("b", -1, "Bo")])
  expect compare(Map(), payments).added == payments
  expect compare(payments, Map()).removed == payments
}

test "changes that cancel out in the total are still listed" {
  diff = compare(batch([("a", 1, "Ann"), ("b", 2, "Bo")]), batch([("a", 2, "Ann"), ("b", 1, "Bo")]))
  expect diff.amended.size == 2 and diff.amended_effect().sum_in(:unknown) == 0
}

test "the largest amounts don't overflow a difference" {
  low = batch([("a", i128(Int.min_value()) * 10, "Ann")])
  high = batch([("a", i128(Int.max_value()) * 10, "Ann")])
  expect compare(low, high).amended_effect().sum_in(:unknown) == 184_467_440_737_095_516_150
}

test "of an old baseline's spellings, a key takes its own, then an unchanged one, then the first" {
  var rows: List<(Str, Amount, Str)> = [("007", 1, "Ann"), ("07", 2, "Bo"), ("7", 3, "Cy")]
  rows.swap(0, each(0..3))
  rows.swap(1, each(1..3))
  (sent, removed, unchanged) = each(
    (("7", 2, "Bo"), "007 07", 0),
    (("07", 2, "Bo"), "007 7", 1),
    (("0007", 2, "Bo"), "007 7", 1),
    (("0007", 2, "Di"), "07 7", 0),
  )
  diff = compare(batch(rows), batch([sent]))
  expect diff.added.is_empty() and diff.removed.keys().sorted().join(" ") == removed
  expect diff.unchanged.size == unchanged and diff.amended.size == 1 - unchanged
}
