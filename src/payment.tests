fn paying(amount: Amount, take details: List<(Text, Text)>) -> Payment {
  Payment { money: Money { amount, currency: :unknown }, details: Map.of_pairs(details) }
}

test "only the fields that differ are listed" {
  amendment = compare(
    paying(10, [("payee", "Acme"), ("iban", "DE1"), ("note", "rent")]),
    paying(10, [("iban", "DE2"), ("payee", "Acme"), ("due", "May")]),
  )
  expect not amendment.lists_amount() and not amendment.lists_currency()
  expect amendment.details.keys() == ["iban", "due", "note"]
  expect amendment.details["iban"] == Change<Text?> { before: "DE1", after: "DE2" }
  expect amendment.details["due"] == Change<Text?> { before: none, after: "May" }
  expect amendment.details["note"] == Change<Text?> { before: "rent", after: none }
}

test "the order of the columns doesn't matter" {
  before = paying(10, [("payee", "Acme"), ("iban", "DE1")])
  expect compare(before, paying(10, [("iban", "DE1"), ("payee", "Acme")])).is_empty()
}

test "the largest amounts don't overflow a total" {
  high = paying(i128(Int.max_value()) * 10, [])
  expect total(Map.of_pairs([("a", high), ("b", high)])).sum_in(:unknown)
    == 184_467_440_737_095_516_140
}
