fn paying(amount: Amount, take details: List<(Text, Text)>) -> Payment {
  Payment { amount, details: Map.of_pairs(details) }
}

test "only the fields that differ are listed" {
  amendment = compare(
    paying(10, [("payee", "Acme"), ("iban", "DE1"), ("note", "rent")]),
    paying(10, [("iban", "DE2"), ("payee", "Acme"), ("due", "May")]),
  )
  expect amendment.amount is none
  expect amendment.details.keys() == ["iban", "due", "note"]
  expect amendment.details["iban"] == Change<Text?> { before: "DE1", after: "DE2" }
  expect amendment.details["due"] == Change<Text?> { before: none, after: "May" }
  expect amendment.details["note"] == Change<Text?> { before: "rent", after: none }
}

test "the order of the columns doesn't matter" {
  before = paying(10, [("payee", "Acme"), ("iban", "DE1")])
  expect compare(before, paying(10, [("iban", "DE1"), ("payee", "Acme")])).is_empty()
}

test "the largest amounts don't overflow a difference or a total" {
  low = paying(i128(Int.min_value()) * 10, [])
  high = paying(i128(Int.max_value()) * 10, [])
  expect compare(low, high).amount_difference() == 184_467_440_737_095_516_150
  expect total(Map.of_pairs([("a", high), ("b", high)])) == 184_467_440_737_095_516_140
}
