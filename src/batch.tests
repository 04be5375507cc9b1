import ./verdict { reasons_against }

test "payments are found by their keys" {
  payments = read("key,amount,payee\nP2,10,Acme\np2,-0.5,\n")
  expect payments["P2"] == Payment {
    money: Money { amount: 10_000, currency: :unknown },
    details: Map.of_pairs([("payee", "Acme")]),
  }

  expect payments["p2"] == Payment { money: Money { amount: -500, currency: :unknown } }
}

test "every problem is listed, and the repeated keys come first" {
  expect reasons_against("key,amount\n,1\nA,1.005\nB,1\nA,1\n,2\nB,\nB,1\n") == [
    "key A is repeated, on lines 3, 5",
    "key B is repeated, on lines 4, 7, 8",
    "line 2 has no key",
    `line 3 has "1.005" where an amount such as 1250.00 belongs`,
    "line 6 has no key",
    `line 7 has "" where an amount such as 1250.00 belongs`,
  ]
}
