import tasks
import ./verdict { reasons_against }

test "payments are found by their keys" {
  payments = read("key,amount,payee\nP2,10,Acme\np2,-0.5,\n")
  expect payments["P2"] == Payment {
    money: Money { amount: 10_000, currency: :unknown },
    details: Map.of_pairs([("payee", "Acme")]),
  }

  expect payments["p2"] == Payment { money: Money { amount: -500, currency: :unknown } }
}

test "a baseline may spell one number in two ways, but can't have one spelling twice" {
  expect read("key,amount\n007,1\n7,2\n", :lenient).keys() == ["007", "7"]
  expect read("key,amount\n007,1\n007,2\n", :lenient) fails _
}

test "every problem is listed, and the repeated keys come first" {
  expect reasons_against("key,amount\n,1\nA,1.005\nB,1\nA,1\n,2\nB,\nB,1\n") == [
    "key A is repeated, on lines 3, 5",
    "key B is repeated, on lines 4, 7, 8",
    "line 2 has no key",
    `line 3 has "1.005" where an amount such as 1250.00 belongs`,
    "line 6 has no key",
    `line 7 has "" where an amount such as 1250.00 belongs`,
  ]
}

test "a zero byte's line counts every line break, even in a quoted cell" {
  (file, line) =
    each(("key,amount,no\0te\n", 1), ("\r\nkey,amount,note\r\n\r\nA,1,\"x\ny\0\"\r\nB,2,\0\r\n", 5))
  expect reasons_against(file) == ["line {line} has a zero byte, so the file may be damaged"]
}

test "a damaged file is read or rejected, and never crashes or hangs" (
  position: u16,
  new_byte: u8?,
) {
  var contents = copy "key,amount,payee,\r\nP1,-12.50,\"Müller, \"\"AG\"\"\",\r\nP2,3,,\n".bytes
  index = Int(position) % contents.size
  if new_byte is some(byte) { contents[index] = byte } else { contents.truncate(index) }
  _ = tasks.isolated(
    limits: tasks.Limits { cpu: :total(1s), memory: 1 << 28 },
    () => reasons_against(contents),
  )
}

test "a file whose rows can't be read has one problem, with or without its last line break" {
  file = each("key,sum\nA,1", "key,amount,\nA,1,2", "key,amount\nA,\"1", "key,amount\nA,1\nB")
  expect reasons_against(file).size == 1 and reasons_against(file) == reasons_against("{file}\n")
  expect reasons_against(concat(["key,amount\n", [0xc3]])) == ["the file isn't UTF-8 text"]
}

test "a baseline isn't refused for its currencies" {
  payments = read("key,amount,currency\nA,1, Euro\nB,1,\nC,1,usd\n", :lenient)
  expect payments.map((_, held) => held.money.currency.shown()) == [`"Euro"`, "???", "USD"]
}
