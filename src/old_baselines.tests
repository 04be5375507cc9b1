// Baselines that an earlier version of the differ accepted, under rules that were looser then.
import ./archive { Archive }
import ./batch
import ./diff
import ./history { Entry }
import ./intake
import ./intake_helpers {
  comparison_in, entries, plant_old_entry, problems_in, report_in, send, send_file,
  send_with_currencies,
}
import ./report
import ./revision

with intake

test "an old baseline with 12.500 and no last line break is read as it was then" {
  plant_old_entry("0001-r1-accepted", "key,amount\nP1,12.500\nP2,7")
  send("rent.r1.csv", "P1,12.500\nP2,7")
  send("rent.r2.csv", "P1,12.50\nP2,8\n")
  expect entries() == "0001-r1-accepted 0002-r2-accepted"
  expect report_in("0002-r2-accepted").contains("Total: 19.50 -> 20.50 (+1.00)")
  expect report_in("0002-r2-accepted").ends_with("""
      P2
        amount: 7.00 -> 8.00 (+1.00)

    Unchanged: 1 payment (0.00)
      P1  12.50

    """)
}

test "an old baseline with a zero byte still opens" {
  first = "key,amount,payee\nA,1,Ac\0me\n"
  if each(false, true) {
    plant_old_entry("0001-r1-accepted", first)
  } else {
    entry = Entry {
      position: 1,
      revision: revision.Revision { number: 1, label: "r1" },
      outcome: :accepted,
    }

    Archive { top: "out" }.add("rent", entry, first, "")
  }

  send_file("rent.r1.csv", first)
  send_file("rent.r2.csv", "key,amount,payee\nA,1,Acme\n")
  expect entries() == "0001-r1-accepted 0002-r2-accepted"
  expect report_in("0002-r2-accepted").contains(`payee: "Ac\u{0}me" -> "Acme"`)
}

test "a baseline from before currencies were read is neither refused nor rounded" {
  rows = "P1,100,Euro\nP2,1500.50,JPY\nP3,9,usd\nP4,2,\n"
  plant_old_entry("0001-r1-accepted", "key,amount,currency\n{rows}")
  send_with_currencies("rent.r1.csv", rows)
  send_with_currencies("rent.r2.csv", "P1,100,EUR\nP2,1500,JPY\nP3,9,USD\n")
  expect entries() == "0001-r1-accepted 0002-r2-accepted"
  expect comparison_in("0002-r2-accepted") == """
    Payments: 4 -> 3 (-1)
    Total "Euro": 100.00 -> 0.00 (-100.00)
    Total ???: 2.00 -> 0.00 (-2.00)
    Total EUR: 0.00 -> 100.00 (+100.00)
    Total JPY: 1500.50 -> 1500 (-0.50)
    Total USD: 9.00 -> 9.00 (0.00)

    Added: 0 payments

    Removed: 1 payment (-2.00 ???)
      P4  2.00 ???

    Amended: 2 payments (-100.00 "Euro", +100.00 EUR, -0.50 JPY)
      P1
        currency: "Euro" -> EUR (-100.00 "Euro", +100.00 EUR)
      P2
        amount: 1500.50 JPY -> 1500 JPY (-0.50 JPY)

    Unchanged: 1 payment (0.00 USD)
      P3  9.00 USD
    """
}

test "a baseline isn't refused for its currencies" {
  payments = batch.read("key,amount,currency\nA,1, Euro\nB,1,\nC,1,usd\n", :lenient)
  expect payments.map((_, held) => held.money.currency.shown()) == [`"Euro"`, "???", "USD"]
}

test "an old baseline's odd currencies are kept apart, and listed in the order of what's shown" {
  rows =
    "A,1,\nB,2,???\nC,3,€\nD,4,Euro\nE,5,Euro 2\nF,6,EURO\nG,12.500,KWD\nH,0.5,JPY\nI,1.500,JPY\n"
  changes = diff.compare(batch.read("key,amount,currency\n{rows}", :lenient), Map())
  expect report.summary(changes).cut_text("total ").1
    == `-2.00 "???", -6.00 "EURO", -5.00 "Euro 2", -4.00 "Euro", -3.00 "€", -1.00 ???, -2 JPY, -12.500 KWD`
  expect report.comparison(changes).contains("\n  H  0.50 JPY\n  I  1.50 JPY\n")
}

test "a baseline from when zeros counted gets no new report, and is matched without them" {
  plant_old_entry("0001-r1-accepted", "key,amount\n0001,10\n0002,20\n")
  send("rent.r1.csv", "0001,10\n0002,20\n")
  send("rent.r2.csv", "1,10\n2,25\n")
  expect entries() == "0001-r1-accepted 0002-r2-accepted"
  expect comparison_in("0002-r2-accepted").ends_with("""
    Amended: 1 payment (+5.00)
      2
        amount: 20.00 -> 25.00 (+5.00)

    Unchanged: 1 payment (0.00)
      1  10.00
    """)
}

test "a baseline may spell one number in two ways, but can't have one spelling twice" {
  expect batch.read("key,amount\n007,1\n7,2\n", :lenient).keys() == ["007", "7"]
  expect batch.read("key,amount\n007,1\n007,2\n", :lenient) fails _
}

test "an old baseline with both 007 and 7 doesn't hold up its batch, and loses neither payment" {
  plant_old_entry("0001-r1-accepted", "key,amount\n007,10\n7,20\n")
  send("rent.r1.csv", "007,10\n7,20\n")
  send("rent.r2.csv", "007,10\n7,25\n")
  send("rent.r3.csv", "7,25\n")
  expect entries() == "0001-r1-accepted 0002-r2-rejected 0003-r3-accepted"
  expect problems_in("0002-r2-rejected") == ["key 007 is repeated, on lines 2, 3"]
  expect comparison_in("0003-r3-accepted") == """
    Payments: 2 -> 1 (-1)
    Total: 30.00 -> 25.00 (-5.00)

    Added: 0 payments (0.00)

    Removed: 1 payment (-10.00)
      007  10.00

    Amended: 1 payment (+5.00)
      7
        amount: 20.00 -> 25.00 (+5.00)

    Unchanged: 0 payments (0.00)
    """
}
