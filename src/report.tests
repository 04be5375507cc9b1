import ./batch
import ./model { Edit, Sheet }

fn compare_files(before: Str, after: Str) -> Text {
  comparison(diff.compare(batch.read(before), batch.read(after)))
}

test "a report lists every class, and only the fields that differ" {
  before = "key,amount,payee,note\nP1,100,Acme,\nP2,20.5,Bolt,rent\nP3,7,Cole,\n"
  after = "payee,key,amount,due\nEyre,P5,1,\nDunn,P4,40,May\nBolt,P2,19,May\nAcme,P1,100.00,\n"
  expect compare_files(before, after) == """
    Payments: 3 -> 4 (+1)
    Total: 127.50 -> 160.00 (+32.50)

    Added: 2 payments (+41.00)
      P4  40.00  payee="Dunn"  due="May"
      P5  1.00  payee="Eyre"

    Removed: 1 payment (-7.00)
      P3  7.00  payee="Cole"

    Amended: 1 payment (-1.50)
      P2
        amount: 20.50 -> 19.00 (-1.50)
        due: "" -> "May"
        note: "rent" -> ""

    Unchanged: 1 payment (0.00)
      P1  100.00

    """
}

test "a change of currency comes after the amount, and before the other fields" {
  before = "key,iban,amount,currency\nP1,DE11,100,EUR\nP2,DE22,-5,USD\n"
  after = "key,iban,amount,currency\nP1,CH99,90,CHF\nP2,DE22,-5,GBP\n"
  expect compare_files(before, after).contains("""
    Amended: 2 payments (+90.00 CHF, -100.00 EUR, -5.00 GBP, +5.00 USD)
      P1
        amount: 100.00 EUR -> 90.00 CHF
        currency: EUR -> CHF (-100.00 EUR, +90.00 CHF)
        iban: "DE11" -> "CH99"
      P2
        currency: USD -> GBP (+5.00 USD, -5.00 GBP)
    """)
}

test "a key, a column or a value can't add a line to the report" {
  text = compare_files("key,amount\n", "key,amount,\"a\nb\"\n\"P1\n  P2\",1,\"x\nTotal: 0\"\n")
  expect text.lines()[4] == `  "P1\u{a}  P2"  1.00  "a\u{a}b"="x\u{a}Total: 0"`
}

test "from two files to the report, it matches a simple model" (before: Sheet, after: Sheet) {
  expect compare_files(before.file(), after.file()) == model.comparison(before, after)
}

// Two files that are drawn apart seldom have a payment that's the same, or nearly the same.
test "the report on a corrected file matches the model" (before: Sheet, edits: List<Edit>) {
  var after = before
  for change in edits { after.apply(change) }
  expect compare_files(before.file(), after.file()) == model.comparison(before, after)
}
