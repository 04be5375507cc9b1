// When two spellings are one key, within a file and from one revision to the next.
import ./intake
import ./intake_helpers { comparison_in, send, send_file }
import ./verdict { reasons_against }

test "a number loses its leading zeros, and no others" {
  zeros = "0".repeat(each(0, 1, 3, 500))
  number = each("0", "7", "100", "101", "123456789012345678901234567890123456789012345")
  expect shortest("{zeros}{number}") == number
}

test "any other key keeps its zeros, and an empty one isn't zero" {
  key = each(
    "",
    "P007",
    "07A",
    "-07",
    "+07",
    "07.0",
    "0 7",
    "0x7",
    "07e1",
    "0٧",
    "0７",
    "07\u{200b}",
  )
  expect shortest(key) == key
}

test "a repeated key is rejected, even if the rows are the same or the key has spaces around it" {
  again = each("P1,10", "P1,99", " P1 ,10", "\"P1\",10")
  expect reasons_against("key,amount\nP1,10\nP2,5\n{again}\n")
    == ["key P1 is repeated, on lines 2, 4"]
}

test "a number is repeated whatever its leading zeros, and is named as it's first spelled" {
  expect reasons_against("key,amount\n007,1\n0,1\n7,2\n70,1\n 07 ,1\n000,1\n,1\nP7,1\nP07,1\n") == [
    "key 007 is repeated, on lines 2, 4, 6",
    "key 0 is repeated, on lines 3, 7",
    "line 8 has no key",
  ]
}

test "keys that lose their zeros in a spreadsheet still match, but an account that does is amended"
    with intake {
  header = "key,amount,currency,account\n"
  send_file(
    "rent.r1.csv",
    "{header}000101,100,EUR,4411\n000102,20.50,EUR,00123\n000103,7,USD,5522\n",
  )
  send_file("rent.r2.csv", "{header}101,100,EUR,4411\n102,20.5,EUR,123\n104,40,EUR,6633\n")
  expect Log.lines[1].ends_with(
    `reason="1 added, 1 removed, 1 amended, 1 unchanged, total +40.00 EUR, -7.00 USD"`
  )
  expect comparison_in("0002-r2-accepted") == """
    Payments: 3 -> 3 (0)
    Total EUR: 120.50 -> 160.50 (+40.00)
    Total USD: 7.00 -> 0.00 (-7.00)

    Added: 1 payment (+40.00 EUR)
      104  40.00 EUR  account="6633"

    Removed: 1 payment (-7.00 USD)
      000103  7.00 USD  account="5522"

    Amended: 1 payment (0.00 EUR)
      102
        account: "00123" -> "123"

    Unchanged: 1 payment (0.00 EUR)
      101  100.00 EUR
    """
}

test "keys that gain zeros are listed in the order of their new spellings" with intake {
  send("rent.r1.csv", "9,1\n10,2\n11,3\n0,4\n")
  send("rent.r2.csv", "9,1\n10,2\n 0011 ,3\n000,4\n")
  expect Log.lines[1].ends_with(`reason="0 added, 0 removed, 0 amended, 4 unchanged, total 0.00"`)
  expect comparison_in("0002-r2-accepted").ends_with("""
    Unchanged: 4 payments (0.00)
      000  4.00
      0011  3.00
      10  2.00
      9  1.00
    """)
}

test "any other zero in a key still counts" with intake {
  send("rent.r1.csv", "P007,1\n07A,2\n-07,3\n7.0,4\n100,5\n")
  send("rent.r2.csv", "P7,1\n7A,2\n-7,3\n7,4\n1,5\n")
  expect Log.lines[1].ends_with(`reason="5 added, 5 removed, 0 amended, 0 unchanged, total 0.00"`)
}

test "every digit of a long number counts" with intake {
  send("rent.r1.csv", "00123456789012345678901234567890,5\n00123456789012345678901234567891,6\n")
  send("rent.r2.csv", "123456789012345678901234567890,8\n123456789012345678901234567892,6\n")
  expect comparison_in("0002-r2-accepted").contains("""
    Added: 1 payment (+6.00)
      123456789012345678901234567892  6.00

    Removed: 1 payment (-6.00)
      00123456789012345678901234567891  6.00

    Amended: 1 payment (+3.00)
      123456789012345678901234567890
        amount: 5.00 -> 8.00 (+3.00)
    """)
}

test "a removed payment's key is spelled as it was last accepted" with intake {
  send("rent.r1.csv", "0042,5\n")
  send("rent.r2.csv", "042,5\n")
  send("rent.r3.csv", "")
  expect comparison_in("0002-r2-accepted").ends_with("Unchanged: 1 payment (0.00)\n  042  5.00")
  expect comparison_in("0003-r3-accepted").contains("Removed: 1 payment (-5.00)\n  042  5.00\n")
}
