// Files that a broken transfer has cut off, or left zero bytes in.
import tasks
import ./intake
import ./intake_helpers { cut_off, entries, problems_in, report_in, send, send_file }
import ./model { Sheet }
import ./verdict { reasons_against }

fn zero_byte(line: Int) -> Text { "line {line} has a zero byte, so the file may be damaged" }

test "an upload that breaks off is rejected, and doesn't hide the next revision's change"
    with intake {
  send_file("rent.r1.csv", "key,iban,amount\nP1,DE11,100\nP2,DE22,2500\nP3,DE33,70\n")
  send_file("rent.r2.csv", "key,iban,amount\nP1,DE11,100\nP2,DE22,25")
  send_file("rent.r3.csv", "key,iban,amount\nP1,DE11,100\nP2,DE22,2500\nP3,GB99,70\n")
  expect entries() == "0001-r1-accepted 0002-r2-rejected 0003-r3-accepted"
  expect problems_in("0002-r2-rejected") == [cut_off]
  expect report_in("0003-r3-accepted") == """
    Batch rent, revision 3: accepted
    Compared with: revision 1 (0001-r1-accepted)

    Payments: 3 -> 3 (0)
    Total: 2670.00 -> 2670.00 (0.00)

    Added: 0 payments (0.00)

    Removed: 0 payments (0.00)

    Amended: 1 payment (0.00)
      P3
        iban: "DE33" -> "GB99"

    Unchanged: 2 payments (0.00)
      P1  100.00
      P2  2500.00

    """
}

test "a missing line break comes after the problems in the rows" with intake {
  send("rent.r1.csv", "P1,1\nP2,x\nP1,2")
  expect problems_in("0001-r1-rejected") == [
    "key P1 is repeated, on lines 2, 4",
    `line 3 has "x" where an amount such as 1250.00 belongs`,
    cut_off,
  ]
}

test "a header needs a line break too, CR LF is one, and invalid CSV keeps its one reason"
    with intake {
  send_file("rent.r1.csv", "key,amount")
  send_file("rent.r2.csv", "key,iban,amount\nP1,DE11,100\nP2,DE")
  send_file("rent.r3.csv", "key,amount\r\nP1,5\r\n")
  expect entries() == "0001-r1-rejected 0002-r2-rejected 0003-r3-accepted"
  expect problems_in("0001-r1-rejected") == [cut_off]
  expect problems_in("0002-r2-rejected") == [
    "the file isn't valid CSV: a row has a different number of cells than the header, on line 3",
  ]
}

test "a file whose rows can't be read has one problem, with or without its last line break" {
  file = each("key,sum\nA,1", "key,amount,\nA,1,2", "key,amount\nA,\"1", "key,amount\nA,1\nB")
  expect reasons_against(file).size == 1 and reasons_against(file) == reasons_against("{file}\n")
  expect reasons_against(concat(["key,amount\n", [0xc3]])) == ["the file isn't UTF-8 text"]
}

// A cut may fall inside a character, between CR and LF, or after a line break in a quoted cell.
test "wherever a file is cut, it's accepted only if its last row is whole" (
  sheet: Sheet,
  uses_crlf: Bool,
) {
  var arrived = List<u8>()
  for record in sheet.records() {
    sent = record.replace("\n", if uses_crlf { "\r\n" } else { "\n" })
    for index, byte in sent.bytes {
      arrived.push(byte)
      expect (verdict.judge(1, arrived, none) is :accepted(_)) == (index == sent.size - 1)
    }
  }
}

test "a zero byte rejects a file, after its rows' problems and before a missing line break"
    with intake {
  send_file("rent.r1.csv", "key,amount,payee\nA,1,Acme\nB,2,Bo\0\0\0\0le\n")
  send_file("rent.r2.csv", "key,amount,payee\nA,1,A\0\nA,2,x\nB,3,\0y")
  send_file("rent.r3.csv", "key,amount\nA,1\n\0\0\0\0\n")
  expect entries() == "0001-r1-rejected 0002-r2-rejected 0003-r3-rejected"
  expect problems_in("0001-r1-rejected") == [zero_byte(3)]
  expect problems_in("0002-r2-rejected")
    == ["key A is repeated, on lines 2, 3", zero_byte(2), cut_off]
  expect problems_in("0003-r3-rejected") == [
    "the file isn't valid CSV: a row has a different number of cells than the header, on line 3",
  ]
}

test "a late file with a zero byte is rejected only as late, unless its rows have other problems"
    with intake {
  send("rent.r3.csv", "A,1\n")
  send("rent.r1.csv", "A\0,1{each("\n", "")}")
  send("rent.r2.csv", "A,1\n,\0\n")
  expect problems_in("0002-r1-rejected") == ["the later revision 3 has already been accepted"]
  expect problems_in("0003-r2-rejected").last() == zero_byte(3)
}

test "a zero byte's line counts every line break, even in a quoted cell" {
  (file, line) =
    each(("key,amount,no\0te\n", 1), ("\r\nkey,amount,note\r\n\r\nA,1,\"x\ny\0\"\r\nB,2,\0\r\n", 5))
  expect reasons_against(file) == ["line {line} has a zero byte, so the file may be damaged"]
}

test "wherever a block of a file turns to zeros, it isn't accepted" (sheet: Sheet, length: u8) {
  whole = sheet.file()
  for start in 0..whole.size {
    var damaged = copy whole.bytes
    for index in start..min(start + 1 + Int(length), whole.size) { damaged[index] = 0 }
    expect verdict.judge(1, damaged, none) is :rejected(_)
  }
}

test "a damaged file is read or rejected, and never crashes or hangs" (
  position: u16,
  new_byte: u8?,
) {
  var contents = copy "key,amount,payee,\r\nP1,-12.50,\"Müller, \"\"AG\"\"\",\r\nP2,3,,\n".bytes
  index = Int(position) % contents.size
  if new_byte is some(byte) { contents[index] = byte } else { contents.truncate(index) }
  _ = tasks.isolated(
    limits: tasks.Limits { cpu: :total(1s), memory: 1 << 28 },
    () => reasons_against(contents),
  )
}
