// When a revision gets a report, which baseline it's compared with, and what the log says of it.
import io
import ./intake_helpers { entries, report_in, send }

with intake

test "a rejected revision is logged, and the next is compared with the last accepted one" {
  send("rent.r1.csv", "A,1\nB,2\n")
  send("rent.r2.csv", "A,50\nA,60\nC,x\n")
  send("rent.r3.csv", "A,5\n")
  expect entries() == "0001-r1-accepted 0002-r2-rejected 0003-r3-accepted"
  expect report_in("0003-r3-accepted").contains("amount: 1.00 -> 5.00 (+4.00)")
  expect Log.lines == [
    `info: accepted batch="rent" revision=1 report="0001-r1-accepted" reason="2 added, 0 removed, 0 amended, 0 unchanged, total +3.00"`,
    `warn: rejected batch="rent" revision=2 report="0002-r2-rejected" reason="key A is repeated, on lines 2, 3 (and 1 more problem)"`,
    `info: accepted batch="rent" revision=3 report="0003-r3-accepted" reason="0 added, 1 removed, 1 amended, 0 unchanged, total +2.00"`,
  ]
}

test "each batch has its own baseline" {
  send("payroll.r5.csv", "A,100\n")
  send("rent.r1.csv", "A,1\n")
  expect report_in("0001-r1-accepted").contains("Total: 0.00 -> 1.00")
}

test "a file is handled again only if it has changed" {
  for _ in 0..2 {
    send("rent.r1.csv", "A,1\n")
    send("rent.r2.csv", "A,2\nA,2\n")
  }

  for rows in ["A,2\n", "A,2\n", "A,3\n", "A,2\n"] { send("rent.r2.csv", rows) }
  expect entries()
    == "0001-r1-accepted 0002-r2-rejected 0003-r2-accepted 0004-r2-accepted 0005-r2-accepted"
}

test "a rejected file that's mended in its saved copy, and sent again, gets a report" {
  send("rent.r1.csv", "A,x\n")
  io.save("out/rent/0001-r1-rejected/revision.csv", "key,amount\nA,1\n")
  send("rent.r1.csv", "A,1\n")
  expect entries() == "0001-r1-rejected 0002-r1-accepted"
}

test "a sender's long cell is still cut short in the log" {
  send("rent.r1.csv", "A,{"x".repeat(5000)}\n")
  expect Log.lines == [
    `warn: rejected batch="rent" revision=1 report="0001-r1-rejected" reason="line 2 has \x22`
      + "x".repeat(988)
      + `..."`,
  ]
}

test "a batch's name may have a space, and only its folder keeps a revision's leading zeros" {
  send("May rent.r007.csv", "A,1\n")
  expect io.list_names("out/May rent") == ["0001-r007-accepted"]
  expect io.read_text("out/May rent/0001-r007-accepted/report.txt")
    .starts_with("Batch \"May rent\", revision 7: accepted\n")
  expect Log.lines[0].contains(`batch="May rent" revision=7 `)
}
