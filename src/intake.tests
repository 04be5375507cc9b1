import file_details
import io
import ./intake_helpers {
  comparison_in, cut_off, entries, plant_old_entry, problems_in, report_in, send, send_file,
  send_with_currencies,
}

with intake

test "a rejected revision is logged, and the next is compared with the last accepted one" {
  send("rent.r1.csv", "A,1\nB,2\n")
  send("rent.r2.csv", "A,50\nA,60\nC,x\n")
  send("rent.r3.csv", "A,5\n")
  expect entries() == "0001-r1-accepted 0002-r2-rejected 0003-r3-accepted"
  expect report_in("0003-r3-accepted").contains("amount: 1.00 -> 5.00 (+4.00)")
  expect Log.lines == [
    `info: accepted batch="rent" revision=1 report="0001-r1-accepted" reason="2 added, 0 removed, 0 amended, 0 unchanged, total +3.00"`,
    `warn: rejected batch="rent" revision=2 report="0002-r2-rejected" reason="key A is repeated, on lines 2, 3 (and 1 more problem)"`,
    `info: accepted batch="rent" revision=3 report="0003-r3-accepted" reason="0 added, 1 removed, 1 amended, 0 unchanged, total +2.00"`,
  ]
}

test "each batch has its own baseline" {
  send("payroll.r5.csv", "A,100\n")
  send("rent.r1.csv", "A,1\n")
  expect report_in("0001-r1-accepted").contains("Total: 0.00 -> 1.00")
}

test "a file is handled again only if it has changed" {
  for _ in 0..2 {
    send("rent.r1.csv", "A,1\n")
    send("rent.r2.csv", "A,2\nA,2\n")
  }

  for rows in ["A,2\n", "A,2\n", "A,3\n", "A,2\n"] { send("rent.r2.csv", rows) }
  expect entries()
    == "0001-r1-accepted 0002-r2-rejected 0003-r2-accepted 0004-r2-accepted 0005-r2-accepted"
}

test "a damaged or missing baseline isn't taken for an empty one" {
  send("rent.r1.csv", "A,1\n")
  io.save("out/rent/0001-r1-accepted/revision.csv", "")
  expect send("rent.r2.csv", "A,2\n") fails DamagedBaseline { .. }
  io.remove("out/rent/0001-r1-accepted/revision.csv")
  expect send("rent.r2.csv", "A,2\n") fails io.Error { reason: :missing, .. }
  expect entries() == "0001-r1-accepted"
}

test "whenever the power fails, a revision ends up with one whole report" {
  send("rent.r1.csv", "A,1\n")
  Disk.power_loss_after = each(0..45)
  was_saved = {
    send("rent.r2.csv", "A,2\n")
    true
  } catch _ {
    false
  }

  Disk.restart(each(0..10))
  if not was_saved { send("rent.r2.csv", "A,2\n") }

  expect entries() == "0001-r1-accepted 0002-r2-accepted"
  expect report_in("0002-r2-accepted")
    .ends_with("1.00 -> 2.00 (+1.00)\n\nUnchanged: 0 payments (0.00)\n")
  expect io.read_text("out/rent/0002-r2-accepted/revision.csv") == "key,amount\nA,2\n"
  expect io.exists("out/rent/0002-r2-accepted/revision.sha256")
}

test "a history that can't be listed isn't taken for an empty one" {
  send("rent.r1.csv", "A,1\n")
  file_details.chmod("out/rent", 0o300)
  expect send("rent.r2.csv", "A,2\n") fails io.Error { reason: :denied, .. }
  file_details.chmod("out/rent", 0o700)
  expect entries() == "0001-r1-accepted"
}

test "a misnamed folder is named, whether it's an older one, a rejected one or only a copy" {
  send("rent.r1.csv", "A,1\n")
  send("rent.r2.csv", "A,x\n")
  match each("0001-r1-accepted", "0002-r2-rejected", "copy") {
    "copy" => plant_old_entry("kept", "key,amount\nA,1\n")
    folder => io.rename("out/rent/{folder}", "out/rent/kept")
  }

  expect send("rent.r3.csv", "A,3\n") fails archive.Misnamed { batch: "rent", folder: "kept" }
}

test "other files, folders and links beside the reports are ignored" {
  send("rent.r1.csv", "A,1\n")
  io.make_folders("out/rent/taken back/0002-r22-accepted")
  for file in [
    "revision.csv",
    "taken back/report.txt",
    "taken back/0002-r22-accepted/revision.csv",
  ] {
    io.Folder.open_to_edit("out/rent").save(file, "key,amount\n")
  }

  file_details.make_pipe("out/rent/pipe", 0o600)
  file_details.make_symlink("0001-r1-accepted", "out/rent/latest")
  file_details.make_symlink("/nowhere", "out/rent/broken")
  send("rent.r2.csv", "A,3\n")
  expect report_in("0002-r2-accepted").contains("Total: 1.00 -> 3.00 (+2.00)")
}

test "a folder that can't be looked into isn't taken for one with no copy" {
  send("rent.r1.csv", "A,1\n")
  io.rename("out/rent/0001-r1-accepted", "out/rent/PAID")
  file_details.chmod("out/rent/PAID", 0)
  expect send("rent.r2.csv", "A,2\n") fails io.Error { reason: :denied, .. }
}

test "an upload that breaks off is rejected, and doesn't hide the next revision's change" {
  send_file("rent.r1.csv", "key,iban,amount\nP1,DE11,100\nP2,DE22,2500\nP3,DE33,70\n")
  send_file("rent.r2.csv", "key,iban,amount\nP1,DE11,100\nP2,DE22,25")
  send_file("rent.r3.csv", "key,iban,amount\nP1,DE11,100\nP2,DE22,2500\nP3,GB99,70\n")
  expect entries() == "0001-r1-accepted 0002-r2-rejected 0003-r3-accepted"
  expect problems_in("0002-r2-rejected") == [cut_off]
  expect report_in("0003-r3-accepted") == """
    Batch rent, revision 3: accepted
    Compared with: revision 1 (0001-r1-accepted)

    Payments: 3 -> 3 (0)
    Total: 2670.00 -> 2670.00 (0.00)

    Added: 0 payments (0.00)

    Removed: 0 payments (0.00)

    Amended: 1 payment (0.00)
      P3
        iban: "DE33" -> "GB99"

    Unchanged: 2 payments (0.00)
      P1  100.00
      P2  2500.00

    """
}

test "a missing line break comes after the problems in the rows" {
  send("rent.r1.csv", "P1,1\nP2,x\nP1,2")
  expect problems_in("0001-r1-rejected") == [
    "key P1 is repeated, on lines 2, 4",
    `line 3 has "x" where an amount such as 1250.00 belongs`,
    cut_off,
  ]
}

test "a header needs a line break too, CR LF is one, and invalid CSV keeps its one reason" {
  send_file("rent.r1.csv", "key,amount")
  send_file("rent.r2.csv", "key,iban,amount\nP1,DE11,100\nP2,DE")
  send_file("rent.r3.csv", "key,amount\r\nP1,5\r\n")
  expect entries() == "0001-r1-rejected 0002-r2-rejected 0003-r3-accepted"
  expect problems_in("0001-r1-rejected") == [cut_off]
  expect problems_in("0002-r2-rejected") == [
    "the file isn't valid CSV: a row has a different number of cells than the header, on line 3",
  ]
}

test "an old baseline with 12.500 and no last line break is read as it was then" {
  plant_old_entry("0001-r1-accepted", "key,amount\nP1,12.500\nP2,7")
  send("rent.r1.csv", "P1,12.500\nP2,7")
  send("rent.r2.csv", "P1,12.50\nP2,8\n")
  expect entries() == "0001-r1-accepted 0002-r2-accepted"
  expect report_in("0002-r2-accepted").contains("Total: 19.50 -> 20.50 (+1.00)")
  expect report_in("0002-r2-accepted").ends_with("""
      P2
        amount: 7.00 -> 8.00 (+1.00)

    Unchanged: 1 payment (0.00)
      P1  12.50

    """)
}

fn zero_byte(line: Int) -> Text { "line {line} has a zero byte, so the file may be damaged" }

test "a zero byte rejects a file, after its rows' problems and before a missing line break" {
  send_file("rent.r1.csv", "key,amount,payee\nA,1,Acme\nB,2,Bo\0\0\0\0le\n")
  send_file("rent.r2.csv", "key,amount,payee\nA,1,A\0\nA,2,x\nB,3,\0y")
  send_file("rent.r3.csv", "key,amount\nA,1\n\0\0\0\0\n")
  expect entries() == "0001-r1-rejected 0002-r2-rejected 0003-r3-rejected"
  expect problems_in("0001-r1-rejected") == [zero_byte(3)]
  expect problems_in("0002-r2-rejected")
    == ["key A is repeated, on lines 2, 3", zero_byte(2), cut_off]
  expect problems_in("0003-r3-rejected") == [
    "the file isn't valid CSV: a row has a different number of cells than the header, on line 3",
  ]
}

test "a late file with a zero byte is rejected only as late, unless its rows have other problems" {
  send("rent.r3.csv", "A,1\n")
  send("rent.r1.csv", "A\0,1{each("\n", "")}")
  send("rent.r2.csv", "A,1\n,\0\n")
  expect problems_in("0002-r1-rejected") == ["the later revision 3 has already been accepted"]
  expect problems_in("0003-r2-rejected").last() == zero_byte(3)
}

test "an old baseline with a zero byte still opens" {
  first = "key,amount,payee\nA,1,Ac\0me\n"
  if each(false, true) {
    plant_old_entry("0001-r1-accepted", first)
  } else {
    entry = Entry {
      position: 1,
      revision: revision.Revision { number: 1, label: "r1" },
      outcome: :accepted,
    }

    Archive { top: "out" }.add("rent", entry, first, "")
  }

  send_file("rent.r1.csv", first)
  send_file("rent.r2.csv", "key,amount,payee\nA,1,Acme\n")
  expect entries() == "0001-r1-accepted 0002-r2-accepted"
  expect report_in("0002-r2-accepted").contains(`payee: "Ac\u{0}me" -> "Acme"`)
}

test "a damaged old baseline, which has no checksum, isn't taken for an empty one" {
  plant_old_entry("0001-r1-accepted", "")
  expect send("rent.r2.csv", "A,2\n") fails DamagedBaseline { .. }
}

test "once a baseline is edited, even its own file or one that matches the edit isn't let by" {
  send("rent.r1.csv", "A,1\n")
  io.save("out/rent/0001-r1-accepted/revision.csv", "key,amount\nA,9\n")
  expect send("rent.r1.csv", each("A,1\n", "A,9\n")) fails DamagedBaseline {
    batch: "rent",
    folder: "0001-r1-accepted",
  }

  expect entries() == "0001-r1-accepted"
}

test "a rejected file that's mended in its saved copy, and sent again, gets a report" {
  send("rent.r1.csv", "A,x\n")
  io.save("out/rent/0001-r1-rejected/revision.csv", "key,amount\nA,1\n")
  send("rent.r1.csv", "A,1\n")
  expect entries() == "0001-r1-rejected 0002-r1-accepted"
}

test "a checksum that's empty or can't be read isn't taken for a missing one" {
  send("rent.r1.csv", "A,1\n")
  io.save("out/rent/0001-r1-accepted/revision.sha256", "")
  expect send("rent.r2.csv", "A,2\n") fails DamagedBaseline { .. }
  file_details.chmod("out/rent/0001-r1-accepted/revision.sha256", 0)
  expect send("rent.r2.csv", "A,2\n") fails io.Error { reason: :denied, .. }
}

test "a baseline from before currencies were read is neither refused nor rounded" {
  rows = "P1,100,Euro\nP2,1500.50,JPY\nP3,9,usd\nP4,2,\n"
  plant_old_entry("0001-r1-accepted", "key,amount,currency\n{rows}")
  send_with_currencies("rent.r1.csv", rows)
  send_with_currencies("rent.r2.csv", "P1,100,EUR\nP2,1500,JPY\nP3,9,USD\n")
  expect entries() == "0001-r1-accepted 0002-r2-accepted"
  expect comparison_in("0002-r2-accepted") == """
    Payments: 4 -> 3 (-1)
    Total "Euro": 100.00 -> 0.00 (-100.00)
    Total ???: 2.00 -> 0.00 (-2.00)
    Total EUR: 0.00 -> 100.00 (+100.00)
    Total JPY: 1500.50 -> 1500 (-0.50)
    Total USD: 9.00 -> 9.00 (0.00)

    Added: 0 payments

    Removed: 1 payment (-2.00 ???)
      P4  2.00 ???

    Amended: 2 payments (-100.00 "Euro", +100.00 EUR, -0.50 JPY)
      P1
        currency: "Euro" -> EUR (-100.00 "Euro", +100.00 EUR)
      P2
        amount: 1500.50 JPY -> 1500 JPY (-0.50 JPY)

    Unchanged: 1 payment (0.00 USD)
      P3  9.00 USD
    """
}

test "a sender's long cell is still cut short in the log" {
  send("rent.r1.csv", "A,{"x".repeat(5000)}\n")
  expect Log.lines == [
    `warn: rejected batch="rent" revision=1 report="0001-r1-rejected" reason="line 2 has \x22`
      + "x".repeat(988)
      + `..."`,
  ]
}

test "a baseline from when zeros counted gets no new report, and is matched without them" {
  plant_old_entry("0001-r1-accepted", "key,amount\n0001,10\n0002,20\n")
  send("rent.r1.csv", "0001,10\n0002,20\n")
  send("rent.r2.csv", "1,10\n2,25\n")
  expect entries() == "0001-r1-accepted 0002-r2-accepted"
  expect comparison_in("0002-r2-accepted").ends_with("""
    Amended: 1 payment (+5.00)
      2
        amount: 20.00 -> 25.00 (+5.00)

    Unchanged: 1 payment (0.00)
      1  10.00
    """)
}

test "an old baseline with both 007 and 7 doesn't hold up its batch, and loses neither payment" {
  plant_old_entry("0001-r1-accepted", "key,amount\n007,10\n7,20\n")
  send("rent.r1.csv", "007,10\n7,20\n")
  send("rent.r2.csv", "007,10\n7,25\n")
  send("rent.r3.csv", "7,25\n")
  expect entries() == "0001-r1-accepted 0002-r2-rejected 0003-r3-accepted"
  expect problems_in("0002-r2-rejected") == ["key 007 is repeated, on lines 2, 3"]
  expect comparison_in("0003-r3-accepted") == """
    Payments: 2 -> 1 (-1)
    Total: 30.00 -> 25.00 (-5.00)

    Added: 0 payments (0.00)

    Removed: 1 payment (-10.00)
      007  10.00

    Amended: 1 payment (+5.00)
      7
        amount: 20.00 -> 25.00 (+5.00)

    Unchanged: 0 payments (0.00)
    """
}
