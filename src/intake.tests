import file_details
import io
import ./intake_helpers { entries, plant_old_entry, report_in, send }

with intake

test "a rejected revision is logged, and the next is compared with the last accepted one" {
  send("rent.r1.csv", "A,1\nB,2\n")
  send("rent.r2.csv", "A,50\nA,60\nC,x\n")
  send("rent.r3.csv", "A,5\n")
  expect entries() == "0001-r1-accepted 0002-r2-rejected 0003-r3-accepted"
  expect report_in("0003-r3-accepted").contains("amount: 1.00 -> 5.00 (+4.00)")
  expect Log.lines == [
    `info: accepted batch="rent" revision=1 report="0001-r1-accepted" reason="2 added, 0 removed, 0 amended, 0 unchanged, total +3.00"`,
    `warn: rejected batch="rent" revision=2 report="0002-r2-rejected" reason="key A is repeated, on lines 2, 3 (and 1 more problem)"`,
    `info: accepted batch="rent" revision=3 report="0003-r3-accepted" reason="0 added, 1 removed, 1 amended, 0 unchanged, total +2.00"`,
  ]
}

test "each batch has its own baseline" {
  send("payroll.r5.csv", "A,100\n")
  send("rent.r1.csv", "A,1\n")
  expect report_in("0001-r1-accepted").contains("Total: 0.00 -> 1.00")
}

test "a file is handled again only if it has changed" {
  for _ in 0..2 {
    send("rent.r1.csv", "A,1\n")
    send("rent.r2.csv", "A,2\nA,2\n")
  }

  for rows in ["A,2\n", "A,2\n", "A,3\n", "A,2\n"] { send("rent.r2.csv", rows) }
  expect entries()
    == "0001-r1-accepted 0002-r2-rejected 0003-r2-accepted 0004-r2-accepted 0005-r2-accepted"
}

test "a damaged or missing baseline isn't taken for an empty one" {
  send("rent.r1.csv", "A,1\n")
  io.save("out/rent/0001-r1-accepted/revision.csv", "")
  expect send("rent.r2.csv", "A,2\n") fails DamagedBaseline { .. }
  io.remove("out/rent/0001-r1-accepted/revision.csv")
  expect send("rent.r2.csv", "A,2\n") fails io.Error { reason: :missing, .. }
  expect entries() == "0001-r1-accepted"
}

test "whenever the power fails, a revision ends up with one whole report" {
  send("rent.r1.csv", "A,1\n")
  Disk.power_loss_after = each(0..45)
  was_saved = {
    send("rent.r2.csv", "A,2\n")
    true
  } catch _ {
    false
  }

  Disk.restart(each(0..10))
  if not was_saved { send("rent.r2.csv", "A,2\n") }

  expect entries() == "0001-r1-accepted 0002-r2-accepted"
  expect report_in("0002-r2-accepted")
    .ends_with("1.00 -> 2.00 (+1.00)\n\nUnchanged: 0 payments (0.00)\n")
  expect io.read_text("out/rent/0002-r2-accepted/revision.csv") == "key,amount\nA,2\n"
  expect io.exists("out/rent/0002-r2-accepted/revision.sha256")
}

test "a history that can't be listed isn't taken for an empty one" {
  send("rent.r1.csv", "A,1\n")
  file_details.chmod("out/rent", 0o300)
  expect send("rent.r2.csv", "A,2\n") fails io.Error { reason: :denied, .. }
  file_details.chmod("out/rent", 0o700)
  expect entries() == "0001-r1-accepted"
}

test "a misnamed folder is named, whether it's an older one, a rejected one or only a copy" {
  send("rent.r1.csv", "A,1\n")
  send("rent.r2.csv", "A,x\n")
  match each("0001-r1-accepted", "0002-r2-rejected", "copy") {
    "copy" => plant_old_entry("kept", "key,amount\nA,1\n")
    folder => io.rename("out/rent/{folder}", "out/rent/kept")
  }

  expect send("rent.r3.csv", "A,3\n") fails archive.Misnamed { batch: "rent", folder: "kept" }
}

test "other files, folders and links beside the reports are ignored" {
  send("rent.r1.csv", "A,1\n")
  io.make_folders("out/rent/taken back/0002-r22-accepted")
  for file in [
    "revision.csv",
    "taken back/report.txt",
    "taken back/0002-r22-accepted/revision.csv",
  ] {
    io.Folder.open_to_edit("out/rent").save(file, "key,amount\n")
  }

  file_details.make_pipe("out/rent/pipe", 0o600)
  file_details.make_symlink("0001-r1-accepted", "out/rent/latest")
  file_details.make_symlink("/nowhere", "out/rent/broken")
  send("rent.r2.csv", "A,3\n")
  expect report_in("0002-r2-accepted").contains("Total: 1.00 -> 3.00 (+2.00)")
}

test "a folder that can't be looked into isn't taken for one with no copy" {
  send("rent.r1.csv", "A,1\n")
  io.rename("out/rent/0001-r1-accepted", "out/rent/PAID")
  file_details.chmod("out/rent/PAID", 0)
  expect send("rent.r2.csv", "A,2\n") fails io.Error { reason: :denied, .. }
}

test "a damaged old baseline, which has no checksum, isn't taken for an empty one" {
  plant_old_entry("0001-r1-accepted", "")
  expect send("rent.r2.csv", "A,2\n") fails DamagedBaseline { .. }
}

test "once a baseline is edited, even its own file or one that matches the edit isn't let by" {
  send("rent.r1.csv", "A,1\n")
  io.save("out/rent/0001-r1-accepted/revision.csv", "key,amount\nA,9\n")
  expect send("rent.r1.csv", each("A,1\n", "A,9\n")) fails DamagedBaseline {
    batch: "rent",
    folder: "0001-r1-accepted",
  }

  expect entries() == "0001-r1-accepted"
}

test "a rejected file that's mended in its saved copy, and sent again, gets a report" {
  send("rent.r1.csv", "A,x\n")
  io.save("out/rent/0001-r1-rejected/revision.csv", "key,amount\nA,1\n")
  send("rent.r1.csv", "A,1\n")
  expect entries() == "0001-r1-rejected 0002-r1-accepted"
}

test "a checksum that's empty or can't be read isn't taken for a missing one" {
  send("rent.r1.csv", "A,1\n")
  io.save("out/rent/0001-r1-accepted/revision.sha256", "")
  expect send("rent.r2.csv", "A,2\n") fails DamagedBaseline { .. }
  file_details.chmod("out/rent/0001-r1-accepted/revision.sha256", 0)
  expect send("rent.r2.csv", "A,2\n") fails io.Error { reason: :denied, .. }
}

test "a sender's long cell is still cut short in the log" {
  send("rent.r1.csv", "A,{"x".repeat(5000)}\n")
  expect Log.lines == [
    `warn: rejected batch="rent" revision=1 report="0001-r1-rejected" reason="line 2 has \x22`
      + "x".repeat(988)
      + `..."`,
  ]
}
