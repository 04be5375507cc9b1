// A batch is held while its baseline is in doubt: its copy was edited, or its folders were renamed,
// are out of sequence or can't be read.
import file_details
import io
import server/scenarios { HostProcess, read_file, wait, write_file }
import ./archive
import ./intake
import ./intake_helpers { entries, plant_old_entry, report_in, send }
import ./scene_helpers {
  at_operation, drop_rows, on_machine, rename, saved_reports, start_differ, stop, total_in,
  with_drop_folder,
}

// `tamper` changes rent's reports and sends its next revision. Another batch has to go on, while
// the log blames the folder each minute.
fn hold_rent(differ: HostProcess, is_stopped_first: Bool, blamed: Str, tamper: fn()) {
  if is_stopped_first { stop(differ, :terminated) }
  tamper()
  running = if is_stopped_first { start_differ() } else { differ }
  drop_rows("tax.r1.csv", "A,1\n")
  wait(150s)
  expect total_in("tax/0001-r1-accepted") == "Total: 0.00 -> 1.00 (+1.00)"
  errors = running.stderr().lines().filter(line => line.starts_with("error")).map(line => copy line)
  expect errors.size == 3
  expect errors.all(line => line.contains("batch rent") and line.contains(blamed))
}

// Writes over a saved copy, and puts its time back.
fn edit_copy(folder: Str, contents: Str) {
  on_machine(() => {
    path: Path = "out/rent/{folder}/revision.csv"
    before = io.stat(path) else panic("the copy was saved")
    file = io.open_to_write(path)
    file.write_at(0, contents)
    file.close()
    file_details.set_times(path, before.modified, before.modified)
    expect io.stat(path) == before
  })
}

test "an edited baseline holds up its batch until the right bytes are back" with scenarios {
  (accepted, edited) = ("key,iban,amount\nP1,00123,100\n", "key,iban,amount\nP1,99999,100\n")
  is_stopped_first = each(false, true)
  with_drop_folder(() => {
    differ = start_differ()
    write_file("drop/rent.r1.csv", accepted)
    wait(3s)
    hold_rent(differ, is_stopped_first, "0001-r1-accepted", () => {
      edit_copy("0001-r1-accepted", edited)
      write_file("drop/rent.r2.csv", edited)
    })

    expect saved_reports() == ["out/rent/0001-r1-accepted/report.txt"]

    edit_copy("0001-r1-accepted", accepted)
    wait(1m)
    expect saved_reports()
      == ["out/rent/0001-r1-accepted/report.txt", "out/rent/0002-r2-accepted/report.txt"]
    expect (read_file("out/rent/0002-r2-accepted/report.txt") else "").contains(
      "Amended: 1 payment (0.00)\n  P1\n    iban: \"00123\" -> \"99999\"\n"
    )
  })
}

test "once a baseline is edited, even its own file or one that matches the edit isn't let by"
    with intake {
  send("rent.r1.csv", "A,1\n")
  io.save("out/rent/0001-r1-accepted/revision.csv", "key,amount\nA,9\n")
  expect send("rent.r1.csv", each("A,1\n", "A,9\n")) fails intake.DamagedBaseline {
    batch: "rent",
    folder: "0001-r1-accepted",
  }

  expect entries() == "0001-r1-accepted"
}

test "a damaged or missing baseline isn't taken for an empty one" with intake {
  send("rent.r1.csv", "A,1\n")
  io.save("out/rent/0001-r1-accepted/revision.csv", "")
  expect send("rent.r2.csv", "A,2\n") fails intake.DamagedBaseline { .. }
  io.remove("out/rent/0001-r1-accepted/revision.csv")
  expect send("rent.r2.csv", "A,2\n") fails io.Error { reason: :missing, .. }
  expect entries() == "0001-r1-accepted"
}

test "a damaged old baseline, which has no checksum, isn't taken for an empty one" with intake {
  plant_old_entry("0001-r1-accepted", "")
  expect send("rent.r2.csv", "A,2\n") fails intake.DamagedBaseline { .. }
}

test "a checksum that's empty or can't be read isn't taken for a missing one" with intake {
  send("rent.r1.csv", "A,1\n")
  io.save("out/rent/0001-r1-accepted/revision.sha256", "")
  expect send("rent.r2.csv", "A,2\n") fails intake.DamagedBaseline { .. }
  file_details.chmod("out/rent/0001-r1-accepted/revision.sha256", 0)
  expect send("rent.r2.csv", "A,2\n") fails io.Error { reason: :denied, .. }
}

test "a report's folder that's renamed holds up its batch until it has its name back"
    with scenarios {
  (is_stopped_first, marked) = each((false, "0002-r2-accepted paid"), (true, "PAID"))
  (first, second) = ("key,iban,amount\nP1,DE11,100\n", "key,iban,amount\nP1,GB99,100\n")
  with_drop_folder(() => {
    differ = start_differ()
    write_file("drop/rent.r1.csv", first)
    write_file("drop/rent.r2.csv", second)
    wait(3s)
    write_file("out/rent/notes.txt", "")
    on_machine(() => io.make_folders("out/rent/letters"))
    hold_rent(differ, is_stopped_first, marked, () => {
      rename("out/rent/0002-r2-accepted", "out/rent/{marked}")
      write_file("drop/rent.r3.csv", first)
    })

    expect saved_reports()
      == ["out/rent/0001-r1-accepted/report.txt", "out/rent/{marked}/report.txt"]

    rename("out/rent/{marked}", "out/rent/0002-r2-accepted")
    wait(1m)
    expect saved_reports() == [1, 2, 3].map(n => "out/rent/000{n}-r{n}-accepted/report.txt")
    report = read_file("out/rent/0003-r3-accepted/report.txt") else ""
    expect report.contains("Compared with: revision 2 (0002-r2-accepted)\n")
    expect report.contains(`iban: "GB99" -> "DE11"`)
  })
}

test "whenever a folder gets its name back, the next revision is compared with it" with scenarios {
  with_drop_folder(() => {
    _ = start_differ()
    drop_rows("rent.r1.csv", "A,1\n")
    wait(3s)
    rename("out/rent/0001-r1-accepted", "out/rent/PAID")
    drop_rows("rent.r2.csv", "A,3\n")
    wait(1s)
    at_operation(each(1..=25), () => rename("out/rent/PAID", "out/rent/0001-r1-accepted"))
    wait(65s)
    expect total_in("rent/0002-r2-accepted") == "Total: 1.00 -> 3.00 (+2.00)"
  })
}

test "a misnamed folder is named, whether it's an older one, a rejected one or only a copy"
    with intake {
  send("rent.r1.csv", "A,1\n")
  send("rent.r2.csv", "A,x\n")
  match each("0001-r1-accepted", "0002-r2-rejected", "copy") {
    "copy" => plant_old_entry("kept", "key,amount\nA,1\n")
    folder => io.rename("out/rent/{folder}", "out/rent/kept")
  }

  expect send("rent.r3.csv", "A,3\n") fails archive.Misnamed { batch: "rent", folder: "kept" }
}

test "a folder that can't be looked into isn't taken for one with no copy" with intake {
  send("rent.r1.csv", "A,1\n")
  io.rename("out/rent/0001-r1-accepted", "out/rent/PAID")
  file_details.chmod("out/rent/PAID", 0)
  expect send("rent.r2.csv", "A,2\n") fails io.Error { reason: :denied, .. }
}

test "other names are skipped" with intake {
  io.make_folders("out/rent")
  for name in ["notes.txt", "0001-r1-accepted.zip", "1-r1-accepted"] {
    io.save("out/rent/{name}", "")
  }

  expect archive.Archive { top: "out" }.history("rent").entries.is_empty()
}

test "other files, folders and links beside the reports are ignored" with intake {
  send("rent.r1.csv", "A,1\n")
  io.make_folders("out/rent/taken back/0002-r22-accepted")
  for file in [
    "revision.csv",
    "taken back/report.txt",
    "taken back/0002-r22-accepted/revision.csv",
  ] {
    io.Folder.open_to_edit("out/rent").save(file, "key,amount\n")
  }

  file_details.make_pipe("out/rent/pipe", 0o600)
  file_details.make_symlink("0001-r1-accepted", "out/rent/latest")
  file_details.make_symlink("/nowhere", "out/rent/broken")
  send("rent.r2.csv", "A,3\n")
  expect report_in("0002-r2-accepted").contains("Total: 1.00 -> 3.00 (+2.00)")
}

test "a history that can't be listed isn't taken for an empty one" with intake {
  send("rent.r1.csv", "A,1\n")
  file_details.chmod("out/rent", 0o300)
  expect send("rent.r2.csv", "A,2\n") fails io.Error { reason: :denied, .. }
  file_details.chmod("out/rent", 0o700)
  expect entries() == "0001-r1-accepted"
}

test "a batch with a damaged history doesn't stop the others" with scenarios {
  with_drop_folder(() => {
    write_file("out/rent/0002-r2-accepted/revision.csv", "key,amount\n")
    differ = start_differ()
    for file in ["rent.r3.csv", "tax.r1.csv"] { drop_rows(file, "A,1\n") }
    wait(3s)
    expect differ.stderr().contains("the batch's reports are out of sequence at number 1")
    expect total_in("tax/0001-r1-accepted") == "Total: 0.00 -> 1.00 (+1.00)"
  })
}
