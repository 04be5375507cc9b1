// Each revision gets one whole report, through restarts, full disks and power cuts.
import io
import server/scenarios { power_loss, set_disk_fault, wait }
import ./intake
import ./intake_helpers { entries, report_in, send }
import ./main
import ./scene_helpers { drop_rows, saved_reports, start_differ, total_in, with_drop_folder }

test "a restart catches up, in order, and repeats nothing" with scenarios {
  with_drop_folder(() => {
    drop_rows("rent.r1.csv", "A,1\n")
    first = start_differ()
    wait(3s)
    first.signal(:term)
    expect first.wait_for_exit(1s) == 143

    drop_rows("rent.r10.csv", "A,10\n")
    drop_rows("rent.r9.csv", "A,9\n")
    second = start_differ()
    wait(3s)
    expect total_in("rent/0002-r9-accepted") == "Total: 1.00 -> 9.00 (+8.00)"
    expect total_in("rent/0003-r10-accepted") == "Total: 9.00 -> 10.00 (+1.00)"
    expect second.stderr().lines().size == 3
  })
}

test "after a full disk, it catches up in order" with scenarios {
  with_drop_folder(() => {
    differ = start_differ()
    drop_rows("rent.r1.csv", "A,1\n")
    set_disk_fault(:full)
    wait(10s)
    expect differ.stderr().contains(`error: failed, and will try again file="rent.r1.csv"`)

    set_disk_fault(:ok)
    drop_rows("rent.r2.csv", "A,3\n")
    wait(1m)
    expect total_in("rent/0002-r2-accepted") == "Total: 1.00 -> 3.00 (+2.00)"
  })
}

test "whatever fails, each revision gets one report, against the right baseline" with scenarios {
  files: List<(Str, [u8])> = [
    ("drop/rent.r1.csv", "key,amount\nA,1\n"),
    ("drop/rent.r2.csv", "key,amount\nA,7\nA,8\n"),
    ("drop/rent.r3.csv", "key,amount\nA,3\n"),
  ]

  scenarios.run(main.main, autostart: false, files: files, () => {
    simulate(() => {
      _ = start_differ()
      wait(5s)
    })

    power_loss()
    _ = start_differ()
    wait(5s)
    expect saved_reports() == [
      "out/rent/0001-r1-accepted/report.txt",
      "out/rent/0002-r2-rejected/report.txt",
      "out/rent/0003-r3-accepted/report.txt",
    ]
    expect total_in("rent/0003-r3-accepted") == "Total: 1.00 -> 3.00 (+2.00)"
  })
}

test "whenever the power fails, a revision ends up with one whole report" with intake {
  send("rent.r1.csv", "A,1\n")
  Disk.power_loss_after = each(0..45)
  was_saved = {
    send("rent.r2.csv", "A,2\n")
    true
  } catch _ {
    false
  }

  Disk.restart(each(0..10))
  if not was_saved { send("rent.r2.csv", "A,2\n") }

  expect entries() == "0001-r1-accepted 0002-r2-accepted"
  expect report_in("0002-r2-accepted")
    .ends_with("1.00 -> 2.00 (+1.00)\n\nUnchanged: 0 payments (0.00)\n")
  expect io.read_text("out/rent/0002-r2-accepted/revision.csv") == "key,amount\nA,2\n"
  expect io.exists("out/rent/0002-r2-accepted/revision.sha256")
}
