// These tests run the real main on a simulated machine.
import file_details
import io
import sim
import tasks
import server/scenarios {
  CommandResult, main_host, power_loss, read_file, remove_file, run_command, set_disk_fault,
  start_command, wait, write_file,
}
import ./scene_helpers {
  at_operation, drop_rows, on_machine, saved_reports, start_differ, stop, total_in,
  with_drop_folder,
}

test "each revision is reported as it lands" with scenarios {
  with_drop_folder(() => {
    differ = start_differ()
    for (file, rows) in [
      ("rent.r1.csv", "A,1\n"),
      ("rent.r2.csv", "A,7\nA,8\n"),
      ("rent.r3.csv", "A,3\n"),
    ] {
      drop_rows(file, rows)
      wait(3s)
    }

    expect total_in("rent/0003-r3-accepted") == "Total: 1.00 -> 3.00 (+2.00)"
    expect differ.stderr().lines()[2]
      == `warn: rejected batch="rent" revision=2 report="0002-r2-rejected" reason="key A is repeated, on lines 2, 3"`
  })
}

test "a restart catches up, in order, and repeats nothing" with scenarios {
  with_drop_folder(() => {
    drop_rows("rent.r1.csv", "A,1\n")
    first = start_differ()
    wait(3s)
    first.signal(:term)
    expect first.wait_for_exit(1s) == 143

    drop_rows("rent.r10.csv", "A,10\n")
    drop_rows("rent.r9.csv", "A,9\n")
    second = start_differ()
    wait(3s)
    expect total_in("rent/0002-r9-accepted") == "Total: 1.00 -> 9.00 (+8.00)"
    expect total_in("rent/0003-r10-accepted") == "Total: 9.00 -> 10.00 (+1.00)"
    expect second.stderr().lines().size == 3
  })
}

test "a file that isn't a revision gets a warning, unless it's hidden" with scenarios {
  with_drop_folder(() => {
    drop_rows("early.csv", "A,1\n")
    differ = start_differ()
    for file in ["late.csv", ".rent.r1.csv"] { drop_rows(file, "A,1\n") }
    write_file("drop/rent.r1.csv", "")
    wait(3s)
    expect differ.stderr().lines().filter(line => line.starts_with("warn")) == [
      `warn: ignored file="early.csv" reason="its name isn't BATCH.rN.csv"`,
      `warn: ignored file="late.csv" reason="its name isn't BATCH.rN.csv"`,
      `warn: ignored file="rent.r1.csv" reason="it's empty"`,
    ]
  })
}

type Delivery = written | renamed | linked

fn deliver(file: Path, how: Delivery) {
  io.save("elsewhere", "key,amount\nA,1\n")
  match how {
    :written => {
      upload = io.open_to_write(file, durable: false)
      upload.add("key,amount\nA,1\n")
      upload.close()
    }
    :renamed => io.rename("elsewhere", file)
    :linked => {
      io.remove(file)
      file_details.make_hard_link("elsewhere", file)
    }
  }
}

test "however a misnamed file arrives, it gets one warning each time" with scenarios {
  with_drop_folder(() => {
    differ = start_differ()
    for times in 1..=3 {
      how = each(Delivery.all)
      on_machine(() => deliver("drop/rent.r1.CSV", how))
      wait(3s)
      expect differ.stderr().count(`warn: ignored file="rent.r1.CSV"`) == times
    }
  })
}

test "it refuses to start where it can't work" with scenarios {
  with_drop_folder(() => {
    nested = "batchdiff: neither DROP nor REPORTS may be inside the other\n"
    expect run_command("drop drop/out") == CommandResult { exit_code: 1, stderr: nested }
    expect run_command("drop .") == CommandResult { exit_code: 1, stderr: nested }
    expect run_command("nowhere out")
      == CommandResult { exit_code: 1, stderr: "batchdiff: \"nowhere\": no such file or folder\n" }
    expect run_command("drop").exit_code == 2

    _ = start_differ()
    expect run_command("drop out")
      == CommandResult { exit_code: 1, stderr: "batchdiff: another batchdiff is using REPORTS\n" }
  })
}

test "units that send at the same time each get their own reports, in order" with scenarios {
  with_drop_folder(() => {
    _ = start_differ()
    _ = tasks.map_index(3, unit => {
      for number in [3, 1, 2] {
        drop_rows("unit{unit}.r{number}.csv", "A,{unit + 1}{number}\n")
        _ = tasks.sleep(100ms * (unit + 1))
      }
    })

    wait(5s)
    for unit in 0..3 {
      expect total_in("unit{unit}/0003-r3-accepted")
        == "Total: {unit + 1}2.00 -> {unit + 1}3.00 (+1.00)"
    }
  })
}

test "after a full disk, it catches up in order" with scenarios {
  with_drop_folder(() => {
    differ = start_differ()
    drop_rows("rent.r1.csv", "A,1\n")
    set_disk_fault(:full)
    wait(10s)
    expect differ.stderr().contains(`error: failed, and will try again file="rent.r1.csv"`)

    set_disk_fault(:ok)
    drop_rows("rent.r2.csv", "A,3\n")
    wait(1m)
    expect total_in("rent/0002-r2-accepted") == "Total: 1.00 -> 3.00 (+2.00)"
  })
}

test "a revision with a very long number doesn't hold up its batch" with scenarios {
  with_drop_folder(() => {
    _ = start_differ()
    drop_rows("rent.r{"0".repeat(244)}1.csv", "A,1\n")
    drop_rows("rent.r2.csv", "A,2\n")
    wait(5m)
    expect total_in("rent/0001-r2-accepted") == "Total: 0.00 -> 2.00 (+2.00)"
  })
}

test "it stops if its reports are moved away, and doesn't start a batch afresh" with scenarios {
  with_drop_folder(() => {
    differ = start_differ()
    drop_rows("rent.r1.csv", "A,1\n")
    wait(3s)
    on_machine(() => io.rename("out", "old"))
    drop_rows("rent.r2.csv", "A,3\n")
    wait(3s)
    expect saved_reports().is_empty() and differ.exit_code() == 1
    expect differ.stderr().ends_with("batchdiff: the folder of reports was removed or moved\n")
  })
}

test "it stops if the drop folder's path comes to lead to another folder" with scenarios {
  scenarios.run(main, autostart: false, files: [("share/drop/.keep", "")], () => {
    differ = start_command("share/drop out")
    wait(1s)
    on_machine(() => io.rename("share", "old"))
    write_file("share/drop/rent.r1.csv", "key,amount\nA,1\n")
    expect differ.wait_for_exit(1m) == 1
    expect differ.stderr().ends_with("batchdiff: the drop folder was removed or moved\n")
  })
}

type Upheaval = removed | moved | replaced | parent_replaced | link_repointed

// Each folder is reached as top/link, which is a link to top/real.
fn upheave(top: Path, how: Upheaval) {
  match how {
    :removed => io.remove_tree("{top}/real")
    :moved | :replaced => io.rename("{top}/real", "{top}/old")
    :parent_replaced => io.rename(top, "old")
    :link_repointed => io.remove("{top}/link")
  }

  if how is :replaced | :parent_replaced { io.make_folders("{top}/real") }
  if how is :parent_replaced { file_details.make_symlink("real", "{top}/link") }
  if how is :link_repointed {
    io.make_folders("{top}/new")
    file_details.make_symlink("new", "{top}/link")
  }
}

test "whatever becomes of either folder, it stops before it misses or misreports" with scenarios {
  (top, how) = (each("in", "out"), each(Upheaval.all))
  scenarios.run(main, autostart: false, () => {
    on_machine(
      () => for each_top in ["in", "out"] {
        io.make_folders("./{each_top}/real")
        file_details.make_symlink("real", "./{each_top}/link")
      }
    )

    differ = start_command("in/link out/link")
    write_file("in/real/rent.r1.csv", "key,amount\nA,1\n")
    wait(5s)
    if each(false, true) { write_file("in/real/rent.r2.csv", "key,amount\nA,3\n") }
    on_machine(() => upheave("./{top}", how))
    expect differ.wait_for_exit(1m) == 1
    expect differ.stderr().count("info: accepted") == 1
    expect differ.stderr().ends_with(" was removed or moved\n")
  })
}

test "whatever fails, each revision gets one report, against the right baseline" with scenarios {
  files: List<(Str, [u8])> = [
    ("drop/rent.r1.csv", "key,amount\nA,1\n"),
    ("drop/rent.r2.csv", "key,amount\nA,7\nA,8\n"),
    ("drop/rent.r3.csv", "key,amount\nA,3\n"),
  ]

  scenarios.run(main, autostart: false, files: files, () => {
    simulate(() => {
      _ = start_differ()
      wait(5s)
    })

    power_loss()
    _ = start_differ()
    wait(5s)
    expect saved_reports() == [
      "out/rent/0001-r1-accepted/report.txt",
      "out/rent/0002-r2-rejected/report.txt",
      "out/rent/0003-r3-accepted/report.txt",
    ]
    expect total_in("rent/0003-r3-accepted") == "Total: 1.00 -> 3.00 (+2.00)"
  })
}

// Starts to write over the file, and stops in the middle of an amount with the file still open.
fn send_half() -> io.File {
  on_machine(() => {
    upload = io.open_to_write("drop/rent.r1.csv", durable: false)
    upload.resize(0)
    upload.add("key,amount\nA,1\nB,2")
    upload
  })
}

fn send_rest(take upload: io.File) { on_machine(() => upload.add("500\n")) }

test "a file that's sent again just as it's read isn't judged by its first half" with scenarios {
  with_drop_folder(() => {
    _ = start_differ()
    drop_rows("rent.r1.csv", "A,1\n")
    wait(1s)
    (_, upload) = sim.pause_at_file_operation(each(1..=4), 1m, () => wait(5s), _ => send_half())
    send_rest(upload else panic("the differ reads the file"))
    wait(5s)
    expect total_in("rent/0001-r1-accepted") == "Total: 0.00 -> 2501.00 (+2501.00)"
  })
}

// Linux won't tell the differ whether such a file is open.
fn give_to_another_user() {
  on_machine(() => file_details.chown("drop/rent.r1.csv", 2000, none))
  main_host().edit_disk(disk => { disk.user = 1000 })
}

fn saved_copies() -> List<Text> {
  saved_reports().filter_map(path => read_file(path.replace("report.txt", "revision.csv")))
}

type Mishap = mode_changes | disk_fails | abandoned_at_once | abandoned_later

test "whenever a unit writes, only a file that it has finished is judged" with scenarios {
  (first, second) = ("key,amount\nA,1\n", "key,amount\nA,1\nB,2500\n")
  mishap = each(Mishap.all)
  with_drop_folder(() => {
    _ = start_differ()
    drop_rows("rent.r1.csv", "A,1\n")
    if each(false, true) { give_to_another_user() }
    wait(1s)
    upload = at_operation(each(1..=8), () => {
      write_file("drop/fees.r1.csv", "")  // Its turn comes first, which gives the mishap time.
      half = send_half()
      if mishap is :abandoned_at_once { remove_file("drop/rent.r1.csv") }
      half
    })

    at_operation(each(1..=20), () => match mishap {
      :mode_changes => on_machine(() => file_details.chmod("drop/rent.r1.csv", 0o664))
      :disk_fails => main_host().edit_disk(disk => { disk.failing_calls = [0] })
      :abandoned_at_once => {}
      :abandoned_later => remove_file("drop/rent.r1.csv")
    })

    wait(3m)
    send_rest(upload)
    wait(5s)
    expect saved_copies().all(saved => saved == first or saved == second)
    expect (saved_copies().last() == second) == (mishap is :mode_changes | :disk_fails)
  })
}

test "an r22 that was sent in mistake for r2 is taken back by the steps in README.md"
    with scenarios {
  with_drop_folder(() => {
    differ = start_differ()
    for (file, rows) in [
      ("rent.r1.csv", "A,1\n"),
      ("rent.r22.csv", "A,2\n"),
      ("rent.r3.csv", "A,3\n"),
    ] {
      drop_rows(file, rows)
      wait(3s)
    }

    expect saved_reports().last() == "out/rent/0003-r3-rejected/report.txt"
    stop(differ, :terminated)
    on_machine(() => {
      io.rename("drop/rent.r22.csv", "drop/rent.r2.csv")
      io.remove_tree("out/rent/0003-r3-rejected")
      io.remove_tree("out/rent/0002-r22-accepted")
    })

    _ = start_differ()
    wait(5s)
    expect saved_reports().size == 3
    expect total_in("rent/0002-r2-accepted") == "Total: 1.00 -> 2.00 (+1.00)"
    expect total_in("rent/0003-r3-accepted") == "Total: 2.00 -> 3.00 (+1.00)"
  })
}
