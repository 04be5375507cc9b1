// Which files in the drop folder get a report, in what order, and which get a warning instead.
import file_details
import io
import tasks
import server/scenarios { read_file, wait, write_file }
import ./scene_helpers { drop_rows, on_machine, rename, start_differ, total_in, with_drop_folder }

type Delivery = written | renamed | linked

fn deliver(file: Path, how: Delivery) {
  io.save("elsewhere", "key,amount\nA,1\n")
  match how {
    :written => {
      upload = io.open_to_write(file, durable: false)
      upload.add("key,amount\nA,1\n")
      upload.close()
    }
    :renamed => io.rename("elsewhere", file)
    :linked => {
      io.remove(file)
      file_details.make_hard_link("elsewhere", file)
    }
  }
}

test "each revision is reported as it lands" with scenarios {
  with_drop_folder(() => {
    differ = start_differ()
    for (file, rows) in [
      ("rent.r1.csv", "A,1\n"),
      ("rent.r2.csv", "A,7\nA,8\n"),
      ("rent.r3.csv", "A,3\n"),
    ] {
      drop_rows(file, rows)
      wait(3s)
    }

    expect total_in("rent/0003-r3-accepted") == "Total: 1.00 -> 3.00 (+2.00)"
    expect differ.stderr().lines()[2]
      == `warn: rejected batch="rent" revision=2 report="0002-r2-rejected" reason="key A is repeated, on lines 2, 3"`
  })
}

test "units that send at the same time each get their own reports, in order" with scenarios {
  with_drop_folder(() => {
    _ = start_differ()
    _ = tasks.map_index(3, unit => {
      for number in [3, 1, 2] {
        drop_rows("unit{unit}.r{number}.csv", "A,{unit + 1}{number}\n")
        _ = tasks.sleep(100ms * (unit + 1))
      }
    })

    wait(5s)
    for unit in 0..3 {
      expect total_in("unit{unit}/0003-r3-accepted")
        == "Total: {unit + 1}2.00 -> {unit + 1}3.00 (+1.00)"
    }
  })
}

test "a file that isn't a revision gets a warning, unless it's hidden" with scenarios {
  with_drop_folder(() => {
    drop_rows("early.csv", "A,1\n")
    differ = start_differ()
    for file in ["late.csv", ".rent.r1.csv"] { drop_rows(file, "A,1\n") }
    write_file("drop/rent.r1.csv", "")
    wait(3s)
    expect differ.stderr().lines().filter(line => line.starts_with("warn")) == [
      `warn: ignored file="early.csv" reason="its name isn't BATCH.rN.csv"`,
      `warn: ignored file="late.csv" reason="its name isn't BATCH.rN.csv"`,
      `warn: ignored file="rent.r1.csv" reason="it's empty"`,
    ]
  })
}

test "however a misnamed file arrives, it gets one warning each time" with scenarios {
  with_drop_folder(() => {
    differ = start_differ()
    for times in 1..=3 {
      how = each(Delivery.all)
      on_machine(() => deliver("drop/rent.r1.CSV", how))
      wait(3s)
      expect differ.stderr().count(`warn: ignored file="rent.r1.CSV"`) == times
    }
  })
}

test "a revision with a very long number doesn't hold up its batch" with scenarios {
  with_drop_folder(() => {
    _ = start_differ()
    drop_rows("rent.r{"0".repeat(244)}1.csv", "A,1\n")
    drop_rows("rent.r2.csv", "A,2\n")
    wait(5m)
    expect total_in("rent/0001-r2-accepted") == "Total: 0.00 -> 2.00 (+2.00)"
  })
}

test "a later revision goes ahead of one that's left open, which is then late" with scenarios {
  with_drop_folder(() => {
    differ = start_differ()
    drop_rows("rent.r1.csv", "A,1\n")
    wait(3s)
    var upload: io.File? = on_machine(() => {
      opened = io.open_to_write("drop/rent.r2.csv", durable: false)
      opened.add("key,amount\nA,2\n")
      opened
    })

    wait(3s)
    expect differ.stderr().lines().last()
      == `warn: waiting for the sender to close the file file="rent.r2.csv"`

    drop_rows("rent.r3.csv", "A,3\n")
    wait(3s)
    expect total_in("rent/0002-r3-accepted") == "Total: 1.00 -> 3.00 (+2.00)"

    on_machine(() => if upload.take() is some(opened) { opened.close() })
    wait(3s)
    expect (read_file("out/rent/0003-r2-rejected/report.txt") else "").ends_with(
      "Problems:\n  the later revision 3 has already been accepted\n"
    )
  })
}

test "a file in a subfolder gets no report until it's moved up" with scenarios {
  with_drop_folder(() => {
    on_machine(() => for folder in ["unit", ".in"] { io.make_folders("drop/{folder}") })
    differ = start_differ()
    at_start = differ.stderr()
    for file in ["unit/sub.r1.csv", ".in/sub.r2.csv"] { drop_rows(file, "A,1\n") }
    wait(3s)
    expect on_machine(() => io.list_names("out")).is_empty()
    expect differ.stderr()
      == at_start
        + "warn: ignored file=\"unit/sub.r1.csv\" reason=\"its name isn't BATCH.rN.csv\"\n"

    rename("drop/unit/sub.r1.csv", "drop/sub.r1.csv")
    wait(3s)
    expect on_machine(() => io.list_names("out/sub")) == ["0001-r1-accepted"]
  })
}
