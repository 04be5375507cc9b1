// Which entry is the baseline, and how a revision is taken back.
import io
import server/scenarios { wait }
import ./scene_helpers {
  drop_rows, on_machine, saved_reports, start_differ, stop, total_in, with_drop_folder,
}

fn history_of(names: [Text]) -> History {
  History.new(names.map(name => Entry.parse(name) else panic("the test's name is valid")))
}

test "the baseline is the last accepted revision" {
  past = history_of(["0003-r3-rejected", "0001-r1-accepted", "0002-r2-accepted"])
  expect past.baseline()?.folder_name() == "0002-r2-accepted"
  expect history_of(["0001-r1-rejected"]).baseline() is none
}

test "a revision that was sent twice is found at its latest entry" {
  past = history_of(["0001-r1-rejected", "0002-r1-accepted", "0003-r2-accepted"])
  expect past.latest(Revision { number: 1, label: "r1" })?.position == 2
  expect past.latest(Revision { number: 3, label: "r3" }) is none
}

test "a missing or repeated entry is noticed" {
  expect history_of(["0001-r1-accepted", "0003-r3-rejected"]) fails Broken { position: 2 }
  expect history_of(["0001-r1-accepted", "0001-r2-accepted"]) fails Broken { position: 2 }
}

test "positions go on past four digits" {
  names = List.filled_by(10_000, index => "{(index + 1).zero_pad(4)}-r1-accepted")
  past = history_of(names.sorted())
  expect past.baseline()?.position == 10_000
  expect past.next_entry(Revision { number: 2, label: "r2" }, :rejected).folder_name()
    == "10001-r2-rejected"
}

type Zeros = Int where 0 <= it <= 3

// An entry whose name couldn't be read back would be skipped, and the baseline wouldn't move.
test "any entry is found again by its folder's name" (
  position: Size,
  number: Size,
  zeros: Zeros,
  outcome: Outcome,
) {
  entry = Entry {
    position,
    revision: Revision { number, label: "r{"0".repeat(zeros)}{number}" },
    outcome,
  }

  expect Entry.parse(entry.folder_name()) == entry
}

test "an r22 that was sent in mistake for r2 is taken back by the steps in README.md"
    with scenarios {
  with_drop_folder(() => {
    differ = start_differ()
    for (file, rows) in [
      ("rent.r1.csv", "A,1\n"),
      ("rent.r22.csv", "A,2\n"),
      ("rent.r3.csv", "A,3\n"),
    ] {
      drop_rows(file, rows)
      wait(3s)
    }

    expect saved_reports().last() == "out/rent/0003-r3-rejected/report.txt"
    stop(differ, :terminated)
    on_machine(() => {
      io.rename("drop/rent.r22.csv", "drop/rent.r2.csv")
      io.remove_tree("out/rent/0003-r3-rejected")
      io.remove_tree("out/rent/0002-r22-accepted")
    })

    _ = start_differ()
    wait(5s)
    expect saved_reports().size == 3
    expect total_in("rent/0002-r2-accepted") == "Total: 1.00 -> 2.00 (+1.00)"
    expect total_in("rent/0003-r3-accepted") == "Total: 2.00 -> 3.00 (+1.00)"
  })
}
