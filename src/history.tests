test "the baseline is the last accepted revision" {
  past = History.from_names(["0003-r3-rejected", "0001-r1-accepted", "0002-r2-accepted"])
  expect past.baseline()?.folder_name() == "0002-r2-accepted"
  expect History.from_names(["0001-r1-rejected"]).baseline() is none
}

test "a revision that was sent twice is found at its latest entry" {
  past = History.from_names(["0001-r1-rejected", "0002-r1-accepted", "0003-r2-accepted"])
  expect past.latest(Revision { number: 1, label: "r1" })?.position == 2
  expect past.latest(Revision { number: 3, label: "r3" }) is none
}

test "other names are skipped" {
  expect History.from_names(["notes.txt", "0001-r1-accepted.zip", "1-r1-accepted"]).entries
    .is_empty()
}

test "a missing or repeated entry is noticed" {
  expect History.from_names(["0001-r1-accepted", "0003-r3-rejected"]) fails Broken { position: 2 }
  expect History.from_names(["0001-r1-accepted", "0001-r2-accepted"]) fails Broken { position: 2 }
}

test "positions go on past four digits" {
  names = List.filled_by(10_000, index => "{(index + 1).zero_pad(4)}-r1-accepted")
  past = History.from_names(names.sorted())
  expect past.baseline()?.position == 10_000
  expect past.next_entry(Revision { number: 2, label: "r2" }, :rejected).folder_name()
    == "10001-r2-rejected"
}

type Zeros = Int where 0 <= it <= 3

// An entry whose name couldn't be read back would be skipped, and the baseline wouldn't move.
test "any entry is found again by its folder's name" (
  position: Size,
  number: Size,
  zeros: Zeros,
  outcome: Outcome,
) {
  entry = Entry {
    position,
    revision: Revision { number, label: "r{"0".repeat(zeros)}{number}" },
    outcome,
  }

  expect Entry.parse(entry.folder_name()) == entry
}
