// Which revisions are late, and when that's the reason that's given.
import ./intake
import ./intake_helpers { cut_off, entries, problems_in, send, send_file }
import ./report
import ./revision { FileName, Revision }

// Returns every reason that a batch's first revision is rejected for, or none if it's accepted.
pub fn reasons_against(contents: [u8]) -> List<Text> {
  :rejected(rejected) = judge(1, contents, none) else return []
  rejected.problems.map(problem => problem.message())
}

// Returns the report on a revision of a batch whose baseline is revision 2.
fn report_on(number: Int, contents: Str) -> Text {
  entry = Entry { position: 1, revision: Revision { number: 2, label: "r2" }, outcome: :accepted }
  name = FileName { batch: "rent", revision: Revision { number, label: "r{number}" } }
  baseline = Baseline { entry, payments: batch.read("key,amount\nA,1\n") }
  report.full_text(name, judge(number, contents, baseline), entry)
}

test "a first revision has nothing but added payments" {
  expect judge(7, "key,amount\nA,1\n", none) is :accepted(changes) and changes.added.keys() == ["A"]
}

test "a revision with the baseline's number or a later one is compared with it" {
  number = each(2, 3, 100)
  expect report_on(number, "key,amount\nA,3\n").lines()[..5] == [
    "Batch rent, revision {number}: accepted",
    "Compared with: revision 2 (0001-r2-accepted)",
    "",
    "Payments: 1 -> 1 (0)",
    "Total: 1.00 -> 3.00 (+2.00)",
  ]
}

test "a repeated key is named, whatever the revision's number" {
  number = each(1, 2, 3)
  expect report_on(number, "key,amount\nA,1\nB,2\nA,1\n") == """
    Batch rent, revision {number}: rejected
    The baseline stays: revision 2 (0001-r2-accepted)

    Problems:
      key A is repeated, on lines 2, 4

    """
}

test "a revision that arrives after a later one is rejected, for that reason alone" {
  expect report_on(1, each("key,amount\nA,3\n", "key,amount\nA,3"))
    .ends_with("Problems:\n  the later revision 2 has already been accepted\n")
}

test "a late revision with bad rows or columns isn't also said to be late" with intake {
  send("rent.r5.csv", "A,1\n")
  send("rent.r2.csv", ",x\nB,2")
  send_file("rent.r3.csv", "key,sum\nA,1\n")
  expect entries() == "0001-r5-accepted 0002-r2-rejected 0003-r3-rejected"
  expect problems_in("0002-r2-rejected")
    == ["line 2 has no key", `line 2 has "x" where an amount such as 1250.00 belongs`, cut_off]
  expect Log.lines[1].ends_with(`reason="line 2 has no key (and 2 more problems)"`)
  expect problems_in("0003-r3-rejected") == ["there's no column named amount"]
}
