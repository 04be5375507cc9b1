test "a file's name gives its batch and its revision" {
  expect FileName.parse("payroll.2027.01.r012.csv")
    == FileName { batch: "payroll.2027.01", revision: Revision { number: 12, label: "r012" } }
}

test "other names aren't revisions" {
  name = each(
    "a.csv",
    "r1.csv",
    ".r1.csv",
    "...r1.csv",
    "unit/a.r1.csv",
    "a.r.csv",
    "a.r-1.csv",
    "a.r+1.csv",
    "a.1.csv",
    "a.r1.txt",
    "a.r1.csv.part",
    "a.r9223372036854775808.csv",
  )
  expect FileName.parse(name) is none
}

test "a revision's number has at most 199 digits" {
  expect FileName.parse("a.r{7.zero_pad(199)}.csv")?.revision.number == 7
  expect FileName.parse("a.r{7.zero_pad(200)}.csv") is none
}

test "a name is spelled as it arrived" (batch: Text, number: u16) {
  name = "a{batch.replace("/", "-")}.r0{number}.csv"
  expect FileName.parse(name)?.spelled() == name
}

test "revisions sort by batch, and then by number" {
  names = ["b.r1.csv", "a.r10.csv", "a.r9.csv"].filter_map(name => FileName.parse(name))
  expect names.sorted().map(name => name.spelled()) == ["a.r9.csv", "a.r10.csv", "b.r1.csv"]
}
