import ./batch

fn compare_files(before: Str, after: Str) -> Text {
  comparison(diff.compare(batch.read(before), batch.read(after)))
}

test "a report lists every class, and only the fields that differ" {
  before = "key,amount,payee,note\nP1,100,Acme,\nP2,20.5,Bolt,rent\nP3,7,Cole,\n"
  after = "payee,key,amount,due\nEyre,P5,1,\nDunn,P4,40,May\nBolt,P2,19,May\nAcme,P1,100.00,\n"
  expect compare_files(before, after) == """
    Payments: 3 -> 4 (+1)
    Total: 127.50 -> 160.00 (+32.50)

    Added: 2 payments (+41.00)
      P4  40.00  payee="Dunn"  due="May"
      P5  1.00  payee="Eyre"

    Removed: 1 payment (-7.00)
      P3  7.00  payee="Cole"

    Amended: 1 payment (-1.50)
      P2
        amount: 20.50 -> 19.00 (-1.50)
        due: "" -> "May"
        note: "rent" -> ""

    Unchanged: 1 payment (0.00)
      P1  100.00

    """
}

test "a key, a column or a value can't add a line to the report" {
  text = compare_files("key,amount\n", "key,amount,\"a\nb\"\n\"P1\n  P2\",1,\"x\nTotal: 0\"\n")
  expect text.lines()[4] == `  "P1\u{a}  P2"  1.00  "a\u{a}b"="x\u{a}Total: 0"`
}

// The model below is written from SPEC.md, and shares nothing with the code. It has few keys and
// values, so that the two revisions overlap.
type Small = Int where -2 <= it <= 2
type Payee = ann | bo
data Slot { dollars: Small, payee: Payee }

fn file_of(slots: [Slot?]) -> Text {
  var text = "key,amount,payee\n"
  for key, slot in reverse slots {
    if slot is some(row) { text.add("{key},{row.dollars},{row.payee}\n") }
  }

  text
}

fn signed(number: Int) -> Text {
  if number > 0 { "+{number}" } else { "{number}" }
}

fn model_section(title: Str, entries: [(Text, Int)]) -> Text {
  noun = if entries.size == 1 { "payment" } else { "payments" }
  "\n{title}: {entries.size} {noun} ({signed(entries.sum(entry => entry.1))}.00)\n"
    + entries.map(entry => "  {entry.0}\n").join("")
}

fn model(before: [Slot?; 5], after: [Slot?; 5]) -> Text {
  var added = List<(Text, Int)>(), removed = List<(Text, Int)>()
  var amended = List<(Text, Int)>(), unchanged = List<(Text, Int)>()
  for key in 0..5 {
    match (before[key], after[key]) {
      (none, none) => {}
      (none, some(now)) =>
        added.push(("{key}  {now.dollars}.00  payee=\"{now.payee}\"", now.dollars))
      (some(was), none) =>
        removed.push(("{key}  {was.dollars}.00  payee=\"{was.payee}\"", -was.dollars))
      (some(was), some(now)) if was == now => unchanged.push(("{key}  {now.dollars}.00", 0))
      (some(was), some(now)) => {
        rise = now.dollars - was.dollars
        var text = "{key}"
        if rise != 0 {
          text.add("\n    amount: {was.dollars}.00 -> {now.dollars}.00 ({signed(rise)}.00)")
        }

        if was.payee != now.payee { text.add("\n    payee: \"{was.payee}\" -> \"{now.payee}\"") }
        amended.push((text, rise))
      }
    }
  }

  (old_count, new_count) =
    (before.count(slot => slot is not none), after.count(slot => slot is not none))
  (old_total, new_total) =
    (before.sum(slot => slot?.dollars else 0), after.sum(slot => slot?.dollars else 0))
  "Payments: {old_count} -> {new_count} ({signed(new_count - old_count)})\n"
    + "Total: {old_total}.00 -> {new_total}.00 ({signed(new_total - old_total)}.00)\n"
    + model_section("Added", added)
    + model_section("Removed", removed)
    + model_section("Amended", amended)
    + model_section("Unchanged", unchanged)
}

test "from two files to the report, it matches a simple model" (
  before: [Slot?; 5],
  after: [Slot?; 5],
) {
  expect compare_files(file_of(before), file_of(after)) == model(before, after)
}
