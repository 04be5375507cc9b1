// A model of a revision's file and of the report on it, for the tests that draw them. It's written
// from SPEC.md and NOTES.md, and shares nothing with the code. It has few keys and values, so that
// revisions overlap.

// These are in the order that a report lists them, which is that of their bytes.
pub table Key | sent: Str | shown: Str {
  ten         | "10"      | "10"
  nine        | "9"       | "9"
  spaced      | "P 2"     | `"P 2"`
  short       | " P1"     | "P1"
  longer      | "P10"     | "P10"
  lower       | "p1"      | "p1"
  awkward     | `"Ü,""1"` | `"Ü,\"1"`
}

pub table Field | header: Str | shown: Str {
  payee         | "Payee"     | "payee"
  iban          | "iban"      | "iban"
  due           | "due date"  | `"due date"`
}

pub table Value | sent: Str      | shown: Str {
  empty         | ""             | `""`
  plain         | "Ann"          | `"Ann"`
  shouted       | "ANN"          | `"ANN"`
  padded        | "Ann "         | `"Ann "`
  invisible     | "A\u{200b}nn"  | `"A\u{200b}nn"`
  two_lines     | "\"Ann,\nBo\"" | `"Ann,\u{a}Bo"`
}

// How a file writes an amount: as 10.50, as 10.5 or as " +010.5000".
pub type Spelling = usual | shortest | longest

// A row or a column comes before those with a higher rank.
pub data Slot { cents: Int, values: [Value; 3], spelling: Spelling, rank: u8 }
pub data Layout { ranks: [u8; 5], is_left_out: [Bool; 3] }

// `slots` has the row of each key, if there is one.
pub data Sheet { slots: [Slot?; 7], layout: Layout }

pub fn Sheet.empty() -> Sheet {
  Sheet { slots: [none; 7], layout: Layout { ranks: [0; 5], is_left_out: [false; 3] } }
}

pub type Edit =
  | set_row(Key, Slot?)
  | set_amount(Key, cents: Int)
  | set_value(Key, Field, Value)
  | respell(Key, Spelling, rank: u8)
  | rearrange(Layout)

pub fn Sheet.apply(edit self, change: Edit) {
  match change {
    :set_row(key, slot) => @slots[Int(key)] = slot
    :set_amount(key, cents) => if edit @slots[Int(key)] is some(slot) { slot.cents = cents }
    :set_value(key, field, value) => if edit @slots[Int(key)] is some(slot) {
      slot.values[Int(field)] = value
    }
    :respell(key, spelling, rank) => if edit @slots[Int(key)] is some(slot) {
      (slot.spelling, slot.rank) = (spelling, rank)
    }
    :rearrange(layout) => @layout = layout
  }
}

fn decimal(cents: i128) -> Text {
  digits = "{cents.abs()}".pad_start(3, '0')
  "{if cents < 0 { "-" } else { "" }}{digits.first_bytes(digits.size - 2)}.{digits.last_bytes(2)}"
}

fn plus_if(is_rise: Bool) -> Text {
  if is_rise { "+" } else { "" }
}

fn signed(cents: i128) -> Text { plus_if(cents > 0) + decimal(cents) }

fn Slot.amount_cell(self) -> Text {
  usual = decimal(@cents)
  match @spelling {
    :usual => usual
    :shortest => usual.trim_suffix("0").trim_suffix(".0")
    :longest => " {if @cents < 0 { "-" } else { "+" }}0{usual.trim_prefix("-")}00"
  }
}

// The other fields that the file has, in the order of its columns.
fn Sheet.fields(self) -> List<Field> {
  Field.all
    .filter(field => not @layout.is_left_out[Int(field)])
    .sorted_by(field => @layout.ranks[Int(field)])
}

fn Sheet.line(self, key: Str, amount: Str, cell: fn(Field) -> Text) -> Text {
  var cells = @fields().map(field => (@layout.ranks[Int(field)], cell(field)))
  cells.push((@layout.ranks[3], copy key))
  cells.push((@layout.ranks[4], copy amount))
  cells.sorted_by(ranked => ranked.0).map(ranked => copy ranked.1).join(",") + "\n"
}

pub fn Sheet.row(self, key: Key, slot: Slot) -> Text {
  @line(key.sent, slot.amount_cell(), field => slot.values[Int(field)].sent)
}

// The header and then the rows, each with its line break.
pub fn Sheet.records(self) -> List<Text> {
  var records: List<Text> = [@line("key", "amount", field => field.header)]
  for key in Key.all.sorted_by(key => @slots[Int(key)]?.rank else 0) {
    if @slots[Int(key)] is some(slot) { records.push(@row(key, slot)) }
  }

  records
}

pub fn Sheet.file(self) -> Text { @records().join("") }

// A column that the file lacks counts as empty cells.
fn Sheet.value(self, slot: Slot, field: Field) -> Value {
  if @layout.is_left_out[Int(field)] { :empty } else { slot.values[Int(field)] }
}

fn Sheet.filled_fields(self, slot: Slot) -> List<Field> {
  @fields().filter(field => @value(slot, field) != :empty)
}

fn Sheet.in_full(self, key: Key, slot: Slot) -> Text {
  "{key.shown}  {decimal(slot.cents)}"
    + @filled_fields(slot).map(field => "  {field.shown}={@value(slot, field).shown}").join("")
}

fn changed_fields(before: Sheet, was: Slot, after: Sheet, now: Slot) -> Text {
  var text = ""
  if was.cents != now.cents {
    rise = i128(now.cents) - was.cents
    text.add("\n    amount: {decimal(was.cents)} -> {decimal(now.cents)} ({signed(rise)})")
  }

  // A field that was emptied comes after the others.
  var fields = after.filled_fields(now)
  for field in before.filled_fields(was) { fields.push_unique(field) }
  for field in fields {
    (from, to) = (before.value(was, field), after.value(now, field))
    if from != to { text.add("\n    {field.shown}: {from.shown} -> {to.shown}") }
  }

  text
}

fn section(title: Str, entries: [(Text, i128)]) -> Text {
  noun = if entries.size == 1 { "payment" } else { "payments" }
  "\n{title}: {entries.size} {noun} ({signed(entries.sum(entry => entry.1))})\n"
    + entries.map(entry => "  {entry.0}\n").join("")
}

fn Sheet.count(self) -> Int { @slots.count(slot => slot is not none) }
fn Sheet.total(self) -> i128 { @slots.sum(slot => i128(slot?.cents else 0)) }

pub fn comparison(before: Sheet, after: Sheet) -> Text {
  var added = List<(Text, i128)>(), removed = List<(Text, i128)>()
  var amended = List<(Text, i128)>(), unchanged = List<(Text, i128)>()
  for key in Key.all {
    match (before.slots[Int(key)], after.slots[Int(key)]) {
      (none, none) => {}
      (none, some(now)) => added.push((after.in_full(key, now), i128(now.cents)))
      (some(was), none) => removed.push((before.in_full(key, was), -i128(was.cents)))
      (some(was), some(now)) => {
        changes = changed_fields(before, was, after, now)
        if changes.is_empty() {
          unchanged.push(("{key.shown}  {decimal(now.cents)}", 0))
        } else {
          amended.push(("{key.shown}{changes}", i128(now.cents) - was.cents))
        }
      }
    }
  }

  (more, rise) = (after.count() - before.count(), after.total() - before.total())
  "Payments: {before.count()} -> {after.count()} ({plus_if(more > 0)}{more})\n"
    + "Total: {decimal(before.total())} -> {decimal(after.total())} ({signed(rise)})\n"
    + section("Added", added)
    + section("Removed", removed)
    + section("Amended", amended)
    + section("Unchanged", unchanged)
}
