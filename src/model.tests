// A model of a revision's file and of the report on it, for the tests that draw them. It's written
// from SPEC.md, README.md and NOTES.md, and shares nothing with the code. It has few keys and
// values, so that revisions overlap.

// A report lists keys in the order of the bytes of their `text`, after any zeros that a number has.
pub table Key | sent: Str | text: Str | shown: Str | is_number: Bool {
  zero        | "0"       | "0"       | "0"        | true
  ten         | "10 "     | "10"      | "10"       | true
  nine        | "9"       | "9"       | "9"        | true
  lettered    | "9A"      | "9A"      | "9A"       | false
  zero_first  | "09A"     | "09A"     | "09A"      | false
  spaced      | "P 2"     | "P 2"     | `"P 2"`    | false
  short       | " P1"     | "P1"      | "P1"       | false
  longer      | "P10"     | "P10"     | "P10"      | false
  lower       | "p1"      | "p1"      | "p1"       | false
  awkward     | `"Ü,""1"` | `Ü,"1`    | `"Ü,\"1"`  | false
}

pub table Field | header: Str | shown: Str {
  payee         | "Payee"     | "payee"
  iban          | "iban"      | "iban"
  due           | "due date"  | `"due date"`
}

pub table Value | sent: Str      | shown: Str {
  empty         | ""             | `""`
  plain         | "Ann"          | `"Ann"`
  shouted       | "ANN"          | `"ANN"`
  padded        | "Ann "         | `"Ann "`
  invisible     | "A\u{200b}nn"  | `"A\u{200b}nn"`
  two_lines     | "\"Ann,\nBo\"" | `"Ann,\u{a}Bo"`
}

// These are in the order that a report lists them. A file with no currency column has `missing`.
pub table Code | sent: Str | shown: Str | places: Int {
  missing      | ""        | "???"      | 2
  euro         | "EUR"     | "EUR"      | 2
  yen          | " jpy"    | "JPY"      | 0
  dinar        | "Kwd "    | "KWD"      | 3
  dollar       | "USD"     | "USD"      | 2
}

pub type GoodCode = Code where it != :missing
pub type Digit = Int where 0 <= it <= 9
pub type Zeros = Int where 0 <= it <= 2

// How a file writes an amount: as 10.50, as 10.5 or as " +010.5000".
pub type Spelling = usual | shortest | longest

// A row or a column comes before those with a higher rank. `fils` is for a third decimal, and
// `zeros` go before the key if it's a number.
pub data Slot {
  zeros: Zeros = 0,
  cents: Int,
  fils: Digit = 0,
  code: GoodCode = :euro,
  values: [Value; 3],
  spelling: Spelling,
  rank: u8,
}

fn Key.zeros_in(self, slot: Slot) -> Text {
  "0".repeat(if @is_number { slot.zeros } else { 0 })
}

fn Key.text_in(self, slot: Slot) -> Text { @zeros_in(slot) + @text }
pub fn Key.shown_in(self, slot: Slot) -> Text { @zeros_in(slot) + @shown }

pub data Layout { ranks: [u8; 6], is_left_out: [Bool; 3], has_currencies: Bool }

// `slots` has the row of each key, if there is one.
pub data Sheet { slots: [Slot?; 10], layout: Layout }

pub fn Sheet.empty() -> Sheet {
  Sheet {
    slots: [none; 10],
    layout: Layout { ranks: [0; 6], is_left_out: [false; 3], has_currencies: false },
  }
}

pub type Edit =
  | set_row(Key, Slot?)
  | set_amount(Key, cents: Int)
  | set_code(Key, GoodCode)
  | set_value(Key, Field, Value)
  | respell(Key, Spelling, rank: u8)
  | pad_keys(Zeros)
  | rearrange(Layout)

pub fn Sheet.apply(edit self, change: Edit) {
  match change {
    :set_row(key, slot) => @slots[Int(key)] = slot
    :set_amount(key, cents) => if edit @slots[Int(key)] is some(slot) { slot.cents = cents }
    :set_code(key, code) => if edit @slots[Int(key)] is some(slot) { slot.code = code }
    :set_value(key, field, value) => if edit @slots[Int(key)] is some(slot) {
      slot.values[Int(field)] = value
    }
    :respell(key, spelling, rank) => if edit @slots[Int(key)] is some(slot) {
      (slot.spelling, slot.rank) = (spelling, rank)
    }
    :pad_keys(zeros) => for edit row in @slots {
      if edit row is some(slot) { slot.zeros = zeros }
    }
    :rearrange(layout) => @layout = layout
  }
}

// `number` is in thousandths.
data Figure { number: i128, code: Code }

fn Sheet.figure(self, slot: Slot) -> Figure {
  code: Code = if @layout.has_currencies { slot.code } else { :missing }
  number = match code.places {
    0 => i128(slot.cents / 100) * 1000
    2 => i128(slot.cents) * 10
    else => i128(slot.cents) * 10 - slot.cents.sign() * slot.fils
  }

  Figure { number, code }
}

fn Figure.negated(self) -> Figure { Figure { number: -@number, code: @code } }

fn Figure.decimal(self) -> Text {
  digits = "{@number.abs()}".pad_start(4, '0')
  whole = "{if @number < 0 { "-" } else { "" }}{digits.first_bytes(digits.size - 3)}"
  if @code.places == 0 { whole } else { "{whole}.{digits.last_bytes(3).first_bytes(@code.places)}" }
}

fn Figure.shown(self, has_codes: Bool) -> Text {
  if has_codes { "{@decimal()} {@code.shown}" } else { @decimal() }
}

fn plus_if(is_rise: Bool) -> Text {
  if is_rise { "+" } else { "" }
}

fn Figure.signed(self, has_codes: Bool) -> Text { plus_if(@number > 0) + @shown(has_codes) }

fn Figure.cell(self, spelling: Spelling) -> Text {
  usual = @decimal()
  pointed: Text = if @code.places == 0 { "{usual}.00" } else { usual }
  match spelling {
    :usual => usual
    :shortest => pointed.trim_suffix("0").trim_suffix(".0")
    :longest => " {if @number < 0 { "-" } else { "+" }}0{pointed.trim_prefix("-")}00"
  }
}

// The other fields that the file has, in the order of its columns.
fn Sheet.fields(self) -> List<Field> {
  Field.all
    .filter(field => not @layout.is_left_out[Int(field)])
    .sorted_by(field => @layout.ranks[Int(field)])
}

fn Sheet.line(self, key: Str, amount: Str, code: Str, cell: fn(Field) -> Text) -> Text {
  var cells = @fields().map(field => (@layout.ranks[Int(field)], cell(field)))
  cells.push((@layout.ranks[3], copy key))
  cells.push((@layout.ranks[4], copy amount))
  if @layout.has_currencies { cells.push((@layout.ranks[5], copy code)) }
  cells.sorted_by(ranked => ranked.0).map(ranked => copy ranked.1).join(",") + "\n"
}

pub fn Sheet.row(self, key: Key, slot: Slot) -> Text {
  @line(
    key.zeros_in(slot) + key.sent,
    @figure(slot).cell(slot.spelling),
    slot.code.sent,
    field => slot.values[Int(field)].sent,
  )
}

// The header and then the rows, each with its line break.
pub fn Sheet.records(self) -> List<Text> {
  var records: List<Text> = [@line("key", "amount", "Currency", field => field.header)]
  for key in Key.all.sorted_by(key => @slots[Int(key)]?.rank else 0) {
    if @slots[Int(key)] is some(slot) { records.push(@row(key, slot)) }
  }

  records
}

pub fn Sheet.file(self) -> Text { @records().join("") }

// A column that the file lacks counts as empty cells.
fn Sheet.value(self, slot: Slot, field: Field) -> Value {
  if @layout.is_left_out[Int(field)] { :empty } else { slot.values[Int(field)] }
}

fn Sheet.filled_fields(self, slot: Slot) -> List<Field> {
  @fields().filter(field => @value(slot, field) != :empty)
}

fn Sheet.in_full(self, key: Key, slot: Slot, has_codes: Bool) -> Text {
  "{key.shown_in(slot)}  {@figure(slot).shown(has_codes)}"
    + @filled_fields(slot).map(field => "  {field.shown}={@value(slot, field).shown}").join("")
}

fn changed_money(was: Figure, now: Figure, has_codes: Bool) -> Text {
  var text = ""
  if was.number != now.number {
    text.add("\n    amount: {was.shown(has_codes)} -> {now.shown(has_codes)}")
    if was.code == now.code {
      rise = Figure { number: now.number - was.number, code: now.code }
      text.add(" ({rise.signed(has_codes)})")
    }
  }

  if was.code != now.code {
    text.add("\n    currency: {was.code.shown} -> {now.code.shown}")
    text.add(" ({was.negated().signed(true)}, {now.signed(true)})")
  }

  text
}

fn changed_fields(before: Sheet, was: Slot, after: Sheet, now: Slot, has_codes: Bool) -> Text {
  var text = changed_money(before.figure(was), after.figure(now), has_codes)

  // A field that was emptied comes after the others.
  var fields = after.filled_fields(now)
  for field in before.filled_fields(was) { fields.push_unique(field) }
  for field in fields {
    (from, to) = (before.value(was, field), after.value(now, field))
    if from != to { text.add("\n    {field.shown}: {from.shown} -> {to.shown}") }
  }

  text
}

fn sum_in(figures: [Figure], code: Code) -> Figure {
  Figure {
    number: figures.filter(figure => figure.code == code).sum(figure => figure.number),
    code,
  }
}

fn codes_in(figures: [Figure], has_codes: Bool) -> List<Code> {
  if not has_codes { return [:missing] }
  Code.all.filter(code => figures.any(figure => figure.code == code))
}

// `moves` has the payment's old amount, negated, and its new one.
data Listed { key: Text, text: Text, moves: List<Figure> }

fn section(title: Str, entries: [Listed], has_codes: Bool) -> Text {
  noun = if entries.size == 1 { "payment" } else { "payments" }
  moves = entries.flat_map(entry => copy entry.moves)
  effects = codes_in(moves, has_codes).map(code => sum_in(moves, code).signed(has_codes))
  brackets: Text = if effects.is_empty() { "" } else { " ({effects.join(", ")})" }
  "\n{title}: {entries.size} {noun}{brackets}\n"
    + entries.sorted_by(entry => entry.key[..]).map(entry => "  {entry.text}\n").join("")
}

fn Sheet.figures(self) -> List<Figure> { @slots.filter_map(slot => @figure(try slot)) }

fn total_lines(before: [Figure], after: [Figure], has_codes: Bool) -> Text {
  var text = ""
  for code in codes_in(before + after, has_codes) {
    (was, now) = (sum_in(before, code), sum_in(after, code))
    rise = Figure { number: now.number - was.number, code }
    text.add(if has_codes { "Total {code.shown}" } else { "Total" })
    text.add(": {was.decimal()} -> {now.decimal()} ({rise.signed(false)})\n")
  }

  text
}

pub fn comparison(before: Sheet, after: Sheet) -> Text {
  (earlier, later) = (before.figures(), after.figures())
  has_codes = (earlier + later).any(figure => figure.code != :missing)
  var added = List<Listed>(), removed = List<Listed>()
  var amended = List<Listed>(), unchanged = List<Listed>()
  for key in Key.all {
    match (before.slots[Int(key)], after.slots[Int(key)]) {
      (none, none) => {}
      (none, some(now)) => added.push(Listed {
        key: key.text_in(now),
        text: after.in_full(key, now, has_codes),
        moves: [after.figure(now)],
      })
      (some(was), none) => removed.push(Listed {
        key: key.text_in(was),
        text: before.in_full(key, was, has_codes),
        moves: [before.figure(was).negated()],
      })
      (some(was), some(now)) => {
        changes = changed_fields(before, was, after, now, has_codes)
        moves: List<Figure> = [before.figure(was).negated(), after.figure(now)]
        if changes.is_empty() {
          unchanged.push(Listed {
            key: key.text_in(now),
            text: "{key.shown_in(now)}  {after.figure(now).shown(has_codes)}",
            moves,
          })
        } else {
          amended.push(Listed {
            key: key.text_in(now),
            text: "{key.shown_in(now)}{changes}",
            moves,
          })
        }
      }
    }
  }

  more = later.size - earlier.size
  "Payments: {earlier.size} -> {later.size} ({plus_if(more > 0)}{more})\n"
    + total_lines(earlier, later, has_codes)
    + section("Added", added, has_codes)
    + section("Removed", removed, has_codes)
    + section("Amended", amended, has_codes)
    + section("Unchanged", unchanged, has_codes)
}
