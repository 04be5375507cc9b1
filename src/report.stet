// Words the report on a revision, for the treasury team to read.
import ./currency { Currency }
import ./diff { Diff }
import ./history { Entry }
import ./money { Thousandths }
import ./payment { Amendment, Change, Money, Payment }
import ./quote
import ./rejection { Rejection }
import ./revision { FileName }
import ./totals { Totals }
import ./verdict { Verdict }

// `baseline` is the last revision that was accepted before this one.
pub fn full_text(name: FileName, decided: Verdict, baseline: Entry?) -> Text {
  outcome = decided.outcome().name
  title = "Batch {quote.if_needed(name.batch)}, revision {name.revision.number}: {outcome}"
  described = if baseline is some(entry) {
    "revision {entry.revision.number} ({entry.folder_name()})"
  } else {
    "none, as no earlier revision was accepted"
  }

  match decided {
    :accepted(changes) => "{title}\nCompared with: {described}\n\n" + comparison(changes)
    :rejected(rejected) => "{title}\nThe baseline stays: {described}\n\n" + problem_list(rejected)
  }
}

fn problem_list(rejected: Rejection) -> Text {
  "Problems:\n" + rejected.problems.map(problem => "  {problem.message()}\n").join("")
}

// If neither revision has a currency, there's one total, and no figure has a code.
type Style = plain | with_codes

fn style_of(changes: Diff) -> Style {
  has_currency = changes.total_change().sums.any((currency, _) => currency != :unknown)
  if has_currency { :with_codes } else { :plain }
}

pub fn comparison(changes: Diff) -> Text {
  (count, style) = (changes.count, style_of(changes))
  count_change = count.after - count.before
  [
    "Payments: {count.before} -> {count.after} ({if count_change > 0 { "+" } else { "" }}{count_change})\n",
    style.total_lines(changes),
    style.section("Added", changes.added, changes.added_effect(), in_full),
    style.section("Removed", changes.removed, changes.removed_effect(), in_full),
    style.section("Amended", changes.amended, changes.amended_effect(), changed_fields),
    style.section("Unchanged", changes.unchanged, changes.unchanged_effect(), amount_of),
  ].join("")
}

// One line for the log.
pub fn summary(changes: Diff) -> Text {
  "{changes.added.size} added, {changes.removed.size} removed, {changes.amended.size} amended, "
    + "{changes.unchanged.size} unchanged, total {style_of(changes).effect(changes.total_change())}"
}

fn Style.currencies_in(self, listed: Totals) -> List<Currency> {
  match self {
    :plain => [:unknown]
    :with_codes => listed.sums.keys().sorted_by(currency => currency.shown())
  }
}

fn Style.code(self, currency: Currency) -> Text {
  match self {
    :plain => ""
    :with_codes => " {currency.shown()}"
  }
}

fn Style.amount(self, paid: Money) -> Text {
  money.format(paid.amount, paid.currency.places()) + @code(paid.currency)
}

fn Style.change(self, figure: Thousandths, currency: Currency) -> Text {
  money.format_change(figure, currency.places()) + @code(currency)
}

fn Style.effect(self, effect: Totals) -> Text {
  @currencies_in(effect).map(currency => @change(effect.sum_in(currency), currency)).join(", ")
}

fn Style.total_lines(self, changes: Diff) -> Text {
  change = changes.total_change()
  var text = ""
  for currency in @currencies_in(change) {
    before = money.format(changes.total.before.sum_in(currency), currency.places())
    after = money.format(changes.total.after.sum_in(currency), currency.places())
    difference = money.format_change(change.sum_in(currency), currency.places())
    text.add("Total{@code(currency)}: {before} -> {after} ({difference})\n")
  }

  text
}

// Lists one class in the order of its keys. `effect` is what the class adds to the batch's totals.
fn Style.section<T>(
  self,
  title: Str,
  class: Map<Text, T>,
  effect: Totals,
  describe: fn(T, Style) -> Text,
) -> Text {
  var text = "\n{title}: {class.size.with_noun("payment", "payments")}"
  if self == :plain or not class.is_empty() { text.add(" ({@effect(effect)})") }
  text.add("\n")
  for key in class.keys().sorted() {
    text.add("  {quote.if_needed(key)}{describe(class[key], self)}\n")
  }

  text
}

fn amount_of(listed: Payment, style: Style) -> Text { "  {style.amount(listed.money)}" }

fn in_full(listed: Payment, style: Style) -> Text {
  var text = amount_of(listed, style)
  for column, value in listed.details {
    text.add("  {quote.if_needed(column)}={quote.always(value)}")
  }

  text
}

fn changed_fields(amendment: Amendment, style: Style) -> Text {
  Change { before, after } = amendment.money
  var text = ""
  if amendment.lists_amount() {
    text.add("\n    amount: {style.amount(before)} -> {style.amount(after)}")
    if not amendment.lists_currency() {
      text.add(" ({style.change(after.amount - before.amount, after.currency)})")
    }
  }

  if amendment.lists_currency() {
    leaves = style.change(-before.amount, before.currency)
    joins = style.change(after.amount, after.currency)
    text.add(
      "\n    currency: {before.currency.shown()} -> {after.currency.shown()} ({leaves}, {joins})"
    )
  }

  for column, change in amendment.details {
    text.add("\n    {quote.if_needed(column)}: {cell(change.before)} -> {cell(change.after)}")
  }

  text
}

fn cell(value: Text?) -> Text { quote.always(value else "") }
