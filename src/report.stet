// Writes the comparison of two revisions for the treasury team to read.
import ./diff { Diff }
import ./money
import ./payment { Amendment, Payment }
import ./quote

pub fn comparison(changes: Diff) -> Text {
  (count, total) = (changes.count, changes.total)
  count_change = count.after - count.before
  [
    "Payments: {count.before} -> {count.after} ({if count_change > 0 { "+" } else { "" }}{count_change})\n",
    "Total: {money_change(total.before, total.after)}\n",
    section("Added", changes.added, payment.total(changes.added), in_full),
    section("Removed", changes.removed, -payment.total(changes.removed), in_full),
    section("Amended", changes.amended, changes.amended_difference(), changed_fields),
    section("Unchanged", changes.unchanged, 0, amount_of),
  ].join("")
}

// Lists one class in the order of its keys. `effect` is what the class adds to the batch's total.
fn section<T>(
  title: Str,
  class: Map<Text, T>,
  effect: money.Thousandths,
  describe: fn(T) -> Text,
) -> Text {
  var text =
    "\n{title}: {class.size.with_noun("payment", "payments")} ({money.format_change(effect, 2)})\n"
  for key in class.keys().sorted() { text.add("  {quote.if_needed(key)}{describe(class[key])}\n") }
  text
}

fn amount_of(listed: Payment) -> Text { "  {money.format(listed.amount, 2)}" }

fn in_full(listed: Payment) -> Text {
  var text = amount_of(listed)
  for column, value in listed.details {
    text.add("  {quote.if_needed(column)}={quote.always(value)}")
  }

  text
}

fn changed_fields(amendment: Amendment) -> Text {
  var text = ""
  if amendment.amount is some(amount) {
    text.add("\n    amount: {money_change(amount.before, amount.after)}")
  }

  for column, change in amendment.details {
    text.add("\n    {quote.if_needed(column)}: {cell(change.before)} -> {cell(change.after)}")
  }

  text
}

fn cell(value: Text?) -> Text { quote.always(value else "") }

fn money_change(before: money.Thousandths, after: money.Thousandths) -> Text {
  "{money.format(before, 2)} -> {money.format(after, 2)} ({money.format_change(after - before, 2)})"
}
