# Notes

## Open questions
None.

## Rules that must always hold
1. Every payment in either revision is listed exactly once, as added, removed, amended or unchanged.
   Skipping blank rows never drops or alters one.
2. A revision that repeats a key is rejected in full. A rejected revision has every repeated key
   named, if its rows can be read.
3. A revision is compared with exactly what was last accepted. A rejected one never becomes the
   baseline, and neither an edited copy nor a renamed folder silently changes it, apart from the
   limits in README.md.
4. In each currency, the new total minus the old total equals the added amounts, minus the removed
   amounts, plus the effect of the amended payments. Amounts in different currencies are never added
   or subtracted, in a report or the log, so long as their column is named `currency`.
5. An amended payment lists at least one field, every field that it lists really differs, and no
   field that differs is left out. So a change of currency is never reported as unchanged.
6. Each revision gets one report, and the baseline never moves without one, whenever the differ is
   stopped or the power fails.
7. A file that stops partway through a line, or has a zero byte, is never newly accepted.
8. No amount is ever rounded.
9. Gaining or losing leading zeros in a key of digits doesn't turn a payment into one removed and
   one added. Keys that differ in anything else, apart from the spaces around them, are never taken
   for one.

## Other rules
### The drop folder
- Neither the drop folder nor the folder of reports may be inside the other, and only one differ may
  use a folder of reports.
- Revision numbers may skip, and go up to 9223372036854775807. With leading zeros they may have 199
  digits in all. A file with a larger or longer one is ignored, and the log says that its name isn't
  `BATCH.rN.csv`. Revisions that land together are handled in the order of their numbers.
- An empty or unreadable file, a link, a pipe, a subfolder and a file with another kind of name get
  a warning in the log and no report, and so does whatever lands in a subfolder. A name in the drop
  folder that starts with a dot gets neither.
- Other contents under the baseline's own number are judged like any new revision. So an upload
  that's judged in part gets another report when it's complete.
- A file's date counts as set on purpose if it's before the file was created, or over two seconds
  from the file's last change of any kind.
- Files are handled one at a time. A sender that holds a write lease on its file can stop every
  batch for 45 seconds.

### Rows, columns and keys
- A file with a header and no rows is accepted, and removes every payment.
- Blank rows are skipped, above the header too, but count in line numbers. A row is blank if its
  cells are all empty or only spaces, which are the characters that a key loses from its ends. Below
  the header, it has to be as wide as the header, like any other, unless its line has nothing but
  spaces. A CR that's outside quotes and has no LF after it is invalid CSV, even there.
- A column that a revision lacks counts as empty cells, and the order of rows and columns is
  ignored.
- Column names, keys, amounts and currencies lose the spaces around them, so a cell of spaces there
  is an empty one.
- Column names are compared in lower case. So Straße and STRASSE are different columns, as are Alıcı
  and ALICI, and changing one to the other amends every payment that fills it.
- A key of digits may be of any length, and 0 is 000. Otherwise keys, batch names and cells are
  compared exactly. So `P1`, `p1` and `P1` with an invisible character are different payments, as
  are the two ways that Unicode has to write `ü`, which a report shows alike.

### Amounts and currencies
- An amount may be zero or negative, since a batch may hold a reversal.
- Amounts are compared as numbers, so 10 is 10.00. One is rejected if it's finer than its currency's
  decimals, has a comma, an inner space or an exponent, or is outside -92233720368547758.08 to
  92233720368547758.07. So is one with exactly three digits after its point, since 12.500 may mean
  12500, unless its currency has three decimals. But 12.5 and 12.5000 are 12.50.
- A code's letters are from A to Z, in either case, and are shown in capitals.
- BIF, CLP, DJF, GNF, ISK, JPY, KMF, KRW, PYG, RWF, UGX, VND, VUV, XAF, XOF and XPF have no
  decimals. BHD, IQD, JOD, KWD, LYD, OMR and TND have three. Any other code has two, as does a
  missing or bad one.

### Reports
- If neither revision has a currency, a report has one total and no codes. Otherwise each currency
  in either has a total, and the log gives the change in each. Every other amount is followed by its
  code, which is `???` for a payment with none.
- A class's heading then gives its effect, even zero, on each currency that its payments have in
  either revision. Totals, headings and the log list codes in ASCII order, as they're shown.
- When a payment changes currency, its whole old amount leaves one total, and its whole new amount
  joins the other. Its amount is listed only if the number differs, and then without a difference.
  The amount comes first, then the currency, then other fields.
- A report spells each key as the new revision does, or as the baseline does if the payment was
  removed. A change in a key's leading zeros isn't an amendment, and isn't mentioned.
- A report lists each class in the order of those spellings, character by character. It shows
  control characters, unusual spaces and most invisible characters as escapes, such as `\u{a0}`. A
  few that may look blank aren't escaped, such as U+FFF9 and U+2800.
- Nothing but memory limits the size of a file or a column's name. A report repeats that name for
  each added or removed payment, so a name of 100 KB on 5,000 rows makes a report of 500 MB.

### Rejections and the log
- A rejection lists every repeated key, then each line's missing key, bad amount and bad currency,
  then the first line with a zero byte, and last of all a missing line break at the end. But a file
  is rejected for that one reason if it isn't UTF-8 or valid CSV, lacks `key` or `amount`, has a
  value in a column with no name, or is late and has no problem with a key, an amount or a currency.
  So a key that's repeated in invalid CSV is only named once the CSV is mended.
- A repeated key is named as its first row spells it. A zero byte's line is the one that it's on,
  even if its row began on an earlier one.
- The log has a rejection's first reason and the number of others, but cuts that short after 1,000
  bytes, which can lose the number. The report is complete.
- A verdict is logged after its report is saved, so a crash or a disk error between the two leaves a
  report with none in the log.

### Saved copies and retries
- Whether a file is the same as when its name was last handled goes by the saved checksum, or by the
  copy in a folder that has none. So an edit to any copy but the baseline's has no effect, unless
  its folder has no checksum.
- A baseline is checked when a revision is to be compared with it, and when its own file is seen
  again in the drop folder, as at a restart.
- The log names one misnamed folder at a time. A folder in a batch's reports that the differ can't
  look into holds the batch too, since it may be one. A link there isn't a folder.
- A batch is also held if a report can't be saved, a revision doesn't fit in memory, its baseline is
  unreadable, or its folders are out of sequence. Whatever holds it, the file is logged and tried
  again each minute, and later revisions wait until that works or the file is removed.

### Old baselines
An earlier version of the differ may have accepted a file that would be rejected today.
- A baseline is never refused for a zero byte, a missing line break at its end, its currencies, an
  amount in whole cents such as 12.500 or 0.50 JPY, or having both 007 and 7.
- An empty currency there is `???`. A cell such as `Euro` is a currency of its own, shown in quotes,
  and isn't the same as `EURO`. If a currency has no decimals, a figure with a fraction is shown
  with two.
- If it has both 007 and 7, the next revision's row continues the one that's spelled the same, or
  else one that's unchanged, or else the first in a report's order. The others are listed as
  removed, so that one report can show a key in two classes, under different spellings.
