# Notes

## Open questions
SPEC.md is a brief, so these were decided without the owner.

- **What does a batch look like, and what says which revision it is?** It's taken to be a CSV file
  with `key` and `amount` columns, named `BATCH.rN.csv`.
- **Can a batch mix currencies?** The spec has one total, so it's taken to have one currency, with
  two decimal places. A `currency` column is compared like any other, but doesn't split the total.
- **Can an amount be zero or negative?** Both are accepted, since a batch may hold a reversal.
- **What if a revision arrives after a later one was accepted?** It's rejected, so that old figures
  never replace new ones.
- **What if a unit sends other contents under the baseline's own number?** That's compared and
  accepted like any new revision, so that the team sees what changed.

## Rules that must always hold
1. Every payment in either revision is listed exactly once, as added, removed, amended or unchanged.
2. A revision that repeats a key is rejected in full, and the key is named.
3. A revision is compared with the last accepted one. A rejected one never becomes the baseline.
4. The new total minus the old total equals the added amounts, minus the removed amounts, plus the
   amount differences of the amended payments.
5. An amended payment lists at least one field, every field that it lists really differs, and no
   field that differs is left out.
6. Each revision gets one report, and the baseline never moves without one, whenever the differ is
   stopped or the power fails.
