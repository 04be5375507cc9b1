// A revision's file is named BATCH.rN.csv, as in payroll-2027-01.r2.csv.

// `label` is the revision as its sender spelled it, such as r2 or r02. The number comes first, so
// that revisions sort by it.
pub data Revision { number: Int, label: Text }
pub Revision is Ordered

pub fn Revision.parse(label: Str) -> Revision? {
  digits = try label.strip_prefix("r")
  Revision { number: try Int.of(try digits.parse_digits(10)), label }
}

// The label goes in the name of the report's folder, which needs room for more than that.
const max_label_size = 200

pub data FileName { batch: Text, revision: Revision } where revision.label.size <= max_label_size
pub FileName is Ordered

// Returns none for a hidden name or a path, so a batch's name is always safe to give a folder.
pub fn FileName.parse(name: Str) -> FileName? {
  if name.starts_with(".") or name.has('/') { return none }
  (batch, label) = (try name.strip_suffix(".csv")).cut_last('.')
  revision = try Revision.parse(try label)
  if revision.label.size > max_label_size { return none }
  FileName { batch, revision }
}

pub fn FileName.spelled(self) -> Text { "{@batch}.{@revision.label}.csv" }
