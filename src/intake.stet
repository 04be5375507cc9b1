// Takes one revision from its contents to a saved report and a line in the log.
import logging
import ./archive { Archive }
import ./batch
import ./history { Entry }
import ./money
import ./revision { FileName }
import ./verdict { Baseline, Verdict }

// The saved copy of an accepted revision is no longer a valid batch.
data DamagedBaseline { folder: Text }

DamagedBaseline is Shown {
  fn text(self) -> LogLine { "the baseline in {@folder} is damaged" }
}

// Does nothing if the file hasn't changed since it was last handled, so it's safe to call again
// after a failure or a restart.
pub fn handle(reports: Archive, name: FileName, contents: [u8]) {
  past = reports.history(name.batch)
  if past.latest(name.revision) is some(earlier)
      and reports.contents(name.batch, earlier) == contents {
    return
  }

  last_accepted = past.baseline()
  decided =
    verdict.judge(name.revision.number, contents, load_baseline(reports, name.batch, last_accepted))
  entry = past.next_entry(name.revision, decided.outcome())
  reports.add(name.batch, entry, contents, decided.report(name, last_accepted))
  log(name.batch, entry, decided)
}

fn load_baseline(reports: Archive, batch_name: Str, last_accepted: Entry?) -> Baseline? {
  entry = try last_accepted
  saved = reports.contents(batch_name, entry)
  payments = batch.read(saved) catch _ { fail DamagedBaseline { folder: entry.folder_name() } }
  Baseline { entry, payments }
}

fn log(batch_name: Str, entry: Entry, decided: Verdict) {
  reason = match decided {
    :accepted(changes) =>
      "{changes.added.size} added, {changes.removed.size} removed, {changes.amended.size} amended, "
        + "{changes.unchanged.size} unchanged, total {money.format_change(changes.total.after - changes.total.before)}"
    :rejected(rejected) => rejected.summary()
  }

  logging.log(if decided is :accepted(_) { :info } else { :warn }, "{entry.outcome}", [
    ("batch", "{batch_name}"),
    ("revision", "{entry.revision.number}"),
    ("report", "{entry.folder_name()}"),
    ("reason", "{reason}"),
  ])
}
