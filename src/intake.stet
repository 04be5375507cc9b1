// Takes one revision from its contents to a saved report and a line in the log.
import logging
import system { LogField, LogRecord }
import ./archive { Archive }
import ./batch
import ./history { Entry }
import ./report
import ./revision { FileName }
import ./verdict { Baseline, Verdict }

// The saved copy of an accepted revision doesn't match its checksum, or isn't a valid batch.
pub data DamagedBaseline { batch: Text, folder: Text }

fn DamagedBaseline.new(batch_name: Str, entry: Entry) -> DamagedBaseline {
  DamagedBaseline { batch: batch_name, folder: entry.folder_name() }
}

DamagedBaseline is Shown {
  fn text(self) -> LogLine {
    "the baseline in {@folder} is damaged: it isn't the file that was accepted for batch {@batch}"
  }
}

// Does nothing if the file hasn't changed since it was last handled, so it's safe to call again
// after a failure or a restart.
pub fn handle(reports: Archive, name: FileName, contents: [u8]) {
  // There's one history, one verdict and at most one new entry, all for this file's batch.
  claim Archive.history.calls.size <= 1
  claim verdict.judge.calls.size <= 1
  claim Archive.add.calls.size <= 1
  claim before Archive.history(archive, batch_name) {
    identical(archive, reports) and batch_name == name.batch
  }

  claim before Archive.contents(archive, batch_name, _) {
    identical(archive, reports) and batch_name == name.batch
  }

  claim before Archive.is_original(archive, batch_name, _, _) {
    identical(archive, reports) and batch_name == name.batch
  }

  // This file is judged against the saved copy of its batch's last accepted revision, and only if
  // those very bytes were found to be the ones that were accepted.
  claim before verdict.judge(number, judged, baseline) {
    number == name.revision.number
      and judged == contents
      and any Archive.history returned past {
        baseline?.entry == past.baseline()
          and if baseline is some(used) {
            any Archive.contents(_, _, entry) returned saved {
              entry == used.entry
                and (any Archive.is_original(_, _, checked, bytes) returned true {
                  checked == entry and bytes == saved
                })
                and batch.read(saved, :lenient) returns payments
                and identical(used.payments, payments)
            }
          }
      }
  }

  // What's saved is this file and the report on that verdict, as the next entry of its batch.
  claim before Archive.add(archive, batch_name, entry, saved, text) {
    identical(archive, reports)
      and batch_name == name.batch
      and entry.revision == name.revision
      and saved == contents
      and any Archive.history returned past {
        entry.position == past.entries.size + 1
          and last verdict.judge returned decided
          and text == report.full_text(name, decided, past.baseline())
      }
  }

  // A rejected revision is never recorded as accepted, so it can't become the baseline.
  claim before Archive.add(_, _, entry, _, _) {
    last verdict.judge returned decided
      and (entry.outcome == :accepted) == (decided is :accepted(_))
  }

  // It gets a report unless it's the same as when its name was last handled, and then it gets none.
  claim if succeeds {
    Archive.add returned _
      or any Archive.history returned past {
        any Archive.is_original(_, _, entry, checked) returned true {
          entry == past.latest(name.revision) and checked == contents
        }
      }
  }

  claim before Archive.add {
    any Archive.history returned past {
      past.latest(name.revision) is none
        or any Archive.is_original(_, _, entry, checked) returned false {
          entry == past.latest(name.revision) and checked == contents
        }
    }
  }

  // The log only gives a verdict that has been saved.
  claim before log(batch_name, logged, _) {
    any Archive.add(_, _, entry, _, _) returned _ { entry == logged and batch_name == name.batch }
  }

  past = reports.history(name.batch)
  last_accepted = past.baseline()
  if past.latest(name.revision) is some(earlier)
      and reports.is_original(name.batch, earlier, contents) {
    // This way a restart tells of a damaged baseline, even if no revision is waiting.
    if earlier == last_accepted { _ = checked_copy(reports, name.batch, earlier) }
    return
  }

  decided =
    verdict.judge(name.revision.number, contents, load_baseline(reports, name.batch, last_accepted))
  entry = past.next_entry(name.revision, decided.outcome())
  reports.add(name.batch, entry, contents, report.full_text(name, decided, last_accepted))
  log(name.batch, entry, decided)
}

fn load_baseline(reports: Archive, batch_name: Str, last_accepted: Entry?) -> Baseline? {
  entry = try last_accepted
  saved = checked_copy(reports, batch_name, entry)
  payments = batch.read(saved, :lenient) catch _ { fail DamagedBaseline(batch_name, entry) }
  Baseline { entry, payments }
}

fn checked_copy(reports: Archive, batch_name: Str, entry: Entry) -> List<u8> {
  saved = reports.contents(batch_name, entry)
  if not reports.is_original(batch_name, entry, saved) { fail DamagedBaseline(batch_name, entry) }
  saved
}

// The log cuts a text short after this many bytes, unless it's told otherwise.
const usual_log_limit = 1000

fn log(batch_name: Str, entry: Entry, decided: Verdict) {
  reason = match decided {
    :accepted(changes) => report.summary(changes)
    :rejected(rejected) => rejected.summary()
  }

  // Every currency's change has to be there, but not all of a bad cell.
  limit: Size = if decided is :accepted(_) { Size.max_items() } else { usual_log_limit }
  level: logging.Level = if decided is :accepted(_) { :info } else { :warn }
  folder = entry.folder_name()
  fields = [
    LogField.text("batch", batch_name),
    LogField.number("revision", entry.revision.number),
    LogField.text("report", folder),
    LogField.text("reason", reason),
  ]

  Log.record(LogRecord("{entry.outcome}", level, fields, max_text_bytes: limit))
}
