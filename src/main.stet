// batchdiff DROP REPORTS [--settle DURATION]
//
// It has no signal handler, because it can be ended at any moment without harm (see archive.stet).
import cli
import error
import io
import ./archive { Archive }
import ./intake
import ./watcher

// Nothing but the proved path adds an entry, and so moves a baseline.
claim never uses Archive.add except [intake.handle]
claim never uses files except [files.read, Archive.add, lock_reports]

// Watches a folder for revisions of payment batches, and reports what each one changes.
data Options {
  drop: cli.File,       // the folder where files named BATCH.rN.csv land
  reports: cli.File,    // the folder for the reports and the baselines
  settle: Settle = 2s,  // how long a file has to be left alone before it's read
}

Options is cli.Cli {
  drop as "DROP", reports as "REPORTS", settle as "--settle DURATION"
}

type Settle = Duration where it >= 0s

fn lock_reports(reports: Path) -> io.Lock {
  // An entry is known by its folder's name alone, so making a folder below this one could add one.
  claim never uses files except [io.make_folders, io.lock]
  claim before io.make_folders(path, _) { path == reports }

  io.make_folders(reports)
  io.lock("{reports}/", 0s) catch io.Error { reason: :busy, .. } {
    fail error.other("another batchdiff is using REPORTS")
  }
}

fn run(drop: Path, reports: Path, settle: Duration) {
  if io.is_within(reports, drop) or io.is_within(drop, reports) {
    fail error.other("neither DROP nor REPORTS may be inside the other")
  }

  _lock = lock_reports(reports)
  watcher.run(drop, Archive { top: reports }, settle)
}

fn main() -> u8 {
  options = cli.read<Options>("batchdiff") catch e { return cli.report(e) }
  run(options.drop.path(), options.reports.path(), options.settle) catch e {
    return io.report(1, "batchdiff: {e}")
  }

  0
}
