// The folder of reports, which is all the state that the differ keeps.
//
//   BATCH/0002-r2-accepted/report.txt
//   BATCH/0002-r2-accepted/revision.csv   the file as it arrived
import io
import ./history { Entry, History }

pub data Archive { top: Path }

pub fn Archive.history(self, batch: Str) -> History {
  names = io.list_names("{@top}/{batch}") catch io.Error { reason: :missing, .. } { [] }
  History.from_names(names)
}

pub fn Archive.contents(self, batch: Str, entry: Entry) -> List<u8> {
  io.read("{@top}/{batch}/{entry.folder_name()}/revision.csv")
}

// The entry is put together under a hidden name, and then one rename publishes its report and, if
// it's accepted, moves the baseline. So a crash leaves both done or neither.
pub fn Archive.add(self, batch: Str, entry: Entry, contents: [u8], report: Str) {
  draft: Path = "{@top}/.draft"
  io.remove_tree(draft)
  io.make_folders(draft)
  io.save("{draft}/revision.csv", contents)
  io.save("{draft}/report.txt", report)
  io.make_folders("{@top}/{batch}")
  io.rename_new(draft, "{@top}/{batch}/{entry.folder_name()}")
}
