// Helpers for tests that are `with intake`, which hand revisions straight to the intake, with no
// watcher. The reports that they read are those of the batch named rent.
import io
import ./archive { Archive }
import ./intake
import ./revision { FileName }

// Has the differ handle this file at once.
pub fn send_file(file: Str, contents: Str) {
  name = FileName.parse(file) else panic("the test's name is valid")
  intake.handle(Archive { top: "out" }, name, contents)
}

pub fn send(file: Str, rows: Str) { send_file(file, "key,amount\n{rows}") }

pub fn send_with_currencies(file: Str, rows: Str) { send_file(file, "key,amount,currency\n{rows}") }

pub fn entries() -> Text { io.list_names("out/rent").join(" ") }

pub fn report_in(folder: Str) -> Text { io.read_text("out/rent/{folder}/report.txt") }

// Returns the problems that a rejected revision's report lists.
pub fn problems_in(folder: Str) -> List<Text> {
  report_in(folder).lines()[4..].map(line => line.trim())
}

// Returns an accepted revision's report, below its first two lines and the blank one.
pub fn comparison_in(folder: Str) -> Text { report_in(folder).lines()[3..].join("\n") }

pub const cut_off = "the file doesn't end with a line break, so it may be cut off"

// Saves an entry as the first version of the differ did.
pub fn plant_old_entry(folder: Str, contents: Str) {
  io.make_folders("out/rent/{folder}")
  io.save("out/rent/{folder}/revision.csv", contents)
  io.save("out/rent/{folder}/report.txt", "")
}
