// Helpers for tests that are `with scenarios`, which run the real main on a simulated machine.
import io
import sim
import server/scenarios {
  HostProcess, main_host, power_loss, read_file, start_command, wait, write_file,
}
import ./main

pub fn with_drop_folder(scene: fn()) {
  scenarios.run(main.main, autostart: false, files: [("drop/.keep", "")], scene)
}

pub fn start_differ() -> HostProcess {
  differ = start_command("drop out")
  wait(1s)
  differ
}

pub type Stop = terminated | killed | power_cut

pub fn stop(differ: HostProcess, how: Stop) {
  match how {
    :terminated => differ.signal(:term)
    :killed => differ.signal(:kill)
    :power_cut => power_loss()
  }

  wait(100ms)
}

pub fn drop_rows(file: Str, rows: Str) { write_file("drop/{file}", "key,amount\n{rows}") }

// Does something as another program would, on the differ's machine.
pub fn on_machine<R>(work: fn() -> R fails io.Error) -> R {
  main_host().run_function(() => work() catch e { panic("the other program failed: {e}") })
}

pub fn rename(from: Str, to: Str) {
  on_machine(() => io.Folder.open_to_edit(".").rename(from, to))
}

// Does the work just before the differ's nth file operation in the next two seconds, or after them.
pub fn at_operation<R>(n: Int, work: concurrent fn() -> R) -> R {
  (_, done) = sim.pause_at_file_operation(n, 1m, () => wait(2s), _ => work())
  done else work()
}

// Returns the line with the total from an accepted revision's report.
pub fn total_in(folder: Str) -> Text? { (try read_file("out/{folder}/report.txt")).lines()[4] }

pub fn saved_reports() -> List<Text> {
  main_host()
    .edit_disk(disk => disk.files.keys())
    .filter(path => path.starts_with("out/rent/") and path.ends_with("/report.txt"))
    .sorted()
}
