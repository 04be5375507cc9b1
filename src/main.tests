// The command line, and what keeps the differ from starting.
import io
import server/scenarios { CommandResult, run_command }
import ./scene_helpers { on_machine, start_differ, with_drop_folder }

test "it refuses to start where it can't work" with scenarios {
  with_drop_folder(() => {
    nested = "batchdiff: neither DROP nor REPORTS may be inside the other\n"
    expect run_command("drop drop/out") == CommandResult { exit_code: 1, stderr: nested }
    expect run_command("drop .") == CommandResult { exit_code: 1, stderr: nested }
    expect run_command("nowhere out")
      == CommandResult { exit_code: 1, stderr: "batchdiff: \"nowhere\": no such file or folder\n" }
    expect run_command("drop").exit_code == 2

    _ = start_differ()
    expect run_command("drop out")
      == CommandResult { exit_code: 1, stderr: "batchdiff: another batchdiff is using REPORTS\n" }
  })
}

test "a settle time that's negative or isn't a time is refused before anything is made"
    with scenarios {
  settle = each("-1s", "soon")
  with_drop_folder(() => {
    expect run_command("drop out --settle {settle}") == CommandResult {
      exit_code: 2,
      stderr: "batchdiff: --settle has to be a length of time, such as 250ms, 30s or 1h30m (see --help)\n",
    }

    expect not on_machine(() => io.exists("out"))
  })
}
