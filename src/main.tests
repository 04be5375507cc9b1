// The command line, and what keeps the differ from starting.
import server/scenarios { CommandResult, run_command }
import ./scene_helpers { start_differ, with_drop_folder }

test "it refuses to start where it can't work" with scenarios {
  with_drop_folder(() => {
    nested = "batchdiff: neither DROP nor REPORTS may be inside the other\n"
    expect run_command("drop drop/out") == CommandResult { exit_code: 1, stderr: nested }
    expect run_command("drop .") == CommandResult { exit_code: 1, stderr: nested }
    expect run_command("nowhere out")
      == CommandResult { exit_code: 1, stderr: "batchdiff: \"nowhere\": no such file or folder\n" }
    expect run_command("drop").exit_code == 2

    _ = start_differ()
    expect run_command("drop out")
      == CommandResult { exit_code: 1, stderr: "batchdiff: another batchdiff is using REPORTS\n" }
  })
}
