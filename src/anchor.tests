// The differ stops when the drop folder or the folder of reports is lost.
import file_details
import io
import server/scenarios { start_command, wait, write_file }
import ./main
import ./scene_helpers { drop_rows, on_machine, saved_reports, start_differ, with_drop_folder }

type Upheaval = removed | moved | replaced | parent_replaced | link_repointed

// Each folder is reached as top/link, which is a link to top/real.
fn upheave(top: Path, how: Upheaval) {
  match how {
    :removed => io.remove_tree("{top}/real")
    :moved | :replaced => io.rename("{top}/real", "{top}/old")
    :parent_replaced => io.rename(top, "old")
    :link_repointed => io.remove("{top}/link")
  }

  if how is :replaced | :parent_replaced { io.make_folders("{top}/real") }
  if how is :parent_replaced { file_details.make_symlink("real", "{top}/link") }
  if how is :link_repointed {
    io.make_folders("{top}/new")
    file_details.make_symlink("new", "{top}/link")
  }
}

test "it stops if its reports are moved away, and doesn't start a batch afresh" with scenarios {
  with_drop_folder(() => {
    differ = start_differ()
    drop_rows("rent.r1.csv", "A,1\n")
    wait(3s)
    on_machine(() => io.rename("out", "old"))
    drop_rows("rent.r2.csv", "A,3\n")
    wait(3s)
    expect saved_reports().is_empty() and differ.exit_code() == 1
    expect differ.stderr().ends_with("batchdiff: the folder of reports was removed or moved\n")
  })
}

test "it stops if the drop folder's path comes to lead to another folder" with scenarios {
  scenarios.run(main.main, autostart: false, files: [("share/drop/.keep", "")], () => {
    differ = start_command("share/drop out")
    wait(1s)
    on_machine(() => io.rename("share", "old"))
    write_file("share/drop/rent.r1.csv", "key,amount\nA,1\n")
    expect differ.wait_for_exit(1m) == 1
    expect differ.stderr().ends_with("batchdiff: the drop folder was removed or moved\n")
  })
}

test "whatever becomes of either folder, it stops before it misses or misreports" with scenarios {
  (top, how) = (each("in", "out"), each(Upheaval.all))
  scenarios.run(main.main, autostart: false, () => {
    on_machine(
      () => for each_top in ["in", "out"] {
        io.make_folders("./{each_top}/real")
        file_details.make_symlink("real", "./{each_top}/link")
      }
    )

    differ = start_command("in/link out/link")
    write_file("in/real/rent.r1.csv", "key,amount\nA,1\n")
    wait(5s)
    if each(false, true) { write_file("in/real/rent.r2.csv", "key,amount\nA,3\n") }
    on_machine(() => upheave("./{top}", how))
    expect differ.wait_for_exit(1m) == 1
    expect differ.stderr().count("info: accepted") == 1
    expect differ.stderr().ends_with(" was removed or moved\n")
  })
}
