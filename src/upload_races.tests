// An upload that begins just as the differ reads its file is never judged in part.
import file_details
import io
import sim
import server/scenarios { main_host, read_file, remove_file, wait, write_file }
import ./scene_helpers {
  at_operation, drop_rows, on_machine, saved_reports, start_differ, total_in, with_drop_folder,
}

type Mishap = mode_changes | disk_fails | abandoned_at_once | abandoned_later

// Starts to write over the file, and stops in the middle of an amount with the file still open.
fn send_half() -> io.File {
  on_machine(() => {
    upload = io.open_to_write("drop/rent.r1.csv", durable: false)
    upload.resize(0)
    upload.add("key,amount\nA,1\nB,2")
    upload
  })
}

fn send_rest(take upload: io.File) { on_machine(() => upload.add("500\n")) }

// Linux won't tell the differ whether such a file is open.
fn give_to_another_user() {
  on_machine(() => file_details.chown("drop/rent.r1.csv", 2000, none))
  main_host().edit_disk(disk => { disk.user = 1000 })
}

fn saved_copies() -> List<Text> {
  saved_reports().filter_map(path => read_file(path.replace("report.txt", "revision.csv")))
}

test "a file that's sent again just as it's read isn't judged by its first half" with scenarios {
  with_drop_folder(() => {
    _ = start_differ()
    drop_rows("rent.r1.csv", "A,1\n")
    wait(1s)
    (_, upload) = sim.pause_at_file_operation(each(1..=4), 1m, () => wait(5s), _ => send_half())
    send_rest(upload else panic("the differ reads the file"))
    wait(5s)
    expect total_in("rent/0001-r1-accepted") == "Total: 0.00 -> 2501.00 (+2501.00)"
  })
}

test "whenever a unit writes, only a file that it has finished is judged" with scenarios {
  (first, second) = ("key,amount\nA,1\n", "key,amount\nA,1\nB,2500\n")
  mishap = each(Mishap.all)
  with_drop_folder(() => {
    _ = start_differ()
    drop_rows("rent.r1.csv", "A,1\n")
    if each(false, true) { give_to_another_user() }
    wait(1s)
    upload = at_operation(each(1..=8), () => {
      write_file("drop/fees.r1.csv", "")  // Its turn comes first, which gives the mishap time.
      half = send_half()
      if mishap is :abandoned_at_once { remove_file("drop/rent.r1.csv") }
      half
    })

    at_operation(each(1..=20), () => match mishap {
      :mode_changes => on_machine(() => file_details.chmod("drop/rent.r1.csv", 0o664))
      :disk_fails => main_host().edit_disk(disk => { disk.failing_calls = [0] })
      :abandoned_at_once => {}
      :abandoned_later => remove_file("drop/rent.r1.csv")
    })

    wait(3m)
    send_rest(upload)
    wait(5s)
    expect saved_copies().all(saved => saved == first or saved == second)
    expect (saved_copies().last() == second) == (mishap is :mode_changes | :disk_fails)
  })
}
