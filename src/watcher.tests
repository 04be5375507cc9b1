// These tests script what the system reports, for cases that a scene can't cause.
import file_details
import system { Disks, FakeLog }
import unix { FakeWatch }
import ./watch_helpers { accepted_after, disk_with_folders, while_watching }

with Fs, Disk, Disks, FileInfo, FileControl = disk_with_folders(),
  Watch = FakeWatch.new(),
  Log = FakeLog.new()

// The watch isn't told of this.
fn plant(file: Str) { Fs.files["drop/{file}"] = copy "key,amount\nA,1\n".bytes }

fn set_mode(file: Str, mode: Int) {
  file_details.chmod("drop/{file}", mode) catch e { panic("chmod failed: {e}") }
}

test "when changes were missed, the whole folder is looked at again" {
  while_watching(() => {
    plant("rent.r1.csv")
    expect accepted_after(10s) == 0
    Watch.emit(-1, :events_lost, false, 0, "")
    expect accepted_after(10s) == 1
  })
}

test "another user's file isn't read until its close is reported" {
  while_watching(() => {
    plant("rent.r1.csv")
    FileInfo.has_writer_in.answer_next(:unknown)
    Watch.after(0s, :written, "drop/rent.r1.csv")
    expect accepted_after(30s) == 0
    Watch.after(0s, :closed_after_write, "drop/rent.r1.csv")
    expect accepted_after(10s) == 1
  })
}

test "a write is noticed even if it's behind a long queue of other changes" {
  while_watching(() => {
    plant("rent.r1.csv")
    FileInfo.has_writer_in.answer_next(:unknown)
    Watch.after(0s, :closed_after_write, "drop/rent.r1.csv")
    _ = tasks.sleep(1s)
    Fs.files["drop/rent.r1.csv"] = copy "key,amount\nA,1\nB,2\n".bytes

    // Linux gives its queue a part at a time. These parts come once the file's wait is over.
    some(:ok(id)) = Watch.add.calls[0].result else panic("the drop folder is watched")
    for file in [".a", ".b", ".c", ".d", "rent.r1.csv"] {
      Watch.read.answer_next(:ok([unix.Change { id, kind: :written, name: copy file.bytes }]))
    }

    expect accepted_after(1500ms) == 0
    Watch.after(0s, :closed_after_write, "drop/rent.r1.csv")
    expect accepted_after(10s) == 1
  })
}

test "a file that can't be read is picked up when its mode is mended" {
  while_watching(() => {
    plant("rent.r1.csv")
    set_mode("rent.r1.csv", 0)
    expect accepted_after(10s) == 0
    expect Log.lines.last() == `warn: ignored file="rent.r1.csv" reason="access is denied"`
    set_mode("rent.r1.csv", 0o644)
    expect accepted_after(10s) == 1
  })
}

test "a file that's swapped into place is reported" {
  while_watching(() => {
    // This is how Linux reports that a file has traded names with another, in one step.
    plant("rent.r1.csv")
    Watch.after(0s, :moved_here, "drop/rent.r1.csv")
    Watch.after(1ms, :moved_away, "drop/rent.r1.csv")
    expect accepted_after(10s) == 1
  })
}

test "a file that's gone before its turn gets no report, and later ones go ahead" {
  how = each(unix.ChangeKind.removed, :moved_away)
  while_watching(() => {
    Watch.after(0s, :written, "drop/rent.r1.csv")
    Watch.after(1s, how, "drop/rent.r1.csv")
    plant("rent.r2.csv")
    Watch.after(0s, :closed_after_write, "drop/rent.r2.csv")
    expect accepted_after(5s) == 1
    expect Log.lines.size == 2 and Log.lines[1].contains(`report="0001-r2-accepted"`)
  })
}
