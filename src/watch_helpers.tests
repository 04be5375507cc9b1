// Helpers for tests that run the watcher on a fake disk, and script what its watch reports.
import system { FakeDisk, FakeLog }
import tasks
import ./archive { Archive }
import ./watcher

with Log = FakeLog.new()

pub fn disk_with_folders() -> FakeDisk {
  var disk = FakeDisk.new()
  for folder in ["drop", "out"] { disk.files["{folder}/.keep"] = [] }
  disk
}

// Runs the watcher, and starts the scene once it has listed the drop folder.
pub fn while_watching(scene: concurrent fn()) {
  tasks.cancel_when(
    () => watcher.run("drop", Archive { top: "out" }, 2s) catch e {
      panic("the watcher failed: {e}")
    },
    () => {
      _ = tasks.sleep(1s)
      scene()
    },
  )
}

pub fn accepted_after(time: Duration) -> Int {
  _ = tasks.sleep(time)
  Log.lines.count(line => line.starts_with("info: accepted"))
}
