// The event loop, which watches the drop folder and hands on each revision once it has landed.
import file_watch { TreeWatch }
import io
import logging
import system
import tasks
import unix
import ./anchor { Anchor, Lost }
import ./archive { Archive }
import ./arrivals { Arrivals, State }
import ./intake
import ./revision { FileName }
import ./uploads { Uploads }

// Long enough to collect the changes that are already queued. A limit of zero wouldn't look.
const glance = 1ms

// Linux doesn't report that a path has come to lead to another folder, so that has to be looked
// for.
const folder_check_interval = 1m

// The drop folder is kept as a path, because its removal would go unnoticed while it's open.
type Watcher {
  drop: Path,
  reports: Archive,
  anchors: [Anchor; 2],
  next_folder_check: MonotonicTime,
  watch: TreeWatch,
  arrivals: Arrivals,
  uploads: Uploads,
  seen: Map<FileName, io.Stat> = Map(),  // each file as it was when its wait began
  last_stray: (Text, MonotonicTime)? = none,
}

// Runs until the program is stopped, and fails if either folder is lost or the watch fails.
pub fn run(drop: Path, reports: Archive, settle: Duration) {
  // The watch starts before the listing, so that no file can land unseen between the two.
  var watcher = Watcher {
    drop,
    reports,
    anchors: [Anchor.new(drop, :drop), Anchor.new(reports.top, :reports)],
    next_folder_check: Clock.monotonic() + folder_check_interval,
    watch: file_watch.watch_tree(drop, []),
    arrivals: Arrivals.new(settle),
    uploads: Uploads.new(drop),
  }

  watcher.note_every_file()
  logging.info("watching", [("folder", "{drop.display()}")])

  while not tasks.is_canceled() {
    watcher.wait_for_changes(watcher.time_to_next_turn())
    watcher.check_folders_if_due()
    for (name, state) in watcher.arrivals.take_due(Clock.monotonic()) {
      watcher.take_turn(name, state)
    }
  }
}

fn Watcher.time_to_next_turn(self) -> Duration {
  due = min(@arrivals.next_due() else @next_folder_check, @next_folder_check)
  max(due - Clock.monotonic(), glance)
}

fn Watcher.check_folders(self) {
  for folder in @anchors { folder.check() }
}

fn Watcher.check_folders_if_due(edit self) {
  now = Clock.monotonic()
  if now < @next_folder_check { return }
  @next_folder_check = now + folder_check_interval
  @check_folders() catch io.Error(e) {
    logging.error("can't look at a folder", [("reason", "{e}")])
  }
}

fn Watcher.wait_for_changes(edit self, limit: Duration) {
  changes = tasks.limit_waits(limit, () => @watch.next()) else return
  @uploads.note(changes)
  for change in changes { @note_change(change) }
}

fn Watcher.note_change(edit self, change: unix.Change) {
  file = system.decode_file_name(change.name)
  if change.kind is :watch_ended { fail Lost.drop }
  if change.kind is :events_lost { return @note_every_file() }

  // A file that's linked into the folder is only reported as created.
  now = Clock.monotonic()
  name = FileName.parse(file) else {
    if change.kind is :created | :closed_after_write | :moved_here { @note_stray(file, now) }
    return
  }

  match change.kind {
    :written | :closed_after_write | :moved_here | :created => @start_wait(name, now)
    // The file may have become readable.
    :metadata_changed => if not @arrivals.has(name) { @start_wait(name, now) }
    // When two files are swapped in one step, this comes last, though the name has a new file.
    :moved_away => @start_wait(name, now)
    :removed => {
      @arrivals.forget(name)
      @seen.swap_remove(name)
    }
    :unreadable | :watch_ended | :events_lost => {}
  }
}

// A file that's closed soon after it was created needs only one warning.
fn Watcher.note_stray(edit self, file: Str, now: MonotonicTime) {
  if @last_stray is some((last, warned_at)) and last == file and now - warned_at < 1s { return }
  @last_stray = (copy file, now)
  warn_of_stray(file)
}

fn Watcher.note_every_file(edit self) {
  @seen.clear()
  now = Clock.monotonic()
  for file in io.list_names(@drop) {
    if FileName.parse(file) is some(name) { @start_wait(name, now) } else { warn_of_stray(file) }
  }
}

fn Watcher.stat(self, name: FileName) -> io.Stat? { io.stat_no_follow("{@drop}/{name.spelled()}") }

fn Watcher.start_wait(edit self, name: FileName, now: MonotonicTime) {
  // A file that can't be looked at now counts as changed when its turn comes.
  stat = @stat(name) catch _ { none }
  if stat is some(found) { @seen[name] = found } else { @seen.swap_remove(name) }
  @arrivals.put(name, :landed, now)
}

// Unless a folder is lost, a failure here belongs to one file or one batch, so the others go on.
fn Watcher.take_turn(edit self, name: FileName, state: State) {
  // The turns before this one took time, in which the file may have started to change again.
  @wait_for_changes(glance)
  if @arrivals.has(name) or @arrivals.hold_for_earlier(name, state) { return }

  // In a task of its own, a file that's too large for memory doesn't end the program.
  turn = tasks.isolated(() => @handle(name)) catch e {
    if e is Lost(folder) { fail folder }
    logging.error("failed, and will try again", [("file", "{name.spelled()}"), ("reason", "{e}")])
    return @arrivals.put(name, :failed, Clock.monotonic())
  }

  match turn {
    :done => {}
    :still_open => {
      logging.warn("waiting for the sender to close the file", [("file", "{name.spelled()}")])
      @arrivals.put(name, :stalled, Clock.monotonic())
    }
    :changed => @start_wait(name, Clock.monotonic())
  }
}

type Turn = done | still_open | changed

fn Watcher.handle(self, name: FileName) -> Turn {
  // A revision is only ever judged by what was read from its own file.
  claim before intake.handle(_, handled, contents) {
    handled == name and any io.Folder.read(_, file) returned found {
      file == name.spelled() and found == contents
    }
  }

  file = name.spelled()
  folder = io.Folder.open_to_read(@drop)

  // Linux only says whether a file is open to its owner or to root. Others have to go by the watch.
  if folder.is_open_for_writing(file) else @uploads.may_be_open(file) { return :still_open }

  // Reading through a Folder refuses links and pipes, which a sender could plant.
  contents = folder.read(file) catch e {
    if e.reason is :missing { return :done }
    if e.reason is not :link | :is_folder | :not_file | :denied { fail e }
    warn_of_ignored(file, "{e.reason}")
    return :done
  }

  // A new upload may have begun that the watch has yet to report, and this may be only its start.
  is_unchanged = @stat(name) is some(stat) and @seen.get(name) == stat
  if not is_unchanged { return :changed }

  // A sender may have created the file, and have yet to write to it.
  if contents.is_empty() {
    warn_of_ignored(file, "it's empty")
    return :done
  }

  // In a new folder of reports, every batch would seem to have no baseline.
  @check_folders()
  intake.handle(@reports, name, contents)
  :done
}

// A hidden name is how a sender says that a file isn't ready, so that needs no warning.
fn warn_of_stray(file: Str) {
  if not file.starts_with(".") { warn_of_ignored(file, "its name isn't BATCH.rN.csv") }
}

fn warn_of_ignored(file: Str, reason: Str) {
  logging.warn("ignored", [("file", "{file}"), ("reason", "{reason}")])
}
