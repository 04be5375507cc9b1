// Which files in the drop folder may still be open. Linux only tells that to root and to a file's
// owner, so others have to go by the watch. A file counts as open from a write until the next
// close, under whatever name. There are two exceptions: a plain `touch` isn't a close, and setting
// the date back isn't a write.
//
// The watch doesn't report opens, or who did what. So `touch` looks just like a sender's last step,
// and `touch -c -m` like a write. Only the file itself tells them apart, and until it has been
// looked at, it counts as open.
import file_details
import io
import system { FileTime }
import unix { Metadata }

type Stage =
  | unwritten  // newly created, which isn't yet open, since no close follows a link
  | open
  | closed(size: Int)
  | unchecked(Event)  // the file has yet to be looked at since this happened

type Event =
  | arrival  // it was moved in, or was there before the watch, and is taken to be closed
  | close
  | close_or_touch  // a close that came straight after a change to its times or its mode
  | write_or_new_date(size_before: Int?)

fn Stage.may_be_open(self) -> Bool {
  match self {
    :open | :unchecked(:close_or_touch | :write_or_new_date(_)) => true
    :unwritten | :closed(_) | :unchecked(:arrival | :close) => false
  }
}

// `has_new_metadata` says whether its times or its mode have changed since its last write or close.
data Upload { stage: Stage, has_new_metadata: Bool = false }

fn Upload.arrived() -> Upload { Upload { stage: :unchecked(:arrival) } }

fn Upload.after_write(self) -> Upload {
  size_before: Int? = match @stage {
    :open => return Upload { stage: :open }
    :unwritten => 0
    :closed(size) => size
    :unchecked(:write_or_new_date(size)) => size
    :unchecked(:arrival | :close | :close_or_touch) => none
  }

  Upload { stage: :unchecked(:write_or_new_date(size_before)) }
}

fn Upload.after_close(self) -> Upload {
  may_be_touch = @stage.may_be_open() and @has_new_metadata
  Upload { stage: :unchecked(if may_be_touch { :close_or_touch } else { :close }) }
}

// Decides by the file as it is now. `created` is only called if it matters, as it opens the file.
fn Event.leaves_open(self, file: Metadata, created: fn() -> FileTime?) -> Bool {
  match self {
    :arrival | :close => false
    :close_or_touch => may_be_touched(file, created())
    // A file that's trimmed by its name can't be told from one that's being sent again.
    :write_or_new_date(some(size_before)) if size_before != file.size => true
    :write_or_new_date(_) => not is_redated(file, created())
  }
}

// A write gives a file the present date. A rename or a new mode then moves `changed` on, and may do
// so before the differ gets to look.
const slack = 2s

// Whether the file's date can only have been set on purpose, as `cp -p` does.
fn is_redated(file: Metadata, created: FileTime?) -> Bool {
  (created is some(time) and file.modified < time)
    or (file.changed.moment() - file.modified.moment()).abs() > slack
}

// `touch` gives `accessed` the present time too, which a write doesn't. But all of a file's times
// start out the same, and a small one is written before the disk's clock ticks.
fn may_be_touched(file: Metadata, created: FileTime?) -> Bool {
  not is_redated(file, created) and file.accessed >= file.modified and file.modified != created
}

// `files` is by path below the drop folder, since any file there may be renamed into place.
pub type Uploads { drop: Path, files: Map<Text, Upload> = Map(), last_move: (Int, Upload)? = none }

pub fn Uploads.new(drop: Path) -> Uploads { Uploads { drop } }

fn Uploads.get(self, file: Str) -> Upload { @files.get(file) else Upload.arrived() }

pub fn Uploads.may_be_open(self, file: Str) -> Bool { @get(file).stage.may_be_open() }

// The files are looked at last, when they have their latest names.
pub fn Uploads.note(edit self, changes: [unix.Change]) {
  for change in changes { @follow(change) }
  for change in changes {
    @look_at(system.decode_file_name(change.name)) catch _ {}  // Any doubt about the file remains.
  }
}

fn Uploads.follow(edit self, change: unix.Change) {
  file = system.decode_file_name(change.name)
  match change.kind {
    // A close may be among the changes that were missed, and its file mustn't wait forever.
    :events_lost => @files.clear()
    :removed | :moved_away if change.is_folder =>
      @files.retain((path, _) => not path.starts_with("{file}/"))
    _ if change.is_folder => {}
    :created => @files[file] = Upload { stage: :unwritten }
    :written => @files[file] = @get(file).after_write()
    :metadata_changed => @files[file] = Upload { ..@get(file), has_new_metadata: true }
    :closed_after_write => @files[file] = @get(file).after_close()
    :moved_away => @last_move = (change.move_id, @files.swap_remove(file) else Upload.arrived())
    :moved_here if @last_move is some((id, moved)) and id == change.move_id => @files[file] = moved
    :moved_here => @files[file] = Upload.arrived()
    :removed => { @files.swap_remove(file) }
    :unreadable | :watch_ended => {}
  }
}

fn Uploads.look_at(edit self, file: Str) {
  edit upload = @files.get(file) else return
  :unchecked(event) = upload.stage else return
  folder = io.Folder.open_to_read(@drop)
  found = file_details.metadata_in(folder, file) else return
  is_open = event.leaves_open(found, () => creation_time(folder, file))
  upload.stage = if is_open { :open } else { :closed(found.size) }
}

// Not every disk records it, and a file that can't be read doesn't give it.
fn creation_time(folder: io.Folder, file: Str) -> FileTime? {
  opened = folder.open(file) catch _ { return none }
  :ok(identity) = unix.FileInfo.id_of(opened.handle) else return none
  FileTime.from_nanos(try identity.created)
}
