// Which files in the drop folder may still be open. Linux only tells that to root and to a file's
// owner, so others have to go by the watch. A file counts as open from a write until the next
// close, under whatever name.
//
// The watch doesn't report opens, or who did what. So `touch` looks just like a sender's last step,
// and `touch -c -m` like a write. Only the file itself tells them apart, and until it has been
// looked at, it counts as open.
import file_details
import io
import system { FileTime }
import unix { Metadata }

type Stage =
  | closed
  | open
  | maybe_closed    // the close came straight after a change to its times or its mode
  | maybe_reopened  // a write was reported after the close

// `closed_size` is its size when it was last closed, if that was seen.
data Upload { stage: Stage = :closed, has_new_metadata: Bool = false, closed_size: Int? = none }

fn Upload.after(self, change: unix.ChangeKind) -> Upload {
  match change {
    :created => Upload { closed_size: 0 }  // No close follows if it's a link.
    :written if @stage is :open => Upload { stage: :open }
    :written => Upload { stage: :maybe_reopened, closed_size: @closed_size }
    :metadata_changed => Upload { ..self, has_new_metadata: true }
    :closed_after_write if @stage != :closed and @has_new_metadata => Upload {
      stage: :maybe_closed,
    }
    else => Upload {}
  }
}

// `files` is by path below the drop folder, since any file there may be renamed into place.
pub type Uploads { drop: Path, files: Map<Text, Upload> = Map(), last_move: (Int, Upload)? = none }

pub fn Uploads.new(drop: Path) -> Uploads { Uploads { drop } }

pub fn Uploads.may_be_open(self, file: Str) -> Bool {
  @files.get(file) is some(upload) and upload.stage != :closed
}

// The files are looked at last, when they have their latest names.
pub fn Uploads.note(edit self, changes: [unix.Change]) {
  for change in changes { @follow(change) }
  for change in changes {
    @look_at(system.decode_file_name(change.name)) catch _ {}  // Any doubt about the file remains.
  }
}

fn Uploads.follow(edit self, change: unix.Change) {
  file = system.decode_file_name(change.name)
  match change.kind {
    // A close may be among the changes that were missed, and its file mustn't wait forever.
    :events_lost => @files.clear()
    :removed | :moved_away if change.is_folder =>
      @files.retain((path, _) => not path.starts_with("{file}/"))
    _ if change.is_folder => {}
    :removed => { @files.swap_remove(file) }
    :moved_away => @last_move = (change.move_id, @files.swap_remove(file) else Upload {})
    :moved_here if @last_move is some((id, moved)) and id == change.move_id => @files[file] = moved
    :moved_here | :created | :written | :metadata_changed | :closed_after_write =>
      @files[file] = (@files.get(file) else Upload {}).after(change.kind)
    :unreadable | :watch_ended => {}
  }
}

fn Uploads.look_at(edit self, file: Str) {
  edit upload = @files.get(file) else return
  if upload.stage is :open or (upload.stage is :closed and upload.closed_size is not none) {
    return
  }

  folder = io.Folder.open_to_read(@drop)
  found = file_details.metadata_in(folder, file) else return
  is_open = match upload.stage {
    :closed => false
    :open => true
    :maybe_closed => may_be_touched(found, creation_time(folder, file))
    // A file that's trimmed by its name can't be told from one that's being sent again.
    :maybe_reopened => (upload.closed_size is some(size) and size != found.size)
      or not is_redated(found, creation_time(folder, file))
  }

  upload = if is_open {
    Upload { stage: :open, has_new_metadata: upload.has_new_metadata }
  } else {
    Upload { closed_size: found.size }
  }
}

// Not every disk records it, and a file that can't be read doesn't give it.
fn creation_time(folder: io.Folder, file: Str) -> FileTime? {
  opened = folder.open(file) catch _ { return none }
  :ok(identity) = unix.FileInfo.id_of(opened.handle) else return none
  FileTime.from_nanos(try identity.created)
}

// A write gives a file the present date. A rename or a new mode then moves `changed` on, and may do
// so before the differ gets to look.
const slack = 2s

// Whether the file's date can only have been set on purpose, as `cp -p` does.
fn is_redated(file: Metadata, created: FileTime?) -> Bool {
  (created is some(time) and file.modified < time)
    or (file.changed.moment() - file.modified.moment()).abs() > slack
}

// `touch` gives `accessed` the present time too, which a write doesn't. But all of a file's times
// start out the same, and a small one is written before the disk's clock ticks.
fn may_be_touched(file: Metadata, created: FileTime?) -> Bool {
  not is_redated(file, created) and file.accessed >= file.modified and file.modified != created
}
