// A model of the drop folder and the folder of reports. It's written from SPEC.md, README.md and
// NOTES.md, and remembers each batch's baseline, where the differ has to find it on the disk.
import codec
import sha256
import ./model { Edit, Key, Sheet, Slot }

pub type Batch = rent | tax

// These are in the order that they're handled if they land together.
pub table Revision | label: Str | number: Int {
  one              | "r1"       | 1
  padded_two       | "r02"      | 2
  two              | "r2"       | 2
  ten              | "r10"      | 10
}

pub type Flaw = repeats(Key, Slot) | not_utf8 | cut_off | zeroed(Slot)

// `problem` is the reason that the file has to be rejected for even if it's late, if there is one.
data Upload { contents: List<u8>, sheet: Sheet, problem: Text? }

fn Upload.new(take sheet: Sheet, flaw: Flaw?) -> Upload {
  match flaw {
    none => Upload { contents: sheet.file().into_bytes(), sheet, problem: none }
    some(:cut_off) => Upload {
      contents: concat([sheet.file().trim_suffix("\n")]),
      sheet,
      problem: none,
    }
    some(:zeroed(slot)) => Upload {
      contents: concat([sheet.file(), sheet.row(:longer, slot).replace("P10", "P\0\0")]),
      sheet,
      problem: none,
    }
    some(:not_utf8) => Upload {
      contents: concat([sheet.file(), [0xff]]),
      sheet,
      problem: "the file isn't UTF-8 text",
    }
    some(:repeats(key, again)) => {
      first = sheet.slots[Int(key)] else again
      sheet.slots[Int(key)] = first
      file = sheet.file()
      (above, _) = file.cut_text("\n{sheet.row(key, first)}")
      lines = "{above.count("\n") + 2}, {file.count("\n") + 1}"
      Upload {
        contents: concat([file, sheet.row(key, again)]),
        sheet,
        problem: "key {key.shown_in(first)} is repeated, on lines {lines}",
      }
    }
  }
}

data Accepted { number: Int, folder: Text, sheet: Sheet }

data BatchState {
  latest_sheet: Sheet,
  dropped: Map<Revision, Upload> = Map(),
  handled: Map<Revision, List<u8>> = Map(),
  baseline: Accepted? = none,
  reports: Int = 0,
}

// `saved` has every file that the differ should have saved, by its path. `edited` has the copies
// that someone has changed since, and `renamed` the path that someone has given a folder.
pub type Folders {
  batches: [BatchState; 2],
  pub readonly saved: Map<Text, List<u8>> = Map(),
  pub readonly edited: Map<Text, List<u8>> = Map(),
  pub readonly renamed: Map<Text, Text> = Map(),
}

// Each unit starts from this sheet.
pub fn Folders.new(first: Sheet) -> Folders {
  Folders { batches: [BatchState { latest_sheet: first }, BatchState { latest_sheet: first }] }
}

// Corrects the sheet that the unit last sent, drops it, and returns the file.
pub fn Folders.drop(
  edit self,
  batch: Batch,
  revision: Revision,
  edits: [Edit],
  flaw: Flaw?,
) -> List<u8> {
  edit state = @batches[Int(batch)]
  for change in edits { state.latest_sheet.apply(change) }
  state.dropped[revision] = Upload.new(state.latest_sheet, flaw)
  state.dropped[revision].contents
}

pub fn Folders.dropped(self, batch: Batch, revision: Revision) -> List<u8>? {
  @batches[Int(batch)].dropped.get(revision)?.contents
}

pub fn Folders.withdraw(edit self, batch: Batch, revision: Revision) {
  @batches[Int(batch)].dropped.swap_remove(revision)
}

pub type Damage = emptied | saved_with_crlf | blank_row_added | byte_changed(at: u16, to: u8)

// Picks one of the batch's saved copies, counting back from the newest.
fn Folders.pick_copy(self, batch: Batch, back: u8) -> Text? {
  copies = @saved.keys().filter(path => path.starts_with("out/{batch}/") and path.ends_with(".csv"))
  if copies.is_empty() { none } else { copies[copies.size - 1 - Int(back) % copies.size] }
}

pub fn Folders.edit_copy(edit self, batch: Batch, back: u8, damage: Damage) {
  path = @pick_copy(batch, back) else return
  var contents = @saved[path]
  match damage {
    :emptied => contents.clear()
    :saved_with_crlf => contents = contents.replace("\n", "\r\n")
    :blank_row_added => contents.push('\n')
    :byte_changed(at, to) => contents[Int(at) % contents.size] = to
  }

  if contents != @saved[path] { @edited[path] = contents }
}

pub type Mark = suffixed | prefixed | hidden | shouted | unpadded | numbered

// Returns the folder's path, and the one that it's renamed to.
pub fn Folders.rename(edit self, batch: Batch, back: u8, mark: Mark) -> (Text, Text)? {
  folder: Text = (try @pick_copy(batch, back)).trim_suffix("/revision.csv")
  if @renamed.has(folder) { return none }
  name = folder.trim_prefix("out/{batch}/")
  @renamed[folder] = "out/{batch}/" + match mark {
    :suffixed => "{name} paid"
    :prefixed => "überwiesen-{name}"
    :hidden => ".{name}"
    :shouted => name.upper_ascii()
    :unpadded => name.trim_prefix("0")
    :numbered => name.first_bytes(4)
  }

  (folder, @renamed[folder])
}

// Where a file that was saved at this path is now.
pub fn Folders.place_of(self, path: Str) -> Text {
  (folder, file) = path.cut_last('/')
  "{@renamed.get(folder) else folder}/{file else ""}"
}

pub fn Folders.restore(edit self) {
  @edited.clear()
  @renamed.clear()
}

// Reports on each dropped file that has changed since it was last handled, unless its batch's
// baseline has been edited or one of its folders has been renamed.
pub fn Folders.catch_up(edit self) {
  for batch in Batch.all {
    if @renamed.any((folder, _) => folder.starts_with("out/{batch}/")) { continue }
    edit state = @batches[Int(batch)]
    if state.baseline is some(last) and @edited.has("out/{batch}/{last.folder}/revision.csv") {
      continue
    }

    for revision in Revision.all {
      upload = copy state.dropped.get(revision) else continue
      if state.handled.get(revision) == upload.contents { continue }
      (folder, report) = state.handle(batch, revision, upload)
      @saved["out/{batch}/{folder}/report.txt"] = copy report.bytes
      @saved["out/{batch}/{folder}/revision.csv"] = upload.contents
      @saved["out/{batch}/{folder}/revision.sha256"] =
        concat([codec.hex(sha256.sha256(upload.contents)), "  revision.csv\n"])
    }
  }
}

// Returns the name of the revision's folder, and its report.
fn BatchState.handle(edit self, batch: Batch, revision: Revision, upload: Upload) -> (Text, Text) {
  @handled[revision] = upload.contents
  @reports += 1
  var problem = upload.problem, described = "none, as no earlier revision was accepted"
  if @baseline is some(last) {
    described = "revision {last.number} ({last.folder})"
    if problem is none and revision.number < last.number {
      problem = "the later revision {last.number} has already been accepted"
    }
  }

  if problem is none and upload.contents.cut(0) is (above, some(_)) {
    line = above.count(byte => byte == '\n') + 1
    problem = "line {line} has a zero byte, so the file may be damaged"
  }

  if problem is none and not upload.contents.ends_with("\n") {
    problem = "the file doesn't end with a line break, so it may be cut off"
  }

  outcome = if problem is none { "accepted" } else { "rejected" }
  folder = "{@reports.zero_pad(4)}-{revision.label}-{outcome}"
  title = "Batch {batch}, revision {revision.number}: {outcome}"
  if problem is some(reason) {
    return (folder, "{title}\nThe baseline stays: {described}\n\nProblems:\n  {reason}\n")
  }

  changes = model.comparison(@baseline?.sheet else Sheet.empty(), upload.sheet)
  @baseline = Accepted { number: revision.number, folder, sheet: upload.sheet }
  (folder, "{title}\nCompared with: {described}\n\n{changes}")
}
