// The folder of reports, which is all the state that the differ keeps.
//
//   BATCH/0002-r2-accepted/report.txt
//   BATCH/0002-r2-accepted/revision.csv      the file as it arrived
//   BATCH/0002-r2-accepted/revision.sha256   its checksum, which older entries don't have
import codec
import io
import sha256
import ./history { Entry, History }

pub data Archive { top: Path }

fn Archive.batch_folder(self, batch: Str) -> Path { "{@top}/{batch}" }

fn Archive.entry_folder(self, batch: Str, entry: Entry) -> Path {
  "{@top}/{batch}/{entry.folder_name()}"
}

fn Archive.draft_folder(self) -> Path { "{@top}/.draft" }

const copy_name = "revision.csv"

fn copy_in(folder: Path) -> Path { "{folder}/{copy_name}" }
fn report_in(folder: Path) -> Path { "{folder}/report.txt" }
fn checksum_in(folder: Path) -> Path { "{folder}/revision.sha256" }

// This is the form that `sha256sum -c` reads.
fn checksum_of(contents: [u8]) -> Text { "{codec.hex(sha256.sha256(contents))}  {copy_name}\n" }

// The folder may be an entry that was renamed, so the baseline isn't known.
pub data Misnamed { batch: Text, folder: Text }

Misnamed is Shown {
  fn text(self) -> LogLine {
    "batch {@batch} is held: its folder {@folder} has a revision.csv, but not a report's name"
  }
}

// A name in the batch's folder is an entry if it's one that the differ gives. Any other is ignored,
// so that people can keep their own files there, unless it's a folder that holds a copy.
pub fn Archive.history(self, batch: Str) -> History {
  claim before io.list_names(folder) { folder == @batch_folder(batch) }

  // Only a batch that has no folder starts afresh. No other failure may pass for that.
  claim if succeeds {
    (io.list_names failed io.Error { reason: :missing, .. } and result.entries.is_empty())
      or any io.list_names returned names {
        is_permutation(result.entries, names.filter_map(name => Entry.parse(name)))
      }
  }

  // No saved revision is overlooked: whatever else is there was found to hold no copy.
  claim if succeeds {
    io.list_names failed _ or any io.list_names returned names {
      every name in names {
        Entry.parse(name) is not none or Archive.holds_copy(batch: batch, name: name) returned false
      }
    }
  }

  names = io.list_names(@batch_folder(batch)) catch io.Error { reason: :missing, .. } { [] }
  var entries = List<Entry>()
  for done, name in names {
    invariant entries == names[..done].filter_map(each => Entry.parse(each))
    invariant every each in names[..done] {
      Entry.parse(each) is not none or Archive.holds_copy(batch: batch, name: each) returned false
    }

    if Entry.parse(name) is some(entry) {
      entries.push(entry)
    } else if @holds_copy(batch, name) {
      fail Misnamed { batch, folder: name }
    }
  }

  History.new(entries)
}

// This fails if the name has gone since it was listed, as its folder may have been renamed again.
fn Archive.holds_copy(self, batch: Str, name: Str) -> Bool {
  claim before io.Folder.open_to_read(folder) { folder == @batch_folder(batch) }
  claim before io.Folder.list_names(_, listed) { listed == name }
  claim if succeeds {
    (io.Folder.list_names failed io.Error { reason: :not_folder | :link, .. } and not result)
      or any io.Folder.list_names returned inside { result == inside.has("revision.csv") }
  }

  folder = io.Folder.open_to_read(@batch_folder(batch))
  inside = folder.list_names(name) catch io.Error { reason: :not_folder | :link, .. } { [] }
  inside.has(copy_name)
}

// Someone may have edited the copy, so ask `is_original` before relying on it.
pub fn Archive.contents(self, batch: Str, entry: Entry) -> List<u8> {
  claim if succeeds {
    any io.read(path, _) returned saved {
      path == copy_in(@entry_folder(batch, entry)) and saved == result
    }
  }

  io.read(copy_in(@entry_folder(batch, entry)))
}

// Whether these are the bytes of the file that the entry was made for. An entry with no checksum is
// from before they were kept, and its copy is taken as it stands.
pub fn Archive.is_original(self, batch: Str, entry: Entry, contents: [u8]) -> Bool {
  // The copy only decides if the checksum is missing. No other failure may pass for that.
  claim if succeeds {
    (any io.read(path, _) returned recorded {
      path == checksum_in(@entry_folder(batch, entry))
        and result == (recorded == checksum_of(contents).bytes)
    })
      or ((any io.read(path, _) failed io.Error { reason: :missing, .. } {
        path == checksum_in(@entry_folder(batch, entry))
      })
        and any io.read(path, _) returned saved {
          path == copy_in(@entry_folder(batch, entry)) and result == (saved == contents)
        })
  }

  folder = @entry_folder(batch, entry)
  recorded = io.read(checksum_in(folder)) catch io.Error { reason: :missing, .. } {
    return @contents(batch, entry) == contents
  }

  recorded == checksum_of(contents).bytes
}

// The entry is put together under a hidden name, and then one rename publishes its report and, if
// it's accepted, moves the baseline. So a crash leaves both done or neither.
pub fn Archive.add(self, batch: Str, entry: Entry, contents: [u8], report: Str) {
  claim if succeeds { io.rename_new returned _ }
  claim before io.rename_new(_, to, is_synced) { to == @entry_folder(batch, entry) and is_synced }

  // An entry isn't published until its copy, its checksum and its report are safely on the disk.
  claim before io.rename_new(from, _, _) {
    any io.save(path, saved, is_synced) returned _ {
      path == copy_in(from) and saved == contents and is_synced
    }
  }

  claim before io.rename_new(from, _, _) {
    any io.save(path, saved, is_synced) returned _ {
      path == checksum_in(from) and saved == checksum_of(contents).bytes and is_synced
    }
  }

  claim before io.rename_new(from, _, _) {
    any io.save(path, saved, is_synced) returned _ {
      path == report_in(from) and saved == report.bytes and is_synced
    }
  }

  // Nothing but the draft is removed or written to, and what's saved there isn't changed afterward.
  claim never uses files except [io.remove_tree, io.make_folders, io.save, io.rename_new]
  claim before io.remove_tree(path, _) { path == @draft_folder() and io.save never called }
  claim before io.make_folders(path, _) { path == @draft_folder() or path == @batch_folder(batch) }
  claim before io.save(path, saved, _) {
    (path == copy_in(@draft_folder()) and saved == contents)
      or (path == checksum_in(@draft_folder()) and saved == checksum_of(contents).bytes)
      or (path == report_in(@draft_folder()) and saved == report.bytes)
  }

  claim before io.rename_new(from, _, _) { from == @draft_folder() }

  draft = @draft_folder()
  io.remove_tree(draft)
  io.make_folders(draft)
  io.save(copy_in(draft), contents)
  io.save(checksum_in(draft), checksum_of(contents))
  io.save(report_in(draft), report)
  io.make_folders(@batch_folder(batch))
  io.rename_new(draft, @entry_folder(batch, entry))
}
