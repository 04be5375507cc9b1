// The revisions of one batch that have been handled. Each has a folder, named as in
// 0002-r2-accepted. Those names are the only record of which revision is the baseline, so the
// baseline can't disagree with the reports.
import ./revision { FileName, Revision }

pub type Outcome = accepted | rejected

// `position` counts from 1, in the order that the revisions were handled.
pub data Entry { position: Size, revision: Revision, outcome: Outcome }

pub fn Entry.folder_name(self) -> Text {
  "{@position.zero_pad(4)}-{@revision.label}-{@outcome.name}"
}

// Whatever a revision's file is called, its folder's name fits in the 255 bytes that Linux allows.
claim every name: FileName, position: Size, outcome: Outcome {
  Entry { position, revision: name.revision, outcome }.folder_name().size <= 255
}

pub fn Entry.parse(name: Str) -> Entry? {
  [position, label, outcome] = name.split('-').list() else return none
  entry = Entry {
    position: try Size.of(try position.parse_digits(10)),
    revision: try Revision.parse(label),
    outcome: try Outcome.from_name(outcome),
  }

  if entry.folder_name() == name { entry } else { none }
}

// A folder was removed or copied, so the baseline isn't known.
pub data Broken { position: Size }

Broken is Shown {
  fn text(self) -> LogLine {
    "the batch's reports are out of sequence at number {@position}"
  }
}

pub type History { pub readonly entries: List<Entry> }
  // The entries are in the order that they were handled, with none missing.
  claim every index, entry in @entries { entry.position == index + 1 }

pub fn History.new(found: [Entry]) -> History {
  // No recorded revision is overlooked or made up.
  claim if succeeds { is_permutation(result.entries, found) }

  entries = found.sorted_by(entry => entry.position)
  for index, entry in entries {
    if entry.position != index + 1 { fail Broken { position: index + 1 } }
  }

  History { entries }
}

pub fn History.baseline(self) -> Entry? {
  // The baseline is the last accepted revision, however many were rejected after it.
  claim (result is none) == every entry in @entries { entry.outcome == :rejected }
  claim if result is some(baseline) {
    baseline.outcome == :accepted and any index in 0..@entries.size {
      @entries[index] == baseline
        and every later in @entries[index + 1..] { later.outcome == :rejected }
    }
  }

  @entries.last_where(entry => entry.outcome == :accepted)
}

// Returns the latest time that this revision was handled.
pub fn History.latest(self, wanted: Revision) -> Entry? {
  claim (result is none) == every entry in @entries { entry.revision != wanted }
  claim if result is some(found) {
    found.revision == wanted
      and @entries.has(found)
      and every entry in @entries { entry.revision != wanted or entry.position <= found.position }
  }

  @entries.last_where(entry => entry.revision == wanted)
}

pub fn History.next_entry(self, take handled: Revision, outcome: Outcome) -> Entry {
  claim result.position == @entries.size + 1
  claim result.revision == old handled and result.outcome == outcome

  Entry { position: @entries.size + 1, revision: handled, outcome }
}
