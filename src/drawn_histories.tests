// Runs whole histories through the real main, and compares every saved file with the model's.
import server/scenarios { main_host, power_loss, remove_file, set_disk_fault, wait, write_file }
import ./model { Edit, Key, Sheet, Slot }
import ./model_folders { Batch, Damage, Flaw, Folders, Mark, Revision }
import ./scene_helpers { Stop, rename, start_differ, stop, with_drop_folder }

type Edits = List<Edit> where it.size <= 3

type Action =
  | send(Batch, Revision, Edits)
  | send_flawed(Batch, Revision, Edits, Flaw)
  | send_again(Batch, Revision)
  | withdraw(Batch, Revision)

type Actions = List<Action> where it.size <= 3

// What the differ goes through while some files land.
type Upset = down(Stop) | stopped_before_settling(Stop) | disk_full

data CopyEdit { batch: Batch, back: u8, damage: Damage }
data Rename { batch: Batch, back: u8, mark: Mark }

// A copy is edited and a folder is renamed before the round's files land, and any are restored
// after them.
data Round {
  copy_edit: CopyEdit?,
  rename: Rename?,
  actions: Actions,
  upset: Upset?,
  restores: Bool,
}

type Rounds = List<Round> where it.size <= 8

fn path_of(batch: Batch, revision: Revision) -> Text { "drop/{batch}.{revision.label}.csv" }

fn act(edit expected: Folders, action: Action) {
  match action {
    :send(batch, revision, edits) =>
      write_file(path_of(batch, revision), expected.drop(batch, revision, edits, none))
    :send_flawed(batch, revision, edits, flaw) =>
      write_file(path_of(batch, revision), expected.drop(batch, revision, edits, flaw))
    :send_again(batch, revision) => if expected.dropped(batch, revision) is some(contents) {
      write_file(path_of(batch, revision), contents)
    }
    :withdraw(batch, revision) => {
      expected.withdraw(batch, revision)
      remove_file(path_of(batch, revision))
    }
  }

  wait(100ms)
}

fn expect_saved(expected: Folders) {
  saved = main_host().edit_disk(disk => copy disk.files)
  expect saved.keys().filter(path => path.starts_with("out/")).sorted()
    == expected.saved.keys().map(path => expected.place_of(path)).sorted()
  for path, original in expected.saved {
    contents = expected.edited.get(path) else original
    found = saved[expected.place_of(path)]
    expect found.utf8_lossy() == contents.utf8_lossy() and found == contents
  }
}

test "in any history, each report is against the last accepted revision" (
  first: Sheet,
  rounds: Rounds,
) with scenarios {
  with_drop_folder(() => {
    var expected = Folders.new(first), differ = start_differ()
    for round in rounds {
      if round.upset is some(:down(how)) { stop(differ, how) }
      if round.copy_edit is some(change) {
        expected.edit_copy(change.batch, change.back, change.damage)
        for path, contents in expected.edited { write_file(expected.place_of(path), contents) }
      }

      if round.rename is some(change)
          and expected.rename(change.batch, change.back, change.mark) is some((from, to)) {
        rename(from, to)
      }

      for action in round.actions { act(edit expected, action) }
      match round.upset {
        none => {}
        some(:down(_)) => differ = start_differ()
        some(:stopped_before_settling(how)) => {
          stop(differ, how)
          differ = start_differ()
        }
        some(:disk_full) => {
          set_disk_fault(:full, optional: true)
          wait(5s)
          set_disk_fault(:ok)
          wait(1m)
        }
      }

      wait(5s)
      expected.catch_up()
      expect_saved(expected)
      if round.restores {
        for folder, renamed in expected.renamed { rename(renamed, folder) }
        for path, _ in expected.edited { write_file(path, expected.saved[path]) }
        expected.restore()
        wait(65s)
        expected.catch_up()
        expect_saved(expected)
      }
    }
  })
}

fn paying(key: Key, cents: Int) -> Edit {
  :set_row(key, Slot { cents, values: [:plain; 3], spelling: :usual, rank: 0 })
}

test "whatever fails, late and re-sent revisions are saved as the model says" with scenarios {
  with_drop_folder(() => {
    var expected = Folders.new(Sheet.empty())
    first = start_differ()
    act(edit expected, :send(:rent, :two, [paying(:nine, 150)]))
    wait(5s)
    expected.catch_up()
    stop(first, :terminated)

    act(edit expected, :send(:rent, :one, [paying(:nine, 99)]))
    act(edit expected, :send(:rent, :two, [paying(:ten, -5)]))
    act(edit expected, :send(:rent, :ten, [:set_row(:nine, none)]))
    simulate(() => {
      _ = start_differ()
      wait(5s)
    })

    power_loss()
    _ = start_differ()
    wait(5s)
    expected.catch_up()
    expect_saved(expected)
  })
}
