// When a file is finished, for a differ that's neither root nor the file's owner, so that Linux
// won't tell it whether the file is open.
import system { Disks, FakeLog }
import tasks
import unix { FakeWatch }
import ./watch_helpers { accepted_after, disk_with_folders, while_watching }

with Fs, Disk, Disks, FileInfo, FileControl = disk_with_folders(),
  Watch = FakeWatch.new(),
  Log = FakeLog.new()

fn as_unit<R>(work: fn() -> R fails io.Error) -> R {
  Fs.user = 2000
  done = work() catch e { panic("the unit failed: {e}") }
  Fs.user = 1000
  done
}

fn in_drop(file: Str) -> Path {
  drop: Path = "drop"
  drop.inside(file) else panic("the test's name is valid")
}

// Writes the start of a file, and leaves it open.
fn begin(file: Str, rows: Str) -> io.File {
  as_unit(() => {
    upload = io.open_to_write(in_drop(file), durable: false)
    if upload.size() > 0 { upload.resize(0) }
    upload.add("key,amount\n{rows}")
    upload
  })
}

fn finish(take upload: io.File, rows: Str = "") {
  if not rows.is_empty() { as_unit(() => upload.add(rows)) }
  upload.close() catch e { panic("the unit failed: {e}") }
}

fn rename_in_drop(from: Str, to: Str) { as_unit(() => io.rename(in_drop(from), in_drop(to))) }

// The time that the disk would give a file now.
fn disk_time() -> system.FileTime {
  io.save("clock", "", durable: false)
  (io.stat("clock") else panic("it was just saved")).modified
}

// Does what `touch` does.
fn touch(file: Str) {
  as_unit(() => {
    opened = io.open_to_write(in_drop(file), durable: false)
    now = disk_time()
    file_details.set_metadata(opened, modified: now, accessed: now)
    opened.close()
  })
}

fn day_before() -> system.FileTime { system.FileTime.of(Clock.now() - 24h) }

// Does what `touch -c -m` does, which Linux reports as a write, though the fake disk doesn't.
fn set_date(file: Str, date: system.FileTime) {
  as_unit(() => file_details.set_metadata(io.Folder.open_to_edit("drop"), file, modified: date))
  some(:ok(id)) = Watch.add.calls[0].result else panic("the drop folder is watched")
  Watch.emit(id, :written, false, 0, file)
}

fn verdicts_after(time: Duration) -> List<Text> {
  _ = tasks.sleep(time)
  Log.lines.filter_map(line => copy try line.cut_text(" report=").1)
}

// Runs the scene once revision 1 has been accepted.
fn after_first_revision(scene: concurrent fn()) {
  while_watching(() => {
    finish(begin("rent.r1.csv", "A,1\nB,2\n"))
    expect accepted_after(3s) == 1
    scene()
  })
}

const waiting = `warn: waiting for the sender to close the file file="rent.r2.csv"`

const unchanged =
  `"0002-r2-accepted" reason="0 added, 0 removed, 0 amended, 2 unchanged, total 0.00"`

// The fake disk doesn't record this by itself.
fn give_creation_time(created: system.FileTime) {
  FileInfo.id_of.answer_next(:ok(unix.FileIdentity { mount: 1, created: created.to_nanos() }))
}

// Files get a later time from now on, though the differ doesn't get a turn.
fn tick() { Fs.time += 1000 }

test "an upload that's renamed or touched while it's open gets one report, after its close" {
  is_renamed = each(true, false)
  after_first_revision(() => {
    upload = begin(if is_renamed { ".up" } else { "rent.r2.csv" }, "A,1\n")
    if is_renamed { rename_in_drop(".up", "rent.r2.csv") } else { touch("rent.r2.csv") }
    expect accepted_after(4s) == 1
    expect Log.lines.last() == waiting
    finish(upload, "B,2\n")
    expect verdicts_after(3s)[1..] == [unchanged]
  })
}

test "a file that's closed before it's renamed is handled after the settle time" {
  after_first_revision(() => {
    finish(begin(".up", "A,1\nB,2\n"))
    rename_in_drop(".up", "rent.r2.csv")
    expect verdicts_after(2100ms)[1..] == [unchanged]
  })
}

test "a closed file whose date is set back at once is handled after the settle time" {
  after_first_revision(() => {
    finish(begin("rent.r2.csv", "A,5\nB,2\n"))
    set_date("rent.r2.csv", day_before())
    expect accepted_after(2100ms) == 2
    finish(begin("rent.r3.csv", "A,5\nB,3\n"))
    expect accepted_after(2100ms) == 3
    expect io.read_text("out/rent/0002-r2-accepted/report.txt")
      .contains("Total: 3.00 -> 7.00 (+4.00)")
    expect io.read_text("out/rent/0003-r3-accepted/report.txt").ends_with("""
      Amended: 1 payment (+1.00)
        B
          amount: 2.00 -> 3.00 (+1.00)

      Unchanged: 1 payment (0.00)
        A  5.00

      """)
  })
}

test "a closed file that's trimmed waits with a warning, until it's released as README.md says" {
  after_first_revision(() => {
    finish(begin("rent.r2.csv", "A,1\nB,2\nC,3\n"))
    if each(false, true) { expect accepted_after(10ms) == 1 }
    Fs.files["drop/rent.r2.csv"] = copy "key,amount\nA,1\nB,2\n".bytes
    Watch.after(0s, :written, "drop/rent.r2.csv")
    expect accepted_after(3s) == 1 and Log.lines.last() == waiting
    if each(false, true) {
      finish(as_unit(() => io.open_to_write("drop/rent.r2.csv", durable: false)))
    } else {
      as_unit(() => io.rename("drop/rent.r2.csv", "elsewhere"))
      as_unit(() => io.rename("elsewhere", "drop/rent.r2.csv"))
    }

    expect verdicts_after(2100ms)[1..] == [unchanged]
  })
}

test "a file that's being written over isn't finished just because its size is the same" {
  after_first_revision(() => {
    finish(begin("rent.r2.csv", "A,7\nB,7\n"))
    expect accepted_after(10ms) == 1
    upload = as_unit(() => io.open_to_write("drop/rent.r2.csv", durable: false))
    as_unit(() => upload.write_at(0, "key,amount\nA,1\n"))
    expect accepted_after(3s) == 1 and Log.lines.last() == waiting
    as_unit(() => upload.write_at(15, "B,2\n"))
    finish(upload)
    expect verdicts_after(2100ms)[1..] == [unchanged]
  })
}

test "a new file isn't taken for a touched one because its date is so recent" {
  after_first_revision(() => {
    source_date = disk_time()
    keeps_date = each(false, true)
    if keeps_date { tick() }
    give_creation_time(disk_time())
    upload = begin("rent.r2.csv", "A,1\nB,2\n")
    date = if keeps_date { source_date } else { none }
    as_unit(() => file_details.set_metadata(upload, mode: 0o644, modified: date, accessed: date))
    finish(upload)
    expect verdicts_after(2100ms)[1..] == [unchanged]
  })
}

test "touching a finished file doesn't hold it up, and nor does an open one that it replaced" {
  after_first_revision(() => {
    _abandoned = begin("rent.r2.csv", "A,1\n")
    finish(begin(".up", "A,1\nB,2\n"))
    rename_in_drop(".up", "rent.r2.csv")
    touch("rent.r2.csv")
    expect verdicts_after(2100ms)[1..] == [unchanged]
  })
}

table Name | file: Str {
  final    | "rent.r2.csv"
  hidden   | ".up"
  stray    | "up.tmp"
  below    | ".incoming/up"
  mistaken | "tax.r1.csv"
}

// What may happen to a file while it's open. The differ only gets to look during a pause.
type Step = write | rename(Name) | touch | set_date | chmod | short_pause | long_pause
type Steps = List<Step> where it.size <= 8

// What a sender does between its last write and its close. `cp -p` keeps the date.
type Ending = nothing | sets_mode | keeps_date

// What may happen to a file once it's closed.
type Afterward = rename(Name) | set_date | chmod | short_pause
type Afterwards = List<Afterward> where it.size <= 4

test "whatever happens to an upload, it's judged once, whole, and soon after its close" (
  first_name: Name,
  writes_over_a_file: Bool,
  steps: Steps,
  ending: Ending,
  afterwards: Afterwards,
) {
  io.make_folders("drop/.incoming")
  after_first_revision(() => {
    var name = first_name, rows = "A,1\n", is_just_touched = false
    if writes_over_a_file {
      finish(begin(name.file, "Old,1\n"))
      expect accepted_after(10ms) == 1
    }

    upload = begin(name.file, rows)
    for index, step in steps {
      tick()
      match step {
        :write => {
          as_unit(() => upload.add("P{index},1\n"))
          rows.add("P{index},1\n")
        }
        :rename(to) => rename_in_drop(replace(edit name, to).file, to.file)
        :touch => touch(name.file)
        :set_date => {
          // Together, those two would be `touch -d`, which README.md gives as a limit.
          if is_just_touched { expect accepted_after(10ms) == 1 }
          set_date(name.file, day_before())
        }
        :chmod => as_unit(() => file_details.set_metadata(upload, mode: 0o664))
        :short_pause => expect accepted_after(10ms) == 1
        :long_pause => expect accepted_after(3s) == 1
      }

      is_just_touched = step is :touch or (is_just_touched and step is :write | :rename(_) | :chmod)
    }

    tick()
    as_unit(() => {
      upload.add("B,2\n")
      match ending {
        :nothing => {}
        :sets_mode => file_details.set_metadata(upload, mode: 0o644)
        :keeps_date =>
          file_details.set_metadata(upload, modified: day_before(), accessed: day_before())
      }
    })

    finish(upload)
    for step in afterwards {
      tick()
      match step {
        :rename(to) => rename_in_drop(replace(edit name, to).file, to.file)
        :set_date => set_date(name.file, day_before())
        :chmod => as_unit(() => file_details.chmod(in_drop(name.file), 0o664))
        :short_pause => expect accepted_after(10ms) == 1
      }
    }

    rename_in_drop(name.file, "rent.r2.csv")
    expect verdicts_after(2100ms).size == 2
    expect Fs.files["out/rent/0002-r2-accepted/revision.csv"] == "key,amount\n{rows}B,2\n".bytes
  })
}
