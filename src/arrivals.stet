// The files in the drop folder that are waiting for their turn. A file waits until it has stopped
// changing, and for the earlier revisions of its batch that are on their way.
import ./revision { FileName }

pub const retry_delay = 1m

// A stalled upload may never finish, so the later revisions of its batch go ahead without it.
pub table State | is_retry: Bool | holds_later: Bool {
  landed        | false          | true
  stalled       | true           | false
  failed        | true           | true
}

data Waiting { state: State, due: MonotonicTime }

pub type Arrivals { settle: Duration, waiting: Map<FileName, Waiting> = Map() }

// `settle` is how long a file has to be left alone.
pub fn Arrivals.new(settle: Duration) -> Arrivals { Arrivals { settle } }

// Starts the file's wait, or starts it again.
pub fn Arrivals.put(edit self, name: FileName, state: State, now: MonotonicTime) {
  @waiting[name] = Waiting { state, due: now + if state.is_retry { retry_delay } else { @settle } }
}

pub fn Arrivals.forget(edit self, name: FileName) { @waiting.swap_remove(name) }

pub fn Arrivals.has(self, name: FileName) -> Bool { @waiting.has(name) }

pub fn Arrivals.next_due(self) -> MonotonicTime? { @waiting.map((_, file) => file.due).min() }

// Removes the files whose wait is over, and returns them with each batch's revisions in order.
pub fn Arrivals.take_due(edit self, now: MonotonicTime) -> List<(FileName, State)> {
  var due = List<(FileName, State)>()
  for name, file in @waiting {
    if file.due <= now { due.push((name, file.state)) }
  }

  @waiting.retain((_, file) => file.due > now)
  due.sorted_by(((name, _)) => name)
}

// If earlier revisions of this batch are still waiting, puts the file back to wait as long as they
// do, and returns true.
pub fn Arrivals.hold_for_earlier(edit self, name: FileName, state: State) -> Bool {
  ahead = @waiting.filter_map((other, file) => {
    if other.batch == name.batch and other.revision < name.revision and file.state.holds_later {
      file.due
    } else {
      none
    }
  })

  due = ahead.max() else return false
  @waiting[name] = Waiting { state, due }
  true
}
