// Remembers which folder a path led to at the start. A watch and a lock stay with that folder,
// while files are read and saved by the path, so the differ can't go on once the two part.
import io

pub table Lost | what: LogLine {
  drop         | "the drop folder"
  reports      | "the folder of reports"
}

pub Lost is Shown {
  fn text(self) -> LogLine { "{@what} was removed or moved" }
}

pub type Anchor { path: Path, first: io.Stat, if_lost: Lost }

pub fn Anchor.new(path: Path, if_lost: Lost) -> Anchor {
  Anchor { path, first: io.stat(path) else fail io.error(path, :missing), if_lost }
}

pub fn Anchor.check(self) {
  now = io.stat(@path) else fail @if_lost
  if not now.is_same_file(@first) { fail @if_lost }
}
