// Decides whether a revision is accepted, and words the report on it.
import ./batch
import ./diff { Diff }
import ./history { Entry, Outcome }
import ./payment { Payments }
import ./quote
import ./rejection { Rejection }
import ./report
import ./revision { FileName }

// The last accepted revision of a batch.
pub data Baseline { entry: Entry, payments: Payments }

pub type Verdict = accepted(Diff) | rejected(Rejection)

pub fn judge(number: Int, contents: [u8], baseline: Baseline?) -> Verdict {
  // Old figures never replace newer ones.
  claim if result is :accepted(_) and baseline is some(last) {
    number >= last.entry.revision.number
  }

  payments = batch.read(contents) catch rejected { return :rejected(rejected) }
  last = baseline else return :accepted(diff.compare(Map(), payments))
  if number < last.entry.revision.number {
    return :rejected(Rejection.of(:superseded(last.entry.revision.number)))
  }

  :accepted(diff.compare(last.payments, payments))
}

pub fn Verdict.outcome(self) -> Outcome {
  match self {
    :accepted(_) => :accepted
    :rejected(_) => :rejected
  }
}

pub fn Verdict.report(self, name: FileName, baseline: Entry?) -> Text {
  title = "Batch {quote.if_needed(name.batch)}, revision {name.revision.number}: {@outcome().name}"
  described = if baseline is some(entry) {
    "revision {entry.revision.number} ({entry.folder_name()})"
  } else {
    "none, as no earlier revision was accepted"
  }

  match self {
    :accepted(changes) => "{title}\nCompared with: {described}\n\n" + report.comparison(changes)
    :rejected(rejected) => "{title}\nThe baseline stays: {described}\n\nProblems:\n"
      + rejected.problems.map(problem => "  {problem.message()}\n").join("")
  }
}
