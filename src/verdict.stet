// Decides whether a revision is accepted.
import ./batch
import ./currency { Currency }
import ./diff { Diff }
import ./history { Entry, Outcome }
import ./keys
import ./money
import ./payment { Payments }
import ./rejection { Rejection }
import ./rows
import ./transfer

// The last accepted revision of a batch.
pub data Baseline { entry: Entry, payments: Payments }

pub type Verdict = accepted(Diff) | rejected(Rejection)

spec fn is_late(number: Int, baseline: Baseline?) -> Bool {
  baseline is some(last) and number < last.entry.revision.number
}

// A batch's first accepted revision is compared with an empty one.
spec fn payments_of(baseline: Baseline?) -> Payments {
  if baseline is some(last) { last.payments } else { Map() }
}

pub fn judge(number: Int, contents: [u8], baseline: Baseline?) -> Verdict {
  // The verdict: a revision is accepted exactly when its rows can be read, they're acceptable, it
  // has no zero byte, it ends with a line break and it isn't late.
  claim if rows.read(contents) fails _ { result is :rejected(_) }
  claim if rows.read(contents) returns sent {
    (result is :accepted(_))
      == (batch.is_acceptable(sent, :strict)
        and transfer.is_intact(contents)
        and not is_late(number, baseline))
  }

  // These three follow from that. They're kept because they name each harm without `is_intact` or
  // `is_late`, so they'd still fail if one of those were loosened along with the code.
  claim if result is :accepted(_) { contents.last() == '\n' }
  claim if result is :accepted(_) {
    every byte in contents { byte != 0 }
  }

  claim if result is :accepted(_) and baseline is some(last) {
    number >= last.entry.revision.number
  }

  // Repeated keys: a rejection names each of them and no other, even if the revision is also late.
  claim if rows.read(contents) returns sent and result is :rejected(rejection) {
    batch.names_repeats(rejection.problems, sent, :strict)
  }

  // And nobody is paid twice under one key, however it's spelled.
  claim if result is :accepted(_) and rows.read(contents) returns sent {
    every row in sent {
      sent.count(other => keys.shortest(other.key) == keys.shortest(row.key)) == 1
    }
  }

  // The comparison: the changes lead from the baseline's payments to those in the file.
  claim if result is :accepted(changes) {
    batch.read(contents) returns payments
      and changes.classifies_all(payments_of(baseline), payments)
      and changes.reconciles(payments_of(baseline), payments)
  }

  // The team is told of all the money and all the rows in the file.
  claim if result is :accepted(changes) and rows.read(contents) returns sent {
    changes.count.after == sent.size and every currency: Currency {
      changes.total.after.sum_in(currency) == batch.total_of(sent, currency)
    }
  }

  // A row never passes as unchanged unless the baseline has the very same payment.
  claim if result is :accepted(changes) and rows.read(contents) returns sent {
    every row in sent {
      changes.added.has(row.key)
        or changes.amended.has(row.key)
        or (changes.earlier(row.key, payments_of(baseline)) is some(was)
          and money.parse(row.amount) == was.money.amount
          and Currency.read(row.currency) == was.money.currency
          and was.details == row.details)
    }
  }

  // Currencies: a payment whose currency has changed is always amended, and that field is listed.
  claim if result is :accepted(changes) and rows.read(contents) returns sent {
    every row in sent {
      if changes.earlier(row.key, payments_of(baseline)) is some(was)
          and Currency.read(row.currency) != was.money.currency {
        changes.amended.get(row.key) is some(amendment) and amendment.lists_currency()
      }
    }
  }

  // Leading zeros: a row is added exactly when the baseline lacks its key, with any number of them.
  claim if result is :accepted(changes) and rows.read(contents) returns sent {
    every row in sent {
      changes.added.has(row.key) == not payment.has_any_spelling(payments_of(baseline), row.key)
    }
  }

  // And gaining or losing them never turns a payment into one removed and one added.
  claim if result is :accepted(changes) {
    every key, _ in changes.added { not payment.has_any_spelling(changes.removed, key) }
  }

  payments = admit(number, contents, baseline) catch rejected { return :rejected(rejected) }
  last = baseline else return :accepted(diff.compare(Map(), payments))
  :accepted(diff.compare(last.payments, payments))
}

// Returns the file's payments, or fails with its reasons. The first of these steps to fail decides.
fn admit(number: Int, contents: [u8], baseline: Baseline?) -> Payments {
  // A file whose rows can't be read has that one reason.
  sent = rows.read(contents)

  // Problems in the rows are all listed, followed by any damage.
  damage = transfer.signs_of_damage(contents)
  payments = batch.by_key(sent, :strict) catch rejected {
    fail Rejection { problems: rejected.problems + damage }
  }

  // If the rows are good, being late is the one reason, even for a damaged file.
  if lateness(number, baseline) is some(rejected) { fail rejected }
  if not damage.is_empty() { fail Rejection { problems: damage } }
  payments
}

fn lateness(number: Int, baseline: Baseline?) -> Rejection? {
  accepted = (try baseline).entry.revision.number
  if number < accepted { Rejection.of(:superseded(accepted)) } else { none }
}

pub fn Verdict.outcome(self) -> Outcome {
  match self {
    :accepted(_) => :accepted
    :rejected(_) => :rejected
  }
}
