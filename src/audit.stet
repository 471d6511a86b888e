// Checks all the publishers at once. Each has its own task, so one that's slow or down holds up no
// other, and they share no state.
import tasks
import unicode
import ./issue { Issue }
import ./journal { Journal, Sampling, Status }
import ./probe { Prober }
import ./publisher { Publisher }
import ./visitor { Stopped, Visitor }

// The check of one publisher. Once it has `stopped`, the publisher is asked nothing more.
pub type Audit {
  pub readonly journals: List<Journal>,
  pub readonly stopped: Text? = none,
  prober: Prober,
}
  claim every method { @continues(old self) }

// Whether this is the same audit as before, with every journal, issue and finding that it had.
pub spec fn Audit.continues(self, earlier: Audit) -> Bool {
  @prober.visitor.publisher.name == earlier.prober.visitor.publisher.name
    and @journals.size == earlier.journals.size
    and every at, journal in earlier.journals { @journals[at].continues(journal) }
}

pub spec fn all_continue(audits: [Audit], earlier: [Audit]) -> Bool {
  audits.size == earlier.size and every at, audit in earlier { audits[at].continues(audit) }
}

// Whether the check ran to its end, or else says why it didn't.
pub spec fn Audit.is_over(self) -> Bool {
  @stopped is not none or every journal in @journals { journal.is_finished() }
}

pub fn Audit.new(
  take publisher: Publisher,
  take journals: List<Journal>,
  patience: Duration,
) -> Audit {
  Audit { journals, prober: Prober.new(Visitor.new(publisher, patience)) }
}

pub fn Audit.name(self) -> Str { @prober.visitor.publisher.name }

pub fn check_all(edit audits: [Audit], sampling: Sampling, on_checked: concurrent fn(Str, Str)) {
  claim all_continue(audits, old audits)

  tasks.each(edit audits, (_, audit) => audit.check(sampling, on_checked))
}

fn Audit.check(edit self, sampling: Sampling, on_checked: fn(Str, Str)) {
  claim @is_over()

  for at in 0..@journals.size {
    @check_journal(at, @journals[at].first_samples(sampling))
    if @stopped is none { on_checked(@name(), @journals[at].title) }
  }
}

// For each of an audit's journals, the positions of the issues to test.
pub type Wanted = List<List<Size>>

pub fn check_more(edit audits: [Audit], wanted: [Wanted]) {
  claim all_continue(audits, old audits)
  claim every at, audit in audits {
    if (old audits)[at].is_over() { audit.is_over() }
  }

  tasks.each(edit audits, (index, audit) => {
    for at, positions in wanted[index] { audit.check_journal(at, positions) }
  })
}

fn Audit.check_journal(edit self, at: Size, wanted: [Size]) {
  claim if old @stopped is not none { Visitor.ask never called and @stopped == old @stopped }
  claim @stopped is not none or (old @stopped is none and @journals[at].is_finished())
  claim every other, journal in @journals { other == at or journal == (old @journals)[other] }

  if @stopped is not none { return }
  @journals[at].check(edit @prober, wanted) catch Stopped(stop) { @stopped = stop.reason }
}

// What an audit found, as the reports need it.
pub data Outcome { publisher: Text, requests: Int, stopped: Text?, journals: List<JournalOutcome> }

// `key` is the same for one journal at every publisher.
pub data JournalOutcome { title: Text, key: Text, rows: List<Row>, unlisted_years: List<Int> }

// `filled_by` names another publisher at which this closed issue opened.
pub data Row { issue: Issue, status: Status, filled_by: Text? = none }

// Whether there's an outcome for each audit, in it one for each journal, and in that a row for each
// issue, with the status that its journal gives it.
pub spec fn tell_of(outcomes: [Outcome], audits: [Audit]) -> Bool {
  outcomes.size == audits.size and every at, outcome in outcomes { outcome.tells_of(audits[at]) }
}

spec fn Outcome.tells_of(self, audit: Audit) -> Bool {
  @publisher == audit.prober.visitor.publisher.name
    and @stopped == audit.stopped
    and @journals.size == audit.journals.size
    and every at, journal in @journals { journal.tells_of(audit.journals[at]) }
}

spec fn JournalOutcome.tells_of(self, checked: Journal) -> Bool {
  @title == checked.title
    and @key == unicode.name_key(checked.title)
    and @unlisted_years == checked.unlisted_years().map(year => Int(year))
    and @rows.size == checked.entries.size
    and every at, row in @rows {
      row.issue == checked.entries[at].listing.issue and row.status == checked.statuses()[at]
    }
}

pub spec fn Outcome.has_row(self, test: fn(Row) -> Bool) -> Bool {
  any journal in @journals {
    any row in journal.rows { test(row) }
  }
}

pub fn Audit.outcome(self) -> Outcome {
  claim result.tells_of(self)
  claim if @is_over() and @stopped is none { not result.has_row(row => row.status is :unchecked) }
  claim not result.has_row(row => row.filled_by is not none)

  Outcome {
    publisher: @name(),
    requests: @prober.visitor.requests,
    stopped: @stopped,
    journals: @journals.map(journal => JournalOutcome {
      title: journal.title,
      key: unicode.name_key(journal.title),
      rows: rows_of(journal),
      unlisted_years: journal.unlisted_years().map(year => Int(year)),
    }),
  }
}

fn rows_of(checked: Journal) -> List<Row> {
  claim result.size == checked.entries.size
  claim every at, row in result {
    row.issue == checked.entries[at].listing.issue and row.status == checked.statuses()[at]
  }

  claim every row in result {
    if row.is_complaint() {
      journal.is_owed(checked.promises, row.issue.date, checked.today)
    }
  }

  statuses = checked.statuses()
  List.filled_by(statuses.size, at => {
    Row { issue: checked.entries[at].listing.issue, status: statuses[at] }
  })
}

pub fn Row.is_complaint(self) -> Bool { @status.verdict() == :closed and @filled_by is none }
pub fn Row.is_unsettled(self) -> Bool { @status is :unchecked or @status.verdict() == :undecided }

pub fn JournalOutcome.is_settled(self) -> Bool {
  not @rows.is_empty() and @unlisted_years.is_empty() and not @rows.any(row => row.is_unsettled())
}

pub fn Outcome.count(self, test: fn(Row) -> Bool) -> Int {
  @journals.sum(journal => journal.rows.count(row => test(row)))
}
