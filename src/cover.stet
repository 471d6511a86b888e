// Leaves out the gaps that a subscription at another publisher fills.
import tasks
import ./audit { Audit, JournalOutcome, Outcome, Row }
import ./issue { Issue }
import ./probe { Finding }

// Whether the publisher of this name was tested for this issue of this journal, and it opened.
spec fn opened_at(outcomes: [Outcome], name: Str, key: Str, issue: Issue) -> Bool {
  any outcome in outcomes {
    outcome.publisher == name and any journal in outcome.journals {
      journal.key == key and any row in journal.rows {
        row.issue.is_same_as(issue) and row.status is :tested(found) and found.verdict is :open
      }
    }
  }
}

// A gap is only filled by the same issue, at another publisher, where it was seen to open.
spec fn is_truly_filled(outcomes: [Outcome], publisher: Str, key: Str, row: Row) -> Bool {
  if row.filled_by is some(name) {
    row.status.verdict() == :closed
      and name != publisher
      and opened_at(outcomes, name, key, row.issue)
  }
}

pub spec fn are_truly_filled(outcomes: [Outcome]) -> Bool {
  every outcome in outcomes {
    every journal in outcome.journals {
      every row in journal.rows {
        is_truly_filled(outcomes, outcome.publisher, journal.key, row)
      }
    }
  }
}

// Runs the further tests that it takes to know which gaps are filled, and returns the outcomes with
// those marked. A test may uncover a new gap, so this goes on until there's nothing left to ask.
pub fn resolve(edit audits: [Audit]) -> List<Outcome> {
  claim audit.all_continue(audits, old audits)
  claim every at, done in audits {
    if (old audits)[at].is_over() { done.is_over() }
  }

  claim audit.tell_of(result, audits)
  claim are_truly_filled(result)

  loop {
    invariant audit.all_continue(audits, old audits)

    outcomes = mark_filled(audits.map(checked => checked.outcome()))
    var wanted = select(outcomes, (publisher, journal, at) => {
      might_fill(outcomes, publisher, journal, journal.rows[at])
    })

    if is_nothing(wanted) {
      wanted = select(outcomes, (_, journal, at) => is_new_edge(journal.rows, at))
    }

    if is_nothing(wanted) or tasks.is_canceled() { return outcomes }

    audit.check_more(edit audits, wanted)
  }
}

// For each publisher and journal, the positions of the rows that pass the test and can be
// requested.
fn select(outcomes: [Outcome], test: fn(Str, JournalOutcome, Size) -> Bool) -> List<audit.Wanted> {
  outcomes.map(outcome => outcome.journals.map(journal => {
    var positions = List<Size>()
    for at in 0..journal.rows.size {
      if outcome.stopped is none and test(outcome.publisher, journal, at) { positions.push(at) }
    }

    positions
  }))
}

fn is_nothing(wanted: [audit.Wanted]) -> Bool {
  wanted.all(journals => journals.all(positions => positions.is_empty()))
}

// An issue that's only inferred to be open may be in a short gap that the samples missed.
fn might_fill(outcomes: [Outcome], publisher: Str, journal: JournalOutcome, row: Row) -> Bool {
  row.status == :inferred(:open)
    and find_elsewhere(outcomes, publisher, journal.key, row.issue, other => other.is_complaint())
      is not none
}

// What remains of a gap that's partly filled should still begin and end with tested issues.
fn is_new_edge(rows: [Row], at: Size) -> Bool {
  rows[at].is_complaint()
    and rows[at].status is :inferred(_)
    and [at - 1, at + 1].any(beside => rows.get(beside)?.filled_by is not none)
}

fn mark_filled(outcomes: [Outcome]) -> List<Outcome> {
  claim has_same_results(result, outcomes)
  claim are_truly_filled(result)

  outcomes.map(outcome => Outcome {
    ..outcome,
    journals: outcome.journals.map(journal => JournalOutcome {
      ..journal,
      rows: journal.rows.map(row => marked(outcomes, outcome.publisher, journal.key, row)),
    }),
  })
}

// Whether these differ at most in which rows are marked as filled.
spec fn has_same_results(filled: [Outcome], outcomes: [Outcome]) -> Bool {
  filled.size == outcomes.size and every p, outcome in outcomes {
    filled[p].publisher == outcome.publisher
      and filled[p].stopped == outcome.stopped
      and filled[p].journals.size == outcome.journals.size
      and every j, journal in outcome.journals { has_same_rows(filled[p].journals[j], journal) }
  }
}

spec fn has_same_rows(filled: JournalOutcome, journal: JournalOutcome) -> Bool {
  filled.title == journal.title
    and filled.key == journal.key
    and filled.unlisted_years == journal.unlisted_years
    and filled.rows.size == journal.rows.size
    and every at, row in journal.rows {
      filled.rows[at].issue == row.issue and filled.rows[at].status == row.status
    }
}

fn marked(outcomes: [Outcome], publisher: Str, key: Str, row: Row) -> Row {
  claim result.issue == row.issue and result.status == row.status

  claim is_truly_filled(outcomes, publisher, key, result)

  if row.status.verdict() != :closed { return Row { ..row, filled_by: none } }
  filled_by = find_elsewhere(outcomes, publisher, key, row.issue, other => {
    other.status is :tested(Finding { verdict: :open, .. })
  })

  Row { ..row, filled_by }
}

// The first other publisher whose row for this issue passes the test.
fn find_elsewhere(
  outcomes: [Outcome],
  publisher: Str,
  key: Str,
  wanted: Issue,
  test: fn(Row) -> Bool,
) -> Text? {
  outcomes.first_where(outcome => {
    outcome.publisher != publisher and outcome.journals.any(journal => {
      journal.key == key
        and same_year(journal.rows, wanted).any(row => test(row) and row.issue.is_same_as(wanted))
    })
  })?.publisher
}

// Rows are in order of date, and an issue has the same year at every publisher.
fn same_year(rows: [Row], issue: Issue) -> [Row] {
  year = issue.date.year_number()
  rest = rows[rows.partition_point(row => row.issue.date.year_number() < year)..]
  rest[..rest.partition_point(row => row.issue.date.year_number() == year)]
}
