// The librarian's report.
import printf
import time { Date }
import ./audit { JournalOutcome, Outcome, Row }
import ./probe { Finding }
import ./search { Verdict }

pub fn text(outcomes: [Outcome], today: Date) -> Text {
  complaints = by_publisher(outcomes, complaint_notes, complaint_lines)
  lines = section("Access check of {today}", [])
    + section("COMPLAINTS", if complaints.is_empty() { ["", "None."] } else { complaints })
    + optional_section("NOT SETTLED", by_publisher(outcomes, stop_notes, unsettled_lines))
    + section("SUMMARY", by_publisher(outcomes, request_notes, summary_lines))

  // Titles come from vendors' files, and details from their sites.
  lines[1..].map(line => printf.replace_control_chars(line) + "\n").join("")
}

fn section(title: Str, lines: [Text]) -> List<Text> { ["", "{title}"] + lines }

fn optional_section(title: Str, lines: [Text]) -> List<Text> {
  if lines.is_empty() { [] } else { section(title, lines) }
}

// Puts each publisher's notes and each journal's lines under its name, if there are any.
fn by_publisher(
  outcomes: [Outcome],
  notes: fn(Outcome) -> List<Text>,
  lines: fn(JournalOutcome) -> List<Text>,
) -> List<Text> {
  outcomes.flat_map(outcome => {
    journals = outcome.journals.flat_map(journal => under(journal.title, lines(journal)))
    block = under(outcome.publisher, notes(outcome) + journals)
    if block.is_empty() { block } else { [""] + block }
  })
}

fn under(heading: Str, lines: [Text]) -> List<Text> {
  if lines.is_empty() { [] } else { ["{heading}"] + lines.map(line => "  {line}") }
}

// ## Complaints

fn complaint_notes(outcome: Outcome) -> List<Text> {
  has_complaints = outcome.count(row => row.is_complaint()) > 0
  if has_complaints and outcome.count(row => row.status.verdict() == :open) == 0 {
    ["Only free articles opened here. Was this run from the library's network?"]
  } else {
    []
  }
}

fn complaint_lines(journal: JournalOutcome) -> List<Text> {
  // A range holds nothing but complaints, and only a test that found an issue closed is cited.
  claim before span(range) {
    every row in range { row.is_complaint() }
  }

  claim before cite(row, finding) {
    row.status == :tested(finding) and finding.verdict is :closed
  }

  rows = journal.rows
  runs(rows, row => row.is_complaint()).flat_map(((start, end)) => {
    gap = rows[start..end]
    under("Closed: {span(gap)}", edge(rows, start - 1) + evidence(gap) + edge(rows, end))
  })
}

// The start and the end of each unbroken run of rows that pass the test.
fn runs(rows: [Row], test: fn(Row) -> Bool) -> List<(Size, Size)> {
  claim every run in result { is_whole_run(rows, test, run.0, run.1) }
  claim every at, row in rows {
    if test(row) {
      any run in result { run.0 <= at < run.1 }
    }
  }

  claim every at in 1..result.size { result[at - 1].1 < result[at].0 }

  var found = List<(Size, Size)>(), start = 0
  for at, row in rows {
    invariant 0 <= start <= at and (start == 0 or not test(rows[start - 1]))
    invariant every inside in start..at { test(rows[inside]) }
    invariant every run in found { is_whole_run(rows, test, run.0, run.1) and run.1 <= at }
    invariant every done in 0..at {
      if test(rows[done]) and (done < start or at == rows.size or not test(rows[at])) {
        any run in found { run.0 <= done < run.1 }
      }
    }

    if not test(row) {
      start = at + 1
    } else if at + 1 == rows.size or not test(rows[at + 1]) {
      found.push((start, at + 1))
    }
  }

  found
}

spec fn is_whole_run(rows: [Row], test: fn(Row) -> Bool, start: Int, end: Int) -> Bool {
  0 <= start < end <= rows.size
    and (start == 0 or not test(rows[start - 1]))
    and (end == rows.size or not test(rows[end]))
    and every at in start..end { test(rows[at]) }
}

// The open issue beside a gap, which shows that the gap goes no further.
fn edge(rows: [Row], at: Int) -> List<Text> {
  row = rows.get(at) else return []
  if row.status is :tested(Finding { verdict: :open, .. }) {
    ["tested open    {row.issue}"]
  } else {
    []
  }
}

fn evidence(gap: [Row]) -> List<Text> {
  var lines = List<Text>()
  for chunk in gap.chunks_by(row => row.status is :tested(_)) {
    if chunk[0].status is :inferred(_) { lines.push("inferred       {span(chunk)}") }
    for row in chunk {
      if row.status is :tested(finding) { lines.push("tested closed  {cite(row, finding)}") }
    }
  }

  lines
}

fn cite(row: Row, finding: Finding) -> Text {
  "{row.issue}: {finding.detail}, at {finding.address}"
}

fn span(rows: [Row]) -> Text {
  if rows.size == 1 { return "{rows[0].issue}" }
  "{rows[0].issue} to {rows[rows.size - 1].issue} ({rows.size} issues)"
}

// ## What couldn't be checked

fn stop_notes(outcome: Outcome) -> List<Text> {
  if outcome.stopped is some(reason) { ["Stopped early, because {reason}."] } else { [] }
}

fn unsettled_lines(journal: JournalOutcome) -> List<Text> {
  var lines = List<Text>()
  for row in journal.rows {
    if row.status is :tested(finding) and finding.verdict is :undecided {
      lines.push("undecided    {cite(row, finding)}")
    }
  }

  for (start, end) in runs(journal.rows, row => row.status is :unchecked) {
    lines.push("not checked  {span(journal.rows[start..end])}")
  }

  if journal.rows.is_empty() {
    lines.push("no sample article is listed")
  } else if not journal.unlisted_years.is_empty() {
    lines.push("no sample article is listed for {year_ranges(journal.unlisted_years)}")
  }

  lines
}

fn year_ranges(years: [Int]) -> Text {
  var text = ""
  for at, year in years {
    if years.get(at - 1) != year - 1 {
      text.add(if at == 0 { "{year}" } else { ", {year}" })
    } else if years.get(at + 1) != year + 1 {
      text.add(" to {year}")
    }
  }

  text
}

// ## Summary

fn request_notes(outcome: Outcome) -> List<Text> {
  ["{outcome.requests.with_noun("request", "requests")} sent"]
}

fn summary_lines(journal: JournalOutcome) -> List<Text> {
  rows = journal.rows
  tested_or_inferred(rows, :open)
    + tested_or_inferred(rows, :closed)
    + tally(
      rows.count(row => row.filled_by is not none),
      "of those left out, as they opened elsewhere",
    )
    + tally(rows.count(row => row.is_unsettled()), "not settled")
    + tally(rows.count(row => row.status is :waiting), "in the waiting period")
    + tally(rows.count(row => row.status is :not_paid_for), "not paid for")
}

fn tested_or_inferred(rows: [Row], verdict: Verdict) -> List<Text> {
  count = rows.count(row => row.status.verdict() == verdict)
  inferred = rows.count(row => row.status == :inferred(verdict))
  tally(count, "{verdict.name} ({count - inferred} tested, {inferred} inferred)")
}

fn tally(count: Int, what: Str) -> List<Text> {
  if count == 0 { [] } else { ["{count} {what}"] }
}
