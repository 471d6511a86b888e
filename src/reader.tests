// Reads what the program wrote, for the tests that run the real main.
import csv
import server/scenarios { peer_address, read_file }

// A row of details.csv. `article` is without its site's address.
pub data Detail {
  publisher: Text,
  journal: Text,
  date: Text,
  volume: Text,
  number: Text,
  result: Text,
  basis: Text,
  evidence: Text,
  article: Text,
  filled_by: Text,
}

pub fn details() -> List<Detail> {
  rows = csv.rows(read_file("details.csv") else panic("the details weren't saved"), ',')
  rows[1..].map(row => Detail {
    publisher: row[0],
    journal: row[1],
    date: row[2],
    volume: row[3],
    number: row[4],
    result: row[5],
    basis: row[6],
    evidence: row[7],
    article: row[8].trim_prefix(peer_address(row[0])),
    filled_by: row[10],
  })
}

pub fn Detail.is_in(self, publisher: Str, title: Str) -> Bool {
  @publisher == publisher and @journal.equals_no_case_ascii(title)
}

pub fn Detail.is_tested(self, result: Str) -> Bool { @basis == "tested" and @result == result }
pub fn Detail.is_complaint(self) -> Bool { @result == "closed" and @filled_by.is_empty() }
pub fn Detail.is_unsettled(self) -> Bool { @result == "undecided" or @result == "not checked" }

fn Detail.label(self) -> Text {
  var label = @date
  if not @volume.is_empty() { label.add(" vol. {@volume}") }
  if not @number.is_empty() { label.add(" no. {@number}") }
  label
}

fn Detail.cited(self) -> Text { "{@label()}: {@evidence}, at {@article}" }

// ## The report

// A line of the report, and the headings that it's under. A publisher's own note has no journal.
pub data Line { section: Text, publisher: Text, journal: Text, text: Text }
pub data Report { lines: List<Line> }

pub fn Report.new(text: Str) -> Report {
  var lines = List<Line>(), section = "", publisher = "", journal = ""
  all = text.lines()
  for at, line in all {
    if at == 0 or line.is_empty() { continue }
    if line is "COMPLAINTS" | "NOT SETTLED" | "SUMMARY" {
      (section, publisher) = (line, "")
    } else if line.strip_prefix("    ") is some(rest) {
      lines.push(Line { section, publisher, journal, text: rest })
    } else if not line.starts_with("  ") and line != "None." {
      publisher = line
    } else if all.get(at + 1)?.starts_with("    ") == true {
      journal = line.trim()
    } else {
      lines.push(Line { section, publisher, journal: "", text: line.trim() })
    }
  }

  Report { lines }
}

pub fn Report.under(self, section: Str, publisher: Str, title: Str = "") -> List<Text> {
  @lines
    .filter(line => line.section == section and line.publisher == publisher)
    .filter(line => line.journal.equals_no_case_ascii(title))
    .map(line => line.text)
}

// The issues that "A" or "A to B (3 issues)" names.
fn issues_in(range: Str, rows: [Detail]) -> List<Text> {
  labels = rows.map(row => row.label())
  (first, some(rest)) = range.cut_text(" to ") else return [range]
  (last, count) = rest.cut_text(" (")
  start = labels.find(first) else panic("{first} isn't listed")
  end = (labels.find(last) else panic("{last} isn't listed")) + 1
  expect count == "{end - start} issues)"
  copy labels[start..end]
}

// Spells out each range, so that the lines have one statement for each issue.
fn spelled_out(lines: [Text], rows: [Detail]) -> List<Text> {
  var statements = List<Text>()
  for line in lines {
    if line.strip_prefix("Closed: ") is some(range) {
      statements.push("gap {issues_in(range, rows).join(", ")}")
    } else if line.strip_prefix("  inferred       ") is some(range) {
      statements.append(issues_in(range, rows).map(issue => "inferred {issue}"))
    } else if line.strip_prefix("not checked  ") is some(range) {
      statements.append(issues_in(range, rows).map(issue => "not checked {issue}"))
    } else {
      statements.push(line.words().list().join(" "))
    }
  }

  statements
}

fn due_complaints(rows: [Detail]) -> List<Text> {
  var statements = List<Text>()
  for at, row in rows {
    if not row.is_complaint() { continue }
    if at == 0 or not rows[at - 1].is_complaint() {
      size = rows[at..].find_where(later => not later.is_complaint()) else rows.size - at
      statements.push("gap {rows[at..at + size].map(one => one.label()).join(", ")}")
    }

    if rows.get(at - 1) is some(earlier) and earlier.is_tested("open") {
      statements.push("tested open {earlier.label()}")
    }

    statements.push(
      if row.basis == "tested" { "tested closed {row.cited()}" } else { "inferred {row.label()}" }
    )
    if rows.get(at + 1) is some(later) and later.is_tested("open") {
      statements.push("tested open {later.label()}")
    }
  }

  statements
}

fn due_unsettled(rows: [Detail]) -> List<Text> {
  rows.filter(row => row.result == "undecided").map(row => "undecided {row.cited()}")
    + rows.filter(row => row.result == "not checked").map(row => "not checked {row.label()}")
}

fn due_summary(rows: [Detail]) -> List<Text> {
  var lines = List<Text>()
  for result in ["open", "closed"] {
    tested = rows.count(row => row.is_tested(result))
    inferred = rows.count(row => row.result == result and row.basis == "inferred")
    lines.push("{tested + inferred} {result} ({tested} tested, {inferred} inferred)")
  }

  lines.append([
    "{rows.count(row => not row.filled_by.is_empty())} of those left out, as they opened elsewhere",
    "{rows.count(row => row.is_unsettled())} not settled",
    "{rows.count(row => row.result == "waiting period")} in the waiting period",
    "{rows.count(row => row.result == "not paid for")} not paid for",
  ])

  lines.filter(line => not line.starts_with("0 "))
}

// The report has to say of each issue just what the details do, which the tests compare with the
// sites themselves. It leaves the lines about missing samples, and a publisher's notes, to them.
pub fn Report.expect_agrees_with(self, details: [Detail]) {
  about_issues =
    @lines.filter(line => not line.journal.is_empty() and not line.text.starts_with("no sample"))
  expect about_issues.all(line => details.any(row => row.is_in(line.publisher, line.journal)))
  expect (@under("COMPLAINTS", "") == ["None."]) == not details.any(row => row.is_complaint())

  report = Report { lines: about_issues }
  for rows in details.chunks_by(row => "{row.publisher}: {row.journal}") {
    (publisher, title) = (rows[0].publisher, rows[0].journal)
    expect spelled_out(report.under("COMPLAINTS", publisher, title), rows) == due_complaints(rows)
    expect spelled_out(report.under("NOT SETTLED", publisher, title), rows) == due_unsettled(rows)
    expect report.under("SUMMARY", publisher, title) == due_summary(rows)
  }
}
