// The whole result as a spreadsheet, with a row for every issue that's listed.
import csv
import ./audit { Outcome }
import ./journal { Status }

pub fn text(outcomes: [Outcome]) -> Text {
  // A spreadsheet would turn the double issue 3-4 into a date.
  var sheet = csv.Writer.for_people(',', [:general, :general, :general, :words, :words])
  sheet.write_row([
    "publisher", "journal", "date", "volume", "issue", "result", "basis", "evidence", "article",
    "tested_at", "filled_by",
  ])
  for outcome in outcomes {
    for journal in outcome.journals {
      for row in journal.rows {
        issue = row.issue
        names: List<Text> = [
          outcome.publisher,
          journal.title,
          "{issue.date}",
          issue.volume,
          issue.number,
        ]
        sheet.write_row(names + status_cells(row.status) + [row.filled_by else ""])
      }
    }
  }

  "\u{feff}{sheet.take_text()}"  // Excel needs this mark to read UTF-8.
}

fn status_cells(status: Status) -> List<Text> {
  match status {
    :tested(found) => [found.verdict.name, "tested", found.detail, found.address, "{found.at}"]
    :inferred(verdict) => [verdict.name, "inferred", "", "", ""]
    :unchecked => ["not checked", "", "", "", ""]
    :waiting => ["waiting period", "", "", "", ""]
    :not_paid_for => ["not paid for", "", "", "", ""]
  }
}
