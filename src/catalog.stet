// Reads the holdings and the sample articles, and joins them into each publisher's journals.
import csv
import time { Date }
import unicode
import ./issue { Issue }
import ./journal { Journal, Listing }
import ./period { Period }
import ./promise { Embargo, Promise }
import ./publisher { Article, BadInput, Name, Publisher }

// Every column is required, so that a misspelled "embargo" can't pass for no embargo.
data HoldingRow is csv.Csv {
  publisher: Name,
  journal: Name,
  from: Period?,
  to: Period?,
  embargo: Text,
}

data SampleRow is csv.Csv {
  publisher: Name,
  journal: Name,
  date: Period,
  volume: Text,
  issue: Text,
  article: Name,
}

data Draft { title: Text, promises: List<Promise> = [], samples: Map<Issue, List<Article>> = Map() }

// A publisher, and the journals that we hold there, by their name keys.
data Shelf { publisher: Publisher, drafts: Map<Text, Draft> = Map() }

pub type Catalog { shelves: Map<Text, Shelf> }

pub fn Catalog.new(publishers: [Publisher]) -> Catalog {
  Catalog {
    shelves: Map.of(
      publishers,
      publisher => (unicode.name_key(publisher.name), Shelf { publisher }),
    ),
  }
}

pub fn Catalog.add_holdings(edit self, text: Str) {
  for (line, row) in read_rows<HoldingRow>(text) {
    edit shelf = @shelves.get(unicode.name_key(row.publisher))
      else fail bad_line(line, "{row.publisher} isn't in the publishers' file")
    embargo = Embargo.parse(row.embargo)
      else fail bad_line(line, "the embargo must be like P6M, P1Y, P90D or R10Y;P6M")
    if row.from is some(from) and row.to is some(to) and to.last_day() < from.first_day() {
      fail bad_line(line, "the range ends before it begins")
    }

    edit draft =
      shelf.drafts.get_or_insert(unicode.name_key(row.journal), Draft { title: row.journal })
    draft.promises.push(Promise { from: row.from, to: row.to, embargo })
  }

  if @shelves.all((_, shelf) => shelf.drafts.is_empty()) {
    fail BadInput { message: "there are no holdings" }
  }
}

// Call this after `add_holdings`. Samples of journals that we don't hold are passed over.
pub fn Catalog.add_samples(edit self, text: Str) {
  for (line, row) in read_rows<SampleRow>(text) {
    edit shelf = @shelves.get(unicode.name_key(row.publisher)) else continue
    edit draft = shelf.drafts.get(unicode.name_key(row.journal)) else continue
    article = shelf.publisher.article(row.article)
      else fail bad_line(line, "{row.article} isn't on the site of {shelf.publisher.name}")
    issue = Issue { date: row.date, volume: row.volume, number: row.issue }
    draft.samples.get_or_insert(issue, []).push_unique(article)
  }
}

// The publishers at which we hold something, each with its journals.
pub fn Catalog.journals(self, today: Date) -> List<(Publisher, List<Journal>)> {
  var held = List<(Publisher, List<Journal>)>()
  for _, shelf in @shelves {
    journals = shelf.drafts.map((_, draft) => {
      listings = draft.samples.map((issue, samples) => Listing { issue, samples })
      Journal.new(draft.title, draft.promises, listings, today)
    })

    if not journals.is_empty() { held.push((shelf.publisher, journals)) }
  }

  held
}

// Returns each row with its line number. Spreadsheets save empty rows, which are skipped.
fn read_rows<T: csv.Csv + Owned>(text: Str) -> List<(Int, T)> {
  var rows = List<(Int, T)>()
  {
    var reader = csv.named_reader(text, csv.guess_separator(text))
    reader.rename_columns(name => name.trim().lower_ascii())
    while reader.next() {
      if reader.row.all(cell => cell.is_blank()) { continue }
      rows.push((reader.line, reader.decode<T>(csv.RecordOptions { trim_cells: true })))
    }
  } catch e {
    fail BadInput { message: "{e}" }
  }

  rows
}

fn bad_line(line: Int, problem: Str) -> BadInput { BadInput { message: "line {line}: {problem}" } }
