// Reads what the program wrote, for the tests that run the real main.
import csv
import server/scenarios { peer_address, read_file }

// A row of details.csv. `article` is without its site's address.
pub data Detail {
  publisher: Text,
  journal: Text,
  date: Text,
  volume: Text,
  number: Text,
  result: Text,
  basis: Text,
  evidence: Text,
  article: Text,
  filled_by: Text,
}

pub fn details() -> List<Detail> {
  rows = csv.rows(read_file("details.csv") else panic("the details weren't saved"), ',')
  rows[1..].map(row => Detail {
    publisher: row[0],
    journal: row[1],
    date: row[2],
    volume: row[3],
    number: row[4],
    result: row[5],
    basis: row[6],
    evidence: row[7],
    article: row[8].trim_prefix(peer_address(row[0])),
    filled_by: row[10],
  })
}

pub fn Detail.is_in(self, publisher: Str, title: Str) -> Bool {
  @publisher == publisher and @journal.equals_no_case_ascii(title)
}

pub fn Detail.is_tested(self, result: Str) -> Bool { @basis == "tested" and @result == result }
pub fn Detail.is_complaint(self) -> Bool { @result == "closed" and @filled_by.is_empty() }
pub fn Detail.is_unsettled(self) -> Bool { @result == "undecided" or @result == "not checked" }
