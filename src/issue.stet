// One issue of a journal, as a librarian cites it.
import ./period { Period }

// `volume` and `number` are empty if the journal has none.
pub data Issue { date: Period, volume: Text = "", number: Text = "" }

pub Issue is Shown {
  fn text(self) -> Text {
    var text = "{@date}"
    if not @volume.is_empty() { text.add(" vol. {@volume}") }
    if not @number.is_empty() { text.add(" no. {@number}") }
    text
  }
}

// Two publishers may date one issue more or less exactly, so its number has to agree and its dates
// only have to overlap. With no number, only the very same date will do.
pub fn Issue.is_same_as(self, other: Issue) -> Bool {
  if @number != other.number or @volume != other.volume { return false }
  if @number.is_empty() { return @date == other.date }
  @date.first_day() <= other.date.last_day() and other.date.first_day() <= @date.last_day()
}

// Orders issues by date, and those of one date by number, so that no. 10 follows no. 9.
pub fn Issue.order(self) -> (Int, Int, Int) {
  (@date.first_day().day_number(), rank(@volume), rank(@number))
}

// A double issue such as "3-4" ranks as 3, and one with no number, such as "Suppl", comes last.
fn rank(label: Str) -> Int {
  label.bytes[..label.skip(0, digits)].parse_digits(10) else Int.max_value()
}

const digits = ascii_set("0123456789")
