// Dates as catalogs give them. An issue may be dated by its year, its month or its day.
import time { Date, YearMonth }

pub type Period = year(time.Year) | month(YearMonth) | day(Date)

pub fn Period.first_day(self) -> Date {
  match self {
    :year(year) => Date { year, month: 1, day: 1 }
    :month(month) => month.first_day()
    :day(day) => day
  }
}

pub fn Period.last_day(self) -> Date {
  claim @first_day() <= result

  match self {
    :year(year) => Date { year, month: 12, day: 31 }
    :month(month) => month.last_day()
    :day(day) => day
  }
}

pub fn Period.year_number(self) -> time.Year { @first_day().year }

pub Period is Shown {
  fn text(self) -> Text {
    match self {
      :year(year) => year.zero_pad(4)
      :month(month) => "{month}"
      :day(day) => "{day}"
    }
  }
}

pub Period is FromText {
  misfit = "must be a date such as 1998, 1998-03 or 1998-03-15"

  fn read(text: Str) -> Period? {
    match text.size {
      4 => :year(try time.Year.of(try text.parse_digits(10)))
      7 => :month(try YearMonth.parse(text))
      else => :day(try Date.parse(text))
    }
  }
}
