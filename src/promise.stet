// What a subscription promises: a range of dates, less the issues that an embargo withholds.
import time { Date }
import ./period { Period }

pub type Length = Int where it >= 1
pub type Span = days(Length) | months(Length) | years(Length)

// The two moving walls of KBART, the format in which publishers list their holdings. `P6M`
// withholds the newest six months, `R10Y` promises only the newest ten years, and `R10Y;P6M` does
// both.
pub data Embargo { withheld: Span? = none, only_newest: Span? = none }

// A missing `from` or `to` leaves the range open at that end.
pub data Promise { from: Period? = none, to: Period? = none, embargo: Embargo = Embargo {} }

// An issue is `partly_due` if its waiting period is over, but only some of the days that its date
// can mean are promised. The dates can't show whether we pay for it.
pub type Standing = not_paid_for | waiting | partly_due | due

// Whether a subscription pays for what came out on this day, with or without a wait.
pub spec fn Promise.covers(self, day: Date, today: Date) -> Bool {
  (if @from is some(from) { from.first_day() <= day })
    and (if @to is some(to) { day <= to.last_day() })
    and (if @embargo.only_newest is some(span) { is_among_newest(day, span, today) })
}

pub spec fn Promise.covers_some(self, issue: Period, today: Date) -> Bool {
  any day: Date {
    issue.first_day() <= day <= issue.last_day() and @covers(day, today)
  }
}

pub spec fn Promise.covers_all(self, issue: Period, today: Date) -> Bool {
  every day: Date {
    if issue.first_day() <= day <= issue.last_day() { @covers(day, today) }
  }
}

pub spec fn Promise.has_waited(self, issue: Period, today: Date) -> Bool {
  not is_waiting(issue.last_day(), @embargo.withheld, today)
}

// An issue that's dated only by its month or year may have come out on any day of it. So it's due
// only if it would be on every one of them, and paid for if it would be on any.
pub fn Promise.standing(self, issue: Period, today: Date) -> Standing {
  // No issue that we may pay for is written off, and none that we may not pay for is due.
  claim (result is :not_paid_for) == not @covers_some(issue, today)
  claim (result is :due) == (@covers_all(issue, today) and @has_waited(issue, today))
  claim if result is not :not_paid_for { (result is :waiting) == not @has_waited(issue, today) }

  // The promised days are unbroken, so two of the issue's days speak for all of them.
  latest = if @to is some(to) { min(issue.last_day(), to.last_day()) } else { issue.last_day() }
  if latest < issue.first_day() or not @has_begun_by(latest, today) { return :not_paid_for }
  if is_waiting(issue.last_day(), @embargo.withheld, today) { return :waiting }
  if latest == issue.last_day() and @has_begun_by(issue.first_day(), today) {
    :due
  } else {
    :partly_due
  }
}

// Whether a day is neither before the range nor too old for its rolling window.
fn Promise.has_begun_by(self, day: Date, today: Date) -> Bool {
  if @from is some(from) and day < from.first_day() { return false }
  is_among_newest(day, @embargo.only_newest else return true, today)
}

// An issue that isn't out yet is waiting too, even with no embargo.
fn is_waiting(published: Date, withheld: Span?, today: Date) -> Bool {
  // Nobody complains before the agreed time has passed, counting from the day of publication.
  claim if not result { published < today }
  claim if not result and withheld is some(span) { has_passed(span, published, today) }

  // Nor is a complaint held back for more than a month after that.
  claim if result and published < today {
    withheld is some(span) and not has_passed(span, published, Date { ..today, day: 1 })
  }

  if published >= today { return true }
  months_old = published.year_month().months_until(today.year_month())
  match withheld else return false {
    :days(days) => time.days_between(published, today) <= days
    :months(months) => months_old <= months
    :years(years) => months_old.ceil_div(12) <= years
  }
}

// Whether `today` is after the day on which `span` has run from `start`.
spec fn has_passed(span: Span, start: Date, today: Date) -> Bool {
  match span {
    :days(days) => today.day_number() > start.day_number() + days
    :months(months) => is_later_by_months(start, months, today)
    :years(years) => is_later_by_months(start, 12 * years, today)
  }
}

spec fn is_later_by_months(start: Date, months: Int, today: Date) -> Bool {
  end_month = 12 * start.year + start.month + months
  this_month = 12 * today.year + today.month
  this_month > end_month or (this_month == end_month and today.day > start.day)
}

// As in KBART, the current day, month or year is the first of the span.
fn is_among_newest(published: Date, span: Span, today: Date) -> Bool {
  match span {
    :days(days) => time.days_between(published, today) < days
    :months(months) => published.year_month().months_until(today.year_month()) < months
    :years(years) => today.year - published.year < years
  }
}

fn read_span(text: Str) -> Span? {
  unit = text.last_bytes(1)
  length = try Length.of(try text.trim_suffix(unit).parse_digits(10))
  match unit {
    "D" => :days(length)
    "M" => :months(length)
    "Y" => :years(length)
    else => none
  }
}

// Reads KBART's notation. An empty text is no embargo.
pub fn Embargo.parse(text: Str) -> Embargo? {
  var embargo = Embargo {}
  if text.is_empty() { return embargo }

  for part in text.upper_ascii().split(';') {
    wall = part.trim()
    if wall.strip_prefix("P") is some(span) and embargo.withheld is none {
      embargo.withheld = try read_span(span)
    } else if wall.strip_prefix("R") is some(span) and embargo.only_newest is none {
      embargo.only_newest = try read_span(span)
    } else {
      return none
    }
  }

  embargo
}
