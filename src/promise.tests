// The standing of an issue on 2027-03-10.
fn standing(issue: Str, from: Str = "", to: Str = "", embargo: Str = "") -> Standing {
  promise = Promise {
    from: Period.read(from),
    to: Period.read(to),
    embargo: Embargo.parse(embargo) else panic("that's an embargo"),
  }

  date = Period.read(issue) else panic("that's a date")
  promise.standing(date, Date { year: 2027, month: 3, day: 10 })
}

test "a range includes all of its first and last years" {
  expect standing(each("1995", "1995-01-01", "2000-12"), from: "1995", to: "2000") is :due
  expect standing(each("1994-12-31", "2001-01"), from: "1995", to: "2000") is :not_paid_for
}

test "an issue that may lie outside the range is only partly due" {
  expect standing("1995", from: each("1995-01-02", "1995-07", "1995-12-31")) is :partly_due
  expect standing("2000-06", to: each("2000-06-01", "2000-06-15", "2000-06-29")) is :partly_due
  expect standing("2000", from: "2000-06-15", to: "2000-06-15") is :partly_due
}

test "the edge of a rolling window can split an issue's date too" {
  expect standing("2025", embargo: "R18M") is :partly_due
  expect standing("2027-02", embargo: "R11D") is :partly_due

  // The window begins in October. The range and the window have to share a day.
  expect standing("2025", to: "2025-10-01", embargo: "R18M") is :partly_due
  expect standing("2025", to: "2025-09", embargo: "R18M") is :not_paid_for
}

test "an issue that's partly promised waits from its own last day, and not the range's" {
  expect standing("2026", to: "2026-01", embargo: "P3M") is :waiting
  expect standing("2026", to: "2026-01", embargo: "P2M") is :partly_due
  expect standing("2027", to: "2027-01") is :waiting
}

test "an issue that may not be out yet is waiting" {
  expect standing(each("2027", "2027-03", "2027-03-10", "9999-12-31")) is :waiting
  expect standing(each("2026", "2027-02", "2027-03-09")) is :due
}

test "the newest issues are withheld" {
  expect standing("2026-09-01", embargo: "P6M") is :waiting
  expect standing("2026-08-31", embargo: "P6M") is :due
  expect standing(each("2026", "2026-03"), embargo: "P1Y") is :waiting
  expect standing("2026-02", embargo: "P1Y") is :due
  expect standing("2027-02-08", embargo: "P30D") is :waiting
  expect standing("2027-02-07", embargo: "P30D") is :due
  expect standing("0001", embargo: "P9223372036854775807Y") is :waiting
}

test "a rolling window drops the oldest issues" {
  expect standing("2026-01", embargo: "R2Y") is :due
  expect standing("2025-12", embargo: "R2Y") is :not_paid_for
  expect standing("2027-01", embargo: "R3M") is :due
  expect standing("2026-12", embargo: "R3M") is :not_paid_for
  expect standing("2027-03-01", embargo: "R10D") is :due
  expect standing("2027-02-28", embargo: "R10D") is :not_paid_for
  expect standing("2027-01", embargo: "r2y; p6m") is :waiting
}

test "an embargo that can't be understood is refused" {
  expect Embargo.parse(each("6M", "P", "PM", "P0M", "P-1M", "P6W", "P6é", "P1Y;P2Y", "P1Y;"))
    is none
}
