fn days_of(text: Str) -> Text? {
  period = try Period.read(text)
  "{period.first_day()} to {period.last_day()}"
}

expect days_of("1998") == "1998-01-01 to 1998-12-31"
expect days_of("2024-02") == "2024-02-01 to 2024-02-29"
expect days_of("2024-02-10") == "2024-02-10 to 2024-02-10"

test "anything else isn't a date" {
  expect days_of(each("", "98", "-998", "1998-13", "1998-3", "2023-02-29", "March 1998")) is none
}

test "a period reads back from its text" (period: Period) {
  expect Period.read("{period}") == period
}
