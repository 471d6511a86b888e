expect "{Issue { date: :year(1998), volume: "12", number: "3" }}" == "1998 vol. 12 no. 3"
expect "{Issue { date: :year(1998) }}" == "1998"

test "issues of one date are ordered by their numbers" {
  numbers: List<Text> = ["Suppl", "10", "3-4", "9", "1"]
  issues = numbers.map(number => Issue { date: :year(1998), number })
  expect issues.sorted_by(issue => issue.order()).map(issue => issue.number).join(" ")
    == "1 3-4 9 10 Suppl"
}

fn is_same(first: (Str, Str, Str), second: (Str, Str, Str)) -> Bool {
  issues = [first, second].map(((date, volume, number)) => {
    Issue { date: Period.read(date) else panic("that's a date"), volume, number }
  })

  issues[0].is_same_as(issues[1])
}

test "an issue is the same if its numbers agree and its dates overlap" {
  expect is_same(("1998-03", "12", "3"), (each("1998", "1998-03", "1998-03-15"), "12", "3"))
  expect not is_same(
    ("1998-03", "12", "3"),
    each(("1998-03", "12", "4"), ("1998-03", "13", "3"), ("1998-04", "12", "3")),
  )
  expect not is_same(("1998-03", "12", ""), ("1998", "12", ""))
}
