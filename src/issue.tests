expect "{Issue { date: :year(1998), volume: "12", number: "3" }}" == "1998 vol. 12 no. 3"
expect "{Issue { date: :year(1998) }}" == "1998"

test "issues of one date are ordered by their numbers" {
  numbers: List<Text> = ["Suppl", "10", "3-4", "9", "1"]
  issues = numbers.map(number => Issue { date: :year(1998), number })
  expect issues.sorted_by(issue => issue.order()).map(issue => issue.number).join(" ")
    == "1 3-4 9 10 Suppl"
}
