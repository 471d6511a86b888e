fn marks_of(picture: Str) -> List<Mark> {
  picture.bytes.map(letter => match letter {
    'O' => Mark.tested(:open)
    'C' => Mark.tested(:closed)
    'U' => Mark.tested(:undecided)
    '.' => Mark.untested
    '!' => Mark.must_test
    else => Mark.not_due
  })
}

expect infer(marks_of("O..O"), 1) == :open
expect infer(marks_of("OC.C"), 2) == :closed

test "nothing is inferred unless both sides agree" {
  expect infer(marks_of(each("O.C", "C.", "..C", "C.-C", "C.UC", "U.U", "C.!C")), 1) is none
}

expect next_test(marks_of("")) is none
expect next_test(marks_of("O..OC.C-U")) is none
expect next_test(marks_of("O..O.....C")) == 6
expect next_test(marks_of("U.U")) == 1
expect next_test(marks_of("O!O")) == 1

// Searches a journal whose true verdicts are known, starting from tests of its two ends.
fn search(truth: [Verdict]) -> List<Mark> {
  var marks = List.filled(truth.size, Mark.untested)
  for at in [0, truth.size - 1] { marks[at] = :tested(truth[at]) }
  while next_test(marks) is some(at) { marks[at] = :tested(truth[at]) }
  marks
}

test "one change among 1,026 issues is found with about ten tests" {
  first_closed = each(1, 2, 300, 513, 1024, 1025)
  marks = search(List.filled_by(1026, at => if at < first_closed {
    Verdict.open
  } else {
    Verdict.closed
  }))

  expect marks[first_closed - 1] == :tested(:open) and marks[first_closed] == :tested(:closed)
  expect marks.count(mark => mark is :tested(_)) <= 2 + 11
}
