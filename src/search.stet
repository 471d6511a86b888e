// Finds the edges of gaps by bisection. It sees a journal as one mark for each issue, oldest first.

pub type Verdict = open | closed | undecided

// An `untested` issue may be inferred from its neighbors, but one that's `must_test` never is.
pub type Mark = not_due | untested | must_test | tested(Verdict)

// Whether the nearest tests on both sides of an untested issue gave this verdict, with nothing but
// untested issues between them.
pub spec fn lies_between(marks: [Mark], at: Int, verdict: Verdict) -> Bool {
  any left in 0..at {
    any right in at + 1..marks.size { encloses(marks, left, right, verdict) }
  }
}

spec fn encloses(marks: [Mark], left: Int, right: Int, verdict: Verdict) -> Bool {
  0 <= left < right < marks.size
    and marks[left] == :tested(verdict)
    and marks[right] == :tested(verdict)
    and every between in left + 1..right { marks[between] is :untested }
}

// The verdict that an untested issue takes from the tests around it, if they agree.
pub fn infer(marks: [Mark], at: Size) -> Verdict? {
  require at < marks.size and marks[at] is :untested
  claim if result is some(verdict) {
    verdict is not :undecided and lies_between(marks, at, verdict)
  }

  claim if lies_between(marks, at, :open) { result == :open }
  claim if lies_between(marks, at, :closed) { result == :closed }

  left = try marks[..at].find_last_where(mark => mark is not :untested)
  agreement(marks, left, end_of_run(marks, at))
}

// An issue that must be tested, or the middle of a run of untested issues that can't be inferred,
// or none if the search is over. Nothing is inferred from an undecided test, so the issues beside
// one get tested too.
pub fn next_test(marks: [Mark]) -> Size? {
  claim if result is some(at) { at < marks.size and marks[at] is :untested | :must_test }
  claim if result is none {
    every mark in marks { mark is not :must_test }
  }

  claim if result is none {
    every at in 0..marks.size {
      if marks[at] is :untested {
        lies_between(marks, at, :open) or lies_between(marks, at, :closed)
      }
    }
  }

  var start = 0
  while start < marks.size {
    end = end_of_run(marks, start)
    if marks.get(end) == :must_test { return end }
    if end > start and agreement(marks, start - 1, end) is none { return (start + end) / 2 }
    start = end + 1
  }

  none
}

// Where the untested issues that begin at `start` end.
fn end_of_run(marks: [Mark], start: Size) -> Size {
  require start <= marks.size
  claim start <= result <= marks.size
  claim every at in start..result { marks[at] is :untested }
  claim result == marks.size or marks[result] is not :untested

  var end = start
  while end < marks.size and marks[end] is :untested { end += 1 }
  end
}

fn agreement(marks: [Mark], left: Int, right: Int) -> Verdict? {
  match (try marks.get(left), try marks.get(right)) {
    (:tested(:open), :tested(:open)) => :open
    (:tested(:closed), :tested(:closed)) => :closed
    else => none
  }
}
