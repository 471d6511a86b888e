const start = MonotonicTime.distant_past()

fn ten_a_minute() -> Pace { Pace.new(Limit { requests: 10, seconds: 60 }, start) }

expect ten_a_minute().ready_at == start + 6s
expect Pace.new(Limit { requests: 3, seconds: 1 }, start).interval == 333_334us

test "the wait is the interval, or a longer pause" {
  var pace = ten_a_minute()
  pace.note_request(start + 10s, 2s)
  expect pace.ready_at == start + 16s
  pace.note_request(start + 20s, 90s)
  expect pace.ready_at == start + 110s
}

test "each throttling doubles the wait, up to eight times the interval" {
  var pace = ten_a_minute()
  for wait in [12s, 24s, 48s, 48s] {
    pace.slow_down()
    pace.note_request(start, 0s)
    expect pace.ready_at == start + wait
  }
}
