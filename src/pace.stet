// When a publisher may be sent its next request.
import json { Json }

const max_slowdown = 8

pub type Requests = Int where it >= 1
pub type Seconds = Int where 1 <= it <= 366 * 86_400

// A publisher allows this many requests in this many seconds.
pub data Limit is Json { requests: Requests, seconds: Seconds }

// Requests are spaced evenly, and each wait is counted from the end of the request before it. So
// the limit holds by the publisher's clock however the network delays them, and whichever way the
// publisher counts. It's unique, since a copy would hand out the same turns again.
pub unique type Pace {
  pub readonly interval: Duration,
  slowdown: Slowdown = 1,
  pub readonly ready_at: MonotonicTime,
} where interval > 0s

type Slowdown = Int where 1 <= it <= max_slowdown

// The first request waits too, since another run may have only just ended.
pub fn Pace.new(limit: Limit, now: MonotonicTime) -> Pace {
  claim result.interval.micros() * limit.requests >= limit.seconds * 1_000_000
  claim result.ready_at == now + result.interval

  interval = (limit.seconds * 1_000_000).ceil_div(limit.requests) * 1us
  Pace { interval, ready_at: now + interval }
}

// Records a request that has just ended, and the pause that its response asked for.
pub fn Pace.note_request(edit self, ended: MonotonicTime, pause: Duration) {
  claim @ready_at >= ended + @interval and @ready_at >= ended + pause
  claim @interval == old @interval and @ready_at >= old @ready_at

  @ready_at = max(@ready_at, ended + max(@interval * @slowdown, pause))
}

// A publisher that throttles us has a tighter limit than we were told.
pub fn Pace.slow_down(edit self) { @slowdown = min(@slowdown * 2, max_slowdown) }
