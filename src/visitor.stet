// Requests articles from one publisher, one at a time and within its limit.
import tasks
import web
import ./answer { Answer, Markers }
import ./pace { Pace }
import ./publisher { Article, Publisher }

const user_agent = "access-check (library holdings check)"
const max_redirects = 10
const max_page_bytes = 8 << 20
const request_timeout = 60s
const pause_when_throttled = 60s  // unless the publisher says how long

// Nothing more can be asked of this publisher in this run.
pub data Stopped { reason: Text }

// `patience` is the longest that we wait for a site that's down or has asked for a pause.
pub type Visitor {
  pub readonly publisher: Publisher,
  pub readonly patience: Duration,
  pub readonly requests: Int = 0,
  pace: Pace,
}
  // The pace is this publisher's own, and a turn that has been put off is never brought forward.
  claim @pace.interval.micros() * @publisher.limit.requests >= @publisher.limit.seconds * 1_000_000
  claim every method {
    identical(@publisher, old @publisher) and @pace.ready_at >= old @pace.ready_at
  }

pub fn Visitor.new(take publisher: Publisher, patience: Duration) -> Visitor {
  Visitor { pace: Pace.new(publisher.limit, read_clock()), publisher, patience }
}

pub fn rest(time: Duration) {
  if tasks.sleep(time) is not :woke { fail interrupted() }
}

// The claims below are about our own readings of the clock, and not the HTTP client's.
fn read_clock() -> MonotonicTime { Clock.monotonic() }
fn read_date() -> Moment { Clock.now() }

fn interrupted() -> Stopped { Stopped { reason: "the run was interrupted" } }

// Redirects are followed here and not by the HTTP client, since each counts against the limit.
//
// Many sites recognize the library by setting a cookie and redirecting, and refuse a reader who
// drops it. Cookies last for one article, so that no answer depends on what was read before.
pub fn Visitor.ask(edit self, article: Article) -> Answer {
  // It begins with this article, and a clear answer is that of the last page that it led to.
  claim before Visitor.send(_, page, _) { Visitor.send called or page == article }
  claim if succeeds and result.kind is not :unclear {
    last Visitor.send returned reply and reply.1 == result
  }

  var page = article, cookies = Map<Text, Text>()
  for _ in 0..=max_redirects {
    (sent, heard) = @send(page, cookies)
    :response(response) = sent else return heard
    target = answer.redirect_target(response) else return heard
    if heard.kind is not :unclear { return heard }
    keep_cookies(edit cookies, response)
    page = @publisher.follow(page, target)
      else return answer.unclear("a redirect to another site, {target.cut('?').0}")
  }

  answer.unclear("too many redirects")
}

fn keep_cookies(edit cookies: Map<Text, Text>, response: web.Response) {
  for header in response.headers.all("set-cookie") {
    if header.cut(';').0.cut('=') is (name, some(value)) { cookies[name.trim()] = value.trim() }
  }
}

fn Visitor.send(edit self, page: Article, cookies: Map<Text, Text>) -> (web.SendResult, Answer) {
  // This page is the one that's requested, and only the site's response can give a clear answer.
  claim before web.Client.send(client, path, _) {
    identical(client.site, old @publisher.site) and identical(path, page.path)
  }

  claim if succeeds and result.1.kind is not :unclear {
    last web.Client.send returned :response(response)
      and result.1 == answer.classify(response, @publisher.markers)
  }

  // No request starts before its turn, and each one puts off the next by the whole interval.
  claim before web.Client.send(_, _, _) {
    last read_clock returned now and now >= old @pace.ready_at
  }

  claim after web.Client.send(_, _, _) returned _ { read_clock called }
  claim web.Client.send never called
    or (last read_clock returned ended and @pace.ready_at >= ended + old @pace.interval)
  claim web.Client.send.calls.size <= 1
  claim web.Http.send.calls.size <= 1  // The client neither retries nor follows a redirect.

  // It also puts off the next by the whole pause that its response asked for, even if we then stop.
  claim web.Client.send never called
    or (last web.Client.send returned sent
      and last read_date returned now
      and last read_clock returned ended
      and @pace.ready_at >= ended + pause_asked_for(sent, @publisher.markers, now))

  loop {
    now = read_clock()
    if now >= @pace.ready_at { break }
    rest(@pace.ready_at - now)
  }

  // On a connection that's used again, the client may repeat a lost request without waiting.
  var headers: List<(Str, Str)> = [("connection", "close"), ("user-agent", user_agent)]
  cookie_line = cookies.map((name, value) => "{name}={value}").join("; ")
  if not cookies.is_empty() { headers.push(("cookie", cookie_line)) }

  request = web.Request {
    headers,
    credential_headers: web.allow_credential_headers(),
    timeout: request_timeout,
    max_body: max_page_bytes,
    truncate_body: true,
    decompress: true,
  }

  sent = web.Client { site: @publisher.site }.send(page.path, request)
  @requests += 1

  heard = match sent {
    :response(response) => answer.classify(response, @publisher.markers)
    else => answer.unclear(sent.describe())
  }

  pause = requested_pause(sent, heard, read_date())
  if heard.kind is :throttled { @pace.slow_down() }
  @pace.note_request(read_clock(), pause else 0s)

  if tasks.is_canceled() { fail interrupted() }
  if pause is some(time) and time > @patience {
    fail Stopped { reason: "it needs a pause of {time} ({heard.detail})" }
  }

  (sent, heard)
}

// What Retry-After says, with any status. Without it, a 429 or a robot check asks for a minute.
spec fn pause_asked_for(sent: web.SendResult, markers: Markers, now: Moment) -> Duration {
  match sent {
    :response(response) => response.retry_after(now, limit: forever)
      else if answer.says_slow_down(response, markers) { 60s } else { 0s }
    else => if sent.status() == 429 { 60s } else { 0s }
  }
}

fn requested_pause(sent: web.SendResult, heard: Answer, now: Moment) -> Duration? {
  claim if sent is :response(response)
      and response.retry_after(now, limit: forever) is some(asked) {
    result == asked
  } else if heard.kind is :throttled or sent.status() == 429 {
    result == 60s
  } else {
    result is none
  }

  if sent is :response(response) and response.retry_after(now, limit: forever) is some(pause) {
    return pause
  }

  if heard.kind is :throttled or sent.status() == 429 { pause_when_throttled } else { none }
}
