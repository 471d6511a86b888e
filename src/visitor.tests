import sim
import ./fixtures { article, north }

with web.Http = web.FakeHttp {}

// Asks once for each of `count` articles, and returns the last answer and the seconds that it took.
fn ask_with(replies: [web.SendResult], count: Int = 1) -> (Answer, Int) {
  sim.set_max_delay(0ms)
  web.Http.replies = copy replies
  began = Clock.monotonic()
  var visitor = Visitor.new(north(), 10m)
  for _ in 1..count { _ = visitor.ask(article("/doi/a")) }
  (visitor.ask(article("/doi/a")), (Clock.monotonic() - began).seconds())
}

fn redirect(to: Str) -> web.SendResult { web.reply(302, headers: [("location", to)]) }

test "each redirect waits its turn" {
  (heard, seconds) = ask_with([redirect("b"), redirect("/pdf/c"), web.reply(200, "%PDF-1.4")])
  expect heard.kind is :served and seconds == 18
  expect web.Http.sent.map(sent => sent.url.trim_prefix("https://north.example"))
    == ["/doi/a", "/doi/b", "/pdf/c"]
}

test "a redirect to another site or a sign-in page isn't followed" {
  expect ask_with([redirect("https://south.example/a?session=1")]).0
    == answer.unclear("a redirect to another site, https://south.example/a")
  expect ask_with([redirect("/login?from=a")]).0.kind is :refused
  expect web.Http.sent.size == 2
}

test "a loop of redirects ends" {
  expect ask_with(List.filled(20, redirect("/doi/a"))).0 == answer.unclear("too many redirects")
}

test "a request that's lost is unclear, and isn't sent again" {
  expect ask_with([:timed_out]).0.kind is :unclear and web.Http.sent.size == 1
}

test "a pause is kept, whether or not the publisher says how long" {
  expect ask_with([web.reply(503, headers: [("retry-after", "200")])], count: 2).1 == 206
  expect ask_with([web.reply(429)], count: 2).1 == 66
}

test "a pause is kept whatever it comes with" {
  status = each(200, 302, 403, 429, 503)
  expect ask_with([web.reply(u16(status), headers: [("retry-after", "200")])], count: 2).1 == 206
}

test "a pause may be given as a date" {
  // The first request is sent at 09:00:06.
  headers: [(Str, Str)] = [("retry-after", "Mon, 01 Mar 2027 09:05:00 GMT")]
  expect 299 <= ask_with([web.reply(503, headers: headers)], count: 2).1 <= 301
}

test "a redirect isn't followed until its pause is over" {
  slowly = web.reply(302, headers: [("location", "b"), ("retry-after", "200")])
  (heard, seconds) = ask_with([slowly, web.reply(200, "Full text")])
  expect heard.kind is :served and seconds == 206
}

test "a throttling that can't be read in full pauses for a minute" {
  expect ask_with([web.reply(503, headers: [("retry-after", "soon")])], count: 2).1 == 66
  expect ask_with([:truncated(429, :timed_out)], count: 2).1 == 66
}

test "being throttled slows the later requests" {
  expect ask_with([web.reply(429, headers: [("retry-after", "0")])], count: 3).1 == 6 + 12 + 12
}

test "a pause that's longer than our patience stops the visit" {
  expect ask_with([web.reply(429, headers: [("retry-after", "601")])]) fails Stopped { .. }
}

test "cookies follow an article's redirects, and are then forgotten" {
  headers: [(Str, Str)] = [
    ("location", "?cookieSet=1"),
    ("set-cookie", "session=a=1; Path=/; HttpOnly"),
    ("Set-Cookie", "library=7"),
  ]
  _ = ask_with([web.reply(302, headers: headers), web.reply(200, "Full text")], count: 2)
  expect web.Http.sent.map(sent => "{sent.header("cookie") else "none"}")
    == ["none", "session=a=1; library=7", "none"]
}
