import web
import ./fixtures { article, north }

with web.Http = web.FakeHttp {}

// A script has a letter for each of the site's responses, and it sends 404 once they run out.
fn reply_for(letter: u8) -> web.SendResult {
  match letter {
    'S' => web.reply(200, "Full text")
    'R' => web.reply(200, "Buy")
    'T' => web.reply(429)
    'E' => web.reply(500)
    else => :timed_out
  }
}

fn examine(script: Str, samples: [Str] = ["/a"]) -> Finding {
  web.Http.replies = script.bytes.map(letter => reply_for(letter))
  var prober = Prober.new(Visitor.new(north(), 10m))
  prober.examine(samples.map(path => article(path)))
}

fn asked() -> Text {
  web.Http.sent.map(sent => sent.url.trim_prefix("https://north.example")).join(" ")
}

test "an open issue takes one request, once the site is known to work" {
  expect examine("SS").verdict is :open and asked() == "/free/1 /a"
}

test "a closed issue is refused twice, between free articles that open" {
  finding = examine("SRSRS")
  expect finding.verdict is :closed and finding.detail == "a page with 'Buy'"
  expect asked() == "/free/1 /a /free/1 /a /free/1"
}

test "refusals during an outage don't close an issue" {
  expect examine(each("SRSS", "SRRRRSS", "SRSRRSS", "SRSR-SS", "SRSRTSS")).verdict is :open
}

test "an issue is still found closed after an outage or a throttling" {
  expect examine(each("SEEEESRSRS", "STSRSRSRS")).verdict is :closed
}

test "an article that fails while the site works is undecided" {
  finding = examine("SESES")
  expect finding.verdict is :undecided and finding.detail == "HTTP 500"
}

test "an article that's never refused twice running is undecided" {
  finding = examine("S" + "RSES".repeat(3))
  expect finding.verdict is :undecided and finding.detail == "a page with 'Buy', and then HTTP 500"
}

test "a second sample stands in for one that fails" {
  finding = examine("SESESS", ["/a", "/b", "/c"])
  expect finding.verdict is :open and finding.address == "https://north.example/b"
}

test "a second free article stands in for one that has moved" {
  expect examine("ESRSRS").verdict is :closed
  expect asked() == "/free/1 /free/2 /a /free/2 /a /free/2"
}

test "a site that stays down is given up, and no sample is requested" {
  began = Clock.monotonic()
  expect examine("") fails Stopped { reason: "no free article would open (HTTP 404)" }
  expect 10m <= Clock.monotonic() - began < 11m and not asked().contains("/a")
}
