// Fake publishers, for the tests that run the real main. Those begin on 2027-03-01 at 09:00 UTC.
import time { YearMonth }
import server/scenarios { FakeResponse, PeerRequest, Peers, peer_address }

// A site with a monthly journal, Tides, whose issues are dated from `first_month` on. `issues` has
// a letter for each: `o` is served, `c` is refused, `?` has a broken link and `-` isn't listed.
pub data Site {
  name: Text,
  issues: Text,
  // The same for a second journal, Dunes, whose issues have the same dates and numbers.
  dunes: Text = "",
  // If there are any, the issues have these dates instead, and are numbered from 1.
  dates: List<Text> = [],
  // These requests, counted from 0, meet an outage in which every page is forbidden.
  outage: (Int, Int) = (0, 0),
  // This request is told to come back in 100 seconds.
  throttled_request: Int? = none,
  requests: List<(MonotonicTime, Text)> = [],
}

pub const titles: List<Text> = ["Tides", "Dunes"]

pub fn Site.letters(self, title: Str) -> Str {
  if title.equals_no_case_ascii("Tides") { @issues } else { @dunes }
}

pub fn path_of(title: Str, at: Int) -> Text { "{title.lower_ascii()}/{at}" }

pub fn Site.was_asked_for(self, title: Str, at: Int) -> Bool {
  @requests.any(((_, path)) => path == path_of(title, at))
}

pub const first_month = YearMonth { year: 2025, month: 1 }

pub shared data Sites { sites: List<Site> = [] }

pub Sites is Peers {
  fn respond(edit self, request: PeerRequest) -> FakeResponse {
    edit site = @sites.first_where(site => site.name == request.peer) else panic("no such site")
    number = site.requests.size
    now = Clock.monotonic()
    if site.requests.last() is some((previous, _)) {
      // No publisher is asked faster than its limit allows, or during a pause that it asked for.
      expect now - previous >= if site.throttled_request == number - 1 { 100s } else { 6s }
    }

    site.requests.push((now, request.route[1..].join("/")))
    if site.throttled_request == number {
      return FakeResponse { status: 429, headers: [("retry-after", "100")] }
    }

    if site.outage.0 <= number < site.outage.1 { return FakeResponse { status: 403 } }
    match request.route {
      ["GET", "free"] => FakeResponse { body: "Full text" }
      ["GET", title, at] => page(site.letters(title)[at.to_int() else panic("no such issue")])
      else => FakeResponse { status: 404 }
    }
  }
}

table page(letter: u8) -> FakeResponse {
  'o'  => FakeResponse { body: "Full text" }
  'c'  => FakeResponse { body: "Buy" }
  else => FakeResponse { status: 404 }
}

pub fn month_at(at: Int) -> YearMonth { first_month.plus_months(at) else panic("that's a month") }

pub fn publishers_file(sites: [Site]) -> Text {
  entries = sites.map(site => {
    `{"name": "NAME", "site": "SITE", "limit": {"requests": 10, "seconds": 60},`
        .replace("NAME", site.name)
        .replace("SITE", peer_address(site.name))
      + `"free_articles": ["/free"], "markers": {"full_text": ["Full text"], "refusal": ["Buy"]}}`
  })

  "\{\"publishers\": [{entries.join(",")}]\}"
}

pub fn samples_file(sites: [Site]) -> Text {
  var text = "publisher,journal,date,volume,issue,article\n"
  for site in sites {
    for title in titles {
      for at, letter in site.letters(title).bytes {
        if letter == '-' { continue }
        issue = if site.dates.is_empty() {
          "{month_at(at)},,"
        } else {
          "{site.dates[at]},,{at + 1}"
        }

        text.add("{site.name},{title},{issue},/{path_of(title, at)}\n")
      }
    }
  }

  text
}
