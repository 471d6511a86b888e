// Values that several modules' tests share.
import time
import ./answer { Markers }
import ./pace { Limit }
import ./period { Period }
import ./promise { Embargo, Promise }
import ./publisher { Article, Entry, Publisher }

// It allows a request every six seconds.
pub fn north() -> Publisher {
  Publisher.new(Entry {
    name: "North",
    site: "https://north.example",
    limit: Limit { requests: 10, seconds: 60 },
    free_articles: ["/free/1", "/free/2"],
    markers: Markers { full_text: ["Full text"], refusal: ["Buy"], refusal_address: ["/login"] },
  })
}

pub fn article(path: Str) -> Article { north().article(path) else panic("that's on the site") }

pub const today = time.Date { year: 2027, month: 3, day: 1 }

pub fn promise_of(from: Str, to: Str, embargo: Str = "") -> Promise {
  Promise {
    from: Period.read(from),
    to: Period.read(to),
    embargo: Embargo.parse(embargo) else panic("that's an embargo"),
  }
}
