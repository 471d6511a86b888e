// What a publisher's response says about our access to an article.
import json { Json }
import web

pub type Marker = Text where not it.is_blank(), "can't be blank"

// Pieces of text by which a publisher's pages are recognized. Most sites send a payment page with
// the same status as an article, so the status alone can't show that an article is open.
pub data Markers is Json {
  full_text: List<Marker> = [],
  refusal: List<Marker> = [],
  refusal_address: List<Marker> = [],  // in the address that a refused reader is redirected to
  robot_check: List<Marker> = [],
}

pub type Kind = served | refused | throttled | unclear

// `detail` is the evidence, in words for the report.
pub data Answer { kind: Kind, detail: Text }

pub fn unclear(take detail: Text) -> Answer { Answer { kind: :unclear, detail } }

spec fn shows(page: [u8], markers: [Marker]) -> Bool {
  any marker in markers { page.contains(marker) }
}

// A PDF is an article, whatever words are in it.
pub spec fn says_slow_down(response: web.Response, markers: Markers) -> Bool {
  response.status == 429
    or (response.status >= 400 and response.headers.has("retry-after"))
    or (shows(response.body, markers.robot_check)
      and not (response.status == 200 and response.body.starts_with("%PDF-")))
}

pub fn classify(response: web.Response, markers: Markers) -> Answer {
  // A refusal is explicit: its status, its page or its address says so.
  claim if result.kind is :refused {
    401 <= response.status <= 403
      or (response.status == 200 and shows(response.body, markers.refusal))
      or (redirect_target(response) is some(target) and shows(target, markers.refusal_address))
  }

  // Neither an error, nor being told to slow down, nor a page with the article on it is a refusal.
  claim if result.kind is :refused {
    response.status < 404
      and not shows(response.body, markers.robot_check)
      and not shows(response.body, markers.full_text)
  }

  claim if result.kind is :served {
    response.status == 200
      and (response.body.starts_with("%PDF-") or shows(response.body, markers.full_text))
  }

  claim (result.kind is :throttled) == says_slow_down(response, markers)

  status = response.status
  page = response.body
  if status == 200 and page.starts_with("%PDF-") {
    return Answer { kind: :served, detail: "a PDF" }
  }

  if status == 429 or (status >= 400 and response.headers.has("retry-after")) {
    return Answer { kind: :throttled, detail: "HTTP {status}, asking us to wait" }
  }

  if first_shown(page, markers.robot_check) is some(marker) {
    return Answer { kind: :throttled, detail: "a robot check with '{marker}'" }
  }

  match (first_shown(page, markers.full_text), refusal_in(response, markers)) {
    (some(_), some(_)) => unclear("a page that looks like both the article and a refusal")
    (some(marker), none) if status == 200 => Answer {
      kind: :served,
      detail: "a page with '{marker}'",
    }
    (none, some(detail)) => Answer { kind: :refused, detail }
    (none, none) if status == 200 => unclear("a page that isn't recognized")
    else => unclear("HTTP {status}")
  }
}

fn refusal_in(response: web.Response, markers: Markers) -> Text? {
  match response.status {
    401..=403 => "HTTP {response.status}"
    // The article might have been in the part that's missing.
    200 if response.truncated => none
    200 => "a page with '{try first_shown(response.body, markers.refusal)}'"
    else => {
      target = try redirect_target(response)
      "a redirect to '{try first_shown(target, markers.refusal_address)}'"
    }
  }
}

fn first_shown(page: [u8], markers: [Marker]) -> Text? {
  markers.first_where(marker => page.contains(marker))
}

pub fn redirect_target(response: web.Response) -> Str? {
  if response.status is 301 | 302 | 303 | 307 | 308 { response.header("location") } else { none }
}
