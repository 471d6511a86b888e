import web
import ./fixtures { article, north, promise_of, today }
import ./visitor { Stopped, Visitor }

with web.Http = web.FakeHttp {}

// A monthly that begins in January 2025, with a letter for each issue: `o` if the site serves it,
// `c` if it refuses it and `?` if its sample is missing. The issues are listed newest first.
fn monthly(site: Str, promises: [Promise]) -> Journal {
  web.Http.by_url["https://north.example/free/1"] = web.reply(200, "Full text")
  var listings = List<Listing>()
  for at, letter in reverse site.bytes {
    month = YearMonth { year: 2025, month: 1 }.plus_months(at) else panic("that's a month")
    sample = article("/{month}")
    if letter == 'o' {
      web.Http.by_url[sample.address] = web.reply(200, "Full text")
    }

    if letter == 'c' { web.Http.by_url[sample.address] = web.reply(402) }
    listings.push(Listing { issue: Issue { date: :month(month) }, samples: [sample] })
  }

  Journal.new("Tides", copy promises, listings, today)
}

// Capitals are tested issues, and small letters are inferred ones.
table letter(status: Status) -> Str {
  :tested(Finding { verdict: :open, .. })   => "O"
  :tested(Finding { verdict: :closed, .. }) => "C"
  :tested(_)                                => "?"
  :inferred(:open)                          => "o"
  :inferred(_)                              => "c"
  :unchecked                                => "."
  :waiting                                  => "w"
  :not_paid_for                             => "-"
}

fn picture(journal: Journal) -> Text { journal.statuses().map(status => letter(status)).join("") }

fn checked(site: Str, promises: [Promise] = [Promise {}]) -> Text {
  var journal = monthly(site, promises), prober = Prober.new(Visitor.new(north(), 1m))
  journal.check(edit prober, journal.first_samples())
  picture(journal)
}

test "a journal that's open takes a test for each year and each end" {
  expect checked("oooooooooooooooooooooooo") == "OoooooOoooooooooooOooooO"
}

test "both edges of a gap are narrowed to neighbors" {
  expect checked("oooocccccccccccooooooooo") == "OooOCCCcccccCcCOooOooooO"
}

test "a sample that fails is narrowed like any other change" {
  expect checked("oooooo?ooooo") == "OooOoO?OOOoO"
}

test "issues that are waiting or not paid for aren't requested, or inferred across" {
  promises = [promise_of("2025-02", "2025-06"), promise_of("2026", "", "P6M")]
  expect checked("c".repeat(28), promises) == "-CcCcC------CcccCccCwwwwwwww"
  expect not web.Http.sent.any(sent => sent.url.ends_with("2026-09"))
}

test "a waiting period doesn't hide what another subscription promises" {
  promises = [promise_of("", "", "P24M"), promise_of("2025-06", "")]
  expect checked("cccccccc", promises) == "CCwwwCCC"
}

test "an issue that's partly promised is requested, and its refusal is no gap" {
  promises = [promise_of("2025-01-15", "2025-06-15"), promise_of("2025-06-16", "2025-12-01")]
  expect checked("cccccccccccc", promises) == "?CcCC?CcCcC?"
}

test "an issue that's partly promised is ordinary only if another row makes it due" {
  partly = promise_of("2025-01-15", "")
  expect checked("cc", [partly, promise_of("2025", "")]) == "CC"
  expect checked("cc", [partly, promise_of("2025", "", "P9Y")]) == "?C"
}

test "an issue that's partly promised isn't inferred, even if the site stops answering" {
  var journal = monthly("ooo", [promise_of("", "2025-02-10"), promise_of("2025-02-11", "")])
  var prober = Prober.new(Visitor.new(north(), 1m))
  web.Http.replies = List.filled(3, web.reply(200, "Full text"))
  web.Http.by_url = Map()
  expect journal.check(edit prober, journal.first_samples()) fails Stopped { .. }
  expect picture(journal) == "O.O"
}

test "what was found is kept when the site stops answering" {
  var journal = monthly("oooooooooooo", [Promise {}])
  var prober = Prober.new(Visitor.new(north(), 1m))
  web.Http.replies = List.filled(3, web.reply(200, "Full text"))
  web.Http.by_url = Map()
  expect journal.check(edit prober, journal.first_samples()) fails Stopped { .. }
  expect picture(journal) == "OoooooO....."
}

test "promised years with no issue listed are named" {
  expect monthly("o", [promise_of("2023-07", "")]).unlisted_years() == [2023, 2024, 2026, 2027]
  expect monthly("o", [promise_of("", "", "P1Y")]).unlisted_years() == [2026]
  expect monthly("o", [promise_of("2025", "2025")]).unlisted_years().is_empty()
}

test "an issue is its year's sample unless it's not paid for" {
  expect monthly("o", [promise_of(each("2025-02", ""), "2025", "R26M")]).unlisted_years() == [2025]
  expect monthly("o", [promise_of("2025-01-15", "2025")]).unlisted_years().is_empty()

  // The year's only issue is in one row's waiting period, and the other row makes the year due.
  promises = [promise_of("2025", "2025", "P9Y"), promise_of("2025-07", "2025")]
  expect monthly("o", promises).unlisted_years().is_empty()
}

test "a year needs a sample even if only a day of it is promised" {
  expect monthly("o", [promise_of("2024-12-31", "2026-01-01")]).unlisted_years() == [2024, 2026]
}

test "a range with no first date needs a sample even if it ends before all that's listed" {
  expect monthly("o", [promise_of("", "2020")]).unlisted_years() == [2020]
}
