fn entry(name: Str, site: Setting, free: Str = "/free") -> Entry {
  Entry { name, site, limit: Limit { requests: 10, seconds: 60 }, free_articles: [free] }
}

fn address_of(link: Str) -> Text? {
  Publisher.new(entry("North", "https://north.example/home")).article(link)?.address
}

test "an article is named by its path or its whole address" {
  link = each("/doi/10.1/a?v=1", "doi/10.1/a?v=1", "HTTPS://North.example/doi/10.1/a?v=1#top")
  expect address_of(link) == "https://north.example/doi/10.1/a?v=1"
}

test "an old DOI's brackets are escaped" {
  expect address_of("/doi/10.1/(SICI)1:2<3::A>4;2-X")
    == "https://north.example/doi/10.1/(SICI)1:2%3C3::A%3E4;2-X"
}

test "no link leads to another site" {
  link = each("//south.example/a", "http://north.example/a", "https://north.example@south.example/")
  expect address_of(link) is none
  expect Publisher.new(entry("North", "https://north.example", link)) fails BadInput { .. }
}

test "a site is a web address" {
  expect Publisher.new(entry("North", "north.example")) fails BadInput { .. }
}

test "two publishers can't share a name or a server" {
  second = each(
    entry("NORTH", "https://south.example"),
    entry("South", "https://North.example:443/south"),
    entry("South", "http://north.example"),
  )
  config = Config { publishers: [entry("North", "https://north.example"), second] }
  expect config.to_publishers() fails BadInput { .. }
}
