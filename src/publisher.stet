// The publishers' file: where each site is, how fast it may be asked and how its pages look.
import json { Json }
import settings
import system { Setting }
import unicode
import url
import web
import ./answer { Markers }
import ./pace { Limit }

pub data Config is Json { publishers: List<Entry> }

pub data Entry is Json {
  name: Name,
  site: Setting,
  limit: Limit,
  free_articles: FreeArticles,
  markers: Markers = Markers {},
}

pub type Name = Text where not it.is_blank(), "can't be blank"
pub type FreeArticles = List<Text> where not it.is_empty(), "needs at least one article"

// An input file that can't be used. It holds the message for the librarian.
pub data BadInput { message: Text }

// A page that is known to be on its publisher's site.
pub type Article { pub readonly address: Text, pub readonly path: Url }
pub Article is Equal

pub type Publisher {
  pub readonly name: Text,
  pub readonly site: web.Site,
  pub readonly limit: Limit,
  pub readonly markers: Markers,
  pub readonly free_articles: List<Article>,
  root: Text,
} where not free_articles.is_empty()

pub fn Publisher.new(entry: Entry) -> Publisher {
  bad_site = BadInput { message: "{entry.name}: \"site\" must be an http or https address" }
  site = web.origin_site(settings.parse_url(entry.site) else fail bad_site) catch _ {
    fail bad_site
  }

  root = site.address_of("/") else fail bad_site
  free_articles = entry.free_articles.map(link => {
    locate(site, root, link)
      else fail BadInput { message: "{entry.name}: the free article {link} isn't at {root}" }
  })

  Publisher {
    name: entry.name,
    site,
    limit: entry.limit,
    markers: entry.markers,
    free_articles,
    root,
  }
}

fn locate(site: web.Site, base: Str, link: Str) -> Article? {
  whole = try url.resolve(base, link)
  path = try site.path_to(whole.cut('#').0)
  Article { address: try site.address_of(path), path }
}

// The page that a path or a whole address names, or none if it's on another site.
pub fn Publisher.article(self, link: Str) -> Article? { locate(@site, @root, link) }

// The same for a redirect, whose address may be relative to the page that sent it.
pub fn Publisher.follow(self, from: Article, link: Str) -> Article? {
  locate(@site, from.address, link)
}

// The http and https sites of one host count as one server.
fn Publisher.server(self) -> (Text, Int) {
  parts = url.parse(@root) else panic("a site's root is a URL")
  host = parts.normalized_host() else panic("a site has a host")
  port = Int(parts.port else 443)
  (host.trim_suffix("."), if port == 80 { 443 } else { port })
}

pub fn Config.to_publishers(self) -> List<Publisher> {
  var names = Set<Text>(), by_server = Map<(Text, Int), Text>()
  var publishers = List<Publisher>()
  for entry in @publishers {
    publisher = Publisher.new(entry)
    if not names.add(unicode.name_key(entry.name)) {
      fail BadInput { message: "{entry.name} is listed twice" }
    }

    // Each publisher is paced by itself, so two on one server would together break its limit.
    if by_server.get(publisher.server()) is some(other) {
      fail BadInput {
        message: "{other} and {entry.name} share a site and its limit, so list them as one",
      }
    }

    by_server[publisher.server()] = entry.name
    publishers.push(publisher)
  }

  publishers
}
