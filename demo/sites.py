"""Made-up publishers on the loopback address, and the input files that describe them."""
import csv
import gzip
import http.server
import json
import threading
import time


class Site:
    """`journals` maps each title to its issues, as (date, volume, number, is_open).

    A "pages" site sends gzipped HTML, and a payment page with status 200. A "pdf" site wants a
    cookie first, and then sends a PDF or status 403. During the requests whose numbers are in
    `outage`, every page is forbidden.
    """

    def __init__(self, name, journals, style="pages", per_second=50, outage=(), pdf_bytes=1000):
        self.name, self.journals, self.style = name, journals, style
        self.per_second, self.outage, self.pdf_bytes = per_second, outage, pdf_bytes
        self.arrivals = []
        self.is_open = {"/free": True}
        self.samples = []
        for title, issues in journals.items():
            for date, volume, number, is_open in issues:
                path = f"/{title.split()[-1].lower()}/{volume}/{number}"
                self.is_open[path] = is_open
                self.samples.append([name, title, date, volume, number, path])

        self.server = http.server.HTTPServer(("127.0.0.1", 0), Handler)
        self.server.site = self
        threading.Thread(target=self.server.serve_forever, daemon=True).start()

    def respond(self, path, cookie):
        self.arrivals.append(time.monotonic())
        if len(self.arrivals) in self.outage:
            return 403, {}, b"Forbidden"

        if self.style == "pages":
            page = b'<div id="full-text">' if self.is_open[path] else b"<a>Buy this article</a>"
            return 200, {"Content-Encoding": "gzip"}, gzip.compress(page)

        if cookie != "library=1":
            return 302, {"Location": path, "Set-Cookie": "library=1; Path=/"}, b""
        if self.is_open[path]:
            return 200, {}, b"%PDF-1.7".ljust(self.pdf_bytes)
        return 403, {}, b"Forbidden"

    def entry(self):
        return {
            "name": self.name,
            "site": f"http://127.0.0.1:{self.server.server_port}",
            "limit": {"requests": self.per_second, "seconds": 1},
            "free_articles": ["/free"],
            "markers": {"full_text": ['id="full-text"'], "refusal": ["Buy this article"]},
        }


class Handler(http.server.BaseHTTPRequestHandler):
    def do_GET(self):
        status, headers, body = self.server.site.respond(self.path, self.headers["Cookie"])
        self.send_response(status)
        for name, value in {**headers, "Content-Length": len(body)}.items():
            self.send_header(name, str(value))
        self.end_headers()
        try:
            self.wfile.write(body)
        except ConnectionError:
            pass  # The program reads only the start of a large file.

    def log_message(self, *_):
        pass


def issues(first_year, last_year, closed=("", ""), months=(3, 6, 9, 12)):
    """A journal's issues, of which those dated from closed[0] to closed[1] are refused."""
    return [
        (date, year - first_year + 1, number, not closed[0] <= date <= closed[1])
        for year in range(first_year, last_year + 1)
        for number, month in enumerate(months, 1)
        for date in [f"{year}-{month:02}"]
    ]


def write_inputs(folder, sites, holdings):
    """Writes the three input files, and returns their paths."""
    paths = [f"{folder}/{name}" for name in ["publishers.json", "holdings.csv", "samples.csv"]]
    with open(paths[0], "w") as file:
        json.dump({"publishers": [site.entry() for site in sites]}, file, indent=2)
    with open(paths[1], "w", newline="") as file:
        csv.writer(file).writerows([["publisher", "journal", "from", "to", "embargo"], *holdings])
    with open(paths[2], "w", newline="") as file:
        rows = [row for site in sites for row in site.samples]
        csv.writer(file).writerows([["publisher", "journal", "date", "volume", "issue", "article"], *rows])
    return paths
