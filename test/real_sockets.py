#!/usr/bin/env python3
# Runs the built program against made-up publishers, over real sockets and by the real clock.
import csv
import os
import subprocess
import sys

sys.path.insert(0, os.path.join(os.path.dirname(os.path.abspath(__file__)), "..", "demo"))
from sites import Site, issues, write_inputs


def check(sites, holdings, *options):
    """Returns the closed ranges in the report, having compared every issue with the truth."""
    command = [os.environ["PROGRAM"], *write_inputs(".", sites, holdings), "--details", "details.csv"]
    run = subprocess.run([*command, "--quiet", *options], capture_output=True, text=True, timeout=300)
    assert (run.returncode, run.stderr) == (1, ""), run

    truth = [site.is_open[sample[-1]] for site in sites for sample in site.samples]
    with open("details.csv", encoding="utf-8-sig", newline="") as file:
        results = [row["result"] for row in csv.DictReader(file)]
    assert results == ["open" if is_open else "closed" for is_open in truth]

    for site in sites:
        waits = [later - earlier for earlier, later in zip(site.arrivals, site.arrivals[1:])]
        assert min(waits) >= 1 / site.per_second, (site.name, min(waits))

    return [line.strip() for line in run.stdout.splitlines() if "Closed:" in line]


# Gzip, an outage, cookies, and PDFs that are larger than the program reads.
north = Site("North", {"Tides": issues(2000, 2010, closed=("2004-06", "2006-09"))}, outage=range(9, 11))
south = Site("South", {"Tides": issues(2000, 2004)}, style="pdf", pdf_bytes=9 << 20)
gaps = check([north, south], [["North", "Tides", "", "2010", ""], ["South", "Tides", "", "2004", ""]], "--skip-covered")
assert gaps == ["Closed: 2005-03 vol. 6 no. 1 to 2006-09 vol. 7 no. 3 (7 issues)"], gaps

# A large library: 40 publishers, 400 journals and 144,000 issues.
monthly = issues(1990, 2019, closed=("1999-04", "2001-08"), months=range(1, 13))
sites = [Site(f"P{p}", {f"J{p}-{j}": monthly for j in range(10)}, per_second=1000) for p in range(40)]
gaps = check(sites, [[site.name, title, "1990", "2019", ""] for site in sites for title in site.journals], "--skip-covered")
assert gaps == ["Closed: 1999-04 vol. 10 no. 4 to 2001-08 vol. 12 no. 8 (29 issues)"] * 400, gaps[:3]
