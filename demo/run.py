"""Usage: python3 demo/run.py PROGRAM [OPTIONS]

Runs the program against two made-up publishers. Its input files are left in tmp/demo/.
"""
import datetime
import os
import subprocess
import sys

from sites import Site, issues, write_inputs

year = datetime.date.today().year
north = Site("Northfield Press", {
    "Journal of Tides": issues(2000, 2020, closed=("2004-06", "2006-09")),
    "Annals of Sand": issues(2015, year, closed=(f"{year}", "9999")),
}, outage=range(20, 22))
archive = Site("Back Issue Archive", {"Journal of Tides": issues(2000, 2004)}, style="pdf")

os.makedirs("tmp/demo", exist_ok=True)
inputs = write_inputs("tmp/demo", [north, archive], [
    [north.name, "Journal of Tides", "2000", "2020", ""],
    [north.name, "Annals of Sand", "2015", "", "P12M"],
    [archive.name, "Journal of Tides", "", "2004", ""],
])
sys.exit(subprocess.run([sys.argv[1], *inputs, *sys.argv[2:]]).returncode)
