# access-check: do we really have access?

Checks the journal years that a library pays for against what the publishers' sites deliver, and prints a complaint list by publisher. It asks all publishers at once, each within its own request limit. It samples every promised year, and narrows each change between open and closed issues down to two neighbors. Known free articles tell it when a site is simply down.

    stet build                                       # writes tmp/main
    python3 demo/run.py tmp/main                     # try it on two made-up publishers
    python3 demo/run.py tmp/main --skip-covered

For a real check, run it from the library's network, since sites have to recognize it by its address:

    tmp/main publishers.json holdings.csv samples.csv

| Option | What it does |
|-|-|
| `--skip-covered` | Leaves out closed issues that open at another publisher |
| `--every-issue` | Tests every issue. Otherwise a gap that's shorter than a year can fall between the samples |
| `--details FILE` | Also saves a CSV with every issue, its result, and whether that was tested or inferred |
| `--patience 10m` | How long to wait for a site that's down or asks for a pause |
| `--quiet` | Reports no progress |

A complaint looks like this:

    Northfield Press
      Journal of Tides
        Closed: 2004-06 vol. 5 no. 2 to 2005-09 vol. 6 no. 3 (6 issues)
          tested open    2004-03 vol. 5 no. 1
          tested closed  2004-06 vol. 5 no. 2: HTTP 403, at https://north.example/tides/5/2
          inferred       2004-09 vol. 5 no. 3 to 2005-06 vol. 6 no. 2 (4 issues)
          tested closed  2005-09 vol. 6 no. 3: HTTP 403, at https://north.example/tides/6/3
          tested open    2005-12 vol. 6 no. 4

Whatever couldn't be checked is listed apart, under NOT SETTLED. Ctrl-C stops the check and reports what was found so far.

The exit code is 0 if there's nothing to complain of, 1 if there are complaints, 2 for a mistake in the input, 3 if there are no complaints but something wasn't settled, and 4 if an output couldn't be written.

## The input files
**publishers.json** has an entry for each site.

    {"publishers": [{
      "name": "Northfield Press",
      "site": "https://north.example",
      "limit": {"requests": 10, "seconds": 60},
      "free_articles": ["/tides/editorial", "/sand/welcome"],
      "markers": {
        "full_text": ["id=\"full-text\""],
        "refusal": ["Buy this article"],
        "refusal_address": ["/checkout"],
        "robot_check": ["Verify that you are human"]
      }
    }]}

The markers are exact pieces of text, and each list is optional. An article is open if it comes as a PDF, or as a page with a `full_text` marker. A refusal is status 401, 402 or 403, a page with a `refusal` marker, or a redirect to an address with a `refusal_address` marker. A `robot_check` marker counts as being told to slow down.

**holdings.csv** has a row for each promised range. A date is a year, a month or a day, and an empty one leaves the range open. The embargo is in KBART's notation: `P6M`, `P1Y` or `P90D` withholds the newest issues, and `R10Y` promises only the newest.

    publisher,journal,from,to,embargo
    Northfield Press,Journal of Tides,2000,2020,
    Northfield Press,Annals of Sand,2015-07,,P12M

**samples.csv** lists the issues, each with an article that isn't free to everyone. Further rows for an issue are spares, in case a link is broken.

    publisher,journal,date,volume,issue,article
    Northfield Press,Journal of Tides,2004-06,5,2,/tides/5/2
    Northfield Press,Journal of Tides,2004-09,5,3,https://north.example/tides/5/3

**The dates can't always show whether we pay for an issue.** An issue is *partly promised* if a row promises some of the days that its date can mean, but not all, as with the issue `2012-12` and a range that ends on `2012-12-01`. The edge of a rolling window counts too, and rows aren't added together. Unless another row makes it due, such an issue is always requested once its waiting period is over, and never inferred. If it opens, it's open. If it's refused, it's no complaint, and is listed under NOT SETTLED:

    undecided    2012-12 vol. 3 no. 4: refused, but its date may be outside our range (HTTP 403), at https://north.example/tides/3/4

More exact dates settle it. Give the issue's day in samples.csv, or, if we pay for all of that month, end the range at `2012-12`.

## What's proved, and what's tested
The proofs begin with the journals as they were loaded from the files, and end with the exit code and the results that the report and the CSV are written from.

Proved, for every input:
- A test finds an issue closed only if its sample was refused twice, and one of the publisher's free articles opened just before and just after the second refusal. A refusal is one of the three kinds above, and is never a server error, a 429, a robot check or a page with the full text.
- An issue is recorded as open or closed only if one of its own samples was requested and found to be so. That goes for a partly promised issue too. Its result cites one of its own samples, and is never lost or changed later in the run.
- An issue is "not paid for" exactly if no row promises any day that its date can mean.
- An issue is called closed, or is a complaint, only if one subscription promises every day that its date can mean, and that subscription's waiting period has passed. A waiting period, counted from the last day that the issue's date can mean, holds it back for at most a month longer than agreed. An issue that's promised, even in part, and is past its waiting period is never set aside as waiting.
- An issue counts as tested only if a test of it was recorded. One that's inferred lies between two tested issues with that result, with only untested issues between them.
- When a publisher's check ends without being stopped, every issue that's due is tested or can be inferred in that way. So no untested issue is left between an open one and a closed one. Every issue that's only partly promised and is past its waiting period is tested, and such an issue is never inferred. That a check is started for every publisher is only tested.
- A request, including a redirect, waits for its turn and is sent once. It puts off the next one until the limit's whole interval after it ended, and for the whole pause that its response asked for: what Retry-After says, or else a minute after a 429 or a robot check. Nothing brings a turn forward, and there's no other way to send. Once a publisher's check has stopped, none of its journals is checked further.
- The results have every publisher, journal and issue that was loaded, each issue with its own status, with or without `--skip-covered`.
- An issue is marked as filled only under `--skip-covered`, and only if it's closed and the results show another publisher's test of the same issue as open.
- Unless an output is lost or the run is interrupted, a check exits with 1 exactly if a closed issue isn't filled. It exits with 0 exactly if every issue that's promised, even in part, and is past its waiting period is open or filled, every journal has a sample, and no year was found to lack one. Otherwise it exits with 3. Finding those years is only tested.
- The rows that the complaint list gives as a range are all complaints, and one that it cites as "tested closed" was. Turning them into lines is only tested.

Only tested:
- Reading the files into journals, the days that a year or a month covers, the day on which a rolling window such as `R10Y` begins, and which journals and issues are the same at two publishers.
- Reading a Retry-After header, and that no two publishers share a server.
- That articles and refusals are recognized at all, the choice of samples, which promised years have no sample, waiting out an outage, and giving up after `--patience`.
- That a gap is filled whenever it can be, and that what remains of it begins and ends with tested issues.
- The text of the report and the CSV, including that they leave nothing out. Exit code 2, and Ctrl-C.

The tests run the whole program against fake publishers, which check the request limit and any pause at every call, with an outage or a pause at each point in turn and with simulated faults. Drawn ranges and dates are compared with a model that goes through them day by day. Drawn libraries have two or three publishers with the same two journals, and run with and without `--skip-covered`. There the CSV is compared with what the sites hold, and the report with the CSV, issue by issue. A script runs the built program over real sockets, on 40 publishers and 144,000 issues. It hasn't been tried on a real publisher's site, or over https.
