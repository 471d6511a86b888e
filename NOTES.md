# Notes

## Open questions
- **Does a year need a sample if only a few of its days are promised?** It does, so a range that ends on `2012-01-01` is not settled until an issue of 2012 that we may pay for is listed. A vendor may mean the whole issue `2012` or `2012-01` by that day. If the journal had no issue in those days, the range has to be shortened, or, at a rolling window's edge, the line stays until the window moves on.
- **Should a publisher that stopped early always mean exit code 3?** It doesn't. If a site goes down while `--skip-covered` asks it to fill a gap, and a third publisher fills that gap, every issue is settled. The run exits with 0, though "Stopped early" is listed under NOT SETTLED.

## Rules that must always hold
1. An issue is called closed only after an explicit refusal while the site was otherwise working. An outage never becomes a complaint.
2. An issue that we may not pay for, or that may still be in its waiting period, is never called closed and is never a complaint.
3. I can always tell which issues were tested. Any other is only inferred between two tested issues that agree.
4. Each change between open and closed issues is narrowed down to two neighbors.
5. No publisher is asked faster than its limit allows, or during a pause that it asked for.
6. A gap is left off the complaint list only if I ask for that, and only if readers can really get the issue elsewhere.
7. What couldn't be checked is said to be unchecked, and never passes for open.
8. An issue is called "not paid for" only if no row promises any day that its date can mean.
9. The exit code is 0 only if every listed issue that's promised, even in part, and is past its waiting period is open, or is left out because it opened elsewhere.

## Other rules
- Today is the date in UTC when the run starts.
- A waiting period belongs to its own subscription. An issue that another one promises today is checked, and can be complained about.
- A waiting period ends by the later reading: `P6M` withholds the current month and the six before it, and `P1Y` is `P12M`. A wall that counts whole calendar years and leaves out the current one has to be written with one year more.
- A gap is filled only if that very issue was requested from another publisher, and opened.
- An issue dated only by its year or month is due only if one row promises every day of that period, and all have passed its waiting period. With no embargo, it still waits until that period is over.
- A partly promised issue that no row makes due waits until a row that partly promises it has had its waiting period pass. That's counted from the last day that the issue's date can mean, even if the range ends sooner.
- A partly promised issue that opens can fill a gap at another publisher. One that's refused stays undecided, even if it opens elsewhere.
- The first samples are both ends of each stretch of issues that are due, and the middle issue of each year, since a year's first issue is often free.
- One sample speaks for its issue: the first that is clearly open or closed.
- An issue whose samples give no clear answer is undecided. Nothing is inferred from it, so its neighbors are tested too.
- A sample gets three attempts if the site fails or the answers disagree.
- Only listed issues are checked or inferred. A promised year with none listed is reported as not settled. An issue that's not paid for doesn't count as its year's sample, but one that's partly promised or in the waiting period does.
- A year needs a sample once one of its months is promised, even in part, and is past its waiting period. A range with no first date begins with the earliest year that any of the journal's samples or rows names.
- Publishers and journals are matched by name, ignoring case. Samples for a journal that we don't hold there are passed over, but a holding at an unknown publisher is a mistake.
- Two publishers list the same issue if its volume and number are written alike and its dates overlap. With no number, the dates have to be equal.
- The CSV files need all their columns and may have others. They're in UTF-8, separated by commas, semicolons or tabs.
- Two publishers can't share a host and port, since they'd share its limit. List them as one.
- Requests to a publisher are evenly spaced, and even the first waits one interval. Two runs at once don't know of each other, and so could together break a limit.
- Retry-After is obeyed with any status, and a date in it is read by our own clock. A throttling without it pauses that publisher for a minute. Each throttling doubles the spacing, up to eight times. A pause longer than `--patience` ends that publisher's check.
- `--patience` applies to each outage, and not to their total.
- Up to ten redirects are followed, and only on the publisher's own site. Cookies last for one article.
- A request has 60 seconds, and only the first 8 MB of a response are read. A payment page that's longer than that is undecided.
