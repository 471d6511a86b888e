// These tests run the real main against fake publishers, on a simulated network and clock.
import csv
import random
import time { Date }
import server/scenarios {
  CommandResult, Peers, peer_address, read_file, run_command, set_peer, start_command, wait,
  write_file,
}
import ./reader { Detail, Report }
import ./sites { Site, Sites }

with scenarios
with Peers = Sites {}

const files = "publishers.json holdings.csv samples.csv"

fn with_sites(all: [Site], holdings: Str, scene: fn()) {
  Peers.sites = copy all
  publishers = sites.publishers_file(all)
  samples = sites.samples_file(all)
  holdings_file = "publisher,journal,from,to,embargo\n{holdings}\n"
  scenarios.run(
    main,
    autostart: false,
    files: [
      ("publishers.json", publishers),
      ("holdings.csv", holdings_file),
      ("samples.csv", samples),
    ],
    scene,
  )
}

// Runs a check, and leaves the fake sites' addresses out of its report.
fn run_check(options: Str = "") -> CommandResult {
  var run = run_command("{files} --quiet {options}")
  for site in Peers.sites { run.stdout = run.stdout.replace(peer_address(site.name), "") }
  run
}

test "the report lists complaints by publisher, and says what was tested" {
  north = Site { name: "North", issues: "ooooooooccccccccccccoooocc" }
  south = Site { name: "South", issues: "ccooooooooo?" }
  holdings = "North,Tides,2025,,P2M\nSouth,Tides,2025-03,,\nSouth,Dunes,,,"
  with_sites([north, south], holdings, () => {
    run = run_check()
    expect run.exit_code == 1 and run.stderr == ""
    expect run.stdout == """
      Access check of 2027-03-01

      COMPLAINTS

      North
        Tides
          Closed: 2025-09 to 2026-08 (12 issues)
            tested open    2025-08
            tested closed  2025-09: a page with 'Buy', at /tides/8
            tested closed  2025-10: a page with 'Buy', at /tides/9
            inferred       2025-11 to 2025-12 (2 issues)
            tested closed  2026-01: a page with 'Buy', at /tides/12
            inferred       2026-02 to 2026-06 (5 issues)
            tested closed  2026-07: a page with 'Buy', at /tides/18
            tested closed  2026-08: a page with 'Buy', at /tides/19
            tested open    2026-09

      NOT SETTLED

      South
        Tides
          undecided    2025-12: HTTP 404, at /tides/11
          no sample article is listed for 2026 to 2027
        Dunes
          no sample article is listed

      SUMMARY

      North
        27 requests sent
        Tides
          12 open (6 tested, 6 inferred)
          12 closed (5 tested, 7 inferred)
          2 in the waiting period

      South
        9 requests sent
        Tides
          9 open (4 tested, 5 inferred)
          1 not settled
          2 not paid for

      """
  })
}

test "when all is open, there's no complaint" {
  with_sites([Site { name: "North", issues: "o".repeat(12) }], "North,Tides,2025,2025,", () => {
    run = run_command(files)
    expect run.exit_code == 0 and run.stderr == "checked North: Tides\n"
    expect run.stdout.contains("COMPLAINTS\n\nNone.\n\nSUMMARY")
  })
}

test "when nothing that's paid for opens, the report asks about the network" {
  with_sites([Site { name: "North", issues: "c" }], "North,Tides,2025,2025,", () => {
    expect run_check().stdout.contains("Was this run from the library's network?")
  })
}

test "a site that's down gets no complaint, and holds up no other" {
  down = Site { name: "North", issues: "c".repeat(12), outage: (0, 1000) }
  up = Site { name: "South", issues: "o".repeat(12) }
  with_sites([down, up], "North,Tides,2025,2025,\nSouth,Tides,2025,2025,", () => {
    began = Clock.monotonic()
    run = run_check()
    expect run.exit_code == 3
    expect run.stdout.contains("Stopped early, because no free article would open (HTTP 403).")
    expect run.stdout.contains("not checked  2025-01 to 2025-12 (12 issues)")
    expect run.stdout.contains("12 open (3 tested, 9 inferred)")
    expect Peers.sites[1].requests.all(((at, _)) => at - began < 30s)
  })
}

test "a pause that's longer than our patience ends the check of all a publisher's journals" {
  north = Site { name: "North", issues: "oo", dunes: "oo", throttled_request: 2 }
  with_sites([north], "North,Tides,2025,2025,\nNorth,Dunes,2025,2025,", () => {
    run = run_check("--patience 99s --details details.csv {each("", "--skip-covered")}")
    expect run.exit_code == 3 and Peers.sites[0].requests.size == 3
    expect run.stdout.contains("Stopped early, because it needs a pause of")
    expect reader.details().map(row => row.result)
      == ["open", "not checked", "not checked", "not checked"]
  })
}

test "a mistake in the input is reported before any request" {
  with_sites([Site { name: "North", issues: "o" }], "Nroth,Tides,,,", () => {
    expect run_check() == CommandResult {
      exit_code: 2,
      stderr: "access-check: holdings.csv: line 2: Nroth isn't in the publishers' file\n",
    }

    expect run_command("publishers.json none.csv samples.csv")
      == CommandResult { exit_code: 2, stderr: "access-check: none.csv: no such file or folder\n" }

    write_file("publishers.json", `{"publishers": [{"name": "North"}]}`)
    expect run_check().exit_code == 2
    expect Peers.sites[0].requests.is_empty()
  })
}

fn details_rows() -> List<List<Text>> {
  csv.rows(read_file("details.csv") else panic("the details weren't saved"), ',')
}

test "the details have a row for every issue" {
  with_sites([Site { name: "North", issues: "ocooooo" }], "North,Tides,2025-02,,P20M", () => {
    expect run_check("--details details.csv").exit_code == 1
    rows = details_rows()
    expect rows.map(row => [row[2], row[5], row[6], row[7]].join("|")) == [
      "date|result|basis|evidence",
      "2025-01|not paid for||",
      "2025-02|closed|tested|a page with 'Buy'",
      "2025-03|open|tested|a page with 'Full text'",
      "2025-04|open|tested|a page with 'Full text'",
      "2025-05|open|inferred|",
      "2025-06|open|tested|a page with 'Full text'",
      "2025-07|waiting period||",
    ]
    expect rows[2][8].ends_with("/tides/1") and rows[2][9].starts_with("2027-03-01T09:00:")
  })
}

test "the details never overwrite an input, and losing them doesn't lose the report" {
  with_sites([Site { name: "North", issues: "o" }], "North,Tides,2025,2025,", () => {
    expect run_check("--details ./samples.csv") == CommandResult {
      exit_code: 2,
      stderr: "access-check: --details would overwrite samples.csv\n",
    }

    run = run_check("--details no/such/folder.csv")
    expect run.exit_code == 4 and run.stdout.contains("1 open (1 tested, 0 inferred)")
  })
}

test "an interrupted check reports what it has found, and what it hasn't" {
  north = Site { name: "North", issues: "c".repeat(12) }
  with_sites([north], "North,Tides,2025,2025,", () => {
    process = start_command("{files} --details details.csv {each("", "--skip-covered")}")
    wait(40s)  // The second issue has been refused once.
    process.signal(:int)
    expect process.wait_for_exit(1s) == 130
    expect process.stdout().contains("Closed: 2025-01\n")
    expect process.stdout().contains("Stopped early, because the run was interrupted.")
    expect process.stdout().contains("not checked  2025-02 to 2025-12 (11 issues)")
    expect details_rows().size == 13 and Peers.sites[0].requests.size == 6
  })
}

test "a gap that falls between the samples is found by testing every issue" {
  with_sites([Site { name: "North", issues: "cocooooooooo" }], "North,Tides,2025-02,2025,", () => {
    expect run_check().exit_code == 0

    run = run_check("--every-issue")
    expect gaps(run) == ["2025-03"] and run.stdout.contains("10 open (10 tested, 0 inferred)")
  })
}

test "a vendor's file can't add lines to the report" {
  holdings = "North,Tides,2025,2025,\nNorth,\"Dunes\n    Closed: 1999\",2025,2025,"
  with_sites([Site { name: "North", issues: "o" }], holdings, () => {
    run = run_check()
    expect run.exit_code == 3 and gaps(run).is_empty()
  })
}

// ## Gaps that another subscription fills

const both_hold_2025 = "North,Tides,2025,2025,\nSouth,Tides,2025,2025,"

fn gaps(run: CommandResult) -> List<Text> {
  run.stdout.lines().filter_map(line => line.trim().strip_prefix("Closed: ")).map(gap => "{gap}")
}

test "a gap that's filled elsewhere is only left out on request" {
  north = Site { name: "North", issues: "ooocccccccoo" }
  with_sites([north, Site { name: "South", issues: "o".repeat(12) }], both_hold_2025, () => {
    expect gaps(run_check()) == ["2025-04 to 2025-10 (7 issues)"]

    run = run_check("--skip-covered --details details.csv")
    expect run.exit_code == 0 and gaps(run).is_empty()
    expect run.stdout.contains("7 of those left out")
    expect details_rows().count(row => row[10] == "South") == 7
  })
}

test "a short gap that the other publisher's samples missed fills nothing" {
  north = Site { name: "North", issues: "c".repeat(12) }
  with_sites([north, Site { name: "South", issues: "oocccooooooo" }], both_hold_2025, () => {
    run = run_check("--skip-covered")
    expect gaps(run) == ["2025-03 to 2025-05 (3 issues)", "2025-03 to 2025-05 (3 issues)"]
    expect run.stdout.contains("""
      North
        Only free articles opened here. Was this run from the library's network?
        Tides
          Closed: 2025-03 to 2025-05 (3 issues)
            tested closed  2025-03: a page with 'Buy', at /tides/2
            inferred       2025-04
            tested closed  2025-05: a page with 'Buy', at /tides/4
      """)
  })
}

test "a subscription fills nothing outside its range, in its waiting period or while it's down" {
  (range, outage) =
    each(("2026,,", (0, 0)), (",,P3Y", (0, 0)), (",,", (0, 1000)), (",,", (2, 1000)))
  north = Site { name: "North", issues: "oooooocooooo" }
  south = Site { name: "South", issues: "o".repeat(26), outage }
  with_sites([north, south], "North,Tides,2025,2025,\nSouth,Tides,{range}", () => {
    expect gaps(run_check("--skip-covered")) == ["2025-07"]
  })
}

test "a site that goes down while it's asked to fill a gap unsettles none of its own issues" {
  north = Site { name: "North", issues: "ooocccccccoo" }
  south = Site { name: "South", issues: "o".repeat(12), outage: (4, 1000) }
  west = Site { name: "West", issues: "o".repeat(12) }
  with_sites([north, south, west], "{both_hold_2025}\nWest,Tides,2025,2025,", () => {
    run = run_check("--skip-covered")
    expect run.exit_code == 0 and run.stdout.contains("South\n  Stopped early")
  })
}

// ## Issues that are partly promised

fn quarterly(issues: Str) -> Site {
  dates =
    [2010, 2011, 2012].flat_map(year => { ["03", "06", "09", "12"].map(month => "{year}-{month}") })

  Site { name: "North", issues, dates }
}

const quarterly_holding = "North,Tides,2010-03-01,2012-12-01,"
const maybe_outside = "refused, but its date may be outside our range (a page with 'Buy')"

test "a last issue that's partly promised and refused is undecided" {
  with_sites([quarterly("oooooooooooc")], quarterly_holding, () => {
    run = run_check("--details details.csv {each("", "--every-issue", "--skip-covered")}")
    expect run.exit_code == 3
    expect run.stdout.contains("""
      COMPLAINTS

      None.

      NOT SETTLED

      North
        Tides
          undecided    2012-12 no. 12: {maybe_outside}, at /tides/11

      SUMMARY
      """)
    expect details_rows()[12][5..8] == ["undecided", "tested", maybe_outside]
  })
}

test "a last issue that's partly promised and opens is open like any other" {
  with_sites([quarterly("oooooooooooo")], quarterly_holding, () => {
    run = run_check()
    expect run.exit_code == 0 and run.stdout.ends_with("12 open (6 tested, 6 inferred)\n")
  })
}

test "an issue that's partly promised fills a gap if it opens, but is no gap to fill" {
  both = [Site { name: "North", issues: "cc" }, Site { name: "South", issues: "oo" }]
  with_sites(both, "North,Tides,2025,2025-02-15,\nSouth,Tides,2025-01-15,2025,", () => {
    expect run_check("--skip-covered --details details.csv").exit_code == 3
    expect details_rows()[1..].map(row => "{row[5]}|{row[10]}")
      == ["closed|South", "undecided|", "open|", "open|"]
  })
}

test "issues that are dated by their year are all requested if the range splits it" {
  dates = List.filled_by(8, at => "{2010 + at / 4}")
  north = Site { name: "North", issues: "c".repeat(8), dates }
  with_sites([north], "North,Tides,2010-07,2011-06,", () => {
    run = run_check()
    expect run.exit_code == 3 and gaps(run).is_empty() and run.stdout.count(maybe_outside) == 8
  })
}

// Checks Tides at a site where nothing listens. A sample is its date, volume and number.
fn check_unreachable(ranges: [Str], samples: [Str]) -> CommandResult {
  publishers = `{"publishers": [{"name": "North", "site": "http://127.0.0.1:9",`
    + `"limit": {"requests": 100, "seconds": 1}, "free_articles": ["/free"]}]}`
  var samples_file = "publisher,journal,date,volume,issue,article\n"
  for at, sample in samples { samples_file.add("North,Tides,{sample},/a/{at + 1}\n") }

  var run = CommandResult {}
  with_sites([], ranges.map(range => "North,Tides,{range}").join("\n"), () => {
    write_file("publishers.json", publishers)
    write_file("samples.csv", samples_file)
    run = run_check("--patience 0s")
  })

  run
}

const no_complaints = "Access check of 2027-03-01\n\nCOMPLAINTS\n\nNone.\n"

fn stopped_before(unchecked: Str, summary: [Str]) -> CommandResult {
  failure = "not sent, because the connection failed: connection refused"
  stdout = """
    {no_complaints}
    NOT SETTLED

    North
      Stopped early, because no free article would open ({failure}).
      Tides
        not checked  {unchecked}

    SUMMARY

    North
      1 request sent
      Tides
        {summary.join("\n    ")}

    """
  CommandResult { exit_code: 3, stdout }
}

test "an issue that's partly promised is not checked if the check stops first" {
  by_month = ["2010-03,1,1", "2011-06,2,2", "2012-12,3,4", "2013-03,4,1"]
  summary = ["3 not settled", "1 not paid for"]
  expect check_unreachable(["2010-03-01,2012-12-01,"], by_month)
    == stopped_before("2010-03 vol. 1 no. 1 to 2012-12 vol. 3 no. 4 (3 issues)", summary)
  expect check_unreachable(["2010-07,2011-06,"], ["2009,1,1", "2010,2,1", "2010,2,2", "2011,3,1"])
    == stopped_before("2010 vol. 2 no. 1 to 2011 vol. 3 no. 1 (3 issues)", summary)
  expect check_unreachable(["2010-01,2010-06,", "2010-07,2010-12,"], ["2010,1,1"])
    == stopped_before("2010 vol. 1 no. 1", ["1 not settled"])
}

test "an issue that's partly promised has its waiting period" {
  stdout = """
    {no_complaints}
    SUMMARY

    North
      0 requests sent
      Tides
        1 in the waiting period
        1 not paid for

    """
  expect check_unreachable(["2010-07,2010-12,P100Y"], ["2010,1,1", "2011,2,1"])
    == CommandResult { exit_code: 0, stdout }
}

test "the issues just outside a range of days aren't paid for" {
  samples = ["2010-03,1,1", "2010-05,1,2", "2010-07,1,3"]
  expect check_unreachable(["2010-04-01,2010-06-30,"], samples)
    == stopped_before("2010-05 vol. 1 no. 2", ["1 not settled", "2 not paid for"])
}

// ## Promised years with no sample

test "a sample that we don't pay for doesn't hide an unchecked year" {
  stdout = """
    {no_complaints}
    NOT SETTLED

    North
      Tides
        no sample article is listed for 2010

    SUMMARY

    North
      0 requests sent
      Tides
        1 not paid for

    """
  (range, sample) = each(
    ("2010-07,2010-12,", "2010-03,1,1"),
    ("2010-07-05,2010-07-20,", "2010-03,1,1"),
    (",2010,", "2015-03,6,1"),
  )
  expect check_unreachable([range], [sample]) == CommandResult { exit_code: 3, stdout }
}

// ## The rules, against sites whose truth is known

type Month = Int where 0 <= it < 30  // counted from January 2025, so that 26 is the current one
type Stretch = Int where 0 <= it <= 8

table Access | letter: Str | result: Str {
  served     | "o"         | "open"
  refused    | "c"         | "closed"
  broken     | "?"         | "undecided"
}

// Checks each row of North's details against what its site really holds.
fn expect_truthful(issues: Str, is_due: fn(Int) -> Bool) {
  rows = details_rows()[1..]
  expect rows.size == issues.size
  for at, row in rows {
    (result, basis) = (row[5], row[6])
    was_requested = Peers.sites[0].requests.any(((_, path)) => path == "tides/{at}")
    if not is_due(at) {
      expect not was_requested and (result == "waiting period" or result == "not paid for")
    } else if basis == "tested" {
      truth = Access.all.first_where(access => access.letter[0] == issues[at])
      expect was_requested and result == truth?.result
    } else {
      // Since each neighbor has the same result, every change lies between two tested issues.
      expect basis == "inferred" and not was_requested and result != "undecided"
      expect rows[at - 1][5] == result and rows[at + 1][5] == result
    }
  }
}

test "every issue that's due is truly tested, or inferred from tests that agree" (
  stretches: [(Access, Stretch); 5],
  from: Month,
  length: Month,
  embargo: Stretch,
) {
  issues = stretches.map(((access, size)) => access.letter.repeat(size)).join("")
  wall = if embargo == 0 { "" } else { "P{embargo}M" }
  holding = "North,Tides,{sites.month_at(from)},{sites.month_at(from + length)},{wall}"
  with_sites([Site { name: "North", issues }], holding, () => {
    Report(run_check("--details details.csv").stdout).expect_agrees_with(reader.details())
    expect_truthful(issues, at => from <= at <= from + length and at < 26 - embargo)
  })
}

test "wherever an outage falls, it changes no result" {
  start = each(0..16)
  site = Site { name: "North", issues: "oooocc", outage: (start, start + each(1, 2, 3, 7)) }
  with_sites([site], "North,Tides,2025,2025,", () => {
    expect gaps(run_check("--details details.csv")) == ["2025-05 to 2025-06 (2 issues)"]
    expect_truthful(site.issues, _ => true)
  })
}

test "wherever a publisher asks for a pause, it's kept, and changes no result" {
  site = Site { name: "North", issues: "oooocc", throttled_request: each(0..11) }
  with_sites([site], "North,Tides,2025,2025,", () => {
    expect gaps(run_check("--details details.csv")) == ["2025-05 to 2025-06 (2 issues)"]
    expect_truthful(site.issues, _ => true)
  })
}

test "whatever fails, no issue is wrongly said to be open or closed" {
  north = Site { name: "North", issues: "ooc" }
  south = Site { name: "South", issues: "cco" }
  with_sites([north, south], both_hold_2025, () => {
    // A fake that acts on a request after answering it would see the wrong time of arrival.
    for site in Peers.sites { scenarios.set_peer_deadline(site.name, 0s) }
    set_peer("South", :flaky(20))
    _ = simulate(() => run_check("--details details.csv"))

    rows = csv.rows(read_file("details.csv") else return, ',')[1..]
    for at, row in rows {
      truth = if (north.issues + south.issues)[at] == 'o' { "open" } else { "closed" }
      expect row[5] == truth or row[5] == "undecided" or row[5] == "not checked"
    }
  })
}

// ## Ranges and dates of any exactness, against a model that goes through them day by day

// The choices are few, so that ranges, walls and issues often meet.
type Choice = Int where 0 <= it < 3
data DrawnDate { year: Choice, month: Choice, day: Choice, exactness: Choice }

fn DrawnDate.written(self) -> Text {
  day = ["01-01", "01-15", "01-31", "06-01", "06-15", "06-30", "12-01", "12-15", "12-31"]
  "{2025 + @year}-{day[3 * @month + @day]}".first_bytes([4, 7, 10][@exactness])
}

// What each embargo comes to on 2027-03-01.
table Wall | notation: Str | first_promised: Str | first_withheld: Str {
  no_wall  | ""            | ""                  | "2027-03-01"
  p_months | "P9M"         | ""                  | "2026-06-01"
  p_days   | "P75D"        | ""                  | "2026-12-16"
  r_years  | "R2Y"         | "2026-01-01"        | "2027-03-01"
  r_months | "R10M"        | "2026-06-01"        | "2027-03-01"
  r_days   | "R77D"        | "2026-12-15"        | "2027-03-01"
  both     | "R22M;P1Y"    | "2025-06-01"        | "2026-03-01"
}

type DrawnRows = List<(DrawnDate?, DrawnDate?, Wall)> where 1 <= it.size <= 3
type DrawnIssues = List<(DrawnDate, Access)> where it.size <= 6

data ModelRow { from: Text, to: Text, wall: Wall }

fn ModelRow.promises(self, day: Str) -> Bool {
  day >= @from and day.first_bytes(@to.size) <= @to and day >= @wall.first_promised
}

// The program refuses a range that ends before it begins, so such a one is turned around.
fn model_rows(drawn: DrawnRows) -> List<ModelRow> {
  drawn.map(((first, second, wall)) => {
    (from, to) = (first?.written() else "", second?.written() else "")
    if from.first_bytes(to.size) <= to {
      ModelRow { from, to, wall }
    } else {
      ModelRow { from: to, to: from, wall }
    }
  })
}

fn days_meant_by(date: Str) -> List<Text> {
  year = time.Year(date.first_bytes(4).to_int() else panic("that's a year"))
  days = Date { year, month: 1, day: 1 }.through(Date { year, month: 12, day: 31 })
  days.map(day => "{day}").filter(day => day.starts_with(date))
}

type Promised = never_promised | later | in_part | in_full

fn how_promised(date: Str, rows: [ModelRow]) -> Promised {
  days = days_meant_by(date)
  promising = rows.filter(row => days.any(day => row.promises(day)))
  waited = promising.filter(row => days.all(day => day < row.wall.first_withheld))
  if waited.any(row => days.all(day => row.promises(day))) { return :in_full }
  if not waited.is_empty() { return :in_part }
  if promising.is_empty() { :never_promised } else { :later }
}

fn with_drawn_journal(rows: [ModelRow], issues: DrawnIssues, scene: fn()) {
  north = Site {
    name: "North",
    issues: issues.map(((_, access)) => access.letter).join(""),
    dates: issues.map(((date, _)) => date.written()),
  }

  holdings = rows.map(row => "North,Tides,{row.from},{row.to},{row.wall.notation}")
  with_sites([north], holdings.join("\n"), scene)
}

test "every issue is treated as the days that its date can mean call for" (
  drawn: DrawnRows,
  issues: DrawnIssues,
) {
  rows = model_rows(drawn)
  with_drawn_journal(rows, issues, () => {
    run = run_check("--details details.csv")
    Report(run.stdout).expect_agrees_with(reader.details())
    details = details_rows()[1..]
    expect details.size == issues.size
    for detail in details {
      (result, basis) = (detail[5], detail[6])
      at = (detail[4].to_int() else panic("that's a number")) - 1
      (date, access) = issues[at]
      promised = how_promised(date.written(), rows)
      was_requested = Peers.sites[0].requests.any(((_, path)) => path == "tides/{at}")
      expect was_requested == (basis == "tested")
      match promised {
        :never_promised => expect result == "not paid for" and not was_requested
        :later => expect result == "waiting period" and not was_requested
        :in_part => {
          expect was_requested and result == if access is :served { "open" } else { "undecided" }
          expect (detail[7] == maybe_outside) == (access is :refused)
        }
        :in_full => expect basis == "inferred" or (was_requested and result == access.result)
      }

      if run.exit_code == 0 and promised is :in_part | :in_full { expect result == "open" }
    }

    expect (run.exit_code == 1) == details.any(detail => detail[5] == "closed")
  })
}

fn years_with_no_sample(rows: [ModelRow], dates: [Text]) -> List<Text> {
  samples = dates.filter(date => how_promised(date, rows) is not :never_promised)
  known = (dates + rows.flat_map(row => [row.from, row.to])).filter(date => not date.is_empty())
  years: List<Text> = ["2025", "2026", "2027"]
  years.filter(year => {
    months = List.filled_by(12, at => "{year}-{(at + 1).zero_pad(2)}")
    known.any(date => date.first_bytes(4) <= year)
      and not samples.any(date => date.starts_with(year))
      and months.any(month => how_promised(month, rows) is :in_part | :in_full)
  })
}

test "a year is named exactly if it's promised and has no sample that we may pay for" (
  drawn: DrawnRows,
  issues: DrawnIssues,
) {
  rows = model_rows(drawn)
  unlisted = years_with_no_sample(rows, issues.map(((date, _)) => date.written()))
  with_drawn_journal(rows, issues, () => {
    run = run_check()
    named = run.stdout.cut_text("no sample article is listed").1?.cut('\n').0
    if issues.is_empty() {
      expect named == ""
    } else if unlisted.is_empty() {
      expect named is none
    } else {
      expect named?.replace("2025 to 2027", "2025, 2026, 2027").replace(" to", ",")
        == " for {unlisted.join(", ")}"
    }

    if named is not none { expect run.exit_code != 0 }
  })
}

// ## Several publishers that hold the same journals

// A range with no last date promises 2027 too, of which no issue is listed.
table Holding | from: Str    | to: Str      | wall: Wall {
  whole       | "2025"       | "2026"       | :no_wall
  inner_days  | "2025-03-15" | "2026-10-15" | :no_wall
  embargoed   | "2025"       | "2026"       | :p_months
  rolling     | "2025"       | "2026"       | :r_years
  ongoing     | "2025"       | ""           | :no_wall
}

fn Holding.row(self) -> ModelRow { ModelRow { from: @from, to: @to, wall: @wall } }

const forever_after = 1_000_000

// The issues of 2025 and 2026 are open, but for a few stretches.
data DrawnJournal { holding: Holding, letters: Text }
data DrawnSite { site: Site, journals: List<DrawnJournal> }

fn draw_letters(edit rng: random.Rng) -> Text {
  var letters = "o".repeat(24)
  for _ in 0..rng.below(4) {
    start = rng.below(24)
    (letter, longest) =
      [("c", 24), ("c", 24), ("c", 3), ("c", 3), ("?", 2), ("-", 14)][rng.below(6)]
    size = min(1 + rng.below(longest), 24 - start)
    letters = letters[..start] + letter.repeat(size) + letters[start + size..]
  }

  letters
}

fn draw_site(name: Str, edit rng: random.Rng) -> DrawnSite {
  journals = List.filled_by(2, _ => DrawnJournal {
    holding: if rng.below(2) == 0 { :whole } else { Holding.all[rng.below(Holding.all.size)] },
    letters: draw_letters(edit rng),
  })

  // Each publisher dates the same issues in its own way: by year, by month or by day.
  exactness = [4, 7, 7, 10][rng.below(4)]
  down_at = rng.below(80)
  site = Site {
    name,
    issues: journals[0].letters,
    dunes: journals[1].letters,
    dates: List.filled_by(24, at => "{sites.month_at(at)}-15".first_bytes(exactness)),
    outage: (down_at, down_at + [0, 0, 1, 4, forever_after][rng.below(5)]),
    throttled_request: rng.below(120),
  }

  DrawnSite { site, journals }
}

fn went_down(site: Site) -> Bool {
  site.outage.1 >= forever_after and site.requests.size > site.outage.0
}

fn site_named(name: Str) -> Site {
  Peers.sites.first_where(site => site.name == name) else panic("no such site")
}

fn Detail.position(self) -> Int { (@number.to_int() else panic("that's a number")) - 1 }

// Checks a journal's rows against what its site really holds, and what was asked of it.
fn expect_true_rows(rows: [Detail], site: Site, title: Str, holding: Holding) {
  letters = site.letters(title)
  expect rows.map(row => row.position())
    == List.filled_by(24, at => at).filter(at => letters[at] != '-')

  for index, row in rows {
    at = row.position()
    promised = how_promised(row.date, [holding.row()])
    if promised is :never_promised | :later {
      expect row.result == if promised is :later { "waiting period" } else { "not paid for" }
      expect not site.was_asked_for(title, at)
    } else if row.basis == "tested" {
      truth = Access.all.first_where(access => access.letter[0] == letters[at])
      expect row.result
        == if promised is :in_part and truth == :refused { "undecided" } else { truth?.result }
      expect site.was_asked_for(title, at) and row.article == "/{sites.path_of(title, at)}"
    } else if row.basis == "inferred" {
      expect promised is :in_full and row.result != "undecided"
      expect rows[index - 1].result == row.result and rows[index + 1].result == row.result
      expect went_down(site) or not site.was_asked_for(title, at)
    } else {
      expect row.result == "not checked" and went_down(site)
    }
  }
}

// A gap is left out exactly if readers can be shown to get the issue elsewhere.
fn expect_gaps_filled(details: [Detail]) {
  for at, row in details {
    elsewhere = details.filter(other => {
      other.number == row.number
        and other.journal.equals_no_case_ascii(row.journal)
        and other.publisher != row.publisher
    })

    if not row.filled_by.is_empty() {
      expect row.result == "closed"
      expect elsewhere.any(other => other.publisher == row.filled_by and other.is_tested("open"))
    }

    if not row.is_complaint() { continue }

    // No place where it's thought to be open is left untried, unless that site went down.
    for other in elsewhere.filter(other => other.result == "open") {
      expect other.basis == "inferred" and went_down(site_named(other.publisher))
    }

    // What remains of a gap still begins and ends with tested issues.
    if row.basis == "inferred" and not went_down(site_named(row.publisher)) {
      expect details[at - 1].is_complaint() and details[at + 1].is_complaint()
    }
  }
}

fn expect_true_notes(report: Report, site: Site, details: [Detail]) {
  rows = details.filter(row => row.publisher == site.name)
  requests = site.requests.size
  expect report.under("SUMMARY", site.name) == ["{requests.with_noun("request", "requests")} sent"]

  stops = report.under("NOT SETTLED", site.name)
  if went_down(site) {
    // It quotes the site's last response.
    status = if site.throttled_request == requests - 1 { "429, asking us to wait" } else { "403" }
    expect stops == ["Stopped early, because no free article would open (HTTP {status})."]
  } else {
    expect stops.is_empty()
  }

  doubts_network = rows.any(row => row.is_complaint()) and rows.all(row => row.result != "open")
  expect report.under("COMPLAINTS", site.name).size == if doubts_network { 1 } else { 0 }
}

fn no_sample_lines(rows: [Detail], years: [Text]) -> List<Text> {
  if rows.is_empty() { return ["no sample article is listed"] }
  if years.is_empty() { return [] }
  ranges = years.join(", ")
    .replace("2025, 2026, 2027", "2025 to 2027")
    .replace(", 2026", " to 2026")
    .replace("2026, ", "2026 to ")
  ["no sample article is listed for {ranges}"]
}

test "with several publishers, every result is true, and just the gaps that opened elsewhere go" (
  seed: u64,
) {
  set_time_limit(120s)
  var rng = random.new(seed)
  names: List<Text> = ["North", "South", "West"]
  drawn = names[..2 + rng.below(2)].map(name => draw_site(name, edit rng))
  skips_covered = rng.below(4) > 0
  tests_all = rng.below(8) == 0

  var holdings = ""
  for DrawnSite { site, journals } in drawn {
    for at, journal in journals {
      // One publisher writes the titles in capitals.
      title = if site.name == "South" { sites.titles[at].upper_ascii() } else { sites.titles[at] }
      holding = journal.holding
      holdings.add("{site.name},{title},{holding.from},{holding.to},{holding.wall.notation}\n")
    }
  }

  with_sites(drawn.map(one => one.site), holdings, () => {
    var options = "--details details.csv"
    if skips_covered { options.add(" --skip-covered") }
    if tests_all { options.add(" --every-issue") }
    run = run_check(options)
    details = reader.details()
    report = Report(run.stdout)
    report.expect_agrees_with(details)
    for site in Peers.sites { expect_true_notes(report, site, details) }

    var lacks_sample = false
    for DrawnSite { site, journals } in drawn {
      for at, journal in journals {
        title = sites.titles[at]
        rows = details.filter(row => row.is_in(site.name, title))
        expect_true_rows(rows, site_named(site.name), title, journal.holding)
        unlisted = years_with_no_sample([journal.holding.row()], rows.map(row => row.date))
        if rows.is_empty() or not unlisted.is_empty() { lacks_sample = true }
        named = report.under("NOT SETTLED", site.name, title)
          .filter(line => line.starts_with("no sample"))
        expect named == no_sample_lines(rows, unlisted)
      }
    }

    if tests_all { expect details.all(row => row.basis != "inferred") }
    if skips_covered {
      expect_gaps_filled(details)
    } else {
      expect details.all(row => row.filled_by.is_empty())
    }

    expect run.exit_code
      == if details.any(row => row.is_complaint()) {
        1
      } else if lacks_sample or details.any(row => row.is_unsettled()) {
        3
      } else {
        0
      }
  })
}
