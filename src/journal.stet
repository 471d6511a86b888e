// One journal at one publisher: the issues that are listed, what's promised and what has been
// found.
import time { Date, YearMonth }
import ./issue { Issue }
import ./period { Period }
import ./probe { Finding, Prober }
import ./promise { Promise, Standing }
import ./publisher { Article }
import ./search { Mark, Verdict }

pub data Listing { issue: Issue, samples: List<Article> } where not samples.is_empty()
pub data Entry { listing: Listing, standing: Standing, finding: Finding? = none }

pub type Journal {
  pub readonly title: Text,
  pub readonly promises: List<Promise>,
  pub readonly today: Date,
  pub readonly entries: List<Entry>,
}
  claim every entry in @entries {
    entry.standing == best_standing(@promises, entry.listing.issue.date, @today)
      and (if entry.finding is some(finding) {
        entry.standing is :due or (entry.standing is :partly_due and finding.verdict is not :closed)
      })
  }

  // An issue's finding is about one of its own samples.
  claim every entry in @entries {
    if entry.finding is some(finding) { finding.is_of(entry.listing.samples) }
  }

  claim every method { @continues(old self) }

// Whether this is the same journal as before, with the same issues, and no finding lost or changed.
pub spec fn Journal.continues(self, earlier: Journal) -> Bool {
  @title == earlier.title
    and @promises == earlier.promises
    and @today == earlier.today
    and @entries.size == earlier.entries.size
    and every at, entry in earlier.entries {
      @entries[at].listing == entry.listing
        and (entry.finding is none or @entries[at].finding == entry.finding)
    }
}

// Whether some subscription pays for an issue of this date, and its waiting period is over.
pub spec fn is_owed(promises: [Promise], date: Period, today: Date) -> Bool {
  any promise in promises { promise.standing(date, today) is :due }
}

// Whether some subscription pays for a day that this date can mean.
spec fn may_be_paid_for(promises: [Promise], date: Period, today: Date) -> Bool {
  any promise in promises { promise.covers_some(date, today) }
}

// Whether one of those has had its waiting period pass.
spec fn may_be_owed(promises: [Promise], date: Period, today: Date) -> Bool {
  any promise in promises {
    promise.covers_some(date, today) and promise.has_waited(date, today)
  }
}

// Each promise is taken alone, so two that each cover a part of a date don't make it due.
fn best_standing(promises: [Promise], date: Period, today: Date) -> Standing {
  claim (result is :due) == is_owed(promises, date, today)
  claim (result is :due | :partly_due) == may_be_owed(promises, date, today)
  claim (result is not :not_paid_for) == may_be_paid_for(promises, date, today)

  if promises.any(promise => promise.standing(date, today) is :due) { return :due }
  if promises.any(promise => promise.standing(date, today) is :partly_due) { return :partly_due }
  if promises.any(promise => promise.standing(date, today) is :waiting) { return :waiting }
  :not_paid_for
}

pub fn Journal.new(
  take title: Text,
  take promises: List<Promise>,
  listings: [Listing],
  today: Date,
) -> Journal {
  claim result.title == old title and result.promises == old promises and result.today == today
  claim is_permutation(result.entries.map(entry => entry.listing), listings)
  claim every entry in result.entries { entry.finding is none }

  entries = listings.sorted_by(listing => listing.issue.order()).map(listing => {
    Entry { listing, standing: best_standing(promises, listing.issue.date, today) }
  })

  Journal { title, promises, today, entries }
}

fn Entry.mark(self) -> Mark {
  if @finding is some(finding) { return :tested(finding.verdict) }
  match @standing {
    :due => :untested
    :partly_due => :must_test
    :waiting | :not_paid_for => :not_due
  }
}

pub fn Journal.marks(self) -> List<Mark> { @entries.map(entry => entry.mark()) }

// Whether there's nothing left to test or narrow.
pub spec fn Journal.is_finished(self) -> Bool { search.next_test(@marks()) is none }

pub type Sampling = yearly | every_issue

// The issues to test before any change is narrowed.
pub fn Journal.first_samples(self, sampling: Sampling = :yearly) -> List<Size> {
  match sampling {
    :yearly => @yearly_samples()
    :every_issue => List.filled_by(@entries.size, at => at)
  }
}

// Both ends of each promised stretch, and the middle one of each year.
// A year's first issue would be a poor sample, since publishers often give it away.
fn Journal.yearly_samples(self) -> List<Size> {
  var picks = List<Size>(), year_start = 0
  for at, entry in @entries {
    if entry.standing is not :due {
      year_start = at + 1
      continue
    }

    if not @is_due(at - 1) { picks.push(at) }
    ends_stretch = not @is_due(at + 1)
    if ends_stretch or @year_at(at + 1) != @year_at(at) {
      picks.push((year_start + at + 1) / 2)
      year_start = at + 1
    }

    if ends_stretch { picks.push(at) }
  }

  picks.dedup()
  picks
}

fn Journal.is_due(self, at: Int) -> Bool { @entries.get(at)?.standing == :due }
fn Journal.year_at(self, at: Int) -> Int { @entries[at].listing.issue.date.year_number() }

// Tests the wanted issues that are due and all that are partly due, and narrows each change between
// neighboring results. If the visit is stopped, what was found so far is kept.
pub fn Journal.check(edit self, edit prober: Prober, wanted: [Size]) {
  claim if succeeds { @is_finished() }
  claim if succeeds {
    every entry in @entries {
      if entry.standing is :partly_due { entry.finding is not none }
    }
  }

  // An issue is newly recorded as open or closed only if its own sample was found to be so. That
  // goes for one that's partly promised too, and if the visit is stopped.
  claim every at, entry in @entries {
    if entry.finding is some(finding) and finding.verdict is not :undecided {
      (old @entries)[at].finding is not none or finding.was_seen()
    }
  }

  for at in wanted { @test_issue(edit prober, at) }
  while search.next_test(@marks()) is some(at) { @test_issue(edit prober, at) }
}

fn Journal.test_issue(edit self, edit prober: Prober, at: Size) {
  if @entries[at].mark() is not :untested | :must_test { return }
  finding = prober.examine(@entries[at].listing.samples)
  @entries[at].finding = if @entries[at].standing is :due {
    finding
  } else {
    finding.if_partly_promised()
  }
}

pub type Status = not_paid_for | waiting | unchecked | inferred(Verdict) | tested(Finding)

pub fn Status.verdict(self) -> Verdict? {
  match self {
    :tested(finding) => finding.verdict
    :inferred(verdict) => verdict
    :not_paid_for | :waiting | :unchecked => none
  }
}

// What the report says of each entry.
pub fn Journal.statuses(self) -> List<Status> {
  claim result.size == @entries.size

  // Nothing is inferred, or said to be closed, unless it's surely owed to us today.
  claim every at, status in result {
    if status is :inferred(_) or status.verdict() == :closed {
      is_owed(@promises, @entries[at].listing.issue.date, @today)
    }
  }

  // No issue that we may pay for is written off, or kept waiting once it may be owed.
  claim every at, status in result {
    (status is :not_paid_for)
      == not may_be_paid_for(@promises, @entries[at].listing.issue.date, @today)
  }

  claim every at, status in result {
    (status is :unchecked | :inferred(_) | :tested(_))
      == may_be_owed(@promises, @entries[at].listing.issue.date, @today)
  }

  claim every at, status in result {
    match @entries[at].finding {
      some(finding) => status == :tested(finding)
      none => status is not :tested(_)
    }
  }

  claim every at, status in result {
    if status is :inferred(verdict) { search.lies_between(@marks(), at, verdict) }
  }

  claim if @is_finished() {
    every status in result { status is not :unchecked }
  }

  marks = @marks()
  var statuses = List<Status>()
  for at, entry in @entries {
    statuses.push(match (entry.finding, entry.standing) {
      (some(finding), _) => :tested(finding)
      (none, :not_paid_for) => :not_paid_for
      (none, :waiting) => :waiting
      (none, :partly_due) => :unchecked
      (none, :due) => if search.infer(marks, at) is some(verdict) {
        :inferred(verdict)
      } else {
        :unchecked
      }
    })
  }

  statuses
}

// The years that are promised, at least in part, but that can't be checked since no issue of theirs
// that we may pay for is listed. A promise with no first date begins with the earliest year that
// any issue or promise names.
pub fn Journal.unlisted_years(self) -> List<time.Year> {
  dates = @entries.map(entry => entry.listing.issue.date)
    + @promises.filter_map(promise => promise.from else promise.to)
  earliest = dates.map(date => date.year_number()).min() else return []

  var listed = Set<time.Year>()
  for entry in @entries {
    if entry.standing is not :not_paid_for { listed.add(entry.listing.issue.date.year_number()) }
  }

  var years = List<time.Year>()
  for year in earliest..=@today.year {
    if listed.has(year) { continue }
    months = YearMonth { year, month: 1 }.through(YearMonth { year, month: 12 })
    if months.any(month => best_standing(@promises, :month(month), @today) is :due | :partly_due) {
      years.push(year)
    }
  }

  years
}
