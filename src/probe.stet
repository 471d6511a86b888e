// Tests one issue, and uses a free article to tell a refusal from a site that's simply down.
import ./publisher { Article }
import ./search { Verdict }
import ./visitor { Stopped, Visitor }

const max_attempts = 3
const first_retry_wait = 15s
const longest_retry_wait = 120s

// The result of testing an issue, with the evidence that a publisher will ask for.
pub type Finding {
  pub readonly verdict: Verdict,
  pub readonly address: Text,
  pub readonly detail: Text,
  pub readonly at: Moment,
}

// A refusal shows no fault if the issue may be one that we don't pay for.
pub fn Finding.if_partly_promised(take self) -> Finding {
  claim result.address == old @address
  claim result.verdict == if old @verdict is :closed { :undecided } else { old @verdict }

  if @verdict is not :closed { return self }
  detail = "refused, but its date may be outside our range ({@detail})"
  Finding { ..self, verdict: :undecided, detail }
}

// `free` is the free article that worked last. It's none at first, and after the site has failed.
pub type Prober { pub readonly visitor: Visitor, free: Article? = none }
  claim if @free is some(free) { @visitor.publisher.free_articles.has(free) }
  claim every method { identical(@visitor.publisher, old @visitor.publisher) }

pub fn Prober.new(take visitor: Visitor) -> Prober { Prober { visitor } }

// Whether a finding cites one of these samples.
pub spec fn Finding.is_of(self, samples: [Article]) -> Bool {
  any sample in samples { sample.address == @address }
}

// Whether the article that a finding cites was cross-checked, with the finding's verdict.
pub spec fn Finding.was_seen(self) -> Bool {
  any cross_check(_, sample, _) returned :found(verdict, _) {
    sample.address == @address and verdict == @verdict
  }
}

// The first sample that is clearly open or closed speaks for its issue.
pub fn Prober.examine(edit self, samples: [Article]) -> Finding {
  require not samples.is_empty()
  claim if succeeds and result.verdict is not :undecided {
    last cross_check returned :found(verdict, _) and verdict == result.verdict
  }

  claim if succeeds {
    result.is_of(samples) and (result.verdict is :undecided or result.was_seen())
  }

  claim before cross_check(_, sample, free) {
    samples.has(sample) and (old @visitor.publisher.free_articles).has(free)
  }

  for sample in samples[..samples.size - 1] {
    finding = @examine_sample(sample)
    if finding.verdict is not :undecided { return finding }
  }

  @examine_sample(samples[samples.size - 1])
}

fn Prober.examine_sample(edit self, sample: Article) -> Finding {
  var attempts = 0
  loop {
    free = @free else wait_until_working(edit @visitor)
    @free = free
    attempts += 1
    trouble = match cross_check(edit @visitor, sample, free) {
      :found(verdict, detail) => {
        return Finding { verdict, address: sample.address, detail, at: Clock.now() }
      }
      :site_failed(detail) => {
        @free = none
        "the site kept failing ({detail})"
      }
      :unsteady(detail) => detail
    }

    if attempts >= max_attempts {
      return Finding {
        verdict: :undecided,
        address: sample.address,
        detail: trouble,
        at: Clock.now(),
      }
    }
  }
}

type Attempt = found(Verdict, Text) | site_failed(Text) | unsteady(Text)

// One free article, before or after a refusal, would miss an outage that began or ended between the
// two requests. So the refusal is repeated with the free article on both sides of it.
fn cross_check(edit visit: Visitor, sample: Article, free: Article) -> Attempt {
  claim before Visitor.ask(_, page) {
    page == if Visitor.ask.calls.size % 2 == 0 { sample } else { free }
  }

  claim if succeeds and result is :found(:closed, _) {
    Visitor.ask.calls.map(call => call.result?.kind) == [:refused, :served, :refused, :served]
  }

  claim if succeeds and result is :found(:open, _) {
    Visitor.ask.calls.size % 2 == 1 and last Visitor.ask returned heard and heard.kind is :served
  }

  first = visit.ask(sample)
  if first.kind is :served { return :found(:open, first.detail) }

  earlier = visit.ask(free)
  if earlier.kind is not :served { return :site_failed(earlier.detail) }

  second = visit.ask(sample)
  if second.kind is :served { return :found(:open, second.detail) }

  later = visit.ask(free)
  if later.kind is not :served { return :site_failed(later.detail) }

  match (first.kind, second.kind) {
    (:refused, :refused) => :found(:closed, second.detail)
    (:unclear, :unclear) => :found(:undecided, second.detail)
    else => :unsteady("{first.detail}, and then {second.detail}")
  }
}

// Returns a free article that the site serves. All are tried, since one may have moved.
fn wait_until_working(edit visit: Visitor) -> Article {
  free_articles = visit.publisher.free_articles
  deadline = Clock.monotonic() + visit.patience
  var wait = first_retry_wait
  loop {
    var trouble = ""
    for free in free_articles {
      heard = visit.ask(free)
      if heard.kind is :served { return free }
      trouble = heard.detail
    }

    time_left = deadline - Clock.monotonic()
    if time_left <= 0s {
      fail Stopped { reason: "no free article would open ({trouble})" }
    }

    visitor.rest(min(wait, time_left))
    wait = min(wait * 2, longest_retry_wait)
  }
}
