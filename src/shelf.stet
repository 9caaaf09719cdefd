// Decides which of a title's issues are missing, and until when they can be claimed.
import json { Json }
import sql { Row }
import time { Date }
import ./issues { Issues }
import ./pattern { Numbering }

// How much later than usual an issue may be before it's overdue.
const grace_days = 14

// How long a librarian has, at least, between an issue's falling overdue and its deadline.
const days_to_send = 7

// How many days after an issue's date its publisher still accepts a claim.
pub type ClaimWindow = Int where 1 <= it <= 3650

pub data Timing { usual_delay_days: Size, claim_window_days: ClaimWindow }

// The age, in days, at which an issue is first overdue.
pub fn Timing.overdue_age(self) -> Int {
  // The library waits out the usual delay and two weeks more, if the deadline allows that.
  claim if @usual_delay_days + 15 <= @claim_window_days - 7 { result == @usual_delay_days + 15 }
  claim result <= @usual_delay_days + 15
  claim result > @usual_delay_days + 14 or result >= @claim_window_days - 7

  // No issue is overdue on the day it comes out, and every issue is by its deadline.
  claim 1 <= result <= @claim_window_days
  claim if @claim_window_days > 7 { result <= @claim_window_days - 7 }

  max(1, min(@usual_delay_days + grace_days + 1, @claim_window_days - days_to_send))
}

fn days_after(date: Date, days: Int) -> Date {
  date.plus_days(days) else panic("issues and arrivals are dated long before the year 9999")
}

pub fn Timing.expected_on(self, published_on: Date) -> Date {
  days_after(published_on, @usual_delay_days)
}

pub fn Timing.overdue_on(self, published_on: Date) -> Date {
  days_after(published_on, @overdue_age())
}

// The last day on which a claim can be sent.
pub fn Timing.deadline(self, published_on: Date) -> Date {
  claim time.days_between(published_on, result) == @claim_window_days

  days_after(published_on, @claim_window_days)
}

pub type Reason = overdue | later_issue_arrived
pub Reason is Json
pub Reason is Row

// A title's issues, as they stand on one day.
pub type Shelf {
  pub readonly issues: Issues,
  pub readonly timing: Timing,
  pub readonly today: Date,
  latest_arrived: Numbering?,
}
  claim if @latest_arrived is some(latest) { has_arrived(@issues, latest) }
  claim every numbering, issue in @issues {
    if issue.receipt is not none {
      @latest_arrived is some(latest) and not latest.is_before(numbering)
    }
  }

spec fn has_arrived(issues: Issues, numbering: Numbering) -> Bool {
  issues.get(numbering) is some(issue) and issue.receipt is not none
}

pub fn Shelf.new(take issues: Issues, timing: Timing, today: Date) -> Shelf {
  claim identical(result.issues, old issues) and result.timing == timing and result.today == today

  var latest_arrived: Numbering? = none
  for numbering, issue in issues {
    if issue.receipt is none or (latest_arrived is some(latest) and numbering.is_before(latest)) {
      continue
    }

    latest_arrived = numbering
  }

  Shelf { issues, timing, today, latest_arrived }
}

// The spec's own words: we lack the issue, and either it's overdue or a later one has arrived.
pub spec fn Shelf.is_missing(self, numbering: Numbering) -> Bool {
  issue = @issues.get(numbering) else return false
  is_overdue = time.days_between(issue.published_on, @today) >= @timing.overdue_age()
  issue.receipt is none and (is_overdue or @has_later(numbering))
}

pub spec fn Shelf.has_later(self, numbering: Numbering) -> Bool {
  any other, each in @issues {
    each.receipt is not none
      and (other.volume > numbering.volume
        or (other.volume == numbering.volume and other.number > numbering.number))
  }
}

pub fn Shelf.why_missing(self, numbering: Numbering) -> Reason? {
  claim (result is not none) == @is_missing(numbering)
  claim if result is some(reason) { (reason == :later_issue_arrived) == @has_later(numbering) }

  issue = try @issues.get(numbering)
  if issue.receipt is not none { return none }
  if @latest_arrived is some(latest) and numbering.is_before(latest) { return :later_issue_arrived }
  if @is_overdue(issue.published_on) { :overdue } else { none }
}

// Whether an issue of that date should have come by now.
pub fn Shelf.is_overdue(self, published_on: Date) -> Bool {
  time.days_between(published_on, @today) >= @timing.overdue_age()
}
