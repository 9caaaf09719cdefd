// When a claim is drafted, and what becomes of it as issues arrive and days pass.
import json { Json }
import sql { Row }
import time { Date }
import ./issues { Issue }
import ./pattern { Numbering }
import ./shelf { Reason, Shelf }

// An issue has at most one claim that stands. Once that no longer does, it may get another.
pub table Status       | stands: Bool {
  draft                | true
  sent                 | true
  replacement_promised | true
  credited             | true
  supplied             | true   // The issue came after the claim was sent.
  withdrawn            | false  // The issue turned out not to be missing.
  lapsed               | false  // The deadline passed before it was sent.
}

pub Status is Json
pub Status is Row

pub data Grounds is Row { subscription_id: Int, published_on: Date, deadline: Date, reason: Reason }

pub data Claim is Row {
  id: Int,
  status: Status,
  grounds: Grounds,
  sent_on: Date?,
  promised_on: Date?,
  is_void: Bool,  // It's withdrawn for good, since the check-in that caused it was taken back.
}

pub type Claims = Map<Numbering, Claim>

spec fn is_claimable(shelf: Shelf, numbering: Numbering) -> Bool {
  issue = shelf.issues.get(numbering) else return false
  shelf.is_missing(numbering)
    and time.days_between(issue.published_on, shelf.today) <= shelf.timing.claim_window_days
}

// They name the issue's own subscription and date, the last day of its claim window, and a later
// issue as the reason just when one has arrived.
spec fn Grounds.are_true(self, shelf: Shelf, numbering: Numbering) -> Bool {
  issue = shelf.issues.get(numbering) else return false
  @subscription_id == issue.subscription_id
    and @published_on == issue.published_on
    and time.days_between(issue.published_on, @deadline) == shelf.timing.claim_window_days
    and (@reason == :later_issue_arrived) == shelf.has_later(numbering)
}

// Returns none unless the issue can be claimed today.
fn grounds_for(shelf: Shelf, numbering: Numbering) -> Grounds? {
  claim (result is not none) == is_claimable(shelf, numbering)
  claim if result is some(grounds) { grounds.are_true(shelf, numbering) }

  issue = try shelf.issues.get(numbering)
  reason = try shelf.why_missing(numbering)
  deadline = shelf.timing.deadline(issue.published_on)
  if time.days_between(shelf.today, deadline) < 0 { return none }
  Grounds {
    subscription_id: issue.subscription_id,
    published_on: issue.published_on,
    deadline,
    reason,
  }
}

spec fn Claim.is_owed(self, shelf: Shelf, numbering: Numbering) -> Bool {
  issue = shelf.issues.get(numbering) else return false
  issue.receipt is none and issue.subscription_id == @grounds.subscription_id
}

// Its subscription still owes the issue, and that's either missing today, or was overdue or
// promised and hasn't been postponed since.
spec fn Claim.has_cause(self, shelf: Shelf, numbering: Numbering) -> Bool {
  issue = shelf.issues.get(numbering) else return false
  was_due = @grounds.reason == :overdue or @promised_on is not none
  @is_owed(shelf, numbering)
    and (shelf.is_missing(numbering) or (was_due and issue.published_on <= @grounds.published_on))
}

// Returns the claim as it should be today. `is_redated` says whether the change that's being
// reviewed gave its issue another date.
pub fn Claim.reviewed(self, shelf: Shelf, numbering: Numbering, is_redated: Bool) -> Claim {
  // A draft is kept for just as long as its issue can be claimed.
  claim (result.status == :draft) == (@status == :draft and is_claimable(shelf, numbering))

  // A draft's grounds are kept up to date. Those of any other claim never change.
  claim if result.status == :draft {
    result.grounds.are_true(shelf, numbering)
  } else {
    result.grounds == @grounds
  }

  // No claim stays open for an issue that we hold, or is closed as supplied for one that we lack.
  claim if result.status is :draft | :sent | :replacement_promised {
    shelf.issues.get(numbering) is some(issue) and issue.receipt is none
  }

  claim if result.status is :supplied { shelf.issues.get(numbering)?.receipt is not none }

  // A credit is final, and only an agent gives one.
  claim (result.status == :credited) == (@status == :credited)

  // If a later issue's arrival was the only cause for a claim, no agent is left to answer it unless
  // the issue is missing today.
  claim if result.status == :sent and @grounds.reason == :later_issue_arrived {
    shelf.is_missing(numbering)
  }

  // But no open claim is given up while it has a cause.
  claim if @status is :sent | :replacement_promised and @has_cause(shelf, numbering) {
    result.status is :sent | :replacement_promised
  }

  // One that loses its later issue is void, and nothing brings a void claim back.
  claim if @status == :sent and @promised_on is none and @grounds.reason == :later_issue_arrived {
    if @is_owed(shelf, numbering) and not shelf.is_missing(numbering) and not is_redated {
      result.is_void
    }
  }

  claim if @status == :withdrawn and @is_void { result == self }

  // Voiding never undoes an answer, and always leaves time to claim again.
  claim if result.is_void and not @is_void {
    result.status == :withdrawn
      and @promised_on is none
      and shelf.issues.get(numbering) is some(issue)
      and time.days_between(issue.published_on, shelf.today) < shelf.timing.claim_window_days
  }

  match @status {
    :draft => {
      if grounds_for(shelf, numbering) is some(grounds) { return Claim { ..self, grounds } }
      is_too_late = shelf.why_missing(numbering) is not none
      Claim { ..self, status: if is_too_late { :lapsed } else { :withdrawn } }
    }
    :sent | :replacement_promised | :supplied => @reviewed_once_sent(shelf, numbering, is_redated)
    // If a slip in a pattern or a term withdrew it, mending the slip restores it. By then it may be
    // too late to draft another.
    :withdrawn
        if @sent_on is not none and not @is_void and @is_for(shelf.issues.get(numbering)) => {
      @reviewed_once_sent(shelf, numbering, is_redated)
    }
    :credited | :withdrawn | :lapsed => self
  }
}

fn Claim.is_for(self, issue: Issue?) -> Bool {
  issue?.subscription_id == @grounds.subscription_id
    and issue?.published_on == @grounds.published_on
}

// A claim that has been sent outlives its deadline. It's withdrawn if its issue has been dropped,
// moved to another subscription, or postponed so that it's no longer missing. It's void if it's
// unanswered, and rests on a later issue that's no longer checked in.
fn Claim.reviewed_once_sent(self, shelf: Shelf, numbering: Numbering, is_redated: Bool) -> Claim {
  withdrawn = Claim { ..self, status: :withdrawn }
  issue = shelf.issues.get(numbering) else return withdrawn
  if issue.receipt is not none { return Claim { ..self, status: :supplied } }
  if issue.subscription_id != @grounds.subscription_id { return withdrawn }
  if shelf.why_missing(numbering) is none {
    is_postponed = issue.published_on > @grounds.published_on
    if @promised_on is none and @grounds.reason == :later_issue_arrived {
      // If it's a postponement that has just taken its cause away, that may yet be mended.
      return Claim { ..withdrawn, is_void: not (is_postponed and is_redated) }
    }

    if is_postponed { return withdrawn }
  }

  Claim { ..self, status: if @promised_on is none { :sent } else { :replacement_promised } }
}

// Returns the issues to draft claims for, given the claims that have been reviewed.
pub fn new_drafts(shelf: Shelf, reviewed: Claims) -> Map<Numbering, Grounds> {
  claim every numbering: Numbering {
    result.has(numbering)
      == (is_claimable(shelf, numbering)
        and not (reviewed.get(numbering) is some(other) and other.status.stands))
  }

  claim every numbering, grounds in result { grounds.are_true(shelf, numbering) }

  // No draft is made that's already too late to send.
  claim every _, grounds in result { time.days_between(shelf.today, grounds.deadline) >= 0 }

  var drafts = Map<Numbering, Grounds>()
  for numbering, _ in shelf.issues {
    if reviewed.get(numbering) is some(other) and other.status.stands { continue }
    if grounds_for(shelf, numbering) is some(grounds) { drafts[numbering] = grounds }
  }

  drafts
}

// However late a title runs, an issue that never comes can be claimed on each of the last eight
// days up to its deadline, once it has been out for a day.
pub proof fn no_deadline_passes_unnoticed(shelf: Shelf, numbering: Numbering) {
  claim if shelf.issues.get(numbering) is some(issue) and issue.receipt is none {
    age = time.days_between(issue.published_on, shelf.today)
    if age >= 1 and 0 <= shelf.timing.claim_window_days - age <= 7 {
      is_claimable(shelf, numbering)
    }
  }
}
