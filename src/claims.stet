// When a claim is drafted, and how all of a title's claims are reviewed. claim_states.stet has the
// states that each goes through, and claim_rules.stet has the terms and lemmas for the proofs.
import json { Json }
import sql { Row }
import time { Date }
import ./issues { Issue, Issues }
import ./pattern { Numbering }
import ./shelf { Reason, Shelf }

part claim_rules, claim_states

// An issue has at most one claim that stands. Once that no longer does, it may get another.
pub table Status       | stands: Bool {
  draft                | true
  sent                 | true
  replacement_promised | true
  credited             | true
  supplied             | true   // The issue came after the claim was sent.
  withdrawn            | false  // The issue turned out not to be missing.
  lapsed               | false  // The deadline passed before it was sent.
}

pub Status is Json
pub Status is Row

pub data Grounds is Json, Row {
  subscription_id: Int,
  published_on: Date,
  deadline: Date,
  reason: Reason,
}

// A claim as it's stored. claim_states.stet says which state these fields put it in.
pub data Claim is Row {
  id: Int,
  status: Status,
  grounds: Grounds,
  sent_on: Date?,
  promised_on: Date?,
  is_void: Bool,  // It's withdrawn for good, since the check-in that caused it was taken back.
  moved_from: Date?,  // The date that its issue had until the claim lost its own cause.
  redated_to: Date?,  // The latest date that has left it open, if that's after the one it shows.
  fell_overdue_on: Date? = none,  // The day that its issue was found overdue, while it was resting.
}

// Each issue's claims, oldest first.
pub type Histories = Map<Numbering, List<Claim>>

// The claim that stands for each issue that has one.
pub type Claims = Map<Numbering, Claim>

// Returns none unless the issue can be claimed today.
fn grounds_for(shelf: Shelf, numbering: Numbering) -> Grounds? {
  claim (result is not none) == is_claimable(shelf, numbering)
  claim if result is some(grounds) { grounds.are_true(shelf, numbering) }

  issue = try shelf.issues.get(numbering)
  reason = try shelf.why_missing(numbering)
  deadline = shelf.timing.deadline(issue.published_on)
  if time.days_between(shelf.today, deadline) < 0 { return none }
  Grounds {
    subscription_id: issue.subscription_id,
    published_on: issue.published_on,
    deadline,
    reason,
  }
}

// Returns the claim as it should be today. `before` is its issue as it was until the change that's
// being reviewed, or none if that wasn't predicted.
pub fn Claim.reviewed(self, shelf: Shelf, numbering: Numbering, before: Issue?) -> Claim {
  // ## Every claim

  // A review never sends a claim, or makes up or forgets a promise.
  claim result.id == @id and result.sent_on == @sent_on and result.promised_on == @promised_on
  claim if result.status == :sent { @promised_on is none }
  claim if result.status == :replacement_promised { @promised_on is not none }

  // It neither gives a credit nor takes one back.
  claim (result.status == :credited) == (@status == :credited)

  // A draft's grounds are kept up to date. Those of any other claim never change.
  claim if result.status == :draft {
    result.grounds.are_true(shelf, numbering)
  } else {
    result.grounds == @grounds
  }

  // No claim stays open for an issue that we hold, or is closed as supplied for one that we lack.
  claim if result.status is :draft | :sent | :replacement_promised {
    shelf.issues.get(numbering) is some(issue) and issue.receipt is none
  }

  claim if result.status is :supplied { shelf.issues.get(numbering)?.receipt is not none }

  // ## Drafts

  // A draft is kept for just as long as its issue can be claimed.
  claim (result.status == :draft) == (@status == :draft and is_claimable(shelf, numbering))

  // Otherwise it lapses if the issue is still missing, and is withdrawn if it isn't.
  claim if @status == :draft and result.status != :draft {
    result.status == if shelf.is_missing(numbering) { Status.lapsed } else { Status.withdrawn }
  }

  // Only its status and its grounds can change.
  claim if @status == :draft {
    result == Claim { ..self, status: result.status, grounds: result.grounds }
  }

  // ## When a sent claim is open

  // A claim that's with its agent, or whose issue is put back, is open just while it has a cause,
  // and supplied just while we hold the issue. Any other that isn't a draft stays as it is.
  claim if @is_with_agent() or @is_put_back(shelf, numbering, before) {
    if @has_cause(shelf, numbering, before) {
      result.status is :sent | :replacement_promised
    } else if shelf.issues.get(numbering)?.receipt is not none {
      result.status == :supplied
    } else {
      result.status == :withdrawn
    }
  } else {
    @status == :draft or result == self
  }

  // ## Corrected dates

  // Once sent, it's treated as sent for the latest date that has left it open, and no later one. A
  // date on which it rests doesn't count.
  claim every date: Date {
    if @status != :draft and @reaches(date) { result.reaches(date) }
  }

  claim if result.status is :sent | :replacement_promised and not result.has_rested() {
    shelf.issues.get(numbering) is some(issue) and result.reaches(issue.published_on)
  }

  claim result.redated_to == @redated_to
    or (@is_with_agent() and result.redated_to == before?.published_on)
    or (result.is_with_agent() and result.redated_to == shelf.issues.get(numbering)?.published_on)

  // The only other date that it remembers is the one that its issue had when it was withdrawn or
  // began to rest.
  claim result.moved_from is none
    or result.moved_from == (@moved_from else @grounds.published_on)
    or (@is_with_agent() and result.moved_from == before?.published_on)

  // ## Claims that need a later issue

  // If a later issue's arrival was the only cause for a claim, no agent is left to answer it unless
  // the issue is missing today.
  claim if result.status == :sent and @grounds.reason == :later_issue_arrived {
    shelf.is_missing(numbering)
  }

  // An open claim only rests on a later issue while one is checked in, and its own isn't overdue.
  claim if result.status == :sent and result.rests_on_later_issue(shelf.today) {
    shelf.has_later(numbering)
      and shelf.issues.get(numbering) is some(issue)
      and time.days_between(issue.published_on, shelf.today) < shelf.timing.overdue_age()
  }

  // One that loses its later issue is void, unless it's a new date that has just taken its cause
  // away. No other claim is, and nothing brings a void claim back.
  spec needs_later_issue = if @rests_on_later_issue(shelf.today) {
    shelf.issues.get(numbering)?.published_on == before?.published_on
  } else {
    (@is_with_agent() or @is_put_back(shelf, numbering, before))
      and @promised_on is none
      and @grounds.reason == :later_issue_arrived
      and not @is_just_postponed(before, shelf.issues.get(numbering))
  }

  claim if not @is_void {
    result.is_void
      == (needs_later_issue and @is_owed(shelf, numbering) and not shelf.is_missing(numbering))
  }

  claim if @status == :withdrawn and @is_void { result == self }

  // Voiding never undoes an answer, and always leaves time to claim again.
  claim if result.is_void and not @is_void {
    result.status == :withdrawn
      and @promised_on is none
      and shelf.issues.get(numbering) is some(issue)
      and time.days_between(issue.published_on, shelf.today) < shelf.timing.claim_window_days
  }

  match @state(shelf.today) {
    :draft => @reviewed_as_draft(shelf, numbering)
    :firm => @reviewed_as_firm(@change(shelf, numbering, before))
    :resting(left) => @reviewed_as_resting(left, @change(shelf, numbering, before), shelf.today)
    :fell_overdue => @reviewed_as_fell_overdue(@change(shelf, numbering, before))
    :withdrawn(left) => @reviewed_as_withdrawn(left, @change(shelf, numbering, before))
    :closed => self
  }
}

fn Claim.stands_as_sent(self) -> Bool {
  claim result == (@is_with_agent() or @status == :credited)

  @status.stands and @status != :draft
}

spec fn has_one_standing_at_most(history: [Claim]) -> Bool {
  every later in 0..history.size {
    every earlier in 0..later {
      not (history[earlier].status.stands and history[later].status.stands)
    }
  }
}

// Reviews all of one issue's claims. If several could then stand, the one that's with an agent
// stays, or else the newest that was sent is restored, in place of any draft.
fn review_history(
  history: [Claim],
  shelf: Shelf,
  numbering: Numbering,
  before: Issue?,
) -> List<Claim> {
  // Each gets its own review, unless it would then stand beside one that has been sent.
  claim result.size == history.size
  claim every at, each in history {
    alone = each.reviewed(shelf, numbering, before)
    result[at] == alone
      or (result[at] == Claim { ..each, status: :withdrawn }
        and alone.status.stands
        and result.any(other => other.stands_as_sent()))
  }

  // An issue is never left with two, and one that an agent has or has credited never gives way.
  claim if has_one_standing_at_most(history) {
    has_one_standing_at_most(result) and every at, each in history {
      if each.stands_as_sent() { result[at] == each.reviewed(shelf, numbering, before) }
    }
  }

  // No other claim can cost us one that was sent and has a cause: some claim that was sent stands.
  claim every each in history {
    if each.is_put_back(shelf, numbering, before) and each.has_cause(shelf, numbering, before) {
      result.any(other => other.stands_as_sent())
    }
  }

  reviewed = history.map(each => each.reviewed(shelf, numbering, before))
  holder = history.find_where(each => each.stands_as_sent())
  kept = if holder is some(at) and reviewed[at].stands_as_sent() {
    at
  } else {
    reviewed.find_last_where(each => each.stands_as_sent()) else return reviewed
  }

  List.filled_by(history.size, at => {
    gives_way = at != kept and reviewed[at].status.stands
    if gives_way { Claim { ..history[at], status: :withdrawn } } else { reviewed[at] }
  })
}

pub data Review { reviewed: Histories, drafts: Map<Numbering, Grounds> }

spec fn has_standing(histories: Histories, numbering: Numbering) -> Bool {
  histories.get(numbering) is some(history) and history.any(each => each.status.stands)
}

// Reviews a title's claims, and drafts new ones. `before` is its issues until this change.
pub fn review(current: Histories, before: Issues, shelf: Shelf) -> Review {
  // Each claim is reviewed against its own issue, as that was and as it is.
  claim every numbering, history in current {
    result.reviewed.get(numbering)
      == review_history(history, shelf, numbering, before.get(numbering))
  }

  claim every numbering, _ in result.reviewed { current.has(numbering) }

  // An issue that can be claimed is left with a claim that stands or a new draft, and never both.
  // No other issue gets a draft.
  claim every numbering: Numbering {
    result.drafts.has(numbering)
      == (is_claimable(shelf, numbering) and not has_standing(result.reviewed, numbering))
  }

  claim every numbering, grounds in result.drafts { grounds.are_true(shelf, numbering) }

  var reviewed = Histories()
  for numbering, history in current {
    reviewed[numbering] = review_history(history, shelf, numbering, before.get(numbering))
  }

  drafts = new_drafts(shelf, reviewed)
  Review { reviewed, drafts }
}

// Returns the issues to draft claims for, given the claims that have been reviewed.
fn new_drafts(shelf: Shelf, reviewed: Histories) -> Map<Numbering, Grounds> {
  claim every numbering: Numbering {
    result.has(numbering)
      == (is_claimable(shelf, numbering) and not has_standing(reviewed, numbering))
  }

  claim every numbering, grounds in result { grounds.are_true(shelf, numbering) }

  // No draft is made that's already too late to send.
  claim every _, grounds in result { time.days_between(shelf.today, grounds.deadline) >= 0 }

  var drafts = Map<Numbering, Grounds>()
  for numbering, _ in shelf.issues {
    if reviewed.get(numbering) is some(history) and history.any(each => each.status.stands) {
      continue
    }

    if grounds_for(shelf, numbering) is some(grounds) { drafts[numbering] = grounds }
  }

  drafts
}
