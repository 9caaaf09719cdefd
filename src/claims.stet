// When a claim is drafted, and what becomes of it as issues arrive and days pass.
import json { Json }
import sql { Row }
import time { Date }
import ./issues { Issue, Issues }
import ./pattern { Numbering }
import ./shelf { Reason, Shelf }

part claim_states

// An issue has at most one claim that stands. Once that no longer does, it may get another.
pub table Status       | stands: Bool {
  draft                | true
  sent                 | true
  replacement_promised | true
  credited             | true
  supplied             | true   // The issue came after the claim was sent.
  withdrawn            | false  // The issue turned out not to be missing.
  lapsed               | false  // The deadline passed before it was sent.
}

pub Status is Json
pub Status is Row

pub data Grounds is Json, Row {
  subscription_id: Int,
  published_on: Date,
  deadline: Date,
  reason: Reason,
}

// A claim as it's stored. claim_states.stet says which state these fields put it in.
pub data Claim is Row {
  id: Int,
  status: Status,
  grounds: Grounds,
  sent_on: Date?,
  promised_on: Date?,
  is_void: Bool,  // It's withdrawn for good, since the check-in that caused it was taken back.
  moved_from: Date?,  // The date that its issue had until the claim lost its own cause.
  redated_to: Date?,  // The latest date that has left it open, if that's after the one it shows.
  fell_overdue_on: Date? = none,  // The day that its issue was found overdue, while it was resting.
}

// Each issue's claims, oldest first.
pub type Histories = Map<Numbering, List<Claim>>

// The claim that stands for each issue that has one.
pub type Claims = Map<Numbering, Claim>

spec fn is_claimable(shelf: Shelf, numbering: Numbering) -> Bool {
  issue = shelf.issues.get(numbering) else return false
  shelf.is_missing(numbering)
    and time.days_between(issue.published_on, shelf.today) <= shelf.timing.claim_window_days
}

// They name the issue's own subscription and date, the last day of its claim window, and a later
// issue as the reason just when one has arrived.
spec fn Grounds.are_true(self, shelf: Shelf, numbering: Numbering) -> Bool {
  issue = shelf.issues.get(numbering) else return false
  @subscription_id == issue.subscription_id
    and @published_on == issue.published_on
    and time.days_between(issue.published_on, @deadline) == shelf.timing.claim_window_days
    and (@reason == :later_issue_arrived) == shelf.has_later(numbering)
}

// Returns none unless the issue can be claimed today.
fn grounds_for(shelf: Shelf, numbering: Numbering) -> Grounds? {
  claim (result is not none) == is_claimable(shelf, numbering)
  claim if result is some(grounds) { grounds.are_true(shelf, numbering) }

  issue = try shelf.issues.get(numbering)
  reason = try shelf.why_missing(numbering)
  deadline = shelf.timing.deadline(issue.published_on)
  if time.days_between(shelf.today, deadline) < 0 { return none }
  Grounds {
    subscription_id: issue.subscription_id,
    published_on: issue.published_on,
    deadline,
    reason,
  }
}

spec fn Claim.is_owed(self, shelf: Shelf, numbering: Numbering) -> Bool {
  issue = shelf.issues.get(numbering) else return false
  issue.receipt is none and issue.subscription_id == @grounds.subscription_id
}

// Its subscription still owes the issue, and that's either missing today, or was overdue or
// promised and hasn't just been postponed. If the claim rests on a later issue, its own only counts
// as having been overdue once it's put back.
spec fn Claim.has_cause(self, shelf: Shelf, numbering: Numbering, before: Issue?) -> Bool {
  if @rests_on_later_issue(shelf.today) {
    date = shelf.issues.get(numbering)?.published_on else return false
    is_back = date != before?.published_on and @remembers(date)
    return @is_owed(shelf, numbering) and (shelf.is_missing(numbering) or is_back)
  }

  was_due = @grounds.reason == :overdue or @promised_on is not none
  is_postponed = @is_just_postponed(before, shelf.issues.get(numbering))
  @is_owed(shelf, numbering) and (shelf.is_missing(numbering) or (was_due and not is_postponed))
}

// It was sent, and it's neither credited nor withdrawn.
spec fn Claim.is_with_agent(self) -> Bool { @status is :sent | :replacement_promised | :supplied }

// It's unanswered and was sent as overdue, and it stands though its issue's date took that cause
// away.
spec fn Claim.has_rested(self) -> Bool {
  @is_with_agent()
    and @promised_on is none
    and @grounds.reason == :overdue
    and @moved_from is not none
}

// Its issue hasn't since been found overdue.
spec fn Claim.rests_on_later_issue(self, today: Date) -> Bool {
  @has_rested() and not (@fell_overdue_on is some(day) and day <= today)
}

// It was sent and then withdrawn, but not for good, and its issue is back with its subscription.
// That's on the date that it had when the claim was sent or withdrawn, or the latest that left the
// claim open, or on any date if the change that's being reviewed put it there, and it's missing.
spec fn Claim.is_put_back(self, shelf: Shelf, numbering: Numbering, before: Issue?) -> Bool {
  issue = shelf.issues.get(numbering) else return false
  was_there = before is some(was)
    and was.subscription_id == issue.subscription_id
    and was.published_on == issue.published_on
  @status == :withdrawn
    and @sent_on is not none
    and not @is_void
    and issue.subscription_id == @grounds.subscription_id
    and (@remembers(issue.published_on) or (not was_there and shelf.is_missing(numbering)))
}

spec fn Claim.remembers(self, date: Date) -> Bool {
  date == @grounds.published_on or @moved_from == date or @redated_to == date
}

// It's treated as sent for this date, or for a later one.
spec fn Claim.reaches(self, date: Date) -> Bool {
  date <= @grounds.published_on or (@redated_to is some(latest) and date <= latest)
}

// The change that's being reviewed gave the issue a later date than any that has left the claim
// open, including the one that it had until now. Putting an issue back doesn't count.
spec fn Claim.is_just_postponed(self, before: Issue?, after: Issue?) -> Bool {
  issue = after else return false
  @is_with_agent()
    and not @reaches(issue.published_on)
    and before is some(was)
    and issue.published_on > was.published_on
}

fn Claim.stands_as_sent(self) -> Bool {
  claim result == (@is_with_agent() or @status == :credited)

  @status.stands and @status != :draft
}

spec fn has_one_standing_at_most(history: [Claim]) -> Bool {
  every later in 0..history.size {
    every earlier in 0..later {
      not (history[earlier].status.stands and history[later].status.stands)
    }
  }
}

// Reviews all of one issue's claims. If several could then stand, the one that's with an agent
// stays, or else the newest that was sent is restored, in place of any draft.
fn review_history(
  history: [Claim],
  shelf: Shelf,
  numbering: Numbering,
  before: Issue?,
) -> List<Claim> {
  // Each gets its own review, unless it would then stand beside one that has been sent.
  claim result.size == history.size
  claim every at, each in history {
    alone = each.reviewed(shelf, numbering, before)
    result[at] == alone
      or (result[at] == Claim { ..each, status: :withdrawn }
        and alone.status.stands
        and result.any(other => other.stands_as_sent()))
  }

  // An issue is never left with two, and one that an agent has or has credited never gives way.
  claim if has_one_standing_at_most(history) {
    has_one_standing_at_most(result) and every at, each in history {
      if each.stands_as_sent() { result[at] == each.reviewed(shelf, numbering, before) }
    }
  }

  // No other claim can cost us one that was sent and has a cause: some claim that was sent stands.
  claim every each in history {
    if each.is_put_back(shelf, numbering, before) and each.has_cause(shelf, numbering, before) {
      result.any(other => other.stands_as_sent())
    }
  }

  reviewed = history.map(each => each.reviewed(shelf, numbering, before))
  holder = history.find_where(each => each.stands_as_sent())
  kept = if holder is some(at) and reviewed[at].stands_as_sent() {
    at
  } else {
    reviewed.find_last_where(each => each.stands_as_sent()) else return reviewed
  }

  List.filled_by(history.size, at => {
    gives_way = at != kept and reviewed[at].status.stands
    if gives_way { Claim { ..history[at], status: :withdrawn } } else { reviewed[at] }
  })
}

pub data Review { reviewed: Histories, drafts: Map<Numbering, Grounds> }

spec fn has_standing(histories: Histories, numbering: Numbering) -> Bool {
  histories.get(numbering) is some(history) and history.any(each => each.status.stands)
}

// Reviews a title's claims, and drafts new ones. `before` is its issues until this change.
pub fn review(current: Histories, before: Issues, shelf: Shelf) -> Review {
  // Each claim is reviewed against its own issue, as that was and as it is.
  claim every numbering, history in current {
    result.reviewed.get(numbering)
      == review_history(history, shelf, numbering, before.get(numbering))
  }

  claim every numbering, _ in result.reviewed { current.has(numbering) }

  // An issue that can be claimed is left with a claim that stands or a new draft, and never both.
  // No other issue gets a draft.
  claim every numbering: Numbering {
    result.drafts.has(numbering)
      == (is_claimable(shelf, numbering) and not has_standing(result.reviewed, numbering))
  }

  claim every numbering, grounds in result.drafts { grounds.are_true(shelf, numbering) }

  var reviewed = Histories()
  for numbering, history in current {
    reviewed[numbering] = review_history(history, shelf, numbering, before.get(numbering))
  }

  drafts = new_drafts(shelf, reviewed)
  Review { reviewed, drafts }
}

// Returns the issues to draft claims for, given the claims that have been reviewed.
fn new_drafts(shelf: Shelf, reviewed: Histories) -> Map<Numbering, Grounds> {
  claim every numbering: Numbering {
    result.has(numbering)
      == (is_claimable(shelf, numbering) and not has_standing(reviewed, numbering))
  }

  claim every numbering, grounds in result { grounds.are_true(shelf, numbering) }

  // No draft is made that's already too late to send.
  claim every _, grounds in result { time.days_between(shelf.today, grounds.deadline) >= 0 }

  var drafts = Map<Numbering, Grounds>()
  for numbering, _ in shelf.issues {
    if reviewed.get(numbering) is some(history) and history.any(each => each.status.stands) {
      continue
    }

    if grounds_for(shelf, numbering) is some(grounds) { drafts[numbering] = grounds }
  }

  drafts
}

// However late a title runs, an issue that never comes can be claimed on each of the last eight
// days up to its deadline, once it has been out for a day.
pub proof fn no_deadline_passes_unnoticed(shelf: Shelf, numbering: Numbering) {
  claim if shelf.issues.get(numbering) is some(issue) and issue.receipt is none {
    age = time.days_between(issue.published_on, shelf.today)
    if age >= 1 and 0 <= shelf.timing.claim_window_days - age <= 7 {
      is_claimable(shelf, numbering)
    }
  }
}

// A slip that drops or moves an issue doesn't cost its open claim. Unless it made the claim void,
// mending the slip gives the claim the status and the grounds that it had.
pub proof fn mending_restores(open: Claim, right: Shelf, slipped: Shelf, numbering: Numbering) {
  require open.status is :sent | :replacement_promised and open.sent_on is not none
  require open.reviewed(right, numbering, right.issues.get(numbering)).status == open.status
  require if open.fell_overdue_on is some(day) { day <= slipped.today }

  spec was = right.issues.get(numbering)
  spec wrong = slipped.issues.get(numbering)
  spec is_moved =
    was?.subscription_id != wrong?.subscription_id or was?.published_on != wrong?.published_on
  spec meanwhile = open.reviewed(slipped, numbering, was)
  claim if is_moved and not meanwhile.is_void {
    mended = meanwhile.reviewed(right, numbering, wrong)
    mended.status == open.status and mended.grounds == open.grounds
  }
}

// While its issue stays where it is, and doesn't come, no delay, window or day costs us a claim
// that was promised or sent as overdue, whatever date it was sent with, unless it rests on a later
// issue.
pub proof fn stays_open_in_place(open: Claim, shelf: Shelf, numbering: Numbering) {
  require open.status is :sent | :replacement_promised
  require open.promised_on is not none or open.grounds.reason == :overdue
  require not open.rests_on_later_issue(shelf.today)

  claim if open.is_owed(shelf, numbering) {
    after = open.reviewed(shelf, numbering, shelf.issues.get(numbering))
    after.status is :sent | :replacement_promised and not after.rests_on_later_issue(shelf.today)
  }
}

// A correction that leaves an issue missing under a sent claim's subscription leaves that claim
// open, on any date, whatever had become of it short of a credit or being void.
pub proof fn any_date_mends(sent: Claim, shelf: Shelf, numbering: Numbering, before: Issue?) {
  require sent.sent_on is not none and not sent.is_void
  require sent.status is :sent | :replacement_promised | :supplied | :withdrawn

  spec after = shelf.issues.get(numbering)
  spec is_corrected =
    before?.subscription_id != after?.subscription_id or before?.published_on != after?.published_on
  claim if is_corrected and sent.is_owed(shelf, numbering) and shelf.is_missing(numbering) {
    sent.reviewed(shelf, numbering, before).status is :sent | :replacement_promised
  }
}

// Reviewing a claim a second time changes nothing, so the daily review can't undo a request's.
pub proof fn reviews_settle(first: Claim, shelf: Shelf, numbering: Numbering, before: Issue?) {
  require first.status != :draft or first.sent_on is none

  claim if first.reviewed(shelf, numbering, before) returns once {
    if once.reviewed(shelf, numbering, shelf.issues.get(numbering)) returns twice { twice == once }
  }
}

// If a later issue is checked in during a change, and is then taken back, an unanswered claim is
// left just as open as that change would have left it, whatever reason it was sent with.
pub proof fn taking_back_leaves_no_trace(
  sent: Claim,
  overtaken: Shelf,
  alone: Shelf,
  numbering: Numbering,
  before: Issue?,
) {
  require sent.status is :sent | :withdrawn
    and sent.sent_on is not none
    and sent.promised_on is none
  require overtaken.has_later(numbering) and not alone.has_later(numbering)
  require overtaken.timing == alone.timing and overtaken.today == alone.today
  require overtaken.issues.get(numbering) == alone.issues.get(numbering)

  spec meanwhile = sent.reviewed(overtaken, numbering, before)
  claim meanwhile.reviewed(alone, numbering, alone.issues.get(numbering)).status
    == sent.reviewed(alone, numbering, before).status
}
