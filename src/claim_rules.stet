// The terms that the claims on `Claim.reviewed` use, and then the lemmas about it, under the same
// headings as those claims. The terms call none of the code in claim_states.stet, so that a slip
// there can't change them too.
part of claims

// ## Terms

spec fn is_claimable(shelf: Shelf, numbering: Numbering) -> Bool {
  issue = shelf.issues.get(numbering) else return false
  shelf.is_missing(numbering)
    and time.days_between(issue.published_on, shelf.today) <= shelf.timing.claim_window_days
}

// They name the issue's own subscription and date, the last day of its claim window, and a later
// issue as the reason just when one has arrived.
spec fn Grounds.are_true(self, shelf: Shelf, numbering: Numbering) -> Bool {
  issue = shelf.issues.get(numbering) else return false
  @subscription_id == issue.subscription_id
    and @published_on == issue.published_on
    and time.days_between(issue.published_on, @deadline) == shelf.timing.claim_window_days
    and (@reason == :later_issue_arrived) == shelf.has_later(numbering)
}

spec fn Claim.is_owed(self, shelf: Shelf, numbering: Numbering) -> Bool {
  issue = shelf.issues.get(numbering) else return false
  issue.receipt is none and issue.subscription_id == @grounds.subscription_id
}

// Its subscription still owes the issue, and that's either missing today, or was overdue or
// promised and hasn't just been postponed. If the claim rests on a later issue, its own only counts
// as having been overdue once it's put back.
spec fn Claim.has_cause(self, shelf: Shelf, numbering: Numbering, before: Issue?) -> Bool {
  if @rests_on_later_issue(shelf.today) {
    date = shelf.issues.get(numbering)?.published_on else return false
    is_back = date != before?.published_on and @remembers(date)
    return @is_owed(shelf, numbering) and (shelf.is_missing(numbering) or is_back)
  }

  was_due = @grounds.reason == :overdue or @promised_on is not none
  is_postponed = @is_just_postponed(before, shelf.issues.get(numbering))
  @is_owed(shelf, numbering) and (shelf.is_missing(numbering) or (was_due and not is_postponed))
}

// It was sent, and it's neither credited nor withdrawn.
spec fn Claim.is_with_agent(self) -> Bool { @status is :sent | :replacement_promised | :supplied }

// It's unanswered and was sent as overdue, and it stands though its issue's date took that cause
// away.
spec fn Claim.has_rested(self) -> Bool {
  @is_with_agent()
    and @promised_on is none
    and @grounds.reason == :overdue
    and @moved_from is not none
}

// Its issue hasn't since been found overdue.
spec fn Claim.rests_on_later_issue(self, today: Date) -> Bool {
  @has_rested() and not (@fell_overdue_on is some(day) and day <= today)
}

// It was sent and then withdrawn, but not for good, and its issue is back with its subscription.
// That's on the date that it had when the claim was sent or withdrawn, or the latest that left the
// claim open, or on any date if the change that's being reviewed put it there, and it's missing.
spec fn Claim.is_put_back(self, shelf: Shelf, numbering: Numbering, before: Issue?) -> Bool {
  issue = shelf.issues.get(numbering) else return false
  was_there = before is some(was)
    and was.subscription_id == issue.subscription_id
    and was.published_on == issue.published_on
  @status == :withdrawn
    and @sent_on is not none
    and not @is_void
    and issue.subscription_id == @grounds.subscription_id
    and (@remembers(issue.published_on) or (not was_there and shelf.is_missing(numbering)))
}

spec fn Claim.remembers(self, date: Date) -> Bool {
  date == @grounds.published_on or @moved_from == date or @redated_to == date
}

// It's treated as sent for this date, or for a later one.
spec fn Claim.reaches(self, date: Date) -> Bool {
  date <= @grounds.published_on or (@redated_to is some(latest) and date <= latest)
}

// The change that's being reviewed gave the issue a later date than any that has left the claim
// open, including the one that it had until now. Putting an issue back doesn't count.
spec fn Claim.is_just_postponed(self, before: Issue?, after: Issue?) -> Bool {
  issue = after else return false
  @is_with_agent()
    and not @reaches(issue.published_on)
    and before is some(was)
    and issue.published_on > was.published_on
}

// ## Every claim

// Reviewing a claim a second time changes nothing, so the daily review can't undo a request's.
pub proof fn reviews_settle(first: Claim, shelf: Shelf, numbering: Numbering, before: Issue?) {
  require first.status != :draft or first.sent_on is none

  claim if first.reviewed(shelf, numbering, before) returns once {
    if once.reviewed(shelf, numbering, shelf.issues.get(numbering)) returns twice { twice == once }
  }
}

// ## Drafts

// However late a title runs, an issue that never comes can be claimed on each of the last eight
// days up to its deadline, once it has been out for a day.
pub proof fn no_deadline_passes_unnoticed(shelf: Shelf, numbering: Numbering) {
  claim if shelf.issues.get(numbering) is some(issue) and issue.receipt is none {
    age = time.days_between(issue.published_on, shelf.today)
    if age >= 1 and 0 <= shelf.timing.claim_window_days - age <= 7 {
      is_claimable(shelf, numbering)
    }
  }
}

// ## When a sent claim is open

// While its issue stays where it is, and doesn't come, no delay, window or day costs us a claim
// that was promised or sent as overdue, whatever date it was sent with, unless it rests on a later
// issue.
pub proof fn stays_open_in_place(open: Claim, shelf: Shelf, numbering: Numbering) {
  require open.status is :sent | :replacement_promised
  require open.promised_on is not none or open.grounds.reason == :overdue
  require not open.rests_on_later_issue(shelf.today)

  claim if open.is_owed(shelf, numbering) {
    after = open.reviewed(shelf, numbering, shelf.issues.get(numbering))
    after.status is :sent | :replacement_promised and not after.rests_on_later_issue(shelf.today)
  }
}

// ## Corrected dates

// A slip that drops or moves an issue doesn't cost its open claim. Unless it made the claim void,
// mending the slip gives the claim the status and the grounds that it had.
pub proof fn mending_restores(open: Claim, right: Shelf, slipped: Shelf, numbering: Numbering) {
  require open.status is :sent | :replacement_promised and open.sent_on is not none
  require open.reviewed(right, numbering, right.issues.get(numbering)).status == open.status
  require if open.fell_overdue_on is some(day) { day <= slipped.today }

  spec was = right.issues.get(numbering)
  spec wrong = slipped.issues.get(numbering)
  spec is_moved =
    was?.subscription_id != wrong?.subscription_id or was?.published_on != wrong?.published_on
  spec meanwhile = open.reviewed(slipped, numbering, was)
  claim if is_moved and not meanwhile.is_void {
    mended = meanwhile.reviewed(right, numbering, wrong)
    mended.status == open.status and mended.grounds == open.grounds
  }
}

// A correction that leaves an issue missing under a sent claim's subscription leaves that claim
// open, on any date, whatever had become of it short of a credit or being void.
pub proof fn any_date_mends(sent: Claim, shelf: Shelf, numbering: Numbering, before: Issue?) {
  require sent.sent_on is not none and not sent.is_void
  require sent.status is :sent | :replacement_promised | :supplied | :withdrawn

  spec after = shelf.issues.get(numbering)
  spec is_corrected =
    before?.subscription_id != after?.subscription_id or before?.published_on != after?.published_on
  claim if is_corrected and sent.is_owed(shelf, numbering) and shelf.is_missing(numbering) {
    sent.reviewed(shelf, numbering, before).status is :sent | :replacement_promised
  }
}

// ## Claims that need a later issue

// If a later issue is checked in during a change, and is then taken back, an unanswered claim is
// left just as open as that change would have left it, whatever reason it was sent with.
pub proof fn taking_back_leaves_no_trace(
  sent: Claim,
  overtaken: Shelf,
  alone: Shelf,
  numbering: Numbering,
  before: Issue?,
) {
  require sent.status is :sent | :withdrawn
    and sent.sent_on is not none
    and sent.promised_on is none
  require overtaken.has_later(numbering) and not alone.has_later(numbering)
  require overtaken.timing == alone.timing and overtaken.today == alone.today
  require overtaken.issues.get(numbering) == alone.issues.get(numbering)

  spec meanwhile = sent.reviewed(overtaken, numbering, before)
  claim meanwhile.reviewed(alone, numbering, alone.issues.get(numbering)).status
    == sent.reviewed(alone, numbering, before).status
}
