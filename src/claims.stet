// When a claim is drafted, and what becomes of it as issues arrive and days pass.
import json { Json }
import sql { Row }
import time { Date }
import ./issues { Issue, Issues }
import ./pattern { Numbering }
import ./shelf { Reason, Shelf }

// An issue has at most one claim that stands. Once that no longer does, it may get another.
pub table Status       | stands: Bool {
  draft                | true
  sent                 | true
  replacement_promised | true
  credited             | true
  supplied             | true   // The issue came after the claim was sent.
  withdrawn            | false  // The issue turned out not to be missing.
  lapsed               | false  // The deadline passed before it was sent.
}

pub Status is Json
pub Status is Row

pub data Grounds is Json, Row {
  subscription_id: Int,
  published_on: Date,
  deadline: Date,
  reason: Reason,
}

// An unanswered claim that was sent as overdue is *reprieved* if its issue's date would have left
// it withdrawn, but a later issue had been checked in. It then has a `moved_from` though it stands.
pub data Claim is Row {
  id: Int,
  status: Status,
  grounds: Grounds,
  sent_on: Date?,
  promised_on: Date?,
  is_void: Bool,  // It's withdrawn for good, since the check-in that caused it was taken back.
  moved_from: Date?,  // It was withdrawn or reprieved because its issue left this date.
  redated_to: Date?,  // The latest date that has left it open, if that's after the one it shows.
  fell_overdue_on: Date? = none,  // The day that its issue was found overdue, during a reprieve.
}

// Each issue's claims, oldest first.
pub type Histories = Map<Numbering, List<Claim>>

// The claim that stands for each issue that has one.
pub type Claims = Map<Numbering, Claim>

spec fn is_claimable(shelf: Shelf, numbering: Numbering) -> Bool {
  issue = shelf.issues.get(numbering) else return false
  shelf.is_missing(numbering)
    and time.days_between(issue.published_on, shelf.today) <= shelf.timing.claim_window_days
}

// They name the issue's own subscription and date, the last day of its claim window, and a later
// issue as the reason just when one has arrived.
spec fn Grounds.are_true(self, shelf: Shelf, numbering: Numbering) -> Bool {
  issue = shelf.issues.get(numbering) else return false
  @subscription_id == issue.subscription_id
    and @published_on == issue.published_on
    and time.days_between(issue.published_on, @deadline) == shelf.timing.claim_window_days
    and (@reason == :later_issue_arrived) == shelf.has_later(numbering)
}

// Returns none unless the issue can be claimed today.
fn grounds_for(shelf: Shelf, numbering: Numbering) -> Grounds? {
  claim (result is not none) == is_claimable(shelf, numbering)
  claim if result is some(grounds) { grounds.are_true(shelf, numbering) }

  issue = try shelf.issues.get(numbering)
  reason = try shelf.why_missing(numbering)
  deadline = shelf.timing.deadline(issue.published_on)
  if time.days_between(shelf.today, deadline) < 0 { return none }
  Grounds {
    subscription_id: issue.subscription_id,
    published_on: issue.published_on,
    deadline,
    reason,
  }
}

spec fn Claim.is_owed(self, shelf: Shelf, numbering: Numbering) -> Bool {
  issue = shelf.issues.get(numbering) else return false
  issue.receipt is none and issue.subscription_id == @grounds.subscription_id
}

// Its subscription still owes the issue, and that's either missing today, or was overdue or
// promised and hasn't just been postponed. If the claim rests on a later issue, its own only counts
// as having been overdue once it's put back.
spec fn Claim.has_cause(self, shelf: Shelf, numbering: Numbering, before: Issue?) -> Bool {
  if @rests_on_later_issue(shelf.today) {
    date = shelf.issues.get(numbering)?.published_on else return false
    is_back = date != before?.published_on and @remembers(date)
    return @is_owed(shelf, numbering) and (shelf.is_missing(numbering) or is_back)
  }

  was_due = @grounds.reason == :overdue or @promised_on is not none
  is_postponed = @is_just_postponed(before, shelf.issues.get(numbering))
  @is_owed(shelf, numbering) and (shelf.is_missing(numbering) or (was_due and not is_postponed))
}

// It was sent, and it's neither credited nor withdrawn.
spec fn Claim.is_with_agent(self) -> Bool { @status is :sent | :replacement_promised | :supplied }

// It's reprieved, and its issue hasn't since been found overdue.
spec fn Claim.rests_on_later_issue(self, today: Date) -> Bool {
  @is_with_agent()
    and @promised_on is none
    and @grounds.reason == :overdue
    and @moved_from is not none
    and not (@fell_overdue_on is some(day) and day <= today)
}

// It was sent and then withdrawn, but not for good, and its issue is back with its subscription.
// That's on the date that it had when the claim was sent or withdrawn, or the latest that left the
// claim open, or on any date if the change that's being reviewed put it there, and it's missing.
spec fn Claim.is_put_back(self, shelf: Shelf, numbering: Numbering, before: Issue?) -> Bool {
  issue = shelf.issues.get(numbering) else return false
  was_there = before is some(was)
    and was.subscription_id == issue.subscription_id
    and was.published_on == issue.published_on
  @status == :withdrawn
    and @sent_on is not none
    and not @is_void
    and issue.subscription_id == @grounds.subscription_id
    and (@remembers(issue.published_on) or (not was_there and shelf.is_missing(numbering)))
}

spec fn Claim.remembers(self, date: Date) -> Bool {
  date == @grounds.published_on or @moved_from == date or @redated_to == date
}

// It's treated as sent for this date, or for a later one.
spec fn Claim.reaches(self, date: Date) -> Bool {
  date <= @grounds.published_on or (@redated_to is some(latest) and date <= latest)
}

// The change that's being reviewed gave the issue a later date than any that has left the claim
// open, including the one that it had until now. Putting an issue back doesn't count.
spec fn Claim.is_just_postponed(self, before: Issue?, after: Issue?) -> Bool {
  issue = after else return false
  @is_with_agent()
    and not @reaches(issue.published_on)
    and before is some(was)
    and issue.published_on > was.published_on
}

// Returns the claim as it should be today. `before` is its issue as it was until the change that's
// being reviewed.
pub fn Claim.reviewed(self, shelf: Shelf, numbering: Numbering, before: Issue?) -> Claim {
  // A draft is kept for just as long as its issue can be claimed.
  claim (result.status == :draft) == (@status == :draft and is_claimable(shelf, numbering))

  // Otherwise it lapses if the issue is still missing, and is withdrawn if it isn't.
  claim if @status == :draft and result.status != :draft {
    result.status == if shelf.is_missing(numbering) { Status.lapsed } else { Status.withdrawn }
  }

  // Only a draft's status and grounds can change.
  claim if @status == :draft {
    result == Claim { ..self, status: result.status, grounds: result.grounds }
  }

  // A draft's grounds are kept up to date. Those of any other claim never change.
  claim if result.status == :draft {
    result.grounds.are_true(shelf, numbering)
  } else {
    result.grounds == @grounds
  }

  // A review never sends a claim, or makes up or forgets a promise.
  claim result.id == @id and result.sent_on == @sent_on and result.promised_on == @promised_on
  claim if result.status == :sent { @promised_on is none }
  claim if result.status == :replacement_promised { @promised_on is not none }

  // A claim that's with its agent, or whose issue is put back, is open just while it has a cause,
  // and supplied just while we hold the issue. Any other that isn't a draft stays as it is.
  claim if @is_with_agent() or @is_put_back(shelf, numbering, before) {
    if @has_cause(shelf, numbering, before) {
      result.status is :sent | :replacement_promised
    } else if shelf.issues.get(numbering)?.receipt is not none {
      result.status == :supplied
    } else {
      result.status == :withdrawn
    }
  } else {
    @status == :draft or result == self
  }

  // No claim stays open for an issue that we hold, or is closed as supplied for one that we lack.
  claim if result.status is :draft | :sent | :replacement_promised {
    shelf.issues.get(numbering) is some(issue) and issue.receipt is none
  }

  claim if result.status is :supplied { shelf.issues.get(numbering)?.receipt is not none }

  // A review neither gives a credit nor takes one back.
  claim (result.status == :credited) == (@status == :credited)

  // If a later issue's arrival was the only cause for a claim, no agent is left to answer it unless
  // the issue is missing today.
  claim if result.status == :sent and @grounds.reason == :later_issue_arrived {
    shelf.is_missing(numbering)
  }

  // An open claim only rests on a later issue while one is checked in, and its own isn't overdue.
  claim if result.status == :sent and result.rests_on_later_issue(shelf.today) {
    shelf.has_later(numbering)
      and shelf.issues.get(numbering) is some(issue)
      and time.days_between(issue.published_on, shelf.today) < shelf.timing.overdue_age()
  }

  // One that loses its later issue is void, unless it's a new date that has just taken its cause
  // away. No other claim is, and nothing brings a void claim back.
  spec needs_later_issue = if @rests_on_later_issue(shelf.today) {
    shelf.issues.get(numbering)?.published_on == before?.published_on
  } else {
    (@is_with_agent() or @is_put_back(shelf, numbering, before))
      and @promised_on is none
      and @grounds.reason == :later_issue_arrived
      and not @is_just_postponed(before, shelf.issues.get(numbering))
  }

  claim if not @is_void {
    result.is_void
      == (needs_later_issue and @is_owed(shelf, numbering) and not shelf.is_missing(numbering))
  }

  claim if @status == :withdrawn and @is_void { result == self }

  // Once sent, it's treated as sent for the latest date that has left it open, and no later one. A
  // reprieve doesn't count.
  claim every date: Date {
    if @status != :draft and @reaches(date) { result.reaches(date) }
  }

  claim if result.status is :sent | :replacement_promised and not result.is_reprieved() {
    shelf.issues.get(numbering) is some(issue) and result.reaches(issue.published_on)
  }

  claim result.redated_to == @redated_to
    or (@is_with_agent() and result.redated_to == before?.published_on)
    or (result.is_with_agent() and result.redated_to == shelf.issues.get(numbering)?.published_on)

  // The only other date that it remembers is the one that its issue had when it was withdrawn or
  // reprieved.
  claim result.moved_from is none
    or result.moved_from == (@moved_from else @grounds.published_on)
    or (@is_with_agent() and result.moved_from == before?.published_on)

  // Voiding never undoes an answer, and always leaves time to claim again.
  claim if result.is_void and not @is_void {
    result.status == :withdrawn
      and @promised_on is none
      and shelf.issues.get(numbering) is some(issue)
      and time.days_between(issue.published_on, shelf.today) < shelf.timing.claim_window_days
  }

  match @status {
    :draft => {
      if grounds_for(shelf, numbering) is some(grounds) { return Claim { ..self, grounds } }
      is_too_late = shelf.why_missing(numbering) is not none
      Claim { ..self, status: if is_too_late { :lapsed } else { :withdrawn } }
    }
    :sent | :replacement_promised | :supplied => if @is_reprieved() {
      @reviewed_on_reprieve(shelf, numbering, before)
    } else {
      @reviewed_once_sent(shelf, numbering, before)
    }
    :withdrawn if @sent_on is not none and not @is_void =>
      @restored_if_mended(shelf, numbering, before)
    :credited | :withdrawn | :lapsed => self
  }
}

// If a slip in a pattern or a term withdrew it, mending the slip restores it. By then it may be too
// late to draft another.
fn Claim.restored_if_mended(self, shelf: Shelf, numbering: Numbering, before: Issue?) -> Claim {
  if not @is_mended(shelf, numbering, before) { return self }
  @reviewed_once_sent(shelf, numbering, before: none)
}

// Putting its issue back on this date restores it, whether or not that's missing.
fn Claim.is_own_date(self, date: Date) -> Bool {
  date == @grounds.published_on or @moved_from == date or @redated_to == date
}

fn Claim.is_mended(self, shelf: Shelf, numbering: Numbering, before: Issue?) -> Bool {
  issue = shelf.issues.get(numbering) else return false
  if issue.subscription_id != @grounds.subscription_id { return false }
  if @is_own_date(issue.published_on) { return true }

  // On any other date it takes a correction, so an issue that just falls overdue gets a new draft.
  is_corrected =
    before?.subscription_id != issue.subscription_id or before?.published_on != issue.published_on
  is_corrected and shelf.why_missing(numbering) is not none
}

// The date that it's treated as sent for.
fn Claim.sent_for(self) -> Date {
  max(@grounds.published_on, @redated_to else @grounds.published_on)
}

fn Claim.left_open_by(self, issue: Issue?) -> Claim {
  date = issue?.published_on else return self
  if date > @sent_for() { Claim { ..self, redated_to: date } } else { self }
}

// A claim that has been sent outlives its deadline. It's withdrawn if its issue has been dropped,
// moved to another subscription, or postponed so that it's no longer missing. It's void if it's
// unanswered, and rests on a later issue that's no longer checked in. `before` is none if the claim
// is being restored.
fn Claim.reviewed_once_sent(self, shelf: Shelf, numbering: Numbering, before: Issue?) -> Claim {
  sent = Claim { ..@left_open_by(before), fell_overdue_on: none }
  moved = Claim { ..sent, status: :withdrawn, moved_from: before?.published_on }
  issue = shelf.issues.get(numbering) else return moved
  kept = Claim { ..sent.left_open_by(issue), moved_from: none }
  if issue.receipt is not none { return Claim { ..kept, status: :supplied } }
  if issue.subscription_id != @grounds.subscription_id { return moved }
  is_postponed = before is not none and issue.published_on > sent.sent_for()
  if shelf.why_missing(numbering) is none {
    if is_postponed { return moved }
    if @promised_on is none and @grounds.reason == :later_issue_arrived { return sent.voided() }
  } else if @can_be_reprieved() and not shelf.is_overdue(issue.published_on) {
    // Only a later issue makes it missing.
    if is_postponed { return Claim { ..moved, status: :sent } }
    if @status == :withdrawn and not @is_own_date(issue.published_on) {
      return Claim { ..sent, status: :sent, moved_from: @moved_from else @grounds.published_on }
    }
  }

  Claim { ..kept, status: if @promised_on is none { :sent } else { :replacement_promised } }
}

fn Claim.voided(self) -> Claim {
  Claim { ..self, status: :withdrawn, is_void: true, moved_from: none, fell_overdue_on: none }
}

fn Claim.can_be_reprieved(self) -> Bool { @promised_on is none and @grounds.reason == :overdue }

// For a claim that stands.
fn Claim.is_reprieved(self) -> Bool { @can_be_reprieved() and @moved_from is not none }

// Until its issue falls overdue, a reprieved claim lasts just as long as a later issue is checked
// in, and a correction treats it as withdrawn.
fn Claim.reviewed_on_reprieve(self, shelf: Shelf, numbering: Numbering, before: Issue?) -> Claim {
  // A day that's still to come was read from a fast clock.
  has_been_overdue = @fell_overdue_on is some(day) and day <= shelf.today
  issue = shelf.issues.get(numbering)
  is_moved = issue?.published_on != before?.published_on
    or issue?.subscription_id != @grounds.subscription_id
  if has_been_overdue and is_moved { return @reviewed_once_sent(shelf, numbering, before) }
  if issue?.receipt is not none { return Claim { ..self, status: :supplied } }
  if has_been_overdue { return Claim { ..self, status: :sent } }

  open = Claim { ..self, status: :sent, fell_overdue_on: none }
  if is_moved {
    return Claim { ..open, status: :withdrawn }.restored_if_mended(shelf, numbering, before)
  }

  if issue is some(lacked) and shelf.is_overdue(lacked.published_on) {
    return Claim { ..open, fell_overdue_on: shelf.today }
  }

  if shelf.why_missing(numbering) is none { @voided() } else { open }
}

fn Claim.stands_as_sent(self) -> Bool {
  claim result == (@is_with_agent() or @status == :credited)

  @status.stands and @status != :draft
}

spec fn has_one_standing_at_most(history: [Claim]) -> Bool {
  every later in 0..history.size {
    every earlier in 0..later {
      not (history[earlier].status.stands and history[later].status.stands)
    }
  }
}

// Reviews all of one issue's claims. If several could then stand, the one that's with an agent
// stays, or else the newest that was sent is restored, in place of any draft.
fn review_history(
  history: [Claim],
  shelf: Shelf,
  numbering: Numbering,
  before: Issue?,
) -> List<Claim> {
  // Each gets its own review, unless it would then stand beside one that has been sent.
  claim result.size == history.size
  claim every at, each in history {
    alone = each.reviewed(shelf, numbering, before)
    result[at] == alone
      or (result[at] == Claim { ..each, status: :withdrawn }
        and alone.status.stands
        and result.any(other => other.stands_as_sent()))
  }

  // An issue is never left with two, and one that an agent has or has credited never gives way.
  claim if has_one_standing_at_most(history) {
    has_one_standing_at_most(result) and every at, each in history {
      if each.stands_as_sent() { result[at] == each.reviewed(shelf, numbering, before) }
    }
  }

  // No other claim can cost us one that was sent and has a cause: some claim that was sent stands.
  claim every each in history {
    if each.is_put_back(shelf, numbering, before) and each.has_cause(shelf, numbering, before) {
      result.any(other => other.stands_as_sent())
    }
  }

  reviewed = history.map(each => each.reviewed(shelf, numbering, before))
  holder = history.find_where(each => each.stands_as_sent())
  kept = if holder is some(at) and reviewed[at].stands_as_sent() {
    at
  } else {
    reviewed.find_last_where(each => each.stands_as_sent()) else return reviewed
  }

  List.filled_by(history.size, at => {
    gives_way = at != kept and reviewed[at].status.stands
    if gives_way { Claim { ..history[at], status: :withdrawn } } else { reviewed[at] }
  })
}

pub data Review { reviewed: Histories, drafts: Map<Numbering, Grounds> }

spec fn has_standing(histories: Histories, numbering: Numbering) -> Bool {
  histories.get(numbering) is some(history) and history.any(each => each.status.stands)
}

// Reviews a title's claims, and drafts new ones. `before` is its issues until this change.
pub fn review(current: Histories, before: Issues, shelf: Shelf) -> Review {
  // Each claim is reviewed against its own issue, as that was and as it is.
  claim every numbering, history in current {
    result.reviewed.get(numbering)
      == review_history(history, shelf, numbering, before.get(numbering))
  }

  claim every numbering, _ in result.reviewed { current.has(numbering) }

  // An issue that can be claimed is left with a claim that stands or a new draft, and never both.
  // No other issue gets a draft.
  claim every numbering: Numbering {
    result.drafts.has(numbering)
      == (is_claimable(shelf, numbering) and not has_standing(result.reviewed, numbering))
  }

  claim every numbering, grounds in result.drafts { grounds.are_true(shelf, numbering) }

  var reviewed = Histories()
  for numbering, history in current {
    reviewed[numbering] = review_history(history, shelf, numbering, before.get(numbering))
  }

  drafts = new_drafts(shelf, reviewed)
  Review { reviewed, drafts }
}

// Returns the issues to draft claims for, given the claims that have been reviewed.
fn new_drafts(shelf: Shelf, reviewed: Histories) -> Map<Numbering, Grounds> {
  claim every numbering: Numbering {
    result.has(numbering)
      == (is_claimable(shelf, numbering) and not has_standing(reviewed, numbering))
  }

  claim every numbering, grounds in result { grounds.are_true(shelf, numbering) }

  // No draft is made that's already too late to send.
  claim every _, grounds in result { time.days_between(shelf.today, grounds.deadline) >= 0 }

  var drafts = Map<Numbering, Grounds>()
  for numbering, _ in shelf.issues {
    if reviewed.get(numbering) is some(history) and history.any(each => each.status.stands) {
      continue
    }

    if grounds_for(shelf, numbering) is some(grounds) { drafts[numbering] = grounds }
  }

  drafts
}

// However late a title runs, an issue that never comes can be claimed on each of the last eight
// days up to its deadline, once it has been out for a day.
pub proof fn no_deadline_passes_unnoticed(shelf: Shelf, numbering: Numbering) {
  claim if shelf.issues.get(numbering) is some(issue) and issue.receipt is none {
    age = time.days_between(issue.published_on, shelf.today)
    if age >= 1 and 0 <= shelf.timing.claim_window_days - age <= 7 {
      is_claimable(shelf, numbering)
    }
  }
}

// A slip that drops or moves an issue doesn't cost its open claim. Unless it made the claim void,
// mending the slip gives the claim the status and the grounds that it had.
pub proof fn mending_restores(open: Claim, right: Shelf, slipped: Shelf, numbering: Numbering) {
  require open.status is :sent | :replacement_promised and open.sent_on is not none
  require open.reviewed(right, numbering, right.issues.get(numbering)).status == open.status
  require if open.fell_overdue_on is some(day) { day <= slipped.today }

  spec was = right.issues.get(numbering)
  spec wrong = slipped.issues.get(numbering)
  spec is_moved =
    was?.subscription_id != wrong?.subscription_id or was?.published_on != wrong?.published_on
  spec meanwhile = open.reviewed(slipped, numbering, was)
  claim if is_moved and not meanwhile.is_void {
    mended = meanwhile.reviewed(right, numbering, wrong)
    mended.status == open.status and mended.grounds == open.grounds
  }
}

// While its issue stays where it is, and doesn't come, no delay, window or day costs us a claim
// that was promised or sent as overdue, whatever date it was sent with, unless it rests on a later
// issue.
pub proof fn stays_open_in_place(open: Claim, shelf: Shelf, numbering: Numbering) {
  require open.status is :sent | :replacement_promised
  require open.promised_on is not none or open.grounds.reason == :overdue
  require not open.rests_on_later_issue(shelf.today)

  claim if open.is_owed(shelf, numbering) {
    after = open.reviewed(shelf, numbering, shelf.issues.get(numbering))
    after.status is :sent | :replacement_promised and not after.rests_on_later_issue(shelf.today)
  }
}

// A correction that leaves an issue missing under a sent claim's subscription leaves that claim
// open, on any date, whatever had become of it short of a credit or being void.
pub proof fn any_date_mends(sent: Claim, shelf: Shelf, numbering: Numbering, before: Issue?) {
  require sent.sent_on is not none and not sent.is_void
  require sent.status is :sent | :replacement_promised | :supplied | :withdrawn

  spec after = shelf.issues.get(numbering)
  spec is_corrected =
    before?.subscription_id != after?.subscription_id or before?.published_on != after?.published_on
  claim if is_corrected and sent.is_owed(shelf, numbering) and shelf.is_missing(numbering) {
    sent.reviewed(shelf, numbering, before).status is :sent | :replacement_promised
  }
}

// Reviewing a claim a second time changes nothing, so the daily review can't undo a request's.
pub proof fn reviews_settle(first: Claim, shelf: Shelf, numbering: Numbering, before: Issue?) {
  require first.status != :draft or first.sent_on is none

  claim if first.reviewed(shelf, numbering, before) returns once {
    if once.reviewed(shelf, numbering, shelf.issues.get(numbering)) returns twice { twice == once }
  }
}

// If a later issue is checked in during a change, and is then taken back, an unanswered claim is
// left just as open as that change would have left it, whatever reason it was sent with.
pub proof fn taking_back_leaves_no_trace(
  sent: Claim,
  overtaken: Shelf,
  alone: Shelf,
  numbering: Numbering,
  before: Issue?,
) {
  require sent.status is :sent | :withdrawn
    and sent.sent_on is not none
    and sent.promised_on is none
  require overtaken.has_later(numbering) and not alone.has_later(numbering)
  require overtaken.timing == alone.timing and overtaken.today == alone.today
  require overtaken.issues.get(numbering) == alone.issues.get(numbering)

  spec meanwhile = sent.reviewed(overtaken, numbering, before)
  claim meanwhile.reviewed(alone, numbering, alone.issues.get(numbering)).status
    == sent.reviewed(alone, numbering, before).status
}
