// The states that one claim can be in, and what moves it between them.
//
// A review makes the moves below, after each change to the title and each midnight. Requests make
// the others. Sending a draft or promising a replacement makes a claim firm, and a credit closes
// it. Taking the credit back returns it to the state that it was in.
part of claims

// A claim that's firm, resting or fell_overdue is with its agent. Its status is `supplied` while we
// hold its issue, and otherwise `sent` or `replacement_promised`.
type State =
  | draft
  // It stands on the cause that it was sent with, or on its agent's promise.
  | firm
  // It rests on a later issue: it lost its own cause when its issue left this date, and would be
  // withdrawn if a later one weren't checked in.
  | resting(Date)
  // It was resting until its issue fell overdue. That's as good as firm, except that it rests again
  // if the day turns out to have been read from a fast clock.
  | fell_overdue
  // It lost its cause when its issue left this date, and returns if the issue is put back.
  | withdrawn(Date)
  // No review changes it. It's credited or void, or it ended as a draft.
  | closed

// The state isn't stored by itself, and this is the only code that works it out.
fn Claim.state(self, today: Date) -> State {
  match @status {
    :draft => :draft
    :sent | :replacement_promised | :supplied => {
      left = @moved_from else return :firm
      if not @may_rest() { return :firm }
      if @fell_overdue_on is some(day) and day <= today { :fell_overdue } else { :resting(left) }
    }
    :withdrawn if @sent_on is not none and not @is_void =>
      :withdrawn(@moved_from else @grounds.published_on)
    :credited | :withdrawn | :lapsed => :closed
  }
}

// How a sent claim's issue stands today. The first that fits applies.
type Finding =
  | received
  // It isn't predicted, or it's under another subscription.
  | not_owed
  | overdue
  // A later issue is checked in.
  | overtaken
  | awaited

// A sent claim's issue, before and after the change that's being reviewed. Either is none if the
// issue wasn't predicted then.
data Change { before: Issue?, after: Issue?, finding: Finding }

fn Change.is_redated(self) -> Bool { @after?.published_on != @before?.published_on }

fn Change.is_postponed_past(self, date: Date) -> Bool {
  @before is not none and @after is some(issue) and issue.published_on > date
}

fn Change.is_correction(self) -> Bool {
  @is_redated() or @after?.subscription_id != @before?.subscription_id
}

fn Claim.change(self, shelf: Shelf, numbering: Numbering, before: Issue?) -> Change {
  issue = shelf.issues.get(numbering) else return Change { before, after: none, finding: :not_owed }
  finding: Finding = if issue.receipt is not none {
    :received
  } else if issue.subscription_id != @grounds.subscription_id {
    :not_owed
  } else if shelf.is_overdue(issue.published_on) {
    :overdue
  } else if shelf.why_missing(numbering) is not none {
    :overtaken
  } else {
    :awaited
  }

  Change { before, after: issue, finding }
}

// ## The moves from each state
// `Claim.reviewed` calls the one for the state that a claim is in.

fn Claim.reviewed_as_draft(self, shelf: Shelf, numbering: Numbering) -> Claim {
  if grounds_for(shelf, numbering) is some(grounds) { return Claim { ..self, grounds } }
  is_too_late = shelf.why_missing(numbering) is not none
  Claim { ..self, status: if is_too_late { :lapsed } else { :withdrawn } }
}

// A firm claim outlives its deadline. Unless it needs a later issue, it outlives a longer delay
// too.
fn Claim.reviewed_as_firm(self, change: Change) -> Claim {
  firm = @left_open_by(change.before)
  left = change.before?.published_on
  is_postponed = change.is_postponed_past(firm.sent_for())
  match change.finding {
    :not_owed => firm.made_withdrawn(left)
    :awaited if is_postponed => firm.made_withdrawn(left)
    :awaited if @needs_later_issue() => firm.made_void()
    :overtaken if is_postponed and @may_rest() => firm.made_resting(left)
    :received | :overdue | :overtaken | :awaited => firm.made_firm(change)
  }
}

// A new date leaves a resting claim as it would leave a withdrawn one. With no new date, it lasts
// as long as a later issue is checked in.
fn Claim.reviewed_as_resting(self, left: Date, change: Change, today: Date) -> Claim {
  match change.finding {
    :received => Claim { ..self, status: :supplied }  // It rests again if that's taken back.
    :not_owed => @made_withdrawn(left)
    _ if change.is_redated() and @is_on_own_date(change.after, left) => @made_firm(change)
    :overdue if change.is_redated() => @made_firm(change)
    :overdue => Claim { ..self, status: :sent, fell_overdue_on: today }
    :overtaken => @made_resting(left)
    :awaited if change.is_redated() => @made_withdrawn(left)
    :awaited => @made_void()
  }
}

// It keeps what it needs to rest again, until its issue moves.
fn Claim.reviewed_as_fell_overdue(self, change: Change) -> Claim {
  if change.is_redated() or not @has_subscription_of(change.after) {
    return @reviewed_as_firm(change)
  }

  Claim { ..self, status: if change.finding == :received { :supplied } else { :sent } }
}

// If a slip in a pattern or a term withdrew it, mending the slip restores it. By then it may be too
// late to draft another.
fn Claim.reviewed_as_withdrawn(self, left: Date, change: Change) -> Claim {
  if not @has_subscription_of(change.after) { return self }
  if @is_on_own_date(change.after, left) {
    is_void = change.finding == :awaited and @needs_later_issue()
    return if is_void { @made_void() } else { @made_firm(change) }
  }

  // On any other date it takes a correction, so an issue that just falls overdue gets a new draft.
  if not change.is_correction() { return self }
  match change.finding {
    :overtaken if @may_rest() => @made_resting(left)
    :overdue | :overtaken => @made_firm(change)
    :received | :not_owed | :awaited => self
  }
}

// ## What the moves go by

// It's unanswered, and a later issue's check-in is the reason that it was sent with.
fn Claim.needs_later_issue(self) -> Bool {
  @promised_on is none and @grounds.reason == :later_issue_arrived
}

// It's unanswered, and was sent as overdue.
fn Claim.may_rest(self) -> Bool { @promised_on is none and @grounds.reason == :overdue }

fn Claim.has_subscription_of(self, issue: Issue?) -> Bool {
  issue?.subscription_id == @grounds.subscription_id
}

// The date that it's treated as sent for. Only a later one postpones its issue.
fn Claim.sent_for(self) -> Date {
  max(@grounds.published_on, @redated_to else @grounds.published_on)
}

// The issue has the date that the claim was sent with, the date that it `left` when the claim lost
// its cause, or the latest that left the claim open.
fn Claim.is_on_own_date(self, issue: Issue?, left: Date) -> Bool {
  date = issue?.published_on else return false
  date == @grounds.published_on or date == left or @redated_to == date
}

// ## How a move is recorded

fn Claim.left_open_by(self, issue: Issue?) -> Claim {
  date = issue?.published_on else return self
  if date > @sent_for() { Claim { ..self, redated_to: date } } else { self }
}

fn Claim.made_firm(self, change: Change) -> Claim {
  open: Status = if @promised_on is none { :sent } else { :replacement_promised }
  status = if change.finding == :received { Status.supplied } else { open }
  Claim { ..@left_open_by(change.after), status, moved_from: none, fell_overdue_on: none }
}

fn Claim.made_resting(self, left: Date?) -> Claim {
  Claim { ..self, status: :sent, moved_from: left, fell_overdue_on: none }
}

fn Claim.made_withdrawn(self, left: Date?) -> Claim {
  Claim { ..self, status: :withdrawn, moved_from: left, fell_overdue_on: none }
}

fn Claim.made_void(self) -> Claim { Claim { ..@made_withdrawn(none), is_void: true } }
