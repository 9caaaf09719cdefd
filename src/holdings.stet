// Loads and saves what the library knows of one title.
import error
import format
import json { Json }
import sql { Row }
import time { Date }
import server/db { Tx }
import ./access { Records }
import ./claims { Claim, Claims, Grounds, Histories, Review, Status }
import ./delay
import ./fields
import ./issues { Arrival, Issue, Issues, Receipt, Term }
import ./pattern { CheckedIn, Numbering, Pattern }
import ./refunds { OpenRefund }
import ./shelf { Shelf, Timing }

// Every change to a title's records begins with this, so that they take turns.
pub fn lock_title(records: Records, edit tx: Tx, title_id: Int) {
  _ = error.found(tx.one<Int>("select id from {records.titles()} where id = {title_id} for update"))
}

pub fn check_title(records: Records, edit tx: Tx, title_id: Int) {
  _ = error.found(tx.one<Int>("select id from {records.titles()} where id = {title_id}"))
}

// Oldest first.
pub fn patterns(records: Records, edit tx: Tx, title_id: Int) -> List<Pattern> {
  saved = tx.all<Text>("""
    select details from {records.patterns()} where title_id = {title_id} order by first_issue_on
    """)

  saved.map(each => json.decode_saved<Pattern>(each) catch _ { panic("a saved pattern is valid") })
}

// Lowest first. Unexpected numbers and duplicates aren't among them.
pub fn checked_in(records: Records, edit tx: Tx, title_id: Int) -> List<CheckedIn> {
  tx.all<CheckedIn>("""
    select volume, number, received_on
    from {records.issues()} join {records.arrivals()} on arrival.id = arrival_id
    where issue.title_id = {title_id} order by volume, number
    """)
}

data CoveredNumber is Row { arrival_id: Int, received_on: Date, numbering: Numbering }

// In the order that they came. One that covers no number is left out.
fn load_arrivals(records: Records, edit tx: Tx, title_id: Int) -> List<Arrival> {
  rows = tx.all<CoveredNumber>("""
    select arrival_id, received_on, volume, number
    from {records.arrivals()} join {records.arrival_numbers()} on arrival_id = arrival.id
    where title_id = {title_id} order by received_on, arrival_id
    """)

  rows.chunks_by(row => row.arrival_id).map(chunk => Arrival {
    id: chunk[0].arrival_id,
    received_on: chunk[0].received_on,
    covers: chunk.map(row => row.numbering),
  })
}

data IssueRow is Row {
  title_id: Int,
  numbering: Numbering,
  subscription_id: Int,
  published_on: Date,
  arrival_id: Int?,
}

data DatedIssueRow is Row { stored: IssueRow, received_on: Date? }

fn DatedIssueRow.issue(self) -> Issue {
  receipt = @stored.arrival_id.map(arrival_id => {
    Receipt { arrival_id, received_on: @received_on else panic("an issue's arrival exists") }
  })

  Issue { subscription_id: @stored.subscription_id, published_on: @stored.published_on, receipt }
}

pub fn load_issues(records: Records, edit tx: Tx, title_id: Int) -> Issues {
  rows = tx.all<DatedIssueRow>("""
    select issue.*, received_on
    from {records.issues()} left join {records.arrivals()} on arrival.id = arrival_id
    where issue.title_id = {title_id} order by volume, number
    """)

  Map.of(rows, row => (row.stored.numbering, row.issue()))
}

fn load_timing(records: Records, edit tx: Tx, title_id: Int) -> Timing {
  error.found(tx.one<Timing>("""
    select coalesce(learned_delay_days, assumed_delay_days) as usual_delay_days, claim_window_days
    from {records.titles()} where id = {title_id}
    """))
}

pub fn load_shelf(records: Records, edit tx: Tx, title_id: Int) -> Shelf {
  timing = load_timing(records, edit tx, title_id)
  Shelf(load_issues(records, edit tx, title_id), timing, fields.today())
}

fn issues_among(
  records: Records,
  title_id: Int,
  numberings: [Numbering],
) -> sql.Writable<access.Issues, sql.Everyone> {
  (volumes, numbers) = (numberings.map(each => each.volume), numberings.map(each => each.number))
  records.issues().where("""
    title_id = {title_id} and (volume, number) in
      (select * from unnest({volumes}::bigint[], {numbers}::bigint[]))
    """)
}

// An issue that has changed is deleted and added again, so that any number take two statements. But
// one that was checked in is never deleted, and only its subscription can have changed.
fn save_issues(records: Records, edit tx: Tx, title_id: Int, before: Issues, after: Issues) {
  var stale = List<Numbering>(), moved_to = Map<Int, List<Numbering>>()
  for numbering, issue in before {
    if after.get(numbering) == issue { continue }
    if issue.receipt is none {
      stale.push(numbering)
    } else {
      moved_to.get_or_insert(after[numbering].subscription_id, []).push(numbering)
    }
  }

  for id, moved in moved_to {
    tx.execute("update {issues_among(records, title_id, moved)} set subscription_id = {id}")
  }

  if not stale.is_empty() {
    tx.execute("delete from {issues_among(records, title_id, stale)}")
  }

  fresh = after.filter((numbering, issue) => {
    before.get(numbering) != issue and before.get(numbering)?.receipt is none
  })

  _ = tx.insert_all(
    records.issues(),
    fresh.map((numbering, issue) => IssueRow {
      title_id,
      numbering,
      subscription_id: issue.subscription_id,
      published_on: issue.published_on,
      arrival_id: issue.receipt?.arrival_id,
    }),
  )
}

data ClaimRow is Row { numbering: Numbering, details: Claim }

fn standing_statuses() -> List<Status> { Status.all.filter(status => status.stands) }

// The claims that stand, and those that were sent and may yet be restored.
fn current_claims(records: Records, edit tx: Tx, title_id: Int) -> Histories {
  rows = tx.all<ClaimRow>("""
    select * from {records.claims()}
    where title_id = {title_id} and (status = any({standing_statuses()}) or sent_on is not null)
      and not is_void
    order by id
    """)

  var histories = Histories()
  for row in rows { histories.get_or_insert(row.numbering, []).push(row.details) }

  histories
}

pub fn standing_claims(records: Records, edit tx: Tx, title_id: Int) -> Claims {
  rows = tx.all<ClaimRow>("""
    select * from {records.claims()}
    where title_id = {title_id} and status = any({standing_statuses()})
    """)

  Map.of(rows, row => (row.numbering, row.details))
}

data NewClaim is Row {
  title_id: Int,
  numbering: Numbering,
  grounds: Grounds,
  status: Status,
  drafted_on: Date,
}

// All that a review can change of a draft.
data DraftChange is Json { status: Status, grounds: format.Flat<Grounds> }

// One change can touch thousands of drafts, so they share a statement, which finds each by its id.
fn save_drafts(records: Records, edit tx: Tx, drafts: [Claim]) {
  changes = Map.of(drafts, each => {
    ("{each.id}", DraftChange { status: each.status, grounds: format.Flat(each.grounds) })
  })

  // The innermost select has Postgres read the JSON once, and not for each row.
  tx.execute("""
    update {records.claims()}
    set (status, subscription_id, published_on, deadline, reason) = (
      select * from jsonb_to_record((select {json.AsText(changes)}::jsonb) -> claim.id::text)
        as draft (status text, subscription_id bigint, published_on date, deadline date, reason text))
    where id = any({drafts.map(each => each.id)})
    """)
}

fn save_review(
  records: Records,
  edit tx: Tx,
  title_id: Int,
  current: Histories,
  review: Review,
  today: Date,
) {
  var changed_drafts = List<Claim>(), restored = List<(Claim, Claim)>()
  for numbering, history in current {
    for at, each in history {
      reviewed = review.reviewed[numbering][at]
      if reviewed == each { continue }
      if each.status == :draft {
        changed_drafts.push(reviewed)
      } else if reviewed.status.stands and not each.status.stands {
        restored.push((each, reviewed))
      } else {
        tx.save(records.claims(), each, reviewed)
      }
    }
  }

  if not changed_drafts.is_empty() { save_drafts(records, edit tx, changed_drafts) }

  // These wait until the claims that they replace are withdrawn, since two can never stand at once.
  for (each, reviewed) in restored { tx.save(records.claims(), each, reviewed) }

  drafts = review.drafts.map((numbering, grounds) => {
    NewClaim { title_id, numbering, grounds, status: :draft, drafted_on: today }
  })

  _ = tx.insert_all(records.claims(), drafts)
}

pub data PaymentRow is Row { subscription_id: Int, payment: refunds.Payment }

pub fn payments(records: Records) -> sql.Rows<PaymentRow> {
  """
    select id as subscription_id, price, pays_for, coalesce(
      (select sum(credit) from {records.refunds()} where subscription_id = subscription.id), 0) as refunded
    from {records.subscriptions()}
    """
}

fn open_refunds(records: Records, edit tx: Tx, title_id: Int) -> List<OpenRefund> {
  tx.all<OpenRefund>("""
    select * from {records.refunds()} join {payments(records)} using (subscription_id)
    where title_id = {title_id} and status = {refunds.Status.sent}
    """)
}

fn withdraw_refunds(records: Records, edit tx: Tx, ids: [Int]) {
  if ids.is_empty() { return }
  tx.execute(
    "update {records.refunds()} set status = {refunds.Status.withdrawn} where id = any({ids})"
  )
}

fn next_review(today: Date) -> Moment { today.start_of_day() + 24h }

// The titles whose last review was on a day after `today`.
pub fn reviewed_ahead(records: Records, edit tx: Tx, today: Date) -> List<Int> {
  tx.all<Int>("select id from {records.titles()} where review_at > {next_review(today)}")
}

// Brings a title's drafts back to `today`, and books its next review. Sent claims are left alone,
// since it may be now that the clock is wrong, and a void claim never returns.
pub fn redraft(records: Records, edit tx: Tx, title_id: Int, today: Date) {
  lock_title(records, edit tx, title_id)
  shelf =
    Shelf(load_issues(records, edit tx, title_id), load_timing(records, edit tx, title_id), today)
  current = current_claims(records, edit tx, title_id)
  drafted = current.filter((_, history) => history.any(each => each.status == :draft))
  save_review(
    records,
    edit tx,
    title_id,
    drafted,
    claims.review(current, shelf.issues, shelf),
    today,
  )
  tx.must_change(
    "update {records.titles()} set review_at = {next_review(today)} where id = {title_id}"
  )
}

// Brings a title's issues, delay, claims and refunds into line with its patterns, subscriptions and
// arrivals, as of `today`. Every change to those ends with this.
pub fn refresh(records: Records, edit tx: Tx, title_id: Int, today: Date) {
  // The issues that are kept for their credits are just those whose claims are credited.
  claim before issues.reconciled(_, _, _, kept) {
    last current_claims returned loaded and every numbering: Numbering {
      kept.has(numbering)
        == (loaded.get(numbering) is some(history)
          and history.any(each => each.status == :credited))
    }
  }

  // The same ones stay with their subscriptions, while the others follow the terms that were used
  // to predict them.
  claim before issues.refiled(given, followed, kept) {
    (last issues.reconciled(_, _, _, credited) returned decided
        and identical(given, decided)
        and identical(kept, credited))
      and (last issues.expected(_, paid, _) returned _ and followed == paid)
  }

  // The claims are reviewed as of today, against the issues as they were loaded and as they're
  // saved.
  claim before claims.review(given, was, now) {
    now.today == today
      and (last current_claims returned loaded and identical(given, loaded))
      and (last load_issues returned stored and identical(was, stored))
      and (last issues.refiled returned decided and identical(now.issues, decided))
  }

  claim before save_issues(_, _, _, _, saved) {
    last issues.refiled returned decided and identical(saved, decided)
  }

  claim before save_review(_, _, _, _, saved, _) {
    last claims.review returned decided and identical(saved, decided)
  }

  // The open refunds are reviewed against those issues too, and any that asks too much is
  // withdrawn.
  claim before refunds.asking_too_much(given, now) {
    (last open_refunds returned loaded and given == loaded)
      and (last issues.refiled returned decided and identical(now, decided))
  }

  claim before withdraw_refunds(_, _, withdrawn) {
    last refunds.asking_too_much returned decided and withdrawn == decided
  }

  claim if succeeds {
    open_refunds(title_id: title_id) returned _ and withdraw_refunds returned _
  }

  claim if succeeds {
    save_issues(title_id: title_id) returned _ and save_review(title_id: title_id) returned _
  }

  terms = tx.all<Term>("select * from {records.subscriptions()} where title_id = {title_id}")
  current = current_claims(records, edit tx, title_id)
  before = load_issues(records, edit tx, title_id)
  ceased_on = tx.one<Date>("""
    select ceased_on from {records.titles()} where id = {title_id} and ceased_on is not null
    """)

  predicted = issues.expected(patterns(records, edit tx, title_id), terms, ceased_on)
  credited =
    Set.of(current.filter((_, history) => history.any(each => each.status == :credited)).keys())
  arrivals = load_arrivals(records, edit tx, title_id)
  after = issues.refiled(issues.reconciled(before, predicted, arrivals, credited), terms, credited)
  save_issues(records, edit tx, title_id, before, after)
  open = open_refunds(records, edit tx, title_id)
  withdraw_refunds(records, edit tx, refunds.asking_too_much(open, after))

  // A promise counts even if its claim has since been withdrawn.
  replaced = Set.of(tx.all<Numbering>("""
    select volume, number from {records.claims()}
    where title_id = {title_id} and promised_on is not null
    """))

  tx.must_change("""
    update {records.titles()}
    set learned_delay_days = {delay.learn(arrivals, after, replaced)},
      review_at = {next_review(today)}
    where id = {title_id}
    """)

  shelf = Shelf(after, load_timing(records, edit tx, title_id), today)
  save_review(records, edit tx, title_id, current, claims.review(current, before, shelf), today)
}
