// The check-in desk: the issues that a title should bring, and what arrives.
import error
import json { Json }
import sql { Row }
import time { Date }
import server/db { Db, Page, Tx }
import server/http { Created }
import server/row
import server/row_ids { Id }
import server/verbs { Verbs }
import ./access { Arrivals, Records, Staff }
import ./fields { Day, Note, Paging }
import ./holdings
import ./pattern { Numbering }
import ./shelf { Reason, Shelf }
import ./title_rows

pub fn add_routes(edit router: http.Router<Text>) {
  router.query("GET /titles/:id/issues", list_issues)
  router.change("POST /titles/:id/arrivals", check_in)
  router.query("GET /titles/:id/arrivals", list_arrivals)
  router.change("DELETE /arrivals/:id", take_back)
}

data IssueFilter is http.Query { subscription_id: Int? = none, volume: Int? = none }

type Status = awaited | missing | received

// The last three dates move as the title's delay is learned, so a checked-in issue has none of
// them.
data IssueView is Json {
  volume: Int,
  number: Int,
  subscription_id: Int,
  published_on: Date,
  status: Status,
  arrival_id: Int? = none,
  received_on: Date? = none,
  reason: Reason? = none,
  expected_on: Date? = none,
  overdue_on: Date? = none,
  deadline: Date? = none,
}

fn issue_view(shelf: Shelf, numbering: Numbering) -> IssueView {
  issue = shelf.issues.get(numbering) else panic("the page and the shelf are from one snapshot")
  view = IssueView {
    volume: numbering.volume,
    number: numbering.number,
    subscription_id: issue.subscription_id,
    published_on: issue.published_on,
    status: :received,
  }

  if issue.receipt is some(receipt) {
    return IssueView { ..view, arrival_id: receipt.arrival_id, received_on: receipt.received_on }
  }

  reason = shelf.why_missing(numbering)
  IssueView {
    ..view,
    status: if reason is none { :awaited } else { :missing },
    reason,
    expected_on: shelf.timing.expected_on(issue.published_on),
    overdue_on: shelf.timing.overdue_on(issue.published_on),
    deadline: shelf.timing.deadline(issue.published_on),
  }
}

fn list_issues(
  staff: Staff,
  edit tx: Tx,
  id: Int,
  filter: IssueFilter,
  paging: Paging,
) -> Page<IssueView> {
  shelf = holdings.load_shelf(staff.records, edit tx, id, fields.today())
  var rows = staff.records.issues().where("title_id = {id}")
  if filter.subscription_id is some(wanted) { rows = rows.where("subscription_id = {wanted}") }
  if filter.volume is some(wanted) { rows = rows.where("volume = {wanted}") }
  page = tx.page<Numbering>(rows, "volume, number", paging.page())
  Page { items: page.items.map(numbering => issue_view(shelf, numbering)), next: page.next }
}

data NewArrival is Json { covers: List<Numbering>, received_on: Day? = none, note: Note? = none }
  where not @covers.is_empty() or @note is not none, "needs a note if it covers no number"

// `duplicate` means that another arrival brought the issue first.
type Outcome = matched | duplicate | unexpected

data Covered is Json { volume: Int, number: Int, outcome: Outcome }

data ArrivalRow is Row { id: Id<Arrivals>, received_on: Date, note: Text?, checked_in_by: Int }

data ArrivalView is Json {
  id: Id<Arrivals>,
  received_on: Date,
  note: Text?,
  checked_in_by: Int,
  covers: List<Covered>,
}

data NumberRow is Row { arrival_id: Id<Arrivals>, numbering: Numbering }
data MatchRow is Row { covered: NumberRow, is_expected: Bool, matched_to: Id<Arrivals>? }

fn MatchRow.view(self) -> Covered {
  outcome: Outcome = if not @is_expected {
    :unexpected
  } else if @matched_to == @covered.arrival_id {
    :matched
  } else {
    :duplicate
  }

  Covered { volume: @covered.numbering.volume, number: @covered.numbering.number, outcome }
}

fn with_outcomes(
  records: Records,
  edit tx: Tx,
  title_id: Int,
  arrivals: [ArrivalRow],
) -> List<ArrivalView> {
  matches = tx.all<MatchRow>("""
    select arrival_number.*, title_id is not null as is_expected, issue.arrival_id as matched_to
    from {records.arrival_numbers()} left join {records.issues()}
      on title_id = {title_id}
      and (issue.volume, issue.number) = (arrival_number.volume, arrival_number.number)
    where arrival_number.arrival_id = any({arrivals.map(arrival => arrival.id)})
    order by arrival_number.volume, arrival_number.number
    """)

  arrivals.map(arrival => ArrivalView {
    id: arrival.id,
    received_on: arrival.received_on,
    note: arrival.note,
    checked_in_by: arrival.checked_in_by,
    covers: matches.filter(each => each.covered.arrival_id == arrival.id).map(each => each.view()),
  })
}

// Whatever comes is recorded. An unexpected number is matched later, if it's ever predicted.
fn check_in(staff: Staff, edit tx: Tx, id: Int, new: NewArrival) -> Created<ArrivalView> {
  claim if succeeds { holdings.refresh(title_id: id) returned _ }
  claim after holdings.refresh returned _ { Db.write never called }

  (records, today) = (staff.records, fields.today())
  received_on: Date = new.received_on else today
  if received_on > today {
    fail error.bad_request("received_on can't be in the future.")
  }

  title_rows.lock_title(records, edit tx, id)
  added = row.required(tx.execute_one<ArrivalRow>("""
    insert into {records.arrivals()} (title_id, received_on, note, checked_in_by)
    values ({id}, {received_on}, {new.note}, {staff.account_id})
    returning *
    """))

  numbers = Set.of(new.covers).map(numbering => NumberRow { arrival_id: added.id, numbering })
  _ = tx.insert_all(records.arrival_numbers(), numbers)
  holdings.refresh(records, edit tx, id, today)
  Created(with_outcomes(records, edit tx, id, [added])[0])
}

fn list_arrivals(staff: Staff, edit tx: Tx, id: Int, paging: Paging) -> Page<ArrivalView> {
  title_rows.check_title(staff.records, edit tx, id)
  rows = staff.records.arrivals().where("title_id = {id}")
  page = tx.page<ArrivalRow>(rows, "id desc", paging.page())
  Page { items: with_outcomes(staff.records, edit tx, id, page.items), next: page.next }
}

data Origin is Row { id: Int, title_id: Int, checked_in_by: Int }

// Takes back a mistaken check-in. Its issues go to a second copy if one has come, and are otherwise
// awaited again, under the title's current pattern.
fn take_back(staff: Staff, edit tx: Tx, id: Int) {
  claim if succeeds {
    last title_rows.lock_title(_, _, locked) returned _
      and holdings.refresh(title_id: locked) returned _
  }

  claim after holdings.refresh returned _ { Db.write never called }

  records = staff.records
  origin = error.found(tx.find<Origin>(records.arrivals(), id))
  if not staff.may_take_back(origin.checked_in_by) { fail error.forbidden() }

  title_rows.lock_title(records, edit tx, origin.title_id)
  tx.execute("update {records.issues()} set arrival_id = null where arrival_id = {id}")
  tx.must_change("delete from {records.arrivals()} where id = {id}")
  holdings.refresh(records, edit tx, origin.title_id, fields.today())
}
