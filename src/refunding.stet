// The library's side of refunds: asking for the money of issues that were never published.
import error
import sql
import server/db { Db, Page, Tx }
import server/http { Created }
import server/row
import server/verbs { Verbs }
import ./access { Librarian, RefundView }
import ./fields { Paging }
import ./holdings
import ./issue_rows
import ./refund_rows
import ./refunds { Payment, Status }
import ./title_rows

pub fn add_routes(edit router: http.Router<Text>) {
  router.read("GET /refunds", list_refunds)
  router.change("POST /subscriptions/:id/refunds", ask_for_refund)
  router.change("DELETE /refunds/:id/credit", take_back_credit)
}

pub data Filter is http.Query { status: Status? = none, title_id: Int? = none }

// The oldest come first.
pub fn page_of(
  take rows: sql.Rows<RefundView>,
  filter: Filter,
  paging: Paging,
) -> Page<RefundView> {
  if filter.status is some(status) { rows = rows.where("status = {status}") }
  if filter.title_id is some(id) { rows = rows.where("title_id = {id}") }
  db.page<RefundView>(rows, "id", paging.page())
}

fn list_refunds(librarian: Librarian, filter: Filter, paging: Paging) -> Page<RefundView> {
  page_of(librarian.records.refund_views(), filter, paging)
}

// Asks the subscription's agency for all that's due.
fn ask_for_refund(librarian: Librarian, edit tx: Tx, id: Int) -> Created<RefundView> {
  claim if succeeds {
    last title_rows.lock_title_of returned locked and holdings.refresh(title_id: locked) returned _
  }

  claim after holdings.refresh returned _ { Db.write never called }

  (records, today) = (librarian.records, fields.today())
  title_id = title_rows.lock_title_of(records, edit tx, records.subscriptions(), id)
  open = tx.one<Int>("""
    select id from {records.refunds()} where subscription_id = {id} and status = {Status.sent}
    """)

  if open is not none {
    fail error.conflict("This subscription already has an open refund.", code: "refund_open")
  }

  payment = row.required(
    tx.one<Payment>("select * from {refund_rows.payments(records)} where subscription_id = {id}")
  )
  issues = issue_rows.load_issues(records, edit tx, title_id)
  due = payment.due(issues)
  if due == 0 {
    fail error.conflict("Nothing is due on this subscription.", code: "nothing_to_refund")
  }

  added = row.required(tx.execute_one<Int>("""
    insert into {records.refunds()} (title_id, subscription_id, status, sent_on, short, asked)
    values ({title_id}, {id}, {Status.sent}, {today}, {payment.short(issues)}, {due})
    returning id
    """))

  holdings.refresh(records, edit tx, title_id, today)
  Created(row.required(tx.find<RefundView>(records.refund_views(), added)))
}

// Takes back a mistaken credit. That withdraws its refund, and the money can be asked for again.
fn take_back_credit(librarian: Librarian, edit tx: Tx, id: Int) -> RefundView {
  claim if succeeds {
    last title_rows.lock_title_of returned locked and holdings.refresh(title_id: locked) returned _
  }

  claim after holdings.refresh returned _ { Db.write never called }

  records = librarian.records
  title_id = title_rows.lock_title_of(records, edit tx, records.refunds(), id)
  if error.found(tx.find<RefundView>(records.refund_views(), id)).status != :credited {
    fail error.conflict("This refund has no credit to take back.", code: "not_credited")
  }

  tx.must_change("""
    update {records.refunds()} set status = {Status.withdrawn}, credit = null, credited_on = null
    where id = {id}
    """)

  holdings.refresh(records, edit tx, title_id, fields.today())
  error.found(tx.find<RefundView>(records.refund_views(), id))
}
