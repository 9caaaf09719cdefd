// The library's side of claims.
import error
import sql { Row }
import server/db { Db, Page, Tx }
import server/http
import server/verbs { Verbs }
import ./access { ClaimView, Librarian }
import ./claims { Status }
import ./fields { Paging }
import ./holdings
import ./title_rows

pub fn add_routes(edit router: http.Router<Text>) {
  router.read("GET /claims", list_claims)
  router.change("POST /claims/:id/send", send_claim)
  router.change("DELETE /claims/:id/credit", take_back_credit)
}

pub data Filter is http.Query { status: Status? = none, title_id: Int? = none }

// The most urgent come first.
pub fn page_of(take rows: sql.Rows<ClaimView>, filter: Filter, paging: Paging) -> Page<ClaimView> {
  if filter.status is some(status) { rows = rows.where("status = {status}") }
  if filter.title_id is some(id) { rows = rows.where("title_id = {id}") }
  db.page<ClaimView>(rows, "deadline, id", paging.page())
}

fn list_claims(librarian: Librarian, filter: Filter, paging: Paging) -> Page<ClaimView> {
  page_of(librarian.records.claim_views(), filter, paging)
}

// Sending a claim shows it to the subscription's agency.
fn send_claim(librarian: Librarian, edit tx: Tx, id: Int) -> ClaimView {
  // The title is reviewed first, and the claim is only sent if it's then read back as a draft.
  claim before db.Tx.one<Status> { holdings.refresh returned _ }
  claim if succeeds { db.Tx.one<Status> returned some(:draft) }

  (records, today) = (librarian.records, fields.today())
  title_id = title_rows.lock_title_of(records, edit tx, records.claims(), id)

  // The daily review may not have run yet, and only a draft that survives today's may go out.
  holdings.refresh(records, edit tx, title_id, today)
  status = error.found(tx.one<Status>("select status from {records.claims()} where id = {id}"))
  if status != :draft {
    fail error.conflict(
      "Only a draft can be sent, and this claim's status is {status}.",
      code: "not_a_draft",
    )
  }

  tx.must_change(
    "update {records.claims()} set status = {Status.sent}, sent_on = {today} where id = {id}"
  )
  error.found(tx.find<ClaimView>(records.claim_views(), id))
}

// Takes back a mistaken credit. The claim is open again, unless the review then closes it.
fn take_back_credit(librarian: Librarian, edit tx: Tx, id: Int) -> ClaimView {
  claim if succeeds {
    last title_rows.lock_title_of returned locked and holdings.refresh(title_id: locked) returned _
  }

  claim after holdings.refresh returned _ { Db.write never called }

  records = librarian.records
  title_id = title_rows.lock_title_of(records, edit tx, records.claims(), id)
  current = error.found(tx.find<ClaimView>(records.claim_views(), id))
  if current.status != :credited {
    fail error.conflict("This claim has no credit to take back.", code: "not_credited")
  }

  status: Status = if current.promised_on is none { :sent } else { :replacement_promised }
  tx.must_change("""
    update {records.claims()} set status = {status}, credit = null, credited_on = null
    where id = {id}
    """)

  holdings.refresh(records, edit tx, title_id, fields.today())
  error.found(tx.find<ClaimView>(records.claim_views(), id))
}
