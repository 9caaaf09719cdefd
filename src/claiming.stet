// The library's side of claims.
import sql { Row }
import server/db { Page, Tx }
import server/http
import server/verbs { Verbs }
import ./access { ClaimView, Librarian }
import ./claims { Status }
import ./fields { Paging }
import ./holdings

pub fn add_routes(edit router: http.Router<Text>) {
  router.read("GET /claims", list_claims)
  router.background(review_titles_daily)
}

// Issues fall overdue with no request, so each refresh of a title books another for the next day.
fn review_titles_daily() {
  access.title_reviews().when_due(review_title, poll_interval: 10s)
}

fn review_title(_: Text, edit tx: Tx, id: Str) {
  title_id = id.to_int() else panic("a title's id is a number")
  holdings.refresh(access.records_for_job(), edit tx, title_id)
}

pub data Filter is http.Query { status: Status? = none, title_id: Int? = none }

// The most urgent come first.
pub fn page_of(take rows: sql.Rows<ClaimView>, filter: Filter, paging: Paging) -> Page<ClaimView> {
  if filter.status is some(status) { rows = rows.where("status = {status}") }
  if filter.title_id is some(id) { rows = rows.where("title_id = {id}") }
  db.page<ClaimView>(rows, "deadline, id", paging.page())
}

fn list_claims(librarian: Librarian, filter: Filter, paging: Paging) -> Page<ClaimView> {
  page_of(librarian.records.claim_views(), filter, paging)
}
