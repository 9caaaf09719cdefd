// The check-in desk: the issues that a title should bring.
import json { Json }
import sql { Row }
import time { Date }
import server/db { Page, Tx }
import server/http
import server/verbs { Verbs }
import ./access { Staff }
import ./fields { Paging }
import ./holdings

pub fn add_routes(edit router: http.Router<Text>) {
  router.query("GET /titles/:id/issues", list_issues)
}

data IssueFilter is http.Query { subscription_id: Int? = none, volume: Int? = none }
data IssueView is Json, Row { volume: Int, number: Int, subscription_id: Int, published_on: Date }

fn list_issues(
  staff: Staff,
  edit tx: Tx,
  id: Int,
  filter: IssueFilter,
  paging: Paging,
) -> Page<IssueView> {
  holdings.check_title(staff.records, edit tx, id)
  var rows = staff.records.issues().where("title_id = {id}")
  if filter.subscription_id is some(wanted) { rows = rows.where("subscription_id = {wanted}") }
  if filter.volume is some(wanted) { rows = rows.where("volume = {wanted}") }
  tx.page<IssueView>(rows, "volume, number", paging.page())
}
