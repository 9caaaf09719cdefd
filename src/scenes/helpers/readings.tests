// Ways to look at what the server has done. Unless a helper is told otherwise, it's about title 1
// and subscription 1.
import sql
import server/db
import server/scenarios { Reply, TestClient }
import server/test_db
import ./clients { librarian }

// ## Parts of a reply

// One field of each item in a reply's list, for a path such as "items.*.id".
pub fn ints_at(reply: Reply, path: Str) -> List<Int> {
  size = reply.int_at("{path.cut('*').0}size")
  List.filled_by(size, at => reply.int_at(path.replace("*", "{at}")))
}

pub fn figures(shown: Reply, names: [Str]) -> Text {
  names.map(name => shown.json_at(name)).join(" ")
}

pub fn conflict(reply: Reply) -> Text {
  expect reply.status() == 409
  reply.text_at("code")
}

// ## What the routes show

pub fn title() -> Reply { librarian().get("/titles/1") }

pub fn issue_list() -> Reply { librarian().get("/titles/1/issues") }

pub fn claimed(status: Str) -> List<Int> {
  ints_at(librarian().get("/claims?status={status}"), "items.*.number")
}

pub fn report() -> Reply { librarian().get("/subscriptions/1/report") }

// A subscription's report on one line.
pub fn summary(id: Int) -> Text {
  shown = librarian().get("/subscriptions/{id}/report")
  missing = List.filled_by(shown.int_at("missing.size"), at => {
    "{shown.int_at("missing.{at}.volume")}/{shown.int_at("missing.{at}.number")}"
  })

  counts = "{shown.int_at("received")} of {shown.int_at("expected")}"
  "{counts}, lacks [{missing.join(" ")}] worth {shown.json_at("missing_value")}"
}

// What subscription 1's report has as credited, and as uncredited.
pub fn balance() -> Text {
  "{report().json_at("credited")} {report().json_at("uncredited")}"
}

pub fn agency_report(agent: TestClient, id: Int = 1) -> Reply {
  agent.get("/agency/subscriptions/{id}/report")
}

pub fn agency_reports(agent: TestClient, query: Str = "") -> Reply {
  agent.get("/agency/reports/renewal{query}")
}

// ## What the database holds

// A query's rows on one line, as in "1 sent, 2 draft".
pub fn stored(query: Sql) -> Text {
  test_db.rows(query).map(row => row.map(cell => cell else "null").join(" ")).join(", ")
}

pub fn ids(query: Sql) -> List<Int> { test_db.rows(query).filter_map(row => row[0]?.to_int()) }

pub fn is_true(condition: Sql) -> Bool { stored("select ({condition})::text") == "true" }

pub fn is_refused(statement: Sql) -> Bool {
  with db.Pool = db.new_pool(), db.Db = test_db.of_scene() {
    _ = db.execute(db.unchecked(statement)) catch _ { return true }
  }

  false
}

pub fn checked_in() -> Text {
  stored("select number from issue where arrival_id is not null order by 1")
}

pub fn claim_states() -> Text {
  stored("select number, status from claim where volume = 12 order by id")
}

pub fn draft_deadlines() -> Text {
  stored("select number, deadline from claim where status = 'draft' order by 1")
}

pub fn refund_states() -> Text { stored("select status, asked from refund order by id") }
