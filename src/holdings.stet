// Loads and saves what the library knows of one title.
import error
import json
import sql { Row }
import time { Date }
import server/db { Tx }
import ./access { Records }
import ./issues { Issue, Issues, Term }
import ./pattern { Numbering, Pattern }

// Every change to a title's records begins with this, so that they take turns.
pub fn lock_title(records: Records, edit tx: Tx, title_id: Int) {
  _ = error.found(tx.one<Int>("select id from {records.titles()} where id = {title_id} for update"))
}

pub fn check_title(records: Records, edit tx: Tx, title_id: Int) {
  _ = error.found(tx.one<Int>("select id from {records.titles()} where id = {title_id}"))
}

// Oldest first.
pub fn patterns(records: Records, edit tx: Tx, title_id: Int) -> List<Pattern> {
  saved = tx.all<json.AsText<Pattern>>("""
    select details from {records.patterns()} where title_id = {title_id} order by first_issue_on
    """)

  saved.map(each => each.value)
}

data IssueRow is Row {
  title_id: Int,
  numbering: Numbering,
  subscription_id: Int,
  published_on: Date,
}

fn load_issues(records: Records, edit tx: Tx, title_id: Int) -> Issues {
  rows = tx.all<IssueRow>("select * from {records.issues()} where title_id = {title_id}")
  Map.of(rows, row => {
    (row.numbering, Issue { subscription_id: row.subscription_id, published_on: row.published_on })
  })
}

// An issue that has changed is deleted and added again, so that any number take two statements.
fn save_issues(records: Records, edit tx: Tx, title_id: Int, before: Issues, after: Issues) {
  stale = before.keys().filter(numbering => after.get(numbering) != before.get(numbering))
  if not stale.is_empty() {
    (volumes, numbers) = (stale.map(each => each.volume), stale.map(each => each.number))
    tx.execute("""
      delete from {records.issues()} where title_id = {title_id} and (volume, number) in
        (select * from unnest({volumes}::bigint[], {numbers}::bigint[]))
      """)
  }

  fresh = after.filter((numbering, issue) => before.get(numbering) != issue)
  _ = tx.insert_all(
    records.issues(),
    fresh.map((numbering, issue) => IssueRow {
      title_id,
      numbering,
      subscription_id: issue.subscription_id,
      published_on: issue.published_on,
    }),
  )
}

// Brings a title's issues into line with its patterns and subscriptions. Every change to those ends
// with this.
pub fn refresh(records: Records, edit tx: Tx, title_id: Int) {
  terms = tx.all<Term>("select * from {records.subscriptions()} where title_id = {title_id}")
  before = load_issues(records, edit tx, title_id)
  after = issues.expected(patterns(records, edit tx, title_id), terms)
  save_issues(records, edit tx, title_id, before, after)
}
