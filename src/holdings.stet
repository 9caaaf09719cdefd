// Loads and saves what the library knows of one title.
import error
import json
import server/db { Tx }
import ./access { Records }
import ./pattern { Pattern }

// Every change to a title's records begins with this, so that they take turns.
pub fn lock_title(records: Records, edit tx: Tx, title_id: Int) {
  _ = error.found(tx.one<Int>("select id from {records.titles()} where id = {title_id} for update"))
}

pub fn check_title(records: Records, edit tx: Tx, title_id: Int) {
  _ = error.found(tx.one<Int>("select id from {records.titles()} where id = {title_id}"))
}

// Oldest first.
pub fn patterns(records: Records, edit tx: Tx, title_id: Int) -> List<Pattern> {
  saved = tx.all<json.AsText<Pattern>>("""
    select details from {records.patterns()} where title_id = {title_id} order by first_issue_on
    """)

  saved.map(each => each.value)
}
