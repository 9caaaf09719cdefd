// Locks a title, and loads and saves what its review goes by.
import error
import json
import sql { Row }
import time { Date }
import server/db { Tx }
import ./access { Records }
import ./issues { Term }
import ./pattern { Pattern }
import ./shelf { ClaimWindow, Timing }

// Every change to a title's records begins with this or the next, so that they take turns.
pub fn lock_title(records: Records, edit tx: Tx, title_id: Int) {
  _ = error.found(tx.one<Int>("select id from {records.titles()} where id = {title_id} for update"))
}

// Locks the title that one of `rows` belongs to, and returns the title's id.
pub fn lock_title_of<T: sql.Named>(
  records: Records,
  edit tx: Tx,
  rows: sql.Writable<T, sql.Everyone>,
  id: Int,
) -> Int {
  error.found(tx.one<Int>("""
    select id from {records.titles()} where id = (select title_id from {rows} where id = {id})
    for update
    """))
}

pub fn check_title(records: Records, edit tx: Tx, title_id: Int) {
  _ = error.found(tx.one<Int>("select id from {records.titles()} where id = {title_id}"))
}

// Oldest first.
pub fn patterns(records: Records, edit tx: Tx, title_id: Int) -> List<Pattern> {
  saved = tx.all<Text>("""
    select details from {records.patterns()} where title_id = {title_id} order by first_issue_on
    """)

  // Stet requires a saved type to go on being read by itself. No route reads a bare Pattern, so
  // this does, in place of reading the column as a json.AsText.
  saved.map(each => json.decode_saved<Pattern>(each) catch _ { panic("a saved pattern is valid") })
}

data PatternRow is Row { title_id: Int, first_issue_on: Date, details: json.AsText<Pattern> }

// Replaces all of a title's patterns.
pub fn save_patterns(records: Records, edit tx: Tx, title_id: Int, all: [Pattern]) {
  rows = all.map(each => {
    PatternRow { title_id, first_issue_on: each.first_issue_on, details: json.AsText(each) }
  })

  tx.execute("delete from {records.patterns()} where title_id = {title_id}")
  _ = tx.insert_all(records.patterns(), rows)
}

pub fn terms(records: Records, edit tx: Tx, title_id: Int) -> List<Term> {
  tx.all<Term>("select * from {records.subscriptions()} where title_id = {title_id}")
}

pub data Settings is Row {
  claim_window_days: ClaimWindow,
  assumed_delay_days: Size,
  learned_delay_days: Size?,
  ceased_on: Date?,
}

pub fn Settings.timing(self) -> Timing {
  Timing {
    usual_delay_days: @learned_delay_days else @assumed_delay_days,
    claim_window_days: @claim_window_days,
  }
}

pub fn load_settings(records: Records, edit tx: Tx, title_id: Int) -> Settings {
  error.found(tx.one<Settings>("select * from {records.titles()} where id = {title_id}"))
}

fn next_review(today: Date) -> Moment { today.start_of_day() + 24h }

pub fn book_review(records: Records, edit tx: Tx, title_id: Int, today: Date) {
  tx.must_change(
    "update {records.titles()} set review_at = {next_review(today)} where id = {title_id}"
  )
}

// Every change to a title does both, so they share a statement.
pub fn save_delay_and_book_review(
  records: Records,
  edit tx: Tx,
  title_id: Int,
  learned_delay_days: Int?,
  today: Date,
) {
  tx.must_change("""
    update {records.titles()}
    set learned_delay_days = {learned_delay_days}, review_at = {next_review(today)}
    where id = {title_id}
    """)
}

// The titles whose last review was on a day after `today`.
pub fn reviewed_ahead(records: Records, edit tx: Tx, today: Date) -> List<Int> {
  tx.all<Int>("select id from {records.titles()} where review_at > {next_review(today)}")
}
