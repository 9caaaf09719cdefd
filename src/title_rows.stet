// Locks a title, and loads and saves its patterns, its timing and when it's next reviewed.
import error
import json
import time { Date }
import server/db { Tx }
import ./access { Records }
import ./pattern { Pattern }
import ./shelf { Timing }

// Every change to a title's records begins with this, so that they take turns.
pub fn lock_title(records: Records, edit tx: Tx, title_id: Int) {
  _ = error.found(tx.one<Int>("select id from {records.titles()} where id = {title_id} for update"))
}

pub fn check_title(records: Records, edit tx: Tx, title_id: Int) {
  _ = error.found(tx.one<Int>("select id from {records.titles()} where id = {title_id}"))
}

// Oldest first.
pub fn patterns(records: Records, edit tx: Tx, title_id: Int) -> List<Pattern> {
  saved = tx.all<Text>("""
    select details from {records.patterns()} where title_id = {title_id} order by first_issue_on
    """)

  saved.map(each => json.decode_saved<Pattern>(each) catch _ { panic("a saved pattern is valid") })
}

pub fn load_timing(records: Records, edit tx: Tx, title_id: Int) -> Timing {
  error.found(tx.one<Timing>("""
    select coalesce(learned_delay_days, assumed_delay_days) as usual_delay_days, claim_window_days
    from {records.titles()} where id = {title_id}
    """))
}

pub fn next_review(today: Date) -> Moment { today.start_of_day() + 24h }

// The titles whose last review was on a day after `today`.
pub fn reviewed_ahead(records: Records, edit tx: Tx, today: Date) -> List<Int> {
  tx.all<Int>("select id from {records.titles()} where review_at > {next_review(today)}")
}
