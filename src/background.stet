// The two jobs that keep claims up to date as days pass, with no request.
import tasks
import server/db { Tx }
import server/http
import ./access
import ./fields
import ./holdings
import ./title_rows

pub fn add_jobs(edit router: http.Router<Text>) {
  router.background(review_titles_daily)
  router.background(redraft_when_clock_goes_back)
}

// Issues fall overdue with no request, so each refresh of a title books another for the next day.
fn review_titles_daily() {
  access.title_reviews().when_due(review_title, poll_interval: 10s)
}

fn review_title(_: Text, edit tx: Tx, id: Str) {
  title_id = id.to_int() else panic("a title's id is a number")
  holdings.refresh(access.records_for_job(), edit tx, title_id, fields.today())
}

// A clock that's fast books each title's next review too far ahead. This sleeps between looks,
// since a job's saved time would be left in the future too.
fn redraft_when_clock_goes_back() {
  records = access.records_for_job()
  loop {
    for id in db.snapshot(tx => title_rows.reviewed_ahead(records, edit tx, fields.today())) {
      db.transaction(tx => holdings.redraft(records, edit tx, id, fields.today()))
    }

    if tasks.sleep(10s) != :woke { return }
  }
}
