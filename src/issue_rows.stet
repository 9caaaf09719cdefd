// Loads a title's issues and arrivals, and saves its issues.
import sql { Row }
import time { Date }
import server/db { Tx }
import ./access { Records }
import ./issues { Arrival, Issue, Issues, Receipt }
import ./pattern { CheckedIn, Numbering }

// Lowest first. Unexpected numbers and duplicates aren't among them.
pub fn checked_in(records: Records, edit tx: Tx, title_id: Int) -> List<CheckedIn> {
  tx.all<CheckedIn>("""
    select volume, number, received_on
    from {records.issues()} join {records.arrivals()} on arrival.id = arrival_id
    where issue.title_id = {title_id} order by volume, number
    """)
}

data CoveredNumber is Row { arrival_id: Int, received_on: Date, numbering: Numbering }

// In the order that they came. One that covers no number is left out.
pub fn load_arrivals(records: Records, edit tx: Tx, title_id: Int) -> List<Arrival> {
  rows = tx.all<CoveredNumber>("""
    select arrival_id, received_on, volume, number
    from {records.arrivals()} join {records.arrival_numbers()} on arrival_id = arrival.id
    where title_id = {title_id} order by received_on, arrival_id
    """)

  rows.chunks_by(row => row.arrival_id).map(chunk => Arrival {
    id: chunk[0].arrival_id,
    received_on: chunk[0].received_on,
    covers: chunk.map(row => row.numbering),
  })
}

data IssueRow is Row {
  title_id: Int,
  numbering: Numbering,
  subscription_id: Int,
  published_on: Date,
  arrival_id: Int?,
}

data DatedIssueRow is Row { stored: IssueRow, received_on: Date? }

fn DatedIssueRow.issue(self) -> Issue {
  receipt = @stored.arrival_id.map(arrival_id => {
    Receipt { arrival_id, received_on: @received_on else panic("an issue's arrival exists") }
  })

  Issue { subscription_id: @stored.subscription_id, published_on: @stored.published_on, receipt }
}

pub fn load_issues(records: Records, edit tx: Tx, title_id: Int) -> Issues {
  rows = tx.all<DatedIssueRow>("""
    select issue.*, received_on
    from {records.issues()} left join {records.arrivals()} on arrival.id = arrival_id
    where issue.title_id = {title_id} order by volume, number
    """)

  Map.of(rows, row => (row.stored.numbering, row.issue()))
}

fn issues_among(
  records: Records,
  title_id: Int,
  numberings: [Numbering],
) -> sql.Writable<access.Issues, sql.Everyone> {
  (volumes, numbers) = (numberings.map(each => each.volume), numberings.map(each => each.number))
  records.issues().where("""
    title_id = {title_id} and (volume, number) in
      (select * from unnest({volumes}::bigint[], {numbers}::bigint[]))
    """)
}

// An issue that has changed is deleted and added again, so that any number take two statements. But
// one that was checked in is never deleted, and only its subscription can have changed.
pub fn save_issues(records: Records, edit tx: Tx, title_id: Int, before: Issues, after: Issues) {
  var stale = List<Numbering>(), moved_to = Map<Int, List<Numbering>>()
  for numbering, issue in before {
    if after.get(numbering) == issue { continue }
    if issue.receipt is none {
      stale.push(numbering)
    } else {
      moved_to.get_or_insert(after[numbering].subscription_id, []).push(numbering)
    }
  }

  for id, moved in moved_to {
    tx.execute("update {issues_among(records, title_id, moved)} set subscription_id = {id}")
  }

  if not stale.is_empty() {
    tx.execute("delete from {issues_among(records, title_id, stale)}")
  }

  fresh = after.filter((numbering, issue) => {
    before.get(numbering) != issue and before.get(numbering)?.receipt is none
  })

  _ = tx.insert_all(
    records.issues(),
    fresh.map((numbering, issue) => IssueRow {
      title_id,
      numbering,
      subscription_id: issue.subscription_id,
      published_on: issue.published_on,
      arrival_id: issue.receipt?.arrival_id,
    }),
  )
}
