// Loads a title's claims, and saves what a review has made of them.
import format
import json { Json }
import sql { Row }
import time { Date }
import server/db { Tx }
import ./access { Records }
import ./claims { Claim, Claims, Grounds, Histories, Review, Status }
import ./pattern { Numbering }

data ClaimRow is Row { numbering: Numbering, details: Claim }

fn standing_statuses() -> List<Status> { Status.all.filter(status => status.stands) }

// The claims that stand, and those that were sent and may yet be restored.
pub fn current_claims(records: Records, edit tx: Tx, title_id: Int) -> Histories {
  rows = tx.all<ClaimRow>("""
    select * from {records.claims()}
    where title_id = {title_id} and (status = any({standing_statuses()}) or sent_on is not null)
      and not is_void
    order by id
    """)

  var histories = Histories()
  for row in rows { histories.get_or_insert(row.numbering, []).push(row.details) }

  histories
}

pub fn standing_claims(records: Records, edit tx: Tx, title_id: Int) -> Claims {
  rows = tx.all<ClaimRow>("""
    select * from {records.claims()}
    where title_id = {title_id} and status = any({standing_statuses()})
    """)

  Map.of(rows, row => (row.numbering, row.details))
}

// The issues for which a replacement was ever promised, even if that claim has since been
// withdrawn.
pub fn ever_promised(records: Records, edit tx: Tx, title_id: Int) -> Set<Numbering> {
  Set.of(tx.all<Numbering>("""
    select volume, number from {records.claims()}
    where title_id = {title_id} and promised_on is not null
    """))
}

data NewClaim is Row {
  title_id: Int,
  numbering: Numbering,
  grounds: Grounds,
  status: Status,
  drafted_on: Date,
}

// All that a review can change of a draft.
data DraftChange is Json { status: Status, grounds: format.Flat<Grounds> }

// One change can touch thousands of drafts, so they share a statement, which finds each by its id.
fn save_drafts(records: Records, edit tx: Tx, drafts: [Claim]) {
  changes = Map.of(drafts, each => {
    ("{each.id}", DraftChange { status: each.status, grounds: format.Flat(each.grounds) })
  })

  // The innermost select has Postgres read the JSON once, and not for each row.
  tx.execute("""
    update {records.claims()}
    set (status, subscription_id, published_on, deadline, reason) = (
      select * from jsonb_to_record((select {json.AsText(changes)}::jsonb) -> claim.id::text)
        as draft (status text, subscription_id bigint, published_on date, deadline date, reason text))
    where id = any({drafts.map(each => each.id)})
    """)
}

// Saves the review of the claims in `current`, and of no others, and adds all of its new drafts.
pub fn save_review(
  records: Records,
  edit tx: Tx,
  title_id: Int,
  current: Histories,
  review: Review,
  today: Date,
) {
  var changed_drafts = List<Claim>(), restored = List<(Claim, Claim)>()
  for numbering, history in current {
    for at, each in history {
      reviewed = review.reviewed[numbering][at]
      if reviewed == each { continue }
      if each.status == :draft {
        changed_drafts.push(reviewed)
      } else if reviewed.status.stands and not each.status.stands {
        restored.push((each, reviewed))
      } else {
        tx.save(records.claims(), each, reviewed)
      }
    }
  }

  if not changed_drafts.is_empty() { save_drafts(records, edit tx, changed_drafts) }

  // These wait until the claims that they replace are withdrawn, since two can never stand at once.
  for (each, reviewed) in restored { tx.save(records.claims(), each, reviewed) }

  drafts = review.drafts.map((numbering, grounds) => {
    NewClaim { title_id, numbering, grounds, status: :draft, drafted_on: today }
  })

  _ = tx.insert_all(records.claims(), drafts)
}
