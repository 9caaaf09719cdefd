// What the library has paid for: one title, for a term or some volumes, through an agency.
import error
import json { Json }
import sql { Row }
import time { Date }
import server/db { Db, Page, Tx }
import server/http { Created }
import server/row
import server/row_ids { Id }
import server/verbs { Verbs }
import ./access { Librarian, Records, Subscriptions }
import ./accounts
import ./fields { Day, Money, Name, Paging }
import ./holdings
import ./issues { Volumes }
import ./title_rows

pub fn add_routes(edit router: http.Router<Text>) {
  router.change("POST /titles/:id/subscriptions", subscribe)
  router.query("GET /titles/:id/subscriptions", list_subscriptions)
  router.change("PATCH /subscriptions/:id", correct_subscription)
  router.change("DELETE /subscriptions/:id", remove_subscription)
}

type Currency = Text
  where it.size == 3 and it.bytes.all(letter => letter is 'A'..='Z'),
    "must be three capitals, such as XOF"

// `reference` is the agency's own name for the subscription, which claims quote.
data Order is Json, Row {
  agency_id: Int,
  reference: Name?,
  starts_on: Day,
  ends_on: Day,
  price: Money,
  currency: Currency,
  pays_for: json.AsText<Volumes>?,
} where @starts_on <= @ends_on, "ends_on can't be before starts_on"

pub data Subscription is Json, Row {
  id: Id<Subscriptions>,
  title_id: Int,
  agency_id: Int,
  reference: Text?,
  starts_on: Date,
  ends_on: Date,
  price: Money,
  currency: Text,
  pays_for: json.AsText<Volumes>?,
}

// `replacing` is the subscription that the order corrects, if any.
fn check_order(records: Records, edit tx: Tx, title_id: Int, order: Order, replacing: Int?) {
  accounts.check_agency(records, edit tx, order.agency_id)
  overlapping = tx.all<Int>("""
    select id from {records.subscriptions()}
    where title_id = {title_id} and starts_on <= {order.ends_on} and ends_on >= {order.starts_on}
    """)

  if overlapping.any(id => replacing != id) {
    fail error.conflict(
      "Another subscription to this title covers some of those days.",
      code: "terms_overlap",
    )
  }

  volumes = order.pays_for?.value else return
  sharing = tx.all<Int>("""
    select id from {records.subscriptions()} where title_id = {title_id}
      and (pays_for -> 'first_volume')::bigint <= {volumes.last_volume}
      and (pays_for -> 'last_volume')::bigint >= {volumes.first_volume}
    """)

  if sharing.any(id => replacing != id) {
    fail error.conflict(
      "Another subscription to this title pays for some of those volumes.",
      code: "volumes_overlap",
    )
  }
}

fn subscribe(librarian: Librarian, edit tx: Tx, id: Int, order: Order) -> Created<Subscription> {
  claim if succeeds { holdings.refresh(title_id: id) returned _ }
  claim after holdings.refresh returned _ { Db.write never called }

  records = librarian.records
  title_rows.lock_title(records, edit tx, id)
  check_order(records, edit tx, id, order, replacing: none)
  added = row.required(tx.execute_one<Subscription>("""
    insert into {records.subscriptions()}
      (title_id, agency_id, reference, starts_on, ends_on, price, currency, pays_for)
    values ({id}, {order.agency_id}, {order.reference}, {order.starts_on}, {order.ends_on},
      {order.price}, {order.currency}, {order.pays_for})
    returning *
    """))

  holdings.refresh(records, edit tx, id, fields.today())
  Created(added)
}

data Editable is Row { id: Int, order: Order }

// Whether its agency has ever been sent a claim or a refund.
fn has_asked_agency(records: Records, edit tx: Tx, id: Int) -> Bool {
  tx.one<Int>("""
    select id from {records.claims()} where subscription_id = {id} and sent_on is not null
    union all select id from {records.refunds()} where subscription_id = {id}
    limit 1
    """)
    is not none
}

fn correct_subscription(
  librarian: Librarian,
  edit tx: Tx,
  id: Int,
  patch: http.Patch<Order>,
) -> Subscription {
  claim if succeeds {
    last title_rows.lock_title_of returned locked and holdings.refresh(title_id: locked) returned _
  }

  claim after holdings.refresh returned _ { Db.write never called }

  records = librarian.records
  title_id = title_rows.lock_title_of(records, edit tx, records.subscriptions(), id)
  current = error.found(tx.find<Editable>(records.subscriptions(), id))
  order = patch.applied_to(current.order)
  check_order(records, edit tx, title_id, order, replacing: id)

  // One agency's claims and credits would otherwise pass to another, or change their worth.
  is_same_deal =
    order.agency_id == current.order.agency_id and order.currency == current.order.currency
  if not is_same_deal and has_asked_agency(records, edit tx, id) {
    fail error.conflict(
      "The agency and currency can't change once a claim or a refund has been sent.",
      code: "in_use",
    )
  }

  tx.save(records.subscriptions(), current, Editable { id, order })
  holdings.refresh(records, edit tx, title_id, fields.today())
  error.found(tx.find<Subscription>(records.subscriptions(), id))
}

// For one that was entered by mistake.
fn remove_subscription(librarian: Librarian, edit tx: Tx, id: Int) {
  claim if succeeds {
    last title_rows.lock_title_of returned locked and holdings.refresh(title_id: locked) returned _
  }

  claim after holdings.refresh returned _ { Db.write never called }

  records = librarian.records
  title_id = title_rows.lock_title_of(records, edit tx, records.subscriptions(), id)
  its_issues = records.issues().where("title_id = {title_id} and subscription_id = {id}")
  arrival = tx.one<Int>("select number from {its_issues} where arrival_id is not null limit 1")
  if arrival is not none or has_asked_agency(records, edit tx, id) {
    fail error.conflict(
      "It has checked-in issues, or claims or refunds that have been sent.",
      code: "in_use",
    )
  }

  tx.execute("delete from {records.claims()} where subscription_id = {id}")
  tx.execute("delete from {its_issues}")
  tx.must_change("delete from {records.subscriptions()} where id = {id}")
  holdings.refresh(records, edit tx, title_id, fields.today())
}

fn list_subscriptions(
  librarian: Librarian,
  edit tx: Tx,
  id: Int,
  paging: Paging,
) -> Page<Subscription> {
  title_rows.check_title(librarian.records, edit tx, id)
  rows = librarian.records.subscriptions().where("title_id = {id}")
  tx.page<Subscription>(rows, "starts_on, id", paging.page())
}
