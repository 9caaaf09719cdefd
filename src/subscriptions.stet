// What the library has paid for: one title, for a term, through an agency.
import error
import json { Json }
import sql { Row }
import time { Date }
import server/db { Page, Tx }
import server/http { Created }
import server/row_ids { Id }
import server/verbs { Verbs }
import ./access { Librarian, Records, Subscriptions }
import ./accounts
import ./fields { Day, Money, Name, Paging }
import ./holdings

pub fn add_routes(edit router: http.Router<Text>) {
  router.change("POST /titles/:id/subscriptions", subscribe)
  router.query("GET /titles/:id/subscriptions", list_subscriptions)
}

type Currency = Text
  where it.size == 3 and it.bytes.all(letter => letter is 'A'..='Z'),
    "must be three capitals, such as XOF"

// `reference` is the agency's own name for the subscription, which claims quote.
data Order is Json, Row {
  agency_id: Int,
  reference: Name?,
  starts_on: Day,
  ends_on: Day,
  price: Money,
  currency: Currency,
} where @starts_on <= @ends_on, "ends_on can't be before starts_on"

pub data Subscription is Json, Row {
  id: Id<Subscriptions>,
  title_id: Int,
  agency_id: Int,
  reference: Text?,
  starts_on: Date,
  ends_on: Date,
  price: Money,
  currency: Text,
}

fn subscribe(librarian: Librarian, edit tx: Tx, id: Int, order: Order) -> Created<Subscription> {
  records = librarian.records
  holdings.lock_title(records, edit tx, id)
  accounts.check_agency(records, edit tx, order.agency_id)

  // The only conflict can be with the constraint one_copy_at_a_time.
  added = tx.execute_one<Subscription>("""
    insert into {records.subscriptions()}
      (title_id, agency_id, reference, starts_on, ends_on, price, currency)
    values ({id}, {order.agency_id}, {order.reference}, {order.starts_on}, {order.ends_on},
      {order.price}, {order.currency})
    on conflict do nothing returning *
    """)
    else fail terms_overlap()

  holdings.refresh(records, edit tx, id, fields.today())
  Created(added)
}

fn terms_overlap() -> error.Error {
  error.conflict(
    "Another subscription to this title covers some of those days.",
    code: "terms_overlap",
  )
}

fn list_subscriptions(
  librarian: Librarian,
  edit tx: Tx,
  id: Int,
  paging: Paging,
) -> Page<Subscription> {
  holdings.check_title(librarian.records, edit tx, id)
  rows = librarian.records.subscriptions().where("title_id = {id}")
  tx.page<Subscription>(rows, "starts_on, id", paging.page())
}
