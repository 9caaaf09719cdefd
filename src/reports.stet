// The renewal report: for each subscription, what was paid for but never supplied.
import error
import json { Json }
import sql
import time { Date }
import server/db { Page, Tx }
import server/http
import server/owned
import server/row
import server/verbs { Verbs }
import ./access { Agent, Librarian, Records, Subscriptions }
import ./claim_rows
import ./claims { Claim, Status }
import ./fields { Amount, Day }
import ./holdings
import ./pattern { Numbering }
import ./shelf { Shelf }
import ./subscriptions { Subscription }
import ./tally

pub fn add_routes(edit router: http.Router<Text>) {
  router.query("GET /subscriptions/:id/report", show_report)
  router.query("GET /reports/renewal", list_reports)
  router.query("GET /agency/subscriptions/:id/report", show_agency_report)
  router.query("GET /agency/reports/renewal", list_agency_reports)
}

data MissingIssue is Json {
  volume: Int,
  number: Int,
  published_on: Date,
  claim_id: Int?,
  claim_status: Status?,
  // It's too late to claim, and no sent claim stands. One may have been sent and then withdrawn.
  missed_deadline: Bool,
}

data Report is Json {
  subscription: Subscription,
  title: Text,
  paid_for: Int?,
  expected: Int,
  received: Int,
  not_yet_due: Int,
  missing: List<MissingIssue>,
  short: Int,
  missing_value: Amount,
  credited: Amount,
  uncredited: Amount,
}

fn missing_issue(shelf: Shelf, numbering: Numbering, standing: Claim?) -> MissingIssue {
  claim result.volume == numbering.volume and result.number == numbering.number

  // The deadline's own day is still in time, and a sent claim that stands missed nothing.
  claim result.missed_deadline
    == ((standing is none or standing?.status == Status.draft)
      and time.days_between(result.published_on, shelf.today) > shelf.timing.claim_window_days)

  published_on = shelf.issues[numbering].published_on
  claim_status = standing?.status
  MissingIssue {
    volume: numbering.volume,
    number: numbering.number,
    published_on,
    claim_id: standing?.id,
    claim_status,
    missed_deadline: claim_status is none | some(:draft)
      and shelf.today > shelf.timing.deadline(published_on),
  }
}

fn report_on(records: Records, edit tx: Tx, subscription: Subscription) -> Report {
  // It shows this subscription's tally, and the share of its price that goes with that.
  claim if succeeds {
    last tally.tally(_, _, tallied) returned found
      and tallied == subscription.id.value
      and result.expected == found.expected
      and result.received == found.received
      and result.missing.size == found.missing.size
      and every at, listed in result.missing {
        listed.volume == found.missing[at].volume and listed.number == found.missing[at].number
      }
  }

  claim if succeeds {
    (last holdings.load_shelf returned loaded
        and result.short == tally.difference(subscription.pays_for?.value, loaded.issues).short)
      and result.paid_for == subscription.pays_for?.value.issues
  }

  claim if succeeds {
    last tally.missing_value(price, paid_for, valued, gap) returned value
      and price == subscription.price
      and paid_for == result.paid_for
      and valued.expected == result.expected
      and valued.missing.size == result.missing.size
      and (last holdings.load_shelf returned loaded
        and gap == tally.difference(subscription.pays_for?.value, loaded.issues))
      and value == result.missing_value
  }

  // Each issue is counted once, and nothing that's been credited is asked for again.
  claim if succeeds {
    result.not_yet_due >= 0
      and result.received + result.missing.size + result.not_yet_due == result.expected
  }

  claim if succeeds {
    result.uncredited
      == if result.credited < result.missing_value {
        result.missing_value - result.credited
      } else {
        0
      }
  }

  (id, title_id) = (subscription.id.value, subscription.title_id)
  title = row.required(tx.one<Text>("select name from {records.titles()} where id = {title_id}"))
  credited = row.required(tx.one<Amount>("""
    select coalesce(sum(credit), 0) from (
      select credit from {records.claims()} where subscription_id = {id}
      union all select credit from {records.refunds()} where subscription_id = {id}) credits
    """))

  shelf = holdings.load_shelf(records, edit tx, title_id, fields.today())
  standing = claim_rows.standing_claims(records, edit tx, title_id)
  counted = tally.tally(shelf, standing, id)
  volumes = subscription.pays_for?.value
  difference = tally.difference(volumes, shelf.issues)
  missing_value = tally.missing_value(subscription.price, volumes?.issues, counted, difference)
  Report {
    subscription,
    title,
    paid_for: volumes?.issues,
    expected: counted.expected,
    received: counted.received,
    not_yet_due: counted.expected - counted.received - counted.missing.size,
    missing: counted.missing.map(
      numbering => missing_issue(shelf, numbering, standing.get(numbering))
    ),
    short: difference.short,
    missing_value,
    credited,
    // An agency that has credited more than is missing owes nothing.
    uncredited: max(missing_value - credited, 0),
  }
}

fn show_report(librarian: Librarian, edit tx: Tx, id: Int) -> Report {
  subscription = error.found(tx.find<Subscription>(librarian.records.subscriptions(), id))
  report_on(librarian.records, edit tx, subscription)
}

data Renewals is http.Query { ends_from: Day? = none, ends_to: Day? = none, agency_id: Int? = none }

// Pages are short, since each report reads all of its title's issues.
type Paging = owned.Wanted<25>

// Those that end soonest come first.
fn page_of(
  edit tx: Tx,
  take rows: sql.Rows<Subscriptions>,
  wanted: Renewals,
  paging: Paging,
) -> Page<Subscription> {
  if wanted.ends_from is some(day) { rows = rows.where("ends_on >= {day}") }
  if wanted.ends_to is some(day) { rows = rows.where("ends_on <= {day}") }
  if wanted.agency_id is some(id) { rows = rows.where("agency_id = {id}") }
  tx.page<Subscription>(rows, "ends_on, id", paging.page())
}

fn list_reports(
  librarian: Librarian,
  edit tx: Tx,
  wanted: Renewals,
  paging: Paging,
) -> Page<Report> {
  page = page_of(edit tx, librarian.records.subscriptions().read_only(), wanted, paging)
  Page {
    items: page.items.map(each => report_on(librarian.records, edit tx, each)),
    next: page.next,
  }
}

// Leaves out the id and the status of any claim that isn't one of `sent`.
fn Report.naming_only(take self, sent: Set<Int>) -> Report {
  // Both sides have the same counts and amounts, and the same missing issues in the same order.
  claim identical(result, Report { ..old self, missing: result.missing })
  claim result.missing.size == (old @missing).size
  claim every at, ours in old @missing {
    result.missing[at]
      == if ours.claim_id is some(id) and sent.has(id) {
        ours
      } else {
        MissingIssue { ..ours, claim_id: none, claim_status: none }
      }
  }

  // Nothing is told of a claim that wasn't sent, not even that there is one.
  claim every listed in result.missing {
    if listed.claim_id is some(id) { sent.has(id) } else { listed.claim_status is none }
  }

  for edit listed in @missing {
    if listed.claim_id is some(id) and sent.has(id) { continue }
    listed.claim_id = none
    listed.claim_status = none
  }

  self
}

// The librarians' report, but a draft stays private until it's sent.
fn agency_report_on(agent: Agent, edit tx: Tx, subscription: Subscription) -> Report {
  claim if succeeds {
    last report_on(_, _, reported) returned ours
      and reported == subscription
      and (last db.Tx.all<Int> returned sent and result == ours.naming_only(Set.of(sent)))
  }

  report = report_on(agent.records_for_report(), edit tx, subscription)
  sent =
    tx.all<Int>("select id from {agent.claims()} where subscription_id = {subscription.id.value}")
  report.naming_only(Set.of(sent))
}

fn show_agency_report(agent: Agent, edit tx: Tx, id: Int) -> Report {
  subscription = error.found(tx.find<Subscription>(agent.subscriptions(), id))
  agency_report_on(agent, edit tx, subscription)
}

// It has no `agency_id`, so one that's sent is ignored.
data AgencyRenewals is http.Query { ends_from: Day? = none, ends_to: Day? = none }

fn list_agency_reports(
  agent: Agent,
  edit tx: Tx,
  wanted: AgencyRenewals,
  paging: Paging,
) -> Page<Report> {
  renewals = Renewals { ends_from: wanted.ends_from, ends_to: wanted.ends_to }
  page = page_of(edit tx, agent.subscriptions(), renewals, paging)
  Page { items: page.items.map(each => agency_report_on(agent, edit tx, each)), next: page.next }
}
