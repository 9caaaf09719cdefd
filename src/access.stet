// Who is calling, and which rows they may reach. A statement takes each table from this module.

import error
import json { Json }
import keys
import sql { Everyone, Row, Writable }
import time { Date }
import server/auth
import server/db { Tx }
import server/http { SignedIn }
import server/jobs_sql
import server/row_ids { Id }
import server/tables
import server/verbs { NoDatabase }
import ./claims { Status }
import ./fields { Money }
import ./refunds
import ./shelf { Reason }

// ## Callers

// In order of rank, since the server library knows a role by its number.
pub type Role = agent | assistant | librarian
pub Role is Json
pub Role is Row

// The first migration adds this account, which is a librarian's.
const admin_id: Str = "1"

data TokenOwner is Row { id: Int, role: Role }

// The admin's token is a setting. Every other is stored, as its hash.
pub fn sign_in(request: http.SignInRequest, admin_token: keys.Key) -> auth.SignIn<Text> {
  proof = auth.verify_key("ADMIN_TOKEN", request.bearer(), admin_token) catch e {
    return auth.key_unavailable(e)
  }

  if proof is not none {
    return auth.by_proof_lookup(proof, _ => :found(copy admin_id, Int(Role.librarian)))
  }

  auth.by_hash(request.bearer(), hash => {
    owner = Accounts.whole().find_by_token<TokenOwner>("token_hash", hash) else return :unknown
    :found("{owner.id}", Int(owner.role))
  })
}

fn account_id(caller: SignedIn<Text>) -> Int {
  caller.id.to_int() else panic("sign_in only gives out accounts' ids")
}

// The right to reach the library's own records, which all of its staff share.
pub check Records {}

// With no caller. package.stet lets only background.stet use this.
pub fn records_for_job() -> Records { Records {} }

// Someone who works for the library: an assistant or a librarian.
pub check Staff { pub records: Records, pub account_id: Int, is_librarian: Bool }

pub Staff is verbs.Caller<Text> {
  checks = ["staff"]
  role = Int(Role.assistant)

  fn admit(take by: SignedIn<Text>, _given: (), edit _tx: NoDatabase) -> Staff {
    Staff {
      records: Records {},
      account_id: account_id(by),
      is_librarian: by.role >= Int(Role.librarian),
    }
  }
}

// A librarian may take back anyone's check-in, and an assistant only their own.
pub fn Staff.may_take_back(self, checked_in_by: Int) -> Bool {
  @is_librarian or checked_in_by == @account_id
}

pub check Librarian { pub records: Records }

pub Librarian is verbs.Caller<Text> {
  checks = ["librarian"]
  role = Int(Role.librarian)

  fn admit(take _by: SignedIn<Text>, _given: (), edit _tx: NoDatabase) -> Librarian {
    Librarian { records: Records {} }
  }
}

// Someone who works for a subscription agency. They reach only their agency's subscriptions,
// claims and refunds, and the reports on those subscriptions.
pub check Agent { agency_id: Int }

pub Agent is verbs.Caller<Text> {
  checks = ["agent"]

  fn admit(take by: SignedIn<Text>, _given: (), edit tx: Tx) -> Agent {
    agency_id = tx.one<Int>("""
      select agency_id from {Accounts.rows()} where id = {account_id(by)} and agency_id is not null
      """)
      else fail error.forbidden()

    Agent { agency_id }
  }
}

// A report is worked out from all of its title's issues, whoever paid for them. package.stet lets
// only the reports' module use this.
pub fn Agent.records_for_report(self) -> Records { Records {} }

// ## Tables
// A line for row_ids.Table lets a change reply with a row's text, since a repeat of the request can
// then tell whether the row has been deleted.

pub type Accounts {}
Accounts is tables.Shared { name = "account" }

pub fn Librarian.accounts(self) -> Writable<Accounts, Everyone> { Accounts.rows() }

pub type Titles {}
Titles is tables.Shared { name = "title" }

pub Titles is row_ids.Table {
  Key = Int
  fn column() -> row_ids.Column { Titles.whole().ids_in("id") }
}

pub fn Records.titles(self) -> Writable<Titles, Everyone> { Titles.rows() }

pub fn title_reviews() -> jobs_sql.Times<Titles, tables.Nobody> {
  jobs_sql.times(Titles.whole(), "review_at", key: "id")
}

pub type Agencies {}
Agencies is tables.Shared { name = "agency" }

pub Agencies is row_ids.Table {
  Key = Int
  fn column() -> row_ids.Column { Agencies.whole().ids_in("id") }
}

pub fn Records.agencies(self) -> Writable<Agencies, Everyone> { Agencies.rows() }

pub type Patterns {}
Patterns is tables.Shared { name = "pattern" }

pub fn Records.patterns(self) -> Writable<Patterns, Everyone> { Patterns.rows() }

pub type Subscriptions {}
Subscriptions is tables.Shared { name = "subscription" }

pub Subscriptions is row_ids.Table {
  Key = Int
  fn column() -> row_ids.Column { Subscriptions.whole().ids_in("id") }
}

pub fn Records.subscriptions(self) -> Writable<Subscriptions, Everyone> { Subscriptions.rows() }

// Only those that are placed with this agent's agency.
pub fn Agent.subscriptions(self) -> sql.Rows<Subscriptions> {
  Subscriptions.rows().where("agency_id = {@agency_id}").read_only()
}

pub type Issues {}
Issues is tables.Shared { name = "issue" }

pub fn Records.issues(self) -> Writable<Issues, Everyone> { Issues.rows() }

pub type Arrivals {}
Arrivals is tables.Shared { name = "arrival" }

pub Arrivals is row_ids.Table {
  Key = Int
  fn column() -> row_ids.Column { Arrivals.whole().ids_in("id") }
}

pub fn Records.arrivals(self) -> Writable<Arrivals, Everyone> { Arrivals.rows() }

pub type ArrivalNumbers {}
ArrivalNumbers is tables.Shared { name = "arrival_number" }

pub fn Records.arrival_numbers(self) -> Writable<ArrivalNumbers, Everyone> { ArrivalNumbers.rows() }

pub type Claims {}
Claims is tables.Shared { name = "claim" }

pub Claims is row_ids.Table {
  Key = Int
  fn column() -> row_ids.Column { Claims.whole().ids_in("id") }
}

pub fn Records.claims(self) -> Writable<Claims, Everyone> { Claims.rows() }

// A claim, with all that an agent needs to trace the issue.
pub data ClaimView is Json, Row {
  id: Id<Claims>,
  status: Status,
  title_id: Id<Titles>,
  title: Text,
  publisher: Text,
  issn: Text?,
  volume: Int,
  number: Int,
  published_on: Date,
  subscription_id: Id<Subscriptions>,
  agency_id: Int,
  reference: Text?,
  reason: Reason,
  deadline: Date,
  drafted_on: Date,
  sent_on: Date?,
  promised_on: Date?,
  credited_on: Date?,
  credit: Money?,
  currency: Text,
  agent_note: Text?,
}

fn views_of(claims: Writable<Claims, Everyone>) -> sql.Rows<ClaimView> {
  """
    select claim.*, title.name as title, publisher, issn, agency_id, reference, currency
    from {claims}
      join {Titles.rows()} on title.id = claim.title_id
      join {Subscriptions.rows()} on subscription.id = subscription_id
    """
}

pub fn Records.claim_views(self) -> sql.Rows<ClaimView> { views_of(@claims()) }

// Only those that have been sent, and to this agent's agency.
pub fn Agent.claims(self) -> Writable<Claims, Everyone> {
  Claims.rows().where(
    "sent_on is not null and subscription_id in (select subscription.id from {@subscriptions()})"
  )
}

pub fn Agent.claim_views(self) -> sql.Rows<ClaimView> { views_of(@claims()) }

pub type Refunds {}
Refunds is tables.Shared { name = "refund" }

pub Refunds is row_ids.Table {
  Key = Int
  fn column() -> row_ids.Column { Refunds.whole().ids_in("id") }
}

pub fn Records.refunds(self) -> Writable<Refunds, Everyone> { Refunds.rows() }

// `short` and `asked` are as they were when it was sent.
pub data RefundView is Json, Row {
  id: Id<Refunds>,
  status: refunds.Status,
  title_id: Id<Titles>,
  title: Text,
  subscription_id: Id<Subscriptions>,
  reference: Text?,
  sent_on: Date,
  short: Int,
  asked: Money,
  credited_on: Date?,
  credit: Money?,
  currency: Text,
  agent_note: Text?,
}

fn refund_views_of(rows: Writable<Refunds, Everyone>) -> sql.Rows<RefundView> {
  """
    select refund.*, title.name as title, reference, currency
    from {rows}
      join {Titles.rows()} on title.id = refund.title_id
      join {Subscriptions.rows()} on subscription.id = subscription_id
    """
}

pub fn Records.refund_views(self) -> sql.Rows<RefundView> { refund_views_of(@refunds()) }

// Only those of this agent's agency.
pub fn Agent.refunds(self) -> Writable<Refunds, Everyone> {
  Refunds.rows().where("subscription_id in (select subscription.id from {@subscriptions()})")
}

pub fn Agent.refund_views(self) -> sql.Rows<RefundView> { refund_views_of(@refunds()) }
