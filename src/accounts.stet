// Librarians add subscription agencies and accounts, and hand out tokens.
import error
import json { Json }
import sql { Row }
import server/auth
import server/db { Page, Tx }
import server/http { Created }
import server/row
import server/row_ids { Id }
import server/verbs { Verbs }
import ./access { Agencies, Librarian, Role }
import ./fields { Name, Paging }

pub fn add_routes(edit router: http.Router<Text>) {
  router.change("POST /agencies", add_agency)
  router.read("GET /agencies", list_agencies)
  router.change("POST /accounts", add_account)
  router.read("GET /accounts", list_accounts)

  // A token is never stored, so a retry can't be sent the same one. It gets a new one.
  router.change("POST /accounts/:id/token", replace_token, key: :ignored)
  router.change("DELETE /accounts/:id/token", revoke_token)
}

data NewAgency is Json { name: Name }
data Agency is Json, Row { id: Id<Agencies>, name: Text }

fn add_agency(librarian: Librarian, edit tx: Tx, new: NewAgency) -> Created<Agency> {
  added = tx.execute_one<Agency>("""
    insert into {librarian.records.agencies()} (name) values ({new.name})
    on conflict (name) do nothing returning *
    """)
    else fail error.conflict("An agency has that name already.", code: "name_taken")

  Created(added)
}

fn list_agencies(librarian: Librarian, paging: Paging) -> Page<Agency> {
  db.page<Agency>(librarian.records.agencies(), "id", paging.page())
}

pub fn check_agency(records: access.Records, edit tx: Tx, id: Int) {
  found = tx.find<Agency>(records.agencies(), id)
  _ = error.check_field("agency_id", found, "must be an agency's id")
}

data NewAccount is Json { name: Name, role: Role, agency_id: Int? }
data Added is Json, Row { id: Int }

fn add_account(librarian: Librarian, edit tx: Tx, new: NewAccount) -> Created<Added> {
  if (new.role == :agent) != (new.agency_id is not none) {
    fail error.bad_request("An agent needs an agency_id, and nobody else has one.")
  }

  if new.agency_id is some(id) { check_agency(librarian.records, edit tx, id) }
  Created(row.required(tx.execute_one<Added>("""
    insert into {librarian.accounts()} (name, role, agency_id)
    values ({new.name}, {new.role}, {new.agency_id})
    returning *
    """)))
}

data Account is Json, Row { id: Int, name: Text, role: Role, agency_id: Int? }

fn list_accounts(librarian: Librarian, paging: Paging) -> Page<Account> {
  db.page<Account>(librarian.accounts(), "id", paging.page())
}

// The account's last token stops working.
fn replace_token(librarian: Librarian, edit tx: Tx, id: Int) -> http.Response {
  token = auth.new_token()
  tx.must_change("update {librarian.accounts()} set token_hash = {token.hash} where id = {id}")
  http.json_with_token(201, "token", token)
}

fn revoke_token(librarian: Librarian, edit tx: Tx, id: Int) {
  tx.must_change("update {librarian.accounts()} set token_hash = null where id = {id}")
}
