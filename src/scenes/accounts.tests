// Accounts, agencies and tokens.
import keys { KeyChecks }
import server/scenarios
import /src/main { fake_keys, with_server }
import ./helpers/clients { add_agency, add_agent, add_assistant, librarian, with_token }

with scenarios
with Keys, KeyChecks = fake_keys()

test "an agent belongs to an agency, and nobody else does" {
  with_server(() => {
    _ = add_agency("Baobab")
    expect librarian().post("/agencies", `{"name":"Baobab"}`).text_at("code") == "name_taken"
    for account in [
      `{"name":"a","role":"agent"}`,
      `{"name":"a","role":"agent","agency_id":9}`,
      `{"name":"a","role":"assistant","agency_id":1}`,
    ] {
      expect librarian().post("/accounts", account).status() == 400
    }

    expect add_agent("omar", 1).get("/titles").status() == 403
    expect librarian().get("/accounts").int_at("items.1.agency_id") == 1
  })
}

test "only librarians hand out tokens, and a new token ends the last one" {
  with_server(() => {
    awa = add_assistant()
    expect awa.post("/accounts/2/token", "").status() == 403
    expect librarian().post("/accounts/2/token", "").status() == 201
    expect awa.post("/accounts/2/token", "").status() == 401
  })
}

test "a request for a token ignores its idempotency key" {
  with_server(() => {
    _ = add_assistant()
    keyed = librarian().with_header("idempotency-key", "k")
    first = with_token("awa", keyed.post("/accounts/2/token", "").text_at("token"))
    second = with_token("awa", keyed.post("/accounts/2/token", "").text_at("token"))
    expect first.get("/titles").status() == 401 and second.get("/titles").status() == 200
  })
}

test "ADMIN_TOKEN still signs in once account 1's token is revoked" {
  with_server(() => {
    expect librarian().delete("/accounts/1/token").status() == 204
    expect librarian().get("/accounts").status() == 200
  })
}
