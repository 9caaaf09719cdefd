// The people who call the server.
import json
import server/scenarios { TestClient, as_user }
import /src/main { admin_token }

pub fn with_token(name: Str, token: Str) -> TestClient {
  as_user(name).with_header("authorization", "Bearer {token}")
}

pub fn librarian() -> TestClient { with_token("admin", admin_token) }

fn sign_up(name: Str, account: Str) -> TestClient {
  id = librarian().post("/accounts", account).int_at("id")
  with_token(name, librarian().post("/accounts/{id}/token", "").text_at("token"))
}

pub fn add_assistant(name: Str = "awa") -> TestClient {
  sign_up(name, json.object().put("name", name).put("role", "assistant").finish())
}

pub fn add_agency(name: Str) -> Int {
  librarian().post("/agencies", json.object().put("name", name).finish()).int_at("id")
}

pub fn add_agent(name: Str, agency_id: Int) -> TestClient {
  account = json.object().put("name", name).put("role", "agent").put("agency_id", agency_id)
  sign_up(name, account.finish())
}
