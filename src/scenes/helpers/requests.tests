// What those people ask the server to do. Unless a helper is told otherwise, it's about title 1,
// subscription 1 and volume 12.
import json
import server/scenarios { Reply, TestClient }
import ./clients { librarian }
import ./readings { stored }

// ## Titles

pub const acta: Str = `{"name":"Acta Sahelica","publisher":"Teranga Press","claim_window_days":90}`

pub fn add_title(window: Int = 90) {
  expect librarian().post("/titles", acta.replace("90", "{window}")).status() == 201
}

pub fn assume_delay(days: Int) {
  changes = json.object().put("assumed_delay_days", days).finish()
  expect librarian().patch("/titles/1", changes).status() == 200
}

pub fn cease(day: Str?) {
  changes = day.map(last => json.object().put("ceased_on", last).finish()) else `{"ceased_on":null}`
  reply = librarian().patch("/titles/1", changes)
  expect reply.status() == 200 and reply.contains("ceased_on") == (day is not none)
}

// ## Patterns

pub fn monthly_from(first_issue_on: Str, number: Int = 1, volume: Int = 12) -> Text {
  json.object()
    .put("first_issue_on", first_issue_on)
    .put("volume", volume)
    .put("number", number)
    .put("issues_per_volume", 12)
    .object("frequency", json.object().put("type", "monthly"))
    .finish()
}

pub fn with_replace(pattern: Str, replace: Bool = true) -> Text {
  "{pattern.trim_suffix("}")},\"replace\":{replace}}"
}

pub fn enter_pattern(pattern: Str) -> Reply { librarian().post("/titles/1/patterns", pattern) }

// Enters it even if it replaces patterns that begin with other issues.
pub fn replace_pattern(pattern: Str) -> Reply { enter_pattern(with_replace(pattern)) }

// Corrects the date of 12/1, and so of the issues that follow it.
pub fn redate(first_issue_on: Str) {
  expect enter_pattern(monthly_from(first_issue_on)).status() == 201
}

// ## Subscriptions

pub fn subscribe(starts_on: Str, ends_on: Str, agency_id: Int = 1, title_id: Int = 1) -> Reply {
  order = json.object()
    .put("agency_id", agency_id)
    .put("starts_on", starts_on)
    .put("ends_on", ends_on)
    .put("price", 120_000)
    .put("currency", "XOF")

  librarian().post("/titles/{title_id}/subscriptions", order.finish())
}

pub fn correct(changes: Str) -> Reply { librarian().patch("/subscriptions/1", changes) }

pub fn volumes(first: Int, last: Int, issues: Int = 12) -> Text {
  json.object().put("first_volume", first).put("last_volume", last).put("issues", issues).finish()
}

pub fn pay_for(id: Int, pays_for: Str) -> Reply {
  librarian().patch("/subscriptions/{id}", "\{\"pays_for\":{pays_for}}")
}

// ## Arrivals

pub fn check_in(
  numbers: [Int],
  received_on: Str? = none,
  volume: Int = 12,
  by: TestClient = librarian(),
) -> Reply {
  covers = numbers.map(number => json.object().put("volume", volume).put("number", number).finish())
  date = received_on.map(day => ",\"received_on\":\"{day}\"") else ""
  by.post("/titles/1/arrivals", "\{\"covers\":[{covers.join(",")}]{date}}")
}

// Checks in an issue that's expected, and hasn't come yet.
pub fn receive(number: Int, received_on: Str, volume: Int = 12) {
  expect check_in([number], received_on, volume).text_at("covers.0.outcome") == "matched"
}

// Receives each of a monthly's numbers on the 20th of its own month.
pub fn receive_months(
  first: Int,
  last: Int,
  except: Int? = none,
  year: Int = 2026,
  volume: Int = 12,
) {
  for number in first..=last {
    if except != number { receive(number, "{year}-{number.zero_pad(2)}-20", volume) }
  }
}

pub fn take_back(arrival_id: Int) {
  expect librarian().delete("/arrivals/{arrival_id}").status() == 204
}

// ## Claims

pub fn send(claim_id: Int) -> Reply { librarian().post("/claims/{claim_id}/send", "") }

// Sends the draft for this number, and returns its id.
pub fn send_for(number: Int) -> Int {
  found =
    stored("select id from claim where status = 'draft' and volume = 12 and number = {number}")
  send(found.to_int() else panic("there's one draft")).int_at("id")
}

pub fn promise(agent: TestClient, id: Int) -> Reply {
  agent.post("/agency/claims/{id}/replacement", `{"note":"By courier"}`)
}

pub fn credit(agent: TestClient, id: Int, amount: Int = 10_000) -> Reply {
  agent.post("/agency/claims/{id}/credit", json.object().put("amount", amount).finish())
}

pub fn take_back_credit(id: Int, by: TestClient = librarian()) -> Reply {
  by.delete("/claims/{id}/credit")
}

// ## Refunds

pub fn ask_refund(id: Int = 1, by: TestClient = librarian()) -> Reply {
  by.post("/subscriptions/{id}/refunds", "")
}

pub fn credit_refund(agent: TestClient, id: Int, amount: Int = 10_000) -> Reply {
  agent.post("/agency/refunds/{id}/credit", json.object().put("amount", amount).finish())
}

pub fn take_back_refund(id: Int, by: TestClient = librarian()) -> Reply {
  by.delete("/refunds/{id}/credit")
}
