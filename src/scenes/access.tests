// Who may call each route, and what an agent can't find out.
import json
import keys { KeyChecks }
import server/access_test { Customer }
import server/scenarios { TestClient, served_routes }
import server/two_worlds
import /src/main { fake_keys, with_server }
import ./helpers/clients { add_agency, add_agent, add_assistant, librarian }
import ./helpers/readings { ints_at }
import ./helpers/requests {
  acta, ask_refund, check_in, correct, credit, credit_refund, monthly_from, pay_for, promise, send,
  send_for, subscribe, take_back, take_back_refund, volumes,
}
import ./helpers/set_ups { with_monthly }

with scenarios
with Keys, KeyChecks = fake_keys()

test "an assistant can check in, and can't do a librarian's work or an agent's" {
  with_monthly(() => {
    awa = add_assistant()
    allowed = [
      "GET /healthz",
      "GET /titles",
      "GET /titles/:id",
      "GET /titles/:id/patterns",
      "GET /titles/:id/issues",
      "GET /titles/:id/arrivals",
      "POST /titles/:id/arrivals",
      "DELETE /arrivals/:id",
    ]

    expect served_routes().size > allowed.size
    for (method, path) in served_routes() {
      status = awa.call(method, path.replace(":id", "1"), "").status()
      expect (status != 403) == allowed.has("{method} {path}")
    }
  })
}

fn set_up_agency(name: Str) -> Customer {
  agency_id = add_agency(name)
  (agent, assistant) = (add_agent(name, agency_id), add_assistant("assistant of {name}"))
  id = librarian().post("/titles", acta.replace("Acta Sahelica", name)).int_at("id")

  // Staff rightly see every agency's titles, so each set-up searches for an ISSN of its own.
  issn = if agency_id == 1 { "0028-0836" } else { "2434-561X" }
  _ = librarian().patch("/titles/{id}", json.object().put("issn", issn).finish())
  _ = librarian().post("/titles", acta.replace(`"Acta Sahelica"`, `"Science","issn":"0036-8075"`))
  _ = librarian().post("/accounts", `{"name":"deputy","role":"librarian"}`)
  _ = assistant.get("/titles?issn={issn}")

  _ = librarian().post("/titles/{id}/patterns", monthly_from("2027-01-01"))
  _ = subscribe("2027-01-01", "2027-12-31", agency_id, title_id: id)
  _ = assistant.post("/titles/{id}/arrivals", `{"covers":[{"volume":12,"number":9}]}`)
  drafts = librarian().get("/claims?status=draft&title_id={id}")
  sent = List.filled_by(6, at => send(drafts.int_at("items.{at}.id")).int_at("id"))
  _ = promise(agent, sent[0])
  _ = credit(agent, sent[1])
  _ = agent.get("/agency/claims?after={agent.get("/agency/claims?limit=1").text_at("next")}")

  // The first refund is credited, and the second is open.
  subscription_id = drafts.int_at("items.0.subscription_id")
  _ = pay_for(subscription_id, volumes(12, 12, 24))
  _ = librarian().patch("/subscriptions/{subscription_id}", `{"reference":"B-12"}`)
  _ = credit_refund(agent, ask_refund(subscription_id).int_at("id"))
  _ = (ask_refund(subscription_id), librarian().get("/refunds?status=sent&title_id={id}"))
  _ = agent.get("/agency/refunds?after={agent.get("/agency/refunds?limit=1").text_at("next")}")

  Customer {
    people: [agent],
    staff: [librarian(), assistant],
    staff_only: [
      "/accounts/*", "/agencies/*", "/arrivals/*", "/claims/*", "/refunds/*", "/reports/*",
      "/subscriptions/*", "/titles/*",
    ],
  }
}

// This finds each route by itself, and fails if an agent can see or change what isn't their
// agency's.
test "each route keeps agencies apart" {
  set_time_limit(5m)
  access_test.run(with_server, set_up_agency)
}

// two_worlds needs a set-up that takes nothing but the scene.
fn with_usual_monthly(scene: fn()) { with_monthly(scene) }

// Claims 1 and 2 are drafts for agency 1, and claims 3 and 4 for agency 2. Numbers 1 and 3 are
// sent. Returns the two agencies' agents.
fn share_a_title() -> (TestClient, TestClient) {
  expect correct(`{"ends_on":"2027-02-28"}`).status() == 200
  rival = add_agent("rival", add_agency("Fromager"))
  expect subscribe("2027-03-01", "2027-12-31", agency_id: 2).status() == 201
  _ = check_in([5])
  expect send_for(1) == 1 and send_for(3) == 3
  (add_agent("omar", 1), rival)
}

test "an agent can't tell that a claim was sent to another agency, or how it was answered" {
  set_time_limit(5m)
  is_answer = each(false, true)
  two_worlds.run(with_usual_monthly, worlds => {
    (omar, rival) = share_a_title()
    _ = worlds.secretly(owner: omar, outsiders: [rival], () => {
      if is_answer { credit(omar, 1, 120_000) } else { send(2) }
    })

    for id in 1..=2 {
      _ = (promise(rival, id), credit(rival, id), ask_refund(id, by: rival))
    }

    worlds.also_get(["/agency/claims?limit=1", "/agency/claims?status=credited&title_id=1"])
  })
}

test "an agent can't tell a draft for their own agency from one that was withdrawn" {
  set_time_limit(5m)
  two_worlds.run(with_usual_monthly, worlds => {
    (omar, _) = share_a_title()

    // The check-in withdraws claim 2. It's taken back, since the report rightly shows what has
    // come.
    _ = worlds.secretly(owner: librarian(), outsiders: [omar], () => {
      take_back(check_in([2]).int_at("id"))
      withdrawn = librarian().get("/claims?status=withdrawn")
      expect ints_at(withdrawn, "items.*.id") == [2]
      withdrawn
    })

    _ = (promise(omar, 2), credit(omar, 2), omar.delete("/subscriptions/1"), ask_refund(by: omar))
    worlds.also_get(["/agency/claims?status=draft", "/agency/claims?status=withdrawn"])
  })
}

test "an agent can't tell that another agency was asked for a refund, or credited it" {
  set_time_limit(5m)
  is_answer = each(false, true)
  two_worlds.run(with_usual_monthly, worlds => {
    (omar, rival) = share_a_title()
    expect pay_for(1, volumes(11, 11)).status() == 200
    if is_answer { expect ask_refund().status() == 201 }
    _ = worlds.secretly(owner: omar, outsiders: [rival], () => {
      if is_answer { credit_refund(omar, 1, 120_000) } else { ask_refund() }
    })

    _ = (credit_refund(rival, 1), take_back_refund(1, by: rival), ask_refund(by: rival))
    _ = (promise(rival, 1), credit(rival, 1))
    worlds.also_get(["/agency/refunds?limit=1", "/agency/refunds?status=credited&title_id=1"])
  })
}

test "an agent can't tell what another agency's subscription to the same title costs" {
  set_time_limit(5m)
  two_worlds.run(with_usual_monthly, worlds => {
    (omar, rival) = share_a_title()
    _ = worlds.secretly(owner: omar, outsiders: [rival], () => {
      correct(`{"price":60000,"reference":"B-12"}`)
    })

    worlds.also_get(["/agency/reports/renewal?agency_id=1", "/agency/reports/renewal?limit=1"])
  })
}
