// Agents' answers to claims.
import keys { KeyChecks }
import tasks
import server/scenarios { TestClient }
import /src/main { fake_keys }
import ./helpers/clients { add_agency, add_agent, add_assistant, librarian }
import ./helpers/readings { balance, claim_states, ids, is_refused, report, stored, summary }
import ./helpers/requests {
  check_in, credit, monthly_from, promise, replace_pattern, send, send_for, subscribe, take_back,
  take_back_credit,
}
import ./helpers/set_ups {
  claim_ten_by_mistake, end_with_2025, with_2026_received, with_monthly, with_title,
  with_two_years_as_one,
}

with scenarios
with Keys, KeyChecks = fake_keys()

// ## Promises, credits and notes

test "an agent sees and answers only what was sent to their agency" {
  with_monthly(() => {
    (omar, rival) = (add_agent("omar", 1), add_agent("rival", add_agency("Fromager")))
    expect omar.get("/agency/claims").int_at("items.size") == 0 and credit(omar, 1).status() == 404
    id = send_for(1)
    expect omar.get("/agency/claims").text_at("items.0.title") == "Acta Sahelica"
    expect rival.get("/agency/claims").int_at("items.size") == 0
    expect promise(rival, id).status() == 404 and credit(rival, id).status() == 404
    expect credit(librarian(), id).status() == 403 and claim_states() == "1 sent"
  })
}

test "a credit stays, even if the pattern changes or the issue turns up" {
  with_monthly(() => {
    (omar, id) = (add_agent("omar", 1), send_for(1))
    expect credit(omar, id, 0).status() == 400 and promise(omar, id).status() == 200
    expect credit(omar, id).json_at("credit") == "10000.00" and credit(omar, id).status() == 409
    _ = replace_pattern(monthly_from("2027-01-01", volume: 20))
    expect check_in([1]).text_at("covers.0.outcome") == "matched"
    expect claim_states() == "1 credited" and is_refused("update claim set credit = 1")
  })
}

test "agents who answer at once can't credit an issue twice, or more than was paid" {
  with_monthly(() => {
    omar = add_agent("omar", 1)
    _ = check_in([4])
    ids = [send_for(1), send_for(2), send_for(3)]
    twice = tasks.map_index(2, _ => credit(omar, ids[0]).status())
    too_much = tasks.map_index(2, i => credit(omar, ids[i + 1], 110_000).status())
    expect twice.sorted() == [200, 409] and too_much.sorted() == [200, 409]
    expect stored("select sum(credit) from claim") == "120000.00"
  })
}

test "an answer with no note leaves the earlier one" {
  with_2026_received(except: 5, (omar, _) => {
    id = send_for(5)
    expect omar.post("/agency/claims/{id}/credit", `{"amount":10000,"note":"CN-17"}`).status()
      == 200
    expect take_back_credit(id).text_at("agent_note") == "CN-17"
    expect omar.post("/agency/claims/{id}/replacement", `{}`).text_at("agent_note") == "CN-17"
    again = omar.post("/agency/claims/{id}/credit", `{"amount":10000,"note":"CN-18"}`)
    expect again.text_at("agent_note") == "CN-18"

    _ = take_back_credit(id)
    expect credit(omar, id).text_at("agent_note") == "CN-18"
  })
}

// ## Taking back a credit

// Claim 1 has been sent for this volume's number 1. The scene is given its agent.
fn with_claim_in(volume: Int, scene: fn(TestClient)) {
  with_title(365, monthly_from("2026-11-08", volume: volume), () => {
    expect subscribe("2026-11-08", "2027-11-07").status() == 201
    expect send(1).int_at("number") == 1
    scene(add_agent("omar", 1))
  })
}

test "a librarian takes back a credit, and the agent answers again" {
  with_claim_in(12, omar => {
    promised = promise(omar, 1)
    expect omar.post("/agency/claims/1/credit", `{"amount":0.01}`).status() == 200
    for other in [omar, add_assistant()] { expect take_back_credit(1, by: other).status() == 403 }

    expect balance() == "0.01 9999.99"
    reopened = take_back_credit(1)
    expect reopened.status() == 200 and reopened.text_at("status") == "replacement_promised"
    expect reopened.body == promised.body and balance() == "0.00 10000.00"

    again = take_back_credit(1)
    expect again.status() == 409 and again.text_at("code") == "not_credited"
    expect take_back_credit(99).status() == 404
    expect credit(omar, 1).status() == 200 and balance() == "10000.00 0.00"
  })
}

test "an issue that was credited under a mistyped volume goes with its credit" {
  with_claim_in(21, omar => {
    expect credit(omar, 1).status() == 200
    _ = replace_pattern(monthly_from("2026-11-08"))
    expect report().int_at("expected") == 13
    expect take_back_credit(1).text_at("status") == "withdrawn"
    expect summary(1) == "0 of 12, lacks [12/1] worth 10000.00" and balance() == "0.00 10000.00"
  })
}

test "an issue that its credit kept through a split moves when that's taken back" {
  with_two_years_as_one(() => {
    id = send(librarian().get("/claims?status=draft").int_at("items.0.id")).int_at("id")
    expect credit(add_agent("omar", 1), id).status() == 200
    end_with_2025()
    _ = subscribe("2026-01-01", "2026-12-31")
    expect report().int_at("expected") == 13 and report().json_at("credited") == "10000.00"
    expect summary(2) == "11 of 11, lacks [] worth 0.00"

    expect take_back_credit(id).text_at("status") == "withdrawn"
    expect summary(1) == "12 of 12, lacks [] worth 0.00" and balance() == "0.00 0.00"
    expect summary(2) == "11 of 12, lacks [2/5] worth 10000.00"
    expect stored("select volume, number, subscription_id from claim where status = 'draft'")
      == "2 5 2"
  })
}

test "a claim whose credit is taken back is sent, supplied or void, as the usual rules say" {
  status = each("sent", "supplied", "withdrawn")
  with_monthly(window: 180, today: "2027-01-07", () => {
    arrival_id = claim_ten_by_mistake()
    expect credit(add_agent("omar", 1), 2).status() == 200
    if status == "supplied" { _ = check_in([2]) }
    if status == "withdrawn" { take_back(arrival_id) }
    expect take_back_credit(2).text_at("status") == status
    expect ids("select id from claim where id = 2 and is_void").is_empty()
      == (status != "withdrawn")
  })
}

test "a credit that two librarians take back as the agent credits again is taken back once" {
  with_claim_in(12, omar => {
    expect credit(omar, 1, 1).status() == 200
    replies = tasks.map_index(3, i => if i == 1 { credit(omar, 1) } else { take_back_credit(1) })
    expect replies.all(reply => reply.status() is 200 | 409)

    // Each take-back that succeeded removed a credit of its own.
    (taken_back, given) = ([0, 2].count(i => replies[i].status() == 200), replies[1].status())
    expect (taken_back, given, stored("select status, credit from claim")) is (1, 409, "sent null")
      | (1, 200, "credited 10000.00")
      | (2, 200, "sent null")
  })
}
