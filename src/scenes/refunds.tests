// Refunds for the issues that a subscription is short of.
import json
import keys { KeyChecks }
import tasks
import server/scenarios { TestClient }
import /src/main { fake_keys, with_server }
import ./helpers/clients { add_agency, add_agent, add_assistant, librarian }
import ./helpers/days { set_today, skip_to }
import ./helpers/readings {
  balance, claimed, conflict, figures, ints_at, refund_states, report, stored, summary,
}
import ./helpers/requests {
  add_title, ask_refund, cease, correct, credit, credit_refund, enter_pattern, monthly_from,
  pay_for, receive, send_for, subscribe, take_back_refund, volumes,
}
import ./helpers/set_ups {
  turn_quarterly, with_half_a_volume, with_two_titles, with_volume_paid_for,
}

with scenarios
with Keys, KeyChecks = fake_keys()

// ## Asking for a refund

// Volume 12's eight issues have all come, so four are short. The scene is given agency 1's agent.
fn with_four_short(scene: fn(TestClient)) {
  with_half_a_volume(() => {
    turn_quarterly()
    receive(8, "2026-12-20")
    scene(add_agent("omar", 1))
  })
}

test "a librarian asks once for the money of the issues that are short" {
  with_four_short(_ => {
    expect ask_refund(by: add_assistant()).status() == 403 and ask_refund(99).status() == 404
    asked = ask_refund()
    expect asked.status() == 201
      and asked.body
        == `{"id":1,"status":"sent","title_id":1,"title":"Acta Sahelica","subscription_id":1,`
          + `"reference":"B-12","sent_on":"2027-01-07","short":4,"asked":40000.00,"currency":"XOF"}`
    expect conflict(ask_refund()) == "refund_open"

    // It stays as it was sent if more falls due, and has no deadline.
    expect pay_for(1, `{"issues":16}`).status() == 200
    skip_to("2029-01-07")
    expect librarian().get("/refunds").json_at("items") == "[{asked.body}]"

    expect pay_for(1, "null").status() == 200 and refund_states() == "withdrawn 40000.00"
    expect conflict(ask_refund()) == "nothing_to_refund"
  })
}

test "a title that ceases is short of all that isn't kept, until that's cleared" {
  with_half_a_volume(() => {
    expect credit(add_agent("omar", 1), send_for(7)).status() == 200
    _ = send_for(8)
    cease("2026-06-30")
    expect stored("select number, status from claim where number > 6 order by 1")
      == "7 credited, 8 withdrawn, 9 withdrawn, 10 withdrawn, 11 withdrawn, 12 withdrawn"
    expect summary(1) == "6 of 7, lacks [12/7] worth 60000.00" and report().int_at("short") == 5
    expect balance() == "10000.00 50000.00" and ask_refund().json_at("asked") == "50000.00"

    cease(none)
    expect refund_states() == "withdrawn 50000.00" and claimed("sent") == [8]
    expect report().int_at("short") == 0
  })
}

test "a refund is withdrawn for good once less is due, and can be asked again" {
  with_four_short(omar => {
    expect ask_refund().json_at("asked") == "40000.00"
    for price in [90_000, 120_000] {
      expect correct(json.object().put("price", price).finish()).status() == 200
      expect refund_states() == "withdrawn 40000.00"
    }

    expect conflict(credit_refund(omar, 1)) == "not_open"
    expect conflict(correct(`{"currency":"EUR"}`)) == "in_use"
    expect ask_refund().json_at("asked") == "40000.00"
  })
}

test "a title with no pattern is only short by volume, and only until the pattern is entered" {
  with_server(() => {
    set_today("2027-01-07")
    _ = add_agency("Baobab")
    add_title(window: 365)
    expect subscribe("2026-01-01", "2026-12-31").status() == 201
    expect figures(report(), ["expected", "short", "missing_value"]) == "0 0 120000.00"
    expect conflict(ask_refund()) == "nothing_to_refund"

    expect pay_for(1, volumes(12, 12)).status() == 200 and report().int_at("short") == 12
    expect ask_refund().json_at("asked") == "120000.00"

    expect enter_pattern(monthly_from("2026-01-01")).status() == 201
    expect refund_states() == "withdrawn 120000.00"
    expect figures(report(), ["short", "missing_value"]) == "0 110000.00"
  })
}

test "any refund fixes its subscription's agency and currency, and prevents its removal" {
  with_volume_paid_for(() => {
    _ = add_agency("Fromager")
    cease("2025-12-31")
    expect ask_refund().json_at("asked") == "120000.00"
    if each(true, false) { cease(none) }
    expect conflict(correct(`{"agency_id":2}`)) == "in_use"
    expect conflict(correct(`{"currency":"EUR"}`)) == "in_use"
    expect conflict(librarian().delete("/subscriptions/1")) == "in_use"
  })
}

test "refunds are listed oldest first, by status and by title" {
  with_two_titles(agents => {
    for id in [3, 1, 4] {
      expect pay_for(id, volumes(id, id)).status() == 200 and ask_refund(id).status() == 201
    }

    expect pay_for(3, "null").status() == 200
    for (query, listed) in [("status=sent", [2, 3]), ("title_id=2", [1, 3]), ("limit=2", [1, 2])] {
      expect ints_at(librarian().get("/refunds?{query}"), "items.*.id") == listed
    }

    next = librarian().get("/refunds?limit=2").text_at("next")
    expect ints_at(librarian().get("/refunds?after={next}"), "items.*.id") == [3]
    for (query, listed) in [("", [2, 3]), ("title_id=2", [3]), ("status=withdrawn", [])] {
      expect ints_at(agents[0].get("/agency/refunds?{query}"), "items.*.id") == listed
    }
  })
}

test "librarians who ask at once, as the price is cut, leave no refund that asks too much" {
  first = each(0..3)
  with_four_short(_ => {
    replies =
      tasks.map_index(3, i => if i == first { correct(`{"price":90000}`) } else { ask_refund() })
    expect replies[first].status() == 200
    expect (replies.count(reply => reply.contains("refund_open")), refund_states()) is (
      1,
      "sent 30000.00",
    )
      | (1, "withdrawn 40000.00")
      | (0, "withdrawn 40000.00, sent 30000.00")
  })
}

// ## Credits on refunds

test "an agent credits a refund in parts, and a librarian takes one back" {
  with_four_short(omar => {
    rival = add_agent("rival", add_agency("Fromager"))
    expect omar.get("/agency/refunds").int_at("items.size") == 0
    asked = ask_refund()
    expect omar.get("/agency/refunds").json_at("items") == "[{asked.body}]"
    expect rival.get("/agency/refunds").int_at("items.size") == 0
    expect credit_refund(rival, 1).status() == 404 and credit_refund(librarian(), 1).status() == 403
    expect credit_refund(omar, 1, 0).status() == 400
    expect conflict(take_back_refund(1)) == "not_credited"

    credited = omar.post("/agency/refunds/1/credit", `{"amount":30000,"note":"In part"}`)
    expect ["status", "credited_on", "agent_note"].map(name => credited.text_at(name))
      == ["credited", "2027-01-07", "In part"]
    expect credited.json_at("credit") == "30000.00" and balance() == "30000.00 10000.00"
    expect conflict(credit_refund(omar, 1)) == "not_open"

    expect ask_refund().json_at("asked") == "10000.00"
    expect credit_refund(omar, 2, 90_001).status() == 409 and credit_refund(omar, 2).status() == 200
    expect conflict(ask_refund()) == "nothing_to_refund"

    for other in [omar, add_assistant()] { expect take_back_refund(1, by: other).status() == 403 }

    withdrawn = take_back_refund(1)
    expect withdrawn.status() == 200 and withdrawn.text_at("status") == "withdrawn"
    expect not withdrawn.contains("credit") and withdrawn.text_at("agent_note") == "In part"
    expect balance() == "10000.00 30000.00" and ask_refund().json_at("asked") == "30000.00"
    expect conflict(take_back_refund(1)) == "not_credited" and take_back_refund(99).status() == 404
  })
}

test "a refund's credit may exceed what was asked, and stays if the issues appear" {
  with_half_a_volume(() => {
    omar = add_agent("omar", 1)
    cease("2026-06-30")
    expect ask_refund().json_at("asked") == "60000.00"
    expect credit_refund(omar, 1, 70_000).status() == 200
    expect conflict(ask_refund()) == "nothing_to_refund"
    cease(none)
    expect refund_states() == "credited 60000.00" and balance() == "70000.00 0.00"

    // It counts toward the price, along with claims' credits.
    id = send_for(7)
    expect credit(omar, id, 50_001).status() == 409 and credit(omar, id, 50_000).status() == 200
    expect correct(`{"price":119999.99}`).status() == 409
  })
}

test "a claim and a refund that are credited at once can't come to more than the price" {
  with_half_a_volume(() => {
    (omar, id) = (add_agent("omar", 1), send_for(7))
    cease("2026-07-31")
    expect ask_refund().status() == 201
    replies = tasks.map_index(3, i => {
      if i == 1 { credit(omar, id, 70_000) } else { credit_refund(omar, 1, 70_000) }
    })

    expect replies.map(reply => reply.status()).sorted() == [200, 409, 409]
    expect balance() == "70000.00 0.00"
  })
}

test "a refund that's credited as its issues appear is either credited or withdrawn" {
  first = each(0, 1)
  with_half_a_volume(() => {
    omar = add_agent("omar", 1)
    cease("2026-06-30")
    expect ask_refund().status() == 201
    replies = tasks.map_index(2, i => if i == first {
      credit_refund(omar, 1)
    } else {
      librarian().patch("/titles/1", `{"ceased_on":null}`)
    })

    expect replies[1 - first].status() == 200
    expect (replies[first].status(), refund_states()) is (200, "credited 60000.00")
      | (409, "withdrawn 60000.00")
  })
}
