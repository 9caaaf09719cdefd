// Matching arrivals to issues.
import keys { KeyChecks }
import tasks
import server/scenarios
import /src/main { fake_keys, with_server }
import ./helpers/clients { add_agent, add_assistant, librarian }
import ./helpers/days { days_from_now }
import ./helpers/readings {
  checked_in, claim_states, claimed, conflict, figures, ints_at, issue_list, report, stored,
}
import ./helpers/requests {
  check_in, correct, enter_pattern, monthly_from, promise, send_for, subscribe, take_back,
}
import ./helpers/set_ups { with_2026_paid_for, with_monthly, with_title }

with scenarios
with Keys, KeyChecks = fake_keys()

// ## Checking in

test "a combined issue satisfies its own numbers, and the rest of it is reported" {
  with_monthly(() => {
    awa = add_assistant()
    expect check_in([2], by: awa).text_at("received_on") == "2027-03-01"
    combined = check_in([4, 2, 4, 13], by: awa)
    expect [0, 1, 2].map(at => combined.text_at("covers.{at}.outcome"))
      == ["duplicate", "matched", "unexpected"]
    expect checked_in() == "2, 4"

    expect check_in([1], "2027-03-02").status() == 400 and check_in([]).status() == 400
    expect awa.post("/titles/1/arrivals", `{"covers":[],"note":"Index"}`).status() == 201
    expect awa.get("/titles/1/arrivals").int_at("items.size") == 3 and checked_in() == "2, 4"
  })
}

test "a combined issue can span two volumes whose numbers run on" {
  fortnightly = `{"first_issue_on":"2026-11-05","volume":40,"number":158,"issues_per_volume":4,`
    + `"runs_on_from_place":2,"frequency":{"type":"weekly","every_weeks":2}}`
  with_title(365, fortnightly, () => {
    _ = (subscribe("2026-11-01", "2026-12-31"), correct(`{"price":100000}`))
    expect stored("select volume, number from issue order by 1, 2")
      == "40 158, 40 159, 40 160, 41 161, 41 162"

    covers = `[{"volume":40,"number":160},{"volume":41,"number":161},{"volume":41,"number":1}]`
    arrival = librarian().post("/titles/1/arrivals", "\{\"covers\":{covers}}")
    expect ints_at(arrival, "covers.*.number") == [160, 1, 161]
    expect [0, 1, 2].map(at => arrival.text_at("covers.{at}.outcome"))
      == ["matched", "unexpected", "matched"]
    expect stored("select number, reason, deadline from claim where status = 'draft' order by 1")
      == "158 later_issue_arrived 2027-11-05, 159 later_issue_arrived 2027-11-19"
    expect figures(report(), ["received", "not_yet_due", "missing_value"]) == "2 1 40000.00"
  })
}

test "an issue that came before its renewal was entered is matched then" {
  with_monthly(() => {
    expect check_in([1], volume: 13).text_at("covers.0.outcome") == "unexpected"
    _ = subscribe("2028-01-01", "2028-12-31")
    expect librarian().get("/titles/1/arrivals").text_at("items.0.covers.0.outcome") == "matched"
  })
}

test "a check-in's date is refused before its title is looked for" {
  with_server(() => {
    expect check_in([1]).status() == 404 and check_in([1], days_from_now(1)).status() == 400
  })
}

test "two copies that are checked in at once, during a pattern change, match once" {
  with_monthly(() => {
    replies = tasks.map_index(3, i => if i == 2 {
      enter_pattern(monthly_from("2027-01-15"))
    } else {
      check_in([1])
    })

    expect replies.all(reply => reply.status() == 201)
    expect replies.count(reply => reply.contains("matched")) == 1 and checked_in() == "1"
  })
}

// ## Retries

test "a retry doesn't check in twice, even if a reply is lost" {
  set_time_limit(5m)
  with_monthly(() => {
    awa = add_assistant().with_header("idempotency-key", "k")
    _ = simulate(only: [:lost_reply], () => check_in([1], by: awa))
    expect check_in([1], by: awa).text_at("covers.0.outcome") == "matched"
    expect stored("select count(*) from arrival") == "1"
  })
}

test "a repeated key gets the first reply, and can't be used for another check-in" {
  with_2026_paid_for(() => {
    awa = add_assistant().with_header("idempotency-key", "k")
    (first, again) = (check_in([1], by: awa), check_in([1], by: awa))
    expect first.status() == 201 and again.status() == 201 and again.body == first.body
    expect conflict(check_in([2], by: awa)) == "key_reused"
    expect librarian().get("/titles/1/arrivals").int_at("items.size") == 1
  })
}

// ## Taking back a check-in

test "taking back a check-in undoes its matches, its drafts and the claims that it closed" {
  with_monthly(() => {
    (awa, moussa) = (add_assistant("awa"), add_assistant("moussa"))
    _ = promise(add_agent("omar", 1), send_for(1))
    id = check_in([1, 3], by: awa).int_at("id")
    expect claim_states() == "1 supplied, 2 draft"
    expect moussa.delete("/arrivals/{id}").status() == 403
    expect awa.delete("/arrivals/{id}").status() == 204
      and awa.delete("/arrivals/{id}").status() == 404
    expect claim_states() == "1 replacement_promised, 2 withdrawn" and checked_in() == ""
  })
}

test "an issue whose check-in is taken back goes to its second copy" {
  with_monthly(() => {
    awa = add_assistant()
    (first, second) = (check_in([1, 2], by: awa).int_at("id"), check_in([2]).int_at("id"))
    expect librarian().delete("/arrivals/{first}").status() == 204
    expect checked_in() == "2" and issue_list().int_at("items.1.arrival_id") == second
  })
}

test "an issue that goes to its second copy stays as it was checked in, whatever has changed" {
  change = each(0..3)
  with_monthly(() => {
    first = check_in([3]).int_at("id")
    _ = (check_in([3]), send_for(2))
    reply = match change {
      0 => enter_pattern(monthly_from("2027-03-01", volume: 13))
      1 => enter_pattern(monthly_from("2027-03-20", 3))
      else => correct(`{"ends_on":"2027-02-28"}`)
    }

    expect reply.status() is 200 | 201
    take_back(first)
    expect stored("select number, published_on, subscription_id from issue where arrival_id = 2")
      == "3 2027-03-01 1"
    expect report().int_at("received") == 1 and claimed("sent") == [2]
  })
}
