// The renewal report.
import keys { KeyChecks }
import tasks
import server/scenarios { TestClient, anonymous }
import /src/main { fake_keys, with_server }
import ./helpers/clients { add_agency, add_agent, add_assistant, librarian }
import ./helpers/days { set_today, skip_to }
import ./helpers/readings { agency_report, agency_reports, figures, ints_at, report }
import ./helpers/requests {
  add_title, ask_refund, cease, check_in, credit, credit_refund, promise, send_for, subscribe,
}
import ./helpers/set_ups {
  with_2026_paid_for, with_2026_received, with_half_a_volume, with_monthly,
}

with scenarios
with Keys, KeyChecks = fake_keys()

// ## The librarians' report

test "the report shows what was paid for but never supplied, and what came of claiming it" {
  with_monthly(() => {
    omar = add_agent("omar", 1)
    _ = check_in([4, 5])
    _ = credit(omar, send_for(2), 9_000)
    _ = promise(omar, send_for(3))
    skip_to("2027-04-10")

    shown = report()
    expect ["expected", "received", "not_yet_due", "missing.size"].map(name => shown.int_at(name))
      == [12, 2, 7, 3]
    expect ["missing_value", "credited", "uncredited"].map(name => shown.json_at(name))
      == ["30000.00", "9000.00", "21000.00"]
    expect [0, 1, 2].map(at => shown.json_at("missing.{at}.missed_deadline"))
      == ["true", "false", "false"]
    expect shown.text_at("missing.1.claim_status") == "credited"
    expect shown.text_at("missing.2.claim_status") == "replacement_promised"

    _ = check_in([1, 2, 3])
    expect report().int_at("missing.size") == 0 and report().json_at("uncredited") == "0.00"
  })
}

test "the report can be narrowed to the subscriptions that are up for renewal" {
  with_monthly(() => {
    _ = subscribe("2028-01-01", "2028-12-31", add_agency("Fromager"))
    expect librarian().get("/reports/renewal").int_at("items.size") == 2
    for query in ["ends_to=2027-12-31", "agency_id=1"] {
      expect librarian().get("/reports/renewal?{query}").json_at("items") == "[{report().body}]"
    }

    later = librarian().get("/reports/renewal?ends_from=2028-01-01")
    expect later.int_at("items.size") == 1 and later.int_at("items.0.not_yet_due") == 12
  })
}

// ## An agent's report

test "an agent reads the librarians' report, before and after crediting a claim" {
  with_2026_received(except: 5, (omar, _) => {
    id = send_for(5)
    sent = agency_report(omar)
    expect figures(sent, ["expected", "received", "missing.size", "missing_value", "uncredited"])
      == "12 11 1 10000.00 10000.00"
    expect figures(sent, ["missing.0.volume", "missing.0.number", "missing.0.claim_id"])
      == "12 5 {id}"
    expect sent.text_at("missing.0.claim_status") == "sent" and sent.body == report().body

    expect credit(omar, id, 4_000).status() == 200
    credited = agency_report(omar)
    expect figures(credited, ["credited", "uncredited"]) == "4000.00 6000.00"
    expect credited.text_at("missing.0.claim_status") == "credited"
    expect credited.body == report().body
  })
}

test "an agent's report has what's short, and what has been refunded" {
  with_half_a_volume(() => {
    omar = add_agent("omar", 1)
    cease("2026-06-30")
    names: List<Str> = ["paid_for", "expected", "received", "missing", "short", "missing_value"]
    expect figures(agency_report(omar), names) == "12 6 6 [] 6 60000.00"

    expect credit_refund(omar, ask_refund().int_at("id"), 60_000).status() == 200
    expect figures(agency_report(omar), ["credited", "uncredited"]) == "60000.00 0.00"
    expect agency_report(omar).body == report().body
  })
}

test "an agent's report lists a missing issue, but not its claim until that's sent" {
  with_2026_received(except: 5, (omar, _) => {
    id = report().int_at("missing.0.claim_id")
    draft = "\"claim_id\":{id},\"claim_status\":\"draft\","
    expect report().body.contains(draft)
    expect agency_report(omar).body == report().body.replace(draft, "")
    expect agency_reports(omar).json_at("items") == "[{agency_report(omar).body}]"

    // Once the draft has lapsed, neither report has a claim.
    skip_to("2027-05-02")
    expect agency_report(omar).json_at("missing.0.missed_deadline") == "true"
    expect agency_report(omar).body == report().body
  })
}

test "an agent gets the same 404 for another agency's report as for one that doesn't exist" {
  with_2026_received(except: none, (omar, binta) => {
    (theirs, unknown) = (agency_report(binta), agency_report(binta, 9999))
    expect theirs.status() == 404 and unknown.status() == 404 and theirs.body == unknown.body
    expect agency_report(omar).int_at("received") == 12
  })
}

// ## An agent's list of reports

// Volume 12 has all come, and subscription 2 covers 2027, through Kapok.
fn with_renewal_through_kapok(scene: fn(TestClient, TestClient)) {
  with_2026_received(except: none, (omar, binta) => {
    expect subscribe("2027-01-01", "2027-12-31", agency_id: 2).int_at("id") == 2
    scene(omar, binta)
  })
}

test "each agency lists just its own reports, whatever the query says" {
  with_renewal_through_kapok((omar, binta) => {
    (baobab, kapok) = (agency_reports(omar), agency_reports(binta))
    expect ints_at(baobab, "items.*.subscription.id") == [1]
      and baobab.int_at("items.0.received") == 12
    expect ints_at(kapok, "items.*.subscription.id") == [2]
    expect figures(kapok, ["items.0.expected", "items.0.not_yet_due"]) == "12 12"
    expect agency_reports(binta, "?agency_id=1").body == kapok.body
    expect agency_report(binta, 1).status() == 404
  })
}

test "a report goes to a corrected agency at once, and the old one loses it" {
  with_renewal_through_kapok((omar, binta) => {
    expect librarian().patch("/subscriptions/2", `{"agency_id":1}`).status() == 200
    expect ints_at(agency_reports(omar), "items.*.subscription.id") == [1, 2]
    expect ints_at(agency_reports(omar, "?ends_from=2027-01-01"), "items.*.subscription.id") == [2]
    expect ints_at(agency_reports(omar, "?ends_to=2026-12-31"), "items.*.subscription.id") == [1]
    expect ints_at(agency_reports(binta), "items.*.subscription.id").is_empty()
    expect agency_report(omar, 2).status() == 200 and agency_report(binta, 2).status() == 404
  })
}

test "agents who read as an agency is corrected get only reports that are their own" {
  with_renewal_through_kapok((omar, binta) => {
    replies = tasks.map_index(3, i => match i {
      0 => agency_reports(omar)
      1 => agency_reports(binta)
      else => librarian().patch("/subscriptions/2", `{"agency_id":1}`)
    })

    expect replies.all(reply => reply.status() == 200)
    for agency_id in 1..=2 {
      page = replies[agency_id - 1]
      for at in 0..page.int_at("items.size") {
        expect page.int_at("items.{at}.subscription.agency_id") == agency_id
      }
    }
  })
}

test "only agents read the agencies' reports, and only librarians the library's" {
  with_2026_received(except: none, (omar, _) => {
    for (caller, status) in [(librarian(), 403), (add_assistant(), 403), (anonymous(), 401)] {
      expect agency_report(caller).status() == status and agency_reports(caller).status() == status
    }

    expect omar.get("/reports/renewal").status() == 403
    expect omar.get("/subscriptions/1/report").status() == 403
  })
}

test "an agent's list is refused just as the librarians' is" {
  with_monthly(() => {
    omar = add_agent("omar", 1)
    for query in ["?ends_to=soon", "?ends_from=0227-01-01", "?after=nowhere", "?limit=0"] {
      refusal = agency_reports(omar, query)
      expect refusal.status() == 400
      expect refusal.body == librarian().get("/reports/renewal{query}").body
    }
  })
}

test "a list refuses a filter that it can't read, and ignores one that it doesn't have" {
  with_2026_paid_for(() => {
    omar = add_agent("omar", 1)
    expect librarian().get("/reports/renewal?agency_id=x").status() == 400
    expect agency_reports(omar, "?agency_id=x").status() == 200
    expect librarian().get("/refunds?status=draft").status() == 400
    expect omar.get("/agency/refunds?status=draft").status() == 400

    drafts = omar.get("/agency/claims?status=draft")
    expect drafts.status() == 200 and drafts.int_at("items.size") == 0
  })
}

test "an agency's reports come 25 to a page, once each and in order" {
  with_server(() => {
    set_today("2027-01-07")
    omar = add_agent("omar", add_agency("Baobab"))
    _ = add_agency("Kapok")
    for title_id in 1..=60 {
      add_title()
      expect subscribe("2028-01-01", "2028-12-31", 2 - title_id % 2, title_id).status() == 201
    }

    first = agency_reports(omar)
    second = agency_reports(omar, "?after={first.text_at("next")}")
    expect first.int_at("items.size") == 25 and not second.contains(`"next":"`)
    expect ints_at(first, "items.*.subscription.id") + ints_at(second, "items.*.subscription.id")
      == List.filled_by(30, at => 2 * at + 1)
  })
}
