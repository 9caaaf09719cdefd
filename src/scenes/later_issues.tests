// What becomes of a sent claim that needs a later issue, when that one's check-in is taken back.
import keys { KeyChecks }
import sql
import tasks
import server/scenarios { TestClient, wait }
import /src/main { fake_keys, with_old_database }
import ./helpers/clients { add_agent, librarian }
import ./helpers/days { misread_clock, skip_to }
import ./helpers/readings {
  agency_report, balance, claim_states, claimed, figures, ints_at, is_refused, report, stored,
}
import ./helpers/requests {
  assume_delay, check_in, correct, credit, enter_pattern, monthly_from, pay_for, promise, redate,
  replace_pattern, send, send_for, subscribe, take_back, take_back_credit, volumes,
}
import ./helpers/set_ups { claim_ten_by_mistake, with_monthly, with_title }

with scenarios
with Keys, KeyChecks = fake_keys()

// ## Claims that were sent because a later issue had come

const first_ten: List<Int> = [1, 2, 3, 4, 5, 6, 7, 8, 9, 10]

test "claims are withdrawn with the check-in that caused them, and can't be answered" {
  with_monthly(window: 180, today: "2027-01-07", () => {
    omar = add_agent("omar", 1)
    take_back(claim_ten_by_mistake())
    _ = check_in([1])
    expect claimed("withdrawn") == first_ten
    expect ints_at(omar.get("/agency/claims?status=withdrawn"), "items.*.number") == first_ten

    shown = report()
    expect ["received", "not_yet_due", "missing.size"].map(name => shown.int_at(name)) == [1, 11, 0]
    expect shown.json_at("uncredited") == "0.00"
    for answer in [credit(omar, 10), promise(omar, 10)] {
      expect answer.status() == 409 and answer.text_at("code") == "not_open"
    }
  })
}

test "an issue whose claim was withdrawn gets a new draft when it falls overdue" {
  with_monthly(window: 180, today: "2027-01-07", () => {
    take_back(claim_ten_by_mistake())
    _ = check_in([1])
    skip_to("2027-03-17")
    expect claimed("draft") == []
    skip_to("2027-03-18")
    expect claimed("draft") == [2] and claimed("withdrawn") == first_ten

    drafts = librarian().get("/claims?status=draft")
    expect drafts.text_at("items.0.reason") == "overdue"
      and drafts.text_at("items.0.deadline") == "2027-07-31"
  })
}

test "an issue whose claim was withdrawn gets a new draft when a later one does come" {
  with_monthly(window: 180, today: "2027-01-07", () => {
    take_back(claim_ten_by_mistake())
    _ = check_in([1])
    skip_to("2027-03-05")
    _ = check_in([3])
    expect claimed("draft") == [2] and claimed("withdrawn") == first_ten
    expect librarian().get("/claims?status=draft").text_at("items.0.reason")
      == "later_issue_arrived"
  })
}

test "a claim outlasts the check-in that caused it while its issue is overdue" {
  with_monthly(window: 180, today: "2027-01-07", () => {
    arrival_id = claim_ten_by_mistake()
    skip_to("2027-02-20")
    take_back(arrival_id)
    expect claimed("sent") == [1] and claimed("withdrawn") == first_ten[1..]
    expect ints_at(report(), "missing.*.number") == [1]
      and report().json_at("missing_value") == "10000.00"

    assume_delay(60)
    expect claimed("withdrawn") == first_ten
    assume_delay(30)
    expect claimed("withdrawn") == first_ten and claimed("draft") == [1]
  })
}

test "a claim outlasts the check-in that caused it if another later issue is checked in" {
  with_monthly(window: 180, today: "2027-01-07", () => {
    skip_to("2027-03-05")
    _ = check_in([3])
    arrival_id = check_in([11]).int_at("id")
    for number in [1, 2, 4, 5, 6, 7, 8, 9, 10] { _ = send_for(number) }

    take_back(arrival_id)
    expect claimed("sent") == [1, 2] and claimed("withdrawn") == first_ten[3..]
  })
}

test "a claim that the agent has answered outlasts the check-in that caused it" {
  with_monthly(window: 180, today: "2027-01-07", () => {
    (omar, arrival_id) = (add_agent("omar", 1), claim_ten_by_mistake())
    expect promise(omar, 2).status() == 200 and credit(omar, 3).status() == 200
    take_back(arrival_id)
    expect claimed("replacement_promised") == [2] and claimed("credited") == [3]
    expect claimed("withdrawn") == [1, 4, 5, 6, 7, 8, 9, 10]

    shown = report()
    expect ints_at(shown, "missing.*.number") == [2, 3]
    expect ["missing_value", "credited"].map(name => shown.json_at(name))
      == ["20000.00", "10000.00"]
  })
}

test "a claim that a check-in closed isn't reopened once its cause has been taken back" {
  with_monthly(window: 180, today: "2027-01-07", () => {
    (mistake, second) = (claim_ten_by_mistake(), check_in([2]).int_at("id"))
    take_back(mistake)
    expect claimed("sent") == [1] and claimed("supplied") == [2]
    take_back(second)
    expect claimed("withdrawn") == first_ten
  })
}

test "mending a pattern or a term only restores the claims that still have a cause" {
  is_pattern = each(true, false)
  with_monthly(window: 180, today: "2027-01-07", () => {
    arrival_id = claim_ten_by_mistake()
    _ = if is_pattern {
      replace_pattern(monthly_from("2027-01-01", volume: 21))
    } else {
      correct(`{"starts_on":"2027-12-01"}`)
    }

    expect claimed("withdrawn") == first_ten
    take_back(arrival_id)
    skip_to("2027-02-20")
    _ = if is_pattern {
      replace_pattern(monthly_from("2027-01-01"))
    } else {
      correct(`{"starts_on":"2027-01-01"}`)
    }

    expect claimed("sent") == [1]
    skip_to("2027-03-18")
    expect claimed("sent") == [1] and claimed("draft") == [2]
  })
}

test "a postponement can be mended if it withdrew the claim, but not if a take-back did" {
  is_postponed_first = each(true, false)
  with_monthly(window: 180, today: "2027-01-07", () => {
    arrival_id = claim_ten_by_mistake()
    skip_to("2027-02-20")
    if is_postponed_first { _ = enter_pattern(monthly_from("2027-01-20")) }
    take_back(arrival_id)
    if not is_postponed_first { _ = enter_pattern(monthly_from("2027-01-20")) }
    expect claimed("withdrawn") == first_ten

    _ = enter_pattern(monthly_from("2027-01-01"))
    expect claimed(if is_postponed_first { "draft" } else { "sent" }) == [1]
  })
}

test "a void claim doesn't keep an older one from being restored, and can't be reopened" {
  with_monthly(() => {
    _ = send_for(1)
    _ = enter_pattern(monthly_from("2027-03-01"))
    arrival_id = check_in([2]).int_at("id")
    id = send_for(1)
    take_back(arrival_id)
    expect claim_states() == "1 withdrawn, 1 withdrawn"
    expect is_refused("update claim set status = 'sent', is_void = false where id = {id}")

    _ = enter_pattern(monthly_from("2027-01-01"))
    expect claim_states() == "1 sent, 1 withdrawn"
  })
}

test "a claim that's answered as its cause is taken back is either credited or withdrawn" {
  first = each(0, 1)
  with_monthly(() => {
    (omar, arrival_id) = (add_agent("omar", 1), check_in([3]).int_at("id"))
    id = send_for(2)
    replies = tasks.map_index(2, i => if i == first {
      credit(omar, id)
    } else {
      librarian().delete("/arrivals/{arrival_id}")
    })

    expect replies[1 - first].status() == 204
    expect (replies[first].status(), claim_states()) is (200, "1 draft, 2 credited")
      | (409, "1 draft, 2 withdrawn")
  })
}

test "an upgrade withdraws the claims that were left open without a cause" {
  // The title has had today's review. Number 1 is overdue, and number 2 isn't.
  old_rows: Sql = """
    insert into agency (name) values ('Baobab');
    insert into title (name, publisher, claim_window_days, review_at)
      values ('Acta Sahelica', 'Teranga Press', 180, '2027-03-02');
    insert into pattern values (1, '2027-01-01', '\{"first_issue_on": "2027-01-01", "volume": 12,
      "number": 1, "issues_per_volume": 12, "frequency": \{"type": "monthly"}}');
    insert into subscription (title_id, agency_id, starts_on, ends_on, price, currency)
      values (1, 1, '2027-01-01', '2027-02-28', 20000, 'XOF');
    insert into issue values (1, 12, 1, 1, '2027-01-01'), (1, 12, 2, 1, '2027-02-01');
    insert into claim (title_id, volume, number, subscription_id, published_on, deadline, reason,
        status, drafted_on, sent_on)
      select title_id, volume, number, subscription_id, published_on, published_on + 180,
        'later_issue_arrived', 'sent', '2027-01-07', '2027-01-07'
      from issue order by number
    """

  with_old_database(before: :void_is_final, old_rows, () => {
    wait(30s)
    expect claim_states() == "1 sent, 2 withdrawn" and ints_at(report(), "missing.*.number") == [1]
  })
}

// ## Overdue claims that rest on a later issue

// Claim 1 has been sent for 12/1, as overdue, and then 12/2 has been checked in as arrival 1. The
// scene is given the agent.
fn with_overdue_claim_overtaken(scene: fn(TestClient)) {
  with_title(365, monthly_from("2026-11-01"), () => {
    _ = (subscribe("2026-11-01", "2027-10-31"), pay_for(1, volumes(12, 12)))
    expect send(1).text_at("reason") == "overdue" and check_in([2]).int_at("id") == 1
    scene(add_agent("omar", 1))
  })
}

test "an overdue claim that only a check-in kept open is void once that's taken back" {
  with_overdue_claim_overtaken(omar => {
    redate("2027-03-01")
    expect claim_states() == "1 sent"
    take_back(1)
    expect claim_states() == "1 withdrawn" and credit(omar, 1).status() == 409
    expect [report(), agency_report(omar)].all(shown => shown.int_at("missing.size") == 0)

    redate("2026-11-01")
    expect claim_states() == "1 withdrawn, 1 draft"
  })
}

test "a claim whose issue is overdue on its new date outlasts the check-in, and a longer delay" {
  with_overdue_claim_overtaken(_ => {
    redate("2026-11-15")
    take_back(1)
    expect claim_states() == "1 sent" and balance() == "0.00 10000.00"
    assume_delay(90)
    expect claim_states() == "1 sent" and balance() == "0.00 10000.00"
  })
}

test "claims that only a check-in brought back go with it" {
  with_title(365, monthly_from("2026-01-01"), () => {
    _ = (subscribe("2027-01-01", "2027-12-31"), pay_for(1, volumes(12, 12)))
    for number in 2..=11 { _ = send_for(number) }

    redate("2027-01-01")
    expect claimed("sent") == []
    arrival_id = check_in([11]).int_at("id")
    redate("2027-01-05")
    take_back(arrival_id)
    _ = check_in([1])
    expect claimed("sent") == [] and claimed("draft") == []
    expect figures(report(), ["expected", "received", "not_yet_due", "missing", "uncredited"])
      == "12 1 11 [] 0.00"
  })
}

test "an answer keeps an overdue claim through the take-back, until its credit is taken back" {
  is_promise = each(true, false)
  with_overdue_claim_overtaken(omar => {
    redate("2027-03-01")
    expect (if is_promise { promise(omar, 1) } else { credit(omar, 1) }).status() == 200
    take_back(1)
    expect claim_states() == if is_promise { "1 replacement_promised" } else { "1 credited" }
    if not is_promise { expect take_back_credit(1).text_at("status") == "withdrawn" }
  })
}

test "an issue that falls overdue as days pass frees its claim of the check-in, but a fast clock doesn't" {
  is_really_overdue = each(true, false)
  with_overdue_claim_overtaken(_ => {
    redate("2026-12-20")
    if is_really_overdue { skip_to("2027-02-03") } else { misread_clock(365) }
    assume_delay(90)
    take_back(1)
    expect claimed("sent") == if is_really_overdue { [1] } else { [] }
  })
}

test "a date that only a check-in allowed doesn't count once the issue is put back" {
  with_overdue_claim_overtaken(_ => {
    for day in ["2027-03-01", "2026-11-01"] { redate(day) }

    take_back(1)
    expect claim_states() == "1 sent"
    redate("2027-03-01")
    skip_to("2027-01-08")
    expect claim_states() == "1 withdrawn"
    redate("2026-11-01")
    expect claim_states() == "1 sent"
  })
}

test "an upgrade finds the overdue claims that rest on a later issue, or did" {
  // Each title's 12/1 was claimed for 2026-11-01, and left open by a later date. Title 1's was
  // overdue on that before the delay grew. Title 4's was credited, and title 5 has 12/2.
  old_rows: Sql = """
    insert into agency (name) values ('Baobab');
    insert into title (name, publisher, claim_window_days, assumed_delay_days, review_at)
      select 'Acta', 'Teranga Press', 365, 90, '2027-03-02' from generate_series(1, 5);
    insert into pattern
      select id, day::date, jsonb_build_object('first_issue_on', day, 'volume', 12, 'number', 1,
        'issues_per_volume', 12, 'frequency', jsonb_build_object('type', 'monthly'))
      from unnest(array['2027-01-10', '2027-06-01', '2027-02-20', '2027-06-01', '2027-01-10'])
        with ordinality as start (day, id);
    insert into subscription (title_id, agency_id, starts_on, ends_on, price, currency)
      select id, 1, '2026-11-01', '2027-10-31', 120000, 'XOF' from title order by id;
    insert into arrival (title_id, received_on, checked_in_by) values (5, '2027-02-20', 1);
    insert into arrival_number values (1, 12, 2);
    insert into issue select title_id, 12, 1, title_id, first_issue_on from pattern;
    insert into issue values (5, 12, 2, 5, '2027-02-10', 1);
    insert into claim (title_id, volume, number, subscription_id, published_on, deadline, reason,
        status, drafted_on, sent_on, redated_to)
      select title_id, 12, 1, title_id, '2026-11-01', '2027-11-01', 'overdue', 'sent', '2027-01-07',
        '2027-01-07', first_issue_on
      from pattern order by title_id;
    update claim set status = 'credited', credit = 1, credited_on = sent_on where id = 4
    """

  with_old_database(before: :add_claim_fell_overdue_on, old_rows, () => {
    states: Sql = "select status from claim order by id"
    wait(30s)
    expect stored(states) == "sent, withdrawn, withdrawn, credited, sent"
    expect is_refused("update claim set credit = 2 where id = 4")

    take_back(1)
    expect take_back_credit(4).status() == 200
    expect stored(states) == "sent, withdrawn, withdrawn, withdrawn, withdrawn"
  })
}
