// Subscriptions that pay for volumes.
import keys { KeyChecks }
import random
import sql
import tasks
import server/scenarios
import /src/main { fake_keys }
import ./helpers/clients { add_agency, add_agent, librarian }
import ./helpers/days { skip_to }
import ./helpers/random_steps { pick }
import ./helpers/readings {
  agency_report, claim_states, claimed, conflict, figures, is_refused, report, stored, summary,
}
import ./helpers/requests {
  ask_refund, assume_delay, cease, check_in, correct, credit, enter_pattern, monthly_from, pay_for,
  receive, receive_months, send_for, subscribe, take_back, volumes,
}
import ./helpers/set_ups { turn_quarterly, with_half_a_volume, with_monthly, with_volume_paid_for }

with scenarios
with Keys, KeyChecks = fake_keys()

// ## Which subscription has an issue

fn fall_behind() {
  expect enter_pattern(monthly_from("2026-12-01", 7)).status() == 201
  receive(7, "2026-12-20")
}

// How many issues a subscription has, and its first and its last.
fn span(id: Int) -> Text {
  listed = librarian().get("/titles/1/issues?subscription_id={id}")
  count = listed.int_at("items.size")
  ends = [0, count - 1].map(at => {
    numbering = "{listed.int_at("items.{at}.volume")}/{listed.int_at("items.{at}.number")}"
    "{numbering} on {listed.text_at("items.{at}.published_on")}"
  })

  "{count}, {ends.join(" to ")}"
}

test "a volume that falls behind is still owed by the subscription that paid for it" {
  with_half_a_volume(() => {
    fall_behind()
    expect summary(1) == "7 of 12, lacks [] worth 0.00" and report().int_at("not_yet_due") == 5
    expect report().int_at("short") == 0
    expect span(1) == "12, 12/1 on 2026-01-01 to 12/12 on 2027-05-01"
    skip_to("2027-02-04")
    expect stored("select number, subscription_id from claim where status = 'draft'") == "8 1"

    expect subscribe("2027-01-01", "2027-12-31").status() == 201
    expect span(2) == "7, 13/1 on 2027-06-01 to 13/7 on 2027-12-01"
    refusal = pay_for(2, volumes(12, 13))
    expect refusal.status() == 409 and refusal.text_at("code") == "volumes_overlap"
    expect pay_for(2, volumes(13, 13)).status() == 200
    expect span(2) == "12, 13/1 on 2027-06-01 to 13/12 on 2028-05-01"

    // Terms still can't overlap, and still narrow the report.
    expect correct(`{"ends_on":"2027-01-01"}`).text_at("code") == "terms_overlap"
    expect librarian().get("/reports/renewal?ends_to=2026-12-31").int_at("items.size") == 1
  })
}

test "a checked-in issue moves to the subscription that pays for its volume, and back" {
  with_half_a_volume(() => {
    expect not pay_for(1, "null").contains("pays_for")
    fall_behind()
    expect subscribe("2027-01-01", "2027-12-31").status() == 201
    expect check_in([8]).text_at("covers.0.outcome") == "matched"
    eighth: Sql = "select published_on, arrival_id from issue where volume = 12 and number = 8"
    before = stored(eighth)
    by_date = ["7 of 7, lacks [] worth 0.00", "1 of 12, lacks [] worth 0.00"]
    expect [summary(1), summary(2)] == by_date

    expect pay_for(1, volumes(12, 12)).status() == 200 and stored(eighth) == before
    expect [summary(1), summary(2)]
      == ["8 of 12, lacks [] worth 0.00", "0 of 7, lacks [] worth 0.00"]
    expect is_refused("update issue set subscription_id = 2 where volume = 12 and number = 8")

    expect pay_for(1, "null").status() == 200 and stored(eighth) == before
    expect [summary(1), summary(2)] == by_date
  })
}

test "a claim follows its issue's volume, and a credited or unpaid issue stays where it is" {
  with_monthly(() => {
    _ = check_in([3])
    expect credit(add_agent("omar", 1), send_for(1)).status() == 200 and send_for(2) == 2
    _ = subscribe("2028-01-01", "2028-12-31", add_agency("Fromager"))
    placed: Sql =
      "select subscription_id from issue where volume = 12 and number <= 3 order by number"
    expect pay_for(2, volumes(12, 12)).status() == 200
    expect stored(placed) == "1, 2, 2" and claim_states() == "1 credited, 2 withdrawn, 2 draft"

    expect pay_for(1, volumes(11, 11)).status() == 200 and pay_for(2, "null").status() == 200
    expect stored(placed) == "1, 2"
    expect is_refused("update issue set subscription_id = 1 where volume = 12 and number = 3")

    expect pay_for(1, volumes(12, 12)).status() == 200
    expect stored(placed) == "1, 1, 1" and claim_states() == "1 credited, 2 sent, 2 withdrawn"
  })
}

test "volumes are followed to the end of 2199, and refused if they can't be right" {
  with_volume_paid_for(() => {
    for refused in [
      volumes(13, 12),
      volumes(-1, 12),
      volumes(12, 12, 0),
      volumes(12, 12, 20_001),
      `{"first_volume":13}`,
      `{"issues":null}`,
    ] {
      expect pay_for(1, refused).status() == 400
    }

    expect pay_for(1, `{"issues":1}`).json_at("pays_for") == volumes(12, 12, 1)
    expect pay_for(1, volumes(185, Int.max_value(), 20_000)).status() == 200
    expect span(1) == "12, 185/1 on 2199-01-01 to 185/12 on 2199-12-01"

    _ = subscribe("2027-01-01", "2027-12-31")
    expect pay_for(2, `{"issues":12}`).status() == 400
    expect is_refused("update subscription set pays_for = {volumes(1, 185)}::jsonb where id = 2")
    expect not is_refused(
      "update subscription set pays_for = {volumes(1, 184)}::jsonb where id = 2"
    )
  })
}

test "two subscriptions that ask for one volume at once can't both have it" {
  with_monthly(() => {
    _ = subscribe("2028-01-01", "2028-12-31")
    replies = tasks.map_index(2, i => pay_for(i + 1, volumes(13, 13)))
    expect replies.count(reply => reply.status() == 200) == 1
    expect replies.count(reply => reply.contains("volumes_overlap")) == 1
  })
}

// ## Short issues, and a surplus

test "a volume that brings fewer issues than were paid for is short" {
  with_half_a_volume(() => {
    turn_quarterly()
    expect report().int_at("paid_for") == 12 and report().int_at("short") == 4
    expect summary(1) == "7 of 8, lacks [12/8] worth 50000.00"
    receive(8, "2026-12-20")
    expect summary(1) == "8 of 8, lacks [] worth 40000.00"
    expect correct(`{"price":100000}`).status() == 200
    expect summary(1) == "8 of 8, lacks [] worth 33333.33"

    expect pay_for(1, "null").status() == 200
    expect summary(1) == "8 of 8, lacks [] worth 0.00" and report().int_at("short") == 0
    expect not report().contains("paid_for")
  })
}

test "a volume that has more issues than were paid for is never worth more than the price" {
  with_volume_paid_for(() => {
    expect correct(`{"price":100000,"pays_for":{"issues":10}}`).status() == 200
    assume_delay(10)
    expect ["expected", "missing.size", "short"].map(name => report().int_at(name)) == [12, 12, 0]
    expect report().json_at("missing_value") == "100000.00"
    expect conflict(ask_refund()) == "nothing_to_refund"
    _ = check_in([1, 2, 3, 4, 8, 9, 10, 11, 12])
    expect summary(1) == "9 of 12, lacks [12/5 12/6 12/7] worth 10000.00"
    _ = check_in([6, 7])
    expect summary(1) == "11 of 12, lacks [12/5] worth 0.00"
  })
}

test "a subscription that got all it paid for is owed nothing, though its volume has more" {
  with_volume_paid_for(() => {
    omar = add_agent("omar", 1)
    expect pay_for(1, volumes(12, 12, 6)).status() == 200
    receive_months(7, 12)
    expect summary(1) == "6 of 12, lacks [12/1 12/2 12/3 12/4 12/5 12/6] worth 0.00"
    expect report().int_at("short") == 0 and claimed("draft") == [2, 3, 4, 5, 6]
    amounts: List<Str> = ["missing_value", "uncredited"]
    expect figures(agency_report(omar), amounts) == "0.00 0.00"

    take_back(3)
    for shown in [report(), agency_report(omar)] {
      expect figures(shown, amounts) == "20000.00 20000.00"
    }

    expect pay_for(1, volumes(12, 12)).status() == 200
    for shown in [report(), agency_report(omar)] {
      expect figures(shown, amounts) == "70000.00 70000.00"
    }
  })
}

test "once a volume is overdue, what's missing is worth just what was paid for and hasn't come" {
  seed = each(1..=3)
  with_volume_paid_for(() => {
    var rng = random.new(u64(seed)), held = Set<Int>()
    skip_to("2027-12-31")
    for _ in 0..20 {
      (number, paid_for) = (1 + rng.below(12), pick(edit rng, [1, 3, 6, 8, 10, 12, 15, 24]))
      _ = (check_in([number], "2026-12-20"), pay_for(1, volumes(12, 12, paid_for)))
      held.add(number)
      expect report().json_at("missing_value")
        == "{max(paid_for - held.size, 0) * 120_000 / paid_for}.00"
    }
  })
}

test "an issue that's kept under another subscription isn't short" {
  with_monthly(() => {
    expect credit(add_agent("omar", 1), send_for(1)).status() == 200
    _ = subscribe("2028-01-01", "2028-12-31")
    expect pay_for(2, volumes(12, 12)).status() == 200
    expect summary(2) == "0 of 11, lacks [] worth 0.00"
    cease("2026-12-31")
    expect summary(2) == "0 of 0, lacks [] worth 110000.00"
  })
}
