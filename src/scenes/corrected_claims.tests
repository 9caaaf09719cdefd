// What becomes of a sent claim when a pattern, a term or a delay is corrected.
import keys { KeyChecks }
import random
import sql
import server/scenarios { TestClient, wait }
import /src/main { fake_keys, with_old_database }
import ./helpers/clients { add_agency, add_agent, librarian }
import ./helpers/days { skip_to }
import ./helpers/random_steps { pick }
import ./helpers/readings { claim_states, claimed, ints_at, report, stored }
import ./helpers/requests {
  assume_delay, check_in, correct, credit, enter_pattern, monthly_from, promise, redate,
  replace_pattern, send, send_for, subscribe,
}
import ./helpers/set_ups { hand_over_in_february, with_monthly, with_title }

with scenarios
with Keys, KeyChecks = fake_keys()

// ## Later dates and longer delays

// Claim 1 has been sent for 12/1, as overdue. The scene is given its agent.
fn with_claim_for(first_issue_on: Str, scene: fn(TestClient)) {
  with_title(180, monthly_from(first_issue_on), () => {
    assume_delay(10)
    expect subscribe("2026-09-01", "2027-08-31").status() == 201
    expect send(1).text_at("published_on") == first_issue_on
    scene(add_agent("omar", 1))
  })
}

fn shorten_window() {
  expect librarian().patch("/titles/1", `{"claim_window_days":60}`).status() == 200
}

fn first_issues_claims() -> Text {
  stored("select status from claim where volume = 12 and number = 1 order by id")
}

test "a sent claim is withdrawn if its issue is postponed, and drafted again in its turn" {
  with_monthly(() => {
    _ = send_for(1)
    _ = enter_pattern(monthly_from("2027-01-05"))
    expect claim_states() == "1 sent"
    _ = enter_pattern(monthly_from("2027-03-01"))
    expect claim_states() == "1 withdrawn"
    skip_to("2027-04-15")
    expect claim_states() == "1 withdrawn, 1 draft"
  })
}

test "a postponed issue that only becomes overdue as days pass gets a new draft" {
  with_claim_for("2026-09-29", _ => {
    shorten_window()
    redate("2027-01-27")
    skip_to("2027-02-21")
    expect first_issues_claims() == "withdrawn, draft"
    redate("2027-01-27")
    expect first_issues_claims() == "withdrawn, draft"
    redate("2027-01-26")
    expect first_issues_claims() == "sent, withdrawn"
  })
}

test "a claim that was sent as overdue stays open when the title's delay grows" {
  with_monthly(window: 180, today: "2027-01-07", () => {
    skip_to("2027-02-15")
    _ = send_for(1)
    assume_delay(60)
    expect stored("select number, reason, status from claim") == "1 overdue sent"
    expect ints_at(report(), "missing.*.number") == [1]
  })
}

test "a claim that a later date left open stays open when the delay grows" {
  with_claim_for("2026-11-28", omar => {
    promised = promise(omar, 1)
    redate("2026-11-29")
    expect first_issues_claims() == "replacement_promised"
    for days in [60, 10] {
      assume_delay(days)
      expect first_issues_claims() == "replacement_promised"
    }

    expect omar.get("/agency/claims").json_at("items.0") == promised.body
  })
}

test "an earlier date doesn't count against a claim" {
  (next, status) = each(("2026-11-05", "sent"), ("2026-11-20", "sent"), ("2026-11-29", "withdrawn"))
  with_claim_for("2026-11-28", _ => {
    assume_delay(90)
    redate("2026-11-10")
    expect first_issues_claims() == "sent"
    redate(next)
    expect first_issues_claims() == status

    // The date that it was sent with always mends a slip.
    redate("2026-11-28")
    expect first_issues_claims() == "sent"
  })
}

test "a claim counts as sent for the latest date that has left it open" {
  with_claim_for("2026-11-28", omar => {
    expect promise(omar, 1).status() == 200
    redate("2026-11-29")
    expect first_issues_claims() == "replacement_promised"
    assume_delay(60)
    expect first_issues_claims() == "replacement_promised"
    for day in ["2026-11-20", "2026-11-29"] {
      redate(day)
      expect first_issues_claims() == "replacement_promised"
    }

    redate("2026-11-30")
    expect first_issues_claims() == "withdrawn"
  })
}

test "a claim is withdrawn just by a date past all that have left it open, in a random history" {
  set_time_limit(5m)
  seed = each(1..=3)
  with_claim_for("2026-12-10", _ => {
    var rng = random.new(u64(seed)), latest = 10
    for _ in 0..20 {
      (day, delay) = (1 + rng.below(28), pick(edit rng, [0, 5, 60, 60]))
      assume_delay(delay)
      redate("2026-12-{day.zero_pad(2)}")

      // Today would be the 38th of December.
      if day <= latest or 38 - day > delay + 14 {
        latest = max(latest, day)
      } else {
        expect first_issues_claims() == "withdrawn"
        redate("2026-12-{latest}")
      }

      expect first_issues_claims() == "sent"
    }
  })
}

test "after an upgrade, a claim counts as sent for the date that last left it open" {
  // Both were sent for the 1st of a month, and left open by the 10th. The second was then
  // withdrawn.
  old_rows: Sql = """
    insert into agency (name) values ('Baobab');
    insert into title (name, publisher, claim_window_days, assumed_delay_days, review_at)
      values ('Acta Sahelica', 'Teranga Press', 180, 90, '2027-03-02');
    insert into subscription (title_id, agency_id, starts_on, ends_on, price, currency)
      values (1, 1, '2027-01-01', '2027-02-28', 20000, 'XOF');
    insert into issue values (1, 12, 1, 1, '2027-01-10'), (1, 12, 2, 1, '2027-02-20');
    insert into claim (title_id, volume, number, subscription_id, published_on, deadline, reason,
        status, drafted_on, sent_on, moved_from)
      values
        (1, 12, 1, 1, '2027-01-01', '2027-06-30', 'overdue', 'sent', '2027-02-25', '2027-02-25', null),
        (1, 12, 2, 1, '2027-02-01', '2027-07-31', 'overdue', 'withdrawn', '2027-02-25', '2027-02-25',
          '2027-02-10')
    """

  with_old_database(before: :add_claim_redated_to, old_rows, () => {
    for day in ["2027-01-01", "2027-01-10"] {
      redate(day)
      expect claimed("sent") == [1, 2]
    }

    redate("2027-01-11")
    expect claimed("withdrawn") == [1, 2]
  })
}

// ## Mended slips

test "a slip in a pattern doesn't cost a claim that was sent in time" {
  with_monthly(() => {
    _ = send_for(1)
    skip_to("2027-04-10")
    _ = replace_pattern(monthly_from("2027-01-01", volume: 21))
    expect claim_states() == "1 withdrawn, 2 withdrawn"
    _ = replace_pattern(monthly_from("2027-01-01"))
    expect claim_states() == "1 sent, 2 withdrawn, 2 draft"
  })
}

test "mending a slip restores a claim whose issue's date was corrected after it was sent" {
  corrected = each("2027-01-15", "2027-01-05")
  mistake = each(monthly_from(corrected, volume: 21), monthly_from("2027-04-20"))
  with_monthly(() => {
    _ = enter_pattern(monthly_from("2027-01-10"))
    id = send_for(1)
    _ = enter_pattern(monthly_from(corrected))
    skip_to("2027-04-20")
    expect claimed("sent") == [1]
    expect replace_pattern(mistake).status() == 201 and claimed("sent") == []
    skip_to("2027-04-21")
    expect replace_pattern(monthly_from(corrected)).status() == 201 and claimed("sent") == [1]
    expect credit(add_agent("omar", 1), id).status() == 200
  })
}

test "a draft that takes a sent claim's place gives it back when the slip is mended" {
  with_monthly(() => {
    _ = send_for(1)
    _ = enter_pattern(monthly_from("2027-03-01"))
    _ = check_in([2])
    expect claim_states() == "1 withdrawn, 1 draft"
    _ = enter_pattern(monthly_from("2027-01-01"))
    expect claim_states() == "1 sent, 1 withdrawn"
    skip_to("2027-04-03")
    expect claim_states() == "1 sent, 1 withdrawn"
  })
}

test "a newer claim that's with the same agency keeps its place when a slip is mended" {
  with_monthly(() => {
    _ = send_for(1)
    _ = enter_pattern(monthly_from("2027-03-01"))
    _ = check_in([2])
    _ = send_for(1)
    for volume in [12, 21, 12] {
      _ = replace_pattern(monthly_from("2027-01-01", volume: volume))
    }

    expect claim_states() == "1 withdrawn, 1 sent"
  })
}

test "mending a slip restores a promise, in place of the draft that the slip caused" {
  with_monthly(() => {
    hand_over_in_february()
    (omar, id) = (add_agent("omar", 1), send_for(1))
    expect promise(omar, id).status() == 200
    skip_to("2027-03-20")
    _ = enter_pattern(monthly_from("2027-02-01"))
    expect claim_states() == "1 withdrawn, 2 withdrawn, 1 draft"

    _ = enter_pattern(monthly_from("2027-01-01"))
    expect claim_states() == "1 replacement_promised, 2 withdrawn, 1 withdrawn, 2 draft"
    expect credit(omar, id).status() == 200
  })
}

test "mending a slip restores a claim, even if another was sent to the wrong agency meanwhile" {
  with_monthly(() => {
    hand_over_in_february()
    (omar, id) = (add_agent("omar", 1), send_for(1))
    _ = enter_pattern(monthly_from("2027-02-01"))
    skip_to("2027-04-10")
    _ = send_for(1)

    _ = enter_pattern(monthly_from("2027-01-01"))
    expect stored("select subscription_id, status from claim where number = 1 order by id")
      == "1 sent, 2 withdrawn"
    expect report().json_at("missing.0.missed_deadline") == "false"
    expect credit(omar, id).status() == 200
  })
}

test "mending a slip restores a claim on any date that leaves its issue missing" {
  (slipped, mended) = each(
    (monthly_from("2027-01-27"), "2026-09-30"),
    (monthly_from("2027-01-27"), "2026-09-28"),
    (monthly_from("2026-09-29", volume: 21), "2026-09-28"),
  )

  with_claim_for("2026-09-29", omar => {
    shorten_window()
    expect replace_pattern(slipped).status() == 201 and first_issues_claims() == "withdrawn"
    expect replace_pattern(monthly_from(mended)).status() == 201
    expect first_issues_claims() == "sent"
    expect report().json_at("missing.0.missed_deadline") == "false"
    expect credit(omar, 1).status() == 200
  })
}

test "a claim comes back on the latest date that left it open, though it last had another" {
  with_claim_for("2026-11-28", _ => {
    redate("2026-11-29")
    assume_delay(60)
    for day in ["2026-11-20", "2026-12-20"] { redate(day) }

    expect first_issues_claims() == "withdrawn"
    redate("2026-11-29")
    expect first_issues_claims() == "sent"
  })
}

test "a corrected claim comes back on its corrected date, though its issue is no longer missing" {
  with_claim_for("2026-11-28", _ => {
    redate("2026-11-29")
    assume_delay(60)
    for day in ["2026-12-20", "2026-11-30"] {
      redate(day)
      expect first_issues_claims() == "withdrawn"
    }

    redate("2026-11-29")
    wait(24h)
    expect first_issues_claims() == "sent"
  })
}

test "a corrected term restores a claim whose issue was given another date meanwhile" {
  with_claim_for("2026-09-29", _ => {
    expect correct(`{"starts_on":"2026-10-01"}`).status() == 200
    expect subscribe("2026-09-01", "2026-09-30", add_agency("Fromager")).status() == 201
    redate("2026-09-20")
    expect first_issues_claims() == "withdrawn, draft"

    expect librarian().patch("/subscriptions/2", `{"ends_on":"2026-09-10"}`).status() == 200
    expect correct(`{"starts_on":"2026-09-11"}`).status() == 200
    expect first_issues_claims() == "sent, withdrawn"
  })
}
